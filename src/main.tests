// These tests run the real main on a simulated machine.
import random
import unicode
import server/scenarios { CommandResult, run_command, write_file }
import ./drawn
import ./expected
import ./slips
import ./command/outputs { after_warnings, certain_report, report_of_lefts }

const example_photos: [u8] = embed "../example/photos.csv"
const example_distances: [u8] = embed "../example/distances.csv"
const example_confirmed: [u8] = embed "../example/confirmed.csv"
pub const photos_header = "identity,side,sex,age,time,camera\n"

// The whole text of each file that's on the machine.
pub data Files {
  photos: Text,
  distances: Text? = none,
  confirmed: Text? = none,
  sites: Text? = none,
}

// The survey in README.md.
pub fn Files.example() -> Files {
  Files {
    photos: example_photos.utf8_lossy(),
    distances: example_distances.utf8_lossy(),
    confirmed: example_confirmed.utf8_lossy(),
  }
}

pub fn Files.of_drawn(survey: drawn.Drawn) -> Files {
  Files {
    photos: survey.photos_csv,
    distances: survey.distances_csv,
    confirmed: survey.confirmed_csv,
    sites: survey.sites_csv,
  }
}

// Puts each file's usual header above its rows.
pub fn Files.of_rows(
  photos: Str,
  distances: Str = "",
  confirmed: Str? = none,
  sites: Str? = none,
) -> Files {
  Files {
    photos: photos_header + photos,
    distances: "from,to,km\n{distances}",
    confirmed: confirmed.map(rows => "left,right\n{rows}"),
    sites: sites.map(rows => "camera,status\n{rows}"),
  }
}

pub fn Files.by_name(self) -> List<(Text, Text)> {
  var all: List<(Text, Text)> = [("photos.csv", @photos)]
  if @distances is some(text) { all.push(("distances.csv", text)) }
  if @confirmed is some(text) { all.push(("confirmed.csv", text)) }
  if @sites is some(text) { all.push(("sites.csv", text)) }
  all
}

pub fn with_files(files: Files, scene: fn()) {
  scenarios.run(main, autostart: false, () => {
    for (name, text) in files.by_name() { write_file(name, text) }
    scene()
  })
}

// The usual starts of a command, whichever survey is in the files.
pub const measured = "photos.csv --distances distances.csv"

pub const all_records = "photos.csv --distances distances.csv --confirmed confirmed.csv"
pub const february = "--period 2026-02-01..2026-02-28"

// Each kind of output, and a period that leaves out every drawn tiger.
pub const every_output: List<Text> = [
  "",
  "--pairings",
  "--plan 2",
  "--period 2020-01-01..2020-01-01",
]

// Runs a test twice, for an answer that mustn't depend on the slack. The default is what users get,
// but its extra minute could hide a slip in how exact times are judged, which `0s` would show.
pub fn either_slack() -> Str { each("", "--clock-slack 0s") }

test "a confirmed pair that breaks a rule stays together, with a warning" with scenarios {
  files = Files { ..Files.example(), confirmed: "left,right\nL1,R4\n" }
  with_files(files, () => {
    result = run_command("{all_records} --pairings {either_slack()}")
    expect result.exit_code == 0 and result.stdout.contains("L1,R4,confirmed")
    expect result.stderr
      == "flanks: warning: left L1 and right R4 stay together as confirmed, "
        + "despite different sex: female (line 2) but male (line 11)\n"
  })
}

test "a mistake in the records names its file and line" with scenarios {
  files = Files { ..Files.example(), confirmed: "left,right\nL4,R4\nL4,R5\n" }
  with_files(files, () => {
    expect run_command(all_records) == CommandResult {
      exit_code: 1,
      stderr: "flanks: confirmed.csv, line 3: "
        + "left L4 and right R4 are already confirmed, and a flank has one partner\n",
    }
  })
}

test "a mistake in the photographs or the distances names that file" with scenarios {
  with_files(Files.example(), () => {
    file = each("photos.csv", "distances.csv")
    write_file(file, "left,right\n")
    result = run_command(all_records)
    expect result.exit_code == 1 and result.stdout.is_empty()
    expect result.stderr.starts_with("flanks: {file}, line 1: there's no column called ")
  })
}

test "a missing file is never taken for an empty one" with scenarios {
  with_files(Files.example(), () => {
    expect run_command(
      each(
        "x",
        "photos.csv --distances x",
        "photos.csv --confirmed x",
        "photos.csv --plan 1 --sites x",
      )
    ) == CommandResult { exit_code: 2, stderr: "flanks: \"x\": no such file or folder\n" }
  })
}

fn placeholder_refusal(line: Int, name: Str) -> CommandResult {
  CommandResult {
    exit_code: 1,
    stderr: "flanks: photos.csv, line {line}: the identity \"{name}\" is a placeholder, "
      + "so identify the photograph or leave it out\n",
  }
}

test "a placeholder isn't counted as a tiger" with scenarios {
  rows = "L1,left,,,2026-02-01 10:00,Ford\nUnknown,left,,,2026-02-02 10:00,Ford\n"
  with_files(Files.of_rows(rows), () => {
    expect run_command("photos.csv") == placeholder_refusal(3, "Unknown")
  })
}

test "a placeholder is refused even outside the period" with scenarios {
  rows = "??,right,,,2026-01-05 22:00,Ford\nL1,left,,,2026-02-01 10:00,Ford\n"
  with_files(Files.of_rows(rows), () => {
    expect run_command("photos.csv {february}") == placeholder_refusal(2, "??")
  })
}

test "a placeholder gets any survey refused, however it's typed" (seed: u32) with scenarios {
  var rng = random.new(seed), survey = drawn.draw(seed)
  (name, line) = (slips.placeholder(edit rng), survey.photos_csv.count("\n") + 1)
  side = ["left", "right"][rng.below(2)]
  survey.photos_csv += "Ford,{side},{drawn.paste(name, edit rng)},,,,{drawn.dates[0]} 10:00\n"
  with_files(Files.of_drawn(survey), () => {
    for output in every_output {
      expect run_command("{all_records} {survey.options()} {output}")
        == after_warnings(survey, placeholder_refusal(line, unicode.trim(name)))
    }
  })
}

test "a placeholder may be a camera's name, or part of a tiger's" (seed: u32) with scenarios {
  var rng = random.new(seed)
  name = slips.placeholder(edit rng)
  rows = "{name} 2,left,,,2026-02-01 10:00,{name}\nT{name},right,,,2026-02-01 10:30,Ford\n"
  with_files(Files.of_rows(rows, "{name},Ford,20", sites: "{name},fixed\n"), () => {
    result = run_command("{measured} --plan 0 --sites sites.csv")
    expect result.exit_code == 0 and result.stderr.is_empty()
    expect result.stdout.starts_with("Animals seen: exactly 2\n")
  })
}

test "one tiger typed two ways is kept as two, with a warning" with scenarios {
  rows = """
    T-1,left,,,2026-02-01 10:00,Ford
    t 01,left,,,2026-02-02 10:00,Ford
    Unknown 2,left,,,2026-02-03 10:00,unknown
    """
  with_files(Files.of_rows(rows), () => {
    expect run_command("photos.csv") == CommandResult {
      stdout: report_of_lefts(["T-1", "t 01", "Unknown 2"]),
      stderr: "flanks: warning: these left identities look alike, "
        + "but are taken to be different tigers: \"T-1\", \"t 01\"\n",
    }
  })
}

test "each set of look-alikes gets one warning, and stays apart" (seed: u32) with scenarios {
  (rows, identities, warned) = slips.look_alikes(seed)
  with_files(Files.of_rows(rows), () => {
    expect run_command("photos.csv").stdout.starts_with("Animals seen: exactly {identities}\n")
    for output in every_output {
      result = run_command("photos.csv {output}")
      expect result.exit_code == 0 and result.stderr == warned
    }
  })
}

fn status_refusal(line: Int, status: Str) -> CommandResult {
  CommandResult {
    exit_code: 1,
    stderr: "flanks: confirmed.csv, line {line}: "
      + "\"status\" should be confirmed, but it's \"{status}\"\n",
  }
}

test "a rejected pair isn't taken as confirmed" with scenarios {
  rows = "L1,left,,,2026-02-01 10:00,Ford\nR1,right,,,2026-02-02 10:00,Ford\n"
  files = Files { ..Files.of_rows(rows), confirmed: "left,right,status\nL1,R1,rejected\n" }
  with_files(files, () => {
    expect run_command("photos.csv --confirmed confirmed.csv") == status_refusal(2, "rejected")
  })
}

test "a pair whose status is confirmed is one tiger" with scenarios {
  rows = """
    L1,left,,,2026-01-10 10:00,Ford
    R1,right,,,2026-02-02 10:00,Ford
    L2,left,,,2026-02-03 10:00,Ford
    """
  pairings = """
    Pairings of 2 left and 1 right identities
      1 confirmed, 0 possible, 1 excluded.
      Excluded: 0 by sex, 0 by age, 0 by travel, 1 by a confirmed pair.
    """
  files = Files { ..Files.of_rows(rows), confirmed: "left,right,Status\nL1,R1, Confirmed\n" }
  with_files(files, () => {
    expect run_command("photos.csv --confirmed confirmed.csv {february}") == CommandResult {
      stdout: "Period: 2026-02-01 to 2026-02-28. Identities left out: 0.\n"
        + certain_report(2, pairings, "confirmed: L1+R1\n  no possible partner: left L2"),
    }
  })
}

test "no pair is confirmed against its own status" (seed: u32) with scenarios {
  survey = drawn.draw(seed)
  (file, doubted) = slips.with_statuses(survey, seed)
  with_files(Files.of_drawn(survey), () => {
    commands = every_output.map(output => "{all_records} {survey.options()} {output}")
    without = commands.map(command => run_command(command))
    write_file("confirmed.csv", file)
    for at, command in commands {
      if doubted.first() is some((line, status)) {
        expect run_command(command) == after_warnings(survey, status_refusal(line, status))
      } else {
        expect run_command(command) == without[at]
      }
    }
  })
}

const ditto_marks = """
  identity,side,sex,age,time,camera,notes
  L1,left,,,2026-02-01 10:00,Ford,limps
  L2,left,,,2026-02-02 10:00,Ford,"
  L3,left,,,2026-02-03 10:00,Ford,"

  """

test "ditto marks don't lose a tiger without a warning" with scenarios {
  with_files(Files { photos: ditto_marks }, () => {
    expect run_command("photos.csv") == CommandResult {
      stdout: report_of_lefts(["L1", "L2"]),
      stderr: "flanks: warning: photos.csv: lines 3 to 4 were read as one row\n",
    }
  })
}

test "ditto marks get their warning even if a CR alone is between them" with scenarios {
  with_files(Files { photos: ditto_marks.replace("\nL3", "\rL3") }, () => {
    expect run_command("photos.csv").stderr
      == "flanks: warning: photos.csv: lines 3 to 4 were read as one row\n"
  })
}

test "ditto marks get their warning before a refusal that they cause" with scenarios {
  (more, refusal) = each(
    ("", "confirmed.csv, line 2: there's no photograph of left L3"),
    ("L4,left,,,2026-02-04 10:00,Ford,\"\n", "photos.csv, line 5: a quote isn't closed"),
  )
  with_files(Files { photos: ditto_marks + more, confirmed: "left,right\nL3,R1\n" }, () => {
    expect run_command("photos.csv --confirmed confirmed.csv") == CommandResult {
      exit_code: 1,
      stderr: "flanks: warning: photos.csv: lines 3 to 4 were read as one row\nflanks: {refusal}\n",
    }
  })
}

test "no line of any file joins another row without a warning" (seed: u32) with scenarios {
  var rng = random.new(seed), warned = ""
  files = Files { ..Files.example(), sites: "camera,status\nGate,fixed\nLake,barred\n" }
  command = "{all_records} --plan 2 --sites sites.csv {each("", february)}"
  with_files(files, () => {
    without = run_command(command)
    for (name, text) in files.by_name() {
      noted = slips.with_notes(text, edit rng)
      write_file(name, noted)
      warned += expected.long_rows(name, noted)
    }

    expect run_command(command) == CommandResult { stdout: without.stdout, stderr: warned }
  })
}

test "a pasted name doesn't get the file refused" with scenarios {
  rows = """
    T1\u{200e},left,,,2026-02-01 10:00,\u{202a}Old\tFord\u{202c}
    T1,left,,,2026-02-02 10:00,Old Ford
    R1,right,,,2026-02-01 10:30,Lake
    Broken\tTail,left,,,2026-02-05 10:00,Lake
    R2,right,,,2026-02-05 10:00,Lake
    """
  pairings = """
    Pairings of 2 left and 2 right identities
      1 confirmed, 0 possible, 3 excluded.
      Excluded: 0 by sex, 0 by age, 1 by travel, 2 by a confirmed pair.
    """
  ungrouped = "confirmed: Broken Tail+R2\n  no possible partner: left T1, right R1"
  files = Files.of_rows(rows, "Old Ford,Lake\u{200f},20\n", confirmed: "Broken Tail,\u{200e}R2\n")
  with_files(files, () => {
    expect run_command(all_records)
      == CommandResult { stdout: certain_report(3, pairings, ungrouped) }
  })
}
