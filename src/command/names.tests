// Placeholders, names that look alike, and names that were pasted.
import random
import unicode
import server/scenarios { CommandResult, run_command }
import ../drawn
import ../main { Files, all_records, every_output, february, measured, with_files }
import ../slips
import ./outputs { after_warnings, certain_report, report_of_lefts }

fn placeholder_refusal(line: Int, name: Str) -> CommandResult {
  CommandResult {
    exit_code: 1,
    stderr: "flanks: photos.csv, line {line}: the identity \"{name}\" is a placeholder, "
      + "so identify the photograph or leave it out\n",
  }
}

test "a placeholder isn't counted as a tiger" with scenarios {
  rows = "L1,left,,,2026-02-01 10:00,Ford\nUnknown,left,,,2026-02-02 10:00,Ford\n"
  with_files(Files.of_rows(rows), () => {
    expect run_command("photos.csv") == placeholder_refusal(3, "Unknown")
  })
}

test "a placeholder is refused even outside the period" with scenarios {
  rows = "??,right,,,2026-01-05 22:00,Ford\nL1,left,,,2026-02-01 10:00,Ford\n"
  with_files(Files.of_rows(rows), () => {
    expect run_command("photos.csv {february}") == placeholder_refusal(2, "??")
  })
}

test "a placeholder gets any survey refused, however it's typed" (seed: u32) with scenarios {
  var rng = random.new(seed), survey = drawn.draw(seed)
  (name, line) = (slips.placeholder(edit rng), survey.photos_csv.count("\n") + 1)
  side = ["left", "right"][rng.below(2)]
  pasted = drawn.add_tabs_and_marks(name, edit rng)
  survey.photos_csv += "Ford,{side},{pasted},,,,{drawn.dates[0]} 10:00\n"
  with_files(Files.of_drawn(survey), () => {
    for output in every_output {
      expect run_command("{all_records} {survey.options()} {output}")
        == after_warnings(survey, placeholder_refusal(line, unicode.trim(name)))
    }
  })
}

test "a placeholder may be a camera's name, or part of a tiger's" (seed: u32) with scenarios {
  var rng = random.new(seed)
  name = slips.placeholder(edit rng)
  rows = "{name} 2,left,,,2026-02-01 10:00,{name}\nT{name},right,,,2026-02-01 10:30,Ford\n"
  with_files(Files.of_rows(rows, "{name},Ford,20", sites: "{name},fixed\n"), () => {
    result = run_command("{measured} --plan 0 --sites sites.csv")
    expect result.exit_code == 0 and result.stderr.is_empty()
    expect result.stdout.starts_with("Animals seen: exactly 2\n")
  })
}

test "one tiger typed two ways is kept as two, with a warning" with scenarios {
  rows = """
    T-1,left,,,2026-02-01 10:00,Ford
    t 01,left,,,2026-02-02 10:00,Ford
    Unknown 2,left,,,2026-02-03 10:00,unknown
    """
  with_files(Files.of_rows(rows), () => {
    expect run_command("photos.csv") == CommandResult {
      stdout: report_of_lefts(["T-1", "t 01", "Unknown 2"]),
      stderr: "flanks: warning: these left identities look alike, "
        + "but are taken to be different tigers: \"T-1\", \"t 01\"\n",
    }
  })
}

test "each set of look-alikes gets one warning, and stays apart" (seed: u32) with scenarios {
  (rows, identities, warned) = slips.look_alikes(seed)
  with_files(Files.of_rows(rows), () => {
    expect run_command("photos.csv").stdout.starts_with("Animals seen: exactly {identities}\n")
    for output in every_output {
      result = run_command("photos.csv {output}")
      expect result.exit_code == 0 and result.stderr == warned
    }
  })
}

test "one name on both sides is two identities, in a file of any layout" with scenarios {
  photos = """
    ,,,,,
    Camera,Time,Age,Sex,Side,Identity
    Ford,2026-01-01T10:00,Sub-adult,F,L,007
    Ford,2026-01-02 10:00:30,,u,r,007
    Ford,2026-01-03 10:00,adult,f,R,T2

    """
  with_files(Files { photos }, () => {
    expect run_command("photos.csv --pairings") == CommandResult {
      stdout: """
        left,right,status,group,count_of_ways,out_of,reason
        007,007,possible,1,1,3,
        007,T2,possible,1,1,3,

        """,
    }
  })
}

test "a pasted name doesn't get the file refused" with scenarios {
  rows = """
    T1\u{200e},left,,,2026-02-01 10:00,\u{202a}Old\tFord\u{202c}
    T1,left,,,2026-02-02 10:00,Old Ford
    R1,right,,,2026-02-01 10:30,Lake
    Broken\tTail,left,,,2026-02-05 10:00,Lake
    R2,right,,,2026-02-05 10:00,Lake
    """
  pairings = """
    Pairings of 2 left and 2 right identities
      1 confirmed, 0 possible, 3 excluded.
      Excluded: 0 by sex, 0 by age, 1 by travel, 2 by a confirmed pair.
    """
  ungrouped = "confirmed: Broken Tail+R2\n  no possible partner: left T1, right R1"
  files = Files.of_rows(rows, "Old Ford,Lake\u{200f},20\n", confirmed: "Broken Tail,\u{200e}R2\n")
  with_files(files, () => {
    expect run_command(all_records)
      == CommandResult { stdout: certain_report(3, pairings, ungrouped) }
  })
}
