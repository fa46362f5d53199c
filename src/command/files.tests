// Files that are missing or wrong, and rows that run over several lines.
import random
import server/scenarios { CommandResult, run_command, write_file }
import ../expected
import ../main { Files, all_records, february, measured, with_files }
import ../slips
import ./outputs { report_of_lefts }

test "a missing file is never taken for an empty one" with scenarios {
  with_files(Files.example(), () => {
    expect run_command(
      each(
        "x",
        "photos.csv --distances x",
        "photos.csv --confirmed x",
        "photos.csv --plan 1 --sites x",
      )
    ) == CommandResult { exit_code: 2, stderr: "flanks: \"x\": no such file or folder\n" }
  })
}

test "a mistake in the records names its file and line" with scenarios {
  files = Files { ..Files.example(), confirmed: "left,right\nL4,R4\nL4,R5\n" }
  with_files(files, () => {
    expect run_command(all_records) == CommandResult {
      exit_code: 1,
      stderr: "flanks: confirmed.csv, line 3: "
        + "left L4 and right R4 are already confirmed, and a flank has one partner\n",
    }
  })
}

test "a mistake in the photographs or the distances names that file" with scenarios {
  with_files(Files.example(), () => {
    file = each("photos.csv", "distances.csv")
    write_file(file, "left,right\n")
    result = run_command(all_records)
    expect result.exit_code == 1 and result.stdout.is_empty()
    expect result.stderr.starts_with("flanks: {file}, line 1: there's no column called ")
  })
}

test "two different distances for the same cameras are refused" with scenarios {
  rows = """
    L1,left,male,adult,2026-01-01 21:00,Lake
    L2,left,female,adult,2026-01-02 21:00,Ford
    L3,left,female,adult,2026-01-03 21:00,Ford
    R1,right,male,adult,2026-01-04 21:00,Lake
    R2,right,female,adult,2026-01-05 21:00,Ford
    """
  with_files(Files.of_rows(rows, "Ford,Lake,6\nlake,ford,7\n"), () => {
    expect run_command(measured) == CommandResult {
      exit_code: 1,
      stderr: "flanks: distances.csv, line 3: "
        + "this contradicts the distance that's already known from lake to ford\n",
    }
  })
}

const ditto_marks = """
  identity,side,sex,age,time,camera,notes
  L1,left,,,2026-02-01 10:00,Ford,limps
  L2,left,,,2026-02-02 10:00,Ford,"
  L3,left,,,2026-02-03 10:00,Ford,"

  """

test "ditto marks don't lose a tiger without a warning" with scenarios {
  with_files(Files { photos: ditto_marks }, () => {
    expect run_command("photos.csv") == CommandResult {
      stdout: report_of_lefts(["L1", "L2"]),
      stderr: "flanks: warning: photos.csv: lines 3 to 4 were read as one row\n",
    }
  })
}

test "ditto marks get their warning even if a CR alone is between them" with scenarios {
  with_files(Files { photos: ditto_marks.replace("\nL3", "\rL3") }, () => {
    expect run_command("photos.csv").stderr
      == "flanks: warning: photos.csv: lines 3 to 4 were read as one row\n"
  })
}

test "ditto marks get their warning before a refusal that they cause" with scenarios {
  (more, refusal) = each(
    ("", "confirmed.csv, line 2: there's no photograph of left L3"),
    ("L4,left,,,2026-02-04 10:00,Ford,\"\n", "photos.csv, line 5: a quote isn't closed"),
  )
  with_files(Files { photos: ditto_marks + more, confirmed: "left,right\nL3,R1\n" }, () => {
    expect run_command("photos.csv --confirmed confirmed.csv") == CommandResult {
      exit_code: 1,
      stderr: "flanks: warning: photos.csv: lines 3 to 4 were read as one row\nflanks: {refusal}\n",
    }
  })
}

test "ditto marks that hide a confirmed flank get their warning first" with scenarios {
  photos = """
    identity,side,sex,age,time,camera,notes
    L1,left,,,2026-02-01 10:00,Ford,"
    R1,right,,,2026-02-02 10:00,Ford,"

    """
  with_files(Files { photos, confirmed: "left,right\nL1,R1\n" }, () => {
    expect run_command("photos.csv --confirmed confirmed.csv") == CommandResult {
      exit_code: 1,
      stderr: "flanks: warning: photos.csv: lines 2 to 3 were read as one row\n"
        + "flanks: confirmed.csv, line 2: there's no photograph of right R1\n",
    }
  })
}

test "no line of any file joins another row without a warning" (seed: u32) with scenarios {
  var rng = random.new(seed), warned = ""
  files = Files { ..Files.example(), sites: "camera,status\nGate,fixed\nLake,barred\n" }
  command = "{all_records} --plan 2 --sites sites.csv {each("", february)}"
  with_files(files, () => {
    without = run_command(command)
    for (name, text) in files.by_name() {
      noted = slips.with_notes(text, edit rng)
      write_file(name, noted)
      warned += expected.long_rows(name, noted)
    }

    expect run_command(command) == CommandResult { stdout: without.stdout, stderr: warned }
  })
}

test "long rows are warned of first, then a missing file, then the first mistake" with scenarios {
  photos = """
    identity,side,sex,age,time,camera,notes
    L1,both,,,2026-02-01 10:00,Ford,
    L2,left,,,2026-02-02 10:00,Ford,"wet,
    old"
    L3,left
    L4,left,,,2026-02-04 10:00,Ford,"
    """
  warned = "flanks: warning: photos.csv: lines 3 to 4 were read as one row\n"
    + "flanks: warning: distances.csv: lines 1 to 2 were read as one row\n"
  with_files(Files { photos, distances: "from,to,\"long\nkm\"\n" }, () => {
    expect run_command(all_records) == CommandResult {
      exit_code: 2,
      stderr: warned + "flanks: \"confirmed.csv\": no such file or folder\n",
    }

    expect run_command(measured) == CommandResult {
      exit_code: 1,
      stderr: warned
        + "flanks: photos.csv, line 2: \"side\" should be left or right, but it's \"both\"\n",
    }
  })
}

test "a header that's wrong or missing is refused at its line" with scenarios {
  (confirmed, problem) = each(
    ("", `line 1: there's no column called "left"`),
    (",\n\n,,\n", `line 3: there's no column called "left"`),
    (",\n\"left,right\n", "line 2: a quote isn't closed"),
    ("\nleft\n\"", `line 2: there's no column called "right"`),
    ("right,right\n", `line 1: there's no column called "left"`),
    ("status,status,left,left\n", "line 1: two columns have the same name"),
  )
  with_files(Files { ..Files.example(), confirmed }, () => {
    expect run_command(all_records)
      == CommandResult { exit_code: 1, stderr: "flanks: confirmed.csv, {problem}\n" }
  })
}
