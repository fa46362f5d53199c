// The pairs in --confirmed, and their statuses.
import server/scenarios { CommandResult, run_command, write_file }
import ../drawn
import ../main { Files, all_records, either_slack, every_output, february, with_files }
import ../slips
import ./outputs { after_warnings, certain_report }

test "a confirmed pair that breaks a rule stays together, with a warning" with scenarios {
  files = Files { ..Files.example(), confirmed: "left,right\nL1,R4\n" }
  with_files(files, () => {
    result = run_command("{all_records} --pairings {either_slack()}")
    expect result.exit_code == 0 and result.stdout.contains("L1,R4,confirmed")
    expect result.stderr
      == "flanks: warning: left L1 and right R4 stay together as confirmed, "
        + "despite different sex: female (line 2) but male (line 11)\n"
  })
}

test "a confirmed pair that breaks a rule still excludes a partner that fits" with scenarios {
  rows = """
    L1,left,female,adult,2026-01-01 10:00,Ford
    R1,right,male,adult,2026-01-02 10:00,Ford
    R2,right,female,adult,2026-01-03 10:00,Ford
    """
  with_files(Files.of_rows(rows, confirmed: "L1,R1\n"), () => {
    expect run_command("photos.csv --confirmed confirmed.csv --pairings") == CommandResult {
      stdout: """
        left,right,status,group,count_of_ways,out_of,reason
        L1,R1,confirmed,,,,
        L1,R2,excluded,,,,left L1 and right R1 are a confirmed pair

        """,
      stderr: "flanks: warning: left L1 and right R1 stay together as confirmed, "
        + "despite different sex: female (line 2) but male (line 3)\n",
    }
  })
}

fn status_refusal(line: Int, status: Str) -> CommandResult {
  CommandResult {
    exit_code: 1,
    stderr: "flanks: confirmed.csv, line {line}: "
      + "\"status\" should be confirmed, but it's \"{status}\"\n",
  }
}

test "a rejected pair isn't taken as confirmed" with scenarios {
  rows = "L1,left,,,2026-02-01 10:00,Ford\nR1,right,,,2026-02-02 10:00,Ford\n"
  files = Files { ..Files.of_rows(rows), confirmed: "left,right,status\nL1,R1,rejected\n" }
  with_files(files, () => {
    expect run_command("photos.csv --confirmed confirmed.csv") == status_refusal(2, "rejected")
  })
}

test "a pair whose status is confirmed is one tiger" with scenarios {
  rows = """
    L1,left,,,2026-01-10 10:00,Ford
    R1,right,,,2026-02-02 10:00,Ford
    L2,left,,,2026-02-03 10:00,Ford
    """
  pairings = """
    Pairings of 2 left and 1 right identities
      1 confirmed, 0 possible, 1 excluded.
      Excluded: 0 by sex, 0 by age, 0 by travel, 1 by a confirmed pair.
    """
  files = Files { ..Files.of_rows(rows), confirmed: "left,right,Status\nL1,R1, Confirmed\n" }
  with_files(files, () => {
    expect run_command("photos.csv --confirmed confirmed.csv {february}") == CommandResult {
      stdout: "Period: 2026-02-01 to 2026-02-28. Identities left out: 0.\n"
        + certain_report(2, pairings, "confirmed: L1+R1\n  no possible partner: left L2"),
    }
  })
}

test "no pair is confirmed against its own status" (seed: u32) with scenarios {
  survey = drawn.draw(seed)
  (file, doubted) = slips.with_statuses(survey, seed)
  with_files(Files.of_drawn(survey), () => {
    commands = every_output.map(output => "{all_records} {survey.options()} {output}")
    without = commands.map(command => run_command(command))
    write_file("confirmed.csv", file)
    for at, command in commands {
      if doubted.first() is some((line, status)) {
        expect run_command(command) == after_warnings(survey, status_refusal(line, status))
      } else {
        expect run_command(command) == without[at]
      }
    }
  })
}
