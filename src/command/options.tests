// The options that set the assumptions, and mistakes in any option.
import server/scenarios { CommandResult, run_command, write_file }
import ../main { Files, all_records, either_slack, february, with_files }

test "each assumption reaches the rules" with scenarios {
  with_files(Files.example(), () => {
    (options, row) = each(
      ("--speed 23 --clock-slack 0s", "L1,R1,possible"),
      ("--speed 22.9 --clock-slack 0s", "L1,R1,excluded"),
      ("--speed 22.259", "L1,R1,possible"),
      ("--speed 22.258", "L1,R1,excluded"),
      ("--clock-slack 39m", "L1,R1,possible"),
      ("--clock-slack 38m", "L1,R1,excluded"),
      ("--adult-from 370 {either_slack()}", "L5,R5,excluded"),
      ("--subadult-from 725 {either_slack()}", "L5,R5,excluded"),
    )
    expect run_command("{all_records} --pairings {options}").stdout.contains(row)
  })
}

test "the help gives the default slack" with scenarios {
  with_files(Files.example(), () => {
    expect run_command("--help").stdout.contains("may disagree, such as 5m (60s by default)\n")
  })
}

test "assumptions that make no sense are refused" with scenarios {
  with_files(Files.example(), () => {
    options = each("--speed 0", "--speed fast", "--clock-slack=-1m", "--adult-from 365")
    expect run_command("{all_records} {options}").exit_code == 2
  })
}

test "a second file of one kind is refused, so that the first is never left unread" with scenarios {
  with_files(Files.example(), () => {
    (option, header) = each(("--confirmed", "left,right\n"), ("--distances", "from,to,km\n"))
    write_file("more.csv", header)
    expect run_command("{all_records} {option} more.csv")
      == CommandResult { exit_code: 2, stderr: "flanks: {option} was given twice (see --help)\n" }
  })
}

test "a wrong option for a plan is named" with scenarios {
  with_files(Files.example(), () => {
    (options, named) = each(
      ("--plan 1 --pairings", "--pairings"),
      ("--plan 0 --pairings", "--plan"),
      ("--plan -1", "--plan"),
      ("--plan 1.5", "--plan"),
      ("--plan many", "--plan"),
      ("--plan", "--plan"),
      ("--plan 1 --plan 2", "--plan"),
      ("--sites sites.csv", "--sites"),
      ("--since 2026-02-01", "--since"),
      ("--plan 1 --since 2026-02-30", "--since"),
      ("--plan 1 --since 1/2/2026", "--since"),
      ("--plan 1 --since 2026-02-01T10:00", "--since"),
    )
    result = run_command("{all_records} {options}")
    expect result.exit_code == 2 and result.stdout.is_empty() and result.stderr.contains(named)
  })
}

test "a wrong period is named" with scenarios {
  with_files(Files.example(), () => {
    options = each(
      "--period 2026-02-28..2026-02-01",
      "--period 2026-02-01..2026-02-30",
      "--period 2026-02-01",
      "--period=",
      "--period",
      "{february} {february}",
    )
    result = run_command("photos.csv {options}")
    expect result.exit_code == 2 and result.stdout.is_empty() and result.stderr.contains("--period")
  })
}
