// The report, and the list that --pairings prints in its place.
import server/scenarios { CommandResult, run_command, start_command }
import ../drawn
import ../expected
import ../main { Files, all_records, either_slack, photos_header, with_files }

const example_report: [u8] = embed "../../example/report.txt"
const example_pairings: [u8] = embed "../../example/pairings.csv"

test "the example's report" with scenarios {
  with_files(Files.example(), () => {
    expect run_command(all_records) == CommandResult { stdout: example_report.utf8_lossy() }
  })
}

test "the example's report with no slack" with scenarios {
  with_files(Files.example(), () => {
    report = example_report.utf8_lossy().replace("clocks within 1m0s", "clocks within 0s")
    expect run_command("{all_records} --clock-slack 0s") == CommandResult { stdout: report }
  })
}

test "the example's pairings" with scenarios {
  with_files(Files.example(), () => {
    expect run_command("{all_records} --pairings {either_slack()}")
      == CommandResult { stdout: example_pairings.utf8_lossy() }
  })
}

test "a drawn survey's pairings and warnings are the model's" (seed: u32) with scenarios {
  survey = drawn.draw(seed)
  with_files(Files.of_drawn(survey), () => {
    result = run_command("{all_records} {survey.options()} --pairings")
    expect result.exit_code == 0 and result.stdout == expected.pairings(survey)
    expect expected.warnings(survey).has(result.stderr)
  })
}

test "a drawn survey's report is the model's" (seed: u32) with scenarios {
  survey = drawn.draw(seed)
  with_files(Files.of_drawn(survey), () => {
    result = run_command("{all_records} {survey.options()}")
    expect result.exit_code == 0
    expect expected.words(result.stdout) == expected.report(survey, result.stdout)
  })
}

test "no photographs means no animals" with scenarios {
  with_files(Files { photos: photos_header }, () => {
    result = run_command("photos.csv {either_slack()}")
    expect result.exit_code == 0 and result.stdout.starts_with("Animals seen: exactly 0\n")
    expect result.stdout.contains("Best two-sided photograph: none is needed")
  })
}

test "a group that isn't counted still has its bounds and reasons" with scenarios {
  with_files(Files.example(), () => {
    command = "{all_records} --effort 0 {either_slack()}"
    result = run_command(command)
    expect result.exit_code == 3 and result.stdout.starts_with("Animals seen: 6 to 10\n")
    expect result.stdout.contains("Count of ways: not known")
    expect result.stdout.contains("Best two-sided photograph: not known")
    expect result.stdout.contains("Group 1: 3 to 6 animals, not counted")
    expect result.stderr == "flanks: a group is too tangled to count with --effort 0\n"
    expect run_command("{command} --pairings").stdout.contains("impossible travel")
  })
}

test "output that's lost is reported" with scenarios {
  with_files(Files.example(), () => {
    process = start_command(all_records + each("", " --plan 1"))
    process.close_output()
    expect process.wait_for_exit(1m) == 4
  })
}
