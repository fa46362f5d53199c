// The report, and the list that --pairings prints in its place.
import server/scenarios { CommandResult, run_command, start_command }
import ../drawn
import ../expected
import ../main { Files, all_records, either_slack, measured, photos_header, with_files }

const example_report: [u8] = embed "../../example/report.txt"
const example_pairings: [u8] = embed "../../example/pairings.csv"

test "the example's report" with scenarios {
  with_files(Files.example(), () => {
    expect run_command(all_records) == CommandResult { stdout: example_report.utf8_lossy() }
  })
}

test "the example's report with no slack" with scenarios {
  with_files(Files.example(), () => {
    report = example_report.utf8_lossy().replace("clocks within 1m0s", "clocks within 0s")
    expect run_command("{all_records} --clock-slack 0s") == CommandResult { stdout: report }
  })
}

test "the example's pairings" with scenarios {
  with_files(Files.example(), () => {
    expect run_command("{all_records} --pairings {either_slack()}")
      == CommandResult { stdout: example_pairings.utf8_lossy() }
  })
}

test "a drawn survey's pairings and warnings are the model's" (seed: u32) with scenarios {
  survey = drawn.draw(seed)
  with_files(Files.of_drawn(survey), () => {
    result = run_command("{all_records} {survey.options()} --pairings")
    expect result.exit_code == 0 and result.stdout == expected.pairings(survey)
    expect expected.warnings(survey).has(result.stderr)
  })
}

test "a drawn survey's report is the model's" (seed: u32) with scenarios {
  survey = drawn.draw(seed)
  with_files(Files.of_drawn(survey), () => {
    result = run_command("{all_records} {survey.options()}")
    expect result.exit_code == 0
    expect expected.words(result.stdout) == expected.report(survey, result.stdout)
  })
}

const two_groups = """
  L1,left,male,adult,2026-01-01 21:00,Lake
  L2,left,female,adult,2026-01-02 21:00,Ford
  L3,left,female,adult,2026-01-03 21:00,Ford
  R1,right,male,adult,2026-01-04 21:00,Lake
  R2,right,female,adult,2026-01-05 21:00,Ford
  """

test "a report of two groups, with no animal outside them" with scenarios {
  report = """
    Animals seen: 3 to 5
      5 if nothing is joined beyond the confirmed pairs, and 3 if, for example,
      these are joined too: L1+R1, L2+R2.

    Count of ways: 6
      animals  count of ways
            3              2
            4              3
            5              1
      These are counts of the ways that the records can be joined. The ways aren't
      equally likely, so this is not a probability or a population estimate.

    Best two-sided photograph: the tiger known as right R2
      Seen at Ford. Whatever its other flank is, the count of ways falls to 2 or
      fewer.
      if its other flank is  animals  ways left
      left L2                3 to 4           2
      left L3                3 to 4           2
      not on record          4 to 5           2

      next best  most ways left
      left L1                 3
      right R1                3
      left L2                 4
      left L3                 4

    Pairings of 3 left and 2 right identities
      0 confirmed, 3 possible, 3 excluded.
      Excluded: 3 by sex, 0 by age, 0 by travel, 0 by a confirmed pair.
      Run with --pairings for the reason behind each exclusion.
      Assumed: travel at up to 10 km/h, clocks within 1m0s, subadult from 365 days,
      adult from 730 days.

    Group 1: 1 to 2 animals, 2 ways
      left: L1
      right: R1
      animals  count of ways
            1              1
            2              1

    Group 2: 2 to 3 animals, 3 ways
      left: L2, L3
      right: R2
      animals  count of ways
            2              2
            3              1

    In no group: 0 animals

    """
  with_files(Files.of_rows(two_groups, "Ford,Lake,6"), () => {
    expect run_command(measured) == CommandResult { stdout: report }
  })
}

test "the whole report when no group is counted" with scenarios {
  report = """
    Animals seen: 3 to 5
      5 if nothing is joined beyond the confirmed pairs, and 3 if, for example,
      these are joined too: L1+R1, L2+R2.

    Count of ways: not known
      A group below was too tangled to count. The bounds are still exact.

    Best two-sided photograph: not known until every group is counted

    Pairings of 3 left and 2 right identities
      0 confirmed, 3 possible, 3 excluded.
      Excluded: 3 by sex, 0 by age, 0 by travel, 0 by a confirmed pair.
      Run with --pairings for the reason behind each exclusion.
      Assumed: travel at up to 10 km/h, clocks within 1m0s, subadult from 365 days,
      adult from 730 days.

    Group 1: 1 to 2 animals, not counted
      left: L1
      right: R1
      Confirm more pairs, fill in sexes and distances, or raise --effort.

    Group 2: 2 to 3 animals, not counted
      left: L2, L3
      right: R2
      Confirm more pairs, fill in sexes and distances, or raise --effort.

    In no group: 0 animals

    """
  with_files(Files.of_rows(two_groups, "Ford,Lake,6"), () => {
    expect run_command("{measured} --effort 0") == CommandResult {
      exit_code: 3,
      stdout: report,
      stderr: "flanks: a group is too tangled to count with --effort 0\n",
    }
  })
}

test "no photographs means no animals" with scenarios {
  with_files(Files { photos: photos_header }, () => {
    result = run_command("photos.csv {either_slack()}")
    expect result.exit_code == 0 and result.stdout.starts_with("Animals seen: exactly 0\n")
    expect result.stdout.contains("Best two-sided photograph: none is needed")
  })
}

test "a group that isn't counted still has its bounds and reasons" with scenarios {
  with_files(Files.example(), () => {
    command = "{all_records} --effort 0 {either_slack()}"
    result = run_command(command)
    expect result.exit_code == 3 and result.stdout.starts_with("Animals seen: 6 to 10\n")
    expect result.stdout.contains("Count of ways: not known")
    expect result.stdout.contains("Best two-sided photograph: not known")
    expect result.stdout.contains("Group 1: 3 to 6 animals, not counted")
    expect result.stderr == "flanks: a group is too tangled to count with --effort 0\n"
    expect run_command("{command} --pairings").stdout.contains("impossible travel")
  })
}

test "output that's lost is reported" with scenarios {
  with_files(Files.example(), () => {
    process = start_command(all_records + each("", " --plan 1"))
    process.close_output()
    expect process.wait_for_exit(1m) == 4
  })
}
