// --period, with each kind of output.
import server/scenarios { CommandResult, run_command, write_file }
import ../drawn
import ../expected
import ../main { Files, all_records, february, measured, photos_header, with_files }
import ./outputs { expect_pairings, expect_plan, possible_pairings }

const running_file = """
  L1,left,male,adult,2025-11-03 19:05,Gate
  R1,right,male,adult,2025-11-03 19:05,Gate
  L2,left,female,adult,2025-12-12 02:15,Lake
  L3,left,male,adult,2026-01-09 04:30,Ford
  L3,left,unknown,adult,2026-02-04 21:10,Ford
  L4,left,female,adult,2026-02-10 05:42,Lake
  R2,right,female,adult,2026-02-15 03:00,Ford
  L5,left,female,adult,2026-02-20 22:00,Gate
  R3,right,female,adult,2026-02-20 22:00,Gate
  R4,right,unknown,adult,2026-03-02 20:25,Lake
  """

const three_routes = "Ford,Lake,11.5\nFord,Gate,6\nLake,Gate,14"

test "a period's report counts only the tigers that it saw" with scenarios {
  report = """
    Period: 2026-02-01 to 2026-02-28. Identities left out: 4.
    Animals seen: 3 to 4
      4 if nothing is joined beyond the confirmed pairs, and 3 if, for example,
      these are joined too: L4+R2.

    Count of ways: 2
      animals  count of ways
            3              1
            4              1
      These are counts of the ways that the records can be joined. The ways aren't
      equally likely, so this is not a probability or a population estimate.

    Best two-sided photograph: the tiger known as left L4
      Seen at Lake. Whatever its other flank is, the count of ways falls to 1 or
      fewer. 1 other photograph is just as good.
      if its other flank is  animals    ways left
      right R2               exactly 3          1
      not on record          exactly 4          1

      next best  most ways left
      right R2                1

    Pairings of 3 left and 2 right identities
      1 confirmed, 1 possible, 4 excluded.
      Excluded: 1 by sex, 0 by age, 0 by travel, 3 by a confirmed pair.
      Run with --pairings for the reason behind each exclusion.
      Assumed: travel at up to 10 km/h, clocks within 1m0s, subadult from 365 days,
      adult from 730 days.

    Group 1: 1 to 2 animals, 2 ways
      left: L4
      right: R2
      animals  count of ways
            1              1
            2              1

    In no group: 2 animals
      confirmed: L5+R3
      no possible partner: left L3

    """
  with_files(Files.of_rows(running_file, three_routes, confirmed: "L1,R1\nL5,R3"), () => {
    expect run_command("{all_records} {february}") == CommandResult { stdout: report }
  })
}

test "a photograph from outside the period still rules a pairing out" with scenarios {
  pairings = """
    left,right,status,group,count_of_ways,out_of,reason
    L3,R2,excluded,,,,different sex: male (line 5) but female (line 8)
    L3,R3,excluded,,,,left L5 and right R3 are a confirmed pair
    L4,R2,possible,1,1,2,
    L4,R3,excluded,,,,left L5 and right R3 are a confirmed pair
    L5,R2,excluded,,,,left L5 and right R3 are a confirmed pair
    L5,R3,confirmed,,,,

    """
  with_files(Files.of_rows(running_file, three_routes, confirmed: "L1,R1\nL5,R3"), () => {
    expect run_command("{all_records} {february} --pairings") == CommandResult { stdout: pairings }
  })
}

test "a period of one day is that whole day, with no clock slack" with scenarios {
  rows = """
    L1,left,female,adult,2026-02-09 23:59:59,Ford
    L2,left,female,adult,2026-02-10 00:00,Ford
    R1,right,female,adult,2026-02-10 23:59:59,Ford
    R2,right,female,adult,2026-02-11 00:00,Ford
    R3,right,female,adult,2026-02-09 12:00,Ford
    R3,right,female,adult,2026-02-11 12:00,Ford
    """
  with_files(Files.of_rows(rows), () => {
    expect_pairings("--clock-slack 5m --period 2026-02-10..2026-02-10", ["L2,R1,possible,1,1,2,"])
  })
}

test "a period that saw nothing gives what a file with no photographs does" with scenarios {
  report = """
    Period: 2027-01-01 to 2027-12-31. Identities left out: 9.
    Animals seen: exactly 0

    Count of ways: 1
      animals  count of ways
            0              1
      These are counts of the ways that the records can be joined. The ways aren't
      equally likely, so this is not a probability or a population estimate.

    Best two-sided photograph: none is needed

    Pairings of 0 left and 0 right identities
      0 confirmed, 0 possible, 0 excluded.
      Excluded: 0 by sex, 0 by age, 0 by travel, 0 by a confirmed pair.
      Run with --pairings for the reason behind each exclusion.
      Assumed: travel at up to 10 km/h, clocks within 1m0s, subadult from 365 days,
      adult from 730 days.

    In no group: 0 animals

    """
  with_files(Files.of_rows(running_file, three_routes, confirmed: "L1,R1\nL5,R3"), () => {
    command = "{all_records} --period 2027-01-01..2027-12-31"
    expect run_command(command) == CommandResult { stdout: report }

    write_file("none.csv", photos_header)
    expect run_command("{command} --pairings") == run_command("none.csv --pairings")
    expect run_command("{command} --plan 1").stdout
      == "{report.lines()[0]}\n{run_command("none.csv --plan 1").stdout}"
  })
}

test "a confirmed pair stays together when the period saw just one of its flanks" with scenarios {
  with_files(Files.of_rows(running_file, three_routes, confirmed: "L4,R4\nL2,R2"), () => {
    report = run_command("{all_records} {february}").stdout
    expect report.starts_with("Period: 2026-02-01 to 2026-02-28. Identities left out: 2.\n")
    expect report.contains("Animals seen: 4 to 5\n")
      and report.contains("confirmed: L4+R4, L2+R2\n")
    expect possible_pairings(run_command("{all_records} {february} --pairings")).keys() == ["L5,R3"]
  })
}

test "a mistake outside the period is refused as it is without one" with scenarios {
  rows = """
    L1,left,female,adult,2025-11-03 19:05,Ford
    L1,left,male,adult,2025-12-12 02:15,Ford
    R1,right,female,adult,2026-02-15 03:00,Ford
    """
  with_files(Files.of_rows(rows), () => {
    result = run_command("photos.csv {february}")
    expect result.exit_code == 1 and result.stdout.is_empty() and result.stderr.contains("line 3")
    expect result == run_command("photos.csv")
  })
}

test "a mistake in a left-out tiger's confirmed pairs is still refused" with scenarios {
  files = Files.of_rows(running_file, three_routes, confirmed: each("L1,R1\nL2,R1", "L1,R9"))
  with_files(files, () => {
    result = run_command("{all_records} {february}")
    expect result.exit_code == 1 and result == run_command(all_records)
  })
}

const two_in_february = """
  L1,left,female,adult,2025-11-03 19:05,Gate
  R1,right,female,adult,2025-12-12 02:15,Lake
  L2,left,female,adult,2026-02-04 21:10,Ford
  R2,right,female,adult,2026-02-15 03:00,Lake
  """

test "a fixed camera that saw only left-out tigers is listed, with no warning" with scenarios {
  lines = """
    Period: 2026-02-01 to 2026-02-28. Identities left out: 2.
    Animals seen: 1 to 2
    Gap: 1. Possible pairings: 1.

    1. Gate (fixed)
      Settles nothing.
      Gap: at most 1. Possible pairings: at most 1.

    2. Lake
      Settles right R2.
      Gap: at most 0. Possible pairings: at most 0.

    No other camera would help.
    """
  with_files(Files.of_rows(two_in_february, three_routes, sites: "Gate,fixed\n"), () => {
    expect expect_plan("{measured} --sites sites.csv --plan 2 {february}", lines) == ""
  })
}

test "a fixed camera is listed even if the period saw nothing" with scenarios {
  lines = """
    Period: 2027-01-01 to 2027-01-01. Identities left out: 4.
    Animals seen: exactly 0
    Gap: 0. Possible pairings: 0.

    1. Gate (fixed)
      Settles nothing.
      Gap: at most 0. Possible pairings: at most 0.
    """
  with_files(Files.of_rows(two_in_february, three_routes, sites: "Gate,fixed\n"), () => {
    command = "{measured} --sites sites.csv --plan 0 --period 2027-01-01..2027-01-01"
    expect expect_plan(command, lines) == ""
  })
}

test "a plan for a period may choose a camera that saw nothing in it" with scenarios {
  rows = """
    L1,left,,,2019-03-01 10:00,Old
    L1,left,,,2026-02-01 10:00,New
    R1,right,,,2026-02-02 10:00,New
    """
  lines = """
    Period: 2026-02-01 to 2026-02-28. Identities left out: 0.
    Animals seen: 1 to 2
    Gap: 1. Possible pairings: 1.

    1. Old
      Settles left L1.
      Gap: at most 0. Possible pairings: at most 0.
    """
  with_files(Files.of_rows(rows), () => {
    expect expect_plan("photos.csv --plan 1 {february}", lines)
      == "flanks: warning: 1 pair of cameras has no distance, "
        + "so travel wasn't checked there, such as Old and New\n"
  })
}

// One of the six periods that the drawn dates allow. Returns the command, the first line that it
// should print, and what's left of the survey.
fn drawn_period(whole: drawn.Drawn, choice: u8) -> (Text, Text, drawn.Drawn) {
  (first, last) = [(0, 0), (1, 1), (2, 2), (0, 1), (1, 2), (0, 2)][choice % 6]
  (from, to, rest) = (drawn.dates[first], drawn.dates[last], whole.during(first, last))
  heading = "Period: {from} to {to}. Identities left out: {rest.left_out.size}."
  ("{all_records} {whole.options()} --period {from}..{to}", heading, rest)
}

test "a drawn period's report and pairings are the model's" (seed: u32, days: u8) with scenarios {
  whole = drawn.draw(seed)
  (command, heading, rest) = drawn_period(whole, days)
  with_files(Files.of_drawn(whole), () => {
    result = run_command(command)
    expect result.exit_code == 0 and expected.warnings(whole).has(result.stderr)
    expect expected.words(result.stdout) == "{heading} {expected.report(rest, result.stdout)}"
    expect run_command("{command} --pairings")
      == CommandResult { stdout: expected.pairings(rest), stderr: result.stderr }
  })
}

test "a drawn period's plan is the model's" (seed: u32, days: u8, count: u8) with scenarios {
  whole = drawn.draw(seed)
  (command, heading, rest) = drawn_period(whole, days)
  with_files(Files.of_drawn(whole), () => {
    for day, since in ["", "--since {drawn.dates[1]}", "--since {drawn.dates[2]}"] {
      result = run_command("{command} --plan {count % 5} --sites sites.csv {since}")
      expect result.exit_code == 0
      expect expected.words(result.stdout) == "{heading} {expected.plan(rest, count % 5, day)}"
      expect result.stderr.count("has no photograph") == expected.skipped_sites(whole)
    }
  })
}
