// Which journeys rule a pairing out, given the distances and the clock slack.
import server/scenarios { CommandResult, run_command, write_file }
import ../close_calls
import ../main { Files, all_records, either_slack, measured, photos_header, with_files }
import ./outputs { expect_pairings, possible_pairings }

const across_the_trail = """
  L1,left,female,adult,2026-01-04 21:10,Ford North
  R1,right,female,adult,2026-01-04 21:10,Ford South
  """

const trail_width = "Ford North,Ford South,0.008"

test "two flanks across a trail in the same minute may be one tiger" with scenarios {
  with_files(Files.of_rows(across_the_trail, trail_width), () => {
    expect run_command(measured) == CommandResult {
      stdout: """
        Animals seen: 1 to 2
          2 if nothing is joined beyond the confirmed pairs, and 1 if, for example,
          these are joined too: L1+R1.

        Count of ways: 2
          animals  count of ways
                1              1
                2              1
          These are counts of the ways that the records can be joined. The ways aren't
          equally likely, so this is not a probability or a population estimate.

        Best two-sided photograph: the tiger known as left L1
          Seen at Ford North. Whatever its other flank is, the count of ways falls to 1
          or fewer. 1 other photograph is just as good.
          if its other flank is  animals    ways left
          right R1               exactly 1          1
          not on record          exactly 2          1

          next best  most ways left
          right R1                1

        Pairings of 1 left and 1 right identities
          0 confirmed, 1 possible, 0 excluded.
          Excluded: 0 by sex, 0 by age, 0 by travel, 0 by a confirmed pair.
          Run with --pairings for the reason behind each exclusion.
          Assumed: travel at up to 10 km/h, clocks within 1m0s, subadult from 365 days,
          adult from 730 days.

        Group 1: 1 to 2 animals, 2 ways
          left: L1
          right: R1
          animals  count of ways
                1              1
                2              1

        In no group: 0 animals

        """,
    }
  })
}

test "confirming two flanks across a trail brings no warning" with scenarios {
  with_files(Files.of_rows(across_the_trail, trail_width, confirmed: "L1,R1\n"), () => {
    expect_pairings("--confirmed confirmed.csv", ["L1,R1,confirmed,,,,"])
  })
}

test "one flank may be on both sides of a trail in the same minute" with scenarios {
  rows = """
    L1,left,female,adult,2026-01-04 21:10,Ford North
    L1,left,female,adult,2026-01-04 21:10,Ford South
    R1,right,female,adult,2026-01-04 23:00,Ford North
    """
  with_files(Files.of_rows(rows, trail_width), () => expect_pairings("", ["L1,R1,possible,1,1,2,"]))
}

test "with no slack, a time without seconds is exact" with scenarios {
  with_files(Files.of_rows(across_the_trail, trail_width), () => {
    excluded = "L1,R1,excluded,,,,impossible travel: 0.008 km in 0s "
      + "from Ford North at 2026-01-04 21:10:00 (line 2) "
      + "to Ford South at 2026-01-04 21:10:00 (line 3)"
    expect_pairings("--clock-slack 0s", [excluded])
  })
}

test "the default slack allows a minute's walk, and no more" with scenarios {
  rows = """
    L1,left,female,adult,2026-01-04 21:10,Ford
    R1,right,female,adult,2026-01-04 21:10,Bank
    R2,right,female,adult,2026-01-04 21:10,Pool
    """
  with_files(Files.of_rows(rows, "Ford,Bank,0.166\nFord,Pool,0.167\nBank,Pool,0.1"), () => {
    excluded = "L1,R2,excluded,,,,impossible travel: 0.167 km in 0s "
      + "from Ford at 2026-01-04 21:10:00 (line 2) to Pool at 2026-01-04 21:10:00 (line 4)"
    expect_pairings("", ["L1,R1,possible,1,1,2,", excluded])
  })
}

test "times with seconds get the minute too, unless another slack replaces it" with scenarios {
  (options, in_time, too_soon, gap) = each(
    ("", "10:29:00", "10:28:59", "28m59s"),
    ("--clock-slack 5m", "10:25:00", "10:24:59", "24m59s"),
  )
  rows = """
    L1,left,female,adult,2026-01-04 10:00:00,Ford
    R1,right,female,adult,2026-01-04 {in_time},Lake
    R2,right,female,adult,2026-01-04 {too_soon},Lake
    """
  with_files(Files.of_rows(rows, "Ford,Lake,5"), () => {
    excluded = "L1,R2,excluded,,,,impossible travel: 5 km in {gap} "
      + "from Ford at 2026-01-04 10:00:00 (line 2) to Lake at 2026-01-04 {too_soon} (line 4)"
    expect_pairings(options, ["L1,R1,possible,1,1,2,", excluded])
  })
}

test "leaving off the seconds rules out nothing that exact times allow" (seed: u32) with scenarios {
  survey = close_calls.draw(seed)
  with_files(Files.of_rows(survey.full_rows, survey.distance_rows), () => {
    exact = run_command("{measured} --pairings --clock-slack 0s")
    if exact.exit_code == 1 { return }  // An identity contradicts itself, so nothing is allowed.

    write_file("photos.csv", photos_header + survey.cut_rows)
    cut = run_command("{measured} --pairings")
    expect exact.exit_code == 0 and cut.exit_code == 0
    expect possible_pairings(cut).has_all(possible_pairings(exact))
  })
}

test "a run with no slack given is the same as one with 1m" (seed: u32) with scenarios {
  survey = close_calls.draw(seed)
  files = Files.of_rows(
    each(survey.full_rows, survey.cut_rows),
    survey.distance_rows,
    confirmed: "L0,R0\n",
  )
  with_files(files, () => {
    for command in [all_records, "{all_records} --pairings"] {
      expect run_command(command) == run_command("{command} --clock-slack 1m")
    }
  })
}

test "a journey that only the age classes rule out says so" with scenarios {
  rows = """
    L1,left,,adult,2026-01-01 10:00,Ford
    R1,right,,subadult,2026-01-01 10:20,Gate
    """
  with_files(Files.of_rows(rows, "Ford,Gate,6"), () => {
    result = run_command("{measured} --clock-slack 25m --pairings")
    expect result.stdout.lines()[1]
      == "L1,R1,excluded,,,,impossible travel: 6 km in 20m0s "
        + "from Ford at 2026-01-01 10:00:00 (line 2) to Gate at 2026-01-01 10:20:00 (line 3) "
        + "given the ages (adult and subadult)"
  })
}

test "the slack can't be spent one way on the ages and the other on the journey" with scenarios {
  rows = """
    L1,left,,adult,2026-01-01 10:00,Ford
    R1,right,,subadult,2026-01-01 10:20,Lake
    R2,right,,subadult,2026-01-02 10:00,Ford
    R3,right,,subadult,2025-12-31 10:00,Lake
    """
  by_travel = "L1,R1,excluded,,,,impossible travel: 6 km in 20m0s "
    + "from Ford at 2026-01-01 10:00:00 (line 2) to Lake at 2026-01-01 10:20:00 (line 3) "
    + "given the ages (adult and subadult)"
  by_age = "L1,R2,excluded,,,,no birth date fits: "
    + "adult at 2026-01-01 10:00:00 (line 2) but subadult at 2026-01-02 10:00:00 (line 4)"
  with_files(Files.of_rows(rows, "Ford,Lake,6"), () => {
    expect_pairings("--clock-slack 25m", [by_travel, by_age, "L1,R3,possible,1,1,2,"])
  })
}

test "a distance is used as given, even if a third camera shows a shorter way" with scenarios {
  rows = """
    L1,left,female,adult,2026-01-04 10:00,Ford
    R1,right,female,adult,2026-01-04 11:00,Lake
    """
  with_files(Files.of_rows(rows, "Ford,Lake,50\nFord,Pass,1\nPass,Lake,1"), () => {
    excluded = "L1,R1,excluded,,,,impossible travel: 50 km in 1h0m0s "
      + "from Ford at 2026-01-04 10:00:00 (line 2) to Lake at 2026-01-04 11:00:00 (line 3)"
    expect_pairings(either_slack(), [excluded])
  })
}

test "missing distances rule nothing out, with a warning" with scenarios {
  with_files(Files.example(), () => {
    result = run_command("photos.csv --pairings {either_slack()}")
    expect result.exit_code == 0 and not result.stdout.contains("travel")
    expect result.stderr
      == "flanks: warning: 6 pairs of cameras have no distance, "
        + "so travel wasn't checked there, such as Ford and Lake\n"
  })
}
