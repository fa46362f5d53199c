// --plan, with --sites and --since. Plans for a period are in periods.tests.
import server/scenarios { CommandResult, run_command }
import ../drawn
import ../expected
import ../main { Files, all_records, measured, with_files }
import ./outputs { expect_plan }

const example_plan: [u8] = embed "../../example/plan.txt"

test "the example's plan, which needs no effort" with scenarios {
  with_files(Files.example(), () => {
    expect run_command("{all_records} --plan 9 {each("", "--effort 0")}")
      == CommandResult { stdout: example_plan.utf8_lossy() }
  })
}

test "a plan goes by the gap, then the pairings left, then the file" with scenarios {
  rows = """
    L1,left,male,adult,2026-01-01 21:00,Lake
    R1,right,male,adult,2026-01-02 21:00,Hill
    L2,left,female,adult,2026-01-03 21:00,Ford
    L3,left,female,adult,2026-01-04 21:00,Ford
    L4,left,female,adult,2026-01-05 21:00,Ford
    L5,left,female,adult,2026-01-06 21:00,Ridge
    L6,left,female,adult,2026-01-07 21:00,Pool
    R2,right,female,adult,2026-01-08 21:00,Gate
    R3,right,female,adult,2026-01-09 21:00,Bank
    """
  lines = """
    Animals seen: 6 to 9
    Gap: 3. Possible pairings: 11.

    1. Gate
      Settles right R2.
      Gap: at most 2. Possible pairings: at most 6.

    2. Bank
      Settles right R3.
      Gap: at most 1. Possible pairings: at most 1.

    3. Lake
      Settles left L1.
      Gap: at most 0. Possible pairings: at most 0.
    """
  with_files(Files.of_rows(rows), () => { _ = expect_plan("photos.csv --plan 3", lines) })
}

test "a survey with no gap needs no camera" with scenarios {
  rows = """
    L1,left,female,adult,2026-01-04 21:10,Ford
    R1,right,female,adult,2026-01-04 21:10,Ford
    R2,right,female,adult,2026-01-09 02:00,Ford
    """
  lines = """
    Animals seen: exactly 2
    Gap: 0. Possible pairings: 0.

    No other camera would help.
    """
  with_files(Files.of_rows(rows, confirmed: "L1,R1\n"), () => {
    expect expect_plan("photos.csv --confirmed confirmed.csv --plan 1", lines) == ""
  })
}

test "a drawn survey's plan and warnings are the model's" (seed: u32, count: u8) with scenarios {
  with_sites = drawn.draw(seed)

  // Each run's options, the survey that the model is given, and the first day that settles flanks.
  var runs: List<(Text, drawn.Drawn, Int)> = [
    ("", drawn.Drawn { ..with_sites, sites: Map() }, 0),
    ("--sites sites.csv", with_sites, 0),
  ]
  for day, date in drawn.dates {
    runs.push(("--sites sites.csv --since {date}", with_sites, day))
  }

  with_files(Files.of_drawn(with_sites), () => {
    for (options, survey, first_day) in runs {
      result = run_command("{all_records} {survey.options()} --plan {count % 5} {options}")
      expect result.exit_code == 0
      expect expected.words(result.stdout) == expected.plan(survey, count % 5, first_day)
      expect result.stderr.count("has no photograph") == expected.skipped_sites(survey)
      if survey.sites.is_empty() { expect expected.warnings(survey).has(result.stderr) }
    }
  })
}

test "fixed cameras come first and aren't counted, and a barred one isn't chosen" with scenarios {
  lines = """
    Animals seen: 6 to 10
    Gap: 4. Possible pairings: 8.

    1. Ridge (fixed)
      Settles left L1, right R3.
      Gap: at most 3. Possible pairings: at most 5.

    2. Ford
      Settles right R2, right R5.
      Gap: at most 1. Possible pairings: at most 2.
    """
  files = Files {
    ..Files.example(),
    sites: "camera,status\nLAKE,barred\nridge,Fixed\nMarsh,fixed\nRidge,fixed\n",
  }

  with_files(files, () => {
    expect expect_plan("{all_records} --plan 1 --sites sites.csv", lines)
      == "flanks: warning: the fixed camera Marsh has no photograph, so it's skipped\n"
  })
}

test "a plan of 0 weighs the fixed cameras, even one that settles nothing" with scenarios {
  rows = """
    Machali daughter,left,female,adult,2026-01-01 21:00,Ford
    Broken Tail,left,male,adult,2026-01-02 21:00,Ford
    Collared queen,left,female,adult,2026-01-03 21:00,Ford
    Stranger,right,,adult,2026-01-04 21:00,Ford
    Old male of the gorge,right,male,adult,2026-01-05 21:00,Lake
    Young mother,right,female,adult,2026-01-06 21:00,Ford
    Newcomer,left,,adult,2026-01-07 21:00,Gate
    """
  lines = """
    Animals seen: 4 to 7
    Gap: 3. Possible pairings: 9.

    1. Gate (fixed)
      Settles left Newcomer.
      Gap: at most 3. Possible pairings: at most 6.

    2. Ford (fixed)
      Settles left Machali daughter, left Broken Tail, left Collared queen, right
      Stranger, right Young mother.
      Gap: at most 0. Possible pairings: at most 0.

    3. Lake (fixed)
      Settles nothing.
      Gap: at most 0. Possible pairings: at most 0.
    """
  with_files(Files.of_rows(rows, sites: "Gate,fixed\nFord,fixed\nLake,fixed\n"), () => {
    _ = expect_plan("photos.csv --plan 0 --sites sites.csv", lines)
  })
}

const two_at_the_ford = """
  L1,left,female,adult,2026-01-04 21:10,Ford
  R1,right,female,adult,2026-01-09 02:00,Ford
  """

test "a camera that has only distances is skipped, with one warning" with scenarios {
  status = each("fixed", "barred")
  files = Files.of_rows(two_at_the_ford, "Ford,Marsh,2", sites: "Marsh,{status}\nMARSH,{status}\n")
  with_files(files, () => {
    lines = "Animals seen: 1 to 2\nGap: 1. Possible pairings: 1."
    expect expect_plan("{measured} --plan 0 --sites sites.csv", lines)
      == "flanks: warning: the {status} camera Marsh has no photograph, so it's skipped\n"
  })
}

test "a mistake in the sites names its file and line" with scenarios {
  (rows, problem) = each(
    ("Ford,fixed\nford,barred", "line 3: Ford can't be both fixed and barred"),
    ("Marsh,barred\n,\nmarsh,fixed", "line 4: Marsh can't be both fixed and barred"),
    ("Marsh,open", `line 2: "status" should be fixed or barred, but it's "open"`),
    ("Ford,", `line 2: "status" should be fixed or barred, but it's ""`),
    (",fixed", `line 2: "camera" should be a printable name, but it's ""`),
  )
  with_files(Files.of_rows(two_at_the_ford, sites: "{rows}\n"), () => {
    expect run_command("photos.csv --plan 1 --sites sites.csv")
      == CommandResult { exit_code: 1, stderr: "flanks: sites.csv, {problem}\n" }
  })
}

const moved_on = """
  L1,left,female,adult,2026-01-10 21:00,Ford
  L2,left,male,adult,2026-01-31 23:59,Ford
  R1,right,female,adult,2026-01-12 03:00,Ford
  R2,right,male,adult,2026-01-20 03:00,Ford
  L1,left,unknown,adult,2026-02-01 00:00,Lake
  """

test "a camera settles only what it has photographed since midnight on the date" with scenarios {
  lines = """
    Animals seen: 2 to 4
    Gap: 2. Possible pairings: 2.

    1. Lake
      Settles left L1.
      Gap: at most 1. Possible pairings: at most 1.

    No other camera would help.
    """
  with_files(Files.of_rows(moved_on), () => {
    _ = expect_plan("photos.csv --plan 2 --since 2026-02-01", lines)
  })
}

test "a fixed camera with only older photographs is listed, with no warning" with scenarios {
  lines = """
    Animals seen: 2 to 4
    Gap: 2. Possible pairings: 2.

    1. Ford (fixed)
      Settles nothing.
      Gap: at most 2. Possible pairings: at most 2.
    """
  with_files(Files.of_rows(moved_on, "Ford,Lake,1", sites: "Ford,fixed\n"), () => {
    expect expect_plan("{measured} --plan 0 --sites sites.csv --since 2026-02-01", lines) == ""
  })
}
