// What the tests of several subjects expect the command to print.
import server/scenarios { CommandResult, run_command }
import ../drawn
import ../expected
import ../main { measured }

pub fn expect_pairings(options: Str, rows: [Text]) {
  expect run_command("{measured} --pairings {options}") == CommandResult {
    stdout: "left,right,status,group,count_of_ways,out_of,reason\n{rows.join("\n")}\n",
  }
}

pub fn possible_pairings(result: CommandResult) -> Set<Text> {
  rows = result.stdout.lines().filter(row => row.contains(",possible,"))
  Set.of(rows.map(row => copy row.cut_text(",possible,").0))
}

// `lines` is all that comes before the caution. Returns the warnings.
pub fn expect_plan(command: Str, lines: Str) -> Text {
  result = run_command(command)
  expect result.exit_code == 0 and result.stdout == "{lines}\n\n{expected.plan_caution}"
  result.stderr
}

// The whole report of a survey with no possible pairing, given the lines that aren't always alike.
pub fn certain_report(animals: Int, pairings: Str, ungrouped: Str) -> Text {
  """
    Animals seen: exactly {animals}

    Count of ways: 1
      animals  count of ways
            {animals}              1
      These are counts of the ways that the records can be joined. The ways aren't
      equally likely, so this is not a probability or a population estimate.

    Best two-sided photograph: none is needed

    {pairings}
      Run with --pairings for the reason behind each exclusion.
      Assumed: travel at up to 10 km/h, clocks within 1m0s, subadult from 365 days,
      adult from 730 days.

    In no group: {animals} animals
      {ungrouped}

    """
}

pub fn report_of_lefts(names: [Text]) -> Text {
  pairings = """
    Pairings of {names.size} left and 0 right identities
      0 confirmed, 0 possible, 0 excluded.
      Excluded: 0 by sex, 0 by age, 0 by travel, 0 by a confirmed pair.
    """
  certain_report(names.size, pairings, "no possible partner: left {names.join(", left ")}")
}

// A drawn survey's long notes get their warnings before any refusal.
pub fn after_warnings(survey: drawn.Drawn, refusal: CommandResult) -> CommandResult {
  warned = expected.long_rows("photos.csv", survey.photos_csv)
  CommandResult { ..refusal, stderr: warned + refusal.stderr }
}
