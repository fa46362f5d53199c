// The command can't be given so little effort that a small group goes uncounted beside another, so
// these tests call the analysis themselves.
import ./drawn { Drawn }
import ./expected
import ./input
import ./listing

fn read(drawn_survey: Drawn) -> Survey {
  assumed = rules.Assumptions {
    speed: rules.KmPerHour.read(drawn_survey.speed) else panic("it's a number"),
    clock_slack: drawn_survey.slack_ticks * 6h,
    subadult_from: u16(drawn_survey.subadult_from),
    adult_from: u16(drawn_survey.adult_from),
  }

  (photos, distances) = (drawn_survey.photos_csv, drawn_survey.distances_csv)
  input.read_survey(photos, distances, drawn_survey.confirmed_csv, assumed)
}

// Returns whether each group was counted.
fn compare_with_model(seed: u32, max_steps: Int) -> List<Bool> {
  drawn_survey = drawn.draw(seed)
  survey = read(drawn_survey)
  found = analysis.analyze(survey, max_steps)
  are_counted = found.groups.map(each => each.counts is not none)
  uncounted = List.filled_by(found.groups.size, at => at).filter(at => not are_counted[at])

  shown = text(survey, found)
  expect expected.words(shown) == expected.report(drawn_survey, shown, uncounted)
  expect listing.text(survey, found) == expected.pairings(drawn_survey, uncounted)
  are_counted
}

test "with any effort, the report and the pairings are the model's" (seed: u32, steps: u16) {
  _ = compare_with_model(seed, steps)
}

test "a counted group keeps its number and its counts, before or after one that isn't" {
  set_time_limit(120s)

  // This is enough for a group of one pair, and no more.
  outcomes = List.filled_by(300, seed => compare_with_model(u32(seed), 2_500))
  expect outcomes.has([true, false]) and outcomes.has([false, true])
}
