import ./model { random_survey }

test "the bounds and the tally are those of a list of every way" (seed: u32) {
  (survey, ways) = random_survey(seed)
  found = analyze(survey, Int.max_value())
  animals = ways.map(way => survey.lefts.size + survey.rights.size - way.size)
  expect found.fewest_animals == animals.min() and found.most_animals == animals.max()
  expect ways.any(way => Set.of(way) == Set.of(found.fullest.pairs))

  tally = found.tally else panic("there's no limit")
  expect "{tally.total()}" == "{ways.size}"
  for joins, count in tally.ways {
    expect "{count}" == "{animals.count(each => each == tally.most_animals - joins)}"
  }
}

test "with too little effort, the bounds are the same and no tally is partial" (
  seed: u32,
  steps: u16,
) {
  (survey, _) = random_survey(seed)
  (quick, full) = (analyze(survey, steps), analyze(survey, Int.max_value()))
  expect quick.fewest_animals == full.fewest_animals and quick.most_animals == full.most_animals
  expect quick.tally is none or quick.tally == full.tally
}
