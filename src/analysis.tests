import random
import ./model
import ./rules { Assumptions, Distances, Photo }
import ./survey { Identity }

// The model's own idea of a record. Everyone is an adult, seen once on a road where camera n is
// 10 km, or an hour, from camera n - 1.
data Record { sex: rules.Sex, hour: Int, camera: Size }

fn could_be_one(a: Record, b: Record) -> Bool {
  (a.sex == b.sex or a.sex == :unknown or b.sex == :unknown)
    and (a.camera - b.camera).abs() <= (a.hour - b.hour).abs()
}

fn identity(record: Record) -> Identity {
  time = Moment.epoch() + record.hour * 1h
  photo = Photo { line: 2, sex: record.sex, age: :adult, time, camera: record.camera }
  Identity { name: "", photos: [photo] }
}

fn random_records(edit rng: random.Rng) -> List<Record> {
  List.filled_by(rng.below(7), _ => Record {
    sex: rules.Sex.all[rng.below(5) % 3],
    hour: rng.below(3),
    camera: rng.below(4),
  })
}

// A small survey, and every way of joining it, with its confirmed pairs included.
fn random_survey(seed: u32) -> (Survey, List<List<Pair>>) {
  var rng = random.new(seed), distances = Distances.new(), confirmed = Joining.new()
  lefts = random_records(edit rng)
  rights = random_records(edit rng)
  for a in 0..4 {
    for b in 0..a {
      _ = distances.add(a, b, rules.Kilometres.units((a - b) * 10_000))
    }
  }

  for pair in model.pairs_where(lefts.size, rights.size, (_, _) => rng.chance(0.05)) {
    confirmed.join(pair) catch _ {}
  }

  allowed = model.pairs_where(lefts.size, rights.size, (left, right) => {
    could_be_one(lefts[left], rights[right]) or confirmed.pairs.has(Pair { left, right })
  })

  ways = model.every_way(allowed).filter(way => confirmed.pairs.all(pair => way.has(pair)))
  records = Survey {
    lefts: lefts.map(identity),
    rights: rights.map(identity),
    cameras: ["A", "B", "C", "D"],
    distances,
    confirmed,
    assumed: Assumptions { speed: 10, clock_slack: 0s, subadult_from: 365, adult_from: 730 },
  }

  (records, ways)
}

test "the bounds and the tally are those of a list of every way" (seed: u32) {
  (records, ways) = random_survey(seed)
  found = analyze(records, Int.max_value())
  animals = ways.map(way => records.lefts.size + records.rights.size - way.size)
  expect found.fewest_animals == animals.min() and found.most_animals == animals.max()
  expect ways.any(way => Set.of(way) == Set.of(found.fullest.pairs))

  tally = found.tally else panic("there's no limit")
  expect "{tally.total()}" == "{ways.size}"
  for joins, count in tally.ways {
    expect "{count}" == "{animals.count(each => each == tally.most_animals - joins)}"
  }
}

test "with too little effort, the bounds are the same and no tally is partial" (
  seed: u32,
  steps: u8,
) {
  (records, _) = random_survey(seed)
  (quick, full) = (analyze(records, steps), analyze(records, Int.max_value()))
  expect quick.fewest_animals == full.fewest_animals and quick.most_animals == full.most_animals
  expect quick.tally is none or quick.tally == full.tally
}
