// A slow and obvious count, which lists every way. It shares no code with the real one.
import random
import ./joining { Joining, Pair }
import ./rules { Distances, Photo }
import ./survey { Identity, Survey }

pub fn every_way(possible: [Pair]) -> List<List<Pair>> {
  var ways: List<List<Pair>> = [[]]
  for pair in possible {
    with_room =
      ways.filter(way => way.all(own => own.left != pair.left and own.right != pair.right))
    ways.append(with_room.map(way => way + [pair]))
  }

  ways
}

// Item k is the number of ways with k joins.
pub fn by_joins(ways: [List<Pair>]) -> List<Int> {
  most = ways.map(way => way.size).max() else 0
  List.filled_by(most + 1, joins => ways.count(way => way.size == joins))
}

pub fn pairs_where(lefts: Size, rights: Size, is_possible: fn(Int, Int) -> Bool) -> List<Pair> {
  var pairs = List<Pair>()
  for left in 0..lefts {
    for right in 0..rights {
      if is_possible(left, right) { pairs.push(Pair { left, right }) }
    }
  }

  pairs
}

// The model's own idea of a record. Everyone is an adult, seen once on a road where camera n is
// 10 km, or an hour, from camera n - 1.
data Record { sex: rules.Sex, hour: Int, camera: Size }

fn could_be_one(a: Record, b: Record) -> Bool {
  (a.sex == b.sex or a.sex == :unknown or b.sex == :unknown)
    and (a.camera - b.camera).abs() <= (a.hour - b.hour).abs()
}

fn identity(record: Record) -> Identity {
  time = Moment.epoch() + record.hour * 1h
  photo = Photo { line: 2, sex: record.sex, age: :adult, time, camera: record.camera }
  Identity { name: "", photos: [photo] }
}

fn random_records(edit rng: random.Rng) -> List<Record> {
  List.filled_by(rng.below(7), _ => Record {
    sex: rules.Sex.all[rng.below(5) % 3],
    hour: rng.below(3),
    camera: rng.below(4),
  })
}

// A small survey, and every way of joining it, with its confirmed pairs included.
pub fn random_survey(seed: u32) -> (Survey, List<List<Pair>>) {
  var rng = random.new(seed), distances = Distances.new(), confirmed = Joining.new()
  lefts = random_records(edit rng)
  rights = random_records(edit rng)
  for a in 0..4 {
    for b in 0..a {
      _ = distances.add(a, b, rules.Kilometres.units((a - b) * 10_000))
    }
  }

  for pair in pairs_where(lefts.size, rights.size, (_, _) => rng.chance(0.05)) {
    confirmed.join(pair) catch _ {}
  }

  allowed = pairs_where(lefts.size, rights.size, (left, right) => {
    could_be_one(lefts[left], rights[right]) or confirmed.pairs.has(Pair { left, right })
  })

  ways = every_way(allowed).filter(way => confirmed.pairs.all(pair => way.has(pair)))
  survey = Survey {
    lefts: lefts.map(identity),
    rights: rights.map(identity),
    cameras: ["A", "B", "C", "D"],
    distances,
    confirmed,
    assumed: rules.usual,
  }

  (survey, ways)
}
