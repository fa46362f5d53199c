import random
import ./groups
import ./joining { Pair }
import ./model
import ./order as orders
import ./tally

fn in_turn(group: Group) -> List<Int> { List.filled_by(group.members.size, at => at) }

fn sweep_of(group: Group, order: [Int]) -> Sweep {
  Sweep.build(group, order, Int.max_value()) else panic("there's no limit")
}

fn agrees_with_the_model(size: Size, possible: [Pair], edit rng: random.Rng) {
  for group in groups.split(size, size, possible) {
    own = possible.filter(pair => group.members.has(survey.Flank {
      side: :left,
      number: pair.left,
    }))

    ways = model.every_way(own)
    var order = in_turn(group)
    rng.shuffle(edit order)
    sweep = sweep_of(group, order)
    expect "{sweep.ways_by_joins()}" == "{model.by_joins(ways)}"

    by_pair = sweep.ways_by_pair()
    expect by_pair.size == own.size
    for (a, b), count in by_pair {
      expect "{count}" == "{ways.count(way => way.has(group.pair(a, b)))}"
    }
  }
}

test "every survey of three and three agrees with the model" {
  var rng = random.new(1)
  for bits in 0..512 {
    possible = model.pairs_where(3, 3, (left, right) => ((bits >> (left * 3 + right)) & 1) == 1)
    agrees_with_the_model(3, possible, edit rng)
  }
}

test "larger groups agree with the model, in any order" (seed: u32) {
  var rng = random.new(seed)
  (size, density) = (rng.between(4, 6), 0.2 + 0.8 * rng.float())
  agrees_with_the_model(
    size,
    model.pairs_where(size, size, (_, _) => rng.chance(density)),
    edit rng,
  )
}

// The tally is proved, so it can judge the counts by pair where there are too many ways to list.
test "a pair is in as many ways as the other flanks have, when the counts have several digits" {
  set_time_limit(120s)
  var rng = random.new(each(1, 2, 3))
  possible = model.pairs_where(14, 14, (_, _) => rng.chance(0.95))
  [group] = groups.split(14, 14, possible) else panic("they're all linked")
  by_pair = sweep_of(group, orders.choose(group)).ways_by_pair()
  expect by_pair.size == possible.size
  for (a, b), count in by_pair {
    if (a + b) % 7 != 0 { continue }
    joined = group.pair(a, b)
    others = possible.filter(pair => pair.left != joined.left and pair.right != joined.right)
    [rest] = groups.split(14, 14, others) else panic("they're still linked")
    ways = sweep_of(rest, in_turn(rest).map(at => at / 2 + at % 2 * 13)).ways_by_joins()
    expect count.bit_length() > 32 and count == tally.Tally { most_animals: 26, ways }.total()
  }
}

test "counts beyond 64 bits are exact" {
  // Joining all of 25 and 25, with one partner barred to each, is counting derangements.
  [group] = groups.split(25, 25, model.pairs_where(25, 25, (left, right) => left != right))
    else panic("they're all linked")
  alternating = List.filled_by(50, at => at / 2 + at % 2 * 25)
  ways = sweep_of(group, alternating).ways_by_joins()
  expect ways.size == 26 and "{ways[1]}" == "600" and "{ways[25]}" == "5706255282633466762357224"
}

test "a sweep that would take too long isn't built" {
  [group] = groups.split(4, 4, model.pairs_where(4, 4, (_, _) => true)) else panic("one group")
  expect Sweep.build(group, in_turn(group), each(0, 100, 10_000)) is none
  expect Sweep.build(group, in_turn(group), 100_000) is not none
}

test "many flanks and a few are counted, whichever side has the many" {
  (lefts, rights) = each((2, 200), (200, 2))
  [group] = groups.split(lefts, rights, model.pairs_where(lefts, rights, (_, _) => true))
    else panic("they're all linked")
  few_first = if lefts == 2 { in_turn(group) } else { in_turn(group).reversed() }
  sweep = Sweep.build(group, few_first, 1_000_000)
  expect "{sweep?.ways_by_joins() else []}" == "[1, 400, 39800]"
}

test "swapping left and right changes neither the counts nor the effort they need" (seed: u32) {
  var rng = random.new(seed)
  (many, few, density) = (rng.between(1, 60), rng.between(1, 4), rng.float())
  possible = model.pairs_where(many, few, (left, right) => {
    left == 0 or right == 0 or rng.chance(density)
  })

  swapped = possible.map(pair => Pair { left: pair.right, right: pair.left })
  [group] = groups.split(many, few, possible) else panic("they're all linked")
  [mirror] = groups.split(few, many, swapped) else panic("they're all linked")

  // Both sweeps visit the same flanks in the same order, with the few first.
  order = in_turn(group).map(at => (at + many) % (many + few))
  (sweep, mirrored) = (sweep_of(group, order), sweep_of(mirror, in_turn(mirror)))
  expect sweep.ways_by_joins() == mirrored.ways_by_joins()
  expect sweep.ways_by_pair().values() == mirrored.ways_by_pair().values()
  expect least_effort(group, order) == least_effort(mirror, in_turn(mirror))
}

fn least_effort(group: Group, order: [Int]) -> Int {
  var too_little = 0, enough = 1 << 24
  while enough - too_little > 1 {
    steps = (too_little + enough) / 2
    if Sweep.build(group, order, steps) is none { too_little = steps } else { enough = steps }
  }

  enough
}
