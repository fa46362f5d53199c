import ./groups
import ./joining { Pair }
import ./model
import ./sweep { Sweep }
import ./tally

fn total_ways(size: Size, possible: [Pair]) -> Text {
  [group] = groups.split(size, size, possible) else panic("they're all linked")
  sweep = Sweep.build(group, choose(group), 10_000_000) else panic("the order is a poor one")
  "{tally.Tally { most_animals: 2 * size, ways: sweep.ways_by_joins() }.total()}"
}

test "an order visits each member once" (seed: u32) {
  var rng = random.new(seed)
  density = rng.float()
  for group in groups.split(5, 7, model.pairs_where(5, 7, (_, _) => rng.chance(density))) {
    expect choose(group).sorted() == List.filled_by(group.members.size, at => at)
  }
}

test "a long chain is quick to count, however it's numbered" {
  set_time_limit(120s)
  chain = model.pairs_where(30, 30, (left, right) => (left * 7 % 30 - right * 11 % 30) is 0 | 1)
  expect total_ways(30, chain) == "2504730781961"  // the 61st Fibonacci number
}

test "a group in which nearly everything is possible is quick to count" {
  set_time_limit(120s)
  crowd = model.pairs_where(25, 25, (left, right) => left * 7 % 25 != right)
  expect total_ways(25, crowd) == "12895625650796515809262080000"  // by inclusion and exclusion
}
