// How many ways there are for each number of animals.
import big

// Item k of `ways` is the number of ways with `most_animals - k` animals, since each join makes two
// identities into one animal.
pub data Tally { most_animals: Int, ways: List<big.Nat> } where ways.size > 0

// Animals that are the same in every way.
pub fn Tally.settled(animals: Int) -> Tally {
  Tally { most_animals: animals, ways: [big.Nat.from_u64(1)] }
}

pub fn Tally.total(self) -> big.Nat {
  var total = big.Nat.zero()
  for count in @ways { total = total.add(count) }
  total
}

// The tally for two sets of identities that can't be joined to each other.
pub fn Tally.beside(self, other: Tally) -> Tally {
  var ways = List.filled(@ways.size + other.ways.size - 1, big.Nat.zero())
  for i, own in @ways {
    for j, others in other.ways { ways[i + j] = ways[i + j].add(own.mul(others)) }
  }

  Tally { most_animals: @most_animals + other.most_animals, ways }
}
