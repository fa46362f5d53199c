// How many ways there are for each number of animals.
part proofs/tally

import big
import ./counting { count_across, count_ways }
import ./joining { Pair }

// Item k of `ways` is the number of ways with `most_animals - k` animals, since each join makes two
// identities into one animal.
pub data Tally { most_animals: Int, ways: List<big.Nat> } where ways.size > 0

// The tally has the number of ways to join these pairs, for every number of joins that has any.
pub spec fn Tally.is_of(self, pairs: [Pair]) -> Bool {
  (every joins, count in @ways { count.value() == count_ways(pairs, joins) })
    and count_ways(pairs, @ways.size) == 0
}

// Animals that are in no group, and so are the same in every way.
pub fn Tally.ungrouped(animals: Int) -> Tally {
  claim result.most_animals == animals and result.ways.size == 1 and result.is_of([])

  Tally { most_animals: animals, ways: [big.Nat.from_u64(1)] }
}

pub fn Tally.total(self) -> big.Nat {
  claim result.value() == @ways.sum(count => count.value())

  var total = big.Nat.zero()
  for count in @ways { total = total.add(count) }
  total
}

// The tally for two sets of identities that can't be joined to each other.
pub fn Tally.beside(self, other: Tally) -> Tally {
  claim result.most_animals == @most_animals + other.most_animals
  claim result.ways.size == @ways.size + other.ways.size - 1
  claim every a: List<Pair> {
    every b: List<Pair> {
      if @is_of(a) and other.is_of(b) and counting.are_apart(a, b) { result.is_of(a + b) }
    }
  }

  var ways = List.filled(@ways.size + other.ways.size - 1, big.Nat.zero())
  for i, own in @ways {
    invariant every joins, count in ways { count.value() == products(self, other, joins, i) }

    for j, others in other.ways {
      invariant every joins, count in ways {
        count.value() == products(self, other, joins, if joins < i + j { i + 1 } else { i })
      }

      ways[i + j] = ways[i + j].add(own.mul(others))
    }
  }

  both = Tally { most_animals: @most_animals + other.most_animals, ways }
  prove every a: List<Pair> {
    every b: List<Pair> {
      if @is_of(a) and other.is_of(b) and counting.are_apart(a, b) { both.is_of(a + b) }
    }
  } by {
    tallies_multiply(self, other, both, a, b)
  }

  both
}
