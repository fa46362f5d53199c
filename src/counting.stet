// What it means to count the ways. This is only for claims, so it can be slow and plain.
part proofs/counting

import ./joining { Pair }

pub spec fn share_a_flank(a: Pair, b: Pair) -> Bool { a.left == b.left or a.right == b.right }

// The pairs that can still be joined once `joined` is.
pub spec fn left_by(pairs: [Pair], joined: Pair) -> [Pair] {
  pairs.filter(pair => not share_a_flank(pair, joined))
}

// The number of ways to join exactly `joins` of these pairs, with no flank joined twice. Each way
// either leaves out the last pair, or has it.
pub spec fn count_ways(pairs: [Pair], joins: Int) -> Int {
  decreases pairs.size
  claim result >= 0
  claim if joins <= 0 { result == Int(joins == 0) }

  last = pairs.last() else return Int(joins == 0)
  others = pairs[..pairs.size - 1]
  count_ways(others, joins) + count_ways(left_by(others, last), joins - 1)
}

pub spec fn has_no_repeats(pairs: [Pair]) -> Bool { pairs.all_distinct(pair => pair) }

pub spec fn are_the_same(a: [Pair], b: [Pair]) -> Bool {
  has_no_repeats(a)
    and has_no_repeats(b)
    and (every pair in a { b.has(pair) })
    and every pair in b { a.has(pair) }
}

pub spec fn are_apart(a: [Pair], b: [Pair]) -> Bool {
  every own in a {
    every other in b { not share_a_flank(own, other) }
  }
}
