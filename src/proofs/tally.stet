// Why the products that `beside` adds up are counts of ways.
part of tally

spec fn Tally.get(self, joins: Int) -> Int {
  if 0 <= joins < @ways.size { @ways[joins].value() } else { 0 }
}

// The sum of the products that make up item `joins`, from the first `limit` items of `own`.
spec fn products(own: Tally, other: Tally, joins: Int, limit: Int) -> Int {
  if limit <= 0 { return 0 }
  products(own, other, joins, limit - 1) + own.get(limit - 1) * other.get(joins - (limit - 1))
}

proof fn tallies_multiply(own: Tally, other: Tally, both: Tally, a: [Pair], b: [Pair]) {
  require own.is_of(a), other.is_of(b), counting.are_apart(a, b)
  require both.ways.size == own.ways.size + other.ways.size - 1
  require every joins, count in both.ways {
    count.value() == products(own, other, joins, own.ways.size)
  }

  claim both.is_of(a + b)

  prove every joins in 0..=both.ways.size {
    count_ways(a + b, joins) == products(own, other, joins, own.ways.size)
  } by {
    counting.counts_multiply(a, b, joins, own.ways.size)
    products_are_ways(own, other, a, b, joins, own.ways.size)
  }

  products_are_ways(own, other, a, b, both.ways.size, own.ways.size)
}

proof fn products_are_ways(own: Tally, other: Tally, a: [Pair], b: [Pair], joins: Int, limit: Int) {
  require own.is_of(a), other.is_of(b), limit <= own.ways.size
  decreases limit

  claim products(own, other, joins, limit) == count_across(a, b, joins, limit)
  claim if joins >= limit + other.ways.size - 1 { products(own, other, joins, limit) == 0 }

  if limit > 0 {
    products_are_ways(own, other, a, b, joins, limit - 1)
    rest = joins - (limit - 1)
    if rest >= other.ways.size { counting.none_beyond(b, other.ways.size, rest) }
  }
}
