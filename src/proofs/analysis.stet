// Why the groups' bounds and tallies make up those of the whole survey.
part of analysis

// Every real list is within `Size.max_items()`, but a proof's lists have no limit unless they're
// given one. This proof and the next hold without it, but their searches are then slow.
proof fn size_of_a_way(way: List<Pair>, survey: Survey, results: [GroupResult]) {
  require way.size <= Size.max_items(), survey.is_way(way), are_groups_of(results, survey)
  require every each in results { each.is_fullest() }

  claim survey.confirmed.pairs.size <= way.size
  claim way.size <= survey.confirmed.pairs.size + results.sum(each => each.most_pairs.size)

  pigeonhole(survey.confirmed.pairs, pair => pair, way)
  pigeonhole(
    way.filter(pair => survey.confirmed.pairs.has(pair)),
    pair => pair,
    survey.confirmed.pairs,
  )
  extra = way.filter(pair => not survey.confirmed.pairs.has(pair))
  groups_limit_a_way(extra, results)
}

proof fn groups_limit_a_way(way: [Pair], results: [GroupResult]) {
  require joins_no_flank_twice(way), way.size <= Size.max_items()
  require every pair in way {
    any each in results { each.group.has(pair) }
  }

  require every each in results { each.is_fullest() }

  claim way.size <= results.sum(each => each.most_pairs.size)

  if results.last() is some(last) {
    inside = way.filter(pair => last.group.has(pair))
    prove last.group.has_way(inside, [])
    groups_limit_a_way(way.filter(pair => not last.group.has(pair)), results[..results.size - 1])
  }
}

// The pairs of the first `limit` groups, one group after another.
spec fn by_group(pairs: [Pair], results: [GroupResult], limit: Int) -> [Pair] {
  if not (0 < limit <= results.size) { return [] }
  each = results[limit - 1]
  by_group(pairs, results, limit - 1) + pairs.filter(pair => each.group.has(pair))
}

proof fn groups_share_out_the_pairs(
  survey: Survey,
  pairs: [Pair],
  results: [GroupResult],
  limit: Int,
) {
  require are_groups_of(results, survey), survey.is_listed_by(pairs), 0 <= limit <= results.size
  decreases limit

  claim counting.has_no_repeats(by_group(pairs, results, limit))
  claim every pair: Pair {
    by_group(pairs, results, limit).has(pair) == any i in 0..limit { results[i].group.has(pair) }
  }

  claim by_group(pairs, results, limit).size <= pairs.size

  if limit > 0 {
    each = results[limit - 1]
    (earlier, next) =
      (by_group(pairs, results, limit - 1), pairs.filter(pair => each.group.has(pair)))
    groups_share_out_the_pairs(survey, pairs, results, limit - 1)
    prove each.group.is_listed_by(next)
    prove every pair in next { not earlier.has(pair) }
  }

  pigeonhole(by_group(pairs, results, limit), pair => pair, pairs)
}

proof fn next_group_is_apart(survey: Survey, pairs: [Pair], results: [GroupResult], at: Int) {
  require are_groups_of(results, survey), survey.is_listed_by(pairs), 0 <= at < results.size

  spec next = pairs.filter(pair => results[at].group.has(pair))
  claim results[at].group.is_listed_by(next)
  claim counting.are_apart(by_group(pairs, results, at), next)

  groups_share_out_the_pairs(survey, pairs, results, at)
}

proof fn tally_ignores_order(tally: Tally, a: [Pair], b: [Pair]) {
  require tally.is_of(a), counting.are_the_same(a, b)

  claim tally.is_of(b)

  prove every joins in 0..=tally.ways.size {
    counting.count_ways(a, joins) == counting.count_ways(b, joins)
  } by {
    counting.order_is_ignored(a, b, joins)
  }
}
