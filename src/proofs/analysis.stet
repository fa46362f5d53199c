// Why no way has more pairs than the confirmed ones and each group's most, taken together.
part of analysis

proof fn size_of_a_way(way: List<Pair>, records: Survey, results: [GroupResult]) {
  require way.size <= 1 << 48, records.is_way(way), are_groups_of(results, records)
  require every each in results { each.is_fullest() }

  claim records.confirmed.pairs.size <= way.size
  claim way.size <= records.confirmed.pairs.size + results.sum(each => each.most_pairs.size)

  pigeonhole(records.confirmed.pairs, pair => pair, way)
  pigeonhole(
    way.filter(pair => records.confirmed.pairs.has(pair)),
    pair => pair,
    records.confirmed.pairs,
  )
  extra = way.filter(pair => not records.confirmed.pairs.has(pair))
  part_of_a_way(way, pair => not records.confirmed.pairs.has(pair))
  prove extra.size <= way.size
  prove every pair in extra { records.allows(pair) }
  groups_limit_a_way(extra, results)
}

proof fn part_of_a_way(way: [Pair], keep: fn(Pair) -> Bool) {
  require joins_no_flank_twice(way)

  claim joins_no_flank_twice(way.filter(keep))
}

proof fn groups_limit_a_way(way: [Pair], results: [GroupResult]) {
  require joins_no_flank_twice(way), way.size <= 1 << 48
  require every pair in way {
    any each in results { each.group.has(pair) }
  }

  require every each in results { each.is_fullest() }

  claim way.size <= results.sum(each => each.most_pairs.size)

  if results.last() is some(last) {
    inside = way.filter(pair => last.group.has(pair))
    part_of_a_way(way, pair => last.group.has(pair))
    part_of_a_way(way, pair => not last.group.has(pair))
    prove last.group.has_way(inside, [])
    prove inside.size <= last.most_pairs.size
    groups_limit_a_way(way.filter(pair => not last.group.has(pair)), results[..results.size - 1])
  } else {
    prove way.first() is none
  }
}
