// The facts about `count_ways` that let a count be done in pieces, and in any order.
part of counting

// If there's no way with this many joins, there's none with more.
pub proof fn none_beyond(pairs: [Pair], joins: Int, more: Int) {
  require 0 <= joins <= more, count_ways(pairs, joins) == 0
  decreases pairs.size

  claim count_ways(pairs, more) == 0

  if pairs.last() is some(last) {
    others = pairs[..pairs.size - 1]
    none_beyond(others, joins, more)
    none_beyond(left_by(others, last), joins - 1, more - 1)
  }
}

// The ways can be split by any pair, and not only by the last.
proof fn split_by(pairs: [Pair], chosen: Pair, joins: Int) {
  require has_no_repeats(pairs), pairs.has(chosen)
  decreases pairs.size

  claim count_ways(pairs, joins)
    == count_ways(pairs.filter(pair => pair != chosen), joins)
      + count_ways(left_by(pairs, chosen), joins - 1)

  last = pairs[pairs.size - 1]
  others = pairs[..pairs.size - 1]
  filter_join(others, [last], pair => not share_a_flank(pair, chosen))
  if last == chosen {
    filter_all(others, pair => pair != chosen)
    prove left_by(pairs, chosen) == left_by(others, chosen)
  } else {
    rest = others.filter(pair => pair != chosen)
    split_by(others, chosen, joins)
    with_one_more(rest, last, joins)
    filters_commute(others, pair => pair != chosen, pair => not share_a_flank(pair, last))
    if share_a_flank(last, chosen) {
      filter_all(left_by(others, last), pair => pair != chosen)
      prove left_by(rest, last) == left_by(others, last)
      prove left_by(pairs, chosen) == left_by(others, chosen)
    } else {
      split_by(left_by(others, last), chosen, joins - 1)
      with_one_more(left_by(others, chosen), last, joins - 1)
      filters_commute(
        others,
        pair => not share_a_flank(pair, chosen),
        pair => not share_a_flank(pair, last),
      )
      prove left_by(pairs, chosen) == left_by(others, chosen) + [last]
    }
  }
}

proof fn with_one_more(pairs: [Pair], pair: Pair, joins: Int) {
  claim count_ways(pairs + [pair], joins)
    == count_ways(pairs, joins) + count_ways(left_by(pairs, pair), joins - 1)
}

proof fn filters_commute(pairs: [Pair], f: fn(Pair) -> Bool, g: fn(Pair) -> Bool) {
  claim pairs.filter(f).filter(g) == pairs.filter(g).filter(f)
}

proof fn filter_adds_no_repeats(pairs: [Pair], keep: fn(Pair) -> Bool) {
  require has_no_repeats(pairs)

  claim has_no_repeats(pairs.filter(keep))
}

proof fn the_same_are_left(a: [Pair], b: [Pair], joined: Pair) {
  require are_the_same(a + [joined], b)

  claim are_the_same(a, b.filter(pair => pair != joined))
  claim are_the_same(left_by(a, joined), left_by(b, joined))

  prove has_no_repeats(a) and not a.has(joined)
  prove every pair in a { (a + [joined]).has(pair) and b.has(pair) }
  prove every pair in b { pair == joined or a.has(pair) }

  filter_adds_no_repeats(a, pair => not share_a_flank(pair, joined))
  filter_adds_no_repeats(b, pair => not share_a_flank(pair, joined))
  filter_adds_no_repeats(b, pair => pair != joined)
}

pub proof fn order_is_ignored(a: [Pair], b: [Pair], joins: Int) {
  require are_the_same(a, b)
  decreases a.size

  claim count_ways(a, joins) == count_ways(b, joins)

  if a.last() is some(last) {
    others = a[..a.size - 1]
    split_by(b, last, joins)

    // Without these two steps, the search takes half a minute.
    prove a == others + [last]
    the_same_are_left(others, b, last)
    order_is_ignored(others, b.filter(pair => pair != last), joins)
    order_is_ignored(left_by(others, last), left_by(b, last), joins - 1)
  } else {
    prove b.first() is none
  }
}

// The ways of `all` are those of `without`, and those that join `chosen` and some of `after`.
pub proof fn with_or_without(
  all: [Pair],
  chosen: Pair,
  without: [Pair],
  after: [Pair],
  joins: Int,
) {
  require has_no_repeats(all), all.has(chosen)
  require are_the_same(without, all.filter(pair => pair != chosen))
  require are_the_same(after, left_by(all, chosen))

  claim count_ways(all, joins) == count_ways(without, joins) + count_ways(after, joins - 1)

  split_by(all, chosen, joins)
  order_is_ignored(without, all.filter(pair => pair != chosen), joins)
}

// The ways with `joins` in all, of which fewer than `limit` are from `a` and the rest from `b`.
pub spec fn count_across(a: [Pair], b: [Pair], joins: Int, limit: Int) -> Int {
  if limit <= 0 { return 0 }
  count_across(a, b, joins, limit - 1)
    + count_ways(a, limit - 1) * count_ways(b, joins - (limit - 1))
}

// Pairs that share no flank are joined independently.
pub proof fn counts_multiply(a: [Pair], b: [Pair], joins: Int, limit: Int) {
  require are_apart(a, b)
  require limit >= 0, count_ways(a, limit) == 0
  decreases b.size

  claim count_ways(a + b, joins) == count_across(a, b, joins, limit)

  if b.last() is some(last) {
    others = b[..b.size - 1]
    filter_all(a, pair => not share_a_flank(pair, last))
    counts_multiply(a, others, joins, limit)
    counts_multiply(a, left_by(others, last), joins - 1, limit)
    across_splits(a, b, joins, limit)
  } else {
    across_nothing(a, b, joins, limit)
    if joins >= limit { none_beyond(a, limit, joins) }
  }
}

proof fn across_splits(a: [Pair], b: [Pair], joins: Int, limit: Int) {
  require b.size > 0
  decreases limit

  claim count_across(a, b, joins, limit)
    == count_across(a, b[..b.size - 1], joins, limit)
      + count_across(a, left_by(b[..b.size - 1], b[b.size - 1]), joins - 1, limit)

  if limit > 0 { across_splits(a, b, joins, limit - 1) }
}

proof fn across_nothing(a: [Pair], b: [Pair], joins: Int, limit: Int) {
  require b.is_empty()
  decreases limit

  claim count_across(a, b, joins, limit) == if joins < limit { count_ways(a, joins) } else { 0 }

  if limit > 0 { across_nothing(a, b, joins, limit - 1) }
}
