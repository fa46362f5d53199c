// Why choosing, at every visit, whom the visitor joins gives each way exactly once.
part of sweep

// The number of ways to go on, if `rest` are still to be visited and `free` are not yet joined.
spec fn count_choices(group: Group, rest: [Int], free: [Int], joins: Int) -> Int {
  decreases rest.size

  if rest.is_empty() { return Int(joins == 0) }
  count_choices(group, rest[1..], free + [rest[0]], joins) + range_list(0, free.size).sum(i => {
    if group.are_partners(free[i], rest[0]) {
      count_choices(group, rest[1..], free.without(i), joins - 1)
    } else {
      0
    }
  })
}

// The positions of a pair's two flanks among the members.
spec fn left_end(group: Group, pair: Pair) -> Int { group.members.find(left_of(pair)) else -1 }
spec fn right_end(group: Group, pair: Pair) -> Int { group.members.find(right_of(pair)) else -1 }

spec fn has_ends(group: Group, pair: Pair, a: Int, b: Int) -> Bool {
  (left_end(group, pair) == a and right_end(group, pair) == b)
    or (left_end(group, pair) == b and right_end(group, pair) == a)
}

// The pair can still be joined: one end is still to be visited, and the other is too, or is free.
spec fn is_open(group: Group, pair: Pair, rest: [Int], free: [Int]) -> Bool {
  (left, right) = (left_end(group, pair), right_end(group, pair))
  (rest.has(left) and (rest.has(right) or free.has(right))) or (rest.has(right) and free.has(left))
}

spec fn open_pairs(group: Group, pairs: [Pair], rest: [Int], free: [Int]) -> [Pair] {
  pairs.filter(pair => is_open(group, pair, rest, free))
}

// The open pairs, if the next visitor may only join the first `limit` free members.
spec fn open_up_to(
  group: Group,
  pairs: [Pair],
  visitor: Int,
  later: [Int],
  free: [Int],
  limit: Int,
) -> [Pair] {
  pairs.filter(pair => {
    is_open(group, pair, later, free + [visitor])
      or any i in 0..min(limit, free.size) { has_ends(group, pair, free[i], visitor) }
  })
}

spec fn are_distinct(rest: [Int], free: [Int]) -> Bool {
  rest.all_distinct(member => member)
    and free.all_distinct(member => member)
    and every member in free { not rest.has(member) }
}

// Comparing pairs by their ends is the same as comparing them by their flanks.
spec fn ends_agree(group: Group, pairs: [Pair]) -> Bool {
  every a in pairs {
    group.are_partners(left_end(group, a), right_end(group, a))
      and group.are_partners(right_end(group, a), left_end(group, a))
      and every b in pairs {
        (a.left == b.left) == (left_end(group, a) == left_end(group, b))
          and (a.right == b.right) == (right_end(group, a) == right_end(group, b))
          and left_end(group, a) != right_end(group, b)
      }
  }
}

proof fn ends_stand_for_flanks(group: Group, pairs: [Pair]) {
  require group.is_listed_by(pairs)

  claim ends_agree(group, pairs)
  claim every pair in pairs {
    0 <= left_end(group, pair) < group.members.size
      and 0 <= right_end(group, pair) < group.members.size
  }
}

proof fn partners_make_a_pair(group: Group, pairs: [Pair], a: Int, b: Int) {
  require group.is_listed_by(pairs), group.are_partners(a, b)

  claim any pair in pairs { has_ends(group, pair, a, b) }

  prove 0 <= b < group.members.size and group.partners[b].has(a)

  (left, right) = if group.members[a].side == :left { (a, b) } else { (b, a) }
  pair = Pair { left: group.members[left].number, right: group.members[right].number }
  prove group.members[left] == left_of(pair) and group.members[right] == right_of(pair)
  prove group.has(pair) and pairs.has(pair)
  prove left_end(group, pair) == left and right_end(group, pair) == right
}

proof fn all_choices_are_all_ways(group: Group, pairs: [Pair], order: [Int], joins: Int) {
  require group.is_listed_by(pairs), order.size == group.members.size
  require order.all_distinct(member => member), every member in order { 0 <= member < order.size }

  claim count_choices(group, order, [], joins) == count_ways(pairs, joins)

  pigeonhole_in_range(order, member => member, 0, order.size)
  filter_all(pairs, pair => is_open(group, pair, order, []))
  choices_are_ways(group, pairs, order, [], joins)
}

proof fn choices_are_ways(group: Group, pairs: [Pair], rest: [Int], free: [Int], joins: Int) {
  require group.is_listed_by(pairs), are_distinct(rest, free)
  decreases rest.size

  claim count_choices(group, rest, free, joins)
    == count_ways(open_pairs(group, pairs, rest, free), joins)

  if rest.is_empty() {
    filter_none(pairs, pair => is_open(group, pair, rest, free))
  } else {
    (visitor, later) = (rest[0], rest[1..])
    choices_are_ways(group, pairs, later, free + [visitor], joins)
    prove every i in 0..free.size {
      count_choices(group, later, free.without(i), joins - 1)
        == count_ways(open_pairs(group, pairs, later, free.without(i)), joins - 1)
    } by {
      choices_are_ways(group, pairs, later, free.without(i), joins - 1)
    }

    ends_stand_for_flanks(group, pairs)
    prove open_up_to(group, pairs, visitor, later, free, free.size)
      == open_pairs(group, pairs, rest, free)
    ways_split_by_partner(group, pairs, visitor, later, free, joins, free.size)
  }
}

proof fn ways_split_by_partner(
  group: Group,
  pairs: [Pair],
  visitor: Int,
  later: [Int],
  free: [Int],
  joins: Int,
  limit: Int,
) {
  require group.is_listed_by(pairs), are_distinct(later, free + [visitor]), 0 <= limit <= free.size
  decreases limit

  claim count_ways(open_up_to(group, pairs, visitor, later, free, limit), joins)
    == count_ways(open_pairs(group, pairs, later, free + [visitor]), joins)
      + range_list(0, limit).sum(i => {
        if group.are_partners(free[i], visitor) {
          count_ways(open_pairs(group, pairs, later, free.without(i)), joins - 1)
        } else {
          0
        }
      })

  if limit > 0 {
    ways_split_by_partner(group, pairs, visitor, later, free, joins, limit - 1)
    one_more_partner(group, pairs, visitor, later, free, joins, limit - 1)
  }
}

proof fn one_more_partner(
  group: Group,
  pairs: [Pair],
  visitor: Int,
  later: [Int],
  free: [Int],
  joins: Int,
  at: Int,
) {
  require group.is_listed_by(pairs), are_distinct(later, free + [visitor]), 0 <= at < free.size

  claim count_ways(open_up_to(group, pairs, visitor, later, free, at + 1), joins)
    == count_ways(open_up_to(group, pairs, visitor, later, free, at), joins)
      + if group.are_partners(free[at], visitor) {
        count_ways(open_pairs(group, pairs, later, free.without(at)), joins - 1)
      } else {
        0
      }

  all = open_up_to(group, pairs, visitor, later, free, at + 1)
  without = open_up_to(group, pairs, visitor, later, free, at)
  after = open_pairs(group, pairs, later, free.without(at))
  ends_stand_for_flanks(group, pairs)

  // Without this step, the search takes half a minute.
  prove counting.has_no_repeats(all)
    and counting.has_no_repeats(without)
    and counting.has_no_repeats(after)

  if pairs.first_where(pair => has_ends(group, pair, free[at], visitor)) is some(chosen) {
    prove group.are_partners(free[at], visitor)
    prove not later.has(visitor) and not free.has(visitor) and not later.has(free[at])
    prove every member in free { free.without(at).has(member) == (member != free[at]) }
    prove all.has(chosen) and not without.has(chosen)
    prove every pair in pairs { without.has(pair) == (all.has(pair) and pair != chosen) }
    prove every pair in pairs {
      after.has(pair) == (all.has(pair) and not counting.share_a_flank(pair, chosen))
    }

    prove counting.has_no_repeats(counting.left_by(all, chosen))
    prove every pair in counting.left_by(all, chosen) { pairs.has(pair) and after.has(pair) }
    prove every pair in after { pairs.has(pair) and counting.left_by(all, chosen).has(pair) }
    counting.with_or_without(all, chosen, without, after, joins)
  } else {
    if group.are_partners(free[at], visitor) {
      partners_make_a_pair(group, pairs, free[at], visitor)
    }

    prove all == without
  }
}
