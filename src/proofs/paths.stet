// Why a sweep has one path for each way of choosing, at every visit, whom the visitor joins.
part of sweep

// The number of paths with this many joins, from a state before visit `at` to the end.
spec fn count_paths(visits: [Visit], at: Int, state: Int, joins: Int) -> Int {
  decreases visits.size - at
  claim if joins < 0 { result == 0 }

  if not (0 <= at < visits.size) { return Int(joins == 0) }
  visit = visits[at]
  if not (0 <= state < visit.stays.size) { return 0 }
  count_paths(visits, at + 1, visit.stays[state], joins) + visit.joins.sum(join => {
    if join.from == state {
      join.choices * count_paths(visits, at + 1, join.to, joins - 1)
    } else {
      0
    }
  })
}

spec fn are_paths(counts: Counters, visits: [Visit], at: Int, joins: Int) -> Bool {
  every state in 0..counts.count { counts.get(state) == count_paths(visits, at, state, joins) }
}

spec fn joined_paths(joins: [Join], from: Int, joined: Counters) -> Int {
  joins.sum(join => if join.from == from { join.choices * joined.get(join.to) } else { 0 })
}

spec fn Visit.is_retreat(self, stayed: Counters, joined: Counters, earlier: Counters) -> Bool {
  earlier.count == @stays.size
    and (every join in @joins { join.to < joined.count })
    and every from, to in @stays {
      to < stayed.count and earlier.get(from) == stayed.get(to) + joined_paths(@joins, from, joined)
    }
}

// What's known between two visits: each member's kind, and the states by number.
spec data Layer { kind_of: List<Int?>, states: List<List<u32>> }

spec fn Layer.kind(self, member: Int) -> Int? {
  if 0 <= member < @kind_of.size { @kind_of[member] } else { none }
}

// A visited member's kind lists just its partners among those that aren't visited.
spec fn Layer.has_partners_to_come(
  self,
  group: Group,
  kinds: [List<Int>],
  is_visited: [Bool],
) -> Bool {
  every member in 0..is_visited.size {
    every other in 0..is_visited.size {
      if is_visited[member] and not is_visited[other] {
        group.are_partners(member, other) == has_partner(kinds, @kind(member), other)
      }
    }
  }
}

// This state is the one in which just these members are free.
spec fn Layer.describes(self, state: Int, free: [Int]) -> Bool {
  0 <= state < @states.size
    and every kind, count in @states[state] { count == free.count(member => @kind(member) == kind) }
}

// The visit goes from one layer to the next, once the members in `visited` have had their turn.
spec fn Visit.links(
  self,
  group: Group,
  visited: [Int],
  before: Layer,
  joinable: [Bool],
  after: Layer,
) -> Bool {
  opaque
  @has_every_move(before.states, joinable, after.states)
    and joinable.size == @kinds.next_kind.size
    and (every state in before.states { state.size == joinable.size })
    and after.kind(@member) == @kinds.visitor_kind
    and every member in visited {
      after.kind(member) == @kinds.after(before.kind(member))
        and group.are_partners(member, @member)
          == (before.kind(member) is some(kind) and joinable.get(kind) == true)
    }
}

spec fn are_linked(
  visits: [Visit],
  group: Group,
  order: [Int],
  layers: [Layer],
  joinables: [List<Bool>],
) -> Bool {
  visits.size <= order.size
    and layers.size == visits.size + 1
    and joinables.size == visits.size
    and every at, visit in visits {
      visit.member == order[at]
        and visit.links(group, order[..at], layers[at], joinables[at], layers[at + 1])
    }
}

proof fn paths_are_choices(
  visits: [Visit],
  group: Group,
  order: [Int],
  layers: [Layer],
  joinables: [List<Bool>],
  at: Int,
  state: Int,
  free: [Int],
  joins: Int,
) {
  require are_linked(visits, group, order, layers, joinables), visits.size == order.size
  require 0 <= at <= visits.size, layers[at].describes(state, free)
  require every member in free { order[..at].has(member) }
  decreases visits.size - at

  claim count_paths(visits, at, state, joins) == count_choices(group, order[at..], free, joins)

  if at < visits.size {
    (visit, before, joinable, after) = (visits[at], layers[at], joinables[at], layers[at + 1])
    later = order[at + 1..]
    staying_keeps_track(visit, group, order[..at], before, joinable, after, state, free)
    paths_are_choices(
      visits,
      group,
      order,
      layers,
      joinables,
      at + 1,
      visit.stays[state],
      free + [visit.member],
      joins,
    )

    prove every join in visit.joins {
      every i in 0..free.size {
        if join.from == state and before.kind(free[i]) == Int(join.kind) {
          count_paths(visits, at + 1, join.to, joins - 1)
            == count_choices(group, later, free.without(i), joins - 1)
        }
      }
    } by {
      joining_keeps_track(visit, group, order[..at], before, joinable, after, free, join, i)
      paths_are_choices(
        visits,
        group,
        order,
        layers,
        joinables,
        at + 1,
        join.to,
        free.without(i),
        joins - 1,
      )
    }

    joins_match_partners(
      visit,
      group,
      order[..at],
      before,
      joinable,
      after,
      state,
      free,
      join => count_paths(visits, at + 1, join.to, joins - 1),
      i => if 0 <= i < free.size {
        count_choices(group, later, free.without(i), joins - 1)
      } else {
        0
      },
    )
  }
}

proof fn kinds_merge(
  kinds: Regrouping,
  layer: Layer,
  state: Int,
  free: [Int],
  merged: Int,
  limit: Int,
) {
  require layer.describes(state, free), 0 <= limit <= layer.states[state].size
  decreases limit

  claim kinds.merged_count(layer.states[state], merged, limit) == free.count(member => {
    layer.kind(member) is some(kind) and kind < limit and kinds.after(kind) == merged
  })

  if limit > 0 { kinds_merge(kinds, layer, state, free, merged, limit - 1) }
}

proof fn free_members_merge(
  visit: Visit,
  group: Group,
  visited: [Int],
  before: Layer,
  joinable: [Bool],
  after: Layer,
  state: Int,
  free: [Int],
  merged: Int,
) {
  require visit.links(group, visited, before, joinable, after), before.describes(state, free)
  require every member in free { visited.has(member) }

  claim visit.kinds.merged_count(before.states[state], merged, before.states[state].size)
    == free.count(member => after.kind(member) == merged)

  size = before.states[state].size
  kinds_merge(visit.kinds, before, state, free, merged, size)
}

proof fn staying_keeps_track(
  visit: Visit,
  group: Group,
  visited: [Int],
  before: Layer,
  joinable: [Bool],
  after: Layer,
  state: Int,
  free: [Int],
) {
  require visit.links(group, visited, before, joinable, after), before.describes(state, free)
  require every member in free { visited.has(member) }

  claim state < visit.stays.size and after.describes(visit.stays[state], free + [visit.member])

  prove every kind, count in after.states[visit.stays[state]] {
    count == (free + [visit.member]).count(member => after.kind(member) == kind)
  } by {
    free_members_merge(visit, group, visited, before, joinable, after, state, free, kind)
  }
}

proof fn joining_keeps_track(
  visit: Visit,
  group: Group,
  visited: [Int],
  before: Layer,
  joinable: [Bool],
  after: Layer,
  free: [Int],
  join: Join,
  i: Int,
) {
  require visit.links(group, visited, before, joinable, after), before.describes(join.from, free)
  require every member in free { visited.has(member) }
  require visit.joins.has(join), 0 <= i < free.size, before.kind(free[i]) == Int(join.kind)

  claim after.describes(join.to, free.without(i))

  prove every kind, count in after.states[join.to] {
    count == free.without(i).count(member => after.kind(member) == kind)
  } by {
    free_members_merge(visit, group, visited, before, joinable, after, join.from, free, kind)
  }
}

// Each join stands for as many free partners as it has choices, and each partner has one join. So
// what follows can be added up either way.
proof fn joins_match_partners(
  visit: Visit,
  group: Group,
  visited: [Int],
  before: Layer,
  joinable: [Bool],
  after: Layer,
  state: Int,
  free: [Int],
  by_join: fn(Join) -> Int,
  by_partner: fn(Int) -> Int,
) {
  require visit.links(group, visited, before, joinable, after), before.describes(state, free)
  require every member in free { visited.has(member) }
  require every join in visit.joins {
    every i in 0..free.size {
      if join.from == state and before.kind(free[i]) == Int(join.kind) {
        by_join(join) == by_partner(i)
      }
    }
  }

  claim visit.joins.sum(join => if join.from == state { join.choices * by_join(join) } else { 0 })
    == range_list(0, free.size)
      .sum(i => if group.are_partners(free[i], visit.member) { by_partner(i) } else { 0 })

  places = range_list(0, free.size)
  prove every join in visit.joins {
    (if join.from == state { join.choices * by_join(join) } else { 0 })
      == places.sum(i => if stands_for(join, before, state, free, i) { by_join(join) } else { 0 })
  } by {
    choices_are_members(visit, group, visited, before, joinable, after, state, free, join)
  }

  prove every i in places {
    (if group.are_partners(free[i], visit.member) { by_partner(i) } else { 0 })
      == visit.joins.sum(join => if stands_for(join, before, state, free, i) {
        by_join(join)
      } else {
        0
      })
  } by {
    sum_of_a_constant(
      visit.joins,
      join => stands_for(join, before, state, free, i),
      by_partner(i),
      join => if stands_for(join, before, state, free, i) { by_join(join) } else { 0 },
    )
    a_partner_has_one_join(visit, group, visited, before, joinable, after, state, free, i)
  }

  sum_by_rows_or_columns(
    visit.joins,
    places,
    (join, i) => if stands_for(join, before, state, free, i) { by_join(join) } else { 0 },
    join => if join.from == state { join.choices * by_join(join) } else { 0 },
    i => if group.are_partners(free[i], visit.member) { by_partner(i) } else { 0 },
  )
}

// `free[i]` is one of this join's choices.
spec fn stands_for(join: Join, layer: Layer, state: Int, free: [Int], i: Int) -> Bool {
  join.from == state and 0 <= i < free.size and layer.kind(free[i]) == Int(join.kind)
}

proof fn choices_are_members(
  visit: Visit,
  group: Group,
  visited: [Int],
  before: Layer,
  joinable: [Bool],
  after: Layer,
  state: Int,
  free: [Int],
  join: Join,
) {
  require visit.links(group, visited, before, joinable, after), before.describes(state, free)
  require visit.joins.has(join)

  claim range_list(0, free.size).count(i => stands_for(join, before, state, free, i))
    == if join.from == state { Int(join.choices) } else { 0 }

  if join.from == state {
    prove join.choices == free.count(member => before.kind(member) == Int(join.kind))
  }
}

proof fn a_partner_has_one_join(
  visit: Visit,
  group: Group,
  visited: [Int],
  before: Layer,
  joinable: [Bool],
  after: Layer,
  state: Int,
  free: [Int],
  i: Int,
) {
  require visit.links(group, visited, before, joinable, after), before.describes(state, free)
  require 0 <= i < free.size, visited.has(free[i])

  claim visit.joins.count(join => stands_for(join, before, state, free, i))
    == Int(group.are_partners(free[i], visit.member))

  if before.kind(free[i]) is some(kind) and 0 <= kind < joinable.size {
    prove before.states[state][kind] == free.count(member => before.kind(member) == kind)
    count_same(
      visit.joins,
      join => stands_for(join, before, state, free, i),
      join => join.from == state and join.kind == kind,
    )
  }
}

proof fn sum_of_a_constant<T: Exact>(
  items: [T],
  test: fn(T) -> Bool,
  each: Int,
  term: fn(T) -> Int,
) {
  require every item in items {
    term(item) == if test(item) { each } else { 0 }
  }

  claim items.sum(term) == items.count(test) * each
}
