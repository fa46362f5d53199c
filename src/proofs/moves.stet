// What the moves of one visit have to be.
part of sweep

spec fn has_partner(kinds: [List<Int>], kind: Int?, other: Int) -> Bool {
  kind is some(at) and 0 <= at < kinds.size and kinds[at].has(other)
}

spec fn is_kind_of(kinds: [List<Int>], kind: Int?, partners: [Int]) -> Bool {
  if kind is some(at) {
    0 <= at < kinds.size and kinds[at] == partners
  } else {
    partners.is_empty()
  }
}

// The kind that a member has after the visit, given the one that it had before.
spec fn Regrouping.after(self, kind: Int?) -> Int? {
  if kind is some(at) and 0 <= at < @next_kind.size { @next_kind[at] } else { none }
}

// How many free members of the first `limit` kinds are of kind `merged` after the visit.
spec fn Regrouping.merged_count(self, state: [u32], merged: Int, limit: Int) -> Int {
  if not (0 < limit <= state.size) { return 0 }
  @merged_count(state, merged, limit - 1)
    + if @after(limit - 1) == merged { state[limit - 1] } else { 0 }
}

// `next` has the free members of `state`, with one more of kind `added` and one fewer of `taken`.
spec fn Regrouping.leads_to(self, state: [u32], next: [u32], added: Int?, taken: Int?) -> Bool {
  next.size == @kind_count and every kind, free in next {
    free == @merged_count(state, kind, state.size) + Int(added == kind) - Int(taken == kind)
  }
}

spec fn Regrouping.are_stays(self, stays: [u32], before: [List<u32>], after: [List<u32>]) -> Bool {
  every from, to in stays {
    from < before.size
      and to < after.size
      and @leads_to(before[from], after[to], @visitor_kind, none)
  }
}

spec fn can_join(states: [List<u32>], joinable: [Bool], from: Int, kind: Int) -> Bool {
  0 <= from < states.size
    and 0 <= kind < states[from].size
    and states[from][kind] > 0
    and joinable.get(kind) == true
}

spec fn Regrouping.are_joins(
  self,
  joins: [Join],
  before: [List<u32>],
  joinable: [Bool],
  after: [List<u32>],
) -> Bool {
  every join in joins {
    can_join(before, joinable, join.from, join.kind)
      and join.choices == before[join.from][join.kind]
      and join.to < after.size
      and @leads_to(before[join.from], after[join.to], none, @after(Int(join.kind)))
  }
}

// There's one join for each state and kind that allow it, up to this state and this kind of it.
spec fn has_each_join_once(
  joins: [Join],
  states: [List<u32>],
  joinable: [Bool],
  last_from: Int,
  last_kind: Int,
) -> Bool {
  every from: Int {
    every kind: Int {
      joins.count(join => join.from == from and join.kind == kind) == Int(
        can_join(states, joinable, from, kind)
          and (from < last_from or (from == last_from and kind < last_kind))
      )
    }
  }
}

spec fn Visit.has_every_move(
  self,
  before: [List<u32>],
  joinable: [Bool],
  after: [List<u32>],
) -> Bool {
  @stays.size == before.size
    and @kinds.are_stays(@stays, before, after)
    and @kinds.are_joins(@joins, before, joinable, after)
    and has_each_join_once(@joins, before, joinable, before.size, 0)
}
