// Counts a group's ways without listing them.
//
// A sweep visits the members one at a time. Each either joins an earlier member that's still free,
// or stays free itself, so every way is one path of choices. Two free members are of the same
// *kind* if they have the same partners among those still to come. The rest of the sweep can't tell
// them apart, so a *state* only says how many of each kind are free, and all the paths that reach a
// state are counted together. The order of the visits changes the work, but never the answer.
part proofs/moves, proofs/paths, proofs/choices

import big
import parallel
import ./counters { Counters }
import ./counting { count_ways }
import ./groups { Group }
import ./joining { Pair }
import ./numbering { Numbering }
import ./survey { Side, left_of, right_of }

// In state `from`, the visitor joins one of `choices` free members of this kind, which leads to
// `to`.
data Join { from: u32, to: u32, kind: u32, choices: u32 }

// How the kinds change at a visit. A member with no partner left to come has no kind.
data Regrouping { next_kind: List<Int?>, visitor_kind: Int?, kind_count: Size }

// States are numbered afresh after each visit. `stays[from]` is the next one if nothing is joined.
data Visit {
  member: Size,
  kinds: Regrouping,
  stays: List<u32> = [],
  joins: List<Join> = [],
  states_after: Size = 0,
}

pub type Sweep { visits: List<Visit>, width: Size }

// Finding and storing a move costs about this much. Counting it also keeps a tangled group with few
// members from filling the memory.
const steps_to_build_a_move = 600

// The number of paths through the whole sweep that make this many joins.
pub spec fn Sweep.paths_with(self, joins: Int) -> Int { count_paths(@visits, 0, 0, joins) }

// Returns none if counting would take more than about `max_steps` steps.
pub fn Sweep.build(group: Group, order: [Int], max_steps: Int) -> Sweep? {
  require order.size == group.members.size

  // There's one path for each way, whatever the order.
  claim every pairs: List<Pair> {
    every joins: Int {
      if result is some(sweep) and group.is_listed_by(pairs) {
        sweep.paths_with(joins) == count_ways(pairs, joins)
      }
    }
  }

  width = min(
    counters.width_for(upper_bound(group, :left)),
    counters.width_for(upper_bound(group, :right)),
  )

  // Counting goes over each move about once for each member.
  var moves_left = max_steps / (steps_to_build_a_move + order.size * width)
  var visits = List<Visit>(), is_visited = List.filled(order.size, false)
  var kinds = List<List<Int>>(), states: List<List<u32>> = [[]]
  spec var layers: List<Layer> = [Layer { kind_of: order.map(_ => none), states: [[]] }]
  spec var joinables = List<List<Bool>>()
  for at, member in order {
    invariant order[..at].all_distinct(each => each)
      and every each in order[..at] { 0 <= each < order.size }
    invariant every each in 0..order.size { is_visited[each] == order[..at].has(each) }

    // Each visit so far has just the moves from one layer to the next, which the proof rests on.
    invariant are_linked(visits, group, order, layers, joinables)
    invariant layers[at].states == states and layers[at].kind_of.size == order.size
    invariant every state in states { state.size == kinds.size }
    invariant layers[at].has_partners_to_come(group, kinds, is_visited)

    if is_visited[member] { panic("an order visits each member once") }
    is_visited[member] = true
    joinable = List.filled_by(kinds.size, kind => kinds[kind].has(member))
    to_come = group.partners[member].filter(other => not is_visited[other])
    var visit = Visit { member, kinds: regroup(edit kinds, member, to_come) }
    states = try visit.add_moves(states, joinable, moves_left)
    moves_left -= visit.move_count()

    spec after = Layer {
      kind_of: layers[at].kind_of
        .map(kind => visit.kinds.after(kind))
        .with_item_at(member, visit.kinds.visitor_kind),
      states,
    }

    prove every each in 0..order.size {
      each == member or after.kind(each) == visit.kinds.after(layers[at].kind(each))
    }

    prove visit.links(group, order[..at], layers[at], joinable, after)
    prove after.has_partners_to_come(group, kinds, is_visited)
    spec layers = layers + [after]
    spec joinables = joinables + [joinable]
    visits.push(visit)
  }

  prove every pairs: List<Pair> {
    every joins: Int {
      if group.is_listed_by(pairs) { count_paths(visits, 0, 0, joins) == count_ways(pairs, joins) }
    }
  } by {
    paths_are_choices(visits, group, order, layers, joinables, 0, 0, [], joins)
    all_choices_are_all_ways(group, pairs, order, joins)
  }

  Sweep { visits, width }
}

// Each member on this side has one partner or none, so there can't be more ways than this. The
// side with fewer members may give a far lower bound, and narrower counters save effort.
fn upper_bound(group: Group, side: Side) -> big.Nat {
  var bound = big.Nat.from_u64(1)
  for at, flank in group.members {
    if flank.side == side {
      bound = bound.mul(big.Nat.from_u64(u64(group.partners[at].size + 1)))
    }
  }

  bound
}

// A kind is the list of its partners that are still to come, so kinds merge as those are visited.
fn regroup(edit kinds: List<List<Int>>, visitor: Int, to_come: [Int]) -> Regrouping {
  claim result.next_kind.size == (old kinds).size and result.kind_count == kinds.size
  claim every other: Int {
    has_partner(kinds, result.visitor_kind, other) == to_come.has(other)
  }

  claim every at, kind in old kinds {
    every other: Int {
      other == visitor or has_partner(kinds, result.next_kind[at], other) == kind.has(other)
    }
  }

  var merged = Numbering<Int>(), next_kind = List<Int?>()
  for at, kind in kinds {
    invariant next_kind.size == at
    invariant every i in 0..at {
      is_kind_of(merged.lists(), next_kind[i], kinds[i].filter(other => other != visitor))
    }

    next_kind.push(kind_number(edit merged, kind.filter(other => other != visitor)))
  }

  visitor_kind = kind_number(edit merged, to_come.sorted())

  kinds = merged.in_order()
  Regrouping { next_kind, visitor_kind, kind_count: kinds.size }
}

fn kind_number(edit numbers: Numbering<Int>, partners: [Int]) -> Int? {
  claim (old numbers).lists().is_prefix_of(numbers.lists())
  claim is_kind_of(numbers.lists(), result, partners)

  if partners.is_empty() { return none }
  Int(numbers.number(partners))
}

fn Visit.move_count(self) -> Int { @stays.size + @joins.size }

// Records every move from `states`, and returns the states that they lead to, or none if there are
// more than `max_moves`.
fn Visit.add_moves(
  edit self,
  states: [List<u32>],
  joinable: [Bool],
  max_moves: Int,
) -> List<List<u32>>? {
  proved require @stays.is_empty() and @joins.is_empty()

  claim @member == old @member and @kinds == old @kinds
  claim if result is some(after) { @has_every_move(states, joinable, after) }
  claim if result is some(after) {
    every state in after { state.size == @kinds.kind_count }
  }

  var reached = Numbering<u32>(), next = List.filled(@kinds.kind_count, u32(0))
  for from, state in states {
    invariant @member == old @member and @kinds == old @kinds and next.size == @kinds.kind_count
    invariant @stays.size == from
    invariant every seen in reached.lists() { seen.size == @kinds.kind_count }
    invariant @kinds.are_stays(@stays, states, reached.lists())
    invariant @kinds.are_joins(@joins, states, joinable, reached.lists())
    invariant has_each_join_once(@joins, states, joinable, from, 0)

    @kinds.merge(state, edit next)
    for kind, choices in state {
      invariant @member == old @member and @kinds == old @kinds
      invariant @kinds.leads_to(state, next, none, none)
      invariant @stays.size == from
      invariant every seen in reached.lists() { seen.size == @kinds.kind_count }
      invariant @kinds.are_stays(@stays, states, reached.lists())
      invariant @kinds.are_joins(@joins, states, joinable, reached.lists())
      invariant has_each_join_once(@joins, states, joinable, from, kind)

      if choices == 0 or not joinable[kind] { continue }
      merged = @kinds.next_kind[kind]
      if merged is some(at) { next[at] -= 1 }
      prove @kinds.leads_to(state, next, none, merged)
      @joins.push(Join { from: u32(from), to: reached.number(next), kind: u32(kind), choices })
      if merged is some(at) { next[at] += 1 }
    }

    if @kinds.visitor_kind is some(at) { next[at] += 1 }
    prove @kinds.leads_to(state, next, @kinds.visitor_kind, none)
    @stays.push(reached.number(next))
    if @move_count() > max_moves { return none }
  }

  after = reached.in_order()
  @states_after = after.size
  after
}

// Sets `next` to the same free members as `state`, by their kinds after the visit.
inline fn Regrouping.merge(self, state: [u32], edit next: [u32]) {
  proved require next.size == @kind_count

  claim @leads_to(state, next, none, none)

  next.fill(0)
  for kind, free in state {
    if @next_kind[kind] is some(merged) { next[merged] += free }
  }
}

// Item k is the number of ways with exactly k joins. The last item is never 0.
pub fn Sweep.ways_by_joins(self) -> List<big.Nat> {
  claim every joins, count in result { count.value() == @paths_with(joins) and count.value() > 0 }
  claim @paths_with(result.size) == 0

  var ways = List<big.Nat>()

  // Round k follows the paths that have k joins still to make, back from the end. `fewer[at]` has
  // the last round's paths, by their state after visit `at`.
  var fewer = @visits.map(visit => Counters.zeros(visit.states_after, @width))
  loop {
    // No kinds are left at the end, so there's just one state.
    var paths = if ways.is_empty() { Counters.one(@width) } else { Counters.zeros(1, @width) }
    for at, visit in reverse @visits {
      invariant fewer.size == @visits.size and are_paths(paths, @visits, at, ways.size)
      invariant every i, counts in fewer {
        are_paths(counts, @visits, i + 1, if i < at { ways.size - 1 } else { ways.size })
      }

      earlier = visit.retreat(paths, fewer[at], @width)
      fewer[at] = replace(edit paths, earlier)
    }

    count = paths.value(0)
    if count.is_zero() { return ways }
    ways.push(count)
  }
}

// Carries counts of paths back over this visit. Those that join nothing here go on as `stayed`
// counts, and the others as `joined` does.
fn Visit.retreat(self, stayed: Counters, joined: Counters, width: Size) -> Counters {
  claim @is_retreat(stayed, joined, result)

  var earlier = Counters.zeros(@stays.size, width)
  for from, to in @stays {
    invariant every i, next in @stays {
      earlier.get(i) == if i < from { stayed.get(next) } else { 0 }
    }

    earlier.add(from, stayed, to)
  }

  for join in @joins { earlier.add(join.from, joined, join.to, join.choices) }

  earlier
}

// For each two members that can be joined, with the lower first, the number of ways that join them.
pub fn Sweep.ways_by_pair(self) -> Map<(Int, Int), big.Nat> {
  (before, after) = (@paths_before_visits(), @paths_after_visits())
  found = parallel.filled_by(@visits.size, at => @later_joins(at, before[at], after))
  Map.of_pairs(found.flat_map(joins => joins))
}

// For each visit, the number of paths that lead to each state before it.
fn Sweep.paths_before_visits(self) -> List<Counters> {
  var before = List<Counters>(), paths = Counters.one(@width)
  for visit in @visits {
    next = visit.advance(paths, @width, reserved_kind: none)
    before.push(replace(edit paths, next))
  }

  before
}

// For each visit, the number of paths from each state after it to the end.
fn Sweep.paths_after_visits(self) -> List<Counters> {
  var after = List<Counters>(), paths = Counters.one(@width)
  for visit in reverse @visits {
    earlier = visit.retreat(paths, paths, @width)
    after.push(replace(edit paths, earlier))
  }

  after.reverse()
  after
}

// Carries a count of paths over this visit. One free member of `reserved_kind` can't be chosen.
fn Visit.advance(self, paths: Counters, width: Size, reserved_kind: Int?) -> Counters {
  var next = Counters.zeros(@states_after, width)
  for from, to in @stays { next.add(to, paths, from) }
  for join in @joins {
    reserved = u32(Int(reserved_kind == Int(join.kind)))
    next.add(join.to, paths, join.from, join.choices - reserved)
  }

  next
}

// Counts the ways that join the member of visit `start` to each later one. Members of one kind have
// different pasts, so a kind's joins can't be shared out evenly. This follows just the paths on
// which that member is still free.
fn Sweep.later_joins(
  self,
  start: Size,
  before: Counters,
  after: [Counters],
) -> List<((Int, Int), big.Nat)> {
  own = @visits[start]
  var paths = Counters.zeros(own.states_after, @width)
  for from, to in own.stays { paths.add(to, before, from) }

  var found = List<((Int, Int), big.Nat)>(), own_kind = own.kinds.visitor_kind
  for at in start + 1..@visits.size {
    kind = own_kind else break
    visit = @visits[at]
    var ways = Counters.zeros(1, 2 * @width)
    for join in visit.joins {
      if join.kind == kind { ways.add_product(0, paths, join.from, after[at], join.to) }
    }

    count = ways.value(0)
    members = (min(own.member, visit.member), max(own.member, visit.member))
    if not count.is_zero() { found.push((members, count)) }
    paths = visit.advance(paths, @width, reserved_kind: kind)
    own_kind = visit.kinds.next_kind[kind]
  }

  found
}
