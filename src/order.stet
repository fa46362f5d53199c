// Chooses the order in which a sweep visits a group. A poor choice costs time, never correctness,
// so this can use floats and hashes.
import random
import ./groups { Group }

// Roughly how many steps the search for an order may take.
const search_steps = 100_000_000
const max_beam = 500

// No machine could sweep an order with this much work, so the search stops there.
const hopeless_work = 1e18

pub fn choose(group: Group) -> List<Int> {
  links = Links.of(group)
  plain = smaller_side_first(group)
  var measured = Prefix.empty(links)
  for member in plain { measured = measured.then(member, links) }
  search(links, min(measured.work, hopeless_work)) else plain
}

// In this order, there are never more states than the smaller side has subsets.
fn smaller_side_first(group: Group) -> List<Int> {
  lefts = group.members.count(flank => flank.side == :left)
  in_turn = List.filled_by(group.members.size, at => at)
  if 2 * lefts <= in_turn.size { in_turn } else { in_turn.reversed() }
}

// A random key for each member, and a table of who could be joined to whom.
data Links { keys: List<u64>, are_partners: List<List<Bool>> }

fn Links.of(group: Group) -> Links {
  var rng = random.new(0)
  are_partners = group.partners.map(partners => {
    var row = List.filled(group.members.size, false)
    for partner in partners { row[partner] = true }
    row
  })

  Links { keys: group.members.map(_ => rng.next()), are_partners }
}

// The start of an order. For each member, `kind_of` is the XOR of the keys of its
// partners that are still to come. `work` adds up the estimated states after each visit.
data Prefix {
  order: List<Int> = [],
  is_visited: List<Bool>,
  visited_hash: u64 = 0,
  kind_of: List<u64>,
  kinds: List<Kind> = [],
  work: F64 = 0.0,
}

// `size` visited members that have the same partners to come, and one of them.
data Kind { hash: u64, size: Int, example: Int }

fn Prefix.empty(links: Links) -> Prefix {
  kind_of = links.are_partners.map(row => {
    var hash: u64 = 0
    for other, is_partner in row {
      if is_partner { hash ^= links.keys[other] }
    }

    hash
  })

  Prefix { is_visited: List.filled(kind_of.size, false), kind_of }
}

fn Prefix.kinds_after(self, member: Int, links: Links) -> List<Kind> {
  var all = @kinds.map(kind => {
    is_partner = links.are_partners[member][kind.example]
    Kind { ..kind, hash: if is_partner { kind.hash ^ links.keys[member] } else { kind.hash } }
  })

  all.push(Kind { hash: @kind_of[member], size: 1, example: member })
  all.sort_by(kind => kind.hash)

  var merged = List<Kind>()
  for kind in all {
    if kind.hash == 0 { continue }
    if merged.last()?.hash == kind.hash {
      merged[merged.size - 1].size += kind.size
    } else {
      merged.push(kind)
    }
  }

  merged
}

// Any number of each kind may be free, though some of those states can't be reached.
fn most_states(kinds: [Kind]) -> F64 {
  var product = 1.0
  for kind in kinds { product *= F64(kind.size + 1) }
  product
}

fn Prefix.then(take self, member: Int, links: Links) -> Prefix {
  @kinds = @kinds_after(member, links)
  @work += most_states(@kinds)
  @order.push(member)
  @is_visited[member] = true
  @visited_hash ^= links.keys[member]
  for other, is_partner in links.are_partners[member] {
    if is_partner { @kind_of[other] ^= links.keys[member] }
  }

  self
}

data Candidate { prefix: Int, member: Int, work: F64 }

// A beam search: of all the ways to add one member, it keeps those with the least work so far.
// Returns none if it finds no order with less than `work_to_beat`.
fn search(links: Links, work_to_beat: F64) -> List<Int>? {
  size = links.keys.size

  // In each of `size` rounds, a prefix tries up to `size` members, and each try goes over its
  // kinds, of which there may be as many.
  steps_per_prefix = size.pow(3)
  beam_size = (search_steps / steps_per_prefix).clamp(1, max_beam)
  var beam: List<Prefix> = [Prefix.empty(links)]
  for _ in 0..size {
    var candidates = List<Candidate>()
    for at, prefix in beam {
      for member in 0..size {
        if prefix.is_visited[member] { continue }
        work = prefix.work + most_states(prefix.kinds_after(member, links))
        if work < work_to_beat { candidates.push(Candidate { prefix: at, member, work }) }
      }
    }

    if candidates.is_empty() { return none }
    candidates.sort_by(candidate => candidate.work)
    var next = List<Prefix>(), seen = Set<u64>()
    for candidate in candidates {
      if next.size == beam_size { break }
      prefix = beam[candidate.prefix]
      if seen.add(prefix.visited_hash ^ links.keys[candidate.member]) {
        next.push(prefix.then(candidate.member, links))
      }
    }

    beam = next
  }

  beam[0].order
}
