// Splits the possible pairings into groups that can't affect each other.
import graph
import ./counting
import ./joining { Pair, joins_no_flank_twice }
import ./matching
import ./survey { Flank, are_in_order, every_flank, left_of, right_of }

// Flanks that are linked by possible pairings. For each member, `partners` has the members that it
// could be joined to, by their positions in `members`.
pub type Group { pub readonly members: List<Flank>, pub readonly partners: List<List<Int>> }
  claim are_in_order(@members)
  claim @partners.size == @members.size
  // Partners are on opposite sides, and each lists the other once.
  claim every a, own in @partners {
    own.all_distinct(b => b) and every b in own {
      0 <= b < @members.size and @members[a].side != @members[b].side and @partners[b].has(a)
    }
  }

// These are the group's pairings, each once and in any order.
pub spec fn Group.is_listed_by(self, pairs: [Pair]) -> Bool {
  counting.has_no_repeats(pairs) and every pair: Pair { pairs.has(pair) == @has(pair) }
}

pub spec fn Group.are_partners(self, a: Int, b: Int) -> Bool {
  0 <= a < @partners.size and @partners[a].has(b)
}

// True if this is one of the group's pairings.
pub spec fn Group.has(self, pair: Pair) -> Bool {
  any a in 0..@members.size {
    any b in 0..@members.size {
      @members[a] == left_of(pair) and @members[b] == right_of(pair) and @partners[a].has(b)
    }
  }
}

// A flank that has no possible pairing is in no group.
pub fn split(left_count: Size, right_count: Size, possible: [Pair]) -> List<Group> {
  require every pair in possible { pair.left < left_count and pair.right < right_count }

  // The groups hold all the possible pairings, and no others.
  claim every pair in possible {
    any group in result { group.has(pair) }
  }

  claim every group in result {
    every pair: Pair {
      if group.has(pair) { possible.has(pair) }
    }
  }

  // No flank is in two groups.
  claim every j in 0..result.size {
    every i in 0..j {
      every flank in result[i].members { not result[j].members.has(flank) }
    }
  }

  labels = Labels.of(left_count, right_count, possible)
  flanks = every_flank(left_count, right_count)
  pairings = Set.of(possible)
  used = Set.of(possible.map(pair => labels.get(left_of(pair)))).keys()
  var groups = List<Group>()
  for at, label in used {
    invariant groups.size == at
    invariant every i, group in groups {
      every flank: Flank {
        group.members.has(flank) == (flanks.has(flank) and labels.get(flank) == used[i])
      }
    }

    invariant every group in groups {
      every pair: Pair {
        group.has(pair)
          == (possible.has(pair)
            and group.members.has(left_of(pair))
            and group.members.has(right_of(pair)))
      }
    }

    groups.push(Group.of(labels.select(flanks, label), pairings))
  }

  prove every pair in possible {
    any group in groups { group.has(pair) }
  } by {
    prove used.has(labels.get(left_of(pair)))
    prove flanks.has(left_of(pair)) and flanks.has(right_of(pair))
    if used.find(labels.get(left_of(pair))) is some(at) { prove groups[at].has(pair) }
  }

  groups
}

// A number for each flank, which it shares with the flanks that it's linked to.
data Labels { left_count: Size, by_node: List<u32> }

fn Labels.get(self, flank: Flank) -> u32? {
  @by_node.get(if flank.side == :left { flank.number } else { @left_count + flank.number })
}

// The library doesn't claim that its components are right, so this checks what the counts rely on.
fn Labels.of(left_count: Size, right_count: Size, possible: [Pair]) -> Labels {
  claim every pair in possible { result.get(left_of(pair)) == result.get(right_of(pair)) }

  var links = List.filled(left_count + right_count, List<Int>())
  for pair in possible { links[pair.left].push(left_count + pair.right) }
  labels = Labels { left_count, by_node: graph.Graph.of_lists(links).connected_components().labels }
  if possible.any(pair => labels.get(left_of(pair)) != labels.get(right_of(pair))) {
    panic("no possible pairing crosses between groups")
  }

  labels
}

fn Labels.select(self, flanks: [Flank], label: u32?) -> List<Flank> {
  proved require are_in_order(flanks)

  claim are_in_order(result)
  claim every flank: Flank {
    result.has(flank) == (flanks.has(flank) and @get(flank) == label)
  }

  flanks.filter(flank => @get(flank) == label)
}

fn Group.of(members: [Flank], pairings: Set<Pair>) -> Group {
  proved require are_in_order(members)

  claim result.members == members
  claim every pair: Pair {
    result.has(pair)
      == (pairings.has(pair) and members.has(left_of(pair)) and members.has(right_of(pair)))
  }

  Group { members, partners: members.map(flank => partners_of(flank, members, pairings)) }
}

fn partners_of(flank: Flank, members: [Flank], pairings: Set<Pair>) -> List<Int> {
  claim result.all_distinct(at => at)
  claim every at in result { 0 <= at < members.size }
  claim every at, other in members { result.has(at) == are_linked(flank, other, pairings) }

  var partners = List<Int>()
  for at, other in members {
    if are_linked(flank, other, pairings) { partners.push(at) }
  }

  partners
}

fn are_linked(a: Flank, b: Flank, pairings: Set<Pair>) -> Bool {
  match (a.side, b.side) {
    (:left, :right) => pairings.has(Pair { left: a.number, right: b.number })
    (:right, :left) => pairings.has(Pair { left: b.number, right: a.number })
    else => false
  }
}

// The pair that two members make, given in either order. A group's left members come first, so the
// lower position is the left one.
pub fn Group.pair(self, a: Size, b: Size) -> Pair {
  claim if @are_partners(a, b) {
    @members[min(a, b)] == left_of(result) and @members[max(a, b)] == right_of(result)
  }

  Pair { left: @members[min(a, b)].number, right: @members[max(a, b)].number }
}

// The group's pairings, without those of the members in `absent`.
pub fn Group.pairs(self, absent: [Int]) -> List<Pair> {
  claim every pair: Pair { result.has(pair) == @has_without(pair, absent) }

  var pairs = List<Pair>()
  for member, partners in @partners {
    if @members[member].side == :right or absent.has(member) { continue }
    for at, other in partners {
      invariant every pair: Pair {
        pairs.has(pair)
          == (@has_without(pair, absent)
            and (@members[..member].has(left_of(pair))
              or (@members[member] == left_of(pair)
                and any i in 0..at { @members[partners[i]] == right_of(pair) })))
      }

      if not absent.has(other) { pairs.push(@pair(member, other)) }
    }
  }

  pairs
}

pub spec fn Group.has_without(self, pair: Pair, absent: [Int]) -> Bool {
  @has(pair) and every at, flank in @members {
    if absent.has(at) { flank != left_of(pair) and flank != right_of(pair) }
  }
}

pub spec fn Group.has_way(self, way: [Pair], absent: [Int]) -> Bool {
  joins_no_flank_twice(way) and every pair in way { @has_without(pair, absent) }
}

// As many pairs as can be joined at once, without the members in `absent`. This needs no counting,
// so it's quick for a group of any size.
pub fn Group.most_pairs(self, absent: [Int] = []) -> List<Pair> {
  claim @has_way(result, absent)
  claim every way: List<Pair> {
    if @has_way(way, absent) { way.size <= result.size }
  }

  matching.fullest(@pairs(absent))
}

test "groups leave out flanks with no partner, and a join can make way for two" {
  possible = [(0, 0), (0, 2), (2, 3), (3, 0)].map(((left, right)) => Pair { left, right })
  groups = split(4, 4, possible)
  expect groups.map(group => group.members.map(flank => flank.number)) == [[0, 3, 0, 2], [2, 3]]
  expect groups[0].most_pairs() == [possible[1], possible[3]]
  expect groups[0].most_pairs(absent: [2]) == [possible[1]]
}
