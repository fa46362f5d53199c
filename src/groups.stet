// Splits the possible pairings into groups that can't affect each other.
import graph
import ./joining { Pair }
import ./survey { Side }

// An identity, by its side and its position in that side's list.
pub data Flank { side: Side, number: Size }

// Flanks that are linked by possible pairings, with the left ones first. For each member,
// `partners` has the members that it could be joined to, by their positions in `members`.
pub data Group { members: List<Flank>, partners: List<List<Int>> }

// A flank that has no possible pairing is in no group.
pub fn split(left_count: Size, right_count: Size, possible: [Pair]) -> List<Group> {
  var partners = List.filled(left_count + right_count, List<Int>())
  for pair in possible {
    partners[pair.left].push(left_count + pair.right)
    partners[left_count + pair.right].push(pair.left)
  }

  var groups = List<Group>(), position = List.filled(partners.size, 0)
  for nodes in graph.Graph.of_lists(partners).connected_components().to_lists() {
    if nodes.size == 1 { continue }
    for at, node in nodes { position[node] = at }
    members = nodes.map(node => {
      if node < left_count { return Flank { side: :left, number: node } }
      Flank { side: :right, number: node - left_count }
    })

    groups.push(Group {
      members,
      partners: nodes.map(node => partners[node].map(other => position[other])),
    })
  }

  groups
}

// The pair that two members make, given in either order.
pub fn Group.pair(self, a: Size, b: Size) -> Pair {
  Pair { left: @members[min(a, b)].number, right: @members[max(a, b)].number }
}

// As many pairs as can be joined at once, without the members in `absent`. This needs no counting,
// so it's quick for a group of any size.
pub fn Group.most_pairs(self, absent: [Int] = []) -> List<Pair> {
  var edges = List<(Int, Int)>()
  for member, partners in @partners {
    for other in partners {
      if member < other and not absent.has(member) and not absent.has(other) {
        edges.push((member, other))
      }
    }
  }

  network = graph.Network.from_edges(@members.size, edges) else panic("partners are members")
  var pairs = List<Pair>()
  for member, partner in network.maximum_matching() {
    if partner is some(other) and member < other { pairs.push(@pair(member, other)) }
  }

  pairs
}

test "groups leave out flanks with no partner, and a join can make way for two" {
  possible = [(0, 0), (0, 2), (2, 3), (3, 0)].map(((left, right)) => Pair { left, right })
  groups = split(4, 4, possible)
  expect groups.map(group => group.members.map(flank => flank.number)) == [[0, 3, 0, 2], [2, 3]]
  expect groups[0].most_pairs() == [possible[1], possible[3]]
  expect groups[0].most_pairs(absent: [2]) == [possible[1]]
}
