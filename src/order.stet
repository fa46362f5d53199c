// Chooses the order in which a sweep visits a group. A poor choice costs time, never correctness.
import ./groups { Group }

// With the smaller side first, there are never more states than that side has subsets.
pub fn choose(group: Group) -> List<Int> {
  lefts = group.members.count(flank => flank.side == :left)
  in_turn = List.filled_by(group.members.size, at => at)
  if 2 * lefts <= in_turn.size { in_turn } else { in_turn.reversed() }
}
