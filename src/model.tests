// A slow and obvious count, which lists every way. It shares no code with the real one.
import ./joining { Pair }

pub fn every_way(possible: [Pair]) -> List<List<Pair>> {
  var ways: List<List<Pair>> = [[]]
  for pair in possible {
    with_room =
      ways.filter(way => way.all(own => own.left != pair.left and own.right != pair.right))
    ways.append(with_room.map(way => way + [pair]))
  }

  ways
}

// Item k is the number of ways with k joins.
pub fn by_joins(ways: [List<Pair>]) -> List<Int> {
  most = ways.map(way => way.size).max() else 0
  List.filled_by(most + 1, joins => ways.count(way => way.size == joins))
}

pub fn pairs_where(lefts: Size, rights: Size, is_possible: fn(Int, Int) -> Bool) -> List<Pair> {
  var pairs = List<Pair>()
  for left in 0..lefts {
    for right in 0..rights {
      if is_possible(left, right) { pairs.push(Pair { left, right }) }
    }
  }

  pairs
}
