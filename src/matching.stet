// Finds the most pairs that can be joined at once, which gives the fewest animals.
//
// The graph library proposes the pairs, and a *cover* shows that there can't be more. That's a set
// of flanks which has one from every possible pairing. Each join of a way uses up a different
// flank of the cover, so no way is larger than it.
import graph
import ./joining { Joining, Pair, joins_no_flank_twice }
import ./survey { Flank, left_of, right_of }

pub spec fn is_way_of(way: [Pair], possible: [Pair]) -> Bool {
  joins_no_flank_twice(way) and every pair in way { possible.has(pair) }
}

pub fn fullest(possible: [Pair]) -> List<Pair> {
  claim is_way_of(result, possible)
  claim every way: List<Pair> {
    if is_way_of(way, possible) { way.size <= result.size }
  }

  proposed = propose(possible)
  if not is_fullest(proposed, possible) { panic("the library finds a largest matching") }
  proposed.pairs
}

fn propose(possible: [Pair]) -> Joining {
  (first_right, right_count) = side_sizes(possible)
  node_count = first_right + right_count
  edges = possible.map(pair => (Int(pair.left), first_right + pair.right))
  network = graph.Network.from_edges(node_count, edges) else panic("each flank has a node")
  var proposed = Joining.new()
  for left, partner in network.maximum_matching()[..first_right] {
    node = partner else continue
    proposed.join(Pair { left, right: Int(node) - first_right }) catch _ {
      panic("a matching uses each node once")
    }
  }

  proposed
}

fn is_fullest(proposed: Joining, possible: [Pair]) -> Bool {
  claim if result { is_way_of(proposed.pairs, possible) }
  claim every way: List<Pair> {
    if result and is_way_of(way, possible) { way.size <= proposed.pairs.size }
  }

  cover = find_cover(proposed.pairs, possible)
  joined = Set.of(proposed.pairs)
  if not Set.of(possible.filter(pair => joined.has(pair))).has_all(joined) { return false }
  if not possible.all(pair => cover.has(left_of(pair)) or cover.has(right_of(pair))) {
    return false
  }

  prove every way: List<Pair> {
    if is_way_of(way, possible) { way.size <= cover.size }
  } by {
    pigeonhole(
      way,
      pair => if cover.has(left_of(pair)) { left_of(pair) } else { right_of(pair) },
      cover.keys(),
    )
  }

  cover.size <= proposed.pairs.size
}

// König's construction, which gives a cover if `joined` is as large as it can be. It takes the
// right flank of each pair that a free left could break up, by a chain of swaps, and the left of
// the rest.
fn find_cover(joined: [Pair], possible: [Pair]) -> Set<Flank> {
  (left_count, right_count) = side_sizes(possible + joined)
  var partner = List<Int?>.filled(right_count, none), is_free = List.filled(left_count, true)
  for pair in joined {
    partner[pair.right] = Int(pair.left)
    is_free[pair.left] = false
  }

  swaps = possible.filter_map(pair => (Int(pair.left), try partner[pair.right]))
  chains = graph.Graph.from_edges(left_count, swaps) else panic("each left flank has a node")
  is_displaced = chains.descendants(is_free)
  Set.of(joined.map(pair => if is_displaced[pair.left] { right_of(pair) } else { left_of(pair) }))
}

// Sizes for two lists that these pairs' left and right flanks can index.
fn side_sizes(pairs: [Pair]) -> (Int, Int) {
  var lefts = 0, rights = 0
  for pair in pairs {
    (lefts, rights) = (max(lefts, pair.left + 1), max(rights, pair.right + 1))
  }

  (lefts, rights)
}
