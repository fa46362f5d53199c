import ./model

// The claims hold even if the check refuses everything, so this shows that it doesn't.
test "on every survey of three and three, the check accepts just the largest ways" {
  for bits in 0..512 {
    possible = model.pairs_where(3, 3, (left, right) => ((bits >> (left * 3 + right)) & 1) == 1)
    ways = model.every_way(possible)
    most = ways.map(way => way.size).max()
    expect fullest(possible).size == most
    for way in ways {
      var proposed = Joining.new()
      for pair in way { proposed.join(pair) }
      expect is_fullest(proposed, possible) == (way.size == most)
    }
  }
}

test "the check refuses a pair that isn't possible" {
  var proposed = Joining.new()
  proposed.join(Pair { left: 0, right: 1 })
  expect not is_fullest(proposed, [Pair { left: 0, right: 0 }])
}
