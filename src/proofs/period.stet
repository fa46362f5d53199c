// Why leaving tigers out changes nothing about the pairings of those that are kept.
part of period

// A flank has one confirmed partner, so a pair's flanks are both counted or both left out.
proof fn a_pair_is_counted_whole(period: Period, whole: Survey, pair: Pair) {
  require whole.confirmed.pairs.has(pair), whole.has(pair)

  spec was_seen = period.saw(whole.lefts[pair.left]) or period.saw(whole.rights[pair.right])
  claim period.counts_left(whole, pair.left) == was_seen
  claim period.counts_right(whole, pair.right) == was_seen
}

// `pairs` has the confirmed pairs that are kept, and `lefts` and `rights` have the kept identities'
// positions in the whole survey.
proof fn a_pairing_is_judged_alike(
  whole: Survey,
  census: Survey,
  pairs: [Pair],
  lefts: [Size],
  rights: [Size],
  pair: Pair,
) {
  require lefts.all_distinct(at => at), rights.all_distinct(at => at)
  require pair.left < lefts.size, pair.right < rights.size, census.has(pair)

  spec original = Pair { left: lefts[pair.left], right: rights[pair.right] }

  require whole.has(original)
  require census.lefts[pair.left] == whole.lefts[original.left],
    census.rights[pair.right] == whole.rights[original.right]
  require identical(census.distances, whole.distances), census.assumed == whole.assumed
  require is_renumbering(census.confirmed.pairs, pairs, lefts, rights)
  require every own in pairs { whole.confirmed.pairs.has(own) }
  require every own in whole.confirmed.pairs {
    lefts.has(own.left) == pairs.has(own) and rights.has(own.right) == pairs.has(own)
  }

  claim census.confirmed.pairs.has(pair) == whole.confirmed.pairs.has(original)
  claim census.allows(pair) == whole.allows(original)
}
