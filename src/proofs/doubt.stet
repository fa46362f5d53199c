// Why the pairings left give the widest gap.
part of doubt

// The pairs that only the second way has are a way of joining the pairings left.
proof fn no_result_leaves_more(
  two: TwoWays,
  doubt: Doubt,
  open: [Pair],
  survey: Survey,
  settled: [Flank],
) {
  require two.fit_one_result(survey, settled)
  require doubt.is_of(open), are_left(open, survey, settled), open.size <= Size.max_items()

  claim two.gap(survey) <= doubt.gap

  extra = two.b.filter(pair => not two.a.has(pair))
  prove is_way_of(extra, open)
  pigeonhole(extra, pair => pair, open)
  pigeonhole(two.b.filter(pair => two.a.has(pair)), pair => pair, two.a)
}
