// Why a camera can be weighed by all the flanks that it has seen.
part of plan

// A flank with no pairing left makes no difference, and settling any other lessens the doubt.
proof fn what_a_step_leaves(
  step: Step,
  survey: Survey,
  since: Moment?,
  seen: [List<Flank>],
  open: [Pair],
  now: Doubt,
) {
  require step.is_taken(survey, since, open),
    are_seen(seen, survey, since),
    step.camera < seen.size,
    now.is_of(open)

  claim step.after.is_of(untouched(open, seen[step.camera]))
  claim step.after.is_less_than(now) == (step.settled.size > 0)

  filter_same(
    open,
    pair => not touches(step.settled, pair),
    pair => not touches(seen[step.camera], pair),
  )
  prove step.after.gap <= now.gap
  if step.settled.size > 0 { prove step.settled.has(step.settled[0]) }
}
