// Works out what a survey allows.
part proofs/analysis

import big
import ./counting
import ./groups { Group }
import ./joining { Joining, Pair, joins_no_flank_twice }
import ./order
import ./survey { Survey, Verdict, possible_pairs }
import ./sweep { Sweep }
import ./tally { Tally }

// `counts` is none if the group was too tangled to count.
pub data GroupResult { group: Group, most_pairs: List<Pair>, counts: Counts? }

pub data Counts { tally: Tally, ways_by_pair: Map<Pair, big.Nat> }

pub data Analysis {
  verdicts: List<(Pair, Verdict)>,
  groups: List<GroupResult>,
  fullest: Joining,  // a way with as few animals as there can be
  fewest_animals: Int,
  most_animals: Int,
  tally: Tally?,  // none unless every group was counted
}

// No way of joining this group has more pairs than `most_pairs`, which is one itself.
pub spec fn GroupResult.is_fullest(self) -> Bool {
  @group.has_way(@most_pairs, []) and every way: List<Pair> {
    if @group.has_way(way, []) { way.size <= @most_pairs.size }
  }
}

// If the group has a tally, that's exact, and it runs from one of the group's bounds to the other.
pub spec fn GroupResult.is_tallied(self) -> Bool {
  if @counts is some(counts) {
    counts.tally.most_animals == @group.members.size
      and counts.tally.ways.size == @most_pairs.size + 1
      and every pairs: List<Pair> {
        if @group.is_listed_by(pairs) { counts.tally.is_of(pairs) }
      }
  }
}

// The groups hold just the possible pairings, with no flank in two of them.
pub spec fn are_groups_of(results: [GroupResult], survey: Survey) -> Bool {
  (every pair: Pair {
    survey.allows(pair) == any each in results { each.group.has(pair) }
  })
    and every j in 0..results.size {
      every i in 0..j {
        every flank in results[i].group.members { not results[j].group.members.has(flank) }
      }
    }
}

// `max_steps` limits the work of counting each group.
pub fn analyze(survey: Survey, max_steps: Int) -> Analysis {
  claim result.verdicts == survey.verdicts()
  claim are_groups_of(result.groups, survey)
  claim every each in result.groups { each.is_fullest() and each.is_tallied() }

  // No way is outside the bounds.
  claim every way: List<Pair> {
    if survey.is_way(way) {
      result.fewest_animals <= survey.animals_in(way) <= result.most_animals
    }
  }

  // Each bound is reached: by the way that's shown, and by the confirmed pairs alone.
  claim survey.is_way(result.fullest.pairs)
    and survey.animals_in(result.fullest.pairs) == result.fewest_animals
  claim survey.is_way(survey.confirmed.pairs)
    and survey.animals_in(survey.confirmed.pairs) == result.most_animals

  // There's a tally if every group was counted. It's exact, and runs from one bound to the other.
  claim (result.tally is none) == any each in result.groups { each.counts is none }
  claim if result.tally is some(tally) {
    tally.most_animals == result.most_animals
      and tally.ways.size == result.most_animals - result.fewest_animals + 1
      and every pairs: List<Pair> {
        if survey.is_listed_by(pairs) { tally.is_of(pairs) }
      }
  }

  // The report relies on this order to name the extra joins.
  claim survey.confirmed.pairs.is_prefix_of(result.fullest.pairs)

  verdicts = survey.verdicts()

  results = analyze_groups(survey, possible_pairs(verdicts), max_steps)
  fullest = fullest_way(survey, results)
  most_animals = survey.most_animals()
  Analysis {
    verdicts,
    tally: whole_tally(proof_only(survey), results, most_animals),
    groups: results,
    fewest_animals: survey.lefts.size + survey.rights.size - fullest.pairs.size,
    most_animals,
    fullest,
  }
}

fn analyze_groups(survey: Survey, possible: [Pair], max_steps: Int) -> List<GroupResult> {
  proved require every pair: Pair { possible.has(pair) == survey.allows(pair) }

  claim are_groups_of(result, survey)
  claim every each in result { each.is_fullest() and each.is_tallied() }

  all = groups.split(survey.lefts.size, survey.rights.size, possible)
  all.map(group => analyze_group(group, max_steps))
}

fn analyze_group(group: Group, max_steps: Int) -> GroupResult {
  claim result.group == group and result.is_fullest() and result.is_tallied()

  most_pairs = group.most_pairs()
  sweep = Sweep.build(group, order.choose(group), max_steps)
    else return GroupResult { group, most_pairs, counts: none }
  tally = Tally { most_animals: group.members.size, ways: sweep.ways_by_joins() }
  if tally.ways.size != most_pairs.size + 1 { panic("the tally ends where the bounds do") }

  ways_by_pair = Map.of_pairs(sweep.ways_by_pair().map(((a, b), ways) => (group.pair(a, b), ways)))
  counts = Counts { tally, ways_by_pair }
  if not counts.add_up() { panic("the pairs and the tally count the same joins") }

  GroupResult { group, most_pairs, counts }
}

// A way with k joins is counted once in the tally, and once for each of k pairs.
fn Counts.add_up(self) -> Bool {
  var in_tally = big.Nat.zero(), in_pairs = big.Nat.zero()
  for joins, ways in @tally.ways {
    in_tally = in_tally.add(ways.mul(big.Nat.from_u64(u64(joins))))
  }

  for _, ways in @ways_by_pair { in_pairs = in_pairs.add(ways) }
  in_tally == in_pairs
}

fn whole_tally(survey: ProofOnly<Survey>, results: [GroupResult], most_animals: Int) -> Tally? {
  proved require are_groups_of(results, survey)
  proved require every each in results { each.is_tallied() }

  claim (result is none) == any each in results { each.counts is none }
  claim if result is some(tally) {
    tally.most_animals == most_animals
      and tally.ways.size == results.sum(each => each.most_pairs.size) + 1
      and every pairs: List<Pair> {
        if survey.is_listed_by(pairs) { tally.is_of(pairs) }
      }
  }

  var whole = Tally.ungrouped(most_animals - results.sum(each => each.group.members.size))
  for at, each in results {
    invariant whole.most_animals + results[at..].sum(own => own.group.members.size) == most_animals
    invariant whole.ways.size == results[..at].sum(own => own.most_pairs.size) + 1
    invariant every pairs: List<Pair> {
      if survey.is_listed_by(pairs) { whole.is_of(by_group(pairs, results, at)) }
    }

    own = (try each.counts).tally
    spec before = whole
    whole = whole.beside(own)
    prove every pairs: List<Pair> {
      if survey.is_listed_by(pairs) { whole.is_of(by_group(pairs, results, at + 1)) }
    } by {
      (earlier, next) = (by_group(pairs, results, at), pairs.filter(pair => each.group.has(pair)))
      groups_share_out_the_pairs(survey, pairs, results, at)
      next_group_is_apart(survey, pairs, results, at)
      prove before.is_of(earlier) and own.is_of(next)
    }
  }

  prove every pairs: List<Pair> {
    if survey.is_listed_by(pairs) { whole.is_of(pairs) }
  } by {
    groups_share_out_the_pairs(survey, pairs, results, results.size)
    tally_ignores_order(whole, by_group(pairs, results, results.size), pairs)
  }

  whole
}

// The confirmed pairs, and then each group's most pairs.
fn fullest_way(survey: Survey, results: [GroupResult]) -> Joining {
  proved require are_groups_of(results, survey)
  proved require every each in results { each.is_fullest() }

  claim survey.is_way(result.pairs) and survey.confirmed.pairs.is_prefix_of(result.pairs)
  claim result.pairs.size == survey.confirmed.pairs.size + results.sum(each => each.most_pairs.size)
  claim every way: List<Pair> {
    if survey.is_way(way) { survey.confirmed.pairs.size <= way.size <= result.pairs.size }
  }

  var all = copy survey.confirmed
  for at, each in results {
    invariant all.pairs.size
      == survey.confirmed.pairs.size + results[..at].sum(own => own.most_pairs.size)

    all = with_pairs(all, each.most_pairs)
  }

  prove every way: List<Pair> {
    if survey.is_way(way) { survey.confirmed.pairs.size <= way.size <= all.pairs.size }
  } by {
    size_of_a_way(way, survey, results)
  }

  all
}

fn with_pairs(take joined: Joining, more: [Pair]) -> Joining {
  claim result.pairs == old joined.pairs + more

  for pair in more {
    joined.join(pair) catch _ {
      panic("groups share no flank, and have none that's confirmed")
    }
  }

  joined
}
