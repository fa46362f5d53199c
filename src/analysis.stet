// Works out what a survey allows.
import big
import ./groups { Group }
import ./joining { Joining, Pair }
import ./order
import ./survey { Survey }
import ./sweep { Sweep }
import ./tally { Tally }

// `counts` is none if the group was too tangled to count.
pub data GroupResult { group: Group, most_pairs: List<Pair>, counts: Counts? }

pub data Counts { tally: Tally, ways_by_pair: Map<Pair, big.Nat> }

pub data Analysis {
  verdicts: List<(Pair, survey.Verdict)>,
  groups: List<GroupResult>,
  fullest: Joining,  // a way with as few animals as there can be
  fewest_animals: Int,
  most_animals: Int,
  tally: Tally?,  // none unless every group was counted
}

// `max_steps` limits the work of counting each group.
pub fn analyze(records: Survey, max_steps: Int) -> Analysis {
  claim every pair in records.confirmed.pairs { result.fullest.pairs.has(pair) }
  claim result.verdicts == records.verdicts()

  verdicts = records.verdicts()
  possible = possible_pairs(verdicts)
  results = groups.split(records.lefts.size, records.rights.size, possible)
    .map(group => analyze_group(group, max_steps))
  fullest = with_pairs(records.confirmed, results.flat_map(each => each.most_pairs))
  identities = records.lefts.size + records.rights.size
  most_animals = identities - records.confirmed.pairs.size
  Analysis {
    verdicts,
    tally: whole_tally(results, most_animals),
    groups: results,
    fewest_animals: identities - fullest.pairs.size,
    most_animals,
    fullest,
  }
}

fn possible_pairs(verdicts: [(Pair, survey.Verdict)]) -> List<Pair> {
  claim every pair: Pair { result.has(pair) == verdicts.has((pair, :possible)) }

  verdicts.filter_map(((pair, verdict)) => if verdict is :possible { pair } else { none })
}

fn analyze_group(group: Group, max_steps: Int) -> GroupResult {
  most_pairs = group.most_pairs()
  sweep = Sweep.plan(group, order.choose(group), max_steps)
    else return GroupResult { group, most_pairs, counts: none }
  tally = Tally { most_animals: group.members.size, ways: sweep.ways_by_joins() }
  if tally.ways.size != most_pairs.size + 1 { panic("the tally ends where the bounds do") }

  ways_by_pair = Map.of_pairs(sweep.ways_by_pair().map(((a, b), ways) => (group.pair(a, b), ways)))
  counts = Counts { tally, ways_by_pair }
  if not counts.add_up() { panic("the pairs and the tally count the same joins") }

  GroupResult { group, most_pairs, counts }
}

// A way with k joins is counted once in the tally, and once for each of k pairs.
fn Counts.add_up(self) -> Bool {
  var in_tally = big.Nat.zero(), in_pairs = big.Nat.zero()
  for joins, ways in @tally.ways {
    in_tally = in_tally.add(ways.mul(big.Nat.from_u64(u64(joins))))
  }

  for _, ways in @ways_by_pair { in_pairs = in_pairs.add(ways) }
  in_tally == in_pairs
}

fn whole_tally(results: [GroupResult], most_animals: Int) -> Tally? {
  var whole = Tally.settled(most_animals - results.sum(each => each.group.members.size))
  for each in results { whole = whole.beside((try each.counts).tally) }
  whole
}

fn with_pairs(confirmed: Joining, more: [Pair]) -> Joining {
  claim result.pairs == confirmed.pairs + more

  var all = copy confirmed
  for pair in more {
    all.join(pair) catch _ {
      panic("groups share no flank, and have none that's confirmed")
    }
  }

  all
}
