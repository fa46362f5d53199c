// Works out what a survey allows.
import ./groups { Group }
import ./joining { Joining, Pair }
import ./survey { Survey }

pub data Analysis {
  verdicts: List<(Pair, survey.Verdict)>,
  groups: List<Group>,
  fullest: Joining,  // a way with as few animals as there can be
  fewest_animals: Int,
  most_animals: Int,
}

pub fn analyze(records: Survey) -> Analysis {
  verdicts = records.verdicts()
  possible =
    verdicts.filter_map(((pair, verdict)) => if verdict is :possible { pair } else { none })
  found = groups.split(records.lefts.size, records.rights.size, possible)
  fullest = with_pairs(records.confirmed, found.flat_map(group => group.most_pairs()))
  identities = records.lefts.size + records.rights.size
  Analysis {
    verdicts,
    groups: found,
    fewest_animals: identities - fullest.pairs.size,
    most_animals: identities - records.confirmed.pairs.size,
    fullest,
  }
}

fn with_pairs(confirmed: Joining, more: [Pair]) -> Joining {
  claim result.pairs == confirmed.pairs + more

  var all = copy confirmed
  for at, pair in more {
    invariant all.pairs == confirmed.pairs + more[..at]

    all.join(pair) catch _ {
      panic("groups share no flank, and have none that's confirmed")
    }
  }

  all
}
