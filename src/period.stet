// A census period, and the part of a survey that it counts.
part proofs/period

import time
import ./joining { Joining, Pair }
import ./survey { Identity, Survey }

pub data Period { first: time.Date, last: time.Date } where first <= last

pub Period is Shown {
  fn text(self) -> Text { "{@first}..{@last}" }
}

pub Period is FromText {
  misfit = "must be two dates in order, such as 2026-02-01..2026-02-28"

  fn read(text: Str) -> Period? {
    (before, after) = text.cut_text("..")
    (first, last) = (try time.Date.parse(before), try time.Date.parse(try after))
    if first <= last { Period { first, last } } else { none }
  }
}

pub fn Period.has(self, moment: Moment) -> Bool {
  @first.start_of_day() <= moment < @last.start_of_day() + 24h
}

// A photograph of it was taken on one of the period's days.
pub spec fn Period.saw(self, identity: Identity) -> Bool {
  any photo in identity.photos {
    @first.day_number() <= photo.time.micros().floor_div(86_400 * 1_000_000) <= @last.day_number()
  }
}

// The period saw this flank, or the one that it's confirmed with.
pub spec fn Period.counts_left(self, whole: Survey, at: Int) -> Bool {
  (0 <= at < whole.lefts.size and @saw(whole.lefts[at])) or any pair in whole.confirmed.pairs {
    pair.left == at and whole.has(pair) and @saw(whole.rights[pair.right])
  }
}

pub spec fn Period.counts_right(self, whole: Survey, at: Int) -> Bool {
  (0 <= at < whole.rights.size and @saw(whole.rights[at])) or any pair in whole.confirmed.pairs {
    pair.right == at and whole.has(pair) and @saw(whole.lefts[pair.left])
  }
}

// The survey without the tigers that weren't photographed in the period. The rest keep their order
// and all their photographs, and the cameras keep their numbers.
pub fn Period.census(self, whole: Survey) -> Survey {
  require every pair in whole.confirmed.pairs {
    pair.left < whole.lefts.size and pair.right < whole.rights.size
  }

  // It has just the identities that the period counts, each once and unchanged.
  spec left_at = positions(whole.lefts).filter(at => @counts_left(whole, at))
  spec right_at = positions(whole.rights).filter(at => @counts_right(whole, at))
  claim result.lefts == left_at.map(at => whole.lefts[at])
  claim result.rights == right_at.map(at => whole.rights[at])
  claim identical(result.distances, whole.distances) and result.assumed == whole.assumed

  // Nothing that was seen is lost, and no confirmed pair is split.
  claim every left in whole.lefts {
    if @saw(left) { result.lefts.has(left) }
  }

  claim every right in whole.rights {
    if @saw(right) { result.rights.has(right) }
  }

  claim every pair in whole.confirmed.pairs { left_at.has(pair.left) == right_at.has(pair.right) }

  // Each pairing that's left is confirmed, possible or excluded just as it is in the whole survey.
  claim every pair in result.confirmed.pairs { result.has(pair) }
  claim every pair: Pair {
    if result.has(pair) {
      original = Pair { left: left_at[pair.left], right: right_at[pair.right] }
      result.confirmed.pairs.has(pair) == whole.confirmed.pairs.has(original)
        and result.allows(pair) == whole.allows(original)
    }
  }

  // A confirmed pair is one tiger, so a photograph of either flank keeps both. Otherwise the flank
  // that's kept would be free to join another tiger's.
  pairs = whole.confirmed.pairs.filter(
    pair => @has_seen(whole.lefts[pair.left]) or @has_seen(whole.rights[pair.right])
  )
  lefts = @kept(whole.lefts, pairs.map(pair => pair.left))
  rights = @kept(whole.rights, pairs.map(pair => pair.right))
  prove lefts == left_at and rights == right_at
  prove every pair in whole.confirmed.pairs {
    lefts.has(pair.left) == pairs.has(pair) and rights.has(pair.right) == pairs.has(pair)
  } by {
    a_pair_is_counted_whole(self, whole, pair)
  }

  census = Survey {
    ..copy whole,
    lefts: lefts.map(at => whole.lefts[at]),
    rights: rights.map(at => whole.rights[at]),
    confirmed: renumbered(pairs, lefts, rights),
    left_out: all_but(whole.lefts, lefts) + all_but(whole.rights, rights),
  }

  prove every pair: Pair {
    if census.has(pair) {
      original = Pair { left: lefts[pair.left], right: rights[pair.right] }
      census.confirmed.pairs.has(pair) == whole.confirmed.pairs.has(original)
        and census.allows(pair) == whole.allows(original)
    }
  } by {
    a_pairing_is_judged_alike(whole, census, pairs, lefts, rights, pair)
  }

  census
}

fn Period.has_seen(self, identity: Identity) -> Bool {
  claim result == @saw(identity)

  identity.photos.any(photo => @has(photo.time))
}

// The positions of one side's identities that were seen, or are in a confirmed pair that was.
fn Period.kept(self, identities: [Identity], in_pairs: [Size]) -> List<Size> {
  positions(identities).filter(at => @has_seen(identities[at]) or in_pairs.has(at))
}

fn all_but(identities: [Identity], kept: [Size]) -> List<Identity> {
  positions(identities).filter(at => not kept.has(at)).map(at => identities[at])
}

fn positions(identities: [Identity]) -> List<Size> {
  claim result.size == identities.size and every at, number in result { number == at }

  List.filled_by(identities.size, at => at)
}

// `same` has these pairs, by their flanks' positions in `lefts` and `rights`.
spec fn is_renumbering(same: [Pair], pairs: [Pair], lefts: [Size], rights: [Size]) -> Bool {
  same.size == pairs.size and every at, own in same {
    lefts.get(own.left) == pairs[at].left and rights.get(own.right) == pairs[at].right
  }
}

fn renumbered(pairs: [Pair], lefts: [Size], rights: [Size]) -> Joining {
  claim is_renumbering(result.pairs, pairs, lefts, rights)

  var joining = Joining.new()
  for pair in pairs {
    left = lefts.find(pair.left) else panic("both flanks are kept")
    right = rights.find(pair.right) else panic("both flanks are kept")
    joining.join(Pair { left, right }) catch _ { panic("confirmed pairs share no flank") }
  }

  joining
}
