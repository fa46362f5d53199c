// A census period, and the part of a survey that it counts.
import time
import ./joining { Joining, Pair }
import ./survey { Identity, Survey }

pub data Period { first: time.Date, last: time.Date } where first <= last

pub Period is Shown {
  fn text(self) -> Text { "{@first}..{@last}" }
}

pub Period is FromText {
  misfit = "must be two dates in order, such as 2026-02-01..2026-02-28"

  fn read(text: Str) -> Period? {
    (before, after) = text.cut_text("..")
    (first, last) = (try time.Date.parse(before), try time.Date.parse(try after))
    if first <= last { Period { first, last } } else { none }
  }
}

pub fn Period.has(self, moment: Moment) -> Bool {
  @first.start_of_day() <= moment < @last.start_of_day() + 24h
}

// The survey without the tigers that weren't photographed in the period. The rest keep their order
// and all their photographs, and the cameras keep their numbers.
pub fn Period.census(self, whole: Survey) -> Survey {
  // A confirmed pair is one tiger, so a photograph of either flank keeps both. Otherwise the flank
  // that's kept would be free to join another tiger's.
  pairs = whole.confirmed.pairs.filter(
    pair => @has_seen(whole.lefts[pair.left]) or @has_seen(whole.rights[pair.right])
  )
  lefts = @kept(whole.lefts, pairs.map(pair => pair.left))
  rights = @kept(whole.rights, pairs.map(pair => pair.right))
  Survey {
    ..copy whole,
    lefts: lefts.map(at => whole.lefts[at]),
    rights: rights.map(at => whole.rights[at]),
    confirmed: renumbered(pairs, lefts, rights),
    left_out: all_but(whole.lefts, lefts) + all_but(whole.rights, rights),
  }
}

fn Period.has_seen(self, identity: Identity) -> Bool {
  identity.photos.any(photo => @has(photo.time))
}

// The positions of one side's identities that were seen, or are in a confirmed pair that was.
fn Period.kept(self, identities: [Identity], in_pairs: [Size]) -> List<Size> {
  positions(identities).filter(at => @has_seen(identities[at]) or in_pairs.has(at))
}

fn all_but(identities: [Identity], kept: [Size]) -> List<Identity> {
  positions(identities).filter(at => not kept.has(at)).map(at => identities[at])
}

fn positions(identities: [Identity]) -> List<Size> { List.filled_by(identities.size, at => at) }

// The same pairs, by their flanks' positions in `lefts` and `rights`.
fn renumbered(pairs: [Pair], lefts: [Size], rights: [Size]) -> Joining {
  var joining = Joining.new()
  for pair in pairs {
    left = lefts.find(pair.left) else panic("both flanks are kept")
    right = rights.find(pair.right) else panic("both flanks are kept")
    joining.join(Pair { left, right }) catch _ { panic("confirmed pairs share no flank") }
  }

  joining
}
