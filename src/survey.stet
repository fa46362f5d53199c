// Everything that the staff supplied, and what the rules make of each pairing.
import ./counting
import ./joining { Joining, Pair, joins_no_flank_twice }
import ./rules { Assumptions, Camera, Distances, Photo, Rule }

pub type Side = left | right

// One flank's stripe pattern, and every photograph of it.
pub data Identity { name: Text, photos: List<Photo> }

// An identity, by its side and its position in that side's list.
pub data Flank { side: Side, number: Size }

pub fn Flank.identity(self, survey: Survey) -> read Identity {
  if @side == :left { survey.lefts[@number] } else { survey.rights[@number] }
}

pub fn left_of(pair: Pair) -> Flank { Flank { side: :left, number: pair.left } }
pub fn right_of(pair: Pair) -> Flank { Flank { side: :right, number: pair.right } }

// No flank is repeated, and the left ones come first.
pub spec fn are_in_order(flanks: [Flank]) -> Bool {
  every j in 0..flanks.size {
    every i in 0..j {
      flanks[i] != flanks[j] and (flanks[i].side == :left or flanks[j].side == :right)
    }
  }
}

pub fn every_flank(left_count: Size, right_count: Size) -> List<Flank> {
  claim are_in_order(result)
  claim every flank: Flank {
    result.has(flank) == (flank.number < if flank.side == :left { left_count } else { right_count })
  }

  List.filled_by(left_count, number => Flank { side: :left, number })
    + List.filled_by(right_count, number => Flank { side: :right, number })
}

// A camera that the staff have already decided to make two-sided, or one that can't be.
pub type SiteStatus = fixed | barred

pub data Survey {
  lefts: List<Identity>,
  rights: List<Identity>,
  cameras: List<Text>,
  distances: Distances,
  confirmed: Joining,
  assumed: Assumptions,
  sites: Map<Camera, SiteStatus> = Map(),  // in the order of their file
  left_out: List<Identity> = [],           // those of either side that a period doesn't count
}

pub fn Survey.flanks(self) -> List<Flank> { every_flank(@lefts.size, @rights.size) }

// A camera may also be known just from the distances or the sites.
pub fn Survey.has_photo_from(self, camera: Camera) -> Bool {
  @lefts.any(left => left.photos.any(photo => photo.camera == camera))
    or @rights.any(right => right.photos.any(photo => photo.camera == camera))
    or @left_out.any(other => other.photos.any(photo => photo.camera == camera))
}

// Two photographs that can't show one tiger, and the rule that says so.
pub data Clash { rule: Rule, first: Photo, second: Photo }

pub spec fn Survey.is_true_clash(self, clash: Clash, a: Identity, b: Identity) -> Bool {
  a.photos.has(clash.first)
    and b.photos.has(clash.second)
    and clash.rule.is_broken_by(clash.first, clash.second, @distances, @assumed)
}

pub spec fn Survey.obey(self, rule: Rule, a: Identity, b: Identity) -> Bool {
  every first in a.photos {
    every second in b.photos { not rule.is_broken_by(first, second, @distances, @assumed) }
  }
}

// Returns a reason why `a` and `b` can't be one tiger: sex if there is one, then age, then travel.
pub fn Survey.clash(self, a: Identity, b: Identity) -> Clash? {
  claim (result is none) == every rule: Rule { @obey(rule, a, b) }
  claim if result is some(clash) { @is_true_clash(clash, a, b) }

  @clash_by(:sex, a, b) else @clash_by(:age, a, b) else @clash_by(:travel, a, b)
}

fn Survey.clash_by(self, rule: Rule, a: Identity, b: Identity) -> Clash? {
  claim (result is none) == @obey(rule, a, b)
  claim if result is some(clash) { clash.rule == rule and @is_true_clash(clash, a, b) }

  for first in a.photos {
    for second in b.photos {
      if rule.is_broken_by(first, second, @distances, @assumed) {
        return Clash { rule, first, second }
      }
    }
  }

  none
}

pub spec fn Survey.has(self, pair: Pair) -> Bool {
  pair.left < @lefts.size and pair.right < @rights.size
}

// Neither flank is confirmed, and no two of their photographs clash.
pub spec fn Survey.allows(self, pair: Pair) -> Bool {
  @has(pair)
    and (every own in @confirmed.pairs { own.left != pair.left and own.right != pair.right })
    and every rule: Rule { @obey(rule, @lefts[pair.left], @rights[pair.right]) }
}

// These are the possible pairings, each once and in any order.
pub spec fn Survey.is_listed_by(self, pairs: [Pair]) -> Bool {
  counting.has_no_repeats(pairs) and every pair: Pair { pairs.has(pair) == @allows(pair) }
}

// One way of joining the records: all the confirmed pairs, and any possible ones that don't
// overlap.
pub spec fn Survey.is_way(self, way: [Pair]) -> Bool {
  joins_no_flank_twice(way)
    and (every pair in @confirmed.pairs { way.has(pair) })
    and every pair in way { @confirmed.pairs.has(pair) or @allows(pair) }
}

// Each join makes two identities into one animal.
pub spec fn Survey.animals_in(self, way: [Pair]) -> Int { @lefts.size + @rights.size - way.size }

// The number of animals if nothing is joined beyond the confirmed pairs.
pub fn Survey.most_animals(self) -> Int { @lefts.size + @rights.size - @confirmed.pairs.size }

pub type Verdict =
  | confirmed
  | possible
  | taken(Pair)  // One of the two is confirmed with someone else, in this pair.
  | impossible(Clash)

pub fn Survey.verdict(self, pair: Pair) -> Verdict {
  require pair.left < @lefts.size, pair.right < @rights.size

  claim (result is :confirmed) == @confirmed.pairs.has(pair)
  claim (result is :possible) == @allows(pair)

  // Each reason that's given is true.
  claim if result is :taken(own) {
    @confirmed.pairs.has(own) and (own.left == pair.left) != (own.right == pair.right)
  }

  claim if result is :impossible(clash) {
    @is_true_clash(clash, @lefts[pair.left], @rights[pair.right])
  }

  if @confirmed.overlap(pair) is some(own) {
    return if own == pair { :confirmed } else { :taken(own) }
  }

  if @clash(@lefts[pair.left], @rights[pair.right]) is some(clash) { return :impossible(clash) }
  :possible
}

// The verdict on every pairing, by left identity and then by right.
pub fn Survey.verdicts(self) -> List<(Pair, Verdict)> {
  // Every pairing is judged exactly once, and nothing else is.
  claim every pair: Pair { result.count(row => row.0 == pair) == Int(@has(pair)) }
  claim every row in result { @has(row.0) and row.1 == @verdict(row.0) }

  var all = List<(Pair, Verdict)>()
  for left in 0..@lefts.size {
    invariant every row in all { @has(row.0) and row.1 == @verdict(row.0) }

    for right in 0..@rights.size {
      invariant every pair: Pair {
        all.count(row => row.0 == pair)
          == Int(@has(pair) and (pair.left < left or (pair.left == left and pair.right < right)))
      }

      pair = Pair { left, right }
      all.push((pair, @verdict(pair)))
    }
  }

  all
}

pub fn possible_pairs(verdicts: [(Pair, Verdict)]) -> List<Pair> {
  claim every pair: Pair { result.has(pair) == verdicts.has((pair, :possible)) }
  claim if verdicts.all_distinct(row => row.0) { counting.has_no_repeats(result) }

  verdicts.filter_map(((pair, verdict)) => if verdict is :possible { pair } else { none })
}
