// What's still in doubt once some flanks are settled.
//
// The gap between the bounds is the most pairs that can be joined at once. Whatever a settled flank
// turns out to be, its pairings go. If it has a partner, that one's pairings go too, so the gap is
// widest when no settled flank has a partner on record. That's why a plan needs no tally.
part proofs/doubt

import ./joining { Pair, joins_no_flank_twice }
import ./matching { is_way_of }
import ./survey { Flank, Survey, left_of, right_of }

// The gap between the bounds, and the number of pairings left.
pub data Doubt { gap: Size, pairings: Size }

pub spec fn touches(flanks: [Flank], pair: Pair) -> Bool {
  flanks.has(left_of(pair)) or flanks.has(right_of(pair))
}

pub spec data TwoWays { a: List<Pair>, b: List<Pair> }

// Both are ways of joining the records, and the settled flanks' photographs can't tell them apart.
pub spec fn TwoWays.fit_one_result(self, survey: Survey, settled: [Flank]) -> Bool {
  survey.is_way(@a) and survey.is_way(@b) and every pair: Pair {
    if touches(settled, pair) { @a.has(pair) == @b.has(pair) }
  }
}

pub spec fn TwoWays.gap(self, survey: Survey) -> Int {
  survey.animals_in(@a) - survey.animals_in(@b)
}

// Whatever the settled flanks' photographs show, the gap is then no wider than this, and some
// result leaves exactly this.
pub spec fn is_widest_gap(gap: Int, survey: Survey, settled: [Flank]) -> Bool {
  (every two: TwoWays {
    if two.fit_one_result(survey, settled) { two.gap(survey) <= gap }
  })
    and any two: TwoWays {
      two.fit_one_result(survey, settled) and two.gap(survey) == gap
    }
}

pub spec fn are_left(open: [Pair], survey: Survey, settled: [Flank]) -> Bool {
  every pair: Pair {
    open.has(pair) == (survey.allows(pair) and not touches(settled, pair))
  }
}

pub spec fn Doubt.is_of(self, open: [Pair]) -> Bool {
  @pairings == open.size
    and (any way: List<Pair> { is_way_of(way, open) and way.size == @gap })
    and every way: List<Pair> {
      if is_way_of(way, open) { way.size <= @gap }
    }
}

// The gap can be worked out from the pairings left, without trying any results.
pub proof fn the_pairings_left_give_the_gap(
  doubt: Doubt,
  open: [Pair],
  survey: Survey,
  settled: [Flank],
) {
  require doubt.is_of(open), are_left(open, survey, settled)

  // Every real list meets this, but a proof's lists have no limit unless they're given one. Without
  // it, here and in `no_result_leaves_more`, the search for `plan.make`'s proof gives up.
  require open.size <= Size.max_items()

  claim is_widest_gap(doubt.gap, survey, settled)

  prove every two: TwoWays {
    if two.fit_one_result(survey, settled) { two.gap(survey) <= doubt.gap }
  } by {
    no_result_leaves_more(two, doubt, open, survey, settled)
  }

  prove every way: List<Pair> {
    if is_way_of(way, open) {
      any two: TwoWays {
        two.fit_one_result(survey, settled) and two.gap(survey) == way.size
      }
    }
  } by {
    // This is the result in which no settled flank has a partner on record.
    two = TwoWays { a: survey.confirmed.pairs, b: survey.confirmed.pairs + way }
    prove two.fit_one_result(survey, settled) and two.gap(survey) == way.size
  }
}

pub fn Doubt.of(open: [Pair]) -> Doubt {
  claim result.is_of(open)

  Doubt { gap: matching.fullest(open).size, pairings: open.size }
}

// The doubt in `open`, if it's less than `limit`. `way` is any way of joining `open`. If that's
// nearly full, filling it up is quick, and usually shows that the gap is too wide.
pub fn Doubt.below(limit: Doubt, open: [Pair], way: [Pair]) -> Doubt? {
  proved require is_way_of(way, open)

  claim if result is some(doubt) { doubt.is_of(open) and doubt.is_less_than(limit) }
  claim every doubt: Doubt {
    if result is none and doubt.is_of(open) { not doubt.is_less_than(limit) }
  }

  more = matching.fullest(without(open, flanks_of(way)))
  prove is_way_of(way + more, open)
  at_least = Doubt { gap: way.size + more.size, pairings: open.size }
  if not at_least.is_less_than(limit) { return none }

  doubt = Doubt.of(open)
  if doubt.is_less_than(limit) { doubt } else { none }
}

pub fn Doubt.is_less_than(self, other: Doubt) -> Bool {
  (@gap, @pairings) < (other.gap, other.pairings)
}

pub fn flanks_of(pairs: [Pair]) -> List<Flank> {
  claim every flank: Flank {
    result.has(flank) == any pair in pairs { flank == left_of(pair) or flank == right_of(pair) }
  }

  pairs.map(left_of) + pairs.map(right_of)
}

pub spec fn untouched(pairs: [Pair], flanks: [Flank]) -> [Pair] {
  pairs.filter(pair => not touches(flanks, pair))
}

pub fn without(pairs: [Pair], flanks: [Flank]) -> List<Pair> {
  claim result == untouched(pairs, flanks)

  gone = Set.of(flanks)
  pairs.filter(pair => not gone.has(left_of(pair)) and not gone.has(right_of(pair)))
}
