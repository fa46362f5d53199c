// Chooses which cameras to make two-sided, one at a time.
//
// The gap between the bounds is the most pairs that can be joined at once. Whatever a settled flank
// turns out to be, its pairings go. If it has a partner, that one's pairings go too, so the gap is
// widest when no settled flank has a partner on record. That's why a plan needs no tally.
import ./analysis
import ./groups { Flank, left_of, right_of }
import ./joining { Pair }
import ./matching
import ./rules { Camera, Photo }
import ./survey { Survey }

// What's still in doubt: the gap between the bounds, and the number of pairings left.
pub data Doubt { gap: Size, pairings: Size }

// A camera, the flanks that it settles, and the most doubt that their photographs could leave.
pub data Step { camera: Camera, settled: List<Flank>, after: Doubt }

pub data Plan {
  fewest_animals: Int,
  most_animals: Int,
  before: Doubt,
  steps: List<Step>,
  has_ended_early: Bool,  // with fewer cameras than were asked for
}

// Takes the fixed cameras, and then chooses `count` more, or fewer if no other would settle
// anything. A photograph from before `since` settles nothing.
pub fn make(records: Survey, count: Int, since: Moment? = none) -> Plan {
  var open = analysis.possible_pairs(records.verdicts()), steps = List<Step>()
  before = doubt_in(open)
  seen = List.filled_by(records.cameras.size, camera => flanks_seen(records, camera, since))
  fixed = fixed_cameras(records)
  for camera in fixed {
    step = step_for(camera, seen[camera], open)
    open = without(open, step.settled)
    steps.push(step)
  }

  while steps.size - fixed.size < count {
    camera = best_camera(records, seen, open) else break
    step = step_for(camera, seen[camera], open)
    open = without(open, step.settled)
    steps.push(step)
  }

  most_animals = records.lefts.size + records.rights.size - records.confirmed.pairs.size
  Plan {
    fewest_animals: most_animals - before.gap,
    most_animals,
    before,
    has_ended_early: steps.size - fixed.size < count,
    steps,
  }
}

fn fixed_cameras(records: Survey) -> List<Camera> {
  records.sites.keys()
    .filter(camera => records.sites.get(camera) == :fixed and records.has_photo_from(camera))
}

fn flanks_seen(records: Survey, camera: Camera, since: Moment?) -> List<Flank> {
  groups.every_flank(records.lefts.size, records.rights.size).filter(
    flank => flank.identity(records).photos
      .any(photo => photo.camera == camera and is_recent(photo, since))
  )
}

fn is_recent(photo: Photo, since: Moment?) -> Bool {
  start = since else return true
  photo.time >= start
}

// `seen` has each camera's flanks, and `open` has the pairings left.
fn best_camera(records: Survey, seen: [List<Flank>], open: [Pair]) -> Camera? {
  fullest = matching.fullest(open)

  // Just the cameras that settle something leave less doubt than there is now.
  var best: Camera? = none, least = Doubt { gap: fullest.size, pairings: open.size }
  for camera, flanks in seen {
    if records.sites.get(camera) == :barred { continue }
    after = doubt_below(least, without(open, flanks), without(fullest, flanks)) else continue
    (best, least) = (camera, after)
  }

  best
}

// The doubt in `open`, if it's less than `limit`. `way` is any way of joining `open`. If that's
// nearly full, filling it up is quick, and usually shows that the gap is too wide.
fn doubt_below(limit: Doubt, open: [Pair], way: [Pair]) -> Doubt? {
  more = matching.fullest(without(open, flanks_of(way)))
  at_least = Doubt { gap: way.size + more.size, pairings: open.size }
  if not at_least.is_less_than(limit) { return none }

  doubt = doubt_in(open)
  if doubt.is_less_than(limit) { doubt } else { none }
}

fn step_for(camera: Camera, seen: [Flank], open: [Pair]) -> Step {
  in_doubt = Set.of(flanks_of(open))
  settled = seen.filter(flank => in_doubt.has(flank))
  Step { camera, after: doubt_in(without(open, settled)), settled }
}

fn Doubt.is_less_than(self, other: Doubt) -> Bool {
  (@gap, @pairings) < (other.gap, other.pairings)
}

fn doubt_in(open: [Pair]) -> Doubt {
  Doubt { gap: matching.fullest(open).size, pairings: open.size }
}

fn flanks_of(pairs: [Pair]) -> List<Flank> { pairs.map(left_of) + pairs.map(right_of) }

fn without(pairs: [Pair], flanks: [Flank]) -> List<Pair> {
  gone = Set.of(flanks)
  pairs.filter(pair => not gone.has(left_of(pair)) and not gone.has(right_of(pair)))
}
