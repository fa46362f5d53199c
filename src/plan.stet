// Chooses which cameras to make two-sided, one at a time.
import ./analysis
import ./doubt { Doubt, flanks_of, without }
import ./groups { Flank }
import ./joining { Pair }
import ./matching
import ./rules { Camera, Photo }
import ./survey { Survey }

// A camera, the flanks that it settles, and the most doubt that their photographs could leave.
pub data Step { camera: Camera, settled: List<Flank>, after: Doubt }

pub data Plan {
  fewest_animals: Int,
  most_animals: Int,
  before: Doubt,
  steps: List<Step>,
  has_ended_early: Bool,  // with fewer cameras than were asked for
}

// Takes the fixed cameras, and then chooses `count` more, or fewer if no other would settle
// anything. A photograph from before `since` settles nothing.
pub fn make(records: Survey, count: Int, since: Moment? = none) -> Plan {
  var open = analysis.possible_pairs(records.verdicts()), steps = List<Step>()
  before = Doubt.of(open)
  seen = List.filled_by(records.cameras.size, camera => flanks_seen(records, camera, since))
  fixed = fixed_cameras(records)
  for camera in fixed {
    step = step_for(camera, seen[camera], open)
    open = without(open, step.settled)
    steps.push(step)
  }

  while steps.size - fixed.size < count {
    camera = best_camera(records, seen, open) else break
    step = step_for(camera, seen[camera], open)
    open = without(open, step.settled)
    steps.push(step)
  }

  most_animals = records.lefts.size + records.rights.size - records.confirmed.pairs.size
  Plan {
    fewest_animals: most_animals - before.gap,
    most_animals,
    before,
    has_ended_early: steps.size - fixed.size < count,
    steps,
  }
}

fn fixed_cameras(records: Survey) -> List<Camera> {
  records.sites.keys()
    .filter(camera => records.sites.get(camera) == :fixed and records.has_photo_from(camera))
}

fn flanks_seen(records: Survey, camera: Camera, since: Moment?) -> List<Flank> {
  groups.every_flank(records.lefts.size, records.rights.size).filter(
    flank => flank.identity(records).photos
      .any(photo => photo.camera == camera and is_recent(photo, since))
  )
}

fn is_recent(photo: Photo, since: Moment?) -> Bool {
  start = since else return true
  photo.time >= start
}

// `seen` has each camera's flanks, and `open` has the pairings left.
fn best_camera(records: Survey, seen: [List<Flank>], open: [Pair]) -> Camera? {
  fullest = matching.fullest(open)

  // Just the cameras that settle something leave less doubt than there is now.
  var best: Camera? = none, least = Doubt { gap: fullest.size, pairings: open.size }
  for camera, flanks in seen {
    if records.sites.get(camera) == :barred { continue }
    after = Doubt.below(least, without(open, flanks), without(fullest, flanks)) else continue
    (best, least) = (camera, after)
  }

  best
}

fn step_for(camera: Camera, seen: [Flank], open: [Pair]) -> Step {
  in_doubt = Set.of(flanks_of(open))
  settled = seen.filter(flank => in_doubt.has(flank))
  Step { camera, after: Doubt.of(without(open, settled)), settled }
}
