// Chooses which cameras to make two-sided, one at a time.
part proofs/plan

import ./doubt { Doubt, flanks_of, is_widest_gap, touches, untouched, without }
import ./joining { Pair }
import ./matching
import ./rules { Camera, Photo }
import ./survey { Flank, Survey, left_of, possible_pairs, right_of }

// A camera, the flanks that it settles, and the most doubt that their photographs could leave.
pub data Step { camera: Camera, settled: List<Flank>, after: Doubt }

pub data Plan {
  fewest_animals: Int,
  most_animals: Int,
  before: Doubt,
  steps: List<Step>,
  has_ended_early: Bool,  // with fewer cameras than were asked for
}

// The camera photographed this flank, from `since` on.
pub spec fn saw(survey: Survey, camera: Camera, flank: Flank, since: Moment?) -> Bool {
  identities = if flank.side == :left { survey.lefts } else { survey.rights }
  flank.number < identities.size and any photo in identities[flank.number].photos {
    photo.camera == camera and if since is some(start) { start <= photo.time }
  }
}

// These are the flanks that the camera has seen, and that have a pairing in `open`.
pub spec fn Step.settles_its_flanks(self, survey: Survey, since: Moment?, open: [Pair]) -> Bool {
  every flank: Flank {
    @settled.has(flank)
      == (saw(survey, @camera, flank, since)
        and any pair in open { flank == left_of(pair) or flank == right_of(pair) })
  }
}

// This is what the camera does when `open` has the pairings left.
pub spec fn Step.is_taken(self, survey: Survey, since: Moment?, open: [Pair]) -> Bool {
  @settles_its_flanks(survey, since, open) and @after.is_of(untouched(open, @settled))
}

pub spec fn Step.may_be_chosen(self, survey: Survey, since: Moment?, open: [Pair]) -> Bool {
  @is_taken(survey, since, open)
    and @camera < survey.cameras.size
    and survey.sites.get(@camera) != :barred
    and @settled.size > 0
}

// Cameras are numbered as they come in the photographs file.
pub spec fn Step.is_best(self, survey: Survey, since: Moment?, open: [Pair]) -> Bool {
  @may_be_chosen(survey, since, open) and every other: Step {
    if other.may_be_chosen(survey, since, open) {
      (@after.gap, @after.pairings, @camera)
        <= (other.after.gap, other.after.pairings, other.camera)
    }
  }
}

pub spec fn settled_by(steps: [Step]) -> [Flank] {
  last = steps.last() else return []
  settled_by(steps[..steps.size - 1]) + last.settled
}

pub spec fn left_after(steps: [Step], possible: [Pair]) -> [Pair] {
  claim result.size <= possible.size
  claim every pair: Pair {
    result.has(pair) == (possible.has(pair) and not touches(settled_by(steps), pair))
  }

  last = steps.last() else return possible
  untouched(left_after(steps[..steps.size - 1], possible), last.settled)
}

// Takes the fixed cameras, and then chooses `count` more, or fewer if no other would settle
// anything. A photograph from before `since` settles nothing.
pub fn make(survey: Survey, count: Int, since: Moment? = none) -> Plan {
  require count >= 0

  spec possible = possible_pairs(survey.verdicts())
  spec fixed_count = fixed_cameras(survey).size
  claim survey.is_listed_by(possible)
  claim result.before.is_of(possible) and is_widest_gap(result.before.gap, survey, [])
  claim result.most_animals == survey.animals_in(survey.confirmed.pairs)
    and result.fewest_animals == result.most_animals - result.before.gap
  claim every at, step in result.steps {
    step.is_taken(survey, since, left_after(result.steps[..at], possible))
  }

  // Each gap is for all the flanks settled so far, taken together.
  claim every at, step in result.steps {
    is_widest_gap(step.after.gap, survey, settled_by(result.steps[..at + 1]))
  }

  // The fixed cameras come first, and each of the rest is the best there is.
  claim fixed_cameras(survey).is_prefix_of(result.steps.map(step => step.camera))
  claim every at in fixed_count..result.steps.size {
    result.steps[at].is_best(survey, since, left_after(result.steps[..at], possible))
  }

  // It ends early only if no camera is left to choose.
  claim result.steps.size <= fixed_count + count
  claim result.has_ended_early == (result.steps.size < fixed_count + count)
  claim every step: Step {
    if result.has_ended_early {
      not step.may_be_chosen(survey, since, left_after(result.steps, possible))
    }
  }

  var open = possible_pairs(survey.verdicts()), steps = List<Step>()
  before = Doubt.of(open)
  seen = List.filled_by(survey.cameras.size, camera => flanks_seen(survey, camera, since))
  fixed = fixed_cameras(survey)
  while steps.size - fixed.size < count {
    invariant open == left_after(steps, possible)
    invariant every at, step in steps {
      step.is_taken(survey, since, left_after(steps[..at], possible))
    }

    invariant every at, step in steps {
      if at < fixed.size {
        step.camera == fixed[at]
      } else {
        step.is_best(survey, since, left_after(steps[..at], possible))
      }
    }

    step = if fixed.get(steps.size) is some(camera) {
      step_for(camera, seen[camera], open)
    } else {
      best_step(survey, proof_only(since), seen, open) else break
    }

    open = without(open, step.settled)
    steps.push(step)
  }

  proof doubt.the_pairings_left_give_the_gap(before, possible, survey, [])
  prove every at, step in steps {
    is_widest_gap(step.after.gap, survey, settled_by(steps[..at + 1]))
  } by {
    prove left_after(steps[..at + 1], possible)
      == untouched(left_after(steps[..at], possible), step.settled)
    doubt.the_pairings_left_give_the_gap(
      step.after,
      left_after(steps[..at + 1], possible),
      survey,
      settled_by(steps[..at + 1]),
    )
  }

  most_animals = survey.most_animals()
  Plan {
    fewest_animals: most_animals - before.gap,
    most_animals,
    before,
    has_ended_early: steps.size - fixed.size < count,
    steps,
  }
}

fn fixed_cameras(survey: Survey) -> List<Camera> {
  survey.sites.keys()
    .filter(camera => survey.sites.get(camera) == :fixed and survey.has_photo_from(camera))
}

fn flanks_seen(survey: Survey, camera: Camera, since: Moment?) -> List<Flank> {
  claim every flank: Flank { result.has(flank) == saw(survey, camera, flank, since) }

  survey.flanks().filter(
    flank => flank.identity(survey).photos
      .any(photo => photo.camera == camera and is_recent(photo, since))
  )
}

fn is_recent(photo: Photo, since: Moment?) -> Bool {
  start = since else return true
  photo.time >= start
}

spec fn are_seen(seen: [List<Flank>], survey: Survey, since: Moment?) -> Bool {
  seen.size == survey.cameras.size and every camera, flanks in seen {
    every flank: Flank { flanks.has(flank) == saw(survey, camera, flank, since) }
  }
}

// `seen` has each camera's flanks, and `open` has the pairings left.
fn best_step(
  survey: Survey,
  since: ProofOnly<Moment?>,
  seen: [List<Flank>],
  open: [Pair],
) -> Step? {
  proved require are_seen(seen, survey, since)

  claim if result is some(step) { step.is_best(survey, since, open) }
  claim every step: Step {
    if result is none { not step.may_be_chosen(survey, since, open) }
  }

  fullest = matching.fullest(open)

  // Just the cameras that settle something leave less doubt than there is now.
  now = Doubt { gap: fullest.size, pairings: open.size }
  var best: Camera? = none, least = now
  for camera, flanks in seen {
    invariant if best is some(own) {
      own < camera
        and survey.sites.get(own) != :barred
        and least.is_of(untouched(open, seen[own]))
        and least.is_less_than(now)
    } else {
      least == now
    }

    invariant every other: Step {
      if other.may_be_chosen(survey, since, open) and other.camera < camera {
        best is some(own)
          and (least.gap, least.pairings, own)
            <= (other.after.gap, other.after.pairings, other.camera)
      }
    }

    prove every other: Step {
      if other.may_be_chosen(survey, since, open) and other.camera == camera {
        other.after.is_of(untouched(open, flanks)) and other.after.is_less_than(now)
      }
    } by {
      what_a_step_leaves(other, survey, since, seen, open, now)
    }

    if survey.sites.get(camera) == :barred { continue }
    after = Doubt.below(least, without(open, flanks), without(fullest, flanks)) else continue
    (best, least) = (camera, after)
  }

  camera = try best
  step = step_for(camera, seen[camera], open)
  proof what_a_step_leaves(step, survey, since, seen, open, now)
  step
}

fn step_for(camera: Camera, seen: [Flank], open: [Pair]) -> Step {
  claim result.camera == camera and result.after.is_of(untouched(open, result.settled))
  claim every flank: Flank {
    result.settled.has(flank)
      == (seen.has(flank)
        and any pair in open { flank == left_of(pair) or flank == right_of(pair) })
  }

  in_doubt = Set.of(flanks_of(open))
  settled = seen.filter(flank => in_doubt.has(flank))
  Step { camera, after: Doubt.of(without(open, settled)), settled }
}
