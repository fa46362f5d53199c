import random
import ./analysis
import ./model { random_survey }
import ./survey { Identity }

// What a way says that each of these flanks' photographs would show.
fn result_in(way: [Pair], settled: [Flank]) -> List<Pair> {
  way.filter(pair => settled.has(left_of(pair)) or settled.has(right_of(pair)))
}

// Tries every result, and measures the gap among the ways that it leaves.
fn widest_gap(ways: [List<Pair>], settled: [Flank]) -> Int? {
  ways
    .group_by(way => result_in(way, settled))
    .filter_map((_, alike) => {
      joins = alike.map(way => way.size)
      (try joins.max()) - (try joins.min())
    })
    .max()
}

test "a plan starts from the report's bounds" (seed: u32) {
  (survey, _) = random_survey(seed)
  (plan, found) = (make(survey, 0), analysis.analyze(survey, 0))
  expect plan.fewest_animals == found.fewest_animals and plan.most_animals == found.most_animals
  expect plan.steps.is_empty()
}

test "each gap is the widest that any result leaves, and no camera leaves less" (seed: u32) {
  (survey, ways) = random_survey(seed)
  var settled = List<Flank>()
  for step in make(survey, 4).steps {
    for camera in 0..4 {
      more = flanks_seen(survey, camera, none)
      expect widest_gap(ways, settled + more) is some(gap) and step.after.gap <= gap
    }

    settled.extend(step.settled)
    expect step.after.gap == widest_gap(ways, settled)
  }

  expect widest_gap(ways, settled) == 0
}

test "on larger surveys, the best camera is the same as when all are weighed in full" (seed: u32) {
  var rng = random.new(seed)
  (lefts, rights) = (random_identities(edit rng), random_identities(edit rng))
  survey = Survey { ..random_survey(seed).0, lefts, rights, cameras: List.filled(30, "") }
  density = rng.float() * rng.float()
  open = model.pairs_where(lefts.size, rights.size, (_, _) => rng.chance(density))
  seen = List.filled_by(30, camera => flanks_seen(survey, camera, none))
  plain = List
    .filled_by(seen.size, camera => step_for(camera, seen[camera], open))
    .filter(step => step.settled.size > 0)
    .min_by(step => (step.after.gap, step.after.pairings))
  expect best_step(survey, proof_only(none), seen, open) == plain
}

// Each is seen at about three of 30 cameras.
fn random_identities(edit rng: random.Rng) -> List<Identity> {
  List.filled_by(rng.below(20), _ => {
    all = List.filled_by(30, camera => Photo {
      line: 2,
      sex: :unknown,
      age: :adult,
      time: Moment.epoch(),
      camera,
    })

    Identity { name: "", photos: all.filter(_ => rng.chance(0.1)) }
  })
}
