// Things about a survey that don't stop the count, but that the staff should check.
import ./naming
import ./rules { Camera }
import ./survey { Identity, Side, Survey }
import ./wording

pub fn of_survey(survey: Survey) -> List<Text> {
  var found = look_alikes(:left, survey.lefts) + look_alikes(:right, survey.rights)
  for pair in survey.confirmed.pairs {
    clash = survey.clash(survey.lefts[pair.left], survey.rights[pair.right]) else continue
    names = wording.pair_names(survey, pair)
    found.push("{names} stay together as confirmed, despite {wording.clash(survey, clash)}")
  }

  unmeasured = unmeasured_routes(survey)
  if unmeasured.first() is some((a, b)) {
    routes = unmeasured.size.with_noun("pair of cameras has", "pairs of cameras have")
    example = "{survey.cameras[a]} and {survey.cameras[b]}"
    found.push("{routes} no distance, so travel wasn't checked there, such as {example}")
  }

  for camera, status in survey.sites {
    if survey.has_photo_from(camera) { continue }
    found.push("the {status} camera {survey.cameras[camera]} has no photograph, so it's skipped")
  }

  found
}

// A warning for each set of one side's identities that may be one tiger, typed in different ways.
fn look_alikes(side: Side, identities: [Identity]) -> List<Text> {
  sets = identities.map(identity => identity.name).group_by(name => naming.likeness(name))
  sets.values().filter(names => names.size > 1).map(names => {
    quoted = names.map(name => "\"{name}\"").join(", ")
    "these {side} identities look alike, but are taken to be different tigers: {quoted}"
  })
}

// Pairs of cameras with no distance, of which one saw a left flank and the other a right one.
fn unmeasured_routes(survey: Survey) -> List<(Camera, Camera)> {
  right_cameras = cameras(survey.rights)
  var routes = Set<(Camera, Camera)>()
  for a in cameras(survey.lefts) {
    for b in right_cameras {
      if survey.distances.between(a, b) is none { routes.add((min(a, b), max(a, b))) }
    }
  }

  routes.keys()
}

fn cameras(identities: [Identity]) -> Set<Camera> {
  Set.of(identities.flat_map(identity => identity.photos.map(photo => photo.camera)))
}
