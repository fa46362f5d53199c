// Things that don't stop the count, but that the staff should check.
import ./rules { Camera }
import ./survey { Identity, Survey }
import ./wording

pub fn all(survey: Survey) -> List<Text> {
  var found = List<Text>()
  for pair in survey.confirmed.pairs {
    clash = survey.clash(survey.lefts[pair.left], survey.rights[pair.right]) else continue
    names = wording.pair_names(survey, pair)
    found.push("{names} stay together as confirmed, despite {wording.clash(survey, clash)}")
  }

  unmeasured = unmeasured_routes(survey)
  if unmeasured.first() is some((a, b)) {
    routes = unmeasured.size.with_noun("pair of cameras has", "pairs of cameras have")
    example = "{survey.cameras[a]} and {survey.cameras[b]}"
    found.push("{routes} no distance, so travel wasn't checked there, such as {example}")
  }

  for camera, status in survey.sites {
    if survey.has_photo_from(camera) { continue }
    found.push("the {status} camera {survey.cameras[camera]} has no photograph, so it's skipped")
  }

  found
}

// Pairs of cameras with no distance, of which one saw a left flank and the other a right one.
fn unmeasured_routes(survey: Survey) -> List<(Camera, Camera)> {
  right_cameras = cameras(survey.rights)
  var routes = Set<(Camera, Camera)>()
  for a in cameras(survey.lefts) {
    for b in right_cameras {
      if survey.distances.between(a, b) is none { routes.add((min(a, b), max(a, b))) }
    }
  }

  routes.keys()
}

fn cameras(identities: [Identity]) -> Set<Camera> {
  Set.of(identities.flat_map(identity => identity.photos.map(photo => photo.camera)))
}
