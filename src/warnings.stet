// Things that don't stop the count, but that the staff should check.
import csv
import ./naming
import ./rules { Camera }
import ./survey { Identity, Side, Survey }
import ./wording

// A warning for each row of a file that runs over several lines. It may have a long note, or two
// ditto marks may have quoted the rows between them.
pub fn long_rows(text: Str) -> List<Text> {
  var found = List<Text>(), reader = csv.reader(text, ',')

  // A file that isn't valid CSV is refused when the survey is read.
  while (reader.next() catch csv.ParseError(_) { false }) {
    last = reader.line + reader.row.sum(cell => line_breaks(cell))
    if last > reader.line {
      found.push("lines {reader.line} to {last} were read as one row")
    }
  }

  found
}

// Between quotes, a line that ends in CR alone isn't refused, so it has to count here.
fn line_breaks(cell: Str) -> Int { cell.count("\n") + cell.count("\r") - cell.count("\r\n") }

pub fn of_survey(survey: Survey) -> List<Text> {
  var found = look_alikes(:left, survey.lefts) + look_alikes(:right, survey.rights)
  for pair in survey.confirmed.pairs {
    clash = survey.clash(survey.lefts[pair.left], survey.rights[pair.right]) else continue
    names = wording.pair_names(survey, pair)
    found.push("{names} stay together as confirmed, despite {wording.clash(survey, clash)}")
  }

  unmeasured = unmeasured_routes(survey)
  if unmeasured.first() is some((a, b)) {
    routes = unmeasured.size.with_noun("pair of cameras has", "pairs of cameras have")
    example = "{survey.cameras[a]} and {survey.cameras[b]}"
    found.push("{routes} no distance, so travel wasn't checked there, such as {example}")
  }

  for camera, status in survey.sites {
    if survey.has_photo_from(camera) { continue }
    found.push("the {status} camera {survey.cameras[camera]} has no photograph, so it's skipped")
  }

  found
}

// A warning for each set of one side's identities that may be one tiger, typed in different ways.
fn look_alikes(side: Side, identities: [Identity]) -> List<Text> {
  sets = identities.map(identity => identity.name).group_by(name => naming.likeness(name))
  sets.values().filter(names => names.size > 1).map(names => {
    quoted = names.map(name => "\"{name}\"").join(", ")
    "these {side} identities look alike, but are taken to be different tigers: {quoted}"
  })
}

// Pairs of cameras with no distance, of which one saw a left flank and the other a right one.
fn unmeasured_routes(survey: Survey) -> List<(Camera, Camera)> {
  right_cameras = cameras(survey.rights)
  var routes = Set<(Camera, Camera)>()
  for a in cameras(survey.lefts) {
    for b in right_cameras {
      if survey.distances.between(a, b) is none { routes.add((min(a, b), max(a, b))) }
    }
  }

  routes.keys()
}

fn cameras(identities: [Identity]) -> Set<Camera> {
  Set.of(identities.flat_map(identity => identity.photos.map(photo => photo.camera)))
}
