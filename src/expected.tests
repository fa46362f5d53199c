// What the staff should read for a drawn survey, worked out from a list of every way.
import ./drawn { Drawn, Shot, cameras }
import ./joining { Pair }
import ./model

// Why a pairing is excluded. `kind` is how the report counts it.
data Reason { kind: Text, words: Text }

fn reason(survey: Drawn, pair: Pair) -> Reason? {
  if survey.confirmed.has(pair) { return none }
  if survey.confirmed.first_where(own => touches(own, pair)) is some(own) {
    return Reason { kind: "a confirmed pair", words: "{names(survey, own)} are a confirmed pair" }
  }

  clash(survey, pair)
}

fn touches(a: Pair, b: Pair) -> Bool { a.left == b.left or a.right == b.right }

fn names(survey: Drawn, pair: Pair) -> Text {
  "left {survey.lefts[pair.left].name} and right {survey.rights[pair.right].name}"
}

fn clash(survey: Drawn, pair: Pair) -> Reason? {
  shots =
    survey.lefts[pair.left].shots.flat_map(a => survey.rights[pair.right].shots.map(b => (a, b)))
  clashing = shots.filter(((a, b)) => not survey.could_be_one(a, b))
  if clashing.first_where(((a, b)) => not drawn.sexes_fit(a, b)) is some((a, b)) {
    words = "different sex: {a.sex} (line {a.line}) but {b.sex} (line {b.line})"
    return Reason { kind: "sex", words }
  }

  in_order = clashing.map(((a, b)) => if a.tick <= b.tick { (a, b) } else { (b, a) })
  for (a, b) in in_order {
    if survey.gaps(a, b).any(gap => survey.ages_fit(a, b, gap)) { continue }
    words = "no birth date fits: {a.age} at {when(a)} but {b.age} at {when(b)}"
    return Reason { kind: "age", words: words.replace("unknown", "alive") }
  }

  (a, b) = try in_order.first()
  var words = "impossible travel: {survey.km[(a.camera, b.camera)]} km in {hours(b.tick - a.tick)} "
    + "from {cameras[a.camera]} at {when(a)} to {cameras[b.camera]} at {when(b)}"
  if survey.gaps(a, b).any(gap => survey.journey_fits(a, b, gap)) {
    words += " given the ages ({a.age} and {b.age})"
  }

  Reason { kind: "travel", words }
}

fn when(shot: Shot) -> Text { "{shot.time()} (line {shot.line})" }

fn hours(ticks: Int) -> Text {
  if ticks == 0 { "0s" } else { "{ticks * 6}h0m0s" }
}

fn every_pair(survey: Drawn) -> List<Pair> {
  model.pairs_where(survey.lefts.size, survey.rights.size, (_, _) => true)
}

fn possible(survey: Drawn) -> List<Pair> {
  every_pair(survey).filter(pair => not survey.confirmed.has(pair) and reason(survey, pair) is none)
}

// Each group's pairings, in the order of the groups' first left identities.
fn groups_of(survey: Drawn) -> List<List<Pair>> {
  var rest = possible(survey), all = List<List<Pair>>()
  while not rest.is_empty() {
    var group: List<Pair> = [rest[0]]
    for _ in rest {
      group = rest.filter(pair => group.any(own => touches(own, pair)))
    }

    rest.retain(pair => not group.has(pair))
    all.push(group)
  }

  all
}

// `uncounted` has the positions of the groups that were too tangled.
pub fn pairings(survey: Drawn, uncounted: [Int] = []) -> Text {
  var cells = Map<Pair, Text>()
  for at, group in groups_of(survey) {
    ways = model.every_way(group)
    for pair in group {
      counts = "{at + 1},{ways.count(way => way.has(pair))},{ways.size}"
      cells[pair] = "possible,{if uncounted.has(at) { ",," } else { counts }},"
    }
  }

  var out = "left,right,status,group,count_of_ways,out_of,reason\n"
  for pair in every_pair(survey) {
    if survey.confirmed.has(pair) { cells[pair] = "confirmed,,,," }
    if reason(survey, pair) is some(why) { cells[pair] = "excluded,,,,{why.words}" }
    out += "{survey.lefts[pair.left].name},{survey.rights[pair.right].name},{cells[pair]}\n"
  }

  out
}

// Standard error may be any of these, since any unmeasured route will do as the example.
pub fn warnings(survey: Drawn) -> List<Text> {
  var despite = ""
  for pair in survey.confirmed {
    why = clash(survey, pair) else continue
    despite += "flanks: warning: {names(survey, pair)} stay together as confirmed, "
      + "despite {why.words}\n"
  }

  var routes = Set<Text>()
  for a in survey.lefts.flat_map(record => record.shots) {
    for b in survey.rights.flat_map(record => record.shots) {
      if a.camera == b.camera or survey.km.has((a.camera, b.camera)) { continue }
      routes.add("{cameras[a.camera]} and {cameras[b.camera]}")
      routes.add("{cameras[b.camera]} and {cameras[a.camera]}")
    }
  }

  if routes.is_empty() { return [despite] }
  count = (routes.size / 2).with_noun("pair of cameras has", "pairs of cameras have")
  routes.map(route => {
    "{despite}flanks: warning: {count} no distance, so travel wasn't checked there, such as {route}\n"
  })
}

test "the drawn surveys reach every kind of verdict" {
  set_time_limit(120s)
  var text = ""
  for seed in 0..200 { text += pairings(drawn.draw(u32(seed))) }
  for kind in [
    "confirmed,", "possible,2,", "a confirmed pair", "sex", "alive", "travel", "the ages",
  ] {
    expect text.contains(kind)
  }
}
