// What the staff should read for a drawn survey, worked out from a list of every way.
import ./drawn { Drawn, Shot, cameras }
import ./joining { Pair }
import ./model
import ./survey { Side }

// Why a pairing is excluded. `kind` is how the report counts it.
data Reason { kind: Text, words: Text }

fn reason(survey: Drawn, pair: Pair) -> Reason? {
  if survey.confirmed.has(pair) { return none }
  if survey.confirmed.first_where(own => touches(own, pair)) is some(own) {
    return Reason { kind: "a confirmed pair", words: "{names(survey, own)} are a confirmed pair" }
  }

  clash(survey, pair)
}

fn touches(a: Pair, b: Pair) -> Bool { a.left == b.left or a.right == b.right }

fn names(survey: Drawn, pair: Pair) -> Text {
  "left {survey.lefts[pair.left].name} and right {survey.rights[pair.right].name}"
}

fn clash(survey: Drawn, pair: Pair) -> Reason? {
  shots =
    survey.lefts[pair.left].shots.flat_map(a => survey.rights[pair.right].shots.map(b => (a, b)))
  clashing = shots.filter(((a, b)) => not survey.could_be_one(a, b))
  if clashing.first_where(((a, b)) => not drawn.sexes_fit(a, b)) is some((a, b)) {
    words = "different sex: {a.sex} (line {a.line}) but {b.sex} (line {b.line})"
    return Reason { kind: "sex", words }
  }

  in_order = clashing.map(((a, b)) => if a.tick <= b.tick { (a, b) } else { (b, a) })
  for (a, b) in in_order {
    if survey.gaps(a, b).any(gap => survey.ages_fit(a, b, gap)) { continue }
    words = "no birth date fits: {a.age} at {when(a)} but {b.age} at {when(b)}"
    return Reason { kind: "age", words: words.replace("unknown", "alive") }
  }

  (a, b) = try in_order.first()
  var words = "impossible travel: {survey.km[(a.camera, b.camera)]} km in {hours(b.tick - a.tick)} "
    + "from {cameras[a.camera]} at {when(a)} to {cameras[b.camera]} at {when(b)}"
  if survey.gaps(a, b).any(gap => survey.journey_fits(a, b, gap)) {
    words += " given the ages ({a.age} and {b.age})"
  }

  Reason { kind: "travel", words }
}

fn when(shot: Shot) -> Text { "{shot.time()} (line {shot.line})" }

fn hours(ticks: Int) -> Text {
  if ticks == 0 { "0s" } else { "{ticks * 6}h0m0s" }
}

fn every_pair(survey: Drawn) -> List<Pair> {
  model.pairs_where(survey.lefts.size, survey.rights.size, (_, _) => true)
}

fn possible(survey: Drawn) -> List<Pair> {
  every_pair(survey).filter(pair => not survey.confirmed.has(pair) and reason(survey, pair) is none)
}

// Each group's pairings, in the order of the groups' first left identities.
fn groups_of(survey: Drawn) -> List<List<Pair>> {
  var rest = possible(survey), all = List<List<Pair>>()
  while not rest.is_empty() {
    var group: List<Pair> = [rest[0]]
    for _ in rest {
      group = rest.filter(pair => group.any(own => touches(own, pair)))
    }

    rest.retain(pair => not group.has(pair))
    all.push(group)
  }

  all
}

// `uncounted` has the positions of the groups that were too tangled.
pub fn pairings(survey: Drawn, uncounted: [Int] = []) -> Text {
  var cells = Map<Pair, Text>()
  for at, group in groups_of(survey) {
    ways = model.every_way(group)
    for pair in group {
      counts = "{at + 1},{ways.count(way => way.has(pair))},{ways.size}"
      cells[pair] = "possible,{if uncounted.has(at) { ",," } else { counts }},"
    }
  }

  var out = "left,right,status,group,count_of_ways,out_of,reason\n"
  for pair in every_pair(survey) {
    if survey.confirmed.has(pair) { cells[pair] = "confirmed,,,," }
    if reason(survey, pair) is some(why) { cells[pair] = "excluded,,,,{why.words}" }
    out += "{survey.lefts[pair.left].name},{survey.rights[pair.right].name},{cells[pair]}\n"
  }

  out
}

// A row goes on until it has had an even number of quotes.
pub fn long_rows(file: Str, text: Str) -> Text {
  var out = "", first = 1, quotes = 0
  for at, line in text.lines() {
    quotes += line.count("\"")
    if quotes % 2 == 1 { continue }
    last = at + 1
    if last > first {
      out += "flanks: warning: {file}: lines {first} to {last} were read as one row\n"
    }

    first = last + 1
  }

  out
}

// Standard error may be any of these, since any unmeasured route will do as the example.
pub fn warnings(survey: Drawn) -> List<Text> {
  var certain = long_rows("photos.csv", survey.photos_csv)
  for pair in survey.confirmed {
    why = clash(survey, pair) else continue
    certain += "flanks: warning: {names(survey, pair)} stay together as confirmed, "
      + "despite {why.words}\n"
  }

  var routes = Set<Text>()
  for a in survey.lefts.flat_map(record => record.shots) {
    for b in survey.rights.flat_map(record => record.shots) {
      if a.camera == b.camera or survey.km.has((a.camera, b.camera)) { continue }
      routes.add("{cameras[a.camera]} and {cameras[b.camera]}")
      routes.add("{cameras[b.camera]} and {cameras[a.camera]}")
    }
  }

  if routes.is_empty() { return [certain] }
  count = (routes.size / 2).with_noun("pair of cameras has", "pairs of cameras have")
  routes.map(route => {
    "{certain}flanks: warning: {count} no distance, so travel wasn't checked there, such as {route}\n"
  })
}

// The report's words, without its layout.
pub fn words(text: Str) -> Text { text.words().list().join(" ") }

// `shown` is the real report. It may give any way with the fewest animals as its example.
pub fn report(survey: Drawn, shown: Str, uncounted: [Int] = []) -> Text {
  ways = model.every_way(possible(survey))
  most = survey.lefts.size + survey.rights.size - survey.confirmed.size
  groups = groups_of(survey)
  var out = "Animals seen: {span(ways, most)} {example(survey, ways, most, words(shown))} "
  if uncounted.is_empty() {
    out += "Count of ways: {ways.size.with_commas()} {tally(ways, most)} {caution} "
    out += "Best two-sided photograph: {advice(survey, ways, most)} "
  } else {
    out += "Count of ways: not known A group below was too tangled to count. "
    out += "The bounds are still exact. "
    if uncounted.size < groups.size { out += "{caution} " }
    out += "Best two-sided photograph: not known until every group is counted "
  }

  out += evidence(survey)
  for at, group in groups {
    out += " Group {at + 1}: {group_section(survey, group, uncounted.has(at))}"
  }

  words("{out} {ungrouped_section(survey)}")
}

const caution = "These are counts of the ways that the records can be joined. The ways aren't "
  + "equally likely, so this is not a probability or a population estimate."

data Flank { side: Side, number: Int }

fn Flank.is_in(self, pair: Pair) -> Bool {
  @number == if @side == :left { pair.left } else { pair.right }
}

fn Flank.name(self, survey: Drawn) -> Text { survey.records(@side)[@number].name }

fn Flank.label(self, survey: Drawn) -> Text { "{@side} {@name(survey)}" }

fn flanks(survey: Drawn) -> List<Flank> {
  Side.all.flat_map(side => List.filled_by(survey.records(side).size, number => Flank {
    side,
    number,
  }))
}

fn members(survey: Drawn, pairs: [Pair]) -> List<Flank> {
  flanks(survey).filter(flank => pairs.any(pair => flank.is_in(pair)))
}

fn joins(survey: Drawn, pairs: [Pair]) -> List<Text> {
  pairs.map(pair => "{survey.lefts[pair.left].name}+{survey.rights[pair.right].name}")
}

// `unjoined` is the number of animals in a way with no pairs.
fn span(ways: [List<Pair>], unjoined: Int) -> Text {
  animals = Set.of(ways.map(way => unjoined - way.size)).keys().sorted()
  if animals.size == 1 {
    "exactly {animals[0]}"
  } else {
    "{animals[0]} to {animals[animals.size - 1]}"
  }
}

fn tally(ways: [List<Pair>], unjoined: Int) -> Text {
  var out = "animals count of ways"
  for size, count in reverse model.by_joins(ways) { out += " {unjoined - size} {count}" }
  out
}

fn example(survey: Drawn, ways: [List<Pair>], most: Int, shown: Str) -> Text {
  size = model.by_joins(ways).size - 1
  if size == 0 { return "" }
  listed = (shown.cut_text("joined too: ").1 else "").cut('.').0
  expect ways.any(way => {
    way.size == size
      and "{joins(survey, way).sorted()}" == "{listed.split_text(", ").list().sorted()}"
  })

  "{most} if nothing is joined beyond the confirmed pairs, and {most - size} if, for example, "
    + "these are joined too: {listed}."
}

// The ways that are left by each thing that a photograph of this flank could show.
fn findings(survey: Drawn, ways: [List<Pair>], flank: Flank) -> List<(Text, List<List<Pair>>)> {
  var all = possible(survey).filter(pair => flank.is_in(pair)).map(pair => {
    other = members(survey, [pair]).filter(each => each != flank)[0]
    (other.label(survey), ways.filter(way => way.has(pair)))
  })

  all.push(("not on record", ways.filter(way => not way.any(pair => flank.is_in(pair)))))
  all
}

fn advice(survey: Drawn, ways: [List<Pair>], most: Int) -> Text {
  ranked = groups_of(survey)
    .flat_map(group => members(survey, group))
    .map(flank => (flank, findings(survey, ways, flank).map(each => each.1.size).max() else 0))
    .sorted_by(each => each.1)
  (best, worst) = ranked.first() else return "none is needed"

  seen_at = Set.of(survey.records(best.side)[best.number].shots.map(shot => cameras[shot.camera]))
  var out = "the tiger known as {best.label(survey)} Seen at {seen_at.keys().join(", ")}. "
    + "Whatever its other flank is, the count of ways falls to {worst} or fewer."
  out += match ranked.count(each => each.1 == worst) - 1 {
    0 => ""
    1 => " 1 other photograph is just as good."
    ties => " {ties} others are just as good."
  }

  out += " if its other flank is animals ways left"
  for (other, left) in findings(survey, ways, best) {
    out += " {other} {span(left, most)} {left.size}"
  }

  out += " next best most ways left"
  for (flank, left) in ranked.first_items(5)[1..] { out += " {flank.label(survey)} {left}" }
  out
}

fn evidence(survey: Drawn) -> Text {
  reasons = every_pair(survey).filter_map(pair => reason(survey, pair))
  kinds = ["sex", "age", "travel", "a confirmed pair"].map(
    kind => "{reasons.count(why => why.kind == kind)} by {kind}"
  )
  "Pairings of {survey.lefts.size} left and {survey.rights.size} right identities "
    + "{survey.confirmed.size} confirmed, {possible(survey).size} possible, {reasons.size} excluded. "
    + "Excluded: {kinds.join(", ")}. Run with --pairings for the reason behind each exclusion. "
    + "Assumed: travel at up to {survey.speed} km/h, clocks within {hours(survey.slack_ticks)}, "
    + "subadult from {survey.subadult_from} days, adult from {survey.adult_from} days."
}

fn group_section(survey: Drawn, group: [Pair], is_uncounted: Bool) -> Text {
  (ways, all) = (model.every_way(group), members(survey, group))
  sides = Side.all
    .map(side => {
      "{side}: {all.filter(flank => flank.side == side).map(flank => flank.name(survey)).join(", ")}"
    })
    .join(" ")

  if is_uncounted {
    return "{span(ways, all.size)} animals, not counted {sides} "
      + "Confirm more pairs, fill in sexes and distances, or raise --effort."
  }

  "{span(ways, all.size)} animals, {ways.size.with_commas()} ways {sides} {tally(ways, all.size)}"
}

fn ungrouped_section(survey: Drawn) -> Text {
  placed = members(survey, possible(survey) + survey.confirmed)
  alone = flanks(survey).filter(flank => not placed.has(flank)).map(flank => flank.label(survey))
  count = survey.confirmed.size + alone.size
  var out = "In no group: {count} {if count == 1 { "animal" } else { "animals" }}"
  if survey.confirmed.size > 0 {
    out += " confirmed: {joins(survey, survey.confirmed).join(", ")}"
  }

  if alone.size > 0 { out += " no possible partner: {alone.join(", ")}" }
  out
}

pub const plan_caution =
  "This supposes that each settled flank is photographed from both sides, and it\n"
    + "leaves out new tigers. It is not a forecast or a population estimate.\n"

// The plan's words, without its layout.
pub fn plan(survey: Drawn, count: Int, first_day: Int = 0) -> Text {
  ways = model.every_way(possible(survey))
  most = survey.lefts.size + survey.rights.size - survey.confirmed.size
  (gap, pairings_left) = doubt_after(survey, [])
  var out = "Animals seen: {span(ways, most)} Gap: {gap}. Possible pairings: {pairings_left}. "
  var done = List<Flank>(), number = 0
  for camera, status in survey.sites {
    if status == :barred or not cameras_in_file(survey).has(camera) { continue }
    number += 1
    out += "{number}. {cameras[camera]} (fixed) {take_step(survey, camera, first_day, edit done)} "
  }

  for _ in 0..count {
    number += 1
    useful = cameras_in_file(survey).filter(
      camera => not survey.sites.has(camera)
        and settled_by(survey, camera, first_day, done).size > 0
    )
    best = useful.min_by(
      camera => doubt_after(survey, done + settled_by(survey, camera, first_day, done))
    )
    camera = best else return words("{out} No other camera would help. {plan_caution}")
    out += "{number}. {cameras[camera]} {take_step(survey, camera, first_day, edit done)} "
  }

  words(out + plan_caution)
}

fn take_step(survey: Drawn, camera: Int, first_day: Int, edit done: List<Flank>) -> Text {
  labels = settled_by(survey, camera, first_day, done).map(flank => flank.label(survey))
  done.append(settled_by(survey, camera, first_day, done))
  (gap, pairings_left) = doubt_after(survey, done)
  listed = if labels.size > 0 { labels.join(", ") } else { "nothing" }
  "Settles {listed}. Gap: at most {gap}. Possible pairings: at most {pairings_left}."
}

pub fn skipped_sites(survey: Drawn) -> Int {
  survey.sites.count((camera, _) => not cameras_in_file(survey).has(camera))
}

fn cameras_in_file(survey: Drawn) -> List<Int> {
  shots = (survey.lefts + survey.rights + survey.left_out).flat_map(record => record.shots)
  Set.of(shots.sorted_by(shot => shot.line).map(shot => shot.camera)).keys()
}

fn settled_by(survey: Drawn, camera: Int, first_day: Int, done: [Flank]) -> List<Flank> {
  rest = possible(survey).filter(pair => not done.any(flank => flank.is_in(pair)))
  members(survey, rest).filter(flank => {
    survey.records(flank.side)[flank.number].shots
      .any(shot => shot.camera == camera and shot.day() >= first_day)
  })
}

// Tries every result that these flanks' photographs could have. Returns the widest gap that any
// leaves, and the most pairings.
fn doubt_after(survey: Drawn, done: [Flank]) -> (Int, Int) {
  results = model.every_way(possible(survey))
    .group_by(way => way.filter(pair => done.any(flank => flank.is_in(pair))))
  var gap = 0, pairings_left = 0
  for shown, ways in results {
    joins = ways.map(way => way.size).sorted()
    gap = max(gap, joins[joins.size - 1] - joins[0])
    pairings_left = max(pairings_left, Set.of(ways.flat_map(way => way)).size - shown.size)
  }

  (gap, pairings_left)
}

test "the drawn surveys reach every kind of verdict" {
  set_time_limit(120s)
  var text = ""
  for seed in 0..200 { text += pairings(drawn.draw(u32(seed))) }
  for kind in [
    "confirmed,", "possible,2,", "a confirmed pair", "sex", "alive", "travel", "the ages",
  ] {
    expect text.contains(kind)
  }
}
