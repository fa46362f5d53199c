// Builds a survey from the rows of the staff's files, and refuses what can't be right.
import ./cells
import ./joining { Joining, Pair }
import ./naming
import ./rules { Assumptions, Camera, Distances, Photo }
import ./sheet { BadInput, Row, Sheet }
import ./survey { Identity, Side, SiteStatus, Survey }
import ./wording

// Files are added in this order, since the later ones refer to the photographs' names.
pub table FileKind | needed: List<Text>                                   | optional: List<Text> {
  photos           | ["identity", "side", "sex", "age", "time", "camera"] | []
  distances        | ["from", "to", "km"]                                 | []
  confirmed        | ["left", "right"]                                    | ["status"]
  sites            | ["camera", "status"]                                 | []
}

// A survey whose files are still being read.
pub type Draft {
  lefts: Named<Identity> = Named {},
  rights: Named<Identity> = Named {},
  cameras: Named<Text> = Named {},
  distances: Distances = Distances.new(),
  confirmed: Joining = Joining.new(),
  sites: Map<Camera, SiteStatus> = Map(),
  photos_file: Text = "",
  first_mistake: BadInput? = none,
}

pub fn Draft.new() -> Draft { Draft {} }

// Returns the file's warnings. A mistake waits for `finish`, so that every file's warnings come
// before it, since a row that one of them hides may be its cause.
pub fn Draft.add_file(edit self, kind: FileKind, file: Str, text: Str) -> List<Text> {
  if kind == :photos { @photos_file = file }
  var rows = Sheet.new(file, text)
  if @first_mistake is none {
    rows.for_each_row(kind.needed, kind.optional, row => @add_row(kind, row)) catch mistake {
      @first_mistake = mistake
    }
  }

  rows.finish()
}

pub fn Draft.finish(take self, assumed: Assumptions) -> Survey {
  if @first_mistake is some(mistake) { fail mistake }
  survey = Survey {
    lefts: @lefts.items,
    rights: @rights.items,
    cameras: @cameras.items,
    distances: @distances,
    confirmed: @confirmed,
    assumed,
    sites: @sites,
  }

  for identity in survey.lefts { check_consistent(survey, :left, identity, @photos_file) }
  for identity in survey.rights { check_consistent(survey, :right, identity, @photos_file) }

  survey
}

// An identity that breaks a rule by itself shows that a record or an assumption is wrong, and
// either could rule out true pairings.
fn check_consistent(survey: Survey, side: Side, identity: Identity, file: Str) {
  clash = survey.clash(identity, identity) else return
  fail BadInput {
    file,
    line: max(clash.first.line, clash.second.line),
    message: "{side} {identity.name} can't be one tiger: {wording.clash(survey, clash)}",
  }
}

// Things that people name, numbered in order of first mention.
type Named<T> { numbers: Map<Text, Size> = Map(), items: List<T> = [] }

fn Named.find(self, name: Str) -> Size? { @numbers.get(naming.key(name)) }

fn Named.find_or_add(edit self, name: Str, take item: T) -> Size {
  if @find(name) is some(number) { return number }
  @numbers[naming.key(name)] = @items.size
  @items.push(item)
  @items.size - 1
}

fn Draft.add_row(edit self, kind: FileKind, row: Row) {
  match kind {
    :photos => @add_photo(row)
    :distances => @add_distance(row)
    :confirmed => @add_confirmed(row)
    :sites => @add_site(row)
  }
}

fn Draft.camera(edit self, name: Str) -> Size { @cameras.find_or_add(name, name) }

fn Draft.add_photo(edit self, row: Row) {
  name = row.name("identity")
  if naming.is_placeholder(name) {
    fail row.problem(
      "the identity \"{name}\" is a placeholder, so identify the photograph or leave it out"
    )
  }

  side = row.parse("side", "left or right", cells.parse_side)
  photo = Photo {
    line: row.line,
    sex: row.parse("sex", "female, male or unknown", cells.parse_sex),
    age: row.parse("age", "cub, subadult, adult or unknown", cells.parse_age),
    time: row.parse("time", "a time such as 2026-01-31 21:05", cells.parse_time),
    camera: @camera(row.name("camera")),
  }

  edit identities = if side == :left { @lefts } else { @rights }
  number = identities.find_or_add(name, Identity { name, photos: [] })
  identities.items[number].photos.push(photo)
}

fn Draft.add_distance(edit self, row: Row) {
  (from, to) = (row.name("from"), row.name("to"))
  km = row.parse("km", "a distance such as 2.75", cells.parse_km)
  (a, b) = (@camera(from), @camera(to))
  if not @distances.add(a, b, km) {
    fail row.problem("this contradicts the distance that's already known from {from} to {to}")
  }
}

fn Draft.add_confirmed(edit self, row: Row) {
  if row.cell("status") is some(status) and not status.equals_no_case_ascii("confirmed") {
    fail row.problem("\"status\" should be confirmed, but it's \"{status}\"")
  }

  (left, right) = (row.name("left"), row.name("right"))
  pair = Pair {
    left: @lefts.find(left) else fail row.problem("there's no photograph of left {left}"),
    right: @rights.find(right) else fail row.problem("there's no photograph of right {right}"),
  }

  if @confirmed.pairs.has(pair) { return }

  @confirmed.join(pair) catch e {
    (own_left, own_right) = (@lefts.items[e.pair.left].name, @rights.items[e.pair.right].name)
    fail row.problem(
      "left {own_left} and right {own_right} are already confirmed, and a flank has one partner"
    )
  }
}

fn Draft.add_site(edit self, row: Row) {
  name = row.name("camera")
  status = row.parse("status", "fixed or barred", cell => SiteStatus.from_name(cell.lower_ascii()))
  camera = @camera(name)
  if @sites.get_or_insert(camera, status) != status {
    fail row.problem("{@cameras.items[camera]} can't be both fixed and barred")
  }
}
