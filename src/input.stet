// Reads the staff's CSV files into a survey, and refuses what can't be right.
import csv
import unicode
import ./joining { Joining, Pair }
import ./naming
import ./rules { AgeClass, Assumptions, Camera, Distances, Kilometres, Photo, Sex }
import ./survey { Identity, Side, Status, Survey }
import ./wording
import ./cells

pub table Sheet | columns: List<Text>                                  | optional: List<Text> {
  photos        | ["identity", "side", "sex", "age", "time", "camera"] | []
  distances     | ["from", "to", "km"]                                 | []
  confirmed     | ["left", "right"]                                    | ["status"]
  sites         | ["camera", "status"]                                 | []
}

pub data BadInput { sheet: Sheet, line: Size, message: Text }

pub fn read_survey(
  photos: Str,
  distances: Str?,
  confirmed: Str?,
  assumed: Assumptions,
  sites: Str? = none,
) -> Survey {
  var draft = Draft {}
  for_each_row(:photos, photos, row => draft.add_photo(row))
  if distances is some(text) {
    for_each_row(:distances, text, row => draft.add_distance(row))
  }

  if confirmed is some(text) {
    for_each_row(:confirmed, text, row => draft.add_confirmed(row))
  }

  if sites is some(text) { for_each_row(:sites, text, row => draft.add_site(row)) }

  survey = Survey {
    lefts: draft.lefts.items,
    rights: draft.rights.items,
    cameras: draft.cameras.items,
    distances: draft.distances,
    confirmed: draft.confirmed,
    assumed,
    sites: draft.sites,
  }

  for identity in survey.lefts { check_consistent(survey, :left, identity) }
  for identity in survey.rights { check_consistent(survey, :right, identity) }

  survey
}

// An identity that breaks a rule by itself shows that a record or an assumption is wrong, and
// either could rule out true pairings.
fn check_consistent(survey: Survey, side: Side, identity: Identity) {
  clash = survey.clash(identity, identity) else return
  fail BadInput {
    sheet: :photos,
    line: max(clash.first.line, clash.second.line),
    message: "{side} {identity.name} can't be one tiger: {wording.clash(survey, clash)}",
  }
}

// Things that people name, numbered in order of first mention.
type Named<T> { numbers: Map<Text, Size> = Map(), items: List<T> = [] }

fn Named.find(self, name: Str) -> Size? { @numbers.get(naming.key(name)) }

fn Named.find_or_add(edit self, name: Str, take item: T) -> Size {
  if @find(name) is some(number) { return number }
  @numbers[naming.key(name)] = @items.size
  @items.push(item)
  @items.size - 1
}

type Draft {
  lefts: Named<Identity> = Named {},
  rights: Named<Identity> = Named {},
  cameras: Named<Text> = Named {},
  distances: Distances = Distances.new(),
  confirmed: Joining = Joining.new(),
  sites: Map<Camera, Status> = Map(),
}

fn Draft.camera(edit self, name: Str) -> Size { @cameras.find_or_add(name, name) }

fn Draft.add_photo(edit self, row: Row) {
  name = row.name("identity")
  if naming.is_placeholder(name) {
    fail row.problem(
      "the identity \"{name}\" is a placeholder, so identify the photograph or leave it out"
    )
  }

  side = row.parse("side", "left or right", cells.parse_side)
  photo = Photo {
    line: row.line,
    sex: row.parse("sex", "female, male or unknown", cells.parse_sex),
    age: row.parse("age", "cub, subadult, adult or unknown", cells.parse_age),
    time: row.parse("time", "a time such as 2026-01-31 21:05", cells.parse_time),
    camera: @camera(row.name("camera")),
  }

  edit identities = if side == :left { @lefts } else { @rights }
  number = identities.find_or_add(name, Identity { name, photos: [] })
  identities.items[number].photos.push(photo)
}

fn Draft.add_distance(edit self, row: Row) {
  (from, to) = (row.name("from"), row.name("to"))
  km = row.parse("km", "a distance such as 2.75", cells.parse_km)
  (a, b) = (@camera(from), @camera(to))
  if not @distances.add(a, b, km) {
    fail row.problem("this contradicts the distance that's already known from {from} to {to}")
  }
}

fn Draft.add_confirmed(edit self, row: Row) {
  if row.cell("status") is some(status) and not status.equals_no_case_ascii("confirmed") {
    fail row.problem("\"status\" should be confirmed, but it's \"{status}\"")
  }

  (left, right) = (row.name("left"), row.name("right"))
  pair = Pair {
    left: @lefts.find(left) else fail row.problem("there's no photograph of left {left}"),
    right: @rights.find(right) else fail row.problem("there's no photograph of right {right}"),
  }

  if @confirmed.pairs.has(pair) { return }

  @confirmed.join(pair) catch e {
    (own_left, own_right) = (@lefts.items[e.pair.left].name, @rights.items[e.pair.right].name)
    fail row.problem(
      "left {own_left} and right {own_right} are already confirmed, and a flank has one partner"
    )
  }
}

fn Draft.add_site(edit self, row: Row) {
  name = row.name("camera")
  status = row.parse("status", "fixed or barred", cell => Status.from_name(cell.lower_ascii()))
  camera = @camera(name)
  if @sites.get_or_insert(camera, status) != status {
    fail row.problem("{@cameras.items[camera]} can't be both fixed and barred")
  }
}

// A row's trimmed cells, for each of its sheet's columns that the file has.
type Row { sheet: Sheet, line: Size, columns: [Text], cells: List<Text> }

fn Row.cell(self, column: Str) -> Str? { @cells[try @columns.find(column)] }

fn Row.problem(self, take message: Text) -> BadInput {
  BadInput { sheet: @sheet, line: @line, message }
}

fn Row.parse<T>(self, column: Str, expected: Str, parser: fn(Str) -> T?) -> T {
  cell = @cell(column) else panic("the sheet has this column")
  parser(cell) else fail @problem("\"{column}\" should be {expected}, but it's \"{cell}\"")
}

fn Row.name(self, column: Str) -> Text { @parse(column, "a printable name", naming.parse) }

fn for_each_row(sheet: Sheet, text: Str, handle: fn(Row) fails BadInput) {
  {
    // A named reader would refuse other columns that share a name, and short rows of commas.
    var reader = csv.reader(text, ',')
    names = if next_row(edit reader) { reader.row.map(name => naming.key(name)) } else { [] }
    columns = sheet.columns + sheet.optional.filter(column => names.has(column))
    positions = columns.map(column => {
      if names.count(name => name == column) > 1 {
        which = if sheet.optional.has(column) { ", \"{column}\"" } else { "" }
        fail BadInput { sheet, line: reader.line, message: "two columns have the same name{which}" }
      }

      names.find(column) else fail BadInput {
        sheet,
        line: reader.line,
        message: "there's no column called \"{column}\"",
      }
    })

    while next_row(edit reader) {
      if reader.row.size != names.size {
        message = "a row has a different number of cells than the header"
        fail BadInput { sheet, line: reader.line, message }
      }

      cells: List<Text> = positions.map(at => copy unicode.trim(reader.row[at]))
      handle(Row { sheet, line: reader.line, columns, cells })
    }
  } catch csv.ParseError(e) {
    fail BadInput { sheet, line: e.line, message: "{e.kind.message()}" }
  }
}

// Skips rows that have nothing but commas, which spreadsheets often save. Returns false at the end.
fn next_row(edit reader: csv.Reader) -> Bool {
  while reader.next() {
    if not reader.row.all(cell => cell.is_blank()) { return true }
  }

  false
}
