import ./rules { usual }

const header = "identity,side,sex,age,time,camera\n"
const four = """
  L1,left,f,adult,2026-01-01 10:00,A
  L2,left,f,adult,2026-01-02 10:00,A
  R1,right,f,adult,2026-01-03 10:00,B
  R2,right,f,adult,2026-01-04 10:00,B
  """

// Each file is named for its kind. The warnings are left to the tests of the whole command.
pub fn read_survey(photos: Str, distances: Str?, confirmed: Str?, assumed: Assumptions) -> Survey {
  var draft = Draft.new()
  _ = draft.add_file(:photos, "photos", photos)
  if distances is some(text) { _ = draft.add_file(:distances, "distances", text) }
  if confirmed is some(text) { _ = draft.add_file(:confirmed, "confirmed", text) }
  draft.finish(assumed)
}

fn read(photos: Str, distances: Str = "", confirmed: Str = "") -> Survey {
  read_survey(header + photos, "from,to,km\n{distances}", "left,right\n{confirmed}", usual)
}

fn refusal(photos: Str, distances: Str = "", confirmed: Str = "") -> Text {
  _ = read(photos, distances, confirmed) catch e { return "{e.file} {e.line}: {e.message}" }
  "accepted"
}

test "a sheet is read as a spreadsheet saves it" {
  text = "\u{feff}Camera, Time ,notes,Age,Sex,Side,Identity\r\n"
    + "Ford,2026-01-01T10:00:30,\"wet, limping\",Sub-adult,F,L, Maya \r\n"
    + ",,,,,,\r\n"
    + "FORD,2026-01-02 10:00,,,,left,maya\r\n"
    + "Ford,2026-01-02 10:00,,unknown,unknown,right,maya\r\n"
  survey = read_survey(text, none, none, usual)
  expect survey.lefts.map(left => left.name) == ["Maya"] and survey.cameras == ["Ford"]
  expect survey.rights.size == 1 and survey.confirmed.pairs.is_empty()
  expect survey.lefts[0].photos.map(photo => (photo.line, photo.sex, photo.age))
    == [(2, :female, :subadult), (4, :unknown, :unknown)]
}

test "two names that look the same are one identity" {
  other = each("Old  Ram", "Old\u{a0}Ram", "Old Ram\u{200b}", "\u{feff}Old Ram")
  survey = read("Old Ram,left,f,,2026-01-01 10:00,A\n{other},left,f,,2026-01-02 10:00,A")
  expect survey.lefts.map(left => (left.name, left.photos.size)) == [("Old Ram", 2)]
}

test "two names that look different stay apart" {
  other = each("OldRam", "Old-Ram", "Öld Ram")
  survey = read("Old Ram,left,f,,2026-01-01 10:00,A\n{other},left,f,,2026-01-02 10:00,A")
  expect survey.lefts.size == 2
}

test "a name that can't be seen is refused, as a blank one is" {
  expect refusal("\u{200b},left,f,adult,2026-01-01 10:00,A").starts_with(`photos 2: "identity"`)
}

test "a pasted name is still refused if it has a control character, or nothing visible" {
  name = each(
    "\u{200e}",
    "\u{202a}\t\u{202c}",
    "T\n1",
    "T\r1",
    "T\u{b}1",
    "T\u{85}1",
    "T\u{2028}1",
    "T1\n\u{200e}",
    "T\u{7f}\t1",
  )
  expect refusal("\"{name}\",left,,,2026-01-01 10:00,A").starts_with(`photos 2: "identity" should`)
  expect refusal("L1,left,,,2026-01-01 10:00,\"{name}\"").starts_with(`photos 2: "camera" should`)
}

test "other columns may share a name, and a row of commas may have any length" {
  row = "L1,left,f,adult,2026-01-01 10:00,A"
  text = "identity,side,sex,age,time,camera,notes,Notes\n,,\n{row},a,b\n,,,,,,,,,,\n"
  expect read_survey(text, none, none, usual).lefts[0].photos.map(photo => photo.line) == [3]
}

test "a row of commas above the header is ignored too" {
  text = ",,,,,\n{header}L1,left,f,adult,2026-01-01 10:00,A\n"
  expect read_survey(text, none, none, usual).lefts[0].photos.map(photo => photo.line) == [3]
}

test "a column that's needed can't be given twice, and a row has a cell for each column" {
  expect read_survey("identity,side,sex,age,time,camera,SEX\n", none, none, usual) fails BadInput {
    file: "photos",
    line: 1,
    message: "two columns have the same name",
  }

  expect refusal(each("L1,left,f,adult,2026-01-01 10:00", "L1,left,f,adult,2026-01-01 10:00,A,B"))
    == "photos 2: a row has a different number of cells than the header"
}

test "a cell that can't be read is named, with its line" {
  expect refusal("L1,both,f,adult,2026-01-01 10:00,A")
    == `photos 2: "side" should be left or right, but it's "both"`
  expect refusal(
    each(
      ",left,f,adult,2026-01-01 10:00,A",
      "L\u{1b}1,left,f,adult,2026-01-01 10:00,A",
      "L1,left,x,adult,2026-01-01 10:00,A",
      "L1,left,f,old,2026-01-01 10:00,A",
      "L1,left,f,adult,2026-02-30 10:00,A",
      "L1,left,f,adult,2026-01-01,A",
      "L1,left,f,adult,2026-01-01T10:00:00+05:30,A",
      "L1,left,f,adult,2026-01-01 10:00,",
      "L1,left,f,adult",
    )
  ).starts_with("photos 2: ")
  expect read_survey(each("", "identity,side,sex,age,time\n"), none, none, usual) fails BadInput {
    line: 1,
    ..,
  }
}

test "a distance holds both ways, and is rounded down to the metre" {
  expect read(four, "B,A,2.7509\nA,B,2.75\nA,A,0").distances.between(0, 1) == 2.75
  expect refusal(four, "A,B,2\nB,A,3")
    == "distances 3: this contradicts the distance that's already known from B to A"
  expect refusal(four, "A,A,1").starts_with("distances 2: ")
  km = each("", ".", "-1", "1e3", "2.500x", "99999999999999999999")
  expect refusal(four, "A,B,{km}").starts_with(`distances 2: "km"`)
}

test "a confirmed pair may be repeated, but a flank can't have two partners" {
  expect read(four, confirmed: "L2,R1\nl2,r1").confirmed.pairs == [Pair { left: 1, right: 0 }]
  expect refusal(four, confirmed: "L1,R1\n" + each("L1,R2", "L2,R1"))
    == "confirmed 3: left L1 and right R1 are already confirmed, and a flank has one partner"
  expect refusal(four, confirmed: "R1,L1") == "confirmed 2: there's no photograph of left R1"
  expect refusal(four, confirmed: "L1,L2") == "confirmed 2: there's no photograph of right L2"
}

test "confirmed pairs can't have a second status, even if it agrees" {
  file = "status,left,right, STATUS\n" + each("", "confirmed,L1,R1,confirmed", "confirmed,L1,R1,no")
  expect read_survey(header + four, none, file, usual) fails BadInput {
    file: "confirmed",
    line: 1,
    message: `two columns have the same name, "status"`,
  }
}

test "the photographs and distances may have any statuses, in any number of columns" {
  photos = "{header.trim()},status,status\nL1,left,,,2026-01-01 10:00,A,rejected,\n"
  survey = read_survey(photos, "from,to,km,status,status\nA,B,2,rejected,\n", none, usual)
  expect survey.lefts.size == 1 and survey.distances.between(0, 1) == 2
}

test "an identity that contradicts itself is refused" {
  first = "L1,left,f,adult,2026-01-01 10:00,A\n"
  start = "photos 3: left L1 can't be one tiger: "
  expect refusal(first + "L1,left,m,adult,2026-01-02 10:00,A")
    == start + "different sex: female (line 2) but male (line 3)"
  expect refusal(first + "L1,left,f,cub,2026-01-02 10:00,A")
    == start
      + "no birth date fits: adult at 2026-01-01 10:00:00 (line 2) "
      + "but cub at 2026-01-02 10:00:00 (line 3)"
  expect refusal(first + "L1,left,f,adult,2026-01-01 09:40,B", "A,B,12.5")
    == start
      + "impossible travel: 12.5 km in 20m0s from B at 2026-01-01 09:40:00 (line 3) "
      + "to A at 2026-01-01 10:00:00 (line 2)"
}

test "a right identity that contradicts itself is refused too" {
  expect refusal(four + "\nr1,right,m,adult,2026-01-05 10:00,B")
    == "photos 6: right R1 can't be one tiger: different sex: female (line 4) but male (line 6)"
}

test "damaged input is read or refused, and never panics" (position: u16, byte: u8) {
  var bytes = copy four.bytes
  bytes[Int(position) % bytes.size] = byte
  _ = refusal(bytes.utf8_lossy(), "A,B,2", "L1,R1")
}
