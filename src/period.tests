import ./input
import ./rules

fn period_of(text: Str) -> Period { Period.read(text) else panic("it's a period") }

test "a period is two dates that exist, in order" {
  text = each("2026-02-01..2026-02-28", "2028-02-29..2028-02-29", "0000-01-01..9999-12-31")
  expect period_of(text).text() == text
}

test "any other form is refused" {
  text = each(
    "",
    "..",
    "2026-02-01",
    "2026-02-01..",
    "..2026-02-28",
    "2026-02-01.2026-02-28",
    "2026-02-01...2026-02-28",
    "2026-02-01 .. 2026-02-28",
    "2026-02-01..2026-02-14..2026-02-28",
    "2026-2-1..2026-2-28",
    "2026-02-01T00:00..2026-02-28T00:00",
    "2026-02-29..2026-03-31",
    "2026-02-01..2026-02-30",
    "2026-02-02..2026-02-01",
    "2027-01-01..2026-12-31",
  )
  expect Period.read(text) is none
}

test "both days are included whole, and nothing else is" {
  day = each("0000-01-01", "1969-12-31", "2026-02-10", "9999-12-31")
  period = period_of("{day}..{day}")
  midnight = period.first.start_of_day()
  expect period.has(midnight) and period.has(midnight + 24h - 1us)
  expect not period.has(midnight - 1us) and not period.has(midnight + 24h)
}

const running_file = """
  identity,side,sex,age,time,camera
  Gone,left,,,2026-01-05 10:00,Gate
  Gone,right,,,2026-01-05 10:00,Gate
  Before,right,,,2026-01-06 10:00,Ford
  Back,left,,,2026-01-07 10:00,Ford
  Around,left,,,2026-01-08 10:00,Ford
  During,left,,,2026-02-09 10:00,Ford
  During,right,,,2026-02-10 10:00,Ford
  Back,left,,,2026-02-11 10:00,Ford
  Around,left,,,2026-03-12 10:00,Ford
  """

fn february(confirmed_rows: Str) -> Survey {
  assumed = rules.Assumptions { ..rules.usual, clock_slack: 1m }
  whole = input.read_survey(running_file, none, "left,right\n{confirmed_rows}", assumed)
  period_of("2026-02-01..2026-02-28").census(whole)
}

fn names(identities: [Identity]) -> Text { identities.map(identity => identity.name).join(" ") }

test "a census keeps what was seen, in the file's order and with all its photographs" {
  census = february("")
  expect names(census.lefts) == "Back During" and names(census.rights) == "During"
  expect census.lefts[0].photos.map(photo => photo.line) == [5, 9]
  expect names(census.left_out) == "Gone Around Gone Before"
  expect census.cameras[0] == "Gate" and census.has_photo_from(0)
}

test "a confirmed pair is kept if either flank was seen, and left out if neither was" {
  census = february("Gone,Gone\nDuring,Before\nAround,During")
  expect names(census.lefts) == "Back Around During" and names(census.rights) == "Before During"
  expect census.confirmed.pairs == [Pair { left: 2, right: 0 }, Pair { left: 1, right: 1 }]
  expect names(census.left_out) == "Gone Gone"
}
