fn period_of(text: Str) -> Period { Period.read(text) else panic("it's a period") }

test "a period is two dates that exist, in order" {
  text = each("2026-02-01..2026-02-28", "2028-02-29..2028-02-29", "0000-01-01..9999-12-31")
  expect period_of(text).text() == text
}

test "any other form is refused" {
  text = each(
    "",
    "..",
    "2026-02-01",
    "2026-02-01..",
    "..2026-02-28",
    "2026-02-01.2026-02-28",
    "2026-02-01...2026-02-28",
    "2026-02-01 .. 2026-02-28",
    "2026-02-01..2026-02-14..2026-02-28",
    "2026-2-1..2026-2-28",
    "2026-02-01T00:00..2026-02-28T00:00",
    "2026-02-29..2026-03-31",
    "2026-02-01..2026-02-30",
    "2026-02-02..2026-02-01",
    "2027-01-01..2026-12-31",
  )
  expect Period.read(text) is none
}

test "both days are included whole, and nothing else is" {
  day = each("0000-01-01", "1969-12-31", "2026-02-10", "9999-12-31")
  period = period_of("{day}..{day}")
  midnight = period.first.start_of_day()
  expect period.has(midnight) and period.has(midnight + 24h - 1us)
  expect not period.has(midnight - 1us) and not period.has(midnight + 24h)
}
