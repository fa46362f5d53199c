// A census period, which runs from the start of one day to the end of another.
import time

pub data Period { first: time.Date, last: time.Date } where first <= last

pub Period is Shown {
  fn text(self) -> Text { "{@first}..{@last}" }
}

pub Period is FromText {
  misfit = "must be two dates in order, such as 2026-02-01..2026-02-28"

  fn read(text: Str) -> Period? {
    (before, after) = text.cut_text("..")
    (first, last) = (try time.Date.parse(before), try time.Date.parse(try after))
    if first <= last { Period { first, last } } else { none }
  }
}

pub fn Period.has(self, moment: Moment) -> Bool {
  @first.start_of_day() <= moment < @last.start_of_day() + 24h
}
