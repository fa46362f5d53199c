// What the staff may write in each kind of cell. The rules for names are in naming.stet.
import time
import ./rules { AgeClass, Kilometres, Sex }
import ./survey { Side }

pub fn parse_side(cell: Str) -> Side? {
  match cell.lower_ascii() {
    "left" | "l" => :left
    "right" | "r" => :right
    else => none
  }
}

pub fn parse_sex(cell: Str) -> Sex? {
  match cell.lower_ascii() {
    "female" | "f" => :female
    "male" | "m" => :male
    "unknown" | "u" | "" => :unknown
    else => none
  }
}

pub fn parse_age(cell: Str) -> AgeClass? {
  if cell.is_empty() { return :unknown }
  AgeClass.from_name(cell.lower_ascii().replace("sub-adult", "subadult"))
}

// Times have no zone, since only the gaps between them matter.
pub fn parse_time(cell: Str) -> Moment? {
  (date, clock) = cell.cut(if cell.has('T') { 'T' } else { ' ' })
  (try time.Date.parse(date)).at(try time.TimeOfDay.parse(try clock))
}

// Digits beyond the metre are dropped. Rounding down can't rule out a journey that's possible.
pub fn parse_km(cell: Str) -> Kilometres? {
  (whole, fraction) = cell.cut('.')
  digits = fraction else "0"
  if not (whole + digits).bytes.all(b => b.is_digit()) or cell.is_empty() { return none }
  Kilometres.read("{whole}.{digits.first_bytes(3)}")
}
