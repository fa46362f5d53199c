// What each digit adds to a number.
part of counters

spec fn place_value(place: Int) -> Int {
  if place <= 0 { 1 } else { (1 << 32) * place_value(place - 1) }
}

proof fn zeros_are_zero(digits: [u32]) {
  require every digit in digits { digit == 0 }

  claim value_of(digits) == 0
}

proof fn next_digit(digits: [u32], at: Int) {
  require 0 <= at < digits.size

  claim value_of(digits[..at + 1]) == value_of(digits[..at]) + digits[at] * place_value(at)

  if at > 0 { next_digit(digits[1..], at - 1) }
}

proof fn change_digit(before: [u32], after: [u32], at: Int) {
  require 0 <= at < before.size,
    after.size == before.size,
    after == before.with_item_at(at, after[at])

  claim value_of(after) == value_of(before) + (after[at] - before[at]) * place_value(at)

  if at > 0 { change_digit(before[1..], after[1..], at - 1) }
}
