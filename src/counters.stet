// Rows of large exact numbers, packed into one list. A sweep adds billions of times, and a big.Nat
// would allocate for each.
part proofs/counters

import big

// Each number is `width` digits in base 2^32, with the lowest first.
pub type Counters { pub readonly width: Size, pub readonly count: Size, digits: List<u32> }
  claim @width > 0 and @digits.size == @count * @width

spec fn value_of(digits: [u32]) -> Int {
  claim result >= 0

  if digits.is_empty() { 0 } else { digits[0] + (1 << 32) * value_of(digits[1..]) }
}

// The number at this position, or 0 if there's none.
pub spec fn Counters.get(self, at: Int) -> Int {
  opaque
  if 0 <= at < @count { value_of(@digits[at * @width..(at + 1) * @width]) } else { 0 }
}

// The width that holds every number up to `largest`.
pub fn width_for(largest: big.Nat) -> Size { max(largest.bit_length().ceil_div(32), 1) }

pub fn Counters.zeros(count: Size, width: Size) -> Counters {
  require width > 0

  claim result.count == count and result.width == width
  claim every at in 0..count { result.get(at) == 0 }

  counters = Counters { width, count, digits: List.filled(count * width, u32(0)) }
  prove every at in 0..count { counters.get(at) == 0 } by {
    zeros_are_zero(counters.digits[at * width..(at + 1) * width])
  }

  counters
}

// A single number, which is 1.
pub fn Counters.one(width: Size) -> Counters {
  require width > 0

  claim result.count == 1 and result.width == width and result.get(0) == 1

  var digits = List.filled(width, u32(0))
  digits[0] = 1
  proof zeros_are_zero(digits[1..])
  Counters { width, count: 1, digits }
}

// Adds `factor` times number `from` of `source` to number `to`.
pub inline fn Counters.add(edit self, to: Size, source: Counters, from: Size, factor: u32 = 1) {
  claim @count == old @count and @width == old @width
  claim to < @count and from < source.count
  claim @get(to) == (old self).get(to) + factor * source.get(from)
  claim every at in 0..@count { at == to or @get(at) == (old self).get(at) }

  add_multiple(edit @digits[to * @width..(to + 1) * @width], source.number(from), factor)
}

// Adds number `i` of `a` times number `j` of `b` to number `to`, which is as wide as both together.
pub fn Counters.add_product(edit self, to: Size, a: Counters, i: Size, b: Counters, j: Size) {
  for place, digit in b.number(j) {
    if digit == 0 { continue }
    add_multiple(edit @digits[to * @width + place..(to + 1) * @width], a.number(i), digit)
  }
}

pub fn Counters.value(self, at: Size) -> big.Nat {
  claim at < @count and result.value() == @get(at)

  digits = @number(at)
  var bytes = List<u8>()
  for place, digit in reverse digits {
    invariant big_endian(bytes) == value_of(digits[place..])

    bytes.put_be32(digit)
  }

  big.Nat.from_bytes(bytes)
}

inline fn Counters.number(self, at: Size) -> [u32] { @digits[at * @width..(at + 1) * @width] }

inline fn add_multiple(edit sum: [u32], term: [u32], factor: u32) {
  require term.size <= sum.size

  claim value_of(sum) == value_of(old sum) + factor * value_of(term)

  var carry: u64 = 0
  for at, digit in term {
    invariant value_of(sum) + carry * place_value(at)
      == value_of(old sum) + factor * value_of(term[..at])

    proof next_digit(term, at)
    spec before = sum
    carry += u64(digit) * u64(factor) + u64(sum[at])
    sum[at] = u32.wrap(carry)
    carry >>= 32
    proof change_digit(before, sum, at)
  }

  var at = term.size
  while carry > 0 {
    invariant value_of(sum) + carry * place_value(at) == value_of(old sum) + factor * value_of(term)

    if at == sum.size { panic("the counters are wide enough for every count") }
    spec before = sum
    carry += u64(sum[at])
    sum[at] = u32.wrap(carry)
    carry >>= 32
    proof change_digit(before, sum, at)
    at += 1
  }
}

test "counters agree with big numbers" (factors: [u32; 6]) {
  var counters = Counters.zeros(2, 7), expected = big.Nat.from_u64(1)
  for at in 0..2 { counters.add(at, Counters.one(7), 0) }
  for factor in factors {
    before = copy counters
    counters.add(1, before, 1, factor)
    expected = expected.add(expected.mul(big.Nat.from_u64(factor)))
  }

  expect counters.value(1) == expected and counters.value(0) == big.Nat.from_u64(1)

  var square = Counters.zeros(1, 14)
  square.add_product(0, counters, 1, counters, 1)
  expect square.value(0) == expected.mul(expected)
}
