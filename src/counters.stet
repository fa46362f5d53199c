// Rows of large exact numbers, packed into one list. A sweep adds billions of times, and a big.Nat
// would allocate for each.
import big

// Each number is `width` digits in base 2^32, with the lowest first.
pub type Counters { width: Size, digits: List<u32> }

// The width that holds every number up to `largest`.
pub fn width_for(largest: big.Nat) -> Size { max(largest.bit_length().ceil_div(32), 1) }

pub fn Counters.zeros(count: Size, width: Size) -> Counters {
  Counters { width, digits: List.filled(count * width, u32(0)) }
}

pub fn Counters.ones(count: Size, width: Size) -> Counters {
  var counters = Counters.zeros(count, width)
  for at in 0..count { counters.digits[at * width] = 1 }
  counters
}

// Adds `factor` times number `from` of `source` to number `to`.
pub inline fn Counters.add(edit self, to: Size, source: Counters, from: Size, factor: u32 = 1) {
  add_multiple(edit @digits[to * @width..(to + 1) * @width], source.number(from), factor)
}

// Adds number `i` of `a` times number `j` of `b` to number `to`, which is as wide as both together.
pub fn Counters.add_product(edit self, to: Size, a: Counters, i: Size, b: Counters, j: Size) {
  for place, digit in b.number(j) {
    if digit == 0 { continue }
    add_multiple(edit @digits[to * @width + place..(to + 1) * @width], a.number(i), digit)
  }
}

pub fn Counters.value(self, at: Size) -> big.Nat {
  big.Nat.from_bytes(@number(at).reversed().flat_map(digit => copy digit.be_bytes()[..]))
}

inline fn Counters.number(self, at: Size) -> [u32] { @digits[at * @width..(at + 1) * @width] }

inline fn add_multiple(edit sum: [u32], term: [u32], factor: u32) {
  require term.size <= sum.size

  var carry: u64 = 0
  for at, digit in term {
    carry += u64(digit) * u64(factor) + u64(sum[at])
    sum[at] = u32.wrap(carry)
    carry >>= 32
  }

  var at = term.size
  while carry > 0 {
    if at == sum.size { panic("the counters are wide enough for every count") }
    carry += u64(sum[at])
    sum[at] = u32.wrap(carry)
    carry >>= 32
    at += 1
  }
}

test "counters agree with big numbers" (factors: [u32; 6]) {
  var counters = Counters.ones(2, 7), expected = big.Nat.from_u64(1)
  for factor in factors {
    before = copy counters
    counters.add(1, before, 1, factor)
    expected = expected.add(expected.mul(big.Nat.from_u64(factor)))
  }

  expect counters.value(1) == expected and counters.value(0) == big.Nat.from_u64(1)

  var square = Counters.zeros(1, 14)
  square.add_product(0, counters, 1, counters, 1)
  expect square.value(0) == expected.mul(expected)
}
