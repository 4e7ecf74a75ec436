// A checksum of a list of numbers: their polynomial in `multiplier`, modulo a prime.
//
// It's of the numbers and not of how they're written, so it's the same in JSON and in bytes. Saved
// summaries hold it, so neither constant can ever change.

// A wrong digit changes a number by a product of small primes, which this can't divide. It has 13
// digits, so a JSON tool that keeps numbers as doubles doesn't round a checksum.
const modulus = 3_141_592_653_601
const multiplier = 2_718_281_828_459

// Any Int, u64 or total.
pub type Number = i128

pub fn of(numbers: [Number]) -> Int {
  claim result == remainder(numbers) and 0 <= result < 10_000_000_000_000

  var sum = 0
  for number in numbers {
    sum = Int((i128(sum) * multiplier + number.floor_mod(modulus)).floor_mod(modulus))
  }

  sum
}

pub spec fn remainder(numbers: [Number]) -> Int {
  claim 0 <= result < modulus

  last = numbers.last() else return 0
  (remainder(numbers[..numbers.size - 1]) * multiplier + Int(last)).floor_mod(modulus)
}

// A number has at most 39 digits, and `place` counts them from the units.
pub type Place = Int where 0 <= it < 39

// Whether the lists are alike except at `at`, where one digit has gone up or down by `shift`.
pub spec fn differ_in_one_digit(
  a: [Number],
  b: [Number],
  at: Int,
  place: Place,
  shift: Int,
) -> Bool {
  a.size == b.size
    and 0 <= at < a.size
    and 1 <= shift <= 9
    and (Int(a[at]) - Int(b[at])).abs() == shift * ten_to_the(place)
    and every i in 0..a.size { i == at or a[i] == b[i] }
}

spec fn ten_to_the(place: Int) -> Int {
  if place <= 0 { 1 } else { 10 * ten_to_the(place - 1) }
}

pub proof fn one_digit_shows(a: [Number], b: [Number], at: Int, place: Place, shift: Int) {
  require differ_in_one_digit(a, b, at, place, shift)
  decreases a.size

  claim remainder(a) != remainder(b)

  last = a.size - 1
  if at == last {
    // The two sums differ by the change, which isn't a multiple of the prime.
    digit_is_no_multiple(shift, place)
  } else {
    // Nor is the multiplier, so sums that differ still do after one more number.
    one_digit_shows(a[..last], b[..last], at, place, shift)
  }
}

proof fn digit_is_no_multiple(shift: Int, place: Place) {
  require 1 <= shift <= 9
  decreases place

  claim (shift * ten_to_the(place)).floor_mod(modulus) != 0

  if place > 0 { digit_is_no_multiple(shift, place - 1) }
}
