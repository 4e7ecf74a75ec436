// A checksum of a list of numbers: their polynomial in `multiplier`, modulo a prime.
//
// It's of the numbers and not of how they're written, so it's the same in JSON and in bytes. Saved
// summaries hold it, so neither constant can ever change.

// A wrong digit changes a number by a product of small primes, which this can't divide. It has 13
// digits, so a JSON tool that keeps numbers as doubles doesn't round a checksum.
const modulus = 3_141_592_653_601
const multiplier = 2_718_281_828_459

// Any Int or u64.
pub type Number = i128 where -(1 << 63) <= it < 1 << 64

pub fn of(numbers: [Number]) -> Int {
  claim 0 <= result < 10_000_000_000_000

  var sum = 0
  for number in numbers {
    sum = Int((i128(sum) * multiplier + number).floor_mod(modulus))
  }

  sum
}
