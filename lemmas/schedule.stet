// Why the fixed-point power never falls as its exponent rises, even from one doubling to the next.
part of schedule

proof fn scaled_rises(difficulty: Difficulty, less: Exponent, more: Exponent) {
  require less <= more
  decreases more - less

  claim scaled(difficulty, less) <= scaled(difficulty, more)

  if less < more {
    scaled_rises_by_one(difficulty, less)
    scaled_rises(difficulty, less + 1, more)
  }
}

proof fn scaled_rises_by_one(difficulty: Difficulty, exponent: Exponent) {
  require exponent < 63 * one

  claim scaled(difficulty, exponent) <= scaled(difficulty, exponent + 1)

  fraction = exponent.floor_mod(one)
  whole = exponent.floor_div(one)
  if fraction + 1 < one {
    doubled_rises(difficulty * two_to_the(fraction), difficulty * two_to_the(fraction + 1), whole)
  } else {
    prove two_to_the(0) == one
    doubled_rises(difficulty * two_to_the(fraction), difficulty * 2 * one, whole)
    doubling_carries(difficulty * one, whole)
  }
}

proof fn doubled_rises(less: i128, more: i128, times: Int) {
  require 0 <= less <= more < 1 << 80, -64 <= times <= 63

  claim doubled(less, times) <= doubled(more, times)
}

proof fn doubling_carries(fixed: i128, times: Int) {
  require 0 <= fixed < 1 << 79, -64 <= times < 63

  claim doubled(2 * fixed, times) == doubled(fixed, times + 1)
}
