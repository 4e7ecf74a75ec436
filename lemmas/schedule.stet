// Why the fixed-point power is exactly the target, and never falls as its exponent rises, even from
// one doubling to the next.
part of schedule

proof fn code_hits_target(initial: Difficulty, lead: i128, half_life: Positive) {
  claim min(scaled(initial, exponent_of(lead, half_life)), Int.max_value())
    == target(initial, lead, half_life)

  exponent = (Int(lead) * one).floor_div(half_life)
  prove exponent_of(lead, half_life) == clamped(exponent)
  clamping_changes_nothing(initial, exponent)
}

spec fn clamped(exponent: Int) -> Int { max(-64 * one, min(exponent, 63 * one)) }

proof fn clamping_changes_nothing(initial: Difficulty, exponent: Int) {
  claim min(scaled(initial, clamped(exponent)), Int.max_value())
    == min(times_power(initial, exponent), Int.max_value())

  scaled_is_exact(initial, clamped(exponent))
  if exponent >= 63 * one {
    far_ahead_is_too_hard(initial, exponent)
  } else if exponent <= -64 * one {
    far_behind_is_nothing(initial, exponent)
  }
}

proof fn scaled_is_exact(initial: Difficulty, exponent: Exponent) {
  claim scaled(initial, exponent) == times_power(initial, exponent)

  doubled_is_exact(initial * two_to_the(exponent.floor_mod(one)), exponent.floor_div(one))
}

proof fn doubled_is_exact(fixed: i128, times: Int) {
  require 0 <= fixed < 1 << 80, -64 <= times <= 63

  claim doubled(fixed, times)
      == if times >= 0 {
        nearest(fixed << times, 65_536)
      } else {
        nearest(fixed, 65_536 << -times)
      } by {
    cases times
  }
}

proof fn far_ahead_is_too_hard(initial: Difficulty, exponent: Int) {
  require exponent >= 63 * one

  claim times_power(initial, exponent) > Int.max_value()
}

proof fn far_behind_is_nothing(initial: Difficulty, exponent: Int) {
  require exponent <= -64 * one

  claim times_power(initial, exponent) == 0

  if exponent < -64 * one { many_halvings(-exponent.floor_div(one)) }
}

proof fn many_halvings(times: Int) {
  require times >= 65
  decreases times

  claim (1 << times) >= 1 << 65

  if times > 65 { many_halvings(times - 1) }
}

proof fn whole_exponent(initial: Difficulty, half_life: Positive, times: Int) {
  claim target(initial, times * half_life, half_life)
    == min(times_power(initial, times * one), Int.max_value())

  prove (times * half_life * 65_536).floor_div(half_life) == times * one
}

proof fn halvings_round(initial: Difficulty, times: Int) {
  require times >= 0

  claim times_power(initial, -times * one) <= initial / (1 << times) + 1
}

proof fn scaled_rises(difficulty: Difficulty, less: Exponent, more: Exponent) {
  require less <= more
  decreases more - less

  claim scaled(difficulty, less) <= scaled(difficulty, more)

  if less < more {
    scaled_rises_by_one(difficulty, less)
    scaled_rises(difficulty, less + 1, more)
  }
}

proof fn scaled_rises_by_one(difficulty: Difficulty, exponent: Exponent) {
  require exponent < 63 * one

  claim scaled(difficulty, exponent) <= scaled(difficulty, exponent + 1)

  fraction = exponent.floor_mod(one)
  whole = exponent.floor_div(one)
  if fraction + 1 < one {
    doubled_rises(difficulty * two_to_the(fraction), difficulty * two_to_the(fraction + 1), whole)
  } else {
    doubled_rises(difficulty * two_to_the(fraction), difficulty * 2 * one, whole)
    doubling_carries(difficulty * one, whole)
  }
}

proof fn doubled_rises(less: i128, more: i128, times: Int) {
  require 0 <= less <= more < 1 << 80, -64 <= times <= 63

  claim doubled(less, times) <= doubled(more, times)
}

proof fn doubling_carries(fixed: i128, times: Int) {
  require 0 <= fixed < 1 << 79, -64 <= times < 63

  claim doubled(2 * fixed, times) == doubled(fixed, times + 1)
}
