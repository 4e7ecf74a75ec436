// Steers toward an absolute schedule. The difficulty doubles for each half-life that the events are
// ahead of it, and halves for each that they're behind. It's always worked out from the initial
// difficulty, so neither rounding nor an old false timestamp builds up.
import ./limits { Difficulty, Positive }

part lemmas/schedule

// Exponents and powers are fixed-point numbers, in which this stands for 1.
const one = 1 << fraction_bits
const fraction_bits = 16

// Returns `initial * 2^(lead / half_life)`, to the nearest whole number that the fixed point gives.
// `lead` is how far the events are ahead of the schedule.
pub fn wanted(initial: Difficulty, lead: i128, half_life: Positive) -> i128 {
  claim min(result, Int.max_value()) == target(initial, lead, half_life)
  claim if lead == 0 { result == initial }
  claim if lead == half_life { result == 2 * initial }
  claim if lead == -half_life { result == (initial + 1) / 2 }

  // One half-life behind is exactly one halving.
  prove if lead == -half_life { exponent_of(lead, half_life) == -one }
  proof code_hits_target(initial, lead, half_life)
  scaled(initial, exponent_of(lead, half_life))
}

// What's wanted at any lead, up to the largest difficulty. Changing any rounding here would make
// existing histories invalid, so it shares no helper or constant with the code.
pub spec fn target(initial: Difficulty, lead: Int, half_life: Positive) -> Int {
  opaque

  claim 0 <= result <= Int.max_value()

  min(times_power(initial, (lead * 65_536).floor_div(half_life)), Int.max_value())
}

// `number * 2^(exponent / 65_536)`, by aserti3-2d's cubic.
spec fn times_power(number: Difficulty, exponent: Int) -> Int {
  claim result >= 0

  doublings = exponent.floor_div(65_536)
  product = number * cubic_power(exponent.floor_mod(65_536))
  if doublings >= 0 {
    nearest(product << doublings, 65_536)
  } else {
    nearest(product, 65_536 << -doublings)
  }
}

spec fn cubic_power(x: Int) -> Int {
  65_536 + nearest(195_766_423_245_049 * x + 971_821_376 * x * x + 5127 * x * x * x, 1 << 48)
}

// The whole number that's nearest to a quotient, with halves going up.
spec fn nearest(dividend: Int, divisor: Int) -> Int {
  if divisor <= 0 { 0 } else { (2 * dividend + divisor) / (2 * divisor) }
}

// 64 halvings take any difficulty below 1, and 63 doublings take it above the largest, so a wider
// range would change no answer.
type Exponent = Int where -64 * one <= it <= 63 * one

fn exponent_of(lead: i128, half_life: Positive) -> Exponent {
  near_lead = lead.clamp(-64 * i128(half_life), 63 * i128(half_life))
  Int((near_lead * one).floor_div(half_life))
}

fn scaled(difficulty: Difficulty, exponent: Exponent) -> i128 {
  doubled(i128(difficulty) * two_to_the(exponent.floor_mod(one)), exponent.floor_div(one))
}

// Doubles a fixed-point number, or halves it if `times` is negative, and rounds it to a whole one.
fn doubled(fixed: i128, times: Int) -> i128 {
  require 0 <= fixed < 1 << 80, -64 <= times <= 63

  shift = times - fraction_bits
  if shift >= 0 { fixed << shift } else { (fixed + (i128(1) << (-shift - 1))) >> -shift }
}

// The cubic of Bitcoin Cash's aserti3-2d, which is within 0.013% of the true power. Everyone who
// shares a history has to use exactly these numbers.
fn two_to_the(fraction: Int) -> Int {
  require 0 <= fraction < one

  claim one <= result < 2 * one and result == cubic_power(fraction)

  x = i128(fraction)
  cubic = 195_766_423_245_049 * x + 971_821_376 * x * x + 5127 * x * x * x
  one + Int((cubic + (1 << 47)) >> 48)
}

// An earlier timestamp means a greater lead, so backdating can't lower the difficulty.
pub proof fn more_lead_is_no_easier(
  initial: Difficulty,
  less: Int,
  more: Int,
  half_life: Positive,
) {
  require less <= more

  claim target(initial, less, half_life) <= target(initial, more, half_life)

  low = (less * one).floor_div(half_life)
  high = (more * one).floor_div(half_life)

  // The target is what the code gives, at both exponents.
  clamping_changes_nothing(initial, low)
  clamping_changes_nothing(initial, high)
  scaled_rises(initial, clamped(low), clamped(high))
}

// Each whole half-life is a doubling or a halving, to the nearest whole number.
pub proof fn half_lives_count(initial: Difficulty, lead: Int, half_life: Positive, times: Int) {
  require times >= 0

  claim if lead >= times * half_life {
    target(initial, lead, half_life) >= min(initial << times, Int.max_value())
  }

  claim if lead <= -times * half_life {
    target(initial, lead, half_life) <= initial / (1 << times) + 1
  }

  // In each direction, compare it with a lead of exactly that many half-lives.
  if lead >= times * half_life {
    more_lead_is_no_easier(initial, times * half_life, lead, half_life)
    whole_exponent(initial, half_life, times)
  }

  if lead <= -times * half_life {
    more_lead_is_no_easier(initial, lead, -times * half_life, half_life)
    whole_exponent(initial, half_life, -times)
    halvings_round(initial, times)
  }
}
