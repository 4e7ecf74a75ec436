// How far a difficulty may move, whichever method proposes the move.

// The effort that one event takes on average. Twice the difficulty makes events half as frequent.
pub type Difficulty = Int where it >= 1

pub type Positive = Int where it >= 1

// A ratio above 1, such as 5 to 4.
pub data Ratio { numerator: Positive, denominator: Positive = 1 }
  where numerator > denominator, "must be more than 1"

// Of two difficulties in a row, the larger is at most `max_step` times the smaller.
//
// `lowest` has to be large enough for a step to reach the next whole number. With a ratio of 5 to
// 4, a difficulty of 3 could never rise again, so `lowest` must be at least 4.
pub data Limits {
  max_step: Ratio = Ratio { numerator: 2 },
  lowest: Difficulty = 1,
  highest: Difficulty = Int.max_value(),
}
  where lowest <= highest, "lowest can't be above highest",
    max_step.can_raise(lowest), "lowest must be large enough for max_step to raise it by 1"

fn Ratio.can_raise(self, difficulty: Difficulty) -> Bool {
  i128(difficulty) * (@numerator - @denominator) >= @denominator
}

pub spec fn Ratio.allows(self, from: Int, to: Int) -> Bool {
  to * @denominator <= from * @numerator and from * @denominator <= to * @numerator
}

pub fn Limits.contains(self, difficulty: Int) -> Bool { @lowest <= difficulty <= @highest }

pub fn Limits.may_step(self, from: Difficulty, to: Difficulty) -> Bool {
  claim result == @max_step.allows(from, to)

  i128(max(from, to)) * @max_step.denominator <= i128(min(from, to)) * @max_step.numerator
}

// Whether one step either way, and then `steps` whole steps down, can end at `to`.
internal spec fn Limits.leads_to(self, from: Int, steps: Int, to: Int) -> Bool {
  if steps <= 0 { return @max_step.allows(from, to) }
  @lowest <= from <= @highest
    and @lowered(@step(from, 0), steps) <= to <= @lowered(@step(from, Int.max_value()), steps)
}

internal fn Limits.may_lead_to(self, from: Difficulty, steps: Int, to: Difficulty) -> Bool {
  require @contains(from)

  claim result == @leads_to(from, steps, to)

  if steps <= 0 { return @may_step(from, to) }
  @step_down(@step(from, 0), steps) <= to <= @step_down(@step(from, Int.max_value()), steps)
}

// Returns the difficulty nearest to `wanted` that may follow `previous`.
pub fn Limits.step(self, previous: Difficulty, wanted: i128) -> Difficulty {
  require @contains(previous)

  claim @max_step.allows(previous, result) and @lowest <= result <= @highest

  // It goes as far as it may toward what's wanted, and no further.
  claim min(previous, wanted) <= result <= max(previous, wanted)
  claim if result < wanted {
    result == @highest or not @max_step.allows(previous, result + 1)
  }

  claim if result > wanted {
    result == @lowest or not @max_step.allows(previous, result - 1)
  }

  // Rounding to a whole number never leaves it stuck.
  claim if wanted > previous and previous < @highest { result > previous }
  claim if wanted < previous and previous > @lowest { result < previous }

  // Both are rounded toward `previous`, so that rounding can't exceed the ratio.
  Ratio { numerator, denominator } = @max_step
  hardest = i128(previous) * numerator / denominator
  easiest = (i128(previous) * denominator + numerator - 1) / numerator
  Int(wanted.clamp(max(easiest, @lowest), min(hardest, @highest)))
}

// Takes so many steps down, each as far as it may go.
internal fn Limits.step_down(self, previous: Difficulty, steps: Int) -> Difficulty {
  require @contains(previous), steps >= 0

  claim result == @lowered(previous, steps)

  var difficulty = previous
  for done in 0..steps {
    invariant difficulty == @lowered(previous, done)

    difficulty = @step(difficulty, wanted: 0)
  }

  difficulty
}

pub spec fn Limits.lowered(self, previous: Int, steps: Int) -> Int {
  claim if @lowest <= previous <= @highest {
    @lowest <= result <= previous
  } else {
    result == previous
  }

  if steps <= 0 or not (@lowest <= previous <= @highest) { return previous }
  @step(@lowered(previous, steps - 1), wanted: 0)
}

// A step ends no lower if it starts higher, or if more is wanted.
pub proof fn steps_keep_order(
  limits: Limits,
  low: Difficulty,
  high: Difficulty,
  less: i128,
  more: i128,
) {
  require limits.contains(low), limits.contains(high), low <= high, less <= more

  claim limits.step(low, less) <= limits.step(high, more)

  // Both ends of a step's range keep their order when they're rounded.
  Ratio { numerator, denominator } = limits.max_step
  prove low * numerator / denominator <= high * numerator / denominator
  prove (low * denominator + numerator - 1) / numerator
    <= (high * denominator + numerator - 1) / numerator
}

// Steps down end no lower if they start higher, or if there are fewer of them.
pub proof fn steps_down_keep_order(limits: Limits, low: Int, high: Int, more: Int, fewer: Int) {
  require limits.lowest <= low <= high <= limits.highest, 0 <= fewer <= more
  decreases more

  claim limits.lowered(low, more) <= limits.lowered(high, fewer)

  if more > fewer {
    steps_down_keep_order(limits, low, high, more - 1, fewer)
  } else if more > 0 {
    steps_down_keep_order(limits, low, high, more - 1, fewer - 1)
  }
}

internal proof fn any_step_leads_on(limits: Limits, from: Difficulty, wanted: Int, steps: Int) {
  require limits.contains(from), 0 <= wanted <= Int.max_value(), steps >= 0

  claim limits.leads_to(from, steps, limits.lowered(limits.step(from, wanted), steps))

  to = limits.step(from, wanted)
  steps_down_keep_order(limits, limits.step(from, 0), to, steps, steps)
  steps_down_keep_order(limits, to, limits.step(from, Int.max_value()), steps, steps)
}
