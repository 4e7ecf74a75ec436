// Why the running sums are right and fit their type, and how the estimate moves with a gap.
part of window

proof fn sums_with_newest(samples: [Sample], newest: Sample) {
  claim adds(difficulties(samples + [newest]), difficulties(samples), newest.difficulty)
  claim adds(gaps(samples + [newest]), gaps(samples), newest.gap)

  prove difficulties(samples + [newest]) == difficulties(samples) + [Int(newest.difficulty)]
}

spec fn adds(values: [Int], rest: [Int], newest: Int) -> Bool {
  values.sum() == rest.sum() + newest
    and weighted_sum(values) == weighted_sum(rest) + (rest.size + 1) * newest
}

proof fn sums_without_oldest(oldest: Sample, rest: [Sample]) {
  claim drops(difficulties([oldest] + rest), oldest.difficulty, difficulties(rest))
  claim drops(gaps([oldest] + rest), oldest.gap, gaps(rest))

  // The same reason serves for both sums.
  weights_fall(oldest.gap, gaps(rest))
  weights_fall(oldest.difficulty, difficulties(rest))
}

spec fn drops(values: [Int], oldest: Int, rest: [Int]) -> Bool {
  rest.sum() == values.sum() - oldest and weighted_sum(rest) == weighted_sum(values) - values.sum()
}

proof fn weights_fall(oldest: Int, rest: [Int]) {
  claim drops([oldest] + rest, oldest, rest)

  if rest.size > 0 { weights_fall(oldest, rest[..rest.size - 1]) }
}

proof fn sums_fit(samples: [Sample]) {
  require samples.size <= largest_size

  claim fits(difficulties(samples)) and fits(gaps(samples))

  values_fit(difficulties(samples))
  values_fit(gaps(samples))
}

spec fn fits(values: [Int]) -> Bool {
  0 <= values.sum() <= values.size * (1 << 64)
    and 0 <= weighted_sum(values) <= values.size * (largest_size << 64)
}

proof fn values_fit(values: [Int]) {
  require values.size <= largest_size, every value in values { 0 <= value < 1 << 64 }

  claim fits(values)

  if values.size > 0 { values_fit(values[..values.size - 1]) }
}

pub proof fn shorter_gap_is_no_easier(
  kept: [Sample],
  short: Sample,
  long: Sample,
  interval: Positive,
) {
  require short.difficulty >= long.difficulty, short.gap <= long.gap

  claim estimate(kept + [long], interval) <= estimate(kept + [short], interval)

  sums_with_newest(kept, short)
  sums_with_newest(kept, long)
  quotient_rises(
    weighted_sum(difficulties(kept + [long])) * interval,
    weighted_sum(difficulties(kept + [short])) * interval,
    weighted_sum(gaps(kept + [long])),
  )
  quotient_falls(
    weighted_sum(difficulties(kept + [short])) * interval,
    weighted_sum(gaps(kept + [short])),
    weighted_sum(gaps(kept + [long])),
  )
}

proof fn quotient_rises(less: Int, more: Int, divisor: Int) {
  require 0 <= less <= more

  claim rounded_quotient(less, divisor) <= rounded_quotient(more, divisor)
}

proof fn quotient_falls(dividend: Int, less: Int, more: Int) {
  require dividend >= 0, less <= more

  claim rounded_quotient(dividend, more) <= rounded_quotient(dividend, less)
}

// The estimate is a mean, so it's above any difficulty that each sample by itself rounds above.
pub proof fn all_early_want_more(samples: [Sample], interval: Positive, level: Difficulty) {
  require level < Int.max_value()
  require every sample in samples {
    2 * sample.difficulty * interval >= (2 * level + 1) * sample.gap
  }

  claim estimate(samples, interval) > level

  sums_keep_order(gaps(samples), 2 * level + 1, difficulties(samples), 2 * interval)
}

pub proof fn all_late_want_less(samples: [Sample], interval: Positive, level: Difficulty) {
  require samples.size > 0
  require every sample in samples {
    2 * sample.difficulty * interval < (2 * level - 1) * sample.gap
  }

  claim estimate(samples, interval) < level

  sums_keep_order(difficulties(samples), 2 * interval, gaps(samples), 2 * level - 1)
}

proof fn sums_keep_order(less: [Int], less_scale: Int, more: [Int], more_scale: Int) {
  require less.size == more.size
  require every i in 0..less.size { less_scale * less[i] <= more_scale * more[i] }
  decreases less.size

  claim less_scale * weighted_sum(less) <= more_scale * weighted_sum(more)
  claim if less.size > 0 and less_scale * less[less.size - 1] < more_scale * more[less.size - 1] {
    less_scale * weighted_sum(less) < more_scale * weighted_sum(more)
  }

  if less.size > 0 {
    last = less.size - 1
    sums_keep_order(less[..last], less_scale, more[..last], more_scale)
    prove less.size * (less_scale * less[last]) <= less.size * (more_scale * more[last])
  }
}
