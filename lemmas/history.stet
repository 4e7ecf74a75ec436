// Why the laws about whole histories hold.
part of retarget

proof fn sample_at(rules: Rules, history: [Event], at: Int) {
  require 0 <= at < history.size
  decreases history.size

  claim samples_of(rules, history)[at].difficulty == max(history[at].difficulty, 1)
  claim samples_of(rules, history)[at].gap
    == latest_time_of(rules, history[..at + 1]) - latest_time_of(rules, history[..at])

  if at < history.size - 1 { sample_at(rules, history[..history.size - 1], at) }
}

internal proof fn gaps_add_up(rules: Rules, history: [Event], from: Int, to: Int) {
  require 0 <= from <= to <= history.size
  decreases to

  claim time_taken(rules, history, from, to)
    == latest_time_of(rules, history[..to]) - latest_time_of(rules, history[..from])

  if from < to {
    gaps_add_up(rules, history, from, to - 1)
    sample_at(rules, history, to - 1)
  }
}

internal proof fn steps_add_up(rules: Rules, history: [Event], after: Int, from: Int, to: Int) {
  require rules.easing is some(given) and given.after == after, 0 <= from <= to <= history.size
  decreases to

  claim steps_taken(rules, history, from, to) * after
    <= latest_time_of(rules, history[..to]) - latest_time_of(rules, history[..from])

  if from < to { steps_add_up(rules, history, after, from, to - 1) }
}

proof fn valid_without_last(rules: Rules, history: [Event], now: Int) {
  require is_valid(rules, history, now), history.size > 0

  spec earlier = history[..history.size - 1]
  spec last = history[history.size - 1]
  claim is_valid(rules, earlier, now) and history.size <= Int.max_value()
  claim last.difficulty == difficulty_due(rules, earlier, last.time)
}

proof fn valid_is_in_range(rules: Rules, history: [Event], now: Int) {
  require is_valid(rules, history, now)
  decreases history.size

  claim rules.limits.contains(difficulty_after(rules, history))

  if history.size > 0 { valid_is_in_range(rules, history[..history.size - 1], now) }
}

internal proof fn earlier_dates_are_no_easier(
  rules: Rules,
  backdated: [Event],
  honest: [Event],
  now: Int,
) {
  require rules.method is :schedule(_), backdated.size == honest.size
  require is_valid(rules, backdated, now), is_valid(rules, honest, now)
  require every i in 0..honest.size { backdated[i].time <= honest[i].time }
  require every i in 0..honest.size { steps_at(rules, backdated, i) <= steps_at(rules, honest, i) }
  decreases honest.size

  claim latest_time_of(rules, backdated) <= latest_time_of(rules, honest)
  claim difficulty_after(rules, backdated) >= difficulty_after(rules, honest)

  if honest.size > 0 and rules.method is :schedule(half_life) {
    last = honest.size - 1
    valid_without_last(rules, honest, now)
    valid_is_in_range(rules, backdated[..last], now)
    earlier_dates_are_no_easier(rules, backdated[..last], honest[..last], now)
    limits.steps_down_keep_order(
      rules.limits,
      difficulty_after(rules, honest[..last]),
      difficulty_after(rules, backdated[..last]),
      steps_at(rules, honest, last),
      steps_at(rules, backdated, last),
    )

    less = lead_of(rules, honest)
    more = lead_of(rules, backdated)
    schedule.more_lead_is_no_easier(rules.initial, less, more, half_life)
    limits.steps_keep_order(
      rules.limits,
      honest[last].difficulty,
      backdated[last].difficulty,
      schedule.target(rules.initial, less, half_life),
      schedule.target(rules.initial, more, half_life),
    )
  }
}

internal proof fn only_the_latest_date_counts(
  rules: Rules,
  backdated: [Event],
  other: [Event],
  now: Int,
) {
  require backdated.size == other.size
  require is_valid(rules, backdated, now), is_valid(rules, other, now)
  require every i in 0..other.size {
    backdated[i].time == other[i].time
      or max(backdated[i].time, other[i].time) <= latest_time_of(rules, other[..i])
  }

  decreases other.size

  claim latest_time_of(rules, backdated) == latest_time_of(rules, other)
  claim samples_of(rules, backdated) == samples_of(rules, other)
  claim difficulty_after(rules, backdated) == difficulty_after(rules, other)

  if other.size > 0 {
    last = other.size - 1
    valid_without_last(rules, other, now)
    only_the_latest_date_counts(rules, backdated[..last], other[..last], now)
  }
}

// What a valid history leaves in a window.
proof fn window_holds(rules: Rules, history: [Event], now: Int, size: Int) {
  require is_valid(rules, history, now), size >= 1

  spec first = max(history.size - size, 0)
  spec samples = samples_of(rules, history).last_items(size)
  claim samples.size == history.size - first
  claim every i in 0..samples.size {
    samples[i].difficulty == history[first + i].difficulty
      and samples[i].gap == gap_at(rules, history, first + i)
  } by {
    sample_at(rules, history, first + i)
    valid_is_in_range(rules, history[..first + i], now)
  }
}

internal proof fn window_follows(
  rules: Rules,
  history: [Event],
  now: Int,
  size: WindowSize,
  level: Difficulty,
) {
  require rules.method == :window(size), is_valid(rules, history, now), history.size > 0

  spec first = max(history.size - size, 0)
  spec last = history[history.size - 1].difficulty
  claim if level < rules.limits.highest
      and every i in first..history.size { calls_for_more(rules, history, i, level) } {
    difficulty_after(rules, history) > min(last, level)
  }

  claim if level > rules.limits.lowest
      and every i in first..history.size { calls_for_less(rules, history, i, level) } {
    difficulty_after(rules, history) < max(last, level)
  }

  window_holds(rules, history, now, size)
  samples = samples_of(rules, history).last_items(size)
  if level < rules.limits.highest
      and every i in first..history.size { calls_for_more(rules, history, i, level) } {
    window.all_early_want_more(samples, rules.interval, level)
  }

  if every i in first..history.size { calls_for_less(rules, history, i, level) } {
    window.all_late_want_less(samples, rules.interval, level)
  }
}

// Each event moves the lead by just as much as it's early or late.
internal proof fn lead_adds_up(rules: Rules, history: [Event], from: Int, margin: Int) {
  require 0 <= from <= history.size
  decreases history.size

  spec gained = lead_of(rules, history) - lead_of(rules, history[..from])
  claim if every i in from..history.size { gap_at(rules, history, i) <= rules.interval - margin } {
    gained >= (history.size - from) * margin
  }

  claim if every i in from..history.size { gap_at(rules, history, i) >= rules.interval + margin } {
    gained <= -(history.size - from) * margin
  }

  if from < history.size {
    earlier = history[..history.size - 1]
    lead_adds_up(rules, earlier, from, margin)
  }
}

internal proof fn schedule_follows(
  rules: Rules,
  history: [Event],
  now: Int,
  half_life: Positive,
  times: Int,
) {
  require rules.method == :schedule(half_life), times >= 0
  require is_valid(rules, history, now), history.size > 0

  spec last = history[history.size - 1].difficulty
  spec next = difficulty_after(rules, history)
  claim if lead_of(rules, history) >= times * half_life {
    next > last or next >= min(rules.initial << times, rules.limits.highest)
  }

  claim if lead_of(rules, history) <= -times * half_life {
    next < last or next <= max(rules.initial / (1 << times) + 1, rules.limits.lowest)
  }

  valid_is_in_range(rules, history[..history.size - 1], now)
  schedule.half_lives_count(rules.initial, lead_of(rules, history), half_life, times)
}
