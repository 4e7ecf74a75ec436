// Why a tracker stays in step with the whole history, and why backdating never helps.
part of retarget

proof fn stays_in_step(before: Summary, event: Event, after: Summary, history: [Event]) {
  require before.is_after(history), advances(before, event, after)

  claim after.is_after(history + [event])

  rules = before.rules
  longer = history + [event]
  gap = u64(max(event.time - before.latest_time, 0))
  sample = Sample { difficulty: before.due_at(event.time), gap }
  prove samples_of(rules, longer) == samples_of(rules, history) + [sample]

  // The window and the recent times slide in the same way.
  last_items_slide(samples_of(rules, history), sample, rules.method.samples_kept())
  last_items_slide(history.map(each => each.time), event.time, rules.median_span)
}

proof fn one_more_added(
  before: Tracker,
  event: Event,
  after: Tracker,
  history: [Event],
  events: [Event],
  now: Int,
) {
  require before.has_added(history, events, now)
  require before.accepts(event, now), advances(before.state(), event, after.state())

  claim after.has_added(history, events + [event], now)

  stays_in_step(before.state(), event, after.state(), history + events)
}

proof fn last_items_slide<T: Exact>(items: [T], newest: T, size: Int) {
  require size >= 0

  claim identical(
    (items.last_items(size) + [newest]).last_items(size),
    (items + [newest]).last_items(size),
  )
}

internal proof fn no_median_is_ahead(tracker: Tracker, history: [Event], now: Int) {
  require tracker.is_after(history), is_valid(tracker.rules, history, now)

  spec not_after = now + tracker.rules.allowance()
  claim every time: Int {
    if median.is_middle(tracker.recent_times, time) { time <= not_after }
  }

  prove every event in history { event.time <= not_after }
  prove every time in tracker.recent_times { time <= not_after }
}

internal proof fn earlier_is_no_easier(
  before: Tracker,
  earlier: Int,
  backdated: Tracker,
  later: Int,
  honest: Tracker,
) {
  require Int.min_value() <= earlier <= later <= Int.max_value()
  require advances(
    before.state(),
    Event { time: earlier, difficulty: before.due_at(earlier) },
    backdated.state(),
  )
  require advances(
    before.state(),
    Event { time: later, difficulty: before.due_at(later) },
    honest.state(),
  )

  claim backdated.next_difficulty >= honest.next_difficulty

  rules = before.rules
  difficulty = before.next_difficulty
  short = Sample {
    difficulty: before.due_at(earlier),
    gap: u64(max(earlier - before.latest_time, 0)),
  }

  long = Sample { difficulty: before.due_at(later), gap: u64(max(later - before.latest_time, 0)) }
  terms.easing_keeps_order(rules, before.count, difficulty, difficulty, long.gap, short.gap)
  match rules.method {
    :window(size) => {
      kept = before.window.samples.items().last_items(size - 1)
      prove backdated.window.samples.items() == kept + [short]
      prove honest.window.samples.items() == kept + [long]
      window.shorter_gap_is_no_easier(kept, short, long, rules.interval)
      less = window.estimate(kept + [long], rules.interval)
      more = window.estimate(kept + [short], rules.interval)
      limits.steps_keep_order(rules.limits, long.difficulty, short.difficulty, less, more)
    }
    :schedule(half_life) => {
      due = rules.start + honest.count * rules.interval
      schedule.more_lead_is_no_easier(
        rules.initial,
        due - honest.latest_time,
        due - backdated.latest_time,
        half_life,
      )

      // As with a window, wanting more never gives less.
      less = schedule.target(rules.initial, due - honest.latest_time, half_life)
      more = schedule.target(rules.initial, due - backdated.latest_time, half_life)
      limits.steps_keep_order(rules.limits, long.difficulty, short.difficulty, less, more)
    }
  }
}

// The difficulty never rises during a wait, and only falls when another full `after` has passed.
proof fn holds_until_next_step(tracker: Tracker, time: Int, later: Int) {
  spec rules = tracker.rules
  spec wait = max(time - tracker.latest_time, 0)
  spec longer = max(later - tracker.latest_time, 0)
  spec steps = easing.steps_earned(rules.easing, tracker.count, wait)
  claim if time <= later {
    rules.limits.lowest <= tracker.due_at(later) <= tracker.due_at(time)
  }

  claim if time <= later
      and rules.easing is some(given)
      and (steps == given.max_steps or longer < (steps + 1) * given.after) {
    easing.steps_earned(rules.easing, tracker.count, longer) == steps
  }

  if time <= later {
    difficulty = tracker.next_difficulty
    terms.easing_keeps_order(rules, tracker.count, difficulty, difficulty, longer, wait)
  }
}

// A date that's at most `after` later has earned at most one more step.
internal proof fn one_step_ahead(tracker: Tracker, now: Int, time: Int) {
  require time <= now + tracker.rules.allowance()

  claim tracker.due_at(time) >= tracker.rules.limits.step(tracker.due_at(now), 0)

  rules = tracker.rules
  difficulty = tracker.next_difficulty
  by_clock = easing.steps_earned(rules.easing, tracker.count, max(now - tracker.latest_time, 0))
  by_date = easing.steps_earned(rules.easing, tracker.count, max(time - tracker.latest_time, 0))
  limits.steps_down_keep_order(rules.limits, difficulty, difficulty, by_clock + 1, by_date)
}
