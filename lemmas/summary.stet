// Why a summary that holds together still does after another event.
part of retarget

proof fn stays_together(before: Summary, event: Event, after: Summary) {
  require before.holds_together(), advances(before, event, after)
  require median.follows_most(before.recent_times, event.time)

  claim after.holds_together()

  prove after.is_well_formed()

  window_stays(before, event, after)
  window_replay_stays(before, event, after)
  gaps_stay(before, event, after)
  reach_stays(before, event, after)
  replay_stays(before, event, after)
  total_stays(before, event, after)
}

proof fn window_stays(before: Summary, event: Event, after: Summary) {
  require before.is_well_formed(), before.window_agrees(), advances(before, event, after)

  claim after.window_agrees()

  if before.samples.last() is some(last) {
    rules = before.rules
    wanted = window.estimate(before.samples, rules.interval)
    steps = easing.steps_earned(rules.easing, before.count, max(event.time - before.latest_time, 0))
    limits.any_step_leads_on(rules.limits, last.difficulty, wanted, steps)
  }
}

proof fn window_replay_stays(before: Summary, event: Event, after: Summary) {
  require before.is_well_formed(), before.window_agrees(), before.window_replays()
  require before.is_within_reach(), advances(before, event, after)

  claim after.window_replays()
}

proof fn gaps_stay(before: Summary, event: Event, after: Summary) {
  require before.is_well_formed(), before.gaps_agree(), advances(before, event, after)

  claim after.gaps_agree()

  if after.samples.size > 0 { times_before_stay(before, event, after, after.samples.size) }
}

proof fn times_before_stay(before: Summary, event: Event, after: Summary, back: Int) {
  require before.is_well_formed(), advances(before, event, after), 1 <= back <= after.samples.size
  decreases back

  claim after.time_before(back) == before.time_before(back - 1)

  if back > 1 { times_before_stay(before, event, after, back - 1) }
}

proof fn reach_stays(before: Summary, event: Event, after: Summary) {
  require before.is_well_formed(), before.is_within_reach(), advances(before, event, after)
  require before.gaps_agree()

  claim after.is_within_reach()

  reach_widens(before, event, after, before.count)
  rules = before.rules
  known = scheduled(rules, after.count, after.latest_time)
  wanted = known else window.estimate(after.samples, rules.interval)
  least = after.easiest_after(before.count)
  longest = after.most_wait_of(before.count)
  wait = max(event.time - before.latest_time, 0)
  terms.easing_keeps_order(rules, before.count, least, before.next_difficulty, longest, wait)
  limits.steps_keep_order(
    rules.limits,
    rules.eased(least, before.count, longest),
    event.difficulty,
    known else 0,
    wanted,
  )
  limits.steps_keep_order(
    rules.limits,
    event.difficulty,
    after.hardest_after(before.count),
    wanted,
    known else Int.max_value(),
  )
}

// The next summary knows no more about the earlier events than this one did.
proof fn reach_widens(before: Summary, event: Event, after: Summary, events: Int) {
  require before.is_well_formed(), advances(before, event, after), 0 <= events <= before.count
  require before.gaps_agree()
  decreases events

  claim after.easiest_after(events) <= before.easiest_after(events)
  claim after.hardest_after(events) >= before.hardest_after(events)

  if events > max(after.count - steps_retraced, 0) {
    rules = before.rules
    reach_widens(before, event, after, events - 1)
    later_wants_less(rules, events, before.latest_time, after.latest_time)
    index = events - 1
    waits_widen(before, event, after, index)
    (low, longer) = (after.easiest_after(index), after.most_wait_of(index))
    (high, shorter) = (before.easiest_after(index), before.most_wait_of(index))
    terms.easing_keeps_order(rules, index, low, high, longer, shorter)
    limits.steps_keep_order(
      rules.limits,
      rules.eased(low, index, longer),
      rules.eased(high, index, shorter),
      scheduled(rules, events, after.latest_time) else 0,
      scheduled(rules, events, before.latest_time) else 0,
    )

    later_wants_less(rules, events, after.least_time_after(events), before.least_time_after(events))
    limits.steps_keep_order(
      rules.limits,
      before.hardest_after(events - 1),
      after.hardest_after(events - 1),
      scheduled(rules, events, before.least_time_after(events)) else Int.max_value(),
      scheduled(rules, events, after.least_time_after(events)) else Int.max_value(),
    )
  }
}

proof fn waits_widen(before: Summary, event: Event, after: Summary, index: Int) {
  require before.is_well_formed(), before.gaps_agree(), advances(before, event, after)
  require 0 <= index < before.count

  claim after.most_wait_of(index) >= before.most_wait_of(index)

  if after.samples.size > 0 { times_before_stay(before, event, after, after.samples.size) }
}

proof fn later_wants_less(rules: Rules, events: Int, earlier: Int, later: Int) {
  require earlier <= later

  claim (scheduled(rules, events, later) else 0) <= (scheduled(rules, events, earlier) else 0)

  if rules.method is :schedule(half_life) {
    due = rules.start + events * rules.interval
    schedule.more_lead_is_no_easier(rules.initial, due - later, due - earlier, half_life)
  }
}

proof fn replay_stays(before: Summary, event: Event, after: Summary) {
  require before.is_well_formed(), before.replays(), advances(before, event, after)
  require median.follows_most(before.recent_times, event.time)

  claim after.replays()

  rules = before.rules
  if after.count <= rules.median_span {
    history = history_dated(rules, before.recent_times)
    prove after.recent_times == before.recent_times + [event.time]
    prove history_dated(rules, after.recent_times) == history + [event]
    stays_in_step(before, event, after, history)
  }
}

proof fn dated_begins_with(rules: Rules, times: [Int], size: Int) {
  require 0 <= size <= times.size
  decreases times.size

  claim history_dated(rules, times)[..size] == history_dated(rules, times[..size])

  if size < times.size { dated_begins_with(rules, times[..times.size - 1], size) }
}
