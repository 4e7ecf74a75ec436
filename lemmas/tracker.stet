// Why a tracker that keeps only the recent events stays in step with the whole history.
part of retarget

proof fn stays_in_step(before: Tracker, event: Event, after: Tracker, history: [Event]) {
  require before.is_after(history), advances(before, event, after)

  claim after.is_after(history + [event])

  rules = before.rules
  longer = history + [event]
  gap = u64(max(event.time - before.latest_time, 0))
  sample = Sample { difficulty: before.next_difficulty, gap }
  prove longer[..history.size] == history
  prove after.latest_time == latest_time_of(rules, longer)
  prove samples_of(rules, longer) == samples_of(rules, history) + [sample]
  last_items_slide(samples_of(rules, history), sample, rules.method.samples_kept())
  prove longer.map(each => each.time) == history.map(each => each.time) + [event.time]
  last_items_slide(history.map(each => each.time), event.time, rules.median_span)
  prove after.recent_times == recent_times_of(rules, longer)
  prove after.next_difficulty == difficulty_after(rules, longer)
}

proof fn one_more_added(
  before: Tracker,
  event: Event,
  after: Tracker,
  history: [Event],
  events: [Event],
  not_after: Int,
) {
  require before.has_added(history, events, not_after)
  require before.accepts(event, not_after), advances(before, event, after)

  claim after.has_added(history, events + [event], not_after)

  stays_in_step(before, event, after, history + events)
  prove history + events + [event] == history + (events + [event])
  prove may_follow(after.rules, history + events, event, not_after)
  prove every i in 0..=events.size { (events + [event])[..i] == events[..i] }
}

proof fn last_items_slide<T: Exact>(items: [T], newest: T, size: Int) {
  require size >= 0

  claim identical(
    (items.last_items(size) + [newest]).last_items(size),
    (items + [newest]).last_items(size),
  )
}
