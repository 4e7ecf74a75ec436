// Why a total fits its type and stays possible, and why no other check depends on it.
part of retarget

proof fn total_stays(before: Summary, event: Event, after: Summary) {
  require before.is_well_formed(), before.window_agrees(), before.total_agrees()
  require advances(before, event, after)

  claim after.total_agrees()

  // The new difficulty is held, and any that leaves the window was in the range.
  gap = u64(max(event.time - before.latest_time, 0))
  all = before.samples + [Sample { difficulty: event.difficulty, gap }]
  dropped = all.size - after.samples.size
  prove all == all[..dropped] + after.samples
  prove work_in(all) == work_in(all[..dropped]) + work_in(after.samples)
}

// Fewer than 2^63 events each add less than 2^63.
proof fn total_fits(summary: Summary) {
  require summary.holds_together()

  claim if summary.total_work is some(total) { 0 <= total < 1 << 126 }

  work_in_fits(summary.samples)
}

proof fn work_in_fits(samples: [Sample]) {
  claim 0 <= work_in(samples) <= samples.size * Int.max_value()
}

// Only `replays` and `total_agrees` read the total.
proof fn other_checks_ignore_total(summary: Summary, other: Summary) {
  require other == Summary { ..summary, total_work: other.total_work }, summary.holds_together()

  claim other.holds_together() == (other.replays() and other.total_agrees())

  prove every back in 0..summary.samples.size + 1 {
    other.time_before(back) == summary.time_before(back)
  } by {
    times_ignore_total(summary, other, back)
  }

  reach_ignores_total(summary, other, summary.count)
  prove other.window_agrees()
  prove other.gaps_agree()
}

proof fn times_ignore_total(summary: Summary, other: Summary, back: Int) {
  require other == Summary { ..summary, total_work: other.total_work }, back >= 0
  decreases back

  claim other.time_before(back) == summary.time_before(back)

  if back > 0 { times_ignore_total(summary, other, back - 1) }
}

proof fn reach_ignores_total(summary: Summary, other: Summary, events: Int) {
  require other == Summary { ..summary, total_work: other.total_work }, 0 <= events <= summary.count
  decreases events

  claim other.easiest_after(events) == summary.easiest_after(events)
  claim other.hardest_after(events) == summary.hardest_after(events)

  if events > 0 { reach_ignores_total(summary, other, events - 1) }
}

// A summary that has every event holds together with the total that's worked out for it.
proof fn only_total_agrees(summary: Summary, total: i128) {
  require summary.holds_together(), summary.has_every_event(), total == summary.only_total()

  claim Summary { ..summary, total_work: total }.holds_together()

  other_checks_ignore_total(summary, Summary { ..summary, total_work: total })
  if summary.count <= summary.rules.median_span {
    history = history_dated(summary.rules, summary.recent_times)
    work_splits(summary.rules, history, Int.max_value(), summary.samples.size)
  }
}

// A valid history's work is that of its last few samples, and something in range for each other.
proof fn work_splits(rules: Rules, history: [Event], now: Int, held: Int) {
  require is_valid(rules, history, now), 0 <= held <= history.size
  decreases history.size

  spec lacking = history.size - held
  spec rest = work_of(history) - work_in(samples_of(rules, history).last_items(held))
  claim lacking * rules.limits.lowest <= rest <= lacking * rules.limits.highest

  if history.size > 0 {
    earlier = history[..history.size - 1]
    valid_without_last(rules, history, now)
    valid_is_in_range(rules, earlier, now)
    work_splits(rules, earlier, now, max(held - 1, 0))
    if held > 0 {
      newest = samples_of(rules, history)[earlier.size]
      prove samples_of(rules, history).last_items(held)
        == samples_of(rules, earlier).last_items(held - 1) + [newest]
    }
  }
}

// A summary holds together without its total, and if it has every event, that gives the total back.
internal proof fn total_may_be_lost(summary: Summary) {
  require summary.holds_together()

  spec without = Summary { ..summary, total_work: none }
  claim without.holds_together()
  claim if summary.has_every_event() and summary.total_work is some(total) {
    total == without.only_total()
  }

  // The two checks that read the total pass if there's none.
  other_checks_ignore_total(summary, Summary { ..summary, total_work: none })
}
