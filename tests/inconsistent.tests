// Which summaries `resume` refuses as `inconsistent`. Each has a forged checksum or none, so that
// only its parts can refuse it.
import retarget { Easing, Event, Limits, Rules, Sample, Summary, Tracker }
import ./helpers {
  by_schedule, by_window, eased_window, overdue_summary, resume_forged, resume_in_each_form,
  small_window, times_on_pace, tracker_after, tracker_on_pace,
}
import ./model

const hard = Rules { ..by_window, initial: 600_000, method: :schedule(3600) }
const easing = Easing { after: 240 }

fn saved() -> Summary { tracker_on_pace(small_window, 4).summary() }

// ---- The sizes, the dates and the difficulties ----

test "a summary that contradicts itself is refused" {
  damaged = each(
    Summary { ..saved(), count: 2 },
    Summary { ..saved(), next_difficulty: 5001 },
    Summary { ..saved(), latest_time: 239 },
    Summary { ..saved(), latest_time: -1, recent_times: [-3, -2, -1] },
    Summary { ..saved(), recent_times: [] },
    Summary { ..saved(), samples: [] },
  )

  expect resume_in_each_form(damaged) fails :inconsistent
}

test "a next difficulty that the window doesn't call for is refused" {
  damaged = Summary { ..saved(), next_difficulty: each(1, 999, 1001) }
  expect resume_in_each_form(damaged) fails :inconsistent
}

// In each, the next difficulty is the right one for those samples.
test "a window whose own difficulties break the limits is refused" {
  (older, newer, next_difficulty) = each((499, 1000, 833), (2001, 1000, 1334), (5001, 4000, 4334))
  samples = [older, newer].map(difficulty => Sample { difficulty, gap: 60 })
  expect resume_in_each_form(Summary { ..saved(), samples, next_difficulty }) fails :inconsistent
}

test "a window's gaps have to be those of its dates" {
  damaged = each(
    Summary { ..saved(), latest_time: each(241, Int.max_value()) },
    Summary { ..saved(), recent_times: [120, 181, 240] },
    Summary {
      ..saved(),
      samples: [Sample { difficulty: 1000, gap: 30 }; 2],
      next_difficulty: 2000,
    },
  )

  expect resume_in_each_form(damaged) fails :inconsistent
}

test "a window's gaps can't begin before the start" {
  late = Rules { ..small_window, start: 121 }
  expect resume_in_each_form(Summary { ..saved(), rules: late }) fails :inconsistent
}

test "no time has passed in a summary of no events" {
  chosen = Rules { ..small_window, method: each(:window(2), :schedule(600)) }
  damaged = Summary { ..Tracker.new(chosen).summary(), latest_time: 1 }
  expect resume_in_each_form(damaged) fails :inconsistent
}

test "a summary of events on pace has to have the initial difficulty" {
  chosen = Rules {
    ..hard,
    method: each(:window(2), :window(60), :schedule(3600)),
    median_span: each(3, 11),
  }

  summary = tracker_on_pace(chosen, each(0, 1, 5, 64, 65, 200)).summary()
  expect Tracker.resume(chosen, summary).next_difficulty == 600_000

  damaged = Summary { ..summary, next_difficulty: each(1, 2, 599_999, Int.max_value()) }
  expect resume_in_each_form(damaged) fails :inconsistent
}

test "a window can't be further from the initial difficulty than its count allows" {
  chosen = Rules { ..hard, method: :window(2), median_span: 3 }
  difficulty = each(1, 18_749, 19_200_001)
  damaged = Summary {
    ..tracker_on_pace(chosen, 5).summary(),
    samples: [Sample { difficulty, gap: 60 }; 2],
    next_difficulty: difficulty,
  }

  expect resume_in_each_form(damaged) fails :inconsistent
}

// In each, the last difficulty and the next are 600,000, which is what the window calls for.
test "a window that has every event has to have the difficulties that they called for" {
  chosen = Rules { ..hard, method: :window(60) }
  var damaged = tracker_on_pace(chosen, 30).summary()
  damaged.samples[each(0, 10)].difficulty += 1
  expect resume_in_each_form(damaged) fails :inconsistent
}

test "a schedule's count and latest time have to fit its difficulty" {
  summary = tracker_on_pace(hard, 200).summary()
  damaged = each(Summary { ..summary, count: 201 }, Summary { ..summary, latest_time: 12_060 })
  expect resume_in_each_form(damaged) fails :inconsistent
}

test "a summary that has every date has to be just what those dates lead to" {
  summary = tracker_on_pace(hard, 5).summary()
  damaged = each(
    Summary { ..summary, recent_times: [60, 120, 180, 100, 300] },  // 100 is before the median.
    Summary { ..summary, recent_times: [60, 120, 180, 240, 299] },  // No event reached 300.
  )

  expect resume_in_each_form(damaged) fails :inconsistent
}

// ---- The steps that a summary's times earned under easing ----

fn with_easing(summary: Summary, other: Easing?) -> Summary {
  Summary { ..summary, rules: Rules { ..summary.rules, easing: other } }
}

test "a summary whose easing was changed is damaged, and its drop wasn't earned" {
  changed = with_easing(
    overdue_summary(),
    each(Easing { after: 600 }, Easing { ..easing, from: 101 }, none),
  )

  expect Tracker.resume(changed.rules, changed) fails :damaged
  expect resume_in_each_form(changed) fails :inconsistent
}

// The window holds 1000 and then `difficulty`, and the next difficulty is the one they call for.
fn window_ending(difficulty: retarget.Difficulty, gap: Size, chosen: Easing = easing) -> Summary {
  small = Rules { ..eased_window, method: :window(2), median_span: 1, easing: chosen }
  events = [Event { time: 60, difficulty: 1000 }, Event { time: 60 + gap, difficulty }]
  Summary {
    rules: small,
    count: 101,
    next_difficulty: model.next_difficulty(small, events),
    latest_time: 6000 + gap,
    recent_times: [6000 + gap],
    samples: [Sample { difficulty: 1000, gap: 60 }, Sample { difficulty, gap: u64(gap) }],
  }
}

test "in a window, a difficulty is within one step of the last, and then down by all that it earned" {
  (gap, chosen, least, most) = each(
    (239, easing, 500, 2000),
    (240, easing, 250, 1000),
    (720, easing, 63, 250),
    (720, Easing { ..easing, max_steps: 2 }, 125, 500),
    (720, Easing { ..easing, from: 100 }, 63, 250),
    (720, Easing { ..easing, from: 101 }, 500, 2000),
  )

  expect resume_in_each_form(window_ending(each(least, most), gap, chosen)).count == 101

  beyond = window_ending(each(least - 1, most + 1), gap, chosen)
  expect resume_in_each_form(beyond) fails :inconsistent
}

test "a window that has every event has to have exactly the eased difficulties" {
  summary = tracker_after(eased_window, times_on_pace(20) + [1720]).summary()
  expect resume_in_each_form(summary).summary() == summary

  // The method's own step could have made up for the one that's missing, but it didn't call for it.
  fewer = each(Easing { after: 261 }, Easing { ..easing, max_steps: 1 })
  expect resume_in_each_form(with_easing(summary, fewer)) fails :inconsistent
}

// Five steps from 600,000 reach 18,750. The window took 120, which leaves 180 for all before it.
test "an eased window can't be further below the initial difficulty than its count and times allow" {
  small = Rules { ..eased_window, initial: 600_000, method: :window(2), median_span: 3 }
  difficulty = each(1, 18_749)
  damaged = Summary {
    ..tracker_on_pace(small, 5).summary(),
    samples: [Sample { difficulty, gap: 60 }; 2],
    next_difficulty: difficulty,
  }

  expect resume_in_each_form(damaged) fails :inconsistent
}

test "a summary resumes after its overdue event has left the window and the recent dates" {
  chosen = Rules {
    ..eased_window,
    method: each(:window(2), :schedule(60)),
    initial: 1 << 40,
    median_span: 2,
  }

  times = times_on_pace(each(1, 3, 5, 70)).map(time => time + 4800)
  summary = tracker_after(chosen, times).summary()
  expect Tracker.resume(chosen, summary).summary() == summary
  if summary.count <= 5 {
    expect resume_in_each_form(with_easing(summary, none)) fails :inconsistent
  }
}

// Even from a difficulty of 1, the last ten events would have doubled it ten times.
test "under a schedule, recent dates that earned no step have to have raised a low difficulty" {
  chosen = Rules { ..eased_window, initial: 600_000, method: :schedule(3600) }
  summary = tracker_on_pace(chosen, 200).summary()
  expect resume_in_each_form(Summary {
    ..summary,
    next_difficulty: each(1, 1023, 600_001),
  }) fails :inconsistent
}

// ---- The total ----

test "a total has to count each event whose difficulty the summary lacks as at least the lowest" {
  (rules, least) = each(
    (by_window, 60_040),
    (by_schedule, 100),
    (Rules { ..by_window, limits: Limits { lowest: 10 } }, 60_400),
  )

  summary = tracker_on_pace(rules, 100).summary()
  expect resume_forged(Summary { ..summary, total_work: least }).total_work == least

  impossible: i128 = each(least - 1, 0, -1, i128.min_value())
  expect resume_forged(Summary { ..summary, total_work: impossible }) fails :inconsistent
}

test "a total has to count each event whose difficulty the summary lacks as at most the highest" {
  (rules, most) = each((by_window, 140_000), (by_schedule, 200_000))
  summary = tracker_on_pace(Rules { ..rules, limits: Limits { highest: 2000 } }, 100).summary()
  expect resume_forged(Summary { ..summary, total_work: most }).total_work == most

  impossible: i128 = each(most + 1, i128.max_value())
  expect resume_forged(Summary { ..summary, total_work: impossible }) fails :inconsistent
}

test "a summary that has every difficulty or every date has only one total" {
  (rules, count) = each(
    (by_window, each(0, 3, 60)),
    (by_schedule, each(0, 3, 11)),
    (Rules { ..by_window, method: :window(2) }, each(3, 11)),
  )

  summary = tracker_on_pace(rules, count).summary()
  expect resume_forged(Summary { ..summary, total_work: 1000 * count }).total_work == 1000 * count

  impossible: i128 = 1000 * count + each(-1, 1)
  expect resume_forged(Summary { ..summary, total_work: impossible }) fails :inconsistent
}
