// With easing, a summary's parts have to agree on the steps that its times earned, and no others.
import retarget { Easing, Event, Rules, Sample, Summary, Tracker }
import ./helpers {
  overdue_summary, read_back, resume_in_each_form, times_on_pace, tracker_after, tracker_on_pace,
}
import ./model

const easing = Easing { after: 240 }
const rules = Rules { start: 0, interval: 60, initial: 1000, method: :window(60), easing }

fn with_easing(summary: Summary, other: Easing?) -> Summary {
  Summary { ..summary, rules: Rules { ..summary.rules, easing: other } }
}

test "a summary with an eased event resumes from JSON and from bytes" {
  tracker = Tracker.resume(rules, read_back(overdue_summary()))
  expect tracker.next_difficulty == 500 and tracker.difficulty_at(6760) == 250
}

test "a summary whose easing was changed is damaged, and its drop wasn't earned" {
  changed = with_easing(
    overdue_summary(),
    each(Easing { after: 600 }, Easing { ..easing, from: 101 }, none),
  )

  expect Tracker.resume(changed.rules, changed) fails :damaged
  expect resume_in_each_form(changed) fails :inconsistent
}

// The window holds 1000 and then `difficulty`, and the next difficulty is the one they call for.
fn window_ending(difficulty: retarget.Difficulty, gap: Size, chosen: Easing = easing) -> Summary {
  small = Rules { ..rules, method: :window(2), median_span: 1, easing: chosen }
  events = [Event { time: 60, difficulty: 1000 }, Event { time: 60 + gap, difficulty }]
  Summary {
    rules: small,
    count: 101,
    next_difficulty: model.next_difficulty(small, events),
    latest_time: 6000 + gap,
    recent_times: [6000 + gap],
    samples: [Sample { difficulty: 1000, gap: 60 }, Sample { difficulty, gap: u64(gap) }],
  }
}

test "in a window, a difficulty is within one step of the last, and then down by all that it earned" {
  (gap, chosen, least, most) = each(
    (239, easing, 500, 2000),
    (240, easing, 250, 1000),
    (720, easing, 63, 250),
    (720, Easing { ..easing, max_steps: 2 }, 125, 500),
    (720, Easing { ..easing, from: 100 }, 63, 250),
    (720, Easing { ..easing, from: 101 }, 500, 2000),
  )

  expect resume_in_each_form(window_ending(each(least, most), gap, chosen)).count == 101

  beyond = window_ending(each(least - 1, most + 1), gap, chosen)
  expect resume_in_each_form(beyond) fails :inconsistent
}

test "a window that has every event has to have exactly the eased difficulties" {
  summary = tracker_after(rules, times_on_pace(20) + [1720]).summary()
  expect resume_in_each_form(summary).summary() == summary

  // The method's own step could have made up for the one that's missing, but it didn't call for it.
  fewer = each(Easing { after: 261 }, Easing { ..easing, max_steps: 1 })
  expect resume_in_each_form(with_easing(summary, fewer)) fails :inconsistent
}

// Five steps from 600,000 reach 18,750. The window took 120, which leaves 180 for all before it.
test "a window can't be further below the initial difficulty than its count and its times allow" {
  small = Rules { ..rules, initial: 600_000, method: :window(2), median_span: 3 }
  difficulty = each(1, 18_749)
  damaged = Summary {
    ..tracker_on_pace(small, 5).summary(),
    samples: [Sample { difficulty, gap: 60 }; 2],
    next_difficulty: difficulty,
  }

  expect resume_in_each_form(damaged) fails :inconsistent
}

test "a summary resumes after its overdue event has left the window and the recent dates" {
  chosen = Rules {
    ..rules,
    method: each(:window(2), :schedule(60)),
    initial: 1 << 40,
    median_span: 2,
  }

  times = times_on_pace(each(1, 3, 5, 70)).map(time => time + 4800)
  summary = tracker_after(chosen, times).summary()
  expect Tracker.resume(chosen, summary).summary() == summary
  if summary.count <= 5 {
    expect resume_in_each_form(with_easing(summary, none)) fails :inconsistent
  }
}

// Even from a difficulty of 1, the last ten events would have doubled it ten times.
test "under a schedule, recent dates that earned no step have to have raised a low difficulty" {
  chosen = Rules { ..rules, initial: 600_000, method: :schedule(3600) }
  summary = tracker_on_pace(chosen, 200).summary()
  expect resume_in_each_form(Summary {
    ..summary,
    next_difficulty: each(1, 1023, 600_001),
  }) fails :inconsistent
}
