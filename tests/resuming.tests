// Carrying on from a summary. Each reason to refuse one has a file of its own: other_rules.tests,
// damage.tests and inconsistent.tests.
import retarget { Event, Rejected, Summary, Tracker }
import ./helpers {
  by_schedule, eased_window, overdue_summary, read_back, resume_in_each_form, small_window,
  tracker_after, tracker_on_pace,
}

fn saved() -> Summary { tracker_on_pace(small_window, 4).summary() }

test "a resumed tracker remembers the count, the median and the window" {
  var tracker = Tracker.resume(small_window, saved())
  expect tracker.add(Event { time: 180, difficulty: 1000 }, now: 300) fails Rejected {
    index: 4,
    reason: :too_early(180),
  }

  tracker.add(Event { time: 270, difficulty: 1000 }, now: 300)
  expect tracker.next_difficulty == 1500  // 3000 * 60 / (60 + 2 * 30)
}

test "a summary with an eased event resumes from JSON and from bytes" {
  tracker = Tracker.resume(eased_window, read_back(overdue_summary()))
  expect tracker.next_difficulty == 500 and tracker.difficulty_at(6760) == 250
}

test "verifying finds a date that a wrong clock let in, though resuming doesn't" {
  history = [Event { time: 60, difficulty: 1000 }, Event { time: 1_000_000, difficulty: 1000 }]
  summary = retarget.verify(small_window, history, now: 1_000_000).summary()
  expect Tracker.resume(small_window, summary).summary().latest_time == 1_000_000
  expect retarget.verify(small_window, history, now: 240) fails Rejected {
    index: 1,
    reason: :in_future(252),
  }
}

test "after resuming with the clock set back, an honest event is held until the clock catches up" {
  var tracker = Tracker.resume(by_schedule, tracker_after(by_schedule, [5000]).summary())
  event = tracker.next_event(now: 100)
  expect event == Event { time: 5001, difficulty: 500 }
  expect tracker.add(event, now: 100) fails Rejected { index: 1, reason: :in_future(220) }
  expect tracker.add(event, now: 4880) fails Rejected { index: 1, reason: :in_future(5000) }

  tracker.add(event, now: 4881)
  expect tracker.next_difficulty == 250 and tracker.total_work == 1500
}

test "a summary's refusal says why" {
  expect "{retarget.BadSummary.other_rules}" == "the summary was made under other rules"
  expect "{retarget.BadSummary.damaged}" == "the summary doesn't match its checksum"
  expect "{retarget.BadSummary.inconsistent}" == "the summary's parts contradict each other"
}

test "a count that can't grow is refused, and doesn't overflow" {
  full = Summary { ..saved(), count: Int.max_value(), total_work: 1000 * i128(Int.max_value()) }
  var tracker = resume_in_each_form(full)
  expect tracker.add(tracker.next_event(now: 300), now: 300) fails Rejected {
    reason: :history_full,
    ..,
  }
}
