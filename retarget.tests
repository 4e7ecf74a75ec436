import ./tests/helpers { events, history_on_pace, tracker_after, tracker_on_pace }

const by_window = Rules {
  start: 0,
  interval: 60,
  initial: 1000,
  method: :window(3),
  median_span: 3,
  max_ahead: 0,
}

const by_schedule = Rules { ..by_window, method: :schedule(600) }
const any_time = Int.max_value()

test "events exactly on pace leave the difficulty alone" {
  rules = each(by_window, by_schedule)
  times = [60, 120, 180, 240, 300]
  expect tracker_after(rules, times[..each(0..=5)]).next_difficulty == 1000
}

test "fast events raise the difficulty, and slow ones lower it" {
  expect tracker_after(by_window, [40]).next_difficulty == 1500
  expect tracker_after(by_window, [80]).next_difficulty == 750
  expect tracker_after(by_schedule, [30, 60]).next_difficulty == 1072  // 2^0.1
  expect tracker_after(by_schedule, [360]).next_difficulty == 707      // 2^-0.5
}

test "events that keep coming early or late take the difficulty to each end, and back" {
  limits = Limits {
    max_step: each(Ratio { numerator: 2 }, Ratio { numerator: 5, denominator: 4 }),
    lowest: 4,
    highest: 5000,
  }

  var tracker = Tracker.new(Rules { ..each(by_window, by_schedule), limits }), now = 0
  for (gap, count, end) in [(50, 200, 5000), (70, 800, 4), (50, 800, 5000)] {
    for _ in 0..count {
      now += gap
      tracker.add(tracker.next_event(now), any_time)
    }

    expect tracker.next_difficulty == end
  }
}

// At a difficulty of 2 these events would take 82, which is further from 60.
test "a window stays at the nearest whole difficulty, and leaves it when another is as near" {
  rules = Rules { ..by_window, initial: 1 }
  expect tracker_after(rules, List.filled_by(50, i => 41 * (i + 1))).next_difficulty == 1
  expect tracker_after(rules, [40]).next_difficulty == 2
}

test "a wild time moves the difficulty by no more than the ratio" {
  expect tracker_after(each(by_window, by_schedule), [any_time]).next_difficulty == 500
  expect tracker_after(by_window, [Int.min_value()]).next_difficulty == 2000
}

test "an event at or before the recent median is rejected" {
  var tracker = tracker_after(each(by_window, by_schedule), [60, 120, 180, 240, 300])
  expect tracker.add(
    Event { time: each(Int.min_value(), 239, 240), difficulty: 1000 },
    any_time,
  ) fails Rejected { index: 5, reason: :too_early(240) }

  tracker.add(Event { time: 241, difficulty: 1000 }, any_time)
  expect tracker.count == 6
}

test "with an even median_span, an event has to follow the later of the two times in the middle" {
  var tracker = tracker_on_pace(Rules { ..helpers.by_window, median_span: 4 }, 5)
  expect tracker.add(Event { time: 240, difficulty: 1000 }, now: 300) fails Rejected {
    index: 5,
    reason: :too_early(240),
  }

  tracker.add(Event { time: 241, difficulty: 1000 }, now: 300)
  expect tracker.next_difficulty == 1400 and tracker.total_work == 6000
}

test "an event with any other difficulty is rejected, even if it's in the future too" {
  var tracker = Tracker.new(by_window)
  expect tracker.add(
    Event { time: 60, difficulty: each(-1, 0, 999, 1001) },
    each(59, 60),
  ) fails Rejected { index: 0, reason: :wrong_difficulty(1000) }
}

test "an event with every fault is rejected as too early" {
  var tracker = tracker_after(by_window, [60, 120, 180])
  expect tracker.add(Event { time: 100, difficulty: 7 }, now: 99) fails Rejected {
    index: 3,
    reason: :too_early(120),
  }
}

test "an event in the future is accepted once its time has come" {
  var tracker = Tracker.new(by_window)
  event = Event { time: 60, difficulty: 1000 }
  expect tracker.add(event, now: 59) fails Rejected { index: 0, reason: :in_future(59) }
  tracker.add(event, now: 60)
}

test "going back in time and forward again doesn't count that time twice" {
  rules = each(by_window, by_schedule)
  expect tracker_after(rules, [60, 120, 180, 121, 240]).next_difficulty
    == tracker_after(rules, [60, 120, 180, 180, 240]).next_difficulty
}

test "under a schedule, dates before the start take no time" {
  var tracker = Tracker.new(helpers.by_schedule)
  tracker.add_all(events([(-500, 1000), (-499, 1023), (180, 1047)]), now: 180)
  expect tracker.next_difficulty == 1000 and tracker.total_work == 3070
}

// The time that's taken from one event goes to the next, which a window weighs more.
test "backdating can make a later event easier under a window, though not the next one" {
  expect tracker_after(by_window, [180]).next_difficulty == 500
  expect tracker_after(by_window, [120]).next_difficulty == 500
  expect tracker_after(by_window, [180, 210]).next_difficulty == 500
  expect tracker_after(by_window, [120, 210]).next_difficulty == 400
}

test "a slow clock's event is dated just after the median" {
  tracker = tracker_after(by_window, [60, 120, 180])
  expect tracker.next_event(now: 200) == Event { time: 200, difficulty: 1000 }
  expect tracker.next_event(now: each(5, 120, 121)) == Event { time: 121, difficulty: 1000 }
}

test "no event can follow the end of time" {
  expect tracker_after(by_window, [any_time]).next_event(now: 60) fails Rejected {
    index: 1,
    reason: :too_early(_),
  }
}

test "a rejection says which event is wrong, and why" {
  expect "{Rejected { index: 4, reason: :too_early(120) }}"
    == "event 4 must be dated after 120, the recent median"
  expect "{Rejected { index: 4, reason: :wrong_difficulty(9) }}" == "event 4 must have difficulty 9"
  expect "{Rejected { index: 4, reason: :in_future(70) }}"
    == "event 4 is dated in the future, after 70"
  expect "{Rejected { index: 4, reason: :history_full }}"
    == "event 4 is one more than a history can count"
}

test "an empty history has the initial difficulty" {
  expect verify(each(by_window, by_schedule), [], now: 0).next_difficulty == 1000
}

test "verifying names the first of several wrong entries" {
  var history = history_on_pace(by_window, 10)
  history[4].difficulty = 999
  history[7].time = 0
  expect verify(each(by_window, by_schedule), history, now: 540) fails Rejected {
    index: 4,
    reason: :wrong_difficulty(1000),
  }
}

test "a batch is added up to its wrong entry, which is numbered within the whole history" {
  var history = history_on_pace(by_window, 10)
  history[7].time = 0
  var tracker = verify(by_window, history[..5], any_time)
  expect tracker.add_all(history[5..], any_time) fails Rejected { index: 7, .. }
  expect tracker == verify(by_window, history[..7], any_time)
}
