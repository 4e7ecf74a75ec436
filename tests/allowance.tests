// How far ahead of the caller's clock an event may be dated.
import retarget { Easing, Event, Rejected, Rules, Tracker }
import ./helpers { by_schedule, by_window, large_window }

const most = Int.max_value()

test "an event may be dated up to the clock plus the allowance" {
  var tracker = Tracker.new(by_window)
  early = Event { time: 221, difficulty: 1000 }
  expect tracker.add(early, now: 100) fails Rejected { index: 0, reason: :in_future(220) }
  expect tracker.add(Event { ..early, difficulty: 999 }, now: 100) fails Rejected {
    index: 0,
    reason: :wrong_difficulty(1000),
  }

  tracker.add(Event { ..early, time: 220 }, now: 100)
  expect tracker.next_difficulty == 500
  expect retarget.verify(by_window, [early], now: 101).count == 1
}

test "a later clock or a larger allowance lets a history in, with the same difficulty" {
  history = [60, 120, 180, 320].map(time => Event { time, difficulty: 1000 })
  expect retarget.verify(by_window, history, now: 180) fails Rejected {
    index: 3,
    reason: :in_future(300),
  }

  expect retarget.verify(by_window, history, now: 200).next_difficulty == 652
  larger = Rules { ..by_window, max_ahead: 140 }
  expect retarget.verify(larger, history, now: 180).next_difficulty == 652
}

test "within the limit, the allowance is max_ahead" {
  (base, max_ahead) = each((by_window, 0), (by_window, 360), (by_schedule, 0), (by_schedule, 1800))
  expect Rules { ..base, max_ahead }.allowance() == max_ahead
}

test "under a window, a max_ahead of over six intervals counts as six" {
  (max_ahead, allowance): (Int?, Int) = each((7200, 360), (360, 360), (359, 359), (none, 120))
  expect Rules { ..large_window, max_ahead }.allowance() == allowance
}

test "under a schedule, max_ahead counts as at most a half-life, or two intervals if that's more" {
  (method, max_ahead, allowance) = each(
    (by_schedule.method, 1799, 1799),
    (by_schedule.method, each(1800, 7200, 86_400, most), 1800),
    (:schedule(60), 7200, 120),
    (:schedule(60), 100, 100),
  )

  expect Rules { ..by_window, method, max_ahead }.allowance() == allowance
}

test "a history with a date beyond the limit verifies once the clock is within the limit of it" {
  history = [Event { time: 7260, difficulty: 60_000 }]
  expect retarget.verify(large_window, history, now: 6899) fails Rejected {
    index: 0,
    reason: :in_future(7259),
  }

  expect retarget.verify(large_window, history, now: 6900).next_difficulty == 30_000
}

test "an event that's dated ahead to earn a step is held to the limit, and not to max_ahead" {
  var tracker = Tracker.new(Rules { ..large_window, initial: 1000, easing: Easing { after: 7200 } })
  eased = Event { time: 7200, difficulty: 500 }
  expect tracker.add(Event { ..eased, difficulty: 1000 }, now: 6839) fails Rejected {
    index: 0,
    reason: :wrong_difficulty(500),
  }

  expect tracker.add(eased, now: 6839) fails Rejected { index: 0, reason: :in_future(7199) }
  tracker.add(eased, now: 6840)
  expect tracker.next_difficulty == 250 and tracker.total_work == 500
}

test "with no max_ahead, the allowance is two intervals, or a tenth of the window if that's less" {
  expect each(by_window, by_schedule).allowance() == 120
  expect Rules { ..by_window, method: :window(10) }.allowance() == 60
  expect Rules { ..by_window, method: :window(1), interval: 9 }.allowance() == 0
}

test "an allowance may reach beyond the last time that there is" {
  last = Event { time: most, difficulty: 1000 }
  expect retarget.verify(by_window, [last], now: most - 10).count == 1

  widest = Rules { ..by_window, method: :window(1 << 31), interval: most, max_ahead: most }
  expect retarget.verify(widest, [last], now: each(0, most)).count == 1
}

test "an allowance of two intervals counts in full, even if it doesn't fit in an Int" {
  expect retarget.verify(
    Rules { ..by_schedule, interval: most },
    [Event { time: most, difficulty: 1000 }],
    now: Int.min_value(),
  ) fails Rejected { index: 0, reason: :in_future(9_223_372_036_854_775_806) }
}
