// A history's total work, in a tracker and in its summary.
import retarget { Easing, Event, Rejected, Rules, Summary, Tracker }
import ./helpers { by_schedule, by_window, events, read_back, resume_forged, tracker_on_pace }

const now = 10_000

test "the total begins at 0, and each event adds its difficulty" {
  history = events([(40, 1000), (100, 1500)])
  var tracker = Tracker.new(by_window)
  expect tracker.total_work == 0
  tracker.add(history[0], now)
  expect tracker.total_work == 1000
  tracker.add(history[1], now)
  expect tracker.total_work == 2500
  expect retarget.verify(by_window, history, now).total_work == 2500
}

test "a rejected event adds nothing to the total, and a batch counts up to its wrong one" {
  var tracker = tracker_on_pace(by_window, 3)
  expect tracker.total_work == 3000
  expect tracker.add(Event { time: 240, difficulty: 999 }, now) fails Rejected { index: 3, .. }
  expect tracker.total_work == 3000

  batch = events([(240, 1000), (300, 1000), (360, 1)])
  expect tracker.add_all(batch, now) fails Rejected { index: 5, .. }
  expect tracker.total_work == 5000
}

test "a backdated event counts in full toward the total" {
  var tracker = tracker_on_pace(by_window, 3)
  tracker.add(Event { time: 130, difficulty: 1000 }, now)
  expect tracker.total_work == 4000
}

test "each fork has its own total, and a longer one that was eased has less" {
  trunk = tracker_on_pace(Rules { ..by_window, easing: Easing { after: 240 } }, 3)
  var honest = copy trunk, eased = copy trunk
  honest.add_all(events([(240, 1000), (300, 1000)]), now)
  eased.add_all(events([(1140, 63), (1141, 89), (1142, 96), (1143, 104)]), now)
  expect honest.total_work == 5000 and eased.total_work == 3352 and trunk.total_work == 3000
}

test "events that a summary no longer holds still count toward the total once it's resumed" {
  tracker = tracker_on_pace(each(by_window, by_schedule), 100)
  expect tracker.total_work == 100_000

  var resumed = Tracker.resume(tracker.rules, read_back(tracker.summary()))
  expect resumed.total_work == 100_000
  resumed.add(Event { time: 6060, difficulty: 1000 }, now)
  expect resumed.total_work == 101_000
}

test "the total is exact beyond the largest Int" {
  tracker = tracker_on_pace(Rules { ..each(by_window, by_schedule), initial: Int.max_value() }, 3)
  expect "{try tracker.total_work}" == "27670116110564327421"

  resumed = Tracker.resume(tracker.rules, read_back(tracker.summary()))
  expect resumed.total_work == tracker.total_work
}

test "the longest history of the hardest events doesn't overflow the total" {
  most = Int.max_value()
  summary = Summary {
    ..tracker_on_pace(Rules { ..by_window, initial: most }, 100).summary(),
    count: most - 1,
    total_work: i128(most - 1) * most,
  }

  var tracker = resume_forged(summary)
  tracker.add(Event { time: 6060, difficulty: most }, now)
  expect Tracker.resume(tracker.rules, tracker.summary()).total_work == i128(most) * most
}
