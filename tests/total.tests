// A history's total work, in a tracker and in its summary.
import bytes
import json
import retarget { Easing, Event, Rejected, Rules, Summary, Tracker }

const by_window = Rules { start: 0, interval: 60, initial: 1000, method: :window(60) }
const by_schedule = Rules { ..by_window, method: :schedule(1800) }
const now = 10_000

fn events(pairs: [(Int, Int)]) -> List<Event> {
  pairs.map(((time, difficulty)) => Event { time, difficulty })
}

fn on_pace(rules: Rules, count: Size) -> Tracker {
  history = List.filled_by(count, i => Event { time: 60 * (i + 1), difficulty: rules.initial })
  retarget.verify(rules, history, now)
}

// Reads a summary back from JSON and from bytes, and resumes it.
fn save_and_resume(summary: Summary) -> Tracker {
  read = each(
    json.try_decode<Summary>(json.encode(summary)),
    bytes.try_decode<Summary>(bytes.encode(summary)),
  )

  Tracker.resume(summary.rules, read else panic("it didn't read back"))
}

test "the total begins at 0, and each event adds its difficulty" {
  history = events([(40, 1000), (100, 1500)])
  var tracker = Tracker.new(by_window)
  expect tracker.total_work == 0
  tracker.add(history[0], now)
  expect tracker.total_work == 1000
  tracker.add(history[1], now)
  expect tracker.total_work == 2500
  expect retarget.verify(by_window, history, now).total_work == 2500
}

test "a rejected event adds nothing, and a batch counts up to its wrong one" {
  var tracker = on_pace(by_window, 3)
  expect tracker.total_work == 3000
  expect tracker.add(Event { time: 240, difficulty: 999 }, now) fails Rejected { index: 3, .. }
  expect tracker.total_work == 3000

  batch = events([(240, 1000), (300, 1000), (360, 1)])
  expect tracker.add_all(batch, now) fails Rejected { index: 5, .. }
  expect tracker.total_work == 5000
}

test "a backdated event counts in full" {
  var tracker = on_pace(by_window, 3)
  tracker.add(Event { time: 130, difficulty: 1000 }, now)
  expect tracker.total_work == 4000
}

test "each fork has its own total, and a longer one that was eased has less" {
  trunk = on_pace(Rules { ..by_window, easing: Easing { after: 240 } }, 3)
  var honest = copy trunk, eased = copy trunk
  honest.add_all(events([(240, 1000), (300, 1000)]), now)
  eased.add_all(events([(1140, 63), (1141, 89), (1142, 96), (1143, 104)]), now)
  expect honest.total_work == 5000 and eased.total_work == 3352 and trunk.total_work == 3000
}

test "events that a summary no longer holds still count once it's resumed" {
  tracker = on_pace(each(by_window, by_schedule), 100)
  expect tracker.total_work == 100_000

  var resumed = save_and_resume(tracker.summary())
  expect resumed.total_work == 100_000
  resumed.add(Event { time: 6060, difficulty: 1000 }, now)
  expect resumed.total_work == 101_000
}

test "the total is exact beyond the largest Int" {
  tracker = on_pace(Rules { ..each(by_window, by_schedule), initial: Int.max_value() }, 3)
  expect "{try tracker.total_work}" == "27670116110564327421"
  expect save_and_resume(tracker.summary()).total_work == tracker.total_work
}

test "a summary whose total was changed or removed is damaged" {
  summary = on_pace(each(by_window, by_schedule), 100).summary()
  total_work: i128? =
    each(100_001, 100_000 + (i128(1) << 64), i128.min_value(), i128.max_value(), none)
  expect save_and_resume(Summary { ..summary, total_work }) fails :damaged
}
