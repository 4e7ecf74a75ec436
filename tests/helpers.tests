// The rules and histories that the tests share.
import retarget { Event, Rules, Tracker }

pub const by_window = Rules { start: 0, interval: 60, initial: 1000, method: :window(60) }
pub const by_schedule = Rules { ..by_window, method: :schedule(1800) }

// Makes an event of each (time, difficulty).
pub fn events(pairs: [(Int, Int)]) -> List<Event> {
  pairs.map(((time, difficulty)) => Event { time, difficulty })
}

// These are 60, 120, 180 and so on, which is on pace for the start and the interval above.
pub fn times_on_pace(count: Size) -> List<Int> { List.filled_by(count, i => 60 * (i + 1)) }

pub fn history_on_pace(rules: Rules, count: Size) -> List<Event> {
  times_on_pace(count).map(time => Event { time, difficulty: rules.initial })
}

pub fn tracker_on_pace(rules: Rules, count: Size) -> Tracker {
  retarget.verify(rules, history_on_pace(rules, count), now: 60 * count)
}

// Adds an event at each time, with the difficulty that it should have.
pub fn tracker_after(rules: Rules, times: [Int]) -> Tracker {
  var tracker = Tracker.new(rules)
  for time in times {
    tracker.add(Event { time, difficulty: tracker.difficulty_at(time) }, now: time)
  }

  tracker
}
