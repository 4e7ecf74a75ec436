// The rules, histories and summaries that the tests share.
import bytes
import json
import retarget { Easing, Event, Limits, Rules, Summary, Tracker }
import ./model

pub const by_window = Rules { start: 0, interval: 60, initial: 1000, method: :window(60) }
pub const by_schedule = Rules { ..by_window, method: :schedule(1800) }
pub const eased_window = Rules { ..by_window, easing: Easing { after: 240 } }

// Four events are enough for one to leave both its window and its median's span.
pub const small_window = Rules {
  ..by_window,
  method: :window(2),
  limits: Limits { highest: 5000 },
  median_span: 3,
}

// Its `max_ahead` is a tenth of the window, which is allowed, but far beyond the limit.
pub const large_window = Rules {
  ..by_window,
  initial: 60_000,
  method: :window(1200),
  max_ahead: 7200,
}

// Makes an event of each (time, difficulty).
pub fn events(pairs: [(Int, Int)]) -> List<Event> {
  pairs.map(((time, difficulty)) => Event { time, difficulty })
}

// These are 60, 120, 180 and so on, which is on pace for the start and the interval above.
pub fn times_on_pace(count: Size) -> List<Int> { List.filled_by(count, i => 60 * (i + 1)) }

pub fn history_on_pace(rules: Rules, count: Size) -> List<Event> {
  times_on_pace(count).map(time => Event { time, difficulty: rules.initial })
}

pub fn tracker_on_pace(rules: Rules, count: Size) -> Tracker {
  retarget.verify(rules, history_on_pace(rules, count), now: 60 * count)
}

// Adds an event at each time, with the difficulty that it should have.
pub fn tracker_after(rules: Rules, times: [Int]) -> Tracker {
  var tracker = Tracker.new(rules)
  for time in times {
    tracker.add(Event { time, difficulty: tracker.difficulty_at(time) }, now: time)
  }

  tracker
}

// Returns the events that follow if each is dated as early as is allowed.
pub fn backdated_events(trunk: Tracker, count: Size, now: Int) -> List<Event> {
  var fork = copy trunk, made = List<Event>()
  for _ in 0..count {
    event = fork.next_event(Int.min_value())
    fork.add(event, now)
    made.push(event)
  }

  made
}

// Its last event waited long enough for two steps down.
pub fn overdue_summary() -> Summary {
  history = history_on_pace(eased_window, 100) + [Event { time: 6520, difficulty: 250 }]
  retarget.verify(eased_window, history, now: 6520).summary()
}

// The test is run for both formats.
pub fn read_back(summary: Summary) -> Summary {
  found = each(
    json.try_decode<Summary>(json.encode(summary)),
    bytes.try_decode<Summary>(bytes.encode(summary)),
  )

  found else panic("it didn't read back")
}

// Gives a summary the checksum that matches the rest of it, as a forger would.
pub fn with_checksum(summary: Summary) -> Summary {
  Summary { ..summary, checksum: model.checksum(summary) }
}

// Resumes a summary under its own rules with a forged checksum, so only its parts can refuse it.
pub fn resume_forged(edited: Summary) -> Tracker {
  Tracker.resume(edited.rules, read_back(with_checksum(edited)))
}

// Tries a forgery with no total too, so that the total's check can't stand in for another, and then
// as the oldest summaries are, with no checksum either.
pub fn resume_in_each_form(edited: Summary) -> Tracker {
  oldest = Summary { ..edited, total_work: none, checksum: none }
  each(resume_forged(edited), resume_forged(oldest), Tracker.resume(edited.rules, oldest))
}
