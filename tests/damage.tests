// A summary that has been damaged since it was saved must not resume.
import json
import retarget { Event, Rules, Summary, Tracker }

const by_schedule = Rules { start: 0, interval: 60, initial: 1000, method: :schedule(1800) }

fn on_pace(rules: Rules, count: Size) -> Summary {
  history = List.filled_by(count, i => Event { time: 60 * (i + 1), difficulty: 1000 })
  retarget.verify(rules, history, now: 60 * count).summary()
}

fn resume_json(rules: Rules, saved: Str) -> Tracker {
  Tracker.resume(rules, json.decode<Summary>(saved))
}

test "a summary with one wrong digit in a date is refused" {
  saved = json.encode(on_pace(by_schedule, 100))
  var tracker = resume_json(by_schedule, saved)
  tracker.add(Event { time: 5730, difficulty: 1000 }, now: 6000)
  expect tracker.next_difficulty == 1023

  expect resume_json(by_schedule, saved.replace("5700", "5790")) fails retarget.BadSummary(_)
}
