import json
import retarget { Event, Rules, Summary, Tracker }

const launch = 1_767_225_600  // This is in Unix seconds, but any unit of time will do.

// One event every 60 seconds. These rules believe dates up to two intervals ahead of our clock.
const rules = Rules { start: launch, interval: 60, initial: 1000, method: :window(60) }

fn read_clock() -> Int { Clock.now().seconds() }

// Adds an event for a try of our own that has just won.
fn add_win(edit tracker: Tracker) {
  var now = read_clock()
  event = tracker.next_event(now)

  // In a rush, even an honest event can be dated too far ahead. Hold it until the clock allows it.
  while event.time > now + tracker.rules.allowance() and Timer.sleep(1s) is :woke {
    now = read_clock()
  }

  tracker.add(event, now)
}

fn main() {
  history = [Event { time: launch + 40, difficulty: 1000 }]

  var tracker = retarget.verify(rules, history, read_clock())  // Fails with the first wrong entry.
  Console.print("{tracker.next_difficulty}")                   // 1500, since that event came early.

  add_win(edit tracker)

  saved = json.encode(tracker.summary())
  resumed = Tracker.resume(rules, json.decode<Summary>(saved))
  Console.print("{resumed.count} events")  // 2 events
}
