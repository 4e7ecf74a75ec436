// A shared world wants one rare find every ten minutes, while its players come and go.
import json
import random
import retarget { Event, Rules, Summary, Tracker }

// A clock may be two minutes ahead of ours.
const rules = Rules { start: 0, interval: 600, initial: 6000, method: :window(60), max_ahead: 120 }
const finds_per_row = 200

// Each second, each player has a chance of 1 in the difficulty.
fn seconds_until_find(edit rng: random.Rng, players: Int, difficulty: retarget.Difficulty) -> Int {
  var seconds = 1
  while rng.below(difficulty) >= players { seconds += 1 }
  seconds
}

// Adds a find that's made at `now`, and moves the world's clock on if it has to wait.
fn add_find(edit tracker: Tracker, edit now: Int) -> Event {
  event = tracker.next_event(now)

  // In a rush, even an honest find can be dated too far ahead. Hold it until the clock allows it.
  // A program with a real clock sleeps here, and then reads that clock again.
  while event.time > now + tracker.rules.allowance() { now += 1 }

  tracker.add(event, now)
  event
}

// A schedule makes up lost time, so after a month's closure, many finds come in each second.
fn show_rush(edit rng: random.Rng) {
  var tracker = Tracker.new(Rules { ..rules, method: :schedule(18_000) })
  var now = 30 * 24 * 3600, held = 0
  while tracker.count < 4000 {
    now += 1
    for _player in 0..50 {
      if rng.below(tracker.next_difficulty) != 0 { continue }
      found_at = now
      _ = add_find(edit tracker, edit now)
      if now > found_at { held += 1 }
    }
  }

  Console.print("On a schedule, after a month's closure: {held} of {tracker.count} finds were held")
}

fn main() {
  var tracker = Tracker.new(rules), history = List<Event>(), rng = random.new(1), now = 0
  for players in [10, 10, 500, 500, 500, 50, 50] {
    began = now
    for _ in 0..finds_per_row {
      now += seconds_until_find(edit rng, players, tracker.next_difficulty)
      history.push(add_find(edit tracker, edit now))
    }

    pace = (now - began) / finds_per_row
    Console.print("{players} players: a find every {pace} s, difficulty {tracker.next_difficulty}")
  }

  newcomer = retarget.verify(rules, history, now)
  Console.print("From the whole history: difficulty {newcomer.next_difficulty}")

  saved = json.encode(tracker.summary())
  restarted = Tracker.resume(rules, json.decode<Summary>(saved))
  Console.print("From a summary: difficulty {restarted.next_difficulty}")

  history[700].time -= 24 * 3600
  _ = retarget.verify(rules, history, now) catch rejected {
    Console.print("With one find backdated by a day: {rejected}")
  }

  show_rush(edit rng)
}
