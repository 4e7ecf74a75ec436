// Whether a minority's fork can beat honest work, if it dates each event as early as is allowed.
// That makes its events ever harder, so that a few lucky wins make most of its total.
import random
import retarget { Event, Method, Rules, Tracker }
import ./helpers { backdated_events, history_on_pace, tracker_on_pace }

const by_window = Rules { start: 0, interval: 60, initial: 60_000, method: :window(60) }
const by_schedule = Rules { ..by_window, method: :schedule(1800) }
const forked_at = 6000
const week = 604_800
const honest_tries = 1000

test "under a window, 49 backdated events have more work than a week of honest ones" {
  events = backdated_events(tracker_on_pace(by_window, 100), 49, now: forked_at)
  expect events.first() == Event { time: 5701, difficulty: 60_000 }
  expect events.last() == Event { time: 5714, difficulty: 271_389_434 }

  fork = retarget.verify(by_window, history_on_pace(by_window, 100) + events, now: forked_at)
  expect fork.total_work == 644_041_375
  expect tracker_on_pace(by_window, 10_180).total_work == 610_800_000
}

test "under a schedule, a fork of 49 backdated events has under a fiftieth of a week's honest work" {
  var fork = tracker_on_pace(by_schedule, 100)
  events = backdated_events(fork, 49, now: forked_at)
  fork.add_all(events, now: forked_at)
  expect fork.total_work == 11_396_517
}

// Returns a fork's total after a week of so many tries a second, with random waits.
fn total_after_week(trunk: Tracker, edit rng: random.Rng, tries: Int, backdates: Bool) -> i128 {
  var fork = copy trunk, time = F64(forked_at)
  loop {
    time -= F64(fork.next_difficulty) / F64(tries) * (1.0 - rng.float()).ln()
    now = time.to_int() else panic("the wait is finite")
    if now > forked_at + week { return fork.total_work else panic("it wasn't resumed") }
    fork.add(fork.next_event(if backdates { Int.min_value() } else { now }), now)
  }
}

// Returns how many of the party's forks beat the honest one. An honest week is slow to run and
// varies little, so each is the rival of 100 forks.
fn wins(method: Method, tries: Int, runs: Int, backdates: Bool) -> Int {
  trunk = tracker_on_pace(Rules { ..by_window, method }, 100)
  var rng = random.new(1), count = 0
  for _ in 0..runs / 100 {
    honest = total_after_week(trunk, edit rng, honest_tries, backdates: false)
    for _ in 0..100 {
      if total_after_week(trunk, edit rng, tries, backdates) > honest { count += 1 }
    }
  }

  count
}

// These are a fifth, a third, 40% and 45% of all effort.
const minorities = [250, 500, 667, 818]

// This is the table in README.md.
test "a backdating minority often beats a window, and seldom a schedule with a long half-life" {
  set_time_limit(120s)
  (method, expected) = each<(Method, [Int; 4])>(
    (:window(60), [5, 189, 499, 777]),
    (:window(1200), [0, 0, 13, 168]),
    (:schedule(60), [4, 88, 205, 347]),
    (:schedule(1800), [0, 0, 0, 48]),
    (:schedule(18_000), [0, 0, 0, 0]),
  )

  expect minorities.map(tries => wins(method, tries, runs: 2000, backdates: true)) == expected
}

test "with honest dates, a fork with 45% of all effort never beats the honest week" {
  expect wins(each(:window(60), :schedule(1800)), minorities[3], runs: 100, backdates: false) == 0
}
