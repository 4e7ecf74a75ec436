// What one event that's dated ahead does to the pace, at a steady effort and with no luck.
import retarget { Limits, Ratio, Rejected, Rules, Tracker }
import ./helpers { large_window }

const rules = Rules { start: 0, interval: 60, initial: 60_000, method: :window(60), max_ahead: 360 }
const by_schedule = Rules { ..rules, method: :schedule(1800), max_ahead: 86_400 }
const day = 86_400

// The event at `index` is dated this far ahead of the true time.
data Lie { index: Int, ahead: Int }

// Nobody tries for this long before the event at `index`.
data Outage { index: Int = 0, length: Int = 0 }

fn wait_at(difficulty: Int) -> Int { difficulty.ceil_div(1000) }

// Returns each event's difficulty.
fn run(chosen: Rules, count: Int, lie: Lie, outage: Outage = Outage {}) -> List<Int> {
  var tracker = Tracker.new(chosen), now = 0, difficulties = List<Int>()
  for index in 0..count {
    difficulties.push(tracker.next_difficulty)
    now += wait_at(tracker.next_difficulty)
    if index == outage.index { now += outage.length }
    tracker.add(tracker.next_event(if index == lie.index { now + lie.ahead } else { now }), now)
  }

  difficulties
}

// Returns each event's wait, less any outage.
fn waits(chosen: Rules, count: Int, lie: Lie, outage: Outage = Outage {}) -> List<Int> {
  run(chosen, count, lie, outage).map(wait_at)
}

test "one event dated ahead doesn't stall a window" {
  expect waits(rules, 300, Lie { index: 100, ahead: 7200 }) fails Rejected {
    index: 100,
    reason: :in_future(6420),
  }

  expect waits(rules, 300, Lie { index: 100, ahead: 360 }).all(wait => 51 <= wait <= 61)
}

test "one event dated ahead doesn't stall a large window that has no events yet" {
  expect waits(large_window, 3000, Lie { index: 0, ahead: each(7200, 361) }) fails Rejected {
    index: 0,
    reason: :in_future(420),
  }

  expect waits(large_window, 3000, Lie { index: 0, ahead: 360 }).max() == 232
}

test "one event dated ahead doesn't stall a large window that's full, after a week's outage" {
  outage = Outage { index: 2400, length: 7 * day }
  expect waits(large_window, 5000, Lie { index: 2400, ahead: 7200 }, outage) fails Rejected {
    index: 2400,
    reason: :in_future(749_220),
  }

  expect waits(large_window, 5000, Lie { index: 2400, ahead: 360 }, outage).max() == 60
}

// The honest events that follow take no time, so each step is as large as the ratio allows. These
// are among the worst that a search found with times in seconds.
test "in the rush after an outage, a larger ratio lets one date do a window more harm" {
  (numerator, outage, index, longest) = each(
    (2, Outage { index: 60, length: 365 * day }, 81, 344),
    (16, Outage { index: 60, length: 365 * day }, 64, 3987),
    (1000, Outage { index: 1, length: 7 * day }, 5, 249_488),
  )

  chosen = Rules { ..rules, limits: Limits { max_step: Ratio { numerator } } }
  expect waits(chosen, 700, Lie { index, ahead: 360 }, outage).max() == longest
  expect waits(chosen, 700, Lie { index, ahead: 0 }, outage).max() == 60
}

test "with times in thousandths, one date can lead to a wait of nearly seven intervals" {
  fine = Rules { ..rules, interval: 60_000, initial: 60_000_000, max_ahead: 360_000 }
  outage = Outage { index: 1, length: 9_385_889_612 }
  expect (try waits(fine, 400, Lie { index: 18, ahead: 356_911 }, outage).max()) / 6000 == 67
}

test "one event dated ahead doesn't make a schedule give away a day" {
  expect run(by_schedule, 3000, Lie { index: 100, ahead: each(86_400, 1801) }) fails Rejected {
    index: 100,
    reason: :in_future(7860),
  }

  difficulties = run(by_schedule, 3000, Lie { index: 100, ahead: 1800 })
  expect difficulties.min() == 30_000
  expect difficulties.all(difficulty => 30 <= wait_at(difficulty) <= 72)
}

type DrawnSize = Int where 1 <= it <= 1500
type DrawnIndex = Int where 0 <= it <= 1500
type DrawnLength = Int where 0 <= it <= 1_000_000_000
type Percent = Int where 0 <= it <= 100

// A finer unit of time is harsher, since rounding a wait up does less to slow a rush.
test "no date that a window accepts leads to a wait of eight intervals" (
  size: DrawnSize,
  share_of_tenth: Percent,
  outage_index: DrawnIndex,
  outage_length: DrawnLength,
  delay: DrawnIndex,
) {
  interval = each(60, 60_000)
  max_ahead = size * interval / 10 * share_of_tenth / 100
  chosen = Rules { ..rules, interval, initial: 1000 * interval, method: :window(size), max_ahead }
  lie = Lie { index: outage_index + delay, ahead: Int(chosen.allowance()) }
  outage = Outage { index: outage_index, length: outage_length }
  expect (try waits(chosen, lie.index + 2 * size + 100, lie, outage).max()) < 8 * interval
}

type DrawnHalfLife = Int where 1 <= it <= 86_400

test "no date that a schedule accepts gives events away, or leads to a long wait" (
  half_life: DrawnHalfLife,
  max_ahead: DrawnLength,
  index: DrawnIndex,
) {
  chosen = Rules { ..rules, method: :schedule(half_life), max_ahead }
  difficulties = run(chosen, index + 3000, Lie { index, ahead: Int(chosen.allowance()) })
  (lowest, longest) = (try difficulties.min(), wait_at(try difficulties.max()))
  if half_life >= 2 * rules.interval {
    expect lowest >= rules.initial / 2 and longest < rules.interval * 3 / 2
  } else if half_life >= rules.interval {
    expect lowest >= rules.initial * 49 / 100 and longest <= 2 * rules.interval
  } else {
    // These swing whatever the dates, as the next test shows, so only their mean is steady.
    expect (difficulties.sum(wait_at) - difficulties.size * rules.interval).abs() < 1800
  }
}

test "a half-life far below the interval swings after one false date, or one honest late event" {
  chosen = Rules { ..rules, method: :schedule(2), max_ahead: 1 }
  expect run(chosen, 3000, Lie { index: 0, ahead: 1 }).min() == 332

  truth = Lie { index: 0, ahead: 0 }
  expect any length in 1..120 { run(chosen, 3000, truth, Outage { length }).min() == 15 }
}
