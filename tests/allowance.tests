// How far ahead of the caller's clock an event may be dated.
import json
import retarget { Event, Rejected, Rules, Tracker }

const rules = Rules { start: 0, interval: 60, initial: 1000, method: :window(60) }
const by_schedule = Rules { ..rules, method: :schedule(1800) }
const most = Int.max_value()

test "an event may be dated up to the clock plus the allowance" {
  var tracker = Tracker.new(rules)
  early = Event { time: 221, difficulty: 1000 }
  expect tracker.add(early, now: 100) fails Rejected { index: 0, reason: :in_future(220) }
  expect tracker.add(Event { ..early, difficulty: 999 }, now: 100) fails Rejected {
    index: 0,
    reason: :wrong_difficulty(1000),
  }

  tracker.add(Event { ..early, time: 220 }, now: 100)
  expect tracker.next_difficulty == 500
  expect retarget.verify(rules, [early], now: 101).count == 1
}

test "a later clock or a larger allowance lets a history in, with the same difficulty" {
  history = [60, 120, 180, 320].map(time => Event { time, difficulty: 1000 })
  expect retarget.verify(rules, history, now: 180) fails Rejected {
    index: 3,
    reason: :in_future(300),
  }

  expect retarget.verify(rules, history, now: 200).next_difficulty == 652
  larger = Rules { ..rules, max_ahead: 140 }
  expect retarget.verify(larger, history, now: 180).next_difficulty == 652
}

test "a window allows up to a tenth of itself, and a schedule allows anything" {
  (base, max_ahead) = each((rules, 0), (rules, 360), (by_schedule, 7200), (by_schedule, most))
  expect Rules { ..base, max_ahead }.allowance() == max_ahead
}

test "rules that allow less than nothing, or over a tenth of their window, are refused" {
  saved = json.encode(Rules { ..rules, max_ahead: 360 })
  changed = saved.replace(`"max_ahead":360`, `"max_ahead":` + each("-1", "361", "7200"))
  expect json.try_decode<Rules>(saved) is not none
  expect json.try_decode<Rules>(changed) is none
}

test "left out, the allowance is two intervals, or a tenth of the window if that's less" {
  expect each(rules, by_schedule).allowance() == 120
  expect Rules { ..rules, method: :window(10) }.allowance() == 60
  expect Rules { ..rules, method: :window(1), interval: 9 }.allowance() == 0
}

test "an allowance may reach beyond the last time that there is" {
  last = Event { time: most, difficulty: 1000 }
  expect retarget.verify(rules, [last], now: most - 10).count == 1

  widest = Rules { ..rules, method: :window(1 << 31), interval: most, max_ahead: most }
  expect retarget.verify(widest, [last], now: each(0, most)).count == 1
}

test "two intervals count in full, even if they don't fit in an Int" {
  expect retarget.verify(
    Rules { ..by_schedule, interval: most },
    [Event { time: most, difficulty: 1000 }],
    now: Int.min_value(),
  ) fails Rejected { index: 0, reason: :in_future(9_223_372_036_854_775_806) }
}

// Returns the first 300 waits at a steady effort, with no luck. The 101st event, which comes at
// 6060, is dated `lie`.
fn waits_with_one_lie(lie: Int) -> List<Int> {
  var tracker = Tracker.new(Rules { ..rules, initial: 60_000, max_ahead: 360 })
  var now = 0, waits = List<Int>()
  for index in 0..300 {
    wait = tracker.next_difficulty.ceil_div(1000)
    waits.push(wait)
    now += wait
    tracker.add(tracker.next_event(if index == 100 { lie } else { now }), now)
  }

  waits
}

test "one event dated ahead doesn't stall a window" {
  expect waits_with_one_lie(13_260) fails Rejected { index: 100, reason: :in_future(6420) }
  expect waits_with_one_lie(6420).all(wait => 51 <= wait <= 61)
}
