// The package and the plain model are offered the same events, and have to agree on every answer.
import random
import retarget { Easing, Event, Limits, Method, Ratio, Rejected, Rules, Summary, Tracker }
import ./helpers { with_checksum }
import ./model

// With no `false_difficulty`, the event has the right one.
data Offer { time: Int, now: Int? = none, false_difficulty: Int? = none }

fn expect_agreement(rules: Rules, offers: [Offer]) {
  var tracker = Tracker.new(rules), history = List<Event>()
  for offer in offers {
    expect tracker.difficulty_at(offer.time) == model.difficulty_at(rules, history, offer.time)
    expect tracker.next_drop(offer.time) == model.next_drop(rules, history, offer.time)

    event = Event {
      time: offer.time,
      difficulty: offer.false_difficulty else tracker.difficulty_at(offer.time),
    }

    now = offer.now else Int.max_value()
    if model.objection(rules, history, event, now) is some(reason) {
      expect rejection(edit tracker, event, now) == Rejected { index: history.size, reason }
    } else {
      tracker.add(event, now)
      history.push(event)
    }

    // Resuming now and then must make no difference.
    if history.size % 3 == 0 { tracker = Tracker.resume(rules, tracker.summary()) }
    expect tracker.next_difficulty == model.next_difficulty(rules, history)
    expect tracker.total_work == model.total_work(history)
    expect_only_the_total_is_lost(tracker)
  }

  at_once = retarget.verify(rules, history, now: Int.max_value())
  expect at_once.summary() == tracker.summary()
  expect at_once.summary().checksum == model.checksum(at_once.summary())
}

// A summary from before there were totals gets its own back, if it has enough of the history.
fn expect_only_the_total_is_lost(tracker: Tracker) {
  rules = tracker.rules
  has_every_difficulty = rules.method is :window(size) and tracker.count <= size
  has_enough = has_every_difficulty or tracker.count <= rules.median_span

  saved = with_checksum(Summary { ..tracker.summary(), total_work: none })
  expect Tracker.resume(rules, saved).summary()
    == if has_enough { tracker.summary() } else { saved }
}

fn rejection(edit tracker: Tracker, event: Event, now: Int) -> Rejected? {
  tracker.add(event, now) catch rejected { return rejected }
  none
}

test "the package and the model agree on any rules and any times" (
  rules: Rules,
  offers: List<Offer>,
) {
  expect_agreement(rules, offers)
  expect_agreement(rules, offers.sorted_by(offer => offer.time))  // More of these are accepted.
}

test "the package and the model agree at the ends of every range" {
  most = Int.max_value()
  rules = Rules {
    start: each(Int.min_value(), 0, most),
    interval: each(1, most),
    initial: each(1, most),
    method: each(:window(1), :window(2), :window(1 << 31), :schedule(1), :schedule(most)),
    limits: Limits { max_step: Ratio { numerator: each(2, most) } },
    median_span: each(1, most),
  }

  times = [Int.min_value(), -most, 1 - most, most, -1, 0, most - 1, most, most]
  expect_agreement(rules, times.map(time => Offer { time }))
}

test "the package and the model agree on what's in the future, at the ends of every range" {
  most = Int.max_value()
  rules = Rules {
    start: 0,
    interval: each(1, 9, most / 2, most),
    initial: 1000,
    method: each(:window(1), :window(19), :window(1 << 31), :schedule(1)),
    max_ahead: each(none, 0),
  }

  now = each(Int.min_value(), -1, 0, most - 1, most)
  times = [Int.min_value(), -most, -1, 0, 1, 2, 17, 18, 19, most - 2, most - 1, most]
  expect_agreement(rules, times.map(time => Offer { time, now }))
}

test "the package and the model agree on a max_ahead beyond the limit, at the ends of every range" {
  most = Int.max_value()
  (method, interval, max_ahead) = each<(Method, Int, Int)>(
    (:window(1 << 31), each(1, 3), 1 << 27),
    (:window(1 << 31), each(most / 6, most / 6 + 1, most), most),
    (:schedule(each(1, 18, most - 1, most)), each(1, 9, most / 2, most), most),
  )

  rules = Rules { start: 0, interval, initial: 1000, method, max_ahead }
  now = each(Int.min_value(), -1, 0, most - 1, most)
  times = [Int.min_value(), -most, -2, -1, 0, 1, 2, 3, 6, 7, 17, 18, 19, most - 2, most - 1, most]
  expect_agreement(rules, times.map(time => Offer { time, now }))
}

test "the package and the model agree on long histories with clocks that disagree" {
  var rng = random.new(each(1, 2, 3))
  rules = Rules {
    start: 0,
    interval: 60,
    initial: each(5, 1_000_000_000),
    method: each(:window(5), :window(45), :schedule(900)),
    limits: Limits { max_step: Ratio { numerator: 5, denominator: 4 }, lowest: 4 },
    median_span: each(4, 11),
  }

  expect_agreement(rules, List.filled_by(300, i => Offer { time: 55 * i + rng.below(600) - 300 }))
}

test "the package and the model agree on easing at the ends of every range" {
  most = Int.max_value()
  rules = Rules {
    start: each(Int.min_value(), 0),
    interval: 1,
    initial: most,
    method: each(:window(1), :window(1 << 31), :schedule(1), :schedule(most)),
    limits: Limits { max_step: Ratio { numerator: each(2, most) } },
    median_span: each(1, most),
    easing: Easing { after: each(3, most), from: each(0, 3, most) },
  }

  times = [Int.min_value(), -most, 1 - most, -1, 0, 200, most - 1, most, most]
  expect_agreement(rules, times.map(time => Offer { time }))
}

test "the package and the model agree on long histories with overdue and backdated events" {
  var rng = random.new(1)
  rules = Rules {
    start: 0,
    interval: 60,
    initial: 1_000_000,
    method: each(:window(1), :window(5), :window(45), :schedule(900)),
    limits: Limits { max_step: Ratio { numerator: 5, denominator: 4 }, lowest: each(4, 500_000) },
    median_span: each(1, 11),
    easing: each(Easing { after: 180 }, Easing { after: 200, max_steps: 2, from: 50 }),
  }

  var now = 0, offers = List<Offer>()
  for _ in 0..120 {
    now += rng.below(if rng.below(12) == 0 { 900 } else { 50 })
    offers.push(Offer { time: now + rng.below(400) - 250, now })
  }

  expect_agreement(rules, offers)
}
