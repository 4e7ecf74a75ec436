// What easing does to the pace, with honest dates and with false ones.
import random
import retarget { Easing, Limits, Method, Ratio, Rules, Tracker }

const easing = Easing { after: 240 }
const rules = Rules { start: 0, interval: 60, initial: 60_000, method: :window(60), easing }

type Lottery { tracker: Tracker, rng: random.Rng, now: Int = 0 }

fn Lottery.new(chosen: Rules, seed: Int) -> Lottery {
  Lottery { tracker: Tracker.new(chosen), rng: random.new(seed) }
}

fn Lottery.any_wins(edit self, tries: Int, dated: Int) -> Bool {
  all_lose = (1.0 - 1.0 / F64(@tracker.difficulty_at(dated))).powi(tries)
  @rng.float() >= all_lose
}

// Returns how long the events took, with so many tries in each unit of time.
fn Lottery.run(edit self, events: Int, tries: Int) -> Int {
  began = @now
  for _ in 0..events {
    loop {
      @now += 1
      if @any_wins(tries, dated: @now) { break }
    }

    @tracker.add(@tracker.next_event(@now), @now)
  }

  @now - began
}

// Returns the mean wait of 20,000 events, in thousandths of the target.
fn pace_under(chosen: Rules) -> Int {
  var lottery = Lottery.new(chosen, seed: 1)
  lottery.run(20_000, tries: 1000) / (20 * 60)
}

test "with easing, honest events keep the pace to within 2%" {
  expect 980 <= pace_under(Rules { ..rules, method: each(:window(60), :schedule(1800)) }) < 1020
}

test "an eased window runs about 2% fast with the shortest after, or 5% with a huge ratio too" {
  shortest = Rules { ..rules, easing: Easing { after: 180 } }
  steep = Rules { ..shortest, limits: Limits { max_step: Ratio { numerator: 1000 } } }
  expect 975 <= pace_under(shortest) <= 985
  expect 945 <= pace_under(steep) <= 960
  expect 998 <= pace_under(Rules { ..steep, method: :schedule(1800) }) < 1002
}

test "with easing, an event takes under 35 intervals when effort falls to a thousandth" {
  method = each(Method.window(60), :schedule(1800))
  var next = 0, nine_more = 0
  for seed in 0..200 {
    var lottery = Lottery.new(Rules { ..rules, method }, seed)
    _ = lottery.run(100, tries: 1000)
    next += lottery.run(1, tries: 1)
    nine_more += lottery.run(9, tries: 1)
  }

  expect next < 200 * 35 * 60 and nine_more < 200 * 70 * 60
}

test "with an after of ten intervals, an event takes nearly 60 when effort falls to a thousandth" {
  var next = 0
  for seed in 0..200 {
    var lottery = Lottery.new(Rules { ..rules, easing: Easing { after: 600 } }, seed)
    _ = lottery.run(100, tries: 1000)
    next += lottery.run(1, tries: 1)
  }

  expect 55 <= next / (200 * 60) < 60
}

// Returns the share of 50,000 events, in thousandths, that a party wins with a tenth of the tries.
// It dates its tries as far ahead as is allowed whenever that makes them easier.
fn share_by_dating_ahead(chosen: Rules) -> Int {
  var lottery = Lottery.new(chosen, seed: 1), won = 0
  while lottery.tracker.count < 50_000 {
    lottery.now += 1
    now = lottery.now
    ahead = now + Int(chosen.allowance())
    is_easier = lottery.tracker.difficulty_at(ahead) < lottery.tracker.difficulty_at(now)
    dated = if is_easier { ahead } else { now }
    if lottery.any_wins(900, dated: now) {
      lottery.tracker.add(lottery.tracker.next_event(now), now)
    } else if lottery.any_wins(100, dated) {
      lottery.tracker.add(lottery.tracker.next_event(dated), now)
      won += 1
    }
  }

  won / 50
}

test "with easing, a tenth of the tries wins about 11% by dating ahead, or 17% at a ratio of 16" {
  (numerator, share) = each((2, 110), (16, 170))
  limits = Limits { max_step: Ratio { numerator } }
  chosen = Rules { ..rules, limits, method: each(:window(60), :schedule(1800)) }
  expect (share_by_dating_ahead(chosen) - share).abs() <= 10
}

const interval = 60_000

// A party dates every event: one after a wait of `long` intervals, and then `quick` close together,
// for a mean wait that's `percent` of the target. It can keep that up unless the difficulty climbs.
fn can_keep_up(chosen: Rules, long: Int, quick: Int, percent: Int) -> Bool {
  short = ((quick + 1) * percent * interval / 100 - long * interval) / quick
  var tracker = Tracker.new(chosen), now = 0, halfway = 0
  for round in 0..80 {
    if round == 40 { halfway = tracker.next_difficulty }
    for gap in [long * interval] + List.filled(quick, short) {
      now += gap
      tracker.add(tracker.next_event(now), now)
    }
  }

  tracker.next_difficulty < halfway
}

fn waiting(after: Int, numerator: Int = 2) -> Rules {
  limits = Limits { max_step: Ratio { numerator } }
  Rules { ..rules, interval, initial: 1 << 40, limits, easing: Easing { after: after * interval } }
}

// The rounds are the best that a search of such patterns found.
test "a party that dates every event outruns a window by less as after grows, and never a schedule" {
  (chosen, long, quick, percent) = each(
    (waiting(3), 9, 10, 85),
    (waiting(4), 12, 13, 89),
    (waiting(6), 6, 6, 93),
    (waiting(10), 10, 10, 96),
    (waiting(4, numerator: 16), 4, 4, 81),
  )

  expect can_keep_up(chosen, long, quick, percent)
  expect not can_keep_up(chosen, long, quick + 1, percent - 3)
  expect not can_keep_up(Rules { ..chosen, easing: none }, long, quick, percent)
  expect not can_keep_up(Rules { ..chosen, method: :schedule(30 * interval) }, long, quick, percent)
}

test "with a max_steps of 1, a party that dates every event still cuts a window's waits by 10%" {
  chosen = Rules { ..waiting(4), easing: Easing { after: 4 * interval, max_steps: 1 } }
  expect can_keep_up(chosen, long: 4, quick: 4, percent: 90)
}

test "saving up long waits gains a party that dates every event nothing once after is 20 intervals" {
  (long, quick) = each((20, 20), (20, 30), (60, 62))
  expect not can_keep_up(waiting(20), long, quick, percent: 99)
}
