// Runs lotteries with random waits, honest and not, and measures the pace by the true time.
import random
import retarget { Event, Limits, Method, Ratio, Rules, Tracker }
import ./helpers { backdated_events, tracker_on_pace }

const interval = 60_000
const allowed_drift = 5 * interval
const year = 525_600 * interval
const usual_effort = 1000
const by_window = Method.window(60)
const by_schedule = Method.schedule(30 * interval)

type World {
  tracker: Tracker,
  rng: random.Rng,
  now: Int = 0,
  effort: Int = usual_effort,
  clock_error: Int = 0,  // How far the checker's own clock is ahead of the true time.
}

fn World.new(method: Method, limits: Limits = Limits {}, max_ahead: Int = allowed_drift) -> World {
  rules = Rules { start: 0, interval, initial: usual_effort * interval, method, limits, max_ahead }
  World { tracker: Tracker.new(rules), rng: random.new(each(1, 2, 3)) }
}

// How far ahead of the true time a date is believed.
fn World.drift(self) -> Int { @clock_error + Int(@tracker.rules.allowance()) }

// Returns the mean wait, in thousandths of the target. `clock` gives the time that an event claims,
// from its number and the true time. An event that's dated too far ahead waits until it's believed.
fn World.run(edit self, events: Int, clock: fn(Int, Int) -> Int) -> Int {
  began = @now
  for number in 0..events {
    mean_wait = F64(@tracker.next_difficulty) / F64(@effort)
    @now += (-mean_wait * (1.0 - @rng.float()).ln()).to_int() else panic("the wait is finite")
    event = @tracker.next_event(clock(number, @now))
    @now = max(@now, event.time - @drift())
    @tracker.add(event, @now + @clock_error)
  }

  (@now - began) * 1000 / (events * interval)
}

fn honest(_number: Int, now: Int) -> Int { now }

test "a schedule keeps the pace to within 0.2%" {
  var world = World.new(by_schedule)
  expect 998 <= world.run(20_000, honest) < 1002
}

// Dividing by a random time overestimates the effort a little, and less so in a larger window.
test "a window of 60 runs less than 2% slow, and one of 144 less than 1%" {
  var small = World.new(by_window), large = World.new(:window(144))
  expect 1000 <= small.run(20_000, honest) < 1020
  expect 1000 <= large.run(20_000, honest) < 1010
}

test "a window of 10 runs about 9% slow, and one of 1 at about half the pace" {
  var small = World.new(:window(10), max_ahead: interval)
  var smallest = World.new(:window(1), max_ahead: interval / 10)
  expect 1070 <= small.run(20_000, honest) <= 1100
  expect 1900 <= smallest.run(20_000, honest) <= 2000
}

test "a window is back on pace within 500 events of a thousandfold change of effort" {
  var world = World.new(by_window)
  _ = world.run(200, honest)
  world.effort = each(usual_effort * 1000, usual_effort / 1000)
  _ = world.run(500, honest)
  expect 970 <= world.run(2000, honest) <= 1030
}

// It settles ten half-lives, or 300 intervals, from where it was: one for each doubling of effort.
test "a schedule makes up the time that a thousandfold change of effort cost" {
  var world = World.new(by_schedule)
  (effort, lead) = each((usual_effort * 1000, 300), (usual_effort / 1000, -300))
  world.effort = effort
  _ = world.run(10_000, honest)
  expect (10_000 - world.now / interval - lead).abs() <= 15
  expect 990 <= world.run(2000, honest) <= 1010
}

test "the difficulty climbs back from the lowest after a long outage" {
  var world = World.new(each(by_window, by_schedule), Limits { lowest: 1_000_000 })
  world.now += 10_000 * interval
  _ = world.run(20, honest)
  expect world.tracker.next_difficulty == 1_000_000
  _ = world.run(10_500, honest)
  expect 970 <= world.run(2000, honest) <= 1030
}

// Returns the pace of 20 runs of 500 events, once 4000 events have followed a day's outage.
fn paces_after_outage(max_step: Ratio) -> List<Int> {
  var world = World.new(by_schedule, Limits { max_step, lowest: 1000 })
  world.now += 1440 * interval
  _ = world.run(4000, honest)
  List.filled_by(20, _ => world.run(500, honest))
}

// 30 steps of 41 to 40 just double the difficulty.
test "a schedule settles after an outage, if its steps can double the difficulty in a half-life" {
  paces = paces_after_outage(Ratio { numerator: 41, denominator: 40 })
  expect paces.all(pace => 950 <= pace <= 1050)
}

// The difficulty lags behind what's wanted, and overshoots. See "The schedule" in README.md.
test "with a ratio of 1001 to 1000, a schedule goes on swinging after an outage" {
  paces = paces_after_outage(Ratio { numerator: 1001, denominator: 1000 })
  expect paces.any(pace => pace < 250) and paces.any(pace => pace > 2500)
}

test "a third of the events lying as far as they can barely moves the pace" {
  var world = World.new(each(by_window, by_schedule))
  lie = each(allowed_drift, -1000 * interval)
  pace = world.run(20_000, (number, now) => if number % 3 == 0 { now + lie } else { now })
  expect 998 <= pace <= 1030
}

// At the same effort, the first of these is a wait of three and a half hours.
test "ten backdated events in a row stall a window of 10, and a larger one far less" {
  (size, next) = each((10, 12_542_176), (30, 177_264), (60, 91_434))
  rules = Rules { start: 0, interval: 60, initial: 60_000, method: :window(size) }
  var tracker = tracker_on_pace(rules, 100)
  events = backdated_events(tracker, 10, now: 6000)
  expect events.first()?.time == 5701 and events.last()?.time == 5707

  tracker.add_all(events, now: 6000)
  expect tracker.next_difficulty == next
}

// Returns the pace while one event in every `period` is dated as far ahead as is believed.
fn World.run_dating_ahead(take self, period: Int) -> Int {
  var world = self
  drift = world.drift()
  world.run(20_000, (number, now) => if number % period == 0 { now + drift } else { now })
}

// A tenth of the largest is beyond any allowance, so it's the checker's clock that lets these in.
test "dating events ahead by a tenth of a window moves its pace by no more than 1%" {
  size = each(10, 60, 144)
  period = each(2, size / 2, size, 2 * size)
  strict = World.new(:window(size), max_ahead: 0)
  world = World { ..strict, clock_error: size * interval / 10 }
  expect (world.run_dating_ahead(period) - strict.run_dating_ahead(period)).abs() <= 10
}

// The honest events that follow take no time, and soon fill the window. That's why no rules allow
// such a date, and only the checker's own clock can let one in.
test "dating 1 event in 100 ahead by two windows makes the waits three times as long" {
  world = World { ..World.new(by_window, max_ahead: 0), clock_error: 120 * interval }
  expect world.run_dating_ahead(period: 100) > 3000
}

// No rules allow more than one half-life, so it's the checker's clock that lets these in.
test "a schedule keeps its pace when events are dated four half-lives ahead" {
  world = World { ..World.new(by_schedule, max_ahead: 0), clock_error: 120 * interval }
  expect 990 <= world.run_dating_ahead(period: each(2, 100)) <= 1010
}

// This is the time warp that works on Bitcoin: hold the median back, and now and then jump ahead.
test "dating every event back and forth doesn't quicken the pace" {
  var world = World.new(each(by_window, by_schedule))
  period = each(2, 3, 7, 13)
  pace =
    world.run(5000, (number, now) => if number % period == 0 { now + allowed_drift } else { 0 })
  expect pace >= 990
}

// The liar claims slow events until they're cheap, and then a burst that takes no time at all.
fn slow_then_burst(number: Int, _now: Int) -> Int {
  (number / 2000 * 1000 + min(number % 2000, 1000) + 1) * interval * 11 / 10
}

// A window with a ratio this tight does forget it. See "The window" in README.md.
test "a schedule remembers a burst, however tight the ratio" {
  tight = Limits { max_step: Ratio { numerator: 1001, denominator: 1000 }, lowest: 1000 }
  var world = World.new(by_schedule, tight)
  expect world.run(10_000, slow_then_burst) >= 1000
}

test "at the default ratio, a window makes a burst cost more than it gains" {
  var world = World.new(by_window, Limits { highest: 1000 * usual_effort * interval })
  expect world.run(10_000, slow_then_burst) >= 1000
}

// The liar claims no time for a burst, which `highest` keeps cheap. It then spends that time on one
// long wait, which makes events very easy, and on events just on pace, which keep them so.
fn burst_then_easy(number: Int, _now: Int) -> Int {
  if number < 10_000 { 0 } else { (number - 9000) * interval }
}

test "a party that dates every event can outrun a window of 60 whose highest is within reach" {
  limits = Limits { highest: 2 * usual_effort * interval }
  var window = World.new(by_window, limits), schedule = World.new(by_schedule, limits)
  expect 680 <= window.run(30_000, burst_then_easy) <= 720
  expect schedule.run(30_000, burst_then_easy) >= 1000
}

// Returns the difficulty after events whose claimed waits repeat `gaps`, for a target of 60.
fn after_claiming(gaps: [Int], method: Method, max_step: Ratio, count: Int = 300) -> Int {
  limits = Limits { max_step, lowest: max_step.denominator }
  var tracker = Tracker.new(Rules { start: 0, interval: 60, initial: 1000, method, limits })
  var now = 0
  for number in 0..count {
    now += gaps[number % gaps.size]
    tracker.add(Event { time: now, difficulty: tracker.next_difficulty }, now)
  }

  tracker.next_difficulty
}

// The ratio cuts short the answer to a very quick event. See "The window" in README.md.
test "a party that dates every event can outrun a window of 1, but not one of 60 or a schedule" {
  (gaps, max_step) = each(
    ([1, 85, 85][..], Ratio { numerator: 2 }),
    ([1, 75][..], Ratio { numerator: 5, denominator: 4 }),
  )

  expect after_claiming(gaps, :window(1), max_step) <= 1000
  expect after_claiming(gaps, each(:window(60), :schedule(1800)), max_step) > 1400
}

// Returns the difficulty after three rounds of a burst and then slow events. Their mean wait is 59.
fn after_bursts(size: retarget.WindowSize, max_step: Ratio, slow_per_quick: Int) -> Int {
  burst = 10 * size
  gaps = List.filled(burst, 1) + List.filled(burst * slow_per_quick, 59 + 58 / slow_per_quick)
  after_claiming(gaps, :window(size), max_step, count: 3 * gaps.size)
}

test "bursts outrun a window if size * (ratio - 1) is 1, but not if it's 3" {
  denominator = each(1, 4, 10, 20)
  max_step = Ratio { numerator: denominator + 1, denominator }
  expect after_bursts(denominator, max_step, slow_per_quick: 2) <= 1000
  expect after_bursts(3 * denominator, max_step, slow_per_quick: each(1, 2, 29)) > 1000
}

// Returns a world whose clock ran a year ahead for one event, and was then put right.
fn World.after_wrong_clock(method: Method) -> World {
  var world = World.new(method)
  _ = world.run(100, honest)
  wrong_now = world.now + year
  world.tracker.add(world.tracker.next_event(wrong_now), wrong_now)
  world
}

// The latest time never goes back. See "The allowance" in README.md.
test "after one date that's a year ahead, a window's next 100 events take most of that year" {
  var world = World.after_wrong_clock(by_window)
  _ = world.run(100, honest)
  expect world.now > year / 2
}

test "after one date that's a year ahead, a schedule gives away its events" {
  var world = World.after_wrong_clock(by_schedule)
  expect world.run(20_000, honest) < 10
  expect world.tracker.next_difficulty == 1
}
