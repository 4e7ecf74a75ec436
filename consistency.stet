// Whether a summary's parts agree. Each rule is stated as a spec function for the proofs, which
// show that every tracker keeps it, and then checked by code that's proved to match.
//
// The code comes after its definition, and is named for it: `check_` and a rule's name, less any
// `is_`, or `find_` and a number's name.
part of retarget

pub spec fn Summary.holds_together(self) -> Bool {
  opaque

  @is_well_formed()
    and @window_agrees()
    and @window_replays()
    and @gaps_agree()
    and @is_within_reach()
    and @replays()
    and @total_agrees()
}

fn Summary.check_holds_together(self) -> Bool {
  claim result == @holds_together()

  @check_well_formed()
    and @check_window_agrees()
    and @check_window_replays()
    and @check_gaps_agree()
    and @check_within_reach()
    and @check_replays()
    and @check_total_agrees()
}

// ---- The sizes and the ranges ----

spec fn Summary.is_well_formed(self) -> Bool {
  @rules.limits.lowest <= @next_difficulty <= @rules.limits.highest
    and @recent_times.size == min(@count, @rules.median_span)
    and @samples.size == min(@count, @rules.method.samples_kept())
    and @rules.start <= @latest_time
    and every time in @recent_times { time <= @latest_time }
}

fn Summary.check_well_formed(self) -> Bool {
  claim result == @is_well_formed()

  @rules.limits.contains(@next_difficulty)
    and @recent_times.size == min(@count, @rules.median_span)
    and @samples.size == min(@count, @rules.method.samples_kept())
    and @rules.start <= @latest_time
    and @recent_times.all(time => time <= @latest_time)
}

// ---- The window's difficulties ----

// A window holds all that its next difficulty came from.
spec fn Summary.window_agrees(self) -> Bool {
  last = @samples.last() else return true
  limits = @rules.limits
  (every sample in @samples { limits.lowest <= sample.difficulty <= limits.highest })
    and (every i in 1..@samples.size { @step_agrees(i) })
    and @next_difficulty == limits.step(last.difficulty, window.estimate(@samples, @rules.interval))
}

fn Summary.check_window_agrees(self) -> Bool {
  require @samples.size <= min(@count, window.largest_size)

  claim result == @window_agrees()

  last = @samples.last() else return true
  limits = @rules.limits
  @samples.all(sample => limits.contains(sample.difficulty))
    and (every i in 1..@samples.size { @check_step_agrees(i) })
    and @next_difficulty
      == limits.step(last.difficulty, Window.of(@samples).wanted(@rules.interval))
}

// A sample follows the one before it by the method's step, and then by those that its gap earned.
spec fn Summary.step_agrees(self, at: Int) -> Bool {
  require 1 <= at < @samples.size

  steps = easing.steps_earned(@rules.easing, @count - @samples.size + at, @samples[at].gap)
  @rules.limits.leads_to(@samples[at - 1].difficulty, steps, @samples[at].difficulty)
}

fn Summary.check_step_agrees(self, at: Int) -> Bool {
  require 1 <= at < @samples.size <= @count, @rules.limits.contains(@samples[at - 1].difficulty)

  claim result == @step_agrees(at)

  steps = easing.steps_for(@rules.easing, @count - @samples.size + at, @samples[at].gap)
  @rules.limits.may_lead_to(@samples[at - 1].difficulty, steps, @samples[at].difficulty)
}

// Until an event leaves the window, it also holds all that each of its own difficulties came from.
spec fn Summary.window_replays(self) -> Bool {
  @count != @samples.size or every i in 0..@samples.size {
    @samples[i].difficulty == @rules.eased(window_after(@rules, @samples[..i]), i, @samples[i].gap)
  }
}

fn Summary.check_window_replays(self) -> Bool {
  require @samples.size <= window.largest_size

  claim result == @window_replays()

  if @count != @samples.size { return true }

  var earlier = Window.of([]), expected = @rules.initial
  for at, sample in @samples {
    invariant earlier.samples.items() == @samples[..at] and @rules.limits.contains(expected)
    invariant expected == window_after(@rules, @samples[..at])

    if sample.difficulty != @rules.ease(expected, at, sample.gap) { return false }
    earlier.slide(sample, window.largest_size)
    expected = @rules.limits.step(sample.difficulty, earlier.wanted(@rules.interval))
  }

  true
}

spec fn window_after(rules: Rules, samples: [Sample]) -> Int {
  last = samples.last() else return rules.initial
  if not rules.limits.contains(last.difficulty) { return 0 }
  rules.limits.step(last.difficulty, window.estimate(samples, rules.interval))
}

// ---- The window's times ----

// The window's gaps fit in the time since the start, and fill it if no event has left the window.
// Each is what its event's date gives, where the summary still has that date.
spec fn Summary.gaps_agree(self) -> Bool {
  began = @time_before(@samples.size)
  (if @count == @samples.size { began == @rules.start } else { began >= @rules.start })
    and every back in 1..@samples.size + 1 { @gap_agrees(back) }
}

fn Summary.check_gaps_agree(self) -> Bool {
  claim result == @gaps_agree()

  var began = i128(@latest_time)
  for done in 0..@samples.size {
    invariant began == @time_before(done) and began >= @latest_time - (done << 64)
    invariant every back in 1..done + 1 { @gap_agrees(back) }

    gap = @samples[@samples.size - 1 - done].gap
    began -= gap
    if @recent_times.get(@recent_times.size - 1 - done) is some(time)
        and gap != max(time - began, 0) {
      return false
    }
  }

  if @count == @samples.size { began == @rules.start } else { began >= @rules.start }
}

// `back` is 1 for the newest event.
spec fn Summary.gap_agrees(self, back: Int) -> Bool {
  time = @recent_times.get(@recent_times.size - back) else return true
  sample = @samples.get(@samples.size - back) else return true
  sample.gap == max(time - @time_before(back), 0)
}

// What the latest time was before the last `back` events.
spec fn Summary.time_before(self, back: Int) -> Int {
  claim result <= @latest_time

  if back <= 0 { return @latest_time }
  sample = @samples.get(@samples.size - back) else return @latest_time
  @time_before(back - 1) - sample.gap
}

// ---- How far the difficulty can have moved ----

// How many steps are retraced, so that resuming costs the same at any count. It's enough for a
// ratio of 2 to cross every difficulty.
const steps_retraced = 64

// A summary doesn't say what the older difficulties were, but it does limit them. They're lowest if
// all the time had passed by the first event, and each had also waited as long as it could have.
// They're highest if the time passed as late as it could have.
spec fn Summary.is_within_reach(self) -> Bool {
  @easiest_after(@count) <= @next_difficulty <= @hardest_after(@count)
}

fn Summary.check_within_reach(self) -> Bool {
  claim result == @is_within_reach()

  Rules { start, interval, initial, method, limits, .. } = @rules
  first = max(@count - steps_retraced, 0)
  var easiest = if first == 0 { initial } else { limits.lowest }
  var hardest = if first == 0 { initial } else { limits.highest }
  for done in first..@count {
    invariant easiest == @easiest_after(done) and hardest == @hardest_after(done)

    var least: i128 = 0, most: i128 = Int.max_value()
    if method is :schedule(half_life) {
      due = i128(done + 1) * interval + start
      least = schedule.wanted(initial, due - @latest_time, half_life)
      most = schedule.wanted(initial, due - @find_least_time_after(done + 1), half_life)
    }

    easiest = limits.step(@rules.ease(easiest, done, @find_most_wait_of(done)), least)
    hardest = limits.step(hardest, most)
  }

  easiest <= @next_difficulty <= hardest
}

spec fn Summary.easiest_after(self, events: Int) -> Int {
  claim @rules.limits.lowest <= result <= @rules.limits.highest

  if events <= 0 { return @rules.initial }
  if events <= @count - steps_retraced { return @rules.limits.lowest }
  eased = @rules.eased(@easiest_after(events - 1), events - 1, @most_wait_of(events - 1))
  @rules.limits.step(eased, scheduled(@rules, events, @latest_time) else 0)
}

spec fn Summary.hardest_after(self, events: Int) -> Int {
  claim @rules.limits.lowest <= result <= @rules.limits.highest

  if events <= 0 { return @rules.initial }
  if events <= @count - steps_retraced { return @rules.limits.highest }
  wanted = scheduled(@rules, events, @least_time_after(events)) else Int.max_value()
  @rules.limits.step(@hardest_after(events - 1), wanted)
}

// The event at `index` waited at most this long. A window has its own events' waits, and those that
// have left it only had the time before them. A schedule's summary has only its recent dates.
spec fn Summary.most_wait_of(self, index: Int) -> Int {
  back = @count - index
  if @samples.get(@samples.size - back) is some(sample) { return sample.gap }
  if @rules.method is :window(_) { return max(@time_before(@samples.size) - @rules.start, 0) }
  time = @recent_times.get(@recent_times.size - back) else @latest_time
  max(time - @least_time_after(index), 0)
}

fn Summary.find_most_wait_of(self, index: Count) -> u64 {
  require index < @count

  claim result == @most_wait_of(index)

  back = @count - index
  if @samples.get(@samples.size - back) is some(sample) { return sample.gap }
  if @rules.method is :schedule(_) {
    time = @recent_times.get(@recent_times.size - back) else @latest_time
    return u64(max(i128(time) - @find_least_time_after(index), 0))
  }

  var began = i128(@latest_time)
  for done in 0..@samples.size { began -= @samples[@samples.size - 1 - done].gap }

  u64(max(began - @rules.start, 0))
}

// The latest time after so many events was at least this.
spec fn Summary.least_time_after(self, events: Int) -> Int {
  if events >= @count { return @latest_time }
  max(@recent_times.get(@recent_times.size - 1 - (@count - events)) else @rules.start, @rules.start)
}

fn Summary.find_least_time_after(self, events: Count) -> Int {
  claim result == @least_time_after(events)

  if events >= @count { return @latest_time }
  time = @recent_times.get(@recent_times.size - 1 - (@count - events)) else return @rules.start
  max(time, @rules.start)
}

// What a schedule wants after so many events. The time alone doesn't settle what a window wants.
spec fn scheduled(rules: Rules, events: Int, time: Int) -> Int? {
  :schedule(half_life) = rules.method else return none
  schedule.target(rules.initial, rules.start + events * rules.interval - time, half_life)
}

// ---- A summary that has every date ----

// Until the first date leaves the median's span, a summary gives the whole history.
spec fn Summary.replays(self) -> Bool {
  history = history_dated(@rules, @recent_times)
  @count > @rules.median_span or (is_valid(@rules, history, Int.max_value()) and @is_after(history))
}

fn Summary.check_replays(self) -> Bool {
  claim result == @replays()

  if @count > @rules.median_span { return true }

  replayed = (@replay() else return false).summary().contents()
  replayed == Summary { ..@contents(), total_work: @total_work else replayed.total_work }
}

// Returns the tracker of a history that has just the summary's dates, if that's valid.
fn Summary.replay(self) -> Tracker? {
  spec dated = history_dated(@rules, @recent_times)
  claim (result is not none) == is_valid(@rules, dated, Int.max_value())
  claim if result is some(found) {
    found.rules == @rules and found.is_after(dated) and found.total_work is not none
  }

  var tracker = Tracker.new(@rules)
  for at, time in @recent_times {
    invariant tracker.is_after(history_dated(@rules, @recent_times[..at]))
    invariant is_valid(@rules, history_dated(@rules, @recent_times[..at]), Int.max_value())
    invariant tracker.rules == @rules and tracker.total_work is not none

    spec before = tracker
    spec history = history_dated(@rules, @recent_times[..at])
    event = Event { time, difficulty: tracker.difficulty_at(time) }
    proof dated_begins_with(@rules, @recent_times, at + 1)
    prove history_dated(@rules, @recent_times[..at + 1]) == history + [event]
    tracker.add(event, now: Int.max_value()) catch _ {
      prove not may_follow(@rules, history, event, Int.max_value())
      return none
    }

    proof stays_in_step(before.state(), event, tracker.state(), history)
  }

  tracker
}

// ---- The total ----

// Each event whose difficulty the summary lacks may have had any in the range. If the summary has
// every date, `replays` leaves it only one total.
spec fn Summary.total_agrees(self) -> Bool {
  total = @total_work else return true
  lacking = @count - @samples.size
  lacking * @rules.limits.lowest <= total - work_in(@samples) <= lacking * @rules.limits.highest
}

fn Summary.check_total_agrees(self) -> Bool {
  require @samples.size <= @count

  claim result == @total_agrees()

  total = @total_work else return true
  held = find_work_in(@samples)
  lacking = i128(@count - @samples.size)
  held + lacking * @rules.limits.lowest <= total <= held + lacking * @rules.limits.highest
}

// The one total that a summary can have, if it has every event's difficulty or every date.
spec fn Summary.only_total(self) -> Int {
  if @count == @samples.size {
    work_in(@samples)
  } else {
    work_of(history_dated(@rules, @recent_times))
  }
}

fn Summary.find_only_total(self) -> i128? {
  proved require @holds_together()

  claim if @has_every_event() { result == @only_total() } else { result is none }

  if @count == @samples.size { return find_work_in(@samples) }
  if @count > @rules.median_span { return none }
  (try @replay()).total_work
}

spec fn work_in(samples: [Sample]) -> Int { samples.sum(sample => Int(sample.difficulty)) }

fn find_work_in(samples: [Sample]) -> i128 {
  claim result == work_in(samples) and 0 <= result <= samples.size << 63

  var total: i128 = 0
  for at, sample in samples {
    invariant total == work_in(samples[..at]) and 0 <= total <= at << 63

    total += sample.difficulty
  }

  total
}
