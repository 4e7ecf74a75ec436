// Adjusts a whole-number difficulty, so that randomly timed events keep a target pace.
//
// It uses only integer arithmetic and never reads a clock, so everyone gets the same answers.

pub module

must not panic

import bytes { Bytes }
import json { Json }
import ./checksum
import ./easing
import ./limits
import ./median
import ./terms
import ./schedule
import ./window { Window }

part summary, consistency, meaning, lemmas/tracker, lemmas/history, lemmas/summary, lemmas/total

pub type Easing = easing.Easing
pub type Index = easing.Index
pub type MaxSteps = easing.MaxSteps
pub type Difficulty = limits.Difficulty
pub type Limits = limits.Limits
pub type Positive = limits.Positive
pub type Ratio = limits.Ratio
pub type Allowance = terms.Allowance
pub type Event = terms.Event
pub type Method = terms.Method
pub type Reason = terms.Reason
pub type Rejected = terms.Rejected
pub type Rules = terms.Rules
pub type Sample = window.Sample
pub type WindowSize = window.WindowSize

pub type Count = Int where it >= 0

// Checks a whole history, and fails with its first wrong entry. The tracker that it returns has the
// next difficulty, and can carry on from there. `now` is as in `Tracker.add`.
pub fn verify(rules: Rules, history: [Event], now: Int) -> Tracker fails Rejected {
  claim succeeds == is_valid(rules, history, now)
  claim if succeeds { result.rules == rules and result.is_after(history) }
  claim if succeeds { result.total_work == work_of(history) }
  claim if fails Rejected { index, reason } {
    is_first_wrong(rules, history, index, now)
      and is_reason(reason, rules, history[..index], history[index], now)
  }

  var tracker = Tracker.new(rules)
  tracker.add_all(history, now)
  tracker
}

// Follows a history as it grows. It keeps only the recent events, and a copy can follow a fork.
pub type Tracker {
  pub readonly rules: Rules,
  pub readonly count: Count,
  pub readonly next_difficulty: Difficulty,  // This is before any easing.
  // The sum of every event's difficulty. It's none only after resuming a summary from before there
  // were totals, if that had too little of the history to work it out.
  pub readonly total_work: i128?,
  // The latest time that any event has claimed. Both methods measure by this, which never goes
  // back, so that dating events back and forth can't make the same time pass twice.
  latest_time: Int,
  recent_times: List<Int>,
  window: Window,  // This stays empty under a schedule.
}
  claim @rules.limits.contains(@next_difficulty)
  claim @recent_times.size == min(@count, @rules.median_span)
  claim @window.samples.size == min(@count, @rules.method.samples_kept())
  claim @rules.start <= @latest_time and every time in @recent_times { time <= @latest_time }
  claim @state().holds_together()
  claim @total_work is not none or not @state().has_every_event()

pub fn Tracker.new(rules: Rules) -> Tracker {
  claim result.rules == rules and result.is_after([]) and result.total_work == 0

  Tracker {
    rules,
    count: 0,
    next_difficulty: rules.initial,
    total_work: 0,
    latest_time: rules.start,
    recent_times: [],
    window: Window.of([]),
  }
}

// Returns the difficulty that the next event must have if it's dated `time`. That's
// `next_difficulty`, less any easing that the wait until then earns.
pub inline fn Tracker.difficulty_at(self, time: Int) -> Difficulty {
  claim result == @due_at(time)

  if @rules.easing is none { return @next_difficulty }  // This saves working out the wait.
  @rules.ease(@next_difficulty, @count, @wait_until(time))
}

// Returns the first date after `time` at which the difficulty is lower, if it ever is.
pub fn Tracker.next_drop(self, time: Int) -> Int? {
  claim if result is some(drop) { time < drop and @due_at(drop) < @due_at(time) }
  claim every later: Int {
    if time <= later <= (if result is some(drop) { drop - 1 } else { Int.max_value() }) {
      @due_at(later) == @due_at(time)
    }
  } by {
    holds_until_next_step(self, time, later)
  }

  Easing { after, max_steps, from } = try @rules.easing
  steps = easing.steps_for(@rules.easing, @count, @wait_until(time))
  if @count < from or steps == max_steps or @difficulty_at(time) == @rules.limits.lowest {
    return none
  }

  Int.of(i128(steps + 1) * after + @latest_time)
}

fn Tracker.wait_until(self, time: Int) -> u64 { u64(max(i128(time) - @latest_time, 0)) }

// Returns the event to record for something that happens at `now`. It's dated just after the median
// if `now` isn't, as happens when other clocks run fast or many events come at once. That can be
// beyond the allowance, so hold the event until your clock allows it, as README.md's example does.
pub fn Tracker.next_event(self, now: Int) -> Event fails Rejected {
  claim if succeeds {
    median.follows_most(@recent_times, result.time) and result.difficulty == @due_at(result.time)
  }

  claim if median.follows_most(@recent_times, now) { succeeds and result.time == now }
  claim if succeeds and result.time != now {
    now < result.time and median.is_middle(@recent_times, result.time - 1)
  }

  // It fails only if the median is the last time that there is.
  claim fails == median.is_middle(@recent_times, Int.max_value())
  claim if fails Rejected { index, reason } {
    index == @count and reason == :too_early(Int.max_value())
  }

  // No wait has earned a step by just after the median, so this is right for either date.
  difficulty = @difficulty_at(now)
  middle = median.not_passed_by(@recent_times, now) else return Event { time: now, difficulty }
  time = middle.checked_add(1) else fail Rejected { index: @count, reason: :too_early(middle) }
  Event { time, difficulty }
}

// Checks an event and adds it to the history. One that's rejected changes nothing.
//
// `now` is your own clock, and the rules say how far ahead of it an event may be dated. Add nothing
// to it: nothing else stops a liar from lowering the difficulty by a date far ahead, or from
// stalling a window.
pub fn Tracker.add(edit self, event: Event, now: Int) fails Rejected {
  claim if fails { identical(self, old self) }
  claim if not median.follows_most(old @recent_times, event.time) { fails }
  claim if event.time > now + @rules.allowance() { fails }
  claim if succeeds {
    @rules.limits.max_step.allows(event.difficulty, @next_difficulty)
  }

  claim if succeeds and @rules.easing is none { event.difficulty == old @next_difficulty }

  // These say exactly what it does, which is what `add_all` and `verify` build on.
  claim succeeds == (old self).accepts(event, now)
  claim if succeeds { advances((old self).state(), event, @state()) }
  claim if fails Rejected { index, reason } { index == @count and @rejects_for(reason, event, now) }

  if @objection(event, now) is some(reason) { fail Rejected { index: @count, reason } }

  proof total_fits(@state())
  gap = @wait_until(event.time)
  @latest_time = max(@latest_time, event.time)
  @count += 1
  if @total_work is some(total) { @total_work = total + event.difficulty }
  if @recent_times.size == @rules.median_span { _ = @recent_times.remove(0) }
  @recent_times.push(event.time)

  wanted: i128 = match @rules.method {
    :window(size) => {
      @window.slide(Sample { difficulty: event.difficulty, gap }, size)
      @window.wanted(@rules.interval)
    }
    :schedule(half_life) => {
      due = i128(@count) * @rules.interval + @rules.start
      schedule.wanted(@rules.initial, due - @latest_time, half_life)
    }
  }

  @next_difficulty = @rules.limits.step(event.difficulty, wanted)
  proof stays_together((old self).state(), event, @state())
}

// Adds events in order, and fails at the first that's wrong. Those before it stay added.
pub fn Tracker.add_all(edit self, events: [Event], now: Int) fails Rejected {
  claim @rules == old @rules and 0 <= @count - old @count <= events.size
  claim succeeds == (@count == old @count + events.size)
  claim @state().adds_work((old self).state(), work_of(events[..@count - old @count]))
  claim if fails Rejected { index, reason } {
    index == @count
      and not @accepts(events[@count - old @count], now)
      and @rejects_for(reason, events[@count - old @count], now)
  }

  claim every history: List<Event> {
    if (old self).is_after(history) { @has_added(history, events[..@count - old @count], now) }
  }

  for at, event in events {
    invariant @rules == old @rules and @count == old @count + at

    // The total has grown by just the events so far.
    invariant @state().adds_work((old self).state(), work_of(events[..at]))

    // Whatever history the tracker began after, it's now after that and the events so far.
    invariant every history: List<Event> {
      if (old self).is_after(history) { @has_added(history, events[..at], now) }
    }

    spec before = self
    @add(event, now)
    prove every history: List<Event> {
      if (old self).is_after(history) { @has_added(history, events[..at + 1], now) }
    } by {
      one_more_added(before, event, self, history, events[..at], now)
    }
  }
}

fn Tracker.objection(self, event: Event, now: Int) -> Reason? {
  if @count == Int.max_value() { return :history_full }
  if median.not_passed_by(@recent_times, event.time) is some(middle) { return :too_early(middle) }

  expected = @difficulty_at(event.time)
  if event.difficulty != expected { return :wrong_difficulty(expected) }
  if event.time <= now { return none }  // Most are, which saves working out the allowance.

  not_after = @rules.allowance() + now
  if event.time > not_after { return :in_future(Int(not_after)) }
  none
}
