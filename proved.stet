// Laws that span several calls or a whole history. This file is only here for its proofs.
//
// Its sections and their order are those of "What's proved" in README.md. The rest of that list is
// about one call, so it's claimed on the function itself.
import bytes
import json
import ./checksum
import ./retarget { Event, Rules, Summary, Tracker }

// ---- Checking events ----

// An event that's dated far ahead makes the honest ones after it take no time, which stalls a
// window. It makes a schedule give away the events up to its date. Whatever `max_ahead` says, none
// gets in that's further ahead of the clock than the method's limit.
pub fn no_event_is_far_ahead(edit tracker: Tracker, event: Event, now: Int) {
  claim if succeeds and tracker.rules.method is :window(size) {
    event.time - now <= 6 * tracker.rules.interval
      and 10 * (event.time - now) <= size * tracker.rules.interval
  }

  claim if succeeds and tracker.rules.method is :schedule(half_life) {
    event.time - now <= half_life or event.time - now <= 2 * tracker.rules.interval
  }

  tracker.add(event, now)
}

// The allowance only decides whether an event is accepted yet.
pub proof fn the_allowance_changes_no_difficulty(rules: Rules, other: Rules, history: [Event]) {
  require Rules { ..rules, max_ahead: none } == Rules { ..other, max_ahead: none }

  claim retarget.difficulty_after(rules, history) == retarget.difficulty_after(other, history)
  claim every time: Int {
    retarget.difficulty_due(rules, history, time) == retarget.difficulty_due(other, history, time)
  }
}

// An honest caller is never locked out by a slow clock, or by anyone else's false times. Its event
// is accepted as long as the checker's clock has moved on since the last, until time runs out.
pub fn honest_events_are_accepted(rules: Rules, history: [Event], made_at: Int, now: Int) -> Bool {
  require made_at <= rules.allowance() + now <= Int.max_value(), Int.min_value() < now

  claim if retarget.is_valid(rules, history, now - 1) { succeeds and result }

  var tracker = retarget.verify(rules, history, now - 1)
  proof retarget.no_median_is_ahead(tracker, history, now - 1)
  event = tracker.next_event(made_at)
  tracker.add(event, now)
  tracker.count == history.size + 1
}

// However far ahead its date is, an honest event only has to be held until the clock allows it.
// That goes for any tracker, even one that was resumed or whose clock has gone back.
pub fn a_held_event_is_accepted(edit tracker: Tracker, made_at: Int, now: Int) -> Bool {
  require tracker.count < Int.max_value()

  claim if succeeds { result }

  event = tracker.next_event(made_at)
  is_allowed = event.time <= now + tracker.rules.allowance()
  is_added(edit tracker, event, now) == is_allowed
}

// Trackers that differ only in their totals, or in having one, accept the same events. They still
// differ in nothing else afterward, so they always have the same difficulties.
pub fn the_total_changes_nothing_else(
  edit a: Tracker,
  edit b: Tracker,
  event: Event,
  now: Int,
) -> Bool {
  proved require differ_only_in_total(a, b)

  claim result and differ_only_in_total(a, b)
  claim every time: Int { a.due_at(time) == b.due_at(time) }

  is_added(edit a, event, now) == is_added(edit b, event, now)
}

spec fn differ_only_in_total(a: Tracker, b: Tracker) -> Bool {
  Summary { ..a.state(), total_work: b.total_work } == b.state()
}

// Lets the two laws above compare whether `add` succeeds, which a failure would cut short.
fn is_added(edit tracker: Tracker, event: Event, now: Int) -> Bool {
  claim result == (old tracker).accepts(event, now)
  claim if result {
    retarget.advances((old tracker).state(), event, tracker.state())
  } else {
    tracker.state() == (old tracker).state()
  }

  tracker.add(event, now) catch _ { return false }
  true
}

// ---- The difficulty ----

// Between two events there's the method's step, and then each that the wait earned.
pub proof fn no_step_exceeds_the_ratio(rules: Rules, history: [Event], now: Int, at: Int) {
  require retarget.is_valid(rules, history, now), 1 <= at < history.size

  spec limits = rules.limits
  spec previous = history[at - 1].difficulty
  spec uneased = retarget.difficulty_after(rules, history[..at])
  spec steps = retarget.steps_at(rules, history, at)
  claim limits.max_step.allows(previous, uneased)
  claim every done in 0..steps {
    limits.max_step.allows(limits.lowered(uneased, done), limits.lowered(uneased, done + 1))
  }

  claim history[at].difficulty == limits.lowered(uneased, steps)
  claim limits.lowest <= history[at].difficulty <= uneased <= limits.highest
  claim if rules.easing is none or steps == 0 {
    limits.max_step.allows(previous, history[at].difficulty)
  }
}

// With no easing, or before the first eased event, a date makes no difference to its difficulty.
pub proof fn only_easing_eases(rules: Rules, history: [Event], time: Int) {
  require if rules.easing is some(easing) { history.size < easing.from }

  spec uneased = Rules { ..rules, easing: none }
  claim retarget.difficulty_due(rules, history, time) == retarget.difficulty_after(uneased, history)
}

// While every event in a window calls for more than some level, each step rises until it's above
// that level, and then stays above it. The same goes for less.
pub proof fn a_window_never_sticks(
  rules: Rules,
  history: [Event],
  now: Int,
  size: retarget.WindowSize,
  level: retarget.Difficulty,
) {
  require rules.method == :window(size), rules.limits.contains(level)
  require retarget.is_valid(rules, history, now), history.size > 0

  spec first = max(history.size - size, 0)
  spec last = history[history.size - 1].difficulty
  spec next = retarget.difficulty_after(rules, history)
  claim if every i in first..history.size { retarget.calls_for_more(rules, history, i, level) } {
    next > min(last, level) or level == rules.limits.highest
  }

  claim if every i in first..history.size { retarget.calls_for_less(rules, history, i, level) } {
    next < max(last, level) or level == rules.limits.lowest
  }

  retarget.window_follows(rules, history, now, size, level)
}

// Say that every event since `from` was early by `margin`. Once that adds up to a lead of so many
// half-lives, each step rises until `initial` has doubled that many times. The same goes for late.
pub proof fn a_schedule_never_sticks(
  rules: Rules,
  history: [Event],
  now: Int,
  half_life: retarget.Positive,
  from: Int,
  margin: Int,
  times: Int,
) {
  require rules.method == :schedule(half_life), times >= 0
  require retarget.is_valid(rules, history, now), 0 <= from < history.size

  spec lead = retarget.lead_of(rules, history[..from])
  spec drift = (history.size - from) * margin
  spec last = history[history.size - 1].difficulty
  spec next = retarget.difficulty_after(rules, history)
  claim if lead + drift >= times * half_life and every i in from..history.size {
    retarget.gap_at(rules, history, i) <= rules.interval - margin
  } {
    next > last or next >= min(rules.initial << times, rules.limits.highest)
  }

  claim if lead - drift <= -times * half_life and every i in from..history.size {
    retarget.gap_at(rules, history, i) >= rules.interval + margin
  } {
    next < last or next <= max(rules.initial / (1 << times) + 1, rules.limits.lowest)
  }

  retarget.lead_adds_up(rules, history, from, margin)
  retarget.schedule_follows(rules, history, now, half_life, times)
}

// ---- False dates ----

// However they're dated, any events in a row take just the time by which they move the latest date
// on. A schedule only reads that date, so it has nothing to count twice.
pub proof fn no_time_is_counted_twice(rules: Rules, history: [Event], from: Int, to: Int) {
  require 0 <= from <= to <= history.size

  spec taken = retarget.time_taken(rules, history, from, to)
  claim taken
    == retarget.latest_time_of(rules, history[..to])
      - retarget.latest_time_of(rules, history[..from])

  // They get no time that an earlier event had already reached, and none beyond their own dates.
  claim every limit: Int {
    if every event in history[from..to] { event.time <= limit } {
      taken <= max(limit - rules.start, 0)
        and every earlier in history[..from] { taken <= max(limit - earlier.time, 0) }
    }
  }

  // Each event's gap begins where the one before it ended.
  retarget.gaps_add_up(rules, history, from, to)
}

// However they're dated, any events in a row have waited a full `after` for each of their steps, in
// time that no other event had. So a history has no more steps than the checker's clock has had
// time for, and one.
pub proof fn no_time_earns_two_steps(
  rules: Rules,
  history: [Event],
  after: Int,
  from: Int,
  to: Int,
) {
  require rules.easing is some(easing) and easing.after == after, 0 <= from <= to <= history.size

  spec steps = retarget.steps_taken(rules, history, from, to)
  spec began = retarget.latest_time_of(rules, history[..from])
  claim steps * after <= retarget.latest_time_of(rules, history[..to]) - began
  claim every now: Int {
    if retarget.is_valid(rules, history, now) { (steps - 1) * after <= max(now - began, 0) }
  }

  // Each event's steps fit in its own gap, which begins where the one before it ended.
  retarget.steps_add_up(rules, history, after, from, to)
}

// Dating an event ahead gets it at most one step that the checker's own clock doesn't call for.
pub fn no_event_is_two_steps_early(edit tracker: Tracker, event: Event, now: Int) {
  spec ratio = old tracker.rules.limits.max_step
  claim if succeeds {
    event.difficulty * ratio.numerator >= (old tracker).difficulty_at(now) * ratio.denominator
  }

  proof if event.time <= now + tracker.rules.allowance() {
    retarget.one_step_ahead(tracker, now, event.time)
  }

  tracker.add(event, now)
}

// Of two times that an event could claim, the earlier never lowers the next difficulty.
pub fn backdating_never_helps(tracker: Tracker, earlier: Int, later: Int, now: Int) -> Bool {
  require earlier <= later

  claim if succeeds { result }

  var backdated = copy tracker, honest = copy tracker
  backdated.add(Event { time: earlier, difficulty: tracker.difficulty_at(earlier) }, now)
  honest.add(Event { time: later, difficulty: tracker.difficulty_at(later) }, now)
  proof retarget.earlier_is_no_easier(tracker, earlier, backdated, later, honest)
  backdated.next_difficulty >= honest.next_difficulty
}

// Under a schedule, backdating any number of events never makes any later one easier, unless it
// earns one a step. That isn't true of a window, as a test in retarget.tests shows.
pub proof fn backdating_never_helps_a_schedule(
  rules: Rules,
  backdated: [Event],
  honest: [Event],
  now: Int,
) {
  require rules.method is :schedule(_), backdated.size == honest.size
  require retarget.is_valid(rules, backdated, now), retarget.is_valid(rules, honest, now)
  require every i in 0..honest.size { backdated[i].time <= honest[i].time }
  require rules.easing is none or every i in 0..honest.size {
    retarget.steps_at(rules, backdated, i) <= retarget.steps_at(rules, honest, i)
  }

  claim retarget.difficulty_after(rules, backdated) >= retarget.difficulty_after(rules, honest)

  retarget.earlier_dates_are_no_easier(rules, backdated, honest, now)
}

// Under either method, once events are dated no later than the latest before them, it makes no
// difference to any later difficulty how much earlier they are.
pub proof fn backdating_further_changes_nothing(
  rules: Rules,
  backdated: [Event],
  other: [Event],
  now: Int,
) {
  require backdated.size == other.size
  require retarget.is_valid(rules, backdated, now), retarget.is_valid(rules, other, now)
  require every i in 0..other.size {
    backdated[i].time == other[i].time
      or max(backdated[i].time, other[i].time) <= retarget.latest_time_of(rules, other[..i])
  }

  claim retarget.difficulty_after(rules, backdated) == retarget.difficulty_after(rules, other)
  claim every time: Int {
    retarget.difficulty_due(rules, backdated, time) == retarget.difficulty_due(rules, other, time)
  }

  retarget.only_the_latest_date_counts(rules, backdated, other, now)
}

// ---- Saving and resuming ----

// The same history gives the same difficulty, at once or resumed from a summary at any point.
pub fn resuming_changes_nothing(rules: Rules, history: [Event], cut: Size, now: Int) -> Bool {
  require cut <= history.size

  claim if retarget.is_valid(rules, history, now) { succeeds and result }

  at_once = retarget.verify(rules, history, now)
  earlier = copy history[..cut]
  var resumed = Tracker.resume(rules, retarget.verify(rules, earlier, now).summary())
  prove resumed.is_after(earlier)
  resumed.add_all(history[cut..], now)
  prove resumed.is_after(history)
  resumed.next_difficulty == at_once.next_difficulty and resumed.summary() == at_once.summary()
}

// A tracker's difficulty at any date is the one that its whole history calls for, resumed or not.
pub fn a_date_has_one_difficulty(
  rules: Rules,
  history: [Event],
  now: Int,
  time: Int,
) -> (Int, Int) {
  spec due = retarget.difficulty_due(rules, history, time)
  claim if retarget.is_valid(rules, history, now) {
    succeeds and result.0 == due and result.1 == due
  }

  at_once = retarget.verify(rules, history, now)
  (at_once.difficulty_at(time), Tracker.resume(rules, at_once.summary()).difficulty_at(time))
}

// The total is exactly the sum of the history's difficulties, at once or resumed at any point.
pub fn the_total_is_the_sum(rules: Rules, history: [Event], cut: Size, now: Int) -> (i128?, i128?) {
  require cut <= history.size

  spec sum = history.sum(event => event.difficulty)
  claim if retarget.is_valid(rules, history, now) {
    succeeds and result.0 == sum and result.1 == sum
  }

  earlier = copy history[..cut]
  var resumed = Tracker.resume(rules, retarget.verify(rules, earlier, now).summary())
  resumed.add_all(history[cut..], now)
  (retarget.verify(rules, history, now).total_work, resumed.total_work)
}

// Resuming a tracker's summary gives the same tracker, so it rejects the same events for the same
// reasons.
pub fn resuming_restores(tracker: Tracker) -> Bool {
  claim succeeds and result

  Tracker.resume(tracker.rules, tracker.summary()) == tracker
}

// A summary reads back unchanged from bytes and from JSON.
pub proof fn summaries_read_back(summary: Summary) {
  claim bytes.try_decode<Summary>(bytes.encode(summary)) == summary
  claim json.try_decode<Summary>(json.encode(summary)) == summary
}

// Rules, a history and an event each read back unchanged from bytes and from JSON.
pub proof fn histories_read_back(rules: Rules, history: List<Event>, event: Event) {
  claim bytes.try_decode<Rules>(bytes.encode(rules)) == rules
  claim json.try_decode<Rules>(json.encode(rules)) == rules
  claim bytes.try_decode<List<Event>>(bytes.encode(history)) == history
  claim json.try_decode<List<Event>>(json.encode(history)) == history
  claim bytes.try_decode<Event>(bytes.encode(event)) == event
  claim json.try_decode<Event>(json.encode(event)) == event
}

// A summary from before there were totals still resumes, with its checksum or with none. It loses
// at most the total, and never gets a wrong one.
pub fn an_old_summary_resumes(tracker: Tracker, saved: Summary) -> Tracker {
  require saved.contents() == Summary { ..tracker.summary().contents(), total_work: none }
  proved require saved.checksum is none or saved.checksum == checksum.remainder(saved.numbers())

  claim succeeds
  claim if succeeds {
    Summary { ..result.summary().contents(), total_work: none } == saved.contents()
      and result.total_work == if saved.has_every_event() { tracker.total_work } else { none }
  }

  made = tracker.summary().contents()
  proof retarget.total_may_be_lost(made)
  Tracker.resume(tracker.rules, saved)
}

// ---- Refusing a summary ----

// A summary that matched its checksum never resumes with one wrong digit, under any rules.
pub fn a_wrong_digit_is_refused(
  made: Summary,
  changed: Summary,
  rules: Rules,
  at: Int,
  place: checksum.Place,
  shift: Int,
) {
  require made.checksum is not none, not made.is_damaged(), changed.checksum == made.checksum
  proved require checksum.differ_in_one_digit(made.numbers(), changed.numbers(), at, place, shift)

  claim fails

  proof checksum.one_digit_shows(made.numbers(), changed.numbers(), at, place, shift)
  _ = Tracker.resume(rules, changed)
}

// A tracker's summary never resumes with any checksum but its own.
pub fn a_wrong_checksum_is_refused(tracker: Tracker, rules: Rules, stated: Int) {
  claim if succeeds { tracker.summary().checksum == stated }

  _ = Tracker.resume(rules, Summary { ..tracker.summary(), checksum: stated })
}

// Two summaries whose checksums are made from the same numbers have the same contents. So no field
// can be left out of the checksum, even one that's added later.
pub proof fn the_numbers_are_the_whole_summary(a: Summary, b: Summary) {
  require a.numbers() == b.numbers()

  claim a.contents() == b.contents()

  // The single numbers include the lists' sizes, so the rest line up, and what's left is easing
  // and the total. Those are three numbers and one, so how many are left says which are there.
  prove every i in 0..16 { a.single_numbers()[i] == b.single_numbers()[i] }
  prove a.recent_times.size == b.recent_times.size and a.samples.size == b.samples.size
  prove a.rules == b.rules
  prove every i in 0..a.recent_times.size { a.recent_times[i] == b.recent_times[i] }
  prove every i in 0..a.samples.size { a.samples[i] == b.samples[i] }
}

// Losing the checksum never lets a total through unchecked.
pub fn a_total_needs_its_checksum(rules: Rules, summary: Summary) {
  claim if succeeds and summary.total_work is not none {
    summary.checksum == checksum.remainder(summary.numbers())
  }

  _ = Tracker.resume(rules, summary)
}
