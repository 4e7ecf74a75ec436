// What the answers should be, in terms of the whole history. The package's claims are written in
// these definitions, which are never compiled.
part of retarget

pub spec fn is_valid(rules: Rules, history: [Event], now: Int) -> Bool {
  every i in 0..history.size { may_follow(rules, history[..i], history[i], now) }
}

pub spec fn is_first_wrong(rules: Rules, history: [Event], index: Int, now: Int) -> Bool {
  0 <= index < history.size
    and is_valid(rules, history[..index], now)
    and not may_follow(rules, history[..index], history[index], now)
}

pub spec fn may_follow(rules: Rules, history: [Event], event: Event, now: Int) -> Bool {
  median.follows_most(recent_times_of(rules, history), event.time)
    and event.difficulty == difficulty_due(rules, history, event.time)
    and event.time <= now + rules.allowance()
    and history.size < Int.max_value()
}

// Whether `reason` is the first thing that's wrong with the event, and holds the right number.
pub spec fn is_reason(
  reason: Reason,
  rules: Rules,
  history: [Event],
  event: Event,
  now: Int,
) -> Bool {
  recent = recent_times_of(rules, history)
  difficulty = difficulty_due(rules, history, event.time)
  is_first_fault(reason, history.size, recent, difficulty, event, now + rules.allowance())
}

spec fn is_first_fault(
  reason: Reason,
  count: Int,
  recent: [Int],
  difficulty: Int,
  event: Event,
  not_after: Int,
) -> Bool {
  has_room = count < Int.max_value()
  is_late_enough = median.follows_most(recent, event.time)
  match reason {
    :history_full => not has_room
    :too_early(middle) => has_room and median.is_middle(recent, middle) and event.time <= middle
    :wrong_difficulty(expected) => {
      has_room and is_late_enough and expected == difficulty and event.difficulty != expected
    }
    :in_future(limit) => {
      has_room
        and is_late_enough
        and event.difficulty == difficulty
        and limit == not_after
        and event.time > limit
    }
  }
}

// What the next event must have if it's dated `time`.
pub spec fn difficulty_due(rules: Rules, history: [Event], time: Int) -> Int {
  wait = max(time - latest_time_of(rules, history), 0)
  rules.eased(difficulty_after(rules, history), history.size, wait)
}

// The next difficulty, before any easing.
pub spec fn difficulty_after(rules: Rules, history: [Event]) -> Int {
  last = history.last() else return rules.initial

  // No valid history is like this, so no difficulty is right after it.
  if not rules.limits.contains(last.difficulty) or history.size > Int.max_value() { return 0 }

  match rules.method {
    :window(size) => {
      samples = samples_of(rules, history).last_items(size)
      rules.limits.step(last.difficulty, window.estimate(samples, rules.interval))
    }
    :schedule(half_life) => {
      wanted = schedule.target(rules.initial, lead_of(rules, history), half_life)
      rules.limits.step(last.difficulty, wanted)
    }
  }
}

pub spec fn work_of(history: [Event]) -> Int { history.sum(event => event.difficulty) }

// The events at these times, each with the difficulty that it should have.
pub spec fn history_dated(rules: Rules, times: [Int]) -> [Event] {
  claim result.map(event => event.time) == times

  time = times.last() else return []
  earlier = history_dated(rules, times[..times.size - 1])
  earlier + [Event { time, difficulty: difficulty_due(rules, earlier, time) }]
}

// Whether the tracker is where this history would leave it, however it got there.
pub spec fn Tracker.is_after(self, history: [Event]) -> Bool { @state().is_after(history) }

pub spec fn Summary.is_after(self, history: [Event]) -> Bool {
  @count == history.size
    and @next_difficulty == difficulty_after(@rules, history)
    and @latest_time == latest_time_of(@rules, history)
    and @recent_times == recent_times_of(@rules, history)
    and @samples == samples_of(@rules, history).last_items(@rules.method.samples_kept())
    and (@total_work is none or @total_work == work_of(history))
}

// Whether it has every event's difficulty or every date, either of which settles the total.
pub spec fn Summary.has_every_event(self) -> Bool {
  @count <= max(@rules.method.samples_kept(), @rules.median_span)
}

internal spec fn Tracker.state(self) -> Summary {
  Summary {
    rules: @rules,
    count: @count,
    next_difficulty: @next_difficulty,
    latest_time: @latest_time,
    recent_times: @recent_times,
    samples: @window.samples.items(),
    total_work: @total_work,
    checksum: none,
  }
}

// Whether it's after `history` and then `events`, each of which had the right to follow.
pub spec fn Tracker.has_added(self, history: [Event], events: [Event], now: Int) -> Bool {
  @is_after(history + events)
    and every i in 0..events.size { may_follow(@rules, history + events[..i], events[i], now) }
}

spec fn recent_times_of(rules: Rules, history: [Event]) -> [Int] {
  history.map(event => event.time).last_items(rules.median_span)
}

pub spec fn latest_time_of(rules: Rules, history: [Event]) -> Int {
  claim rules.start <= result <= Int.max_value()
  claim every event in history { event.time <= result }
  claim result == rules.start or any event in history { event.time == result }

  last = history.last() else return rules.start
  max(latest_time_of(rules, history[..history.size - 1]), last.time)
}

// How far the events are ahead of the schedule.
pub spec fn lead_of(rules: Rules, history: [Event]) -> Int {
  rules.start + history.size * rules.interval - latest_time_of(rules, history)
}

// The time by which an event moves the latest date on.
pub spec fn gap_at(rules: Rules, history: [Event], at: Int) -> Int {
  require 0 <= at < history.size

  max(history[at].time - latest_time_of(rules, history[..at]), 0)
}

// How many steps down an event's wait earned it.
pub spec fn steps_at(rules: Rules, history: [Event], at: Int) -> Int {
  require 0 <= at < history.size

  easing.steps_earned(rules.easing, at, gap_at(rules, history, at))
}

pub spec fn steps_taken(rules: Rules, history: [Event], from: Int, to: Int) -> Int {
  require 0 <= from <= to <= history.size

  if from == to {
    0
  } else {
    steps_taken(rules, history, from, to - 1) + steps_at(rules, history, to - 1)
  }
}

// Whether the effort that one event shows would keep the pace at a difficulty that rounds above
// `level`. For an event at that level, that means that it was early by 1 part in 2 * level + 1.
pub spec fn calls_for_more(rules: Rules, history: [Event], at: Int, level: Int) -> Bool {
  require 0 <= at < history.size

  2 * history[at].difficulty * rules.interval >= (2 * level + 1) * gap_at(rules, history, at)
}

pub spec fn calls_for_less(rules: Rules, history: [Event], at: Int, level: Int) -> Bool {
  require 0 <= at < history.size

  not calls_for_more(rules, history, at, level - 1)
}

// The time that a window counts for the events in `from..to`.
pub spec fn time_taken(rules: Rules, history: [Event], from: Int, to: Int) -> Int {
  require 0 <= from <= to <= history.size

  samples_of(rules, history)[from..to].sum(sample => Int(sample.gap))
}

spec fn samples_of(rules: Rules, history: [Event]) -> [Sample] {
  claim result.size == history.size

  last = history.last() else return []
  earlier = history[..history.size - 1]
  gap = max(last.time - latest_time_of(rules, earlier), 0)
  samples_of(rules, earlier) + [Sample { difficulty: max(last.difficulty, 1), gap: u64(gap) }]
}

// What the next event must have if it's dated `time`, in terms of what a tracker keeps.
pub spec fn Tracker.due_at(self, time: Int) -> Int { @state().due_at(time) }

spec fn Summary.due_at(self, time: Int) -> Int {
  @rules.eased(@next_difficulty, @count, max(time - @latest_time, 0))
}

// The same as `may_follow`, in terms of what a tracker keeps.
internal spec fn Tracker.accepts(self, event: Event, now: Int) -> Bool {
  median.follows_most(@recent_times, event.time)
    and event.difficulty == @due_at(event.time)
    and event.time <= now + @rules.allowance()
    and @count < Int.max_value()
}

// The same as `is_reason`, in terms of what a tracker keeps.
spec fn Tracker.rejects_for(self, reason: Reason, event: Event, now: Int) -> Bool {
  difficulty = @due_at(event.time)
  is_first_fault(reason, @count, @recent_times, difficulty, event, now + @rules.allowance())
}

// What accepting an event does to a tracker.
internal spec fn advances(before: Summary, event: Event, after: Summary) -> Bool {
  rules = before.rules
  gap = u64(max(event.time - before.latest_time, 0))
  difficulty = before.due_at(event.time)
  samples = before.samples + [Sample { difficulty, gap }]
  wanted = match rules.method {
    :window(_) => window.estimate(after.samples, rules.interval)
    :schedule(half_life) => {
      lead = rules.start + after.count * rules.interval - after.latest_time
      schedule.target(rules.initial, lead, half_life)
    }
  }

  after.rules == rules
    and event.difficulty == difficulty
    and after.count == before.count + 1
    and after.latest_time == max(before.latest_time, event.time)
    and after.recent_times == (before.recent_times + [event.time]).last_items(rules.median_span)
    and after.samples == samples.last_items(rules.method.samples_kept())
    and after.next_difficulty == rules.limits.step(difficulty, wanted)
    and after.adds_work(before, difficulty)
}

// Whether the total has grown by `work`. One that was unknown stays so.
spec fn Summary.adds_work(self, before: Summary, work: Int) -> Bool {
  if before.total_work is some(total) { @total_work == total + work } else { @total_work is none }
}
