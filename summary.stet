// Saving a tracker, and carrying on later without the history.
part of retarget

// All that later difficulties depend on, and the total work. Its size is set by the rules, and not
// by the history's. It's no evidence that the history was valid, so only resume from one that you
// trust.
pub data Summary is Json, Bytes {
  rules: Rules,
  count: Count,
  next_difficulty: Difficulty,
  latest_time: Int,
  recent_times: List<Int>,
  samples: List<Sample>,
  total_work: i128? = none,  // Summaries from before there were totals have none.
  checksum: Int? = none,     // Only summaries from before there were checksums have none.
}

// Every number in a summary but its checksum, with enough to tell which field each came from.
// Saved checksums depend on this order.
internal fn Summary.numbers(self) -> List<checksum.Number> {
  singles = copy @single_numbers()[..]
  singles
    + @recent_times.map(time => checksum.Number(time))
    + @samples.map(sample => checksum.Number(sample.difficulty))
    + @samples.map(sample => checksum.Number(sample.gap))
    + @easing_numbers()
    + @total_numbers()
}

// Rules with no easing add nothing, so that checksums from before there was easing still match.
internal fn Summary.easing_numbers(self) -> List<checksum.Number> {
  Easing { after, max_steps, from } = @rules.easing else return []
  [after, max_steps, from]
}

// Nor does a missing total, for the same reason.
internal fn Summary.total_numbers(self) -> List<checksum.Number> {
  if @total_work is some(total) { [total] } else { [] }
}

// Those that every summary has. No allowance is negative, so -1 stands for one that's left out.
internal fn Summary.single_numbers(self) -> [checksum.Number; 16] {
  Rules { start, interval, initial, method, limits, median_span, max_ahead, .. } = @rules
  (kind, span) = match method {
    :window(size) => (0, Int(size))
    :schedule(half_life) => (1, Int(half_life))
  }

  [
    start,
    interval,
    initial,
    kind,
    span,
    limits.max_step.numerator,
    limits.max_step.denominator,
    limits.lowest,
    limits.highest,
    median_span,
    max_ahead else -1,
    @count,
    @next_difficulty,
    @latest_time,
    @recent_times.size,
    @samples.size,
  ]
}

// Checksums are older than totals, so a summary with just a total has lost its checksum.
internal fn Summary.is_damaged(self) -> Bool {
  stated = @checksum else return @total_work is not none
  stated != checksum.of(@numbers())
}

// The checks of whether a summary's parts agree are made on this, so they can't lean on a checksum.
internal fn Summary.contents(self) -> Summary { Summary { ..self, checksum: none } }

pub type BadSummary = other_rules | damaged | inconsistent

BadSummary is Shown {
  fn text(self) -> Text {
    match self {
      :other_rules => "the summary was made under other rules"
      :damaged => "the summary doesn't match its checksum"
      :inconsistent => "the summary's parts contradict each other"
    }
  }
}

pub fn Tracker.summary(self) -> Summary {
  claim result.contents() == @state() and result.contents().holds_together()
  claim result.checksum is not none and not result.is_damaged()

  var summary = Summary {
    rules: @rules,
    count: @count,
    next_difficulty: @next_difficulty,
    latest_time: @latest_time,
    recent_times: @recent_times,
    samples: @window.samples.into_list(),
    total_work: @total_work,
  }

  summary.checksum = checksum.of(summary.numbers())
  summary
}

// Returns the tracker that the summary was made from. It takes the rules that you mean to follow,
// so that an old summary can't silently bring back old rules.
pub fn Tracker.resume(rules: Rules, summary: Summary) -> Tracker fails BadSummary {
  spec has_same_rules = summary.rules.is_same_as(rules)
  claim succeeds
    == (has_same_rules and not summary.is_damaged() and summary.contents().holds_together())
  claim if succeeds {
    result.state()
      == Summary { ..summary.contents(), total_work: summary.total_work else result.total_work }
  }

  claim if succeeds and summary.total_work is none {
    if summary.has_every_event() {
      result.total_work == summary.only_total()
    } else {
      result.total_work is none
    }
  }

  claim if fails BadSummary.other_rules { not has_same_rules }
  claim if fails BadSummary.damaged { has_same_rules and summary.is_damaged() }
  claim if fails BadSummary.inconsistent { has_same_rules and not summary.is_damaged() }

  // While a summary has every event's date, it's accepted only if a valid history leads to it.
  claim if succeeds and summary.count <= rules.median_span {
    history = history_dated(summary.rules, summary.recent_times)
    is_valid(summary.rules, history, Int.max_value()) and result.is_after(history)
  }

  // Resuming can't hide a step that exceeds the ratio.
  claim if succeeds and summary.samples.last() is some(last) {
    rules.limits.max_step.allows(last.difficulty, result.next_difficulty)
  }

  // Nor can it hide a drop that the window's own times didn't earn.
  claim if succeeds {
    every at in 1..summary.samples.size {
      index = summary.count - summary.samples.size + at
      steps = easing.steps_earned(rules.easing, index, summary.samples[at].gap)
      (previous, next) = (summary.samples[at - 1].difficulty, summary.samples[at].difficulty)
      if steps == 0 {
        rules.limits.max_step.allows(previous, next)
      } else {
        next >= rules.limits.lowered(rules.limits.step(previous, 0), steps)
      }
    }
  }

  if not summary.rules.is_same_as(rules) { fail :other_rules }
  if summary.is_damaged() { fail :damaged }
  if not summary.contents().check_holds_together() { fail :inconsistent }

  total_work = summary.total_work else summary.contents().find_only_total()
  proof if summary.total_work is none and total_work is some(total) {
    only_total_agrees(summary.contents(), total)
  }

  Tracker {
    rules: summary.rules,
    count: summary.count,
    next_difficulty: summary.next_difficulty,
    total_work,
    latest_time: summary.latest_time,
    recent_times: summary.recent_times,
    window: Window.of(summary.samples),
  }
}
