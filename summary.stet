// Saving a tracker, and carrying on later without the history.
part of retarget

// All that later difficulties depend on. Its size is set by the rules, and not by the history's.
// It's no evidence that the history was valid, so only resume from one that you trust.
pub data Summary is Json, Bytes {
  rules: Rules,
  count: Count,
  next_difficulty: Difficulty,
  latest_time: Int,
  recent_times: List<Int>,
  samples: List<Sample>,
}

pub type BadSummary = other_rules | inconsistent

BadSummary is Shown {
  fn text(self) -> Text {
    match self {
      :other_rules => "the summary was made under other rules"
      :inconsistent => "the summary's parts contradict each other"
    }
  }
}

pub fn Tracker.summary(self) -> Summary {
  claim result == @state() and result.holds_together()

  Summary {
    rules: @rules,
    count: @count,
    next_difficulty: @next_difficulty,
    latest_time: @latest_time,
    recent_times: @recent_times,
    samples: @window.samples.into_list(),
  }
}

// Returns the tracker that the summary was made from. It takes the rules that you mean to follow,
// so that an old summary can't silently bring back old rules.
pub fn Tracker.resume(rules: Rules, summary: Summary) -> Tracker fails BadSummary {
  claim succeeds == (summary.rules.is_same_as(rules) and summary.holds_together())
  claim if succeeds { result.state() == summary }
  claim if fails BadSummary.other_rules { not summary.rules.is_same_as(rules) }
  claim if fails BadSummary.inconsistent { summary.rules.is_same_as(rules) }

  // While a summary has every event's date, it's accepted only if a valid history leads to it.
  claim if succeeds and summary.count <= rules.median_span {
    history = history_dated(summary.rules, summary.recent_times)
    is_valid(summary.rules, history, Int.max_value()) and result.is_after(history)
  }

  // Resuming can't hide a step that exceeds the ratio.
  claim if succeeds and summary.samples.last() is some(last) {
    rules.limits.max_step.allows(last.difficulty, result.next_difficulty)
  }

  if not summary.rules.is_same_as(rules) { fail :other_rules }
  if not summary.is_consistent() { fail :inconsistent }

  Tracker {
    rules: summary.rules,
    count: summary.count,
    next_difficulty: summary.next_difficulty,
    latest_time: summary.latest_time,
    recent_times: summary.recent_times,
    window: Window.of(summary.samples),
  }
}
