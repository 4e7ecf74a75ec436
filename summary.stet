// Saving a tracker, and carrying on later without the history.
part of retarget

// All that later difficulties depend on. Its size is set by the rules, and not by the history's.
// It's no evidence that the history was valid, so only resume from one that you trust.
pub data Summary is Json, Bytes {
  rules: Rules,
  count: Count,
  next_difficulty: Difficulty,
  latest_time: Int,
  recent_times: List<Int>,
  samples: List<Sample>,
}

pub type BadSummary = other_rules | inconsistent

BadSummary is Shown {
  fn text(self) -> Text {
    match self {
      :other_rules => "the summary was made under other rules"
      :inconsistent => "the summary's parts contradict each other"
    }
  }
}

pub fn Tracker.summary(self) -> Summary {
  claim result.is_of(self) and result.is_consistent()

  Summary {
    rules: @rules,
    count: @count,
    next_difficulty: @next_difficulty,
    latest_time: @latest_time,
    recent_times: @recent_times,
    samples: @window.samples.into_list(),
  }
}

// Returns the tracker that the summary was made from. It takes the rules that you mean to follow,
// so that an old summary can't silently bring back old rules.
pub fn Tracker.resume(rules: Rules, summary: Summary) -> Tracker fails BadSummary {
  claim succeeds == (summary.rules == rules and summary.is_consistent())
  claim if succeeds { summary.is_of(result) }

  if summary.rules != rules { fail :other_rules }
  if not summary.is_consistent() { fail :inconsistent }

  Tracker {
    rules,
    count: summary.count,
    next_difficulty: summary.next_difficulty,
    latest_time: summary.latest_time,
    recent_times: summary.recent_times,
    window: Window.of(summary.samples),
  }
}

fn Summary.is_consistent(self) -> Bool {
  @rules.limits.contains(@next_difficulty)
    and @recent_times.size == min(@count, @rules.median_span)
    and @samples.size == min(@count, @rules.method.samples_kept())
    and @rules.start <= @latest_time
    and @recent_times.all(time => time <= @latest_time)
}

spec fn Summary.is_of(self, tracker: Tracker) -> Bool {
  @rules == tracker.rules
    and @count == tracker.count
    and @next_difficulty == tracker.next_difficulty
    and @latest_time == tracker.latest_time
    and @recent_times == tracker.recent_times
    and @samples == tracker.window.samples.items()
}
