// Whether a summary's parts agree. Each rule is stated for the proofs, which show that every
// tracker keeps it, and then checked by code that's proved to match.
part of retarget

pub spec fn Summary.holds_together(self) -> Bool {
  opaque

  @is_well_formed() and @window_agrees()
}

fn Summary.is_consistent(self) -> Bool {
  claim result == @holds_together()

  @has_right_shape() and @check_window()
}

spec fn Summary.is_well_formed(self) -> Bool {
  @rules.limits.lowest <= @next_difficulty <= @rules.limits.highest
    and @recent_times.size == min(@count, @rules.median_span)
    and @samples.size == min(@count, @rules.method.samples_kept())
    and @rules.start <= @latest_time
    and every time in @recent_times { time <= @latest_time }
}

fn Summary.has_right_shape(self) -> Bool {
  claim result == @is_well_formed()

  @rules.limits.contains(@next_difficulty)
    and @recent_times.size == min(@count, @rules.median_span)
    and @samples.size == min(@count, @rules.method.samples_kept())
    and @rules.start <= @latest_time
    and @recent_times.all(time => time <= @latest_time)
}

// A window holds all that its next difficulty came from.
spec fn Summary.window_agrees(self) -> Bool {
  last = @samples.last() else return true
  limits = @rules.limits
  (every sample in @samples { limits.lowest <= sample.difficulty <= limits.highest })
    and (every i in 1..@samples.size {
      limits.max_step.allows(@samples[i - 1].difficulty, @samples[i].difficulty)
    })
    and @next_difficulty == limits.step(last.difficulty, window.estimate(@samples, @rules.interval))
}

fn Summary.check_window(self) -> Bool {
  require @samples.size <= window.largest_size

  claim result == @window_agrees()

  last = @samples.last() else return true
  limits = @rules.limits
  @samples.all(sample => limits.contains(sample.difficulty))
    and (every i in 1..@samples.size {
      limits.may_step(@samples[i - 1].difficulty, @samples[i].difficulty)
    })
    and @next_difficulty
      == limits.step(last.difficulty, Window.of(@samples).wanted(@rules.interval))
}
