// Whether a summary's parts agree. Each rule is stated for the proofs, which show that every
// tracker keeps it, and then checked by code that's proved to match.
part of retarget

pub spec fn Summary.holds_together(self) -> Bool {
  opaque

  @is_well_formed() and @window_agrees() and @gaps_agree()
}

fn Summary.is_consistent(self) -> Bool {
  claim result == @holds_together()

  @has_right_shape() and @check_window() and @check_gaps()
}

spec fn Summary.is_well_formed(self) -> Bool {
  @rules.limits.lowest <= @next_difficulty <= @rules.limits.highest
    and @recent_times.size == min(@count, @rules.median_span)
    and @samples.size == min(@count, @rules.method.samples_kept())
    and @rules.start <= @latest_time
    and every time in @recent_times { time <= @latest_time }
}

fn Summary.has_right_shape(self) -> Bool {
  claim result == @is_well_formed()

  @rules.limits.contains(@next_difficulty)
    and @recent_times.size == min(@count, @rules.median_span)
    and @samples.size == min(@count, @rules.method.samples_kept())
    and @rules.start <= @latest_time
    and @recent_times.all(time => time <= @latest_time)
}

// A window holds all that its next difficulty came from.
spec fn Summary.window_agrees(self) -> Bool {
  last = @samples.last() else return true
  limits = @rules.limits
  (every sample in @samples { limits.lowest <= sample.difficulty <= limits.highest })
    and (every i in 1..@samples.size {
      limits.max_step.allows(@samples[i - 1].difficulty, @samples[i].difficulty)
    })
    and @next_difficulty == limits.step(last.difficulty, window.estimate(@samples, @rules.interval))
}

fn Summary.check_window(self) -> Bool {
  require @samples.size <= window.largest_size

  claim result == @window_agrees()

  last = @samples.last() else return true
  limits = @rules.limits
  @samples.all(sample => limits.contains(sample.difficulty))
    and (every i in 1..@samples.size {
      limits.may_step(@samples[i - 1].difficulty, @samples[i].difficulty)
    })
    and @next_difficulty
      == limits.step(last.difficulty, Window.of(@samples).wanted(@rules.interval))
}

// The window's gaps fit in the time since the start, and fill it if no event has left the window.
// Each is what its event's date gives, where the summary still has that date.
spec fn Summary.gaps_agree(self) -> Bool {
  began = @time_before(@samples.size)
  (if @count == @samples.size { began == @rules.start } else { began >= @rules.start })
    and every back in 1..@samples.size + 1 { @gap_agrees(back) }
}

// `back` is 1 for the newest event.
spec fn Summary.gap_agrees(self, back: Int) -> Bool {
  time = @recent_times.get(@recent_times.size - back) else return true
  sample = @samples.get(@samples.size - back) else return true
  sample.gap == max(time - @time_before(back), 0)
}

// What the latest time was before the last `back` events.
spec fn Summary.time_before(self, back: Int) -> Int {
  claim result <= @latest_time

  if back <= 0 { return @latest_time }
  sample = @samples.get(@samples.size - back) else return @latest_time
  @time_before(back - 1) - sample.gap
}

fn Summary.check_gaps(self) -> Bool {
  claim result == @gaps_agree()

  var began = i128(@latest_time)
  for done in 0..@samples.size {
    invariant began == @time_before(done) and began >= @latest_time - (done << 64)
    invariant every back in 1..done + 1 { @gap_agrees(back) }

    gap = @samples[@samples.size - 1 - done].gap
    began -= gap
    if @recent_times.get(@recent_times.size - 1 - done) is some(time)
        and gap != max(time - began, 0) {
      prove not @gap_agrees(done + 1)
      return false
    }
  }

  if @count == @samples.size { began == @rules.start } else { began >= @rules.start }
}
