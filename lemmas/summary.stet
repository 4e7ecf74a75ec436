// Why a summary that holds together still does after another event.
part of retarget

proof fn stays_together(before: Summary, event: Event, after: Summary) {
  require before.holds_together(), advances(before, event, after)

  claim after.holds_together()

  prove after.is_well_formed()

  window_stays(before, event, after)
  gaps_stay(before, event, after)
}

proof fn window_stays(before: Summary, event: Event, after: Summary) {
  require before.is_well_formed(), before.window_agrees(), advances(before, event, after)

  claim after.window_agrees()
}

proof fn gaps_stay(before: Summary, event: Event, after: Summary) {
  require before.is_well_formed(), before.gaps_agree(), advances(before, event, after)

  claim after.gaps_agree()

  if after.samples.size > 0 {
    times_before_stay(before, event, after, after.samples.size)
    prove before.time_before(after.samples.size - 1) >= before.time_before(before.samples.size)
  }

  prove every back in 1..after.samples.size + 1 { after.gap_agrees(back) } by {
    times_before_stay(before, event, after, back)
    if back > 1 { prove before.gap_agrees(back - 1) }
  }
}

proof fn times_before_stay(before: Summary, event: Event, after: Summary, back: Int) {
  require before.is_well_formed(), advances(before, event, after), 1 <= back <= after.samples.size
  decreases back

  claim after.time_before(back) == before.time_before(back - 1)

  if back > 1 { times_before_stay(before, event, after, back - 1) }
}
