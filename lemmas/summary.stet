// Why a summary that holds together still does after another event.
part of retarget

proof fn stays_together(before: Summary, event: Event, after: Summary) {
  require before.holds_together(), advances(before, event, after)

  claim after.holds_together()

  prove after.is_well_formed()

  window_stays(before, event, after)
}

proof fn window_stays(before: Summary, event: Event, after: Summary) {
  require before.is_well_formed(), before.window_agrees(), advances(before, event, after)

  claim after.window_agrees()
}
