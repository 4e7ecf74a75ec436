// Why the laws about whole histories hold.
part of retarget

proof fn sample_at(rules: Rules, history: [Event], at: Int) {
  require 0 <= at < history.size
  decreases history.size

  claim samples_of(rules, history)[at].difficulty == max(history[at].difficulty, 1)
  claim samples_of(rules, history)[at].gap
    == latest_time_of(rules, history[..at + 1]) - latest_time_of(rules, history[..at])

  if at < history.size - 1 { sample_at(rules, history[..history.size - 1], at) }
}

internal proof fn gaps_add_up(rules: Rules, history: [Event], from: Int, to: Int) {
  require 0 <= from <= to <= history.size
  decreases to

  claim time_taken(rules, history, from, to)
    == latest_time_of(rules, history[..to]) - latest_time_of(rules, history[..from])

  if from < to {
    gaps_add_up(rules, history, from, to - 1)
    sample_at(rules, history, to - 1)
  }
}
