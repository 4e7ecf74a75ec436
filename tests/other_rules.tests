// Which rules `resume` counts as a summary's own, and which it refuses as `other_rules`.
import json
import retarget { Easing, Rules, Summary, Tracker }
import ./helpers {
  by_schedule, by_window, eased_window, large_window, overdue_summary, read_back, small_window,
  tracker_on_pace,
}
import ./old_summaries { checked_summary, old_summary }

test "a summary that was made under other rules is refused" {
  summary = tracker_on_pace(small_window, 4).summary()
  expect Tracker.resume(Rules { ..small_window, interval: 61 }, summary) fails :other_rules
}

test "other rules are reported before a checksum that doesn't match" {
  saved = json.encode(tracker_on_pace(by_schedule, 100).summary())
  changed = json.decode<Summary>(saved.replace(`"interval":60`, `"interval":70`))
  expect Tracker.resume(by_schedule, changed) fails :other_rules
}

test "other rules are reported before a total that has no checksum" {
  made = tracker_on_pace(by_schedule, each(100, 3, 0)).summary()
  summary = read_back(Summary { ..made, checksum: none })
  expect Tracker.resume(Rules { ..by_schedule, interval: 70 }, summary) fails :other_rules
}

test "the allowance is one of a summary's rules, whether it's given or left out" {
  given = Rules { ..small_window, max_ahead: 12 }
  summary = each(Tracker.new(small_window), Tracker.new(given)).summary()
  expect Tracker.resume(each(small_window, given), summary).summary() == summary
  expect Tracker.resume(Rules { ..given, max_ahead: each(0, 11) }, summary) fails :other_rules
}

test "a schedule's summary resumes under any max_ahead that counts as the same" {
  summary = Tracker.new(Rules { ..by_schedule, max_ahead: 86_400 }).summary()
  same = Rules { ..by_schedule, max_ahead: each(1800, 86_400, Int.max_value()) }
  expect Tracker.resume(same, summary).summary() == summary
  expect Tracker.resume(Rules { ..by_schedule, max_ahead: 1799 }, summary) fails :other_rules
}

// The package wrote this before the allowance had a limit.
const saved_far_ahead =
  `{"rules":{"start":0,"interval":60,"initial":60000,"method":{"window":1200},`
    + `"limits":{"max_step":{"numerator":2,"denominator":1},"lowest":1,`
    + `"highest":9223372036854775807},"median_span":11,"max_ahead":7200},"count":1,`
    + `"next_difficulty":30000,"latest_time":7260,"recent_times":[7260],`
    + `"samples":[{"difficulty":60000,"gap":7260}],"total_work":"60000","checksum":1931671285060}`

test "a window's summary from before the limit resumes under any max_ahead that counts as the limit" {
  summary = json.decode<Summary>(saved_far_ahead)
  tracker = Tracker.resume(Rules { ..large_window, max_ahead: each(7200, 360) }, summary)
  expect tracker.count == 1 and tracker.next_difficulty == 30_000 and tracker.total_work == 60_000
  expect json.encode(tracker.summary()) == saved_far_ahead
  expect Tracker.resume(Rules { ..large_window, max_ahead: 359 }, summary) fails :other_rules
}

test "a summary that was made under different easing has other rules" {
  other = Rules {
    ..eased_window,
    easing: each(
      none,
      Easing { after: 241 },
      Easing { after: 240, max_steps: 63 },
      Easing { after: 240, from: 1 },
    ),
  }

  eased = Tracker.new(eased_window)
  expect Tracker.resume(eased_window, eased.summary()) == eased
  expect Tracker.resume(other, each(eased.summary(), overdue_summary())) fails :other_rules
  expect Tracker.resume(eased_window, Tracker.new(other).summary()) fails :other_rules
}

test "an old summary's rules leave the allowance out" {
  expect Tracker.resume(Rules { ..by_window, max_ahead: 30 }, try old_summary()) fails :other_rules
}

test "an old summary's rules have no easing" {
  expect Tracker.resume(eased_window, try each(old_summary(), checked_summary())) fails :other_rules
}
