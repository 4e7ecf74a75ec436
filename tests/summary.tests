import bytes
import json
import retarget { Event, Rejected, Rules, Sample, Summary, Tracker }
import ./helpers { resume_in_each_form, small_window, tracker_on_pace, with_checksum }

const saved_json = `{"rules":{"start":0,"interval":60,"initial":1000,"method":{"window":2},`
  + `"limits":{"max_step":{"numerator":2,"denominator":1},"lowest":1,"highest":5000},`
  + `"median_span":3},"count":4,"next_difficulty":1000,"latest_time":240,`
  + `"recent_times":[120,180,240],`
  + `"samples":[{"difficulty":1000,"gap":60},{"difficulty":1000,"gap":60}],`
  + `"total_work":"4000","checksum":1873252859000}`

fn saved() -> Summary { tracker_on_pace(small_window, 4).summary() }

test "a summary reads back from JSON and from bytes" {
  expect json.encode(saved()) == saved_json
  expect json.decode<Summary>(saved_json) == saved()
  expect bytes.try_decode<Summary>(bytes.encode(saved())) == saved()
}

test "a resumed tracker remembers the count, the median and the window" {
  var tracker = Tracker.resume(small_window, saved())
  expect tracker.add(Event { time: 180, difficulty: 1000 }, now: 300) fails Rejected {
    index: 4,
    reason: :too_early(180),
  }

  tracker.add(Event { time: 270, difficulty: 1000 }, now: 300)
  expect tracker.next_difficulty == 1500  // 3000 * 60 / (60 + 2 * 30)
}

test "a summary that contradicts itself is refused" {
  damaged = each(
    Summary { ..saved(), count: 2 },
    Summary { ..saved(), next_difficulty: 5001 },
    Summary { ..saved(), latest_time: 239 },
    Summary { ..saved(), latest_time: -1, recent_times: [-3, -2, -1] },
    Summary { ..saved(), recent_times: [] },
    Summary { ..saved(), samples: [] },
  )

  expect resume_in_each_form(damaged) fails :inconsistent
}

test "a next difficulty that the window doesn't call for is refused" {
  damaged = Summary { ..saved(), next_difficulty: each(1, 999, 1001) }
  expect resume_in_each_form(damaged) fails :inconsistent
}

// In each, the next difficulty is the right one for those samples.
test "a window whose own difficulties break the limits is refused" {
  (older, newer, next_difficulty) = each((499, 1000, 833), (2001, 1000, 1334), (5001, 4000, 4334))
  samples = [older, newer].map(difficulty => Sample { difficulty, gap: 60 })
  expect resume_in_each_form(Summary { ..saved(), samples, next_difficulty }) fails :inconsistent
}

test "a window's gaps have to be those of its dates" {
  damaged = each(
    Summary { ..saved(), latest_time: each(241, Int.max_value()) },
    Summary { ..saved(), recent_times: [120, 181, 240] },
    Summary {
      ..saved(),
      samples: [Sample { difficulty: 1000, gap: 30 }; 2],
      next_difficulty: 2000,
    },
  )

  expect resume_in_each_form(damaged) fails :inconsistent
}

test "a window's gaps can't begin before the start" {
  late = Rules { ..small_window, start: 121 }
  expect resume_in_each_form(Summary { ..saved(), rules: late }) fails :inconsistent
}

test "no time has passed in a summary of no events" {
  chosen = Rules { ..small_window, method: each(:window(2), :schedule(600)) }
  damaged = Summary { ..Tracker.new(chosen).summary(), latest_time: 1 }
  expect resume_in_each_form(damaged) fails :inconsistent
}

const hard = Rules { start: 0, interval: 60, initial: 600_000, method: :schedule(3600) }

test "events on pace can't have changed the difficulty" {
  chosen = Rules {
    ..hard,
    method: each(:window(2), :window(60), :schedule(3600)),
    median_span: each(3, 11),
  }

  summary = tracker_on_pace(chosen, each(0, 1, 5, 64, 65, 200)).summary()
  expect Tracker.resume(chosen, summary).next_difficulty == 600_000

  damaged = Summary { ..summary, next_difficulty: each(1, 2, 599_999, Int.max_value()) }
  expect resume_in_each_form(damaged) fails :inconsistent
}

test "a window can't be further from the initial difficulty than its count allows" {
  chosen = Rules { ..hard, method: :window(2), median_span: 3 }
  difficulty = each(1, 18_749, 19_200_001)
  damaged = Summary {
    ..tracker_on_pace(chosen, 5).summary(),
    samples: [Sample { difficulty, gap: 60 }; 2],
    next_difficulty: difficulty,
  }

  expect resume_in_each_form(damaged) fails :inconsistent
}

// In each, the last difficulty and the next are 600,000, which is what the window calls for.
test "a window that has every event has to have the difficulties that they called for" {
  chosen = Rules { ..hard, method: :window(60) }
  var damaged = tracker_on_pace(chosen, 30).summary()
  damaged.samples[each(0, 10)].difficulty += 1
  expect resume_in_each_form(damaged) fails :inconsistent
}

test "a schedule's count and latest time have to fit its difficulty" {
  summary = tracker_on_pace(hard, 200).summary()
  damaged = each(Summary { ..summary, count: 201 }, Summary { ..summary, latest_time: 12_060 })
  expect resume_in_each_form(damaged) fails :inconsistent
}

// So no check of its parts could refuse either, which is why a summary has a checksum.
test "two histories' summaries under a schedule can differ in nothing but their difficulty and total" {
  steady = tracker_on_pace(hard, 2000).summary()
  var rushed = Tracker.new(hard)
  for number in 1..=2000 {
    now = if number <= 2000 - hard.median_span { number } else { 60 * number }
    rushed.add(rushed.next_event(now), now)
  }

  expect rushed.next_difficulty > 1_000_000 * steady.next_difficulty
  swapped = Summary {
    ..steady,
    next_difficulty: rushed.next_difficulty,
    total_work: rushed.total_work,
  }

  expect rushed.summary() == with_checksum(swapped)
  expect Tracker.resume(hard, swapped) fails :damaged
}

test "a summary that has every date has to be just what they lead to" {
  summary = tracker_on_pace(hard, 5).summary()
  damaged = each(
    Summary { ..summary, recent_times: [60, 120, 180, 100, 300] },  // 100 is before the median.
    Summary { ..summary, recent_times: [60, 120, 180, 240, 299] },  // No event reached 300.
  )

  expect resume_in_each_form(damaged) fails :inconsistent
}

test "verifying finds a date that a wrong clock let in, though resuming doesn't" {
  history = [Event { time: 60, difficulty: 1000 }, Event { time: 1_000_000, difficulty: 1000 }]
  summary = retarget.verify(small_window, history, now: 1_000_000).summary()
  expect Tracker.resume(small_window, summary).summary().latest_time == 1_000_000
  expect retarget.verify(small_window, history, now: 240) fails Rejected {
    index: 1,
    reason: :in_future(252),
  }
}

test "a refusal says why" {
  expect "{retarget.BadSummary.other_rules}" == "the summary was made under other rules"
  expect "{retarget.BadSummary.damaged}" == "the summary doesn't match its checksum"
  expect "{retarget.BadSummary.inconsistent}" == "the summary's parts contradict each other"
}

test "a count that can't grow is refused, and doesn't overflow" {
  full = Summary { ..saved(), count: Int.max_value(), total_work: 1000 * i128(Int.max_value()) }
  var tracker = resume_in_each_form(full)
  expect tracker.add(tracker.next_event(now: 300), now: 300) fails Rejected {
    reason: :history_full,
    ..,
  }
}
