// A summary that has been damaged since it was saved must not resume.
import bytes
import json
import retarget { Easing, Event, Limits, Rules, Summary, Tracker }
import ./helpers {
  by_schedule, by_window, read_back, resume_forged, tracker_after, tracker_on_pace, with_checksum,
}

fn resume_json(rules: Rules, saved: Str) -> Tracker {
  Tracker.resume(rules, json.decode<Summary>(saved))
}

test "a summary with one wrong digit in a date is refused" {
  saved = json.encode(tracker_on_pace(by_schedule, 100).summary())
  var tracker = resume_json(by_schedule, saved)
  tracker.add(Event { time: 5730, difficulty: 1000 }, now: 6000)
  expect tracker.next_difficulty == 1023

  expect resume_json(by_schedule, saved.replace("5700", "5790")) fails :damaged
}

test "damage is reported before parts that disagree" {
  saved = json.encode(tracker_on_pace(by_schedule, 100).summary())
  expect resume_json(by_schedule, saved.replace(`"count":100`, `"count":1`)) fails :damaged
}

test "dates that are swapped, lost or doubled are damage, and so is any other checksum" {
  summary = tracker_on_pace(by_schedule, 100).summary()
  var damaged = copy summary
  match each(0..4) {
    0 => damaged.recent_times.swap(each(0..10), 10)
    1 => _ = damaged.recent_times.remove(each(0..11))
    2 => damaged.recent_times.push(6000)
    else => damaged.checksum = each(Int.min_value(), -1, 0, Int.max_value())
  }

  expect Tracker.resume(by_schedule, damaged) fails :damaged
}

test "a summary whose checksum has run into its total is damaged" {
  saved = json.encode(tracker_on_pace(by_schedule, 100).summary())
  expect saved.ends_with(`"total_work":"100000","checksum":2359809471426}`)
  expect resume_json(by_schedule, saved.replace(`"100000","checksum":`, "")) fails :damaged
}

test "a summary whose total was changed or removed is damaged" {
  summary = tracker_on_pace(each(by_window, by_schedule), 100).summary()
  total_work: i128? =
    each(100_001, 100_000 + (i128(1) << 64), i128.min_value(), i128.max_value(), none)
  expect Tracker.resume(summary.rules, read_back(Summary { ..summary, total_work })) fails :damaged
}

test "a summary with a total and no checksum is damaged" {
  made = tracker_on_pace(by_schedule, each(100, 3, 0)).summary()
  summary = read_back(Summary { ..made, checksum: none })
  expect Tracker.resume(by_schedule, summary) fails :damaged
}

test "an impossible total is damaged with no checksum, and inconsistent with a forged one" {
  edited = Summary { ..tracker_on_pace(by_schedule, 100).summary(), total_work: 99, checksum: none }
  expect Tracker.resume(by_schedule, read_back(edited)) fails :damaged
  expect resume_forged(edited) fails :inconsistent
}

// No check of a summary's parts could refuse either of these, which is why it has a checksum.
test "two histories' summaries under a schedule can differ in nothing but their difficulty and total" {
  hard = Rules { ..by_window, initial: 600_000, method: :schedule(3600) }
  steady = tracker_on_pace(hard, 2000).summary()
  var rushed = Tracker.new(hard)
  for number in 1..=2000 {
    now = if number <= 2000 - hard.median_span { number } else { 60 * number }
    rushed.add(rushed.next_event(now), now)
  }

  expect rushed.next_difficulty > 1_000_000 * steady.next_difficulty
  swapped = Summary {
    ..steady,
    next_difficulty: rushed.next_difficulty,
    total_work: rushed.total_work,
  }

  expect rushed.summary() == with_checksum(swapped)
  expect Tracker.resume(hard, swapped) fails :damaged
}

test "a summary still resumes once a JSON tool has sorted and indented it" {
  saved = json.encode(tracker_on_pace(by_schedule, 100).summary())
  expect resume_json(by_schedule, json.pretty(try json.sort_keys(saved))).count == 100
}

// Such a tool writes the nearest double in place of the date, whatever `highest` is.
test "a summary in Unix nanoseconds is damaged by a JSON tool that keeps numbers as doubles" {
  rules = Rules { ..by_schedule, limits: Limits { highest: 1 << 53 } }
  time = 1_767_225_660_000_000_001
  saved = json.encode(tracker_after(rules, [time]).summary())
  expect resume_json(rules, saved).count == 1
  expect resume_json(rules, saved.replace("{time}", "{try F64(time).to_int()}")) fails :damaged
}

// A caller may take the rules from the summary itself, so it's tried under those.
fn resumes(summary: Summary?) -> Bool {
  found = summary else return false
  _ = Tracker.resume(found.rules, found) catch _ { return false }
  true
}

type Shift = Int where 1 <= it <= 9

fn expect_wrong_digits_refused(summary: Summary, shift: Shift) {
  saved = json.encode(summary)
  expect resumes(json.try_decode<Summary>(saved))
  for at, byte in saved.bytes {
    if not byte.is_digit() { continue }
    changed = "{saved[..at]}{(Int(byte - '0') + shift) % 10}{saved[at + 1..]}"
    expect not resumes(json.try_decode<Summary>(changed))
  }
}

type Times = List<Int> where it.size <= 20

test "no summary resumes with any one digit wrong" (rules: Rules, times: Times, shift: Shift) {
  var tracker = Tracker.new(rules)
  for time in times.sorted() {
    event = Event { time, difficulty: tracker.difficulty_at(time) }
    tracker.add(event, now: time) catch _ { continue }
  }

  expect_wrong_digits_refused(tracker.summary(), shift)
}

// Once events have left the window and the median's span, a summary's parts say least of each
// other.
fn long_summary() -> Summary {
  rules = each(by_schedule, Rules { ..by_schedule, method: :window(20), max_ahead: 100 })
  easing = each(none, Easing { after: 240, max_steps: 12, from: 30 })
  tracker_on_pace(Rules { ..rules, easing }, 200).summary()
}

test "a long history's summary is refused with any one digit wrong" {
  expect_wrong_digits_refused(long_summary(), each(1..=9))
}

// One bit only says whether small dates are signed, so changing it changes nothing in the summary.
test "a long history's summary is refused with any one bit of its bytes wrong" {
  summary = long_summary()
  saved = bytes.encode(summary)
  expect resumes(bytes.try_decode<Summary>(saved))
  bit = u8(1) << each(0..8)
  for at in 0..saved.size {
    var changed = copy saved
    changed[at] ^= bit
    found = bytes.try_decode<Summary>(changed)
    expect resumes(found) == (found == summary)
  }
}

// If it has lost its total along with its checksum, it can't be told from an old one.
fn expect_no_wrong_total(found: Summary?, made: Summary) {
  summary = found else return
  tracker = Tracker.resume(summary.rules, summary) catch _ { return }
  expect tracker.total_work is none or tracker.total_work == made.total_work
}

test "no summary resumes with a wrong total, whatever run of its JSON or bytes is lost" {
  set_time_limit(120s)
  summary = long_summary()
  text = json.encode(summary)
  for to in 1..=text.size {
    for from in 0..to {
      expect_no_wrong_total(json.try_decode<Summary>(text[..from] + text[to..]), summary)
    }
  }

  saved = bytes.encode(summary)
  for to in 1..=saved.size {
    for from in 0..to {
      expect_no_wrong_total(bytes.try_decode<Summary>(saved[..from] + saved[to..]), summary)
    }
  }
}
