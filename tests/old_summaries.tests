// Summaries that the package wrote before it had an allowance, a checksum, easing or a total.
import bytes
import codec
import json
import retarget { Easing, Event, Rules, Summary, Tracker }
import ./helpers { by_schedule, by_window, read_back, tracker_on_pace, with_checksum }

const old_json = `{"rules":{"start":0,"interval":60,"initial":1000,"method":{"window":60},`
  + `"limits":{"max_step":{"numerator":2,"denominator":1},"lowest":1,`
  + `"highest":9223372036854775807},"median_span":11},"count":1,"next_difficulty":1500,`
  + `"latest_time":40,"recent_times":[40],"samples":[{"difficulty":1000,"gap":40}]}`

const old_bytes = "862f279aaf30d55ade45e476f286c636a54b755c415ff461b5f619e803183cc1af16183c830b23a6"
  + "85ece6011fffffffffffffff7f824e4a4cad0201000ba102d8693fd5182819e803182841280119dc05"

pub fn old_summary() -> Summary? {
  each(json.try_decode<Summary>(old_json), bytes.try_decode<Summary>(try codec.from_hex(old_bytes)))
}

test "an old summary resumes, and the next one has a checksum" {
  tracker =
    Tracker.resume(each(by_window, Rules { ..by_window, max_ahead: 120 }), try old_summary())
  expect tracker.count == 1 and tracker.next_difficulty == 1500
  expect tracker == retarget.verify(by_window, [Event { time: 40, difficulty: 1000 }], now: 40)
  expect tracker.summary().checksum is not none
}

test "a summary with neither a total nor a checksum counts as old" {
  made = tracker_on_pace(by_schedule, 100).summary()
  summary = read_back(Summary { ..made, total_work: none, checksum: none })
  tracker = Tracker.resume(by_schedule, summary)
  expect tracker.count == 100 and tracker.total_work is none
}

test "an old summary's parts still have to agree" {
  damaged = json.decode<Summary>(old_json.replace("1500", "1501"))
  expect Tracker.resume(by_window, damaged) fails :inconsistent
}

const checked_json = old_json.trim_suffix("}") + `,"checksum":2342549399729}`

const checked_bytes = "872f2787ab9aaf30d55ade45e476f287c636a54b755c415ff4617ea6b5f619e803183cc1af16"
  + "183c830b23a685ece6011fffffffffffffff7f824e4a4cad020100e00b1db128d36a2102a102d8693fd5182819e803"
  + "182841280119dc05"

pub fn checked_summary() -> Summary? {
  saved = try codec.from_hex(checked_bytes)
  each(json.try_decode<Summary>(checked_json), bytes.try_decode<Summary>(saved))
}

test "a summary with a checksum from before there was easing resumes, and only gains a total" {
  tracker = Tracker.resume(by_window, try checked_summary())
  expect tracker.next_difficulty == 1500
  expect tracker.total_work == 1000

  without = Summary { ..tracker.summary(), total_work: none }
  expect json.encode(with_checksum(without)) == checked_json
}

const eased_schedule = Rules { ..by_schedule, median_span: 3, easing: Easing { after: 240 } }

// These are of the events (60, 1000), (400, 500) and (420, 898), and then of (480, 912) too.
const every_date_bytes = "872f2787ab9aaf30d55ade45e476f2881308c636a54b755c415ff4617ea6b5f683b815a7"
  + "6621c50018f0184019e803183cc1ea65190807830b23a685ece6011fffffffffffffff7f824e4a4cad020100e003"
  + "1d8bb6b271a3016019a401e9033c009001a40103199003"

const longer_bytes = "872f2787ab9aaf30d55ade45e476f2881308c636a54b755c415ff4617ea6b5f683b815a76621"
  + "c50018f0184019e803183cc1ea65190807830b23a685ece6011fffffffffffffff7f824e4a4cad020100e0031cda"
  + "1f4bac626019e001e9039001a401e00104199003"

const longer_json = `{"rules":{"start":0,"interval":60,"initial":1000,"method":{"schedule":1800},`
  + `"limits":{"max_step":{"numerator":2,"denominator":1},"lowest":1,`
  + `"highest":9223372036854775807},"median_span":3,"easing":{"after":240,"max_steps":64,"from":0}},`
  + `"count":4,"next_difficulty":912,"latest_time":480,"recent_times":[400,420,480],"samples":[],`
  + `"checksum":423797399514}`

fn from_hex(saved: Str) -> Summary? { bytes.try_decode<Summary>(try codec.from_hex(saved)) }

test "an old summary that has every date gets its total" {
  expect Tracker.resume(eased_schedule, try from_hex(every_date_bytes)).total_work == 2398
}

test "an old summary that lacks some dates has no total, is written the same, and never gains one" {
  var tracker = Tracker.resume(
    eased_schedule,
    try each(from_hex(longer_bytes), json.try_decode<Summary>(longer_json)),
  )
  expect tracker.total_work is none
  expect json.encode(tracker.summary()) == longer_json

  tracker.add(Event { time: 540, difficulty: 912 }, now: 540)
  expect tracker.total_work is none
  expect Tracker.resume(eased_schedule, tracker.summary()) == tracker
}
