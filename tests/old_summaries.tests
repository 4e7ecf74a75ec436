// Summaries that the package wrote before it had an allowance, a checksum, easing or a total.
import bytes
import codec
import json
import retarget { Easing, Event, Rules, Summary, Tracker }
import ./model

const rules = Rules { start: 0, interval: 60, initial: 1000, method: :window(60) }

const old_json = `{"rules":{"start":0,"interval":60,"initial":1000,"method":{"window":60},`
  + `"limits":{"max_step":{"numerator":2,"denominator":1},"lowest":1,`
  + `"highest":9223372036854775807},"median_span":11},"count":1,"next_difficulty":1500,`
  + `"latest_time":40,"recent_times":[40],"samples":[{"difficulty":1000,"gap":40}]}`

const old_bytes = "862f279aaf30d55ade45e476f286c636a54b755c415ff461b5f619e803183cc1af16183c830b23a6"
  + "85ece6011fffffffffffffff7f824e4a4cad0201000ba102d8693fd5182819e803182841280119dc05"

fn old_summary() -> Summary? {
  each(json.try_decode<Summary>(old_json), bytes.try_decode<Summary>(try codec.from_hex(old_bytes)))
}

test "an old summary resumes, and the next one has a checksum" {
  tracker = Tracker.resume(each(rules, Rules { ..rules, max_ahead: 120 }), try old_summary())
  expect tracker.count == 1 and tracker.next_difficulty == 1500
  expect tracker == retarget.verify(rules, [Event { time: 40, difficulty: 1000 }], now: 40)
  expect tracker.summary().checksum is not none
}

test "an old summary's parts still have to agree" {
  damaged = json.decode<Summary>(old_json.replace("1500", "1501"))
  expect Tracker.resume(rules, damaged) fails :inconsistent
}

test "an old summary's rules leave the allowance out" {
  expect Tracker.resume(Rules { ..rules, max_ahead: 30 }, try old_summary()) fails :other_rules
}

const checked_json = old_json.trim_suffix("}") + `,"checksum":2342549399729}`

const checked_bytes = "872f2787ab9aaf30d55ade45e476f287c636a54b755c415ff4617ea6b5f619e803183cc1af16"
  + "183c830b23a685ece6011fffffffffffffff7f824e4a4cad020100e00b1db128d36a2102a102d8693fd5182819e803"
  + "182841280119dc05"

fn checked_summary() -> Summary? {
  saved = try codec.from_hex(checked_bytes)
  each(json.try_decode<Summary>(checked_json), bytes.try_decode<Summary>(saved))
}

test "a summary with a checksum from before there was easing resumes, and only gains a total" {
  tracker = Tracker.resume(rules, try checked_summary())
  expect tracker.next_difficulty == 1500
  expect tracker.total_work == 1000

  without = Summary { ..tracker.summary(), total_work: none }
  expect json.encode(Summary { ..without, checksum: model.checksum(without) }) == checked_json
}

test "an old summary's rules have no easing" {
  eased = Rules { ..rules, easing: Easing { after: 240 } }
  expect Tracker.resume(eased, try each(old_summary(), checked_summary())) fails :other_rules
}
