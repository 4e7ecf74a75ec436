// Writing a history, its rules and its summary, and reading them back.
import bytes
import json
import retarget { Easing, Event, Rules, Summary }
import ./helpers { by_window, small_window, tracker_on_pace }

test "a history reads back from JSON and from bytes" {
  history: List<Event> = [
    Event { time: 40, difficulty: 1000 },
    Event { time: 100, difficulty: 1500 },
  ]
  saved = json.encode(history)
  expect saved == `[{"time":40,"difficulty":1000},{"time":100,"difficulty":1500}]`
  expect json.decode<List<Event>>(saved) == history
  expect bytes.try_decode<List<Event>>(bytes.encode(history)) == history
}

test "one event reads back from JSON and from bytes" (event: Event) {
  expect json.decode<Event>(json.encode(event)) == event
  expect bytes.try_decode<Event>(bytes.encode(event)) == event
}

test "rules read back from JSON and from bytes" {
  easing = each(none, Easing { after: 360 }, Easing { after: 400, max_steps: 3, from: 7 })
  chosen = Rules { ..by_window, max_ahead: each(none, 0, 360), easing }
  expect json.decode<Rules>(json.encode(chosen)) == chosen
  expect bytes.try_decode<Rules>(bytes.encode(chosen)) == chosen
}

const saved_json = `{"rules":{"start":0,"interval":60,"initial":1000,"method":{"window":2},`
  + `"limits":{"max_step":{"numerator":2,"denominator":1},"lowest":1,"highest":5000},`
  + `"median_span":3},"count":4,"next_difficulty":1000,"latest_time":240,`
  + `"recent_times":[120,180,240],`
  + `"samples":[{"difficulty":1000,"gap":60},{"difficulty":1000,"gap":60}],`
  + `"total_work":"4000","checksum":1873252859000}`

test "a summary reads back from JSON and from bytes" {
  summary = tracker_on_pace(small_window, 4).summary()
  expect json.encode(summary) == saved_json
  expect json.decode<Summary>(saved_json) == summary
  expect bytes.try_decode<Summary>(bytes.encode(summary)) == summary
}
