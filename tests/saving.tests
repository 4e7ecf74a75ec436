// Writing a history and its rules, and reading them back.
import bytes
import json
import retarget { Easing, Event, Rules }
import ./helpers { by_window }

test "a history reads back from JSON and from bytes" {
  history: List<Event> = [
    Event { time: 40, difficulty: 1000 },
    Event { time: 100, difficulty: 1500 },
  ]
  saved = json.encode(history)
  expect saved == `[{"time":40,"difficulty":1000},{"time":100,"difficulty":1500}]`
  expect json.decode<List<Event>>(saved) == history
  expect bytes.try_decode<List<Event>>(bytes.encode(history)) == history
}

test "one event reads back from JSON and from bytes" (event: Event) {
  expect json.decode<Event>(json.encode(event)) == event
  expect bytes.try_decode<Event>(bytes.encode(event)) == event
}

test "rules read back from JSON and from bytes" {
  easing = each(none, Easing { after: 360 }, Easing { after: 400, max_steps: 3, from: 7 })
  chosen = Rules { ..by_window, max_ahead: each(none, 0, 360), easing }
  expect json.decode<Rules>(json.encode(chosen)) == chosen
  expect bytes.try_decode<Rules>(bytes.encode(chosen)) == chosen
}
