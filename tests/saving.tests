// Writing a history and its rules, and reading them back.
import bytes { Bytes }
import json
import retarget { Easing, Event, Method, Rules }

const rules = Rules { start: 0, interval: 60, initial: 1000, method: :window(60) }

test "a history reads back from JSON and from bytes" {
  history: List<Event> = [
    Event { time: 40, difficulty: 1000 },
    Event { time: 100, difficulty: 1500 },
  ]
  saved = json.encode(history)
  expect saved == `[{"time":40,"difficulty":1000},{"time":100,"difficulty":1500}]`
  expect json.decode<List<Event>>(saved) == history
  expect bytes.try_decode<List<Event>>(bytes.encode(history)) == history
}

test "one event reads back from JSON and from bytes" (event: Event) {
  expect json.decode<Event>(json.encode(event)) == event
  expect bytes.try_decode<Event>(bytes.encode(event)) == event
}

test "rules read back from JSON and from bytes" {
  easing = each(none, Easing { after: 360 }, Easing { after: 400, max_steps: 3, from: 7 })
  chosen = Rules { ..rules, max_ahead: each(none, 0, 360), easing }
  expect json.decode<Rules>(json.encode(chosen)) == chosen
  expect bytes.try_decode<Rules>(bytes.encode(chosen)) == chosen
}

test "bad rules are refused as they're read from JSON" {
  expect json.try_decode<Rules>(json.encode(rules).replace(`"interval":60`, `"interval":0`)) is none
}

// This is written as rules are, but can hold bad ones.
data Unchecked is Bytes { start: Int, interval: Int, initial: Int, method: Method, max_ahead: Int }

test "bad rules are refused as they're read from bytes" {
  good = Unchecked { start: 0, interval: 60, initial: 1000, method: :window(60), max_ahead: 360 }
  expect bytes.try_decode<Rules>(bytes.encode(good)) == Rules { ..rules, max_ahead: 360 }

  bad = each(
    Unchecked { ..good, interval: 0, max_ahead: 0 },
    Unchecked { ..good, max_ahead: each(-1, 361) },
  )
  expect bytes.try_decode<Rules>(bytes.encode(bad)) is none
}
