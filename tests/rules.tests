// Which rules are good. Building bad ones panics, so these tests read them from JSON or bytes.
import bytes { Bytes }
import json
import retarget { Easing, Method, Rules, Summary }
import ./helpers { by_schedule, by_window, large_window, small_window, tracker_on_pace }

const most = Int.max_value()

test "bad rules are refused as they're read from JSON" {
  saved = json.encode(by_window)
  expect json.try_decode<Rules>(saved.replace(`"interval":60`, `"interval":0`)) is none
}

test "json.decode ignores a misspelled field in rules, and json.decode_strict refuses it" {
  misspelled = `{"start":0,"interval":60,"initial":1000,"method":{"window":60},"maxAhead":0}`
  expect json.decode<Rules>(misspelled).allowance() == 120
  expect json.decode_strict<Rules>(misspelled) fails json.Error { .. }

  spelled = misspelled.replace("maxAhead", "max_ahead")
  expect json.decode<Rules>(spelled).allowance() == 0
  expect json.decode_strict<Rules>(spelled).allowance() == 0
}

// This is written as rules are, but can hold bad ones.
data Unchecked is Bytes { start: Int, interval: Int, initial: Int, method: Method, max_ahead: Int }

test "bad rules are refused as they're read from bytes" {
  good = Unchecked { start: 0, interval: 60, initial: 1000, method: :window(60), max_ahead: 360 }
  expect bytes.try_decode<Rules>(bytes.encode(good)) == Rules { ..by_window, max_ahead: 360 }

  bad = each(
    Unchecked { ..good, interval: 0, max_ahead: 0 },
    Unchecked { ..good, max_ahead: each(-1, 361) },
  )
  expect bytes.try_decode<Rules>(bytes.encode(bad)) is none
}

test "numbers out of range are refused as a summary and its rules are read" {
  saved = json.encode(tracker_on_pace(small_window, 4).summary())
  (good, bad) = each(
    (`"interval":60`, `"interval":0`),
    (`"initial":1000`, `"initial":5001`),
    (`"lowest":1`, `"lowest":5001`),
    (`"window":2`, `"window":0`),
    (`"numerator":2`, `"numerator":1`),
    (`"numerator":2,"denominator":1`, `"numerator":5,"denominator":4`),
    (`"count":4`, `"count":-1`),
    (`"gap":60`, `"gap":-1`),
  )

  expect json.try_decode<Summary>(saved) is not none
  expect json.try_decode<Summary>(saved.replace(good, bad)) is none
}

test "a max_ahead that's negative, or over a tenth of the window, is refused" {
  saved = json.encode(Rules { ..by_window, max_ahead: 360 })
  changed = saved.replace(`"max_ahead":360`, `"max_ahead":` + each("-1", "361", "7200"))
  expect json.try_decode<Rules>(saved) is not none
  expect json.try_decode<Rules>(changed) is none
}

test "a large window's max_ahead is saved as it's given, and refused beyond a tenth of the window" {
  saved = json.encode(large_window)
  expect json.decode<Rules>(saved).max_ahead == 7200
  expect json.try_decode<Rules>(saved.replace("7200", "7201")) is none
}

test "the ceiling that refuses a max_ahead and the one that caps it meet at a window of 60" {
  (size, largest, allowance) = each((59, 354, 354), (60, 360, 360), (61, 366, 360))
  saved = json.encode(Rules { ..by_window, method: :window(size), max_ahead: largest })
  expect json.decode<Rules>(saved).allowance() == allowance
  expect json.try_decode<Rules>(saved.replace("{largest}", "{largest + 1}")) is none
}

// Reads rules that have these fields for their easing.
fn read_easing(base: Rules, fields: Str) -> Easing? {
  saved = json.encode(base).trim_suffix("}")
  (try json.try_decode<Rules>(saved + `,"easing":{` + fields + "}}")).easing
}

test "if easing leaves them out, max_steps is 64 and from is 0" {
  expect read_easing(by_window, `"after":240`) == Easing { after: 240, max_steps: 64, from: 0 }
}

test "easing's max_steps is from 1 to 64, and its from can't be negative" {
  good = each(`"max_steps":1`, `"max_steps":64`, `"from":0`)
  bad = each(`"max_steps":0`, `"max_steps":65`, `"from":-1`)
  expect read_easing(by_window, `"after":240,` + good) is not none
  expect read_easing(by_window, `"after":240,` + bad) is none
}

test "easing's after has to be at least three intervals, and at least max_ahead" {
  (base, least) = each((by_window, 180), (Rules { ..by_window, max_ahead: 360 }, 360))
  chosen = Rules { ..base, method: each(:window(60), :schedule(1800)) }
  expect read_easing(chosen, `"after":` + "{least}") == Easing { after: least }
  expect read_easing(chosen, `"after":` + "{each(least - 1, 0, -1)}") is none
}

test "easing's after can't be long enough if three intervals don't fit in an Int" {
  expect read_easing(Rules { ..by_window, interval: most / 3 }, `"after":` + "{most}") is not none
  expect read_easing(Rules { ..by_window, interval: most / 3 + 1 }, `"after":` + "{most}") is none
}

test "easing's after has to be at least max_ahead, even if that's over the allowance's limit" {
  base = each(large_window, Rules { ..by_schedule, max_ahead: 7200 })
  saved = json.encode(Rules { ..base, easing: Easing { after: 7200 } })
  expect json.try_decode<Rules>(saved) is not none
  expect json.try_decode<Rules>(saved.replace(`"after":7200`, `"after":7199`)) is none
}
