// How the difficulty comes down while an event is overdue.
import json
import retarget { Easing, Rules, Tracker }

const easing = Easing { after: 240 }
const rules = Rules { start: 0, interval: 60, initial: 1000, method: :window(60), easing }
const most = Int.max_value()

// Reads rules that have these fields for their easing.
fn read_easing(base: Rules, fields: Str) -> Easing? {
  saved = json.encode(Rules { ..base, easing: none }).trim_suffix("}")
  (try json.try_decode<Rules>(saved + `,"easing":{` + fields + "}}")).easing
}

test "left out, max_steps is 64 and from is 0" {
  expect read_easing(rules, `"after":240`) == Easing { after: 240, max_steps: 64, from: 0 }
}

test "after has to be at least three intervals, and at least the allowance" {
  (base, least) = each((rules, 180), (Rules { ..rules, max_ahead: 360, easing: none }, 360))
  chosen = Rules { ..base, method: each(:window(60), :schedule(1800)) }
  expect read_easing(chosen, `"after":` + "{least}") == Easing { after: least }
  expect read_easing(chosen, `"after":` + "{each(least - 1, 0, -1)}") is none
}

test "no after is long enough if three intervals don't fit in an Int" {
  base = Rules { ..rules, easing: none }
  expect read_easing(Rules { ..base, interval: most / 3 }, `"after":` + "{most}") is not none
  expect read_easing(Rules { ..base, interval: most / 3 + 1 }, `"after":` + "{most}") is none
}

test "max_steps is from 1 to 64, and from can't be negative" {
  good = each(`"max_steps":1`, `"max_steps":64`, `"from":0`)
  bad = each(`"max_steps":0`, `"max_steps":65`, `"from":-1`)
  expect read_easing(rules, `"after":240,` + good) is not none
  expect read_easing(rules, `"after":240,` + bad) is none
}

test "a summary that was made under different easing has other rules" {
  other = Rules {
    ..rules,
    easing: each(
      none,
      Easing { after: 241 },
      Easing { ..easing, max_steps: 63 },
      Easing { ..easing, from: 1 },
    ),
  }

  expect Tracker.resume(rules, Tracker.new(rules).summary()) == Tracker.new(rules)
  expect Tracker.resume(other, Tracker.new(rules).summary()) fails :other_rules
  expect Tracker.resume(rules, Tracker.new(other).summary()) fails :other_rules
}
