// How the difficulty comes down while an event is overdue.
import retarget { Easing, Event, Limits, Ratio, Rejected, Rules, Tracker }
import ./helpers { eased_window, events, tracker_on_pace }

const easing = Easing { after: 240 }
const most = Int.max_value()

test "the difficulty takes one step down for each full wait" {
  (time, difficulty) = each(
    (-5, 1000),
    (239, 1000),
    (240, 500),
    (479, 500),
    (480, 250),
    (960, 63),
    (2399, 2),
    (2400, 1),
    (most, 1),
  )

  expect Tracker.new(eased_window).difficulty_at(time) == difficulty
}

test "the next drop is the first later date with a lower difficulty" {
  tracker = Tracker.new(eased_window)
  expect tracker.next_drop(each(Int.min_value(), -5, 239)) == 240
  expect tracker.next_drop(240) == 480
  expect tracker.next_drop(2399) == 2400
  expect tracker.next_drop(each(2400, most)) is none
}

test "with no easing, or before the first eased event, the difficulty never drops" {
  tracker = Tracker.new(Rules { ..eased_window, easing: each(none, Easing { ..easing, from: 1 }) })
  time = each(Int.min_value(), -5, 239, 240, 2400, most)
  expect tracker.difficulty_at(time) == 1000 and tracker.next_drop(time) is none
}

test "easing's steps keep to the ratio, and stop at the lowest difficulty" {
  limits = Limits { max_step: Ratio { numerator: 5, denominator: 4 }, lowest: 600 }
  tracker = Tracker.new(Rules { ..eased_window, limits })
  expect [240, 480, 720].map(time => tracker.difficulty_at(time)) == [800, 640, 600]
  expect tracker.next_drop(720) is none
}

test "easing's steps stop at max_steps" {
  tracker = Tracker.new(Rules { ..eased_window, easing: Easing { ..easing, max_steps: 2 } })
  expect tracker.difficulty_at(10_000) == 250
  expect tracker.next_drop(479) == 480 and tracker.next_drop(480) is none
}

test "each of easing's 64 steps is rounded by itself" {
  limits = Limits { max_step: Ratio { numerator: 1001, denominator: 1000 }, lowest: 1000 }
  expect Tracker.new(Rules { ..eased_window, initial: 1_000_000, limits }).difficulty_at(most)
    == 938_059
}

test "there's no drop beyond the last time that there is" {
  tracker = Tracker.new(Rules { ..eased_window, start: most - 300 })
  expect tracker.next_drop(0) == most - 60
  expect tracker.difficulty_at(most - 61) == 1000 and tracker.difficulty_at(most - 60) == 500
  expect tracker.next_drop(most - 60) is none
  expect Tracker.new(Rules { ..eased_window, start: most - 240 }).next_drop(0) == most
}

test "a wait counts in full, even if it doesn't fit in an Int" {
  tracker =
    Tracker.new(Rules { ..eased_window, start: Int.min_value(), easing: Easing { after: most } })
  expect tracker.next_drop(-1) == most - 1
  expect tracker.difficulty_at(most) == 250 and tracker.next_drop(most - 1) is none
}

test "after a backdated event, the wait still counts from the latest time" {
  var tracker = tracker_on_pace(eased_window, 3)
  tracker.add(Event { time: 130, difficulty: 1000 }, now: 180)
  expect tracker.next_difficulty == 1667
  expect tracker.difficulty_at(419) == 1667 and tracker.difficulty_at(420) == 834
}

test "an overdue event must have exactly the eased difficulty, and the method carries on from it" {
  (method, next) = each((eased_window.method, 172), (:schedule(1800), 500))
  var tracker = tracker_on_pace(Rules { ..eased_window, method }, 3)
  event = tracker.next_event(now: 700)
  expect event == Event { time: 700, difficulty: 250 }
  expect tracker.add(Event { ..event, difficulty: each(1000, 125) }, each(0, 700)) fails Rejected {
    index: 3,
    reason: :wrong_difficulty(250),
  }

  expect tracker.add(event, now: 579) fails Rejected { index: 3, reason: :in_future(699) }
  tracker.add(event, now: 580)
  expect tracker.next_difficulty == next
}

test "a live history adopts easing from an index on" {
  history = events([(300, 1000), (600, 500), (900, 125)])
  adopted = Rules { ..eased_window, easing: Easing { ..easing, from: 2 } }
  expect retarget.verify(adopted, history, now: 900).next_difficulty == 79
  expect retarget.verify(Rules { ..eased_window, easing: none }, history, now: 900) fails Rejected {
    index: 2,
    reason: :wrong_difficulty(250),
  }

  expect retarget.verify(eased_window, history, now: 900) fails Rejected {
    index: 0,
    reason: :wrong_difficulty(500),
  }
}

test "backdating an event can earn the following one a step" {
  var honest = tracker_on_pace(Rules { ..eased_window, method: :schedule(1800) }, 3)
  var backdated = copy honest
  honest.add(honest.next_event(now: 240), now: 240)
  backdated.add(backdated.next_event(now: 180), now: 240)
  expect honest.next_difficulty == 1000 and backdated.next_difficulty == 1023
  expect honest.difficulty_at(420) == 1000 and backdated.difficulty_at(420) == 512
}
