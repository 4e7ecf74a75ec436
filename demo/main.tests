import retarget { Easing }
import system { FakeLog, FakeStdout }

test "the demo keeps the pace, agrees with a newcomer and a summary, and holds finds in a rush" {
  var stdout = FakeStdout.new()
  code = with Console = edit stdout, Log = FakeLog.new() { main() }
  expect code == 0
  expect stdout.out.utf8_lossy().trim_end() == """
    10 players: a find every 582 s, difficulty 8112
    10 players: a find every 642 s, difficulty 4872
    500 players: a find every 485 s, difficulty 255283
    500 players: a find every 597 s, difficulty 273560
    500 players: a find every 593 s, difficulty 338769
    50 players: a find every 852 s, difficulty 30763
    50 players: a find every 602 s, difficulty 32181
    From the whole history: difficulty 32181
    From a summary: difficulty 32181
    With one find backdated by a day: event 700 must be dated after 397397, the recent median
    On a schedule, after a month's closure: 465 of 4003 finds were held
    """
}

// Without easing, the player would wait about 30 years. Thirty steps take the difficulty to 1.
test "under rules with easing, the demo's odds improve while a find is overdue" {
  eased = Rules { ..rules, initial: 1 << 30, easing: Easing { after: 2400 } }
  var world = World { tracker: Tracker.new(eased) }, rng = random.new(1)
  world.wait_for_find(edit rng, players: 1)
  expect world.now <= 30 * 2400
}
