// Callers copy README.md's example, so it's kept here as a program, and tested as they'd use it.
import clock { FakeClock }
import retarget { Rejected }
import sim
import system { FakeLog, FakeStdout }

const readme: Str = embed "../README.md"
const source: Str = embed "main.stet"

with Clock = FakeClock { ms: 1000 * (launch + 100) }

test "README.md shows example/main.stet as it is" {
  expect readme.contains(
    "```stet\n" + source.replace("import retarget", "import pace/retarget") + "```"
  )
}

test "the example prints what its comments say" {
  var stdout = FakeStdout.new()
  code = with Console = edit stdout, Log = FakeLog.new() { main() }
  expect code == 0
  expect stdout.out.utf8_lossy() == "1500\n2 events\n"
}

const by_schedule = Rules { start: 0, interval: 60, initial: 60_000, method: :schedule(1800) }

// Each event takes as many milliseconds as its difficulty, and a day passes before the 101st.
fn wait_for_win(tracker: Tracker) {
  if tracker.count == 100 { _ = Timer.sleep(24h) }
  _ = Timer.sleep(Duration.from_ms(tracker.next_difficulty))
}

fn run_until(count: Int) -> Tracker {
  sim.set_max_delay(0ms)
  var tracker = Tracker.new(by_schedule)
  while tracker.count < count {
    wait_for_win(tracker)
    add_win(edit tracker)
  }

  tracker
}

test "in the rush after an outage, an honest event is early for its own clock"
    with Clock = FakeClock { ms: 0 } {
  var tracker = run_until(838)
  wait_for_win(tracker)
  expect read_clock() == 92_520

  event = tracker.next_event(92_520)
  expect event == Event { time: 92_641, difficulty: 1 }
  expect tracker.add(event, now: 92_520) fails Rejected { index: 838, reason: :in_future(92_640) }
  tracker.add(event, now: 92_521)
}

test "the example keeps running through the rush after an outage, and gets back on pace"
    with Clock = FakeClock { ms: 0 } {
  expect (run_until(3000).next_difficulty - 60_000).abs() <= 100
}

type Seconds = Int where 0 <= it <= 300
type Span = Int where 1 <= it <= 11
type Step = win | rival_dates_ahead | wait(Seconds) | clock_set_back(Seconds)

test "whatever came before, a win is added, and only once the real clock allows it" (
  max_ahead: Seconds,
  median_span: Span,
  steps: List<Step>,
) {
  var tracker = Tracker.new(Rules { ..each(rules, by_schedule), max_ahead, median_span })
  for step in steps {
    match step {
      :win => {
        (count, made) = (tracker.count, tracker.next_event(read_clock()))
        add_win(edit tracker)
        expect tracker.count == count + 1 and tracker.summary().recent_times.last() == made.time
        expect made.time <= read_clock() + max_ahead
      }
      :rival_dates_ahead => {
        // It's rejected if the median is already that far ahead.
        tracker.add(tracker.next_event(read_clock() + max_ahead), read_clock()) catch _ {}
      }
      :wait(seconds) => _ = Timer.sleep(Duration.from_seconds(seconds))
      :clock_set_back(seconds) => Clock.ms -= 1000 * seconds
    }
  }
}
