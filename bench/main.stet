// Times `verify` on ten million events, which is nineteen years of one a minute.
import random
import retarget { Event, Method, Rules, Tracker }

const event_count = 10_000_000
const initial = 1_000_000_000_000

// The waits grow with the difficulty, as they do in a lottery.
fn history_for(rules: Rules) -> List<Event> {
  var tracker = Tracker.new(rules), history = List<Event>(), rng = random.new(1), now = 0
  for _ in 0..event_count {
    now += rng.below(121) * tracker.next_difficulty / initial
    event = tracker.next_event(now)
    tracker.add(event, now: Int.max_value())
    history.push(event)
  }

  history
}

fn main() {
  for method in [Method.window(60), :window(100_000), :schedule(3600)] {
    rules = Rules { start: 0, interval: 60, initial, method }
    history = history_for(rules)
    began = Clock.monotonic()
    tracker = retarget.verify(rules, history, now: Int.max_value())
    Console.print("{method}: {tracker.count} events in {Clock.monotonic() - began}")
  }
}
