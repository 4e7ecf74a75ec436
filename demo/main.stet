// A shared world wants one rare find every ten minutes, while its players come and go.
import json
import random
import retarget { Event, Rules, Summary, Tracker }

// A clock may be two minutes ahead of ours.
const rules = Rules { start: 0, interval: 600, initial: 6000, method: :window(60), max_ahead: 120 }
const finds_per_row = 200

type World { tracker: Tracker, history: List<Event> = [], now: Int = 0 }

// Each player has a chance of 1 in the difficulty, which easing can lower from one second to the
// next.
fn World.anyone_finds(self, edit rng: random.Rng, players: Int) -> Bool {
  rng.below(@tracker.difficulty_at(@now)) < players
}

// Everyone tries once a second.
fn World.wait_for_find(edit self, edit rng: random.Rng, players: Int) {
  @now += 1
  while not @anyone_finds(edit rng, players) { @now += 1 }
}

// Adds a find that's made now, and moves the world's clock on if it has to wait.
fn World.add_find(edit self) {
  event = @tracker.next_event(@now)

  // In a rush, even an honest find can be dated too far ahead. Hold it until the clock allows it.
  // A program with a real clock sleeps here, and then reads that clock again.
  while event.time > @now + @tracker.rules.allowance() { @now += 1 }

  @tracker.add(event, @now)
  @history.push(event)
}

fn show_lottery(edit world: World, edit rng: random.Rng) {
  for players in [10, 10, 500, 500, 500, 50, 50] {
    began = world.now
    for _ in 0..finds_per_row {
      world.wait_for_find(edit rng, players)
      world.add_find()
    }

    pace = (world.now - began) / finds_per_row
    difficulty = world.tracker.next_difficulty
    Console.print("{players} players: a find every {pace} s, difficulty {difficulty}")
  }
}

fn show_verifying(world: World) {
  newcomer = retarget.verify(rules, world.history, world.now)
  Console.print("From the whole history: difficulty {newcomer.next_difficulty}")
}

fn show_resuming(world: World) {
  saved = json.encode(world.tracker.summary())
  restarted = Tracker.resume(rules, json.decode<Summary>(saved))
  Console.print("From a summary: difficulty {restarted.next_difficulty}")
}

fn show_tampering(world: World) {
  var history = copy world.history
  history[700].time -= 24 * 3600
  _ = retarget.verify(rules, history, world.now) catch rejected {
    Console.print("With one find backdated by a day: {rejected}")
  }
}

// A schedule makes up lost time, so after a month's closure, many finds come in each second.
fn show_rush(edit rng: random.Rng) {
  by_schedule = Rules { ..rules, method: :schedule(18_000) }
  var world = World { tracker: Tracker.new(by_schedule), now: 30 * 24 * 3600 }, held = 0
  while world.tracker.count < 4000 {
    world.now += 1
    for _player in 0..50 {
      if not world.anyone_finds(edit rng, players: 1) { continue }
      found_at = world.now
      world.add_find()
      if world.now > found_at { held += 1 }
    }
  }

  finds = world.tracker.count
  Console.print("On a schedule, after a month's closure: {held} of {finds} finds were held")
}

fn main() {
  var world = World { tracker: Tracker.new(rules) }, rng = random.new(1)
  show_lottery(edit world, edit rng)
  show_verifying(world)
  show_resuming(world)
  show_tampering(world)
  show_rush(edit rng)
}
