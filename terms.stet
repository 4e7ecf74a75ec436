// What everyone who shares a history has to agree on, and how an entry can be wrong.
import bytes { Bytes }
import json { Json }
import ./easing { Easing }
import ./limits { Difficulty, Limits, Positive }
import ./window { WindowSize }

// `window` follows the effort of the last `size` events, and forgets any time that was lost or
// gained before them. `schedule` makes that time up, so that event n comes n intervals after the
// start.
pub type Method = window(size: WindowSize) | schedule(half_life: Positive)

internal fn Method.samples_kept(self) -> Int {
  match self {
    :window(size) => size
    :schedule(_) => 0
  }
}

pub type Allowance = Int where it >= 0

// Times can be in any one unit, such as seconds or a game's ticks.
pub data Rules is Json, Bytes {
  start: Int,           // When the wait for the first event began.
  interval: Positive,   // The target time from one event to the next.
  initial: Difficulty,  // The first event's difficulty.
  method: Method,
  limits: Limits = Limits {},
  median_span: Positive = 11,    // How many of an event's predecessors count as recent.
  max_ahead: Allowance? = none,  // How far ahead an event may be dated. See `allowance`.
  easing: Easing? = none,
}
  where limits.contains(initial), "initial must be within the limits",
    (max_ahead else 0) <= method.refuses_above(interval),
    "max_ahead can't be over a tenth of the window",
    waits_at_least(easing, 3 * i128(interval)), "easing's after must be at least three intervals",
    waits_at_least(easing, max_ahead else 0), "easing's after must be at least max_ahead"

fn waits_at_least(easing: Easing?, least: i128) -> Bool {
  if easing is some(given) { given.after >= least } else { true }
}

// Returns how far ahead of the caller's clock an event may be dated. That's `max_ahead`, up to six
// intervals under a window, and under a schedule up to a half-life or two intervals, whichever is
// more. If `max_ahead` is left out, it's two intervals or a tenth of the window, whichever is less.
// Two intervals may not fit in an Int.
pub fn Rules.allowance(self) -> i128 {
  claim result >= 0
  claim if @max_ahead is some(given) {
    result == match @method {
      :window(_) => min(given, 6 * @interval)
      :schedule(half_life) => min(given, max(half_life, 2 * @interval))
    }
  }

  claim if @method is :window(size) { 10 * result <= size * @interval }
  claim if @easing is some(easing) { result <= easing.after }

  if @max_ahead is some(given) { return min(given, @method.caps_at(@interval)) }
  min(2 * i128(@interval), @method.refuses_above(@interval))
}

// Rules with a larger `max_ahead` can't be built or read. That keeps the allowance a small part of
// a small window. A schedule refuses none.
fn Method.refuses_above(self, interval: Positive) -> i128 {
  match self {
    :window(size) => i128(size) * interval / 10
    :schedule(_) => i128.max_value()
  }
}

// A larger `max_ahead` counts as this, but its rules are good, since saved summaries hold such
// rules. Honest events seem to take no time after one that's dated ahead, so this limits how far
// one date can stall a window of any size, or make a schedule give its events away.
fn Method.caps_at(self, interval: Positive) -> i128 {
  match self {
    :window(_) => 6 * i128(interval)
    :schedule(half_life) => max(half_life, 2 * i128(interval))
  }
}

// Returns what `difficulty` comes down to while the event at `index` waits.
internal fn Rules.ease(self, difficulty: Difficulty, index: Int, wait: u64) -> Difficulty {
  require @limits.contains(difficulty)

  claim result == @eased(difficulty, index, wait)

  @limits.step_down(difficulty, easing.steps_for(@easing, index, wait))
}

internal spec fn Rules.eased(self, difficulty: Int, index: Int, wait: Int) -> Int {
  @limits.lowered(difficulty, easing.steps_earned(@easing, index, wait))
}

// Easing ends no lower if it starts higher, or if the wait is shorter.
internal proof fn easing_keeps_order(
  rules: Rules,
  index: Int,
  low: Int,
  high: Int,
  longer: Int,
  shorter: Int,
) {
  require rules.limits.lowest <= low <= high <= rules.limits.highest, shorter <= longer

  claim rules.eased(low, index, longer) <= rules.eased(high, index, shorter)

  more = easing.steps_earned(rules.easing, index, longer)
  fewer = easing.steps_earned(rules.easing, index, shorter)
  limits.steps_down_keep_order(rules.limits, low, high, more, fewer)
}

// A `max_ahead` that's left out, or over the limit, is the same as the allowance that it stands
// for.
internal fn Rules.is_same_as(self, other: Rules) -> Bool {
  claim if @max_ahead == other.max_ahead { result == (self == other) }
  claim if result { @allowance() == other.allowance() }

  @allowance() == other.allowance()
    and Rules { ..self, max_ahead: none } == Rules { ..other, max_ahead: none }
}

// What an event claims. Either number may be false.
pub data Event is Json, Bytes { time: Int, difficulty: Int }

// `index` is the event's position in the whole history, from 0.
pub data Rejected { index: Int, reason: Reason }

// If several apply, the first is given. So an event that's `in_future` has nothing else wrong with
// it, and can be offered again later. `not_after` is the caller's clock plus the rules' allowance.
pub type Reason =
  | history_full
  | too_early(median: Int)
  | wrong_difficulty(expected: Difficulty)
  | in_future(not_after: Int)

Rejected is Shown {
  fn text(self) -> Text {
    match @reason {
      :history_full => "event {@index} is one more than a history can count"
      :too_early(median) => "event {@index} must be dated after {median}, the recent median"
      :wrong_difficulty(expected) => "event {@index} must have difficulty {expected}"
      :in_future(not_after) => "event {@index} is dated in the future, after {not_after}"
    }
  }
}
