// The rule against backdating: an event has to be later than the median of its recent predecessors.
// Among three or more times, one false one can't take the median beyond the honest ones. Honest
// events whose clocks disagree may still be out of order.

// Whether `time` is later than more than half of `recent`. The first event has none to follow.
pub spec fn follows_most(recent: [Int], time: Int) -> Bool {
  recent.size == 0 or 2 * recent.count(earlier => earlier < time) > recent.size
}

// Whether `time` is the median: at most half of `recent` are earlier, and under half are later.
pub spec fn is_middle(recent: [Int], time: Int) -> Bool {
  2 * recent.count(other => other < time) <= recent.size
    and 2 * recent.count(other => other > time) < recent.size
}

// Returns the middle time, or the later of the two in the middle.
pub fn of(recent: [Int]) -> Int? {
  claim (result is none) == recent.is_empty()
  claim if result is some(median) {
    every time: Int { follows_most(recent, time) == (time > median) }
  }

  claim if result is some(median) { is_middle(recent, median) }

  in_order = recent.sorted()
  proof if recent.size > 0 {
    middle_splits(recent, in_order, in_order[recent.size / 2] + 1)
  }

  // A time follows most of them just when it's after the middle one.
  prove every time: Int {
    recent.size == 0 or follows_most(recent, time) == (time > in_order[recent.size / 2])
  } by {
    middle_splits(recent, in_order, time)
  }

  in_order.get(recent.size / 2)
}

// Returns the median if `time` is at or before it.
pub fn not_passed_by(recent: [Int], time: Int) -> Int? {
  claim (result is none) == follows_most(recent, time)
  claim if result is some(median) { is_middle(recent, median) and time <= median }

  // Counting is cheaper than sorting, and settles it for every event that's accepted.
  if recent.count(earlier => earlier < time) > recent.size / 2 { none } else { of(recent) }
}

proof fn middle_splits(recent: [Int], in_order: [Int], time: Int) {
  require is_permutation(in_order, recent)
  require every j in 0..in_order.size {
    every i in 0..j { in_order[i] <= in_order[j] }
  }

  claim recent.size == 0 or follows_most(recent, time) == (time > in_order[recent.size / 2])

  if recent.size > 0 {
    middle = recent.size / 2
    cut = if time > in_order[middle] { middle + 1 } else { middle }
    if time > in_order[middle] {
      // The middle time and all before it are earlier, which is more than half.
      prove in_order[..cut].count(earlier => earlier < time) == cut
    } else {
      // None from the middle on is earlier, which leaves at most half.
      prove in_order[cut..].count(earlier => earlier < time) == 0
    }
  }
}
