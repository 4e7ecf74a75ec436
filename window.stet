// Estimates everyone's total effort, as the work of the recent events over the time that they took.
// The oldest event counts once, the next twice, and so on, so a change of effort shows early.
import ./limits { Difficulty, Positive }

part lemmas/window

// The weighted sums of a larger window might not fit in 128 bits.
pub const largest_size = 1 << 31

pub type WindowSize = Int where 1 <= it <= largest_size

// An event's difficulty, and the time that it took.
pub data Sample { difficulty: Difficulty, gap: u64 }

// The sums are kept as the window slides, so that an event costs the same at any size.
pub type Window { pub readonly samples: Deque<Sample>, work: Sums, time: Sums }
  claim @samples.size <= largest_size
  claim @work.are_of(difficulties(@samples.items())) and @time.are_of(gaps(@samples.items()))

pub fn Window.of(samples: [Sample]) -> Window {
  require samples.size <= largest_size

  claim result.samples.items() == samples

  var window = Window { samples: Deque(), work: Sums {}, time: Sums {} }
  for sample in samples { window.add(sample) }

  window
}

// Adds the newest sample, and drops the oldest if there were `size` already.
pub fn Window.slide(edit self, sample: Sample, size: WindowSize) {
  require @samples.size <= size

  claim @samples.items() == (old @samples.items() + [sample]).last_items(size)

  if @samples.size == size { @drop_oldest() }
  @add(sample)
}

fn Window.drop_oldest(edit self) {
  require @samples.size > 0

  claim @samples.items() == (old @samples.items())[1..]

  oldest = @samples.pop_front() else never
  proof sums_without_oldest(oldest, @samples.items())
  @work.drop_oldest(oldest.difficulty)
  @time.drop_oldest(oldest.gap)
}

fn Window.add(edit self, sample: Sample) {
  require @samples.size < largest_size

  claim @samples.items() == old @samples.items() + [sample]

  proof sums_with_newest(@samples.items(), sample)
  @samples.push_back(sample)
  proof sums_fit(@samples.items())
  @work.add(sample.difficulty, weight: @samples.size)
  @time.add(sample.gap, weight: @samples.size)
}

// Returns the difficulty at which the estimated effort would make one event in each `interval`.
// If that's beyond every difficulty, as when the events took no time, it returns the largest.
pub fn Window.wanted(self, interval: Positive) -> Int {
  claim result == estimate(@samples.items(), interval)

  work_per_interval(@work.weighted, @time.weighted, interval)
}

fn work_per_interval(work: i128, time: i128, interval: Positive) -> Int {
  require work >= 0, time >= 0

  claim result == rounded_quotient(work * interval, time)

  rounded = work.mul_div(interval, time, :half_up) else return Int.max_value()
  spec left_over = 2 * work * interval + time - rounded * 2 * time
  proof division_is_unique(2 * work * interval + time, 2 * time, rounded, left_over)
  Int(min(rounded, Int.max_value()))
}

type Sums { plain: i128 = 0, weighted: i128 = 0 }

inline fn Sums.add(edit self, value: i128, weight: Int) {
  @plain += value
  @weighted += value * weight
}

// Every weight falls by one, which takes the oldest value's to zero.
inline fn Sums.drop_oldest(edit self, value: i128) {
  @weighted -= @plain
  @plain -= value
}

pub spec fn estimate(samples: [Sample], interval: Positive) -> Int {
  claim 0 <= result <= Int.max_value()

  rounded_quotient(weighted_sum(difficulties(samples)) * interval, weighted_sum(gaps(samples)))
}

spec fn rounded_quotient(dividend: Int, divisor: Int) -> Int {
  if divisor <= 0 { return Int.max_value() }
  min((2 * dividend + divisor) / (2 * divisor), Int.max_value())
}

spec fn weighted_sum(values: [Int]) -> Int {
  claim if every value in values { value >= 0 } { result >= 0 }

  newest = values.last() else return 0
  weighted_sum(values[..values.size - 1]) + values.size * newest
}

spec fn difficulties(samples: [Sample]) -> [Int] { samples.map(sample => Int(sample.difficulty)) }
spec fn gaps(samples: [Sample]) -> [Int] { samples.map(sample => Int(sample.gap)) }

spec fn Sums.are_of(self, values: [Int]) -> Bool {
  @plain == values.sum() and @weighted == weighted_sum(values)
}
