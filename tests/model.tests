// A slow, plain version of the rules, which works each answer out from the whole history in big
// integers. It shares only the package's types.
import big { Integer }
import retarget { Event, Reason, Rules, Summary }

pub fn objection(rules: Rules, history: [Event], event: Event, now: Int) -> Reason? {
  recent = history.last_items(rules.median_span).map(earlier => earlier.time).sorted()
  if recent.get(recent.size / 2) is some(median) and event.time <= median {
    return :too_early(median)
  }

  expected = difficulty_at(rules, history, event.time)
  if event.difficulty != expected { return :wrong_difficulty(expected) }
  not_after = nearest_int(allowance(rules).add_int(now))
  if event.time > not_after { :in_future(not_after) } else { none }
}

fn allowance(rules: Rules) -> Integer {
  two_intervals = wide(rules.interval).mul_int(2)
  wanted = if rules.max_ahead is some(given) { wide(given) } else { copy two_intervals }
  limit = match rules.method {
    :window(size) => {
      tenth = divide(wide(rules.interval).mul_int(size), wide(10), :floor)
      lesser(tenth, wide(rules.interval).mul_int(6))
    }
    :schedule(half_life) => greater(wide(half_life), two_intervals)
  }

  lesser(wanted, limit)
}

fn lesser(a: Integer, b: Integer) -> Integer {
  if a.sub(b).negative { a } else { b }
}

fn greater(a: Integer, b: Integer) -> Integer {
  if a.sub(b).negative { b } else { a }
}

pub fn next_difficulty(rules: Rules, history: [Event]) -> Int {
  last = history.last() else return rules.initial
  wanted = match rules.method {
    :window(size) => by_window(rules, history, size)
    :schedule(half_life) => by_schedule(rules, history, half_life)
  }

  toward(rules, last.difficulty, wanted)
}

pub fn difficulty_at(rules: Rules, history: [Event], time: Int) -> Int {
  var difficulty = next_difficulty(rules, history)
  for drop in drop_times(rules, history) {
    if drop <= time { difficulty = toward(rules, difficulty, 0) }
  }

  difficulty
}

pub fn next_drop(rules: Rules, history: [Event], time: Int) -> Int? {
  drop = try drop_times(rules, history).first_where(each => each > time)
  if difficulty_at(rules, history, drop) < difficulty_at(rules, history, time) {
    drop
  } else {
    none
  }
}

// The dates at which the next event's wait has lasted another full `after`.
fn drop_times(rules: Rules, history: [Event]) -> List<Int> {
  easing = rules.easing else return []
  if history.size < easing.from { return [] }
  began = latest(rules, history)
  List
    .filled_by(easing.max_steps, i => began.add(wide(easing.after).mul_int(i + 1)))
    .filter_map(time => time.to_int())
}

fn toward(rules: Rules, previous: Int, wanted: Int) -> Int {
  step = rules.limits.max_step
  most = divide(wide(previous).mul_int(step.numerator), wide(step.denominator), :floor)
  least = divide(wide(previous).mul_int(step.denominator), wide(step.numerator), :ceiling)
  wanted
    .clamp(nearest_int(least), nearest_int(most))
    .clamp(rules.limits.lowest, rules.limits.highest)
}

fn by_window(rules: Rules, history: [Event], size: Int) -> Int {
  first = max(0, history.size - size)
  var work = wide(0), time = wide(0)
  for i in first..history.size {
    gap = latest(rules, history[..i + 1]).sub(latest(rules, history[..i]))
    work = work.add(wide(history[i].difficulty).mul_int(i - first + 1))
    time = time.add(gap.mul_int(i - first + 1))
  }

  if time.is_zero() { return Int.max_value() }
  nearest_int(divide(work.mul_int(rules.interval), time, :half_up))
}

fn by_schedule(rules: Rules, history: [Event], half_life: Int) -> Int {
  lead = wide(rules.interval).mul_int(history.size).add_int(rules.start).sub(latest(rules, history))
  exponent = nearest_int(divide(lead.mul_int(65_536), wide(half_life), :floor))
  doublings = exponent.floor_div(65_536)
  if doublings.abs() > 1000 {
    return if doublings > 0 { Int.max_value() } else { 0 }
  }

  x = wide(exponent.floor_mod(65_536))
  cubic = x.mul_int(5127).add_int(971_821_376).mul(x).add_int(195_766_423_245_049).mul(x)
  product = cubic.add_int(1 << 47).shr(48).add_int(65_536).mul_int(rules.initial)
  nearest_int(divide(product.shl(1000 + doublings), wide(65_536).shl(1000), :half_up))
}

pub fn total_work(history: [Event]) -> i128 {
  var total = wide(0)
  for event in history { total = total.add_int(event.difficulty) }
  total.to_i128() else panic("no history is that long")
}

// What a forger would work out. Saved summaries hold it, so it must never change.
pub fn checksum(summary: Summary) -> Int {
  rules = summary.rules
  limits = rules.limits
  method: List<Int> = match rules.method {
    :window(size) => [0, size]
    :schedule(half_life) => [1, half_life]
  }

  var numbers: List<Int> = [rules.start, rules.interval, rules.initial]
  numbers += method
  numbers += [limits.max_step.numerator, limits.max_step.denominator, limits.lowest, limits.highest]
  numbers += [rules.median_span, rules.max_ahead else -1]
  numbers += [summary.count, summary.next_difficulty, summary.latest_time]
  numbers += [summary.recent_times.size, summary.samples.size]
  numbers += summary.recent_times + summary.samples.map(sample => Int(sample.difficulty))

  var all = numbers.map(wide) + summary.samples.map(sample => Integer.from_i128(sample.gap))
  if rules.easing is some(easing) {
    all += [wide(easing.after), wide(easing.max_steps), wide(easing.from)]
  }

  if summary.total_work is some(total) { all.push(Integer.from_i128(total)) }

  var sum = wide(0)
  for number in all { sum = sum.mul_int(2_718_281_828_459).add(number) }

  prime = wide(3_141_592_653_601)
  nearest_int(sum.sub(divide(sum, prime, :floor).mul(prime)))
}

fn latest(rules: Rules, history: [Event]) -> Integer {
  var time = rules.start
  for event in history { time = max(time, event.time) }
  wide(time)
}

fn wide(number: Int) -> Integer { Integer.from_int(number) }

fn nearest_int(number: Integer) -> Int {
  number.to_int() else if number.negative { Int.min_value() } else { Int.max_value() }
}

fn divide(dividend: Integer, divisor: Integer, rounding: Round) -> Integer {
  dividend.div_rounded(divisor, rounding) else panic("no divisor here is zero")
}
