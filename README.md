# retarget

This Stet package keeps randomly timed events at a target pace, however many people take part. The events might be a shared world's rare finds, or the records that a ledger adds by lottery. You give it the history of events, each with a claimed time and a difficulty. It checks that history, and tells you the difficulty of the next event. It uses only integer arithmetic and never reads a clock, so everyone gets the same answers.

## An example

Add the package with `stet add PATH/TO/THIS/FOLDER pace/retarget`. This program verifies a history, adds an event, and then saves its place and resumes. You can also run it from this folder with `stet run example/main.stet`.

```stet
import json
import pace/retarget { Event, Rules, Summary, Tracker }

const launch = 1_767_225_600  // This is in Unix seconds, but any unit of time will do.

// One event every 60 seconds. These rules believe dates up to two intervals ahead of our clock.
const rules = Rules { start: launch, interval: 60, initial: 1000, method: :window(60) }

fn read_clock() -> Int { Clock.now().seconds() }

// Adds an event for a try of our own that has just won.
fn add_win(edit tracker: Tracker) {
  var now = read_clock()
  event = tracker.next_event(now)

  // In a rush, even an honest event can be dated too far ahead. Hold it until the clock allows it.
  while event.time > now + tracker.rules.allowance() and Timer.sleep(1s) is :woke {
    now = read_clock()
  }

  tracker.add(event, now)
}

fn main() {
  history = [Event { time: launch + 40, difficulty: 1000 }]

  var tracker = retarget.verify(rules, history, read_clock())  // Fails with the first wrong entry.
  Console.print("{tracker.next_difficulty}")                   // 1500, since that event came early.

  add_win(edit tracker)

  saved = json.encode(tracker.summary())
  resumed = Tracker.resume(rules, json.decode<Summary>(saved))
  Console.print("{resumed.count} events")  // 2 events
}
```

The lottery itself is yours. Give each try a chance of 1 in `tracker.difficulty_at(now)`, and check that an event really won. `stet run demo/main.stet` runs such a lottery.

**Your own honest event can be too far ahead, so hold it as `add_win` does.** An event has to be dated after the median of the recent ones, and no further ahead of your clock than the rules' *allowance*. In a rush, or after many events were dated ahead, you may have to wait one unit of time before any date meets both. With an allowance of 0, two events in one unit can be enough. If your clock was set back, or you resumed a summary whose dates are ahead of it, you wait until it catches up. Make no tries while you hold an event, and never pass a later `now` than your clock gives. If you add someone else's event meanwhile, yours has lost the race.

## Choosing a method

**A ledger should use the schedule, with a half-life of 30 intervals or more.** So should anyone whose events could mostly be dated by one party. **A shared world can use a window of 60 or more,** which doesn't make up for an outage with a rush.

Both methods tell the time by the latest date that any event has claimed, so a backdated event takes no time. The package doesn't enforce the advice below.

### The window

`:window(size)` follows the effort of the last `size` events, and forgets any time that was lost before them. It wants a difficulty of `interval × Σ(weight × difficulty) / Σ(weight × time taken)`, with weights 1, 2, 3… from the oldest.

- **A small window runs slow.** With random waits and no easing, it's slow by under 1% at a size of 144, under 2% at 60 and about 9% at 10. At 1 it has half the pace.
- **A minority that backdates can stall a small window.** Ten events in a row that are dated as early as allowed turn a one-minute wait into three and a half hours at a size of 10. At 30 the wait is three minutes, and at 60 it's a minute and a half.
- **Keep `max_step` small if dates may be false.** One date that's ahead, but allowed, can cause a long wait while the window has few events, or after an outage. The longest that a search found, before any bad luck, is nearly 7 intervals at the default ratio, 66 at a ratio of 16, and over 4000 at 1000.
- **A party that dates most events can quicken the pace.** It can if there's easing, if `size × (max_step - 1)` is under about 3, or if the difficulty can fall to single digits. It also can if `highest` is within its reach, and cuts the mean wait by 30% when that's twice the usual difficulty.

### The schedule

`:schedule(half_life)` steers toward a fixed timetable. It wants a difficulty of `initial × 2^(lead / half_life)`, where `lead` is `start + count × interval` less the time. It makes up lost time, so it doesn't drift, but an outage is followed by a rush of easy events.

- **Try a half-life of 30 to 300 intervals.** A longer one is safer, but follows a change of effort more slowly.
- **One date that's ahead, but allowed, can halve the difficulty.** At a half-life of 30 intervals, the waits then stay from 0.5 to 1.2 intervals, before any luck. A half-life of under two intervals does worse, and one of under one interval can swing even with honest dates.
- **Let `max_step` double the difficulty within a half-life.** For 30 intervals, that's 41 to 40 or more. With 1001 to 1000, a day's outage sets off swings between four times the pace and under half of it, for many thousands of events.

### Forks

A ledger should choose between forks by `tracker.total_work` and not by their length, since a fork with long waits is cheap to make, above all with easing. Follow each fork with its own copy of the tracker. Don't take a total from someone else's summary, since a forger can choose it.

**Under a window or a short half-life, a minority's fork can have the larger total.** The party dates each event as early as is allowed, so that its difficulty soon doubles each time, and a few lucky wins make most of its total. This table shows how many of 2000 such forks beat a week of honest one-minute events, with the default limits. Under any rules, luck can still win a short fork.

| The party's share of all effort | A fifth | A third | 40% | 45% |
|-|-|-|-|-|
| A window of 60 | 5 | 189 | 499 | 777 |
| A window of 1200 | 0 | 0 | 13 | 168 |
| A half-life of 1 interval | 4 | 88 | 205 | 347 |
| A half-life of 30 intervals | 0 | 0 | 0 | 48 |
| A half-life of 300 intervals | 0 | 0 | 0 | 0 |

## The rules

| Field | Meaning | Default |
|-|-|-|
| `start` | The time when the wait for the first event began. With Unix times, that's your launch, and not 0. | |
| `interval` | The target time between events. Choose a unit that makes it well above 1. | |
| `initial` | The first event's difficulty. | |
| `method` | `:window(size)` or `:schedule(half_life)`. | |
| `median_span` | An event has to be later than the median of this many before it. | 11 |
| `max_ahead` | How far ahead of `now` an event may be dated. See "The allowance". | Two intervals, or a tenth of the window if that's less |
| `easing` | How the difficulty comes down while an event is overdue. See "Easing". | None |
| `limits.max_step` | The most that one step may multiply or divide by, as in `Ratio { numerator: 5, denominator: 4 }`. | 2 |
| `limits.lowest`, `limits.highest` | The difficulty's range. `max_step` has to be able to raise `lowest` by 1, so 5 to 4 needs a `lowest` of 4. | 1, 2^63 - 1 |

Choose a lottery whose usual difficulty is well above 1. A small whole number can't follow the effort closely, and at 1 a window lets events come nearly a third early.

### The allowance

`rules.allowance()` is how far ahead of `now` an event may be dated. It's `max_ahead`, which has two ceilings:

- Under a window, rules are refused if it's over a tenth of the window, which is `size × interval / 10`, rounded down.
- Otherwise it counts only up to a limit, though it's saved as you gave it. The limit is six intervals under a window. Under a schedule it's one half-life, or two intervals if that's more.

**If your clocks disagree by more than the limit,** a larger `max_ahead` won't help, and nor will a window of over 60. Set the clocks right, or choose a longer interval or half-life, and a `max_ahead` to match. Otherwise everyone else has to offer a fast clock's events again later.

**Don't let your own clock jump ahead.** Once a future date is accepted, events seem to take no time until that date comes. One that's a year ahead stalls a window for about a year, and makes a schedule give away a year's events. To recover, `verify` the history by the right clock, and drop the entry that it names and all after it. `resume` doesn't look for such a date, so compare the summary's `latest_time` with your clock plus the allowance yourself.

### Easing

Without easing, the difficulty only moves when an event comes, so if effort falls to a thousandth, the next event takes about 900 intervals. With `easing: Easing { after: 240 }` in the example's rules, it takes about 28.

| Field | Meaning | Default |
|-|-|-|
| `after` | The wait that earns one step down. It's at least three intervals, and at least `max_ahead`, even if that's over the limit. | |
| `max_steps` | The most steps in one wait, from 1 to 64. | 64 |
| `from` | The index of the first event that's eased. | 0 |

An event's wait is its own date less the latest date so far. For each full `after` in that wait, the difficulty takes one step down, as far as `max_step` and `lowest` allow. The event must have exactly the result, and the method carries on from there. For a live history to adopt easing, set `from` to an index that it hasn't passed, and `verify` it again, since its summaries have other rules.

**Easing gives false dates more to gain.**

- Backdating an event lengthens the following wait, so it can earn the following event a step.
- Dating an event ahead can bring one step forward. With an `after` of four intervals and the default allowance, a party with a tenth of the tries wins about 11% of the events that way. At a ratio of 16 it wins about 17%.
- A party that dates most events can claim that several came at once, and spend their time on one long wait. That saves it some work under a schedule, and quickens a window for as long as it likes. The table has the best gains that a search found at a size of 60 and a ratio of 2. At a ratio of 16, the 11% is about 20%.

| `after`, in intervals | 3 | 4 | 6 | 10 | 20 |
|-|-|-|-|-|-|
| The mean wait is cut by | 15% | 11% | 7% | 4% | nothing |

An `after` of four intervals suits honest dates. A longer one gains a liar less, but recovers more slowly, and with ten those 28 intervals become nearly 60. Three makes even honest events about 2% fast under a window of 60, or 5% if the ratio is 1000 too.

Let `max_steps` cover the largest fall in effort that you expect, which at a ratio of 2 is 10 for a thousandth. More only make events cheaper after an outage or a saved-up wait. Fewer are little defense, since even with 1, a party can cut the mean wait by about 10%.

## The calls

| Call | What it does |
|-|-|
| `verify(rules, history, now)` | Checks a whole history, and returns a tracker that's at its end. |
| `Tracker.new(rules)` | Starts an empty history. |
| `tracker.next_difficulty` | Gives the next event's difficulty, before any easing. |
| `tracker.difficulty_at(time)` | Gives the difficulty that the next event must have if it's dated `time`. |
| `tracker.next_drop(time)` | Gives the first later date at which that's lower, or none if it will fall no further. |
| `tracker.next_event(now)` | Makes the next event, dated `now`, or just after the median if `now` is too early. |
| `tracker.add(event, now)` | Checks an event and adds it. One that's rejected changes nothing. |
| `tracker.add_all(events, now)` | Adds events up to the first wrong one, and fails there. |
| `tracker.total_work` | Gives the exact sum of all the events' difficulties, after any easing, as an `i128?`. |
| `tracker.summary()` | Gives what's needed to carry on, with the total and a checksum. |
| `Tracker.resume(rules, summary)` | Carries on from a summary. |

A wrong event fails with `Rejected { index, reason }`, where `index` counts from 0. The reason is `:too_early(median)`, `:wrong_difficulty(expected)`, `:in_future(not_after)`, or `:history_full` after 2^63 - 1 events. `not_after` is `now` plus the allowance, so pass your clock with nothing added. Offer an event that's `:in_future` again later.

`verify` takes about a second for ten million events, whatever the window's size (bench/main.stet). Keep `median_span` small, since a million events take 4 seconds with a span of 10,001, and 40 with 100,001. Easing's steps cost time too, and ten million events that each take 64 need 15 seconds.

## Saving and resuming

Rules, events, histories and summaries can all be written as JSON or bytes. Bad rules are refused as they're read, but events aren't checked until you `verify` or `add` them.

**Read rules with `json.decode_strict`.** `json.decode` ignores a misspelled field such as `maxAhead`, so you'd silently follow the default. `json.decode_strict` refuses it.

`resume` fails with the first of these that applies:

1. `:other_rules` means that the summary was made under other rules, which includes another allowance or other easing.
2. `:damaged` means that its checksum doesn't match, or that it has a total and no checksum.
3. `:inconsistent` means that its parts contradict each other. NOTES.md lists those checks.

**Only resume a summary that you trust.** The checksum catches nearly any accident, but a forger can work one out, or remove both it and the total. A long summary doesn't hold the whole history, so the other checks can pass a false one.

**A JSON tool that keeps numbers as doubles can damage a summary.** It rounds numbers beyond 2^53, such as the default `highest`, and the summary is then refused. Set `highest` to 2^53 or less, and keep your times that small too, which rules out Unix nanoseconds. The checksum and the total are always safe.

### Older summaries and versions

- A summary from before there were checksums still resumes, but under a schedule even one wrong digit in it is often missed. Replace it with a new one.
- A summary from before there were totals gets its total if it holds every event's difficulty or every date. Otherwise `total_work` is none, in later summaries too. Don't count that as 0, but `verify` the whole history once and save a new summary.
- Upgrade whatever reads your summaries first. A version from before there were totals refuses a summary that has one, except that a version from before there were checksums resumes it from JSON, without checking its total or its checksum.
- Upgrade everyone before you adopt easing, since a version from before it silently ignores `easing` in JSON rules.
- A version from before the allowance's limit may accept an event sooner than this one does. The difficulties are the same.

## What's proved

The compiler proves these for every input. proved.stet has the laws that span several calls, under the same headings, and meaning.stet and consistency.stet define their terms.

**Checking events**

- No history or summary makes the package panic.
- `verify` accepts exactly the histories in which each event is after the recent median, has the right difficulty for its date, and isn't after `now` plus the allowance. Otherwise it names the first wrong entry and its first fault. `add` holds one event to the same rules, and changes nothing if it fails.
- No event is accepted that's further ahead than the allowance's limit, or than a tenth of a window. If you give `max_ahead`, the allowance is that or the limit, whichever is less. It never changes a difficulty.
- `next_event` gives the date and difficulty described above, and fails only if the median is the last time that there is.
- Its event is accepted if the checker's clock has moved on since it checked the history, and `now` was within the allowance of that clock. That leaves out a clock that's within the allowance of the last time that there is.
- A held event is accepted once the clock is within the allowance of its date, if no other was added meanwhile and the history isn't full.
- Trackers that differ only in their totals accept the same events and give the same difficulties.

**The difficulty**

- Each method wants exactly what its formula gives, with the roundings and the fixed-point power of 2 that NOTES.md gives.
- No step exceeds the ratio or leaves the range, and within those it goes as far as the method wants. Two events in a row differ only by the method's step and those that the wait earned.
- `difficulty_at` takes one step down for each full `after` in the wait, up to `max_steps`, and none without easing or before `from`. `next_drop` gives exactly the first later date at which it's lower.
- A window never gets stuck. An event calls for `difficulty × interval / time taken`, rounded. While every event in the window calls for more than some level, each of its steps rises until it's above that level or at the highest. It falls in the same way.
- A schedule never gets stuck. Once early events add up to a lead of n half-lives, each of its steps rises until it reaches `initial × 2^n` or the highest. After late ones, it falls to within 1 of `initial / 2^n`, or to the lowest.

**False dates**

- No stretch of time is counted twice, or earns two steps of easing. No accepted event is more than one step easier than `difficulty_at(now)`.
- Giving an event an earlier date never lowers the next difficulty, before easing.
- Under a schedule, backdating any number of events never lowers any later difficulty, unless it earns some event an extra step. Under a window it can, since the time goes to a newer event, which weighs more.
- Once an event is dated no later than the latest before it, backdating it further changes no later difficulty.

These go by the dates that events claim, so none proves that events keep the pace by the true time.

**Saving and resuming**

- A valid history gives the same difficulty at every date, whether it's processed at once or resumed from its summary at any point. Either way, the total is exactly the sum of its difficulties. A batch that fails adds just the events before the wrong one.
- A tracker's summary restores the same tracker. Summaries, events, histories and rules read back unchanged from JSON and bytes.
- A summary that lacks only its total still resumes, with the right checksum or with none. It gets its exact total in the cases above, and nothing else in it changes.

A resumed difficulty and total are only proved right if the summary is as its tracker made it. One that was forged, or has lost both its checksum and its total, can resume with either of them wrong.

**Refusing a summary**

- `resume` accepts exactly the summaries that pass its three checks, and otherwise gives the first reason that applies.
- Every tracker's summary has a checksum of every field, with at most 13 digits. It never resumes with one wrong digit in a number, or with any other checksum.
- A summary that has a total never resumes without a matching checksum.

## What's only tested

- Keeping the pace is tested in simulated lotteries, with changes of effort, outages and lying clocks. The figures for the pace, forks and liars above come from simulations, and aren't bounds.
- The schedule's power of 2 is tested to be within 0.013% of the true one. It's only proved to be exact on schedule and one half-life to either side, and never to fall as the lead grows.
- Tests cover the default allowance, damage other than one wrong digit, reading damaged or old JSON and bytes, and the wording of failures.
- Tests run the example and the demo, and check that they hold an event as they should.
- Both methods, easing, the total and the reasons for rejections are also tested against a plain model in big integers.
- The rules' own ranges are checked at run time. Building bad rules panics, and reading them fails.

`stet test` runs the tests, and `stet prove` checks the proofs.
