# retarget

A Stet package that adjusts a whole-number difficulty, so that randomly timed events, such as a shared world's rare finds or a ledger's records, keep a target pace however many people take part. It uses only integer arithmetic and never reads a clock, so everyone gets the same answers.

Add it with `stet add PATH/TO/THIS/FOLDER pace/retarget`, and then:

```stet
import json
import pace/retarget { Event, Rules, Summary, Tracker }

const launch = 1_767_225_600  // This is in Unix seconds, but any unit of time will do.

// One event every 60 seconds. These rules believe dates up to two intervals ahead of our clock.
const rules = Rules { start: launch, interval: 60, initial: 1000, method: :window(60) }

fn read_clock() -> Int { Clock.now().seconds() }

// Adds an event for a try of our own that has just won.
fn add_win(edit tracker: Tracker) {
  var now = read_clock()
  event = tracker.next_event(now)

  // In a rush, even an honest event can be dated too far ahead. Hold it until the clock allows it.
  while event.time > now + tracker.rules.allowance() and Timer.sleep(1s) is :woke {
    now = read_clock()
  }

  tracker.add(event, now)
}

fn main() {
  history = [Event { time: launch + 40, difficulty: 1000 }]

  var tracker = retarget.verify(rules, history, read_clock())  // Fails with the first wrong entry.
  Console.print("{tracker.next_difficulty}")                   // 1500, since that event came early.

  add_win(edit tracker)

  saved = json.encode(tracker.summary())
  resumed = Tracker.resume(rules, json.decode<Summary>(saved))
  Console.print("{resumed.count} events")  // 2 events
}
```

The lottery itself is yours: give each try a chance of 1 in `tracker.difficulty_at(now)`, and check that an event really won. demo/main.stet runs one, and `stet run demo/main.stet` builds and runs it.

**Your own honest event can be `:in_future`, so hold it as `add_win` does.** An event has to be dated after the recent median, and once that median is a whole allowance ahead of your clock, no date is good yet. That happens:

- In a rush, such as the one after a schedule's outage. With the default `median_span`, the dates move on by 1 for every six events, so events that keep coming faster than that outrun the clock.
- When most of the recent events were dated as far ahead as is allowed. With an allowance of 0, two events in one unit of time can be enough.
- After your clock was set back, or after resuming a summary whose dates are further ahead than the allowance.

In the first two, the wait is one unit of time. In the last, it lasts until your clock catches up. Make no tries while you hold an event, and never pass a later `now` than your clock gives. If you add someone else's event meanwhile, yours has lost the race, since it was made to follow the one before.

| Call | What it does |
|-|-|
| `verify(rules, history, now)` | Checks a whole history, and returns a tracker that's at its end. |
| `Tracker.new(rules)` | Starts an empty history. |
| `tracker.next_difficulty` | The next event's difficulty, before any easing. |
| `tracker.total_work` | The sum of all the events' difficulties, for choosing between forks. See the warning in "Total work". |
| `tracker.difficulty_at(time)` | The difficulty that the next event must have if it's dated `time`. |
| `tracker.next_drop(time)` | The first later date at which that's lower, or none if it will fall no further. |
| `tracker.next_event(now)` | Makes that event, dated `now`, or just after the median if `now` is too early. You may have to hold it, as above. |
| `tracker.add(event, now)` | Checks an event and adds it. One that's rejected changes nothing. |
| `tracker.add_all(events, now)` | Adds events up to the first wrong one, and fails there. |
| `tracker.summary()` | What's needed to carry on, with the total and a checksum, which you can write as JSON or bytes. |
| `Tracker.resume(rules, summary)` | Carries on, or fails if the summary has other rules, is damaged or contradicts itself. It can miss a forgery, so use a summary that you trust. |

An `Event`, a list of them and `Rules` can each be written and read as JSON or bytes too, as in `json.encode(history)` and `json.decode<List<Event>>(saved)`. Bad rules are refused as they're read, but events aren't checked until you `verify` or `add` them.

A wrong event fails with `Rejected { index, reason }`, where `index` counts from 0. The reason is `:too_early(median)`, `:wrong_difficulty(expected)`, `:in_future(not_after)`, or `:history_full` after 2^63 - 1 events. `not_after` is `now` plus the rules' allowance, so pass your clock as it is, with nothing added. Offer an event that's `:in_future` again later.

`resume` fails with `:other_rules` if the summary was made under other rules, which includes another allowance or other easing.

Next it fails with `:damaged` if the summary's checksum doesn't match all else in it, or if it has a total and no checksum. That always catches one wrong digit in a number, and nearly always any other accident. A forger can still work out a checksum, or remove both it and the total. A summary from before there were checksums has neither, so it skips this check, and its rules count as leaving the allowance out. One from before there was easing has rules with none.

The checksum has at most 13 digits and doesn't depend on spacing or the order of fields, so it survives a JSON tool that keeps numbers as doubles. But such a tool rounds any other number beyond 2^53, as the default `highest` is, and the summary is then refused. If yours will pass through one, set `highest` to 2^53 or less. The total is safe at any size, since JSON has it in quotes.

Last, it fails with `:inconsistent` unless all of these hold:

- The summary's lists have the sizes that its count and rules give, its difficulties are in range, and neither `start` nor any recent date is after its latest time.
- If it has no more than `median_span` events, and so still has every date, it's exactly the summary of a valid history.
- Under a window, each difficulty that it holds is within the ratio of the one before, and then down by just the steps that its own wait earned. The next difficulty is exactly what the window calls for. So is every earlier one, until an event leaves the window. The time that each event took fits its date, and together they fit in the time since `start`.
- The next difficulty is no lower or higher than its steps could have taken it from `initial`. After more than 64 events, only the last 64 steps count, and they may begin anywhere in the range. Under a schedule the steps have to follow it, as far as the summary's dates show. With easing, an event whose wait the summary no longer holds may have waited as long as its times leave room for.
- Its total, if it has one, is possible. If it holds every event's difficulty or every date, only one is. Otherwise each event whose difficulty it lacks counts as anything from `lowest` to `highest`.

A longer summary doesn't hold the whole history, so these last checks can pass one that no history leads to, or that's another history's. Under a schedule they often miss even one wrong digit, so replace an old summary with a new one once you've resumed it.

## Total work

A ledger should choose between forks by `tracker.total_work` and not by their length, since a fork with long waits is cheap to make, above all with easing. Follow each fork with its own copy of the tracker, and compare their totals yourself. Don't take a fork's total from someone else's summary, since a forger can choose it.

**A ledger should use the schedule, with a half-life of 30 intervals or more, and not a window.** Under a window, a minority's fork can have the larger total, even against a week of honest work. The party dates each event as early as is allowed, so that its difficulty soon doubles each time, and a few lucky wins make most of its total. Under a window of 60, just 49 such events outweigh a week's 10,080. A schedule's difficulty only doubles for each half-life of events, which leaves far less to luck.

This is how many of 2000 such forks beat a week of honest one-minute events, in a simulation with the default limits:

| The party's share of all effort | A fifth | A third | 40% | 45% |
|-|-|-|-|-|
| `:window(60)` | 5 | 189 | 499 | 777 |
| `:window(1200)` | 0 | 0 | 13 | 168 |
| A schedule with a half-life of 1 interval | 4 | 88 | 205 | 347 |
| Of 30 intervals | 0 | 0 | 0 | 48 |
| Of 300 intervals | 0 | 0 | 0 | 0 |

So a longer half-life is safer, though it follows a change of effort more slowly. Under any rules, luck can still win a short fork.

The total is the sum of every accepted event's difficulty, after any easing, and is 0 for an empty history. Backdated events count in full, and so do those that have left the window. It's an `i128?`, which is exact for any history.

It's none in just one case. A summary from before there were totals still resumes, and gets its total if it holds every event's difficulty or every date. If it holds neither, the total can't be known, so that tracker has none, and nor have its later summaries. Don't count that as 0: `verify` the whole history once, and save a new summary.

An older version of the package refuses a summary that has a total, so upgrade whatever reads your summaries first.

## Rules

| Field | Meaning | Default |
|-|-|-|
| `start` | When the wait for the first event began. With Unix times, that's your launch, and not 0. | |
| `interval` | The target time between events. Choose a unit that makes it well above 1. | |
| `initial` | The first event's difficulty. | |
| `method` | `:window(size)` or `:schedule(half_life)`. | |
| `median_span` | An event has to be later than the median of this many before it. | 11 |
| `max_ahead` | How far ahead of `now` an event may be dated, from 0 up. Under a window, it can't be more than `size × interval / 10`, rounded down. It only counts up to a limit: see "The allowance". | Two intervals, or that tenth if it's less |
| `easing` | Lets the difficulty come down while an event is overdue. See "Easing". | None |
| `limits.max_step` | The most that one step may multiply or divide by, as in `Ratio { numerator: 5, denominator: 4 }`. | 2 |
| `limits.lowest`, `limits.highest` | The difficulty's range. `max_step` has to be able to raise `lowest` by 1, so 5 to 4 needs a `lowest` of 4. | 1, 2^63 - 1 |

Both methods tell the time by the latest that any event has claimed, beginning at `start`. So a backdated event takes no time, and no time passes twice.

**`:window(size)`** wants `interval × Σ(weight × difficulty) / Σ(weight × time taken)` over the last `size` events, with weights 1, 2, 3… from the oldest. It forgets time that was lost before the window, which suits a world. It doesn't suit a ledger: see "Total work". With random waits and no easing it runs slow: by under 1% at a size of 144, under 2% at 60 and about 9% at 10, and at half the pace at 1.

**`:schedule(half_life)`** wants `initial × 2^(lead / half_life)`, where `lead` is `start + count × interval` less the time. Try a half-life of 30 to 300 intervals. It doesn't drift, because it makes up lost time, so an outage is followed by a rush of easy events, in which you may have to hold your own.

`verify` takes about a second for ten million events, with a window of 60 or of 100,000 (bench/main.stet). But each event costs time in proportion to `median_span`, so keep that small: a million events take 4 seconds with a span of 10,001, and 40 with 100,001. Easing's steps cost time too: if ten million events each take 64, `verify` takes 15 seconds.

## The allowance

The allowance is how far ahead of `now` an event may be dated, and `rules.allowance()` returns it. Nobody can tell which dates are false, so it has a limit:

- Under a window, it's at most six intervals.
- Under a schedule, it's at most one half-life, or two intervals if that's more.

A larger `max_ahead` counts as that limit when events are checked, in `:in_future`, and when `resume` compares rules. It's still saved as you gave it.

**What one date within the limit can still do.** These figures are for a steady effort with no luck, so random waits come on top. They aren't bounds.

- Under a window, the honest events after it seem to take no time. A full window that's on pace barely notices. But if it has few events yet, or is in the rush after an outage, there are some quick events and then a long wait. At the default ratio, the longest that a search found is nearly seven intervals. A larger `max_step` makes that far worse after an outage: 66 intervals at a ratio of 16, and over 4000 at 1000. So keep the ratio small if dates may be false.
- Under a schedule, it can halve the difficulty, so that a half-life's events come early. At a half-life of 30 intervals, the waits stay from half an interval to 1.2. A half-life of under two intervals does worse, and one of under one can set off swings even with honest dates.

**If your clocks disagree by more,** a larger `max_ahead` won't help, and nor will a window of over 60. Set the clocks right, or choose a longer interval, or a schedule whose half-life and `max_ahead` are both at least the disagreement. Otherwise a fast clock's events are `:in_future` to everyone else, who have to offer them again later.

An older version of the package has no such limit, so it may accept an event sooner than this one does. The difficulties are the same.

## Easing

Without easing, the difficulty only moves when an event comes, so if effort falls to a thousandth, the next event takes about 900 intervals. With `easing: Easing { after: 240 }` in the rules above, it takes about 28, and the nine after it about 56 in all.

| Field | Meaning | Default |
|-|-|-|
| `after` | The wait that earns one step down. It's at least three intervals, and at least `max_ahead`, even if that's over the limit. | |
| `max_steps` | The most steps in one wait, from 1 to 64. | 64 |
| `from` | The index of the first event that's eased. | 0 |

An event's wait is its own date less the latest time so far, or 0 if it's dated earlier. For each full `after` in that wait, the difficulty takes one step down, as far as `max_step` and `lowest` allow. The event must have exactly the result, whatever the checker's clock says. The method's next step starts from there, and a window counts the event at that difficulty, with all the time that it took. So two events in a row may differ by more than the ratio, but only downward, and only by the steps that the wait earned.

For a live history to adopt easing, set `from` to an index that it hasn't passed, and `verify` it again under the new rules, since its summaries have other rules. Everyone needs this version of the package first: an older one silently ignores `easing` in rules that it reads from JSON.

**False dates.** Backdating an event never lowers the next difficulty. But it lengthens the following wait, so it can earn the following event a step. Dating an event ahead can bring one step forward, and no more.

So a party that dates most events can claim that several came at once, and spend their time on one long wait, which makes that event cheap, and the next few while the difficulty climbs back. Under a schedule that saves it some work, but doesn't quicken the pace for long. Under a window it does, for as long as the party likes. These are the best gains that a search found at a size of 60 and a ratio of 2, and they aren't bounds:

| `after`, in intervals | 3 | 4 | 6 | 10 | 20 |
|-|-|-|-|-|-|
| The mean wait is cut by | 15% | 11% | 7% | 4% | nothing |

A larger ratio gains it more: about 20% at an `after` of four intervals and a ratio of 16. A ledger should also choose between forks by `tracker.total_work` and not their length, since a fork with long waits is cheap to make, but see the warning in "Total work".

**Choosing `after`.** Four intervals suits honest dates. A longer one gains a liar less, but recovers more slowly: with ten, those 28 intervals become nearly 60. If one party could date most of the events, choose the schedule, or ten intervals or more. Easing also quickens a window's honest events a little. At a size of 60, they're within 2% of the pace with four intervals, but about 2% fast with three, and 5% if the ratio is 1000 too.

**Choosing `max_steps`.** Allow enough to follow the largest fall in effort that you expect, which at a ratio of 2 is 10 for a thousandth. More only make events cheaper after an outage or a saved-up wait, and the difficulty needs an event to climb back each step. Fewer are little defense for a window's pace: with a `max_steps` of 1, that 11% is still about 10%.

## Keeping the pace

The package doesn't enforce any of this advice.

- **Don't let your own clock jump ahead.** Once a future date is accepted, events seem to take no time until that date comes. One that's a year ahead stalls a window for a year or so, and makes a schedule give away a year's events. To recover, `verify` the history by the right clock, and drop the entry that it names and all after it. `resume` doesn't look for such a date, so compare the summary's `latest_time` with your clock plus the allowance yourself.
- **Under a schedule, let `max_step` double the difficulty within a half-life.** For 30 intervals, that's 41 to 40 or more. With 1001 to 1000, a day's outage sets off swings between four times the pace and under half of it, which go on for many thousands of events.
- **Choose a lottery whose usual difficulty is well above 1.** A small whole number can't follow the effort closely: at 1, a window lets events come nearly a third early.
- **If one party could date most of the events, choose the schedule.** A window lets such a party quicken the pace if there's easing, as above, or if `size × (max_step - 1)` is under about 3, as with a size of 10 and a ratio of 11 to 10. It can too if `highest` is within its reach, which cuts the mean wait by 30% when that's twice the usual difficulty, or if the difficulty can fall to single digits, where rounding hides early events.

## What's proved

**Checking events**

- `verify` accepts exactly the histories in which each event is after the median of its recent predecessors, has the difficulty that the events before it call for at its date, and isn't after `now` plus the allowance. Otherwise it names the first entry that's wrong.
- `add` rejects an event that's at or before that median, or further ahead of `now` than the allowance. A rejected event changes nothing.
- Whatever `max_ahead` says, no event is accepted that's further ahead of `now` than the limit in "The allowance", or than a tenth of a window.
- If you give `max_ahead`, the allowance is that or the limit, whichever is less. It never changes a difficulty.
- A rejection's reason is the first fault that the event has, and the median, difficulty or time in it is the right one.
- `next_event` dates its event `now`, or exactly one after the median if `now` is too early, and gives it the difficulty for that date. It fails only if the median is the last time that there is.
- That event is accepted if the checker's clock has moved on since it checked the history, and `now` wasn't further ahead of that clock than the allowance. Within one tick it may be `:in_future`. The proof leaves out a clock that's within the allowance of the last time that there is.
- Whatever came before, that event is accepted as soon as the clock is within the allowance of its date, if no other was added meanwhile and the history isn't full.
- No history or summary makes the package panic.

**The difficulty**

- A window wants exactly what its formula gives, rounded to the nearest. So does a schedule, with the fixed-point power of 2 and the roundings that NOTES.md gives.
- No step exceeds the ratio or leaves the range. Within those limits a step goes as far as the method wants, and rounding the ratio never keeps it from moving.
- Two events in a row differ by the method's step and those that the wait earned, and by no others. The method's step starts from the last event's own difficulty, after any easing.
- `difficulty_at` takes one step down for each full `after` in the wait, up to `max_steps`. With no easing, or before `from`, it's the method's difficulty at every date. `next_drop` gives exactly the first later date at which it's lower, and none only if there's no such date.
- A window's difficulty never gets stuck. An event calls for `difficulty × interval / time taken`, to the nearest whole number. While every event in the window calls for more than some level, each of its steps rises, until it's above that level or at the highest. Likewise it falls while they all call for less.
- Nor does a schedule's. Events that keep coming early, by however little, add up to a lead. Once that's n half-lives, each of its steps rises until it reaches `initial × 2^n` or the highest. After late ones, it falls to within 1 of `initial / 2^n`, or to the lowest.

**False dates**

- No stretch of time is counted twice. However they're dated, any events in a row take exactly the time by which they move the latest date on.
- Easing has to be waited for. However they're dated, any events in a row move the latest date on by a full `after` for each of their steps. No accepted event is more than one step easier than `difficulty_at(now)`.
- Giving an event an earlier date never lowers the next difficulty, before easing.
- Under a schedule, backdating any number of events never lowers any later difficulty, unless it earns some event an extra step. Under a window it can, even without easing, since the time goes to a newer event, which weighs more.
- Once an event is dated no later than the latest before it, backdating it further changes no later difficulty.

All of these go by the dates that events claim, so none proves that events keep the pace by the true time. "The allowance" says what one date can still do to it. And with easing, a party that dates its events ahead wins more than its share, for which REVIEWS.md has figures.

**Summaries and the total**

- A valid history gives the same difficulty at every date, whether it's processed at once or resumed from its summary at any point. Either way, the total is exactly the sum of its difficulties.
- A batch that fails adds to the total just the events before the wrong one.
- Trackers that differ only in their totals, or in having one, accept the same events and give the same difficulties.
- A summary, an event, a history and rules each read back from JSON or bytes unchanged. A tracker's summary restores the same tracker.
- `resume` accepts exactly the summaries that have your rules and pass the checks above, and otherwise gives the first reason that applies. Every tracker's summary has a checksum, and passes them all.
- A tracker's summary never resumes, under any rules, once one digit of one of its numbers has changed, or with any other checksum. The checksum covers every field, and has at most 13 digits.
- A summary that has a total never resumes without a matching checksum.
- A summary that lacks only its total, as an old one does, still resumes, with the right checksum or with none. It gets its exact total if it holds every difficulty or every date, and otherwise has none. Nothing else in it changes.

A resumed difficulty and total are only proved right if the summary is as its tracker made it. One that was forged, or has lost both its checksum and its total, can resume with either of them wrong.

meaning.stet and consistency.stet define these terms, and proved.stet has the laws that span several calls.

## What's only tested, or checked at run time

- The schedule's power of 2 is tested to be within 0.013% of the true one. Of that, the proofs only say that it's exact on schedule and one half-life to either side, and never falls as the lead grows.
- That an allowance that's left out is the default in the table is only tested.
- That the checksum catches damage other than one wrong digit is only tested. So is reading damaged JSON or bytes, and those that the package wrote before it had a checksum, easing or a total.
- That the example and the demo hold an event as they should is only tested. The example is example/main.stet.
- The wording of a failure's message is only tested.
- Keeping the pace is tested in simulated lotteries, with sudden changes of effort, outages and lying clocks. The proofs say which way the difficulty moves, and not how soon random waits settle, or how much a liar can gain from a window.
- The advice and the figures in "Total work", "The allowance", "Easing" and "Keeping the pace" come from simulations, and aren't proved.
- Both methods, easing, the total and the reasons for rejections, are also tested against a plain model in big integers.
- The rules' own ranges are checked when they're built, where a mistake panics, or when they're read, where it's refused.
