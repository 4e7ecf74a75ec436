# Notes

## Rules that must always hold
1. The same history and date always give exactly the same difficulty, whether the history is processed at once or resumed from a summary, and in every version of the package. Neither the allowance nor the checker's clock changes a difficulty, and the total changes no difficulty and no event's acceptance.
2. No step exceeds the allowed ratio, up or down. Each easing is a step of its own, so two events in a row may differ by more, but only downward, and only by the steps that the wait earned. `resume` refuses a drop that a window's own times didn't earn.
3. An event dated at or before the median of its recent predecessors is rejected.
4. No event is accepted that's dated further ahead of the caller's clock than the rules allow. Whatever `max_ahead` says, a window allows no more than six intervals, or a tenth of itself, and a schedule no more than a half-life, or two intervals if that's more.
5. Verifying a history names its first wrong entry, and never refuses a history that has none.
6. Events keep the target pace however many people take part, and the difficulty never gets stuck. The exceptions are a caller's own wrong clock, and these rules, which are allowed so long as README.md warns of each: a small window, a tight ratio, a large ratio under a window, a low `highest`, a half-life of under an interval, and easing.
7. False timestamps buy little. Backdating an event never lowers the next difficulty, no stretch of time is counted twice or earns two steps of easing, and no accepted event is more than one step easier than the checker's clock calls for. README.md has to warn of what they do buy:
   - A minority that backdates can stall a small window.
   - With easing, backdating can earn the following event a step, a party that dates most events can quicken a window, and one that dates ahead wins more than its share.
   - Under a window or a short half-life, a minority that backdates its own fork can beat honest work by luck. That warning goes beside the advice on forks, and tells a ledger to choose the schedule.
8. `resume` never refuses a summary that a tracker made under the same rules, even one from before there were checksums, easing or totals.
9. Every summary that a tracker makes has a checksum. One that has a checksum never resumes with one wrong digit in a number, and one that has a total never resumes without a matching checksum.
10. A total that a tracker gives is exactly the sum of its history's difficulties, at once or resumed. A summary from before there were totals gets its total if it holds every difficulty or every date. Otherwise the tracker has none, and nor have its later summaries, until the history is verified again.
11. No history or summary, however hostile, crashes the program that checks it.
12. A program that follows README.md's example keeps running when its own honest event is in the future. It holds that event until its clock allows it.

## Other rules that a user would notice

### Events
- The median of an even number of times is the later of the two in the middle.
- The first event has no predecessors, so no time is too early for it. A time before `start` counts as `start`.
- Until a history fills the median's span or the window, they use the events that there are.
- Any `median_span` from 1 up is allowed, and each event costs time in proportion to it.
- An event that's dated before the latest so far has a wait of 0. It counts in full toward the total.
- Two intervals count in full as an allowance, even if that's more than `max_ahead` could hold.
- An event with several faults is rejected for the first of: a full history, too early, the wrong difficulty, in the future.

### The difficulty
- A difficulty is from 1 to 2^63 - 1. A ledger with more work than that for each event has to count it in larger units.
- A window holds at most 2^31 events, so that its sums fit in 128 bits.
- If the window's events took no time at all, the difficulty rises as far as the limits allow.
- A wanted difficulty is rounded to the nearest, with halves going up. The ratio's bounds are rounded toward the previous difficulty.
- The schedule's exponent is rounded down to 1/65,536 of a half-life, and its power of 2 is the cubic of aserti3-2d. Changing any rounding would make existing histories invalid.
- The first event that's eased counts its whole wait, from the latest time before it. A window counts an eased event at its eased difficulty, with all the time that it took.

### Summaries
- Rules that leave `max_ahead` out, or give one beyond the limit, are the same to `resume` as rules that give the number that it stands for. `==` compares them as they were given, and the resumed tracker has the rules as its summary wrote them.
- Any difference in easing makes other rules, even a `from` that the history has already passed, or hasn't reached.
- A summary that has neither a checksum nor a total is treated as an old one, even if its rules give an allowance or easing. Rules from before there was an allowance count as leaving it out, and those from before there was easing have none.
- A summary is `inconsistent` unless all of these hold:
  - Its lists have the sizes that its count and rules give, its difficulties are in range, and neither `start` nor any recent date is after its latest time.
  - Under a window, each difficulty that it holds is within the ratio of the one before, and then down by just the steps that its own wait earned. The next difficulty is exactly what the window calls for. So is every earlier one, until an event leaves the window.
  - Under a window, the time that each event took fits its date, and together they fit in the time since `start`.
  - The next difficulty is no lower or higher than its steps could have taken it from `initial`. After more than 64 events, only the last 64 steps count, and they may begin anywhere in the range. Under a schedule the steps have to follow it, as far as the summary's dates show. With easing, an event whose wait the summary no longer holds may have waited as long as its times leave room for.
  - If it has no more than `median_span` events, and so still has every date, it's exactly the summary of a valid history.
  - Its total, if it has one, is possible. If it holds every event's difficulty or every date, only one is. Otherwise each event whose difficulty it lacks counts as anything from `lowest` to `highest`, even where the ratio or `initial` would rule out more.
- checksum.stet and `Summary.numbers` define the checksum. It doesn't depend on spacing or the order of fields, and neither rules with no easing nor a missing total add anything to it. Changing either would make saved summaries `damaged`.
