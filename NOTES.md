# Notes

## Open questions about the spec
None.

## Rules that must always hold
1. The same history and date always give exactly the same difficulty, whether it's processed at once or resumed from a summary. So `resume` never refuses a summary that a tracker made under the same rules, even one from before there were checksums, easing or totals.
2. No step exceeds the allowed ratio, up or down. Each easing is a step of its own, so two events in a row may differ by more, but only downward, and only by the steps that the wait earned.
3. An event dated at or before the median of its recent predecessors is rejected.
4. Verifying a history names its first wrong entry, and never refuses a history that has none.
5. Events keep the target pace however many people take part, and the difficulty never gets stuck. The exceptions are a caller's own wrong clock and the rules that README.md warns of, both below.
6. False timestamps buy little: backdating an event never lowers the next difficulty, and no stretch of time is counted twice. With easing it does lengthen the following wait, which can earn the following event a step. README.md has to say so, and what a party that dates most events gains by it. The exception is a choice between forks by their totals: under a window or a short half-life, a minority that backdates its own fork can beat honest work by luck. README.md has to warn of that beside its advice on forks, and tell a ledger to choose the schedule.
7. No history or summary, however hostile, crashes the program that checks it.
8. No event is accepted that's dated further ahead of the caller's clock than the rules allow. Whatever `max_ahead` says, a window allows no more than six intervals, or a tenth of itself, and a schedule no more than a half-life, or two intervals if that's more. Neither the allowance nor the checker's clock ever changes a difficulty.
9. A summary that has a checksum never resumes with one wrong digit in a number. Every summary that a tracker makes has one, and one that has a total never resumes without a matching checksum.
10. No change to the package gives any history other difficulties than it had under the same rules.
11. Easing has to be waited for. However events are dated, no stretch of time earns two steps, and no accepted event is more than one step easier than the checker's clock calls for.
12. With easing, `resume` still refuses a drop that a window's own times didn't earn.
13. A total that a tracker gives is exactly the sum of its history's difficulties, at once or resumed.
14. Keeping the total changes no difficulty, and no event's acceptance.
15. A summary from before there were totals gets its total worked out if it holds every difficulty or every date. Otherwise the tracker has none, and nor have its later summaries, until the history is verified again.
16. A program that follows README.md's example keeps running when its own honest event is in the future. It holds that event until its clock allows it.

## Other rules that a user would notice
- The median of an even number of times is the later of the two in the middle.
- `resume` doesn't look at the clock, so a summary resumes even if its dates are further ahead than the limit.
- The latest time never goes back, even after the caller's own clock was wrong. A date that was wrongly believed stalls a window until it comes, and makes a schedule give away the events up to it.
- A large ratio is allowed under a window, though one date within the limit can then cause a long wait after an outage. So is a half-life of under an interval, though the difficulty swings under it. README.md has to warn of both.
- Small windows, tight ratios and a low `highest` are allowed, though honest events may miss the pace under them, and a party that dates most events may quicken it. So is easing, which lets such a party quicken a window, and makes honest events a little fast if `after` is short. README.md has to warn of each.
- Under a window, backdating can make an event after the next one easier, since the time goes to a newer event, which weighs more. With a window of 3, dating two events 120 and 210 in place of 180 and 210 takes the third from 500 to 400.
- Any `median_span` is allowed, and each event costs time in proportion to it.
- A difficulty is from 1 to 2^63 - 1. A ledger with more work than that for each event has to count it in larger units.
- The first event has no predecessors, so no time is too early for it. A time before `start` counts as `start`.
- Until a history fills the median's span or the window, they use the events that there are.
- If the window's events took no time at all, the difficulty rises as far as the limits allow.
- A window holds at most 2^31 events, so that its sums fit in 128 bits.
- A wanted difficulty is rounded to the nearest, with halves going up. The ratio's bounds are rounded toward the previous difficulty.
- A window ignores events that are so slightly early or late that they round to the same difficulty. At a difficulty of 1, they can be nearly a third early.
- The schedule's exponent is rounded down to 1/65,536 of a half-life, and its power of 2 is the cubic of aserti3-2d. Changing any rounding would make existing histories invalid.
- Two intervals count in full as an allowance, even if that's more than `max_ahead` could hold.
- Rules that leave `max_ahead` out, or give one beyond the limit, are the same to `resume` as rules that give the number that it stands for. They're still saved as they were given, and `==` compares them so. The resumed tracker has the rules as its summary wrote them.
- A summary that has neither a checksum nor a total is treated as an old one, even if its rules give an allowance or easing.
- A total is checked by no more than the range in README.md, even where the ratio or `initial` would rule out more. So in a long summary, only the checksum may catch a wrong one.
- Any difference in easing makes other rules, even a `from` that the history has already passed, or hasn't reached.
- A summary that no longer holds an event's wait gives it the longest that its times leave room for. So under easing, only the checksum may catch a difficulty that's too low because of such events.
- The first event that's eased counts its whole wait, from the latest time before it.
- checksum.stet and `Summary.numbers` define the checksum, and neither rules with no easing nor a missing total add anything to it. Changing either would make saved summaries `damaged`.
- An event with several faults is rejected for the first of: a full history, too early, the wrong difficulty, in the future.
