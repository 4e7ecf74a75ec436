# Notes

## Open questions about the spec
- **What is the median of an even number of times?** We take the later of the two in the middle, as Bitcoin does, so an event is rejected if any usual reading would reject it.
- **Should the pace recover by itself from a date that was wrongly believed?** If the caller's own clock jumps a year ahead for one event, that event is accepted. A window then stalls until that date, and a schedule gives away a year's events, against rule 5. The alternative is to let the latest time go back, which would count time twice and make existing histories invalid. So we keep it, and README.md says how to recover.
- **Should a window be refused if it's very small, or has a very tight ratio or a low `highest`?** The limits keep the difficulty from answering a burst, and the window then forgets the burst. So someone who dates most of the events can quicken the pace: with a window of 60 and a ratio of 1001 to 1000, one simulated liar cut the mean wait by 22%. The same lie gained nothing at the default ratio, or under a schedule. A window of 1 can be outrun by 37% at 5 to 4, and by 5% even at the default ratio. A window of 60 can be outrun by 30% at the default ratio, if `highest` is twice the usual difficulty. We allow such rules, since a world whose server dates every event may want them, and README.md says which to choose.
- **Should rules be refused if even honest events can't keep their pace?** A window of 1 runs at half the pace. A schedule whose ratio is too tight for its half-life keeps the pace on average, but swings far to each side of it. At a difficulty of 1, rounding lets a window's events come nearly a third early. Each falls short of rule 5. Refusing them would strand any history that has such rules, so we allow them, and README.md says what to choose.
- **May backdating make an event after the next one easier?** Under a window it can, since the time that's taken from one event goes to a newer one, which weighs more. With a window of 3, dating two events 120 and 210 in place of 180 and 210 takes the third from 500 to 400. Changing the formula would make existing histories invalid, so we keep it.
- **Does anyone need a `median_span` in the thousands?** We take "recent" to mean tens of events, so each event is compared with every date in the span, and a span that covers the whole history takes quadratic time. The alternative is to keep the dates in a sorted tree, which changes no answer, but is more to store and to prove.
- **How large can a difficulty be?** We take 1 to 2^63 - 1. A ledger with more work than that for each event has to count it in larger units.

## Rules that must always hold
1. The same history always gives exactly the same difficulty, whether it's processed at once or resumed from a summary. So `resume` never refuses a summary that a tracker made under the same rules, even one from before there were checksums.
2. No step exceeds the allowed ratio, up or down.
3. An event dated at or before the median of its recent predecessors is rejected.
4. Verifying a history names its first wrong entry, and never refuses a history that has none.
5. Events keep the target pace however many people take part, and the difficulty never gets stuck.
6. False timestamps buy little: backdating an event never makes the next one easier, and no stretch of time is counted twice.
7. No history or summary, however hostile, crashes the program that checks it.
8. No event is accepted that's dated further ahead of the caller's clock than the rules allow, and no window's rules allow more than a tenth of it. The allowance never changes a difficulty.
9. A summary that has a checksum never resumes with one wrong digit in a number. Every summary that a tracker makes has one.

## Other rules that a user would notice
- The first event has no predecessors, so no time is too early for it. A time before `start` counts as `start`.
- Until a history fills the median's span or the window, they use the events that there are.
- If the window's events took no time at all, the difficulty rises as far as the limits allow.
- A window holds at most 2^31 events, so that its sums fit in 128 bits.
- A wanted difficulty is rounded to the nearest, with halves going up. The ratio's bounds are rounded toward the previous difficulty.
- A window ignores events that are so slightly early or late that they round to the same difficulty. At a difficulty of 1, they can be nearly a third early.
- The schedule's exponent is rounded down to 1/65,536 of a half-life, and its power of 2 is the cubic of aserti3-2d. Changing any rounding would make existing histories invalid.
- Two intervals count in full as an allowance, even if that's more than `max_ahead` could hold.
- Rules that leave the allowance out are the same, to `resume`, as rules that give the number that it stands for. The resumed tracker has the rules as its summary wrote them.
- A summary whose checksum has been removed is treated as an old one, even if its rules give an allowance.
- checksum.stet and `Summary.numbers` define the checksum. Changing either would make saved summaries `damaged`.
- An event with several faults is rejected for the first of: a full history, too early, the wrong difficulty, in the future.
