# Reviews

## 2027-01-08, of 0e2dc6c

I found one bug, in the pace. I found none in the total work, or in any difficulty's arithmetic.

### Bug: one date that the rules allow stalls a window that has few events yet

**Input.** The rules are start 0, interval 60, initial 60,000, a window of 1200 and a `max_ahead` of 7200. That's two hours for clocks, with the larger window that README.md says to choose for it. Effort is steady: each wait is `next_difficulty / 1000`, rounded up, and each event is made by `next_event` and added at the true time. The one false date is the first event's, which comes at 60 and is dated 7260.

**The right answer.** The waits stay near 60, or else such rules are refused or warned of. Rule 5 in NOTES.md says that events keep the pace, except for the caller's own wrong clock and rules that README.md warns of, and this is neither. README.md gives the bound of a tenth of the window as the guard against this very stall, which the ticket in 5bf891b called a fault.

**What the program did.** It accepted every event. The waits fell to 2, and then the difficulty climbed to 2,173,674, so that the event at index 44 took 36 minutes. The first row below is that run, and the others differ only as shown.

| Window | `max_ahead` | Index of the event that's dated that far ahead | Highest difficulty | Longest wait |
|-|-|-|-|-|
| 1200 | 7200 | 0 | 2,173,674 | 36 minutes |
| 1200 | 7200 | 10 | 503,227 | 8 minutes |
| 14,400 | 86,400 | 0 | 9,714,565 | 162 minutes |
| 1200 | 7200 | none | 60,000 | 60 seconds |
| 1200 | 7200 | 1200, once the window is full | 60,403 | 61 seconds |

The third row's first day has about 180 events in place of 1440. Random waits are worse: over 200 runs with a window of 2016, the largest allowance and a false first date, the longest wait averaged 99 intervals, against 6 with honest dates. Easing with an `after` of 7200 leaves the first row's wait at 34 minutes. With an allowance of two intervals, which is the default, the longest wait is only 114 seconds.

### For the owner to decide

1. **With easing, a small party gains by dating ahead.** README.md says that this brings one step forward, but only gives figures for a party that dates most events. I gave a party a tenth of the tries, at the next step's odds whenever the allowance reached it, for 100,000 events at an interval of 60. A third of the tries, used that way, cut the window's mean wait by 3% to 9% in the first four rows. The schedule kept its pace.

   | `after` | `max_ahead` | Ratio | The party's share, under a window of 60 | Under a schedule of 1800 |
   |-|-|-|-|-|
   | 240 | 120 | 2 | 11% | 11% |
   | 180 | 120 | 2 | 13% | 13% |
   | 240 | 240 | 2 | 15% | 15% |
   | 240 | 120 | 16 | 17% | 18% |
   | 600 | 120 | 2 | 10% | 10% |

2. **Damage that takes the checksum with it can give a wrong total, with no warning.** Take the JSON summary of the ticket's 100 events under the schedule, and cut out `"100000","checksum":`. It resumes with a total of 2,359,809,471,426. NOTES.md allows that, since a summary with no checksum counts as old, and the ticket's case 6 checks such summaries by their parts. But no version ever wrote a total without a checksum.
3. **A misspelled field in JSON rules is silently ignored.** `"maxAhead":0` or `"medianSpan":3` gives the default, so one reader could follow other rules than the rest. README.md could point to `json.decode_strict`.
4. **Two sentences in README.md say a little too much.** The versions from before there were checksums do resume a JSON summary that has a total. And a `highest` of 2^53 isn't enough for a JSON tool that keeps doubles if the times are Unix nanoseconds, though that summary is safely refused.

### What I tried, and found right

- 3000 random sets of rules, with the extremes of every number, against a model of my own in big integers. Over 540,000 answers matched: difficulties, drops, totals and rejections, with ties, backdating, and a resume from JSON or bytes after each event.
- 6000 summaries written by builds of four earlier versions. Each resumed from JSON and from bytes, with the exact total or none, as README.md says.
- 300,000 damaged summaries: cut short, doubled, with one byte replaced, or with a run of bytes cut out. Only those that lost their checksum resumed wrongly (2 above). 240,000 damaged histories in bytes caused no panic.
- Ten million events under each method, and under a window of 2^31. `verify`, saving and `resume` each took under 4 seconds.
- README.md's example, from another project, and a summary with a total beyond 2^53 through JavaScript's JSON. Comparing two totals without handling none doesn't compile.
