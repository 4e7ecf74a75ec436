# Reviews

## 2027-01-08, of 0e2dc6c

I found one bug, in the pace. I found none in the total work, or in any difficulty's arithmetic.

### Bug: one date that the rules allow stalls a window that has few events yet

**Input.** The rules are start 0, interval 60, initial 60,000, a window of 1200 and a `max_ahead` of 7200. That's two hours for clocks, with the larger window that README.md says to choose for it. Effort is steady: each wait is `next_difficulty / 1000`, rounded up, and each event is made by `next_event` and added at the true time. The one false date is the first event's, which comes at 60 and is dated 7260.

**The right answer.** The waits stay near 60, or else such rules are refused or warned of. Rule 5 in NOTES.md says that events keep the pace, except for the caller's own wrong clock and rules that README.md warns of, and this is neither. README.md gives the bound of a tenth of the window as the guard against this very stall, which the ticket in 5bf891b called a fault.

**What the program did.** It accepted every event. The waits fell to 2, and then the difficulty climbed to 2,173,674, so that the event at index 44 took 36 minutes. The first row below is that run, and the others differ only as shown.

| Window | `max_ahead` | Index of the event that's dated that far ahead | Highest difficulty | Longest wait |
|-|-|-|-|-|
| 1200 | 7200 | 0 | 2,173,674 | 36 minutes |
| 1200 | 7200 | 10 | 503,227 | 8 minutes |
| 14,400 | 86,400 | 0 | 9,714,565 | 162 minutes |
| 1200 | 7200 | none | 60,000 | 60 seconds |
| 1200 | 7200 | 1200, once the window is full | 60,403 | 61 seconds |

The third row's first day has about 180 events in place of 1440. Random waits are worse: over 200 runs with a window of 2016, the largest allowance and a false first date, the longest wait averaged 99 intervals, against 6 with honest dates. Easing with an `after` of 7200 leaves the first row's wait at 34 minutes. With an allowance of two intervals, which is the default, the longest wait is only 114 seconds.

### For the owner to decide

1. **With easing, a small party gains by dating ahead.** README.md says that this brings one step forward, but only gives figures for a party that dates most events. I gave a party a tenth of the tries, at the next step's odds whenever the allowance reached it, for 100,000 events at an interval of 60. A third of the tries, used that way, cut the window's mean wait by 3% to 9% in the first four rows. The schedule kept its pace.

   | `after` | `max_ahead` | Ratio | The party's share, under a window of 60 | Under a schedule of 1800 |
   |-|-|-|-|-|
   | 240 | 120 | 2 | 11% | 11% |
   | 180 | 120 | 2 | 13% | 13% |
   | 240 | 240 | 2 | 15% | 15% |
   | 240 | 120 | 16 | 17% | 18% |
   | 600 | 120 | 2 | 10% | 10% |

2. **Damage that takes the checksum with it can give a wrong total, with no warning.** Take the JSON summary of the ticket's 100 events under the schedule, and cut out `"100000","checksum":`. It resumes with a total of 2,359,809,471,426. NOTES.md allows that, since a summary with no checksum counts as old, and the ticket's case 6 checks such summaries by their parts. But no version ever wrote a total without a checksum.
3. **A misspelled field in JSON rules is silently ignored.** `"maxAhead":0` or `"medianSpan":3` gives the default, so one reader could follow other rules than the rest. README.md could point to `json.decode_strict`.
4. **Two sentences in README.md say a little too much.** The versions from before there were checksums do resume a JSON summary that has a total. And a `highest` of 2^53 isn't enough for a JSON tool that keeps doubles if the times are Unix nanoseconds, though that summary is safely refused.

### What I tried, and found right

- 3000 random sets of rules, with the extremes of every number, against a model of my own in big integers. Over 540,000 answers matched: difficulties, drops, totals and rejections, with ties, backdating, and a resume from JSON or bytes after each event.
- 6000 summaries written by builds of four earlier versions. Each resumed from JSON and from bytes, with the exact total or none, as README.md says.
- 300,000 damaged summaries: cut short, doubled, with one byte replaced, or with a run of bytes cut out. Only those that lost their checksum resumed wrongly (2 above). 240,000 damaged histories in bytes caused no panic.
- Ten million events under each method, and under a window of 2^31. `verify`, saving and `resume` each took under 4 seconds.
- README.md's example, from another project, and a summary with a total beyond 2^53 through JavaScript's JSON. Comparing two totals without handling none doesn't compile.

## 2027-01-08, a second review, of 6855646

I looked where the review above didn't: false dates under a schedule, outages, backdating by a minority, rival forks and other targets. I found one new bug in the pace, and a second way to reach the one above. I found no wrong difficulty or total.

Unless I say otherwise, the rules are start 0, interval 60 and initial 60,000, and effort is steady as above.

### Bug: under a schedule, one date that the rules allow gives away a day's events, and then starves the day

**Input.** A schedule of 1800, which is the 30 intervals that README.md suggests, and a `max_ahead` of 86,400. The one false date is at index 100, which comes at 6060 and is dated 92,460.

**The right answer.** The waits stay near 60, or else README.md warns of such rules, as rule 5 in NOTES.md requires. The ticket in 5bf891b lets a schedule take any allowance, but its complaint was "Nothing told me that my allowance was unsafe". README.md tells whoever needs a large allowance to choose the schedule, and warns of this giveaway only where the caller's own clock is wrong. Here that clock is right.

**What the program did.** It accepted every event. The next 25 minutes had 1327 events, and 967 events had a difficulty of 1. The day's last 23 hours had 157 in place of 1380, and 55 waits were over ten minutes. The first row is that run.

| Half-life | `max_ahead`, and how far ahead the date is | Lowest difficulty | Most events in an hour | Longest wait |
|-|-|-|-|-|
| 1800 | 86,400 | 1 | 1435 | 33 minutes |
| 18,000 | 86,400 | 2174 | 650 | 200 seconds |
| 1800 | 7200, which that ticket calls good | 4020 | 139 | 169 seconds |
| 1800 | 120, the default | 57,295 | 61 | 61 seconds |

With random waits, the first row's longest wait averaged 113 minutes over 200 runs, against 9 with honest dates.

### Bug: the stall in the review above also hits a full window, after an outage

**Input.** A window of 1200 and a `max_ahead` of 7200. After 2400 events, nobody tries for a week. The one false date is the next event's, which comes at 748,860 and is dated 756,060.

**The right answer.** As in that bug. With an honest date, or the default allowance, no wait after the outage is over 60.

**What the program did.** A whole window later, the difficulty climbed to 2,630,656, and the event at index 3604 took 44 minutes. A false date as late as index 2490 still gave a wait of over ten minutes. A day's outage was harmless. The review above and README.md both limit this stall to a window that has few events yet, so try any cure on this case too.

### For the owner to decide

1. **Under a window, backdating lets a minority sometimes beat the honest total, however old the fork.** README.md says to choose by `total_work`, and has no warning of this. I forked after 100 events, with random waits and default limits. The party dated each of its events as early as allowed, by `next_event(0)`, so that its difficulty soon doubled each time and a few lucky wins made most of its total. Both sides worked for the same true time, and I compared them once, at the end. Each winning fork passed `verify`, and one of 53 events beat 100,000 honest ones. The totals are exact, so it's the advice that's in question, and rule 6's "False timestamps buy little".

   | Honest events since the fork | Wins in 10,000 under a window of 60, with a third of all effort | With a fifth | Under a schedule of 1800, with either |
   |-|-|-|-|
   | 1440 | 249 | 0 | 0 |
   | 10,080 | 1061 | 31 | 0 |
   | 100,000 | 600 | 34 | 0 |

   With honest dates, the party won none of 200 runs in any of these.
2. **A minority that backdates can stall a small window.** README.md says that a window of 10 is 9% slow, and otherwise warns only of a party that dates most events. Under that window, making the ten events from index 100 by `next_event(0)` takes the difficulty to 12,542,176, which is a wait of three and a half hours. With random waits and a random third of 100,000 events dated so, the pace was 28% slow and the longest wait was 7 hours, against 28 minutes with honest dates. If that third just have clocks an hour slow, it was 3 hours. Those are medians of 21 runs. Windows of 30 and 60 kept their pace, and so did one of 10 with an `after` of 240.
3. **README.md's example line can fail with one honest clock and default limits.** Under a schedule of 1800, with 1000 tries a second and waits that aren't rounded up, stop for a day after 100 events. In the rush that follows, `tracker.add(tracker.next_event(now), now)` fails with "event 838 is dated in the future, after 92640". README.md allows for it only in a clause under "What's proved", so a world that copies the example would end with that error.

### What I tried, and found right

- 2000 random sets of rules, with numbers up to 2^63 - 1, backdating, easing, and a resume after each of over 160,000 events. The optimized, development, JavaScript and Wasm builds gave identical difficulties, drops, totals, checksums, JSON and bytes.
- 163,000 such events without easing had the same difficulties under the first finished version, 16a6a89 (rule 10).
- With honest dates, windows of 60 to 14,400 recovered without a stall from outages of an hour to 30 days, and from effort that rose a thousandfold or a millionfold.
- Rules and histories in bytes were refused when cut short at any length, or read as another type. JSON was refused with a repeated key, a fraction, an exponent, a number out of range, two methods or bad limits.
- A caller can't make bad rules by changing a field, even a nested one, and can't write a tracker's fields. The demo runs, and its difficulties from the history and from a summary agree.
