# Reviews

## 2027-01-08, of 47d864c (kept timings, and a scale in each row)

**No bug found.**

### What was tried

All of it was on the built page, in Chromium.

- 66 random series with one to six measures: 884 pairs, 360 uses of "Keep the timings so far", and exclusions, failed runs, answers, stops, deletions and reloads. The ranges, verdicts, kept rows and reported timings matched a separate model. That took the drift questions from the page, so it doesn't check when they're asked.
- Two tabs, double clicks, fast typing on a slow processor, a killed browser, full storage (which gives a notice), a notebook cut short, and seven kinds of damage by hand.
- Odd numbers and characters, the smallest and largest timings, a 17-digit tick through "Change…", and the ticket's case 8 on a phone.
- Six measures and 190 pairs, going on ten times to reach 200. Each step took under 3 s.

Not tried: printing, older builds, and other browsers.

### For the owner to decide

These follow the rules as they're written, but could hurt a user. The worst is first.

1. **With no tick, coarse timings can give a confident wrong verdict, even when the step is guessed correctly.** Plan 2%, 100 runs and seconds. Let the old build take 1.245 s and the new one 1.26 s, which is 1.2% slower, with noise of 0.4%, and type the timings to a tenth. The page said "real" in 20 trials of 20, with no warning. To see it by hand, enter 1.2/1.3, with 1.3/1.3 as every sixth pair. After 24 pairs it's real, from +2.09% to +11.93%. It can hide a slowdown too. At 5% and 200 runs, 1.3/1.3 with 1.2/1.3 as every sixth pair is negligible after 84 pairs, though 1.255 s against 1.34 s reads like that and is 6.8% slower. With a tick of 100 ms, the first example is unresolved. Should the page warn, or ask for the tick, when the step is a larger share of the timings than the threshold?
2. **Going on from an older trial drops what its successor learned.** Record the ticket's five Slow pairs, and go on with 20. In trial 2, exclude pair 2 because "I ran the wrong build". Go on from trial 1 again, and record 1205/1256. Trial 3 is real, with pair 2 counted. Its report says "Pairs excluded: 0", and lists trial 2 without that exclusion. Likewise, once trial 2 has been called real, trial 1 still offers to keep its five pairs and asks for pair 6 afresh, though the record does list trial 2's verdict. Should the form warn that a later trial already has these pairs?
3. **The form says that "all of its timings carry over" even when a half-typed pair will stay behind.** With six measures, that may be a whole run's timings. The old trial still quotes them, but the form doesn't say so.
