# Reviews

## 2027-01-08, of e24a2c4 (the same code, where the review below didn't look)

**One bug found.**

### The bug

**Once the notice of a failed save is dismissed, later pairs are lost with no warning.**

- **Input.** Block site data in Chromium, and begin a trial with the usual plan. Dismiss "Your changes couldn't be saved on this device", which comes before any timing. Record 1201/1213, 1209/1198, 1196/1207 and 1208/1199, and reload.
- **The right answer.** The page says that these pairs aren't saved, since each took minutes and README.md says "You can close the page at any point". The notice that was dismissed spoke only of changes that had already been made.
- **What it did.** Each pair was listed as counted, with no notice, even with pairs 150 s apart. "Stop early…" still said "For a break, just close the page". The reload asked nothing, and gave "That trial isn't here".
- **Full storage does the same.** Record pair 1, fill the site's localStorage, record pair 2 and dismiss the notice. Pairs 3 to 5 get no notice, and a reload asks for pair 2.

### What was tried

All of it was on the built page, in Chromium.

- When drift is asked about: 103 random trials of one to three measures, with warm-up, heat, ramps, exclusions, failed runs and both answers. All 234 questions matched a model in Python, and none was missed. That model follows drift.stet's rule, so it doesn't judge the rule.
- The forecast for nine plans, which was within 3 points of a separate simulation, and 120 practice trials.
- Printing to A4 with one measure and with six, a download, and three other languages and time zones.
- Upgrading from three older builds with a tab still open, and rolling back to one.
- Back, odd addresses and thresholds, what a deletion leaves in storage, and 6,751 random steps in two tabs, with no panic.
- Notebooks of 500 small trials, and of 30 with 190 pairs of six measures. Loading, or entering a pair, took about 2 s at most.

Not tried: other browsers, a screen reader, and the report in a Markdown renderer.

### For the owner to decide

These follow the rules as they're written, but could hurt a user. The worst is first.

1. **A timing of zero can't be recorded, though blocking time is often zero.** One zero holds up the whole pair, and the way on is "A run failed…". With Load at 2% and Blocking at 10%, record the ticket's seven Steady pairs with Blocking near 50 in both builds, and mark two more with Blocking at 0/180 as failed. The trial is negligible, and doesn't say that this depends on the exclusions. Its record says that Blocking is still all below its threshold "with the excluded pairs put back", since those two lack a timing. Typing 1 or 0.001 for every zero is no cure: equal builds then get −63.21% to +171.83%. Should zero be allowed, or the plan form warn against such a measure?
2. **A slowdown in the new build alone is put to her as heat.** Record Steady pairs 1 to 3, then 1203/1400 and 1199/1405. The page asks "Is the machine getting hot?", and says "The runs in pairs 4 and 5 took 8% longer". The old runs took no longer, and the new ones 16% longer. After a yes and Steady pairs 4 to 6, the trial is negligible, though it does say that this depends on the exclusions. Should the question give each build's change?
3. **Trials that were set aside can't be brought back, even when they're sound.** Keep a trial's timings, roll back to 9cfc29f, start a trial, and release this build again. Every earlier trial is gone from the list, related or not, and the page says that they "couldn't be read". It offers only a download or a discard, though it reads that very text if it's put back by hand. Should it offer to restore them?
4. **Some tabs can't save again, though they go on taking pairs.** One is a tab whose save failed for lack of room, once another tab has deleted a trial to make some. Another is an open tab of 9cfc29f, once this build has kept timings. Both show the notice, and a reload loses their pairs. Neither says what to do, and a running trial has no download. README.md says only that the older build sets the notebook aside.
5. **After a "no", "the earlier ones" means only those since that change.** Record 1501/1534, 1499/1528, 1201/1226, 1203/1222 and 1198/1227, keep pairs 1 and 2, and record 1261/1283 and 1258/1288. The question and the record say that pairs 6 and 7 "took 5% longer than the earlier ones". They were about 4% quicker than the five counted pairs before them.
6. **In a practice trial, clicking on and on answers the drift question.** In a window 1280 by 900, "Yes, exclude pair 1" comes up where "Simulate this pair" first was. Nine clicks there answered yes, at each pace from 0.15 s to 0.8 s.

## 2027-01-08, of 47d864c (kept timings, and a scale in each row)

**No bug found.**

### What was tried

All of it was on the built page, in Chromium.

- 66 random series with one to six measures: 884 pairs, 360 uses of "Keep the timings so far", and exclusions, failed runs, answers, stops, deletions and reloads. The ranges, verdicts, kept rows and reported timings matched a separate model. That took the drift questions from the page, so it doesn't check when they're asked.
- Two tabs, double clicks, fast typing on a slow processor, a killed browser, full storage (which gives a notice), a notebook cut short, and seven kinds of damage by hand.
- Odd numbers and characters, the smallest and largest timings, a 17-digit tick through "Change…", and the ticket's case 8 on a phone.
- Six measures and 190 pairs, going on ten times to reach 200. Each step took under 3 s.

Not tried: printing, older builds, and other browsers.

### For the owner to decide

These follow the rules as they're written, but could hurt a user. The worst is first.

1. **With no tick, coarse timings can give a confident wrong verdict, even when the step is guessed correctly.** Plan 2%, 100 runs and seconds. Let the old build take 1.245 s and the new one 1.26 s, which is 1.2% slower, with noise of 0.4%, and type the timings to a tenth. The page said "real" in 20 trials of 20, with no warning. To see it by hand, enter 1.2/1.3, with 1.3/1.3 as every sixth pair. After 24 pairs it's real, from +2.09% to +11.93%. It can hide a slowdown too. At 5% and 200 runs, 1.3/1.3 with 1.2/1.3 as every sixth pair is negligible after 84 pairs, though 1.255 s against 1.34 s reads like that and is 6.8% slower. With a tick of 100 ms, the first example is unresolved. Should the page warn, or ask for the tick, when the step is a larger share of the timings than the threshold?
2. **Going on from an older trial drops what its successor learned.** Record the ticket's five Slow pairs, and go on with 20. In trial 2, exclude pair 2 because "I ran the wrong build". Go on from trial 1 again, and record 1205/1256. Trial 3 is real, with pair 2 counted. Its report says "Pairs excluded: 0", and lists trial 2 without that exclusion. Likewise, once trial 2 has been called real, trial 1 still offers to keep its five pairs and asks for pair 6 afresh, though the record does list trial 2's verdict. Should the form warn that a later trial already has these pairs?
3. **The form says that "all of its timings carry over" even when a half-typed pair will stay behind.** With six measures, that may be a whole run's timings. The old trial still quotes them, but the form doesn't say so.
