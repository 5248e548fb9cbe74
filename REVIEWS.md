# Reviews

## 2027-01-07, at 6174341
**No bug found.** There are six cases for the owner to decide, below.

### What was tried
- 60,000 random networks, through a caller of the package, against a separate model of NOTES.md.
  They had ties, peaks, idle hours, shared pipe, no grace, and `now` before or inside the forecast.
  Every step, miss and `ends_with_plant_on` agreed.
- Random strikes between interrupted runs. Just the expected steps fired, each at its time.
- The largest leads, durations, graces, pipes and flows, and both ends of the calendar. No panic.
- README.md's example from a separate project, the demo, and a short run on the real clock with
  empty, odd and repeated names.
- A year of hours for 500 districts (733,000 steps) plans in 1.4 s, and a run fires 40,000 steps in
  0.04 s. The slowest input was that year with no send-out at all, at 20 s for 1.46 million misses.

### For the owner to decide
Each was seen, and is what NOTES.md or README.md says should happen, but could hurt someone. They use
the plant, gases and actions of the ticket on strikes, with 12 hours from 00:00, planned at 00:00
unless it says otherwise. "near" has no delay. The first four come with no warning.

1. **A ramp-down for one district can undo another's open valve.** "far" is 2 h away (20,376 m). The
   hour from 05:00 is lean, and the one from 07:00 is rich. The plan has "open" for "near" at 04:38,
   and then "ramp" for "far" on the same valve at 04:44. That takes effect at 05:00, just as the lean
   gas for "near" begins to leave, and there's no miss. Should another district's spell count?
2. **A wind-down shuts off propane-air that's meeting demand.** Only "near". The hour from 05:00 is
   lean, and the next has a send-out of 30,000, with the pipeline's limit at 24,000. "close" is at
   06:00 and "stop" at 06:06, while a fifth of the send-out is propane-air.
3. **Planning again can leave the plant on.** Only "near", lean from 05:00 to 07:00. A plan made at
   06:59 has "close" and "stop". One made at 07:00 has no steps or misses, and `ends_with_plant_on`
   is false.
4. **A clock that's wrongly set forward winds down during lean gas.** In the same forecast, the clock
   is set forward 90 minutes at 05:30. "close" fires at once, with 90 real minutes of lean gas still
   to leave, and the run reports nothing.
5. **A strike also loses steps that weren't struck** (NOTES.md, question 1). The ticket has the run
   go on with the rest. Both of these are reported, as `:follows_struck`.
   - Only "near", with the hours from 05:00 and 09:00 lean. Strike the first "stop" to keep the
     vaporizer warm, and then the second "start", since it's running. The 08:44 "open" is given up,
     and the second spell goes unanswered.
   - Two ramp-downs for one crossing, on different valves and with the same lead. Striking the first
     gives up the second, though no vaporizer is involved.
6. **A crossing can be missed as too late while its equipment is free.** "far" is 1 h away, "mid"
   30 minutes, and it's lean from 05:00 to 07:00. The plant has only "open". "mid" has its own
   "boost" (valve, lead 15, duration 5). Planned at 04:10, "far" is rightly a miss, but so is "near",
   since it's tried in the place of "far", ahead of the 04:14 "boost". Without "far", "near" gets its
   "open" at 04:44.

### What's called proved
README.md said more than the claims do in three places, and is corrected in the next commit.
- "A crossing is only too late if its actions can't each fire as late as their leads allow." For
  plant actions, the claim takes any earlier step on their equipment as a reason. Case 6 breaks the
  sentence.
- That no step gets round the check for busy equipment. `stet prove` still passes if a run forgets
  each action's duration, or when its command returned.
- The rules about "the same crossing" in a run. The claims group steps with the code's own
  `sequence_of`, and still pass if that parts a valve from its vaporizer.
