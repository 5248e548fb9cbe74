# Reviews

## 2027-01-07, at 6174341
**No bug found.** There are six cases for the owner to decide, below.

### What was tried
- 60,000 random networks, through a caller of the package, against a separate model of NOTES.md.
  They had ties, peaks, idle hours, shared pipe, no grace, and `now` before or inside the forecast.
  Every step, miss and `ends_with_plant_on` agreed.
- Random strikes between interrupted runs. Just the expected steps fired, each at its time.
- The largest leads, durations, graces, pipes and flows, and both ends of the calendar. No panic.
- README.md's example from a separate project, the demo, and a short run on the real clock with
  empty, odd and repeated names.
- A year of hours for 500 districts (733,000 steps) plans in 1.4 s, and a run fires 40,000 steps in
  0.04 s. The slowest input was that year with no send-out at all, at 20 s for 1.46 million misses.

### For the owner to decide
Each was seen, and is what NOTES.md or README.md says should happen, but could hurt someone. They use
the plant, gases and actions of the ticket on strikes, with 12 hours from 00:00, planned at 00:00
unless it says otherwise. "near" has no delay. The first four come with no warning.

1. **A ramp-down for one district can undo another's open valve.** "far" is 2 h away (20,376 m). The
   hour from 05:00 is lean, and the one from 07:00 is rich. The plan has "open" for "near" at 04:38,
   and then "ramp" for "far" on the same valve at 04:44. That takes effect at 05:00, just as the lean
   gas for "near" begins to leave, and there's no miss. Should another district's spell count?
2. **A wind-down shuts off propane-air that's meeting demand.** Only "near". The hour from 05:00 is
   lean, and the next has a send-out of 30,000, with the pipeline's limit at 24,000. "close" is at
   06:00 and "stop" at 06:06, while a fifth of the send-out is propane-air.
3. **Planning again can leave the plant on.** Only "near", lean from 05:00 to 07:00. A plan made at
   06:59 has "close" and "stop". One made at 07:00 has no steps or misses, and `ends_with_plant_on`
   is false.
4. **A clock that's wrongly set forward winds down during lean gas.** In the same forecast, the clock
   is set forward 90 minutes at 05:30. "close" fires at once, with 90 real minutes of lean gas still
   to leave, and the run reports nothing.
5. **A strike also loses steps that weren't struck** (NOTES.md, question 1). The ticket has the run
   go on with the rest. Both of these are reported, as `:follows_struck`.
   - Only "near", with the hours from 05:00 and 09:00 lean. Strike the first "stop" to keep the
     vaporizer warm, and then the second "start", since it's running. The 08:44 "open" is given up,
     and the second spell goes unanswered.
   - Two ramp-downs for one crossing, on different valves and with the same lead. Striking the first
     gives up the second, though no vaporizer is involved.
6. **A crossing can be missed as too late while its equipment is free.** "far" is 1 h away, "mid"
   30 minutes, and it's lean from 05:00 to 07:00. The plant has only "open". "mid" has its own
   "boost" (valve, lead 15, duration 5). Planned at 04:10, "far" is rightly a miss, but so is "near",
   since it's tried in the place of "far", ahead of the 04:14 "boost". Without "far", "near" gets its
   "open" at 04:44.

### What's called proved
README.md said more than the claims do in three places, and is corrected in the next commit.
- "A crossing is only too late if its actions can't each fire as late as their leads allow." For
  plant actions, the claim takes any earlier step on their equipment as a reason. Case 6 breaks the
  sentence.
- That no step gets round the check for busy equipment. `stet prove` still passes if a run forgets
  each action's duration, or when its command returned.
- The rules about "the same crossing" in a run. The claims group steps with the code's own
  `sequence_of`, and still pass if that parts a valve from its vaporizer.

## 2027-01-07, second review, at 50259e2
**No bug found.** The first review mostly tried planning, so this one looked at runs that go wrong,
and at misuse. There are six more cases for the owner to decide, numbered on from the first six.

### What was tried
- 5,000 random plans, run from a separate project (32,632 commands, 4,625 reports of trouble). Two
  thirds had slow and failing commands, a clock set both ways, and strikes, all together. Deadlines
  cut into waits and commands. No step fired twice, outside its grace, on busy equipment, without
  its head start or when struck, and none was lost unless its crossing was reported. With deadlines
  alone, every step fired.
- A run on the real clock, canceled 14 times while a valve waited for its time and its head start.
- Eight ways for a caller to rewind, edit, duplicate or share a plan. None compiles.
- Analyses in percent, empty, infinite, NaN or made by vector arithmetic, and a blend of blends 1,000
  deep, whose rounding drifted by 13 kJ (0.03%).
- Planning again in mid-spell, spells near the forecast's end, and idle hours around a spell.
- A winter for 500 districts with 2,000 segments each (0.3 s), or with 90 actions (2.6 s), and a week
  for 10,000 districts (0.3 s). `stet release` passes on a clone.

### For the owner to decide
Each was seen, and breaks no written rule, but could hurt someone. The setting is the first review's,
with only "near" and lean gas from 05:00 to 07:00, unless it says otherwise. The first four come with
no warning.

7. **A lean spell that's called off leaves the plant on.** "start" and "open" fire at 04:14 and 04:44.
   A revised forecast has no lean gas, and the plan made from it at 04:50 has no steps or misses, and
   `ends_with_plant_on` is false. README.md warns of this only for a spell that's past (case 3).
8. **A long grace lets a ramp-down act on lean gas.** The hour from 05:00 is lean, the next is rich,
   and the grace is 30 minutes. "ramp" fires at 05:15, so its lead is over at 05:30, with half the
   lean gas still to leave. Rule 10 counts from the end of the grace, but a run fires at its start.
9. **One action of a district's own drops all of the plant's.** Give "near" its own opening of the
   valve (lead 10, duration 5). That fires at 04:49, and "start" isn't planned, so the valve opens
   with the vaporizer off. "stop" still fires at 07:06.
10. **A bore of 0 is taken as no pipe.** With only "far", at 20,376 m, "open" is at 02:44. With
    `bore_mm: 0`, as a blank in a pipe register might give, it's accepted, and "open" is at 04:44, two
    hours late. A pressure of 0 is refused.
11. **A command's time is the caller's to limit, and a cancel reaches into it.**
    - If "start" hangs for 4 hours, nothing is reported until 08:14, and then "open" and the whole
      wind-down are given up as late.
    - To strike a later step, you have to stop the run. If that comes 2 s into a "start" that takes 5
      and fails when it's canceled, the crossing is given up as `:failed`, and the valve never opens.
12. **Any clash loses a crossing that directly follows opposite gas.** The hour from 04:00 is rich,
    and the next is lean. Add a second plant action like "open", on the same valve. With five hours'
    notice, the crossing is missed as "there isn't time for its actions", since rule 10 lets no step
    move earlier at all. With a normal hour between the two, it's answered.
