# Notes
README.md explains the words that are used here. There are no open questions.

## Rules that must always hold
1. A blend's heating value lies between the lowest and the highest of the gases in it.
2. The delay along a route is never negative, and never shrinks when a segment is lengthened at the
   same flow.
3. A step fires at least its lead, plus the delay, before every crossing that it answers.
4. Two actions never overlap on one piece of equipment, in a plan or in real time as it runs.
5. No district gets gas outside its limits without either its actions being planned or the
   dispatcher being told.
6. A sequence is planned whole or not at all, in order, and stops at the first step that goes wrong.
   Each step has its whole head start, whatever the clock and the commands do. So a valve never opens
   before its vaporizer is ready, and a vaporizer isn't stopped before its valve has closed.
7. No step of a plan fires twice, and a struck step never fires.
8. Once a crossing has used a piece of equipment, no action for the other limit touches it until that
   crossing's steps are over.
9. No step takes effect while the opposite gas that it waits for is still to leave the plant.
10. Nothing is wound down from the first step for lean gas until the last of that gas has left the
    plant, or during a peak.

## Other rules
### Forecasts and setting up
- A forecast hour is the hour in which customers get that gas, and the equipment is at the plant, so
  the delay shifts an action earlier. The forecast is of what happens if nobody acts.
- Values hold for their whole hour. One that's exactly at a limit is inside it, and coming back inside
  isn't a crossing. An hour with no send-out is judged by its supply.
- Past hours count only toward delays and wind-downs. Gas that's already bad in the current hour
  crosses at the start of that hour. That's a miss, unless `now` is that instant and its actions need
  no time.
- The delay follows each hour's flow back from the crossing. If that reaches back before the forecast
  starts, the delay is unknown, and the crossing is a miss. So is one that has no action.
- A spell's gas leaves the plant from its crossing less the delay, until its end less the delay then.
  Where a delay is unknown, that's the forecast's start.
- An analysis is scaled to add up to 1, and heating values are rounded to whole kJ.
- A route with both a low pressure and a bore of 0 is refused for its pressure. A bore of 0 is refused
  whatever the segment's length, but an empty route and a length of 0 are accepted.
- Names are compared exactly. An action's district and equipment have to be declared, and its name
  can't repeat for one district and limit, among one limit's plant actions, or in the wind-down.

### Timing the steps
- A step holds its equipment for its grace and its duration. A plan doesn't allow for how long
  commands take.
- Equipment takes crossings in the order that their gas begins to leave, and then that of the
  districts, even if another order would fit. Misses in one hour are listed in that order too, with an
  unknown delay counted as none.
- When a clash moves a step earlier, the crossing's earlier steps move with it. Where two crossings
  can't both fit, the earlier one is the miss, and takes up no equipment.
- Rule 8 makes a clash too, in any district. Crossings of the same limit may come between each other's
  steps.
- A crossing waits for **opposite gas**, which is that of a spell beyond the other limit from the
  current hour on, answered or not. That's its own district's previous one, and any other district's
  whose actions share equipment with its own and whose gas begins to leave first. On a tie, the lean
  gas is first. A step may take effect at the instant that the last of it leaves. For this, a spell
  that includes the last hour ends with the forecast.
- A district's own actions fire even if another district's have just done the same.
- An action that a clash had moved earlier can fire again in a new plan.

### Episodes
- A crossing with an unknown delay is passed over. One that's too late even with no other steps in its
  way neither begins nor joins an episode, though it still ends one of the other limit.
- Any other that plant actions answer begins a new episode, unless all of these let it join the latest:
  - That episode is for its limit, and no district's crossing of the other limit has come since it
    began.
  - Its gas begins to leave no later than the episode's last gas leaves.
  - Its opposite gas has left by the time that the episode's gas begins to.
- An episode is planned and run as its first crossing would be, which is `step.crossing`, but waits for
  the opposite gas of all its crossings. If it can't fit, that first one is a miss, and the rest are
  tried as one episode.

### Wind-downs
- A lean spell is **live** from its first step until its steps are over and its last gas has left. A
  missed or past one is live from when its gas begins to leave, less its longest lead, if any.
- A peak counts from its first hour less the longest lead of any action for the lower limit, the
  plant's or any district's, until the end of its last hour. Delays don't shift it, and past ones count.
- Once a lean spell stops being live, its wind-down gets the earliest time at which the whole of it
  overlaps no live spell, no peak, and no crossing that uses any of its equipment, from that crossing's
  first step until its steps are over. It may touch them, but a spell that's live for only an instant
  still can't fall inside it. Unless the spell is past, the search starts no sooner than `now`.
- The plan ends with the plant on just when some lean spell has no such time. With no wind-down
  actions, that's judged by a wind-down that takes no time.
- Spells that get the same time share one wind-down. Its steps answer no crossing, and their
  `step.crossing` is that of a lean spell that they follow.
- If a wind-down's step ties with a crossing's, the crossing's comes first, unless it's for a spell or
  a crossing that the wind-down has to be over before.

### Runs and strikes
- A run takes steps in the plan's order and calls one command at a time, so one that's waiting holds up
  those behind it. With no grace, a real clock will find nearly every step late.
- An action's duration and head start count in real time from when its command returns. A command that
  fails leaves its equipment free.
- A step waits for its equipment and its head start if both will be ready within its grace, the last
  instant included. Otherwise it's given up as soon as it's due: as `:late` if it is, or else as `:busy`
  if its equipment will be, or else as `:no_head_start`.
- A step that isn't done can be struck in any order, and again. It stays in `plan.steps`, takes up no
  equipment, and counts as done once a run comes to it.
- `:follows_struck` is reported as soon as a run comes to that step, without waiting for its time,
  unless its sequence has already been given up.
