# Notes

## Rules that must always hold
1. A blend's heating value lies between the lowest and the highest of the gases in it.
2. The travel delay along a route is never negative, and never shrinks when a segment is
   lengthened at the same flow.
3. Every action that answers a crossing fires at least its lead time, plus the travel delay, before
   it. A shared step is early enough for every crossing that it answers.
4. Two actions never overlap on one piece of equipment, in a plan or in real time as it runs.
5. No district gets gas outside its limits without either its actions being planned or the
   dispatcher being told.
6. A valve never opens without the vaporizer that comes before it: a crossing's actions are planned
   all or none, in order of lead time, and stop at the first that goes wrong.
7. No step of a plan fires twice.
8. A valve never opens until its vaporizer has had its whole head start, whatever the clock and the
   commands do.
9. Once a crossing has used a piece of equipment, no action for the opposite limit touches it until
   that crossing's steps are over. The plan's times and order alone keep this, and not the run.
10. No action takes effect while earlier gas beyond the other limit is still to leave the plant, in
    any district that it answers, or whose actions share equipment with its crossing's.
11. Nothing is wound down from the first step for a district's lean gas until the last of that gas
    has left the plant.
12. A wind-down doesn't stop the vaporizer until the valve has had its whole time to close, whatever
    the clock and the commands do.
13. A step that has been struck never fires.
14. Nothing is wound down while the forecast has propane-air making up send-out.

## Other rules
- The travel delay shifts an action earlier. A forecast hour is the hour in which customers get that
  gas, and the equipment is at the plant, so an action fires by `crossing - delay - lead`.
- Propane-air makes up any send-out above the pipeline's limit.
- Coming back inside the limits isn't a crossing. A ramp-down answers the upper limit.
- A new plan knows nothing of the last. Plan again between a vaporizer and its valve, and that
  crossing is a miss. An action that a clash had moved earlier can fire again in the new plan.
- Commands are called one at a time, and a plan doesn't allow for how long they take.
- Forecast values hold for their whole hour, so a crossing is at the start of the first bad hour. A
  value that's exactly at a limit is inside it. An hour with no send-out is judged by its supply.
- The forecast is of what happens if nobody acts. Actions don't change it.
- Past hours count only toward the delay and wind-downs. Gas that's already bad in the current hour
  counts as a crossing at the start of that hour. That's a miss, unless `now` is that very instant
  and its actions need no time. A forecast with no hours left is refused.
- The delay follows each hour's flow back from the crossing, at 15 °C, for an ideal gas. If that
  reaches back before the forecast starts, the crossing is a miss, since the flow then is unknown.
- A planner refuses a district whose route has a segment below 101 kPa, as `:low_pressure`, or else
  one with a bore of 0, whatever its length, as `:zero_bore`. An empty route and a length of 0 are
  accepted.
- A crossing that has no action, of its district's or the plant's, is a miss.
- A clash only ever moves an action earlier, and the crossing's earlier actions move with it.
  Equipment takes crossings in the order that their gas leaves the plant, even if another order
  would fit. Where two crossings can't both fit, the earlier one is the miss.
- It's also a clash if any step of a crossing isn't over, grace and duration included, when a later
  crossing of the opposite limit, in any district, first uses any of its equipment. Crossings of the
  same limit may come between each other's steps.
- A step takes effect at its planned time plus its grace and its lead. That may be exactly when the
  last gas of its district's previous spell beyond the other limit leaves the plant, and no sooner.
  That moment is the spell's end less the delay at that end, or the forecast's start if that delay
  is unknown. The spell counts whether it's answered or not. A crossing that could only fit earlier
  is a miss as too late, and takes up no equipment.
- Another district's spell beyond the other limit holds a crossing back in the same way, if it's from
  the current hour on, the actions for the two have some equipment in common, and its gas begins to
  leave the plant first. On a tie, the lean gas is first, though equipment still takes them in the
  order of the districts. For this, a spell that includes the last hour ends with the forecast.
- A district's own actions fire on their own, even if another district's have just done the same.
- A step holds its equipment for its grace and its duration. With no grace, a real clock will find
  nearly every step late. With under a second's, a run can sleep through a step if the clock is set.
- In a run, an action's duration counts from when its command returns, and a command that fails
  leaves its equipment free. A step waits for equipment that will be free within its grace, and
  otherwise is given up as `:busy`.
- In a run, a step waits until the difference in their leads has passed, in real time, since the
  command of its crossing's previous step returned. If that's within its grace, the last instant
  included, it fires then. Otherwise it's given up as soon as it's due, as `:no_head_start`. A step
  that's also late is `:late`, and one whose equipment is busy past its grace is `:busy`.
- A run takes steps in the plan's order, so one that's waiting holds up those behind it.
- An analysis that adds up to within 1% of 1 is scaled to 1, and any other is refused. Heating values
  are rounded to whole kJ.
- Names are compared exactly. An action's district and equipment have to be declared, and its name
  can't repeat for one district and limit, among one limit's plant actions, or among the wind-down
  actions.

### Plant actions
- They answer their limit for every district with no actions of its own for it, once per episode.
- A spell's gas leaves the plant from its crossing less the delay, until its end less the delay
  then. Where a delay is unknown, that's the forecast's start.
- Crossings are taken in the order that their gas begins to leave, and then that of the districts.
  Those with an unknown delay are passed over, and stay misses. One that's too late even with no
  other crossing's steps in its way neither begins nor joins an episode, though it still ends one of
  the other limit. Any other that plant actions answer begins a new episode, unless all of these let
  it join the latest:
  - That episode is for its limit, and no district's crossing of the other limit has come since it
    began.
  - Its gas begins to leave no later than the episode's last gas leaves.
  - The opposite gas that holds it back, its own district's or another's, has left by the time that
    the episode's gas begins to. A spell that's wholly past keeps no crossing out.
- An episode is planned and run as its first crossing would be, but takes effect only once all the
  gas that holds any of its crossings back has left. If it can't fit, its first crossing is a miss as
  too late, and the rest are tried as one episode, in the same place in the order.

### Wind-downs
- A wind-down has all the wind-down actions, in the order added. Each is planned for when the one
  before is over, grace and duration included.
- A lean spell is any district's spell below its lower limit, from the current hour on, answered or
  not. It's live from its first step until its steps are over and its last gas has left. A missed
  one is live from when its gas begins to leave, less its longest lead, if any.
- A peak is a run of hours whose send-out is above the pipeline's limit. It ends with its last hour,
  with no shift for delay. It counts from its first hour less the longest lead of any action for the
  lower limit, the plant's or any district's. A peak alone gets no start or wind-down.
- A lean spell that includes the forecast's last hour stays live, and such a peak never ends.
- Once each lean spell stops being live, a wind-down is planned for the earliest time, not before
  `now`, at which the whole of it overlaps no live lean spell, no peak, and no crossing that uses any
  of its equipment, from that crossing's first step until its steps are over. It may touch them, but
  a spell that's live for only an instant still can't fall inside it.
- A lean spell that's wholly past in the forecast counts as a missed one does, though it's no miss,
  and past peaks count too. Its wind-down's earliest time is found without regard to `now`, and if
  that's before `now`, it gets none.
- A plan says that it ends with the plant on just when some lean spell is left with no such time.
  That's no miss. With no wind-down actions, it's judged by a wind-down that takes no time. A past
  spell whose time was before `now` did have one, so it doesn't count.
- Spells that get the same time share one wind-down. If there's no such time, there's none. It never
  moves another step, or causes a miss.
- If a wind-down's step ties with a crossing's, the crossing's comes first, unless it's for a spell
  or a crossing that the wind-down has to be over before.
- A run treats a wind-down as a crossing of its own, with the same grace and trouble, whatever went
  wrong before it. A step's head start is its whole duration.

### Strikes
- A strike is of one step, by its position, for every crossing that it answers. It strikes no other
  step, and changes no step's time or position, nor whether the plan ends with the plant on.
- A position that the plan doesn't have is refused, and so is a step that's counted as done, even a
  struck one. A refusal changes nothing. Otherwise steps can be struck in any order, and again.
- A run counts a struck step as done when it comes to it. It doesn't wait for it or report it, and
  the step takes up no equipment.
- A step that isn't struck, but follows a struck one in its crossing or wind-down, is given up with
  the rest of them, as `:follows_struck`. That's reported as soon as the run comes to it, without
  waiting for its time, unless that crossing or wind-down has already been given up. So "open" never
  follows a struck "start", even if the vaporizer was left warm.
