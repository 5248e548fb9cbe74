# Notes

## Open questions
1. **Which way does the travel delay shift an action?** SPEC.md doesn't say. Here it shifts it
   earlier. A forecast hour is taken as the hour in which customers get that gas, and the equipment
   as being at the plant, so an action fires by `crossing - delay - lead`. If the hours are meant as
   the time that gas leaves the plant, every action still meets its lead time, but is earlier than
   it need be.
2. **How much propane-air is in the blend?** The forecast has only send-out and supply. Here the
   plant has a limit on its pipeline supply, and propane-air makes up any send-out above that.
3. **Is coming back inside the limits a crossing?** Here it isn't, since an action that ramped down
   ahead of it would do so while the gas was still bad. A ramp-down answers the upper limit.

## Rules that must always hold
1. A blend's heating value lies between the lowest and the highest of the gases in it.
2. The travel delay along a route is never negative, and never shrinks when a segment is
   lengthened at the same flow.
3. Every action fires at least its lead time, plus the travel delay, before its district's crossing.
4. Two actions never overlap on one piece of equipment, in a plan or in real time as it runs.
5. No district gets gas outside its limits without either its actions being planned or the
   dispatcher being told.
6. A valve never opens without the vaporizer that comes before it: a crossing's actions are planned
   all or none, in order of lead time, and stop at the first that goes wrong.
7. No planned action fires twice.

## Other rules
- Forecast values hold for their whole hour, so a crossing is at the start of the first bad hour. A
  value that's exactly at a limit is inside it. An hour with no send-out is judged by its supply.
- The forecast is of what happens if nobody acts. Actions don't change it.
- Past hours count only toward the delay. Gas that's already bad in the current hour counts as a
  crossing, and is reported. A forecast with no hours left is refused.
- The delay follows each hour's flow back from the crossing, at 15 °C, for an ideal gas. If that
  reaches back before the forecast starts, the crossing is a miss, since the flow then is unknown.
- A crossing that has no action is a miss.
- A clash only ever moves an action earlier, and the crossing's earlier actions move with it.
  Equipment takes crossings in the order that their gas leaves the plant, even if another order
  would fit. Where two crossings can't both fit, the earlier one is the miss.
- Each district's actions fire on their own, even if another district's have just done the same.
- A step holds its equipment for its grace and its duration. With no grace, a real clock will find
  nearly every step late. With under a second's, a run can sleep through a step if the clock is set.
- In a run, an action's duration counts from when its command returns, and a command that fails
  leaves its equipment free. A step waits for equipment that will be free within its grace, and
  otherwise is given up as `:busy`.
- A step that fires late in its grace doesn't hold back the next. So a vaporizer's head start on its
  valve can shrink by up to the grace, though their order and their lead times hold.
- An analysis that adds up to within 1% of 1 is scaled to 1, and any other is refused. Heating values
  are rounded to whole kJ.
- Names are compared exactly. An action's district and equipment have to be declared, and its name
  can't repeat for one district and limit.
