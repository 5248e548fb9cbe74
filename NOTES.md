# Notes

## Open questions
1. **Which way does the travel delay shift an action?** SPEC.md doesn't say. Here it shifts it
   earlier. A forecast hour is taken as the hour in which customers get that gas, and the equipment
   as being at the plant, so an action fires by `crossing - delay - lead`. If the hours are meant as
   the time that gas leaves the plant, every action still meets its lead time, but is earlier than
   it need be.
2. **How much propane-air is in the blend?** The forecast has only send-out and supply. Here the
   plant has a limit on its pipeline supply, and propane-air makes up any send-out above that.
3. **Is coming back inside the limits a crossing?** Here it isn't, since an action that ramped down
   ahead of it would do so while the gas was still bad. A ramp-down answers the upper limit.

## Rules that must always hold
1. A blend's heating value lies between the lowest and the highest of the gases in it.
2. The travel delay along a route is never negative, and never shrinks when a segment is
   lengthened at the same flow.
3. Every action fires at least its lead time, plus the travel delay, before its district's crossing.
4. Two actions never overlap on one piece of equipment.
5. No district gets gas outside its limits without either its actions being planned or the
   dispatcher being told.
6. A valve never opens without the vaporizer that comes before it: a crossing's actions are planned
   all or none, in order of lead time, and stop at the first that goes wrong.
7. No planned action fires twice.
