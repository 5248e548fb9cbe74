# peakshave
On the coldest days, a gas distributor blends propane and air into its natural gas. The blend's
heating value has to stay inside the limits that customers' appliances tolerate. This package reads
an hourly forecast, finds when each district's gas will go outside its limits, and fires your
actions early enough to allow for the pipe. Afterward it shuts the plant down again.

## Running it
Add it with `stet add PATH/TO/peakshave gas/peakshave`. It reads the clock and waits, so put
`may use Clock, Timer, tasks, clock.sleep_until`, indented, below its entry in package.stet.

```stet
import runs
import gas/peakshave { Action, Composition, District, Forecast, Gas, Hour, Limits, Planner, Plant, Segment }

fn main() {
  // In three hours, customers will get an hour of gas whose heating value is too low.
  usual = Hour { send_out: 20_000, supply: Gas(Composition { methane: 1.0 }) }
  lean = Hour { ..usual, supply: Gas(Composition { methane: 0.9, nitrogen: 0.1 }) }
  now = Clock.now()
  forecast = Forecast { start: now, hours: [usual, usual, usual, lean, usual] }

  propane_air = Gas(Composition { propane: 0.55, air: 0.45 })
  plant = Plant { pipeline_limit: 24_000, propane_air, equipment: ["vaporizer", "valve"] }
  north = District {
    name: "north",
    route: [Segment { length_m: 10_188, bore_mm: 500, pressure_kpa: 1_013 }],  // An hour's travel.
    limits: Limits { lower: 36_000, upper: 42_000 },
  }

  start = Action {
    name: "start",
    district: none,  // It serves every district.
    limit: :lower,
    equipment: "vaporizer",
    lead: 45m,
    duration: 10m,
  }

  open = Action { ..start, name: "open", equipment: "valve", lead: 15m, duration: 5m }
  close = Action.wind_down("close", "valve", 5m)
  stop = Action.wind_down("stop", "vaporizer", 10m)

  // A planner stores functions, so it and its plans live inside `runs.keeping`.
  runs.keeping(() => {
    var planner = Planner(plant, [north])
    for action in [start, open, close, stop] {
      // A real command would send its order and return, or fail with a `Fault`.
      planner.add(action, step => Console.print("{step.action.equipment}: {step.action.name}"))
    }

    var plan = planner.plan(forecast, now)
    for step in plan.steps {
      Console.print("{step.action.name} in {(step.fires_at - now) / 1m} minutes")
    }

    if plan.ends_with_plant_on { Console.print("The plant will be left on.") }

    // A run fails as soon as there's trouble. Calling it again goes on with the other work.
    should_run = Env.args().any(arg => arg == "run")
    while should_run and plan.done < plan.steps.size {
      plan.run() catch trouble {
        Log.line("{trouble}")
        if trouble is :interrupted { break }
      }
    }
  })
}
```

`stet run main.stet` prints the plan:

```text
start in 74 minutes
open in 104 minutes
close in 180 minutes
stop in 186 minutes
```

`stet run main.stet -- run` then waits for each of those times, and also prints:

```text
vaporizer: start
valve: open
valve: close
vaporizer: stop
```

The lean gas leaves the plant from minute 120 to minute 180. So "start" is 45 minutes before that,
with a minute to spare, and "close" comes right after. demo/main.stet plans a day for two districts.

Heating values are gross kJ per standard cubic meter (15 °C, 101.325 kPa), flows are standard cubic
meters an hour, and pressures are absolute.

## The words it uses
- **Send-out** is the gas that the plant sends to customers. A **peak** is a run of hours in which
  that's above the pipeline's limit, so that propane-air makes up the rest.
- A **spell** is a run of hours in which a district's gas is **lean** (below its lower limit) or
  **rich** (above its upper one). Its start is a **crossing**. Its **delay** is the time that the gas
  spends in the pipe.
- An **action** answers crossings of one limit. It has to fire its **lead** before the gas leaves the
  plant, and it ties up its equipment for its **duration**. Your **command** carries it out.
- A **step** is one planned firing of an action. It may fire up to its **grace** late, which is a
  minute unless you give `plan` another. It **takes effect** once its grace and its lead are over.
- A **plant action** has no district. It fires once for each **episode**, which is a run of crossings
  whose gas leaves the plant together. `step.crossings()` lists them.
- A **wind-down** shuts the plant down after each lean spell, as soon as there's room. Its actions
  fire in the order that you add them, so add the valve's before the vaporizer's. If there's no time
  for one, as when the forecast ends in a lean spell, `plan.ends_with_plant_on` is true.
- A **miss** is a crossing that can't be answered. `plan` fails with the earliest, and
  `plan_what_fits` plans the rest and lists the misses. Leaving the plant on isn't a miss.
- A **sequence** is the steps of one crossing, episode or wind-down. Each step needs a **head start**
  on the next, which is the difference in their leads, or in a wind-down its whole duration. If a
  step can't fire in time or its command fails, a run gives up the rest of that sequence.
- To **strike** a step is to keep it from firing. Call `plan.strike(position)` before or between runs.

NOTES.md has the exact rules, and `stet doc peakshave.stet` lists every call.

## Limits
- **Leads should carry a margin.** The delay is for an ideal gas at 15 °C, and cold or high-pressure
  gas travels more slowly.
- **Check your figures.** A planner refuses a bore of 0 or a pressure below 101 kPa, but can't catch a
  higher gauge pressure. The heating value factors haven't been checked against a published table.
- **Nothing starts the plant for a peak.** A peak only keeps it from being wound down.
- **One action of a district's own replaces all of the plant's for that limit.** If you give a
  district its own "open", give it its own "start" too.
- **A clash over equipment moves steps earlier.** Only `now` and earlier gas beyond the other limit
  bound how early, and a crossing that can't fit within those is a miss. If a clash loses an episode's
  first crossing, the rest are tried in its turn, so they can be missed while the equipment is free.
- **Keep the grace short.** A run fires a step as early as it can, so the step may really take effect
  up to its grace sooner than planned.
- **Give each command a time limit.** One that hangs holds up the whole run. Stopping a run can cancel
  a command, and if that makes it fail, the rest of its sequence is lost.
- **A plan lives in memory and knows nothing of other plans.** Run one at a time, and when you plan
  again, pass a `now` that's after any action still under way. A crossing whose first step has fired
  is then usually a miss, and its other steps are left to you.
- **Planning again can leave the valve open,** and `ends_with_plant_on` won't tell you. A new plan has
  no wind-down for a spell that's been called off, nor for a past one whose wind-down was due before
  `now`. It works that time out from the forecast, so leave the past hours in, and without the old
  plan's steps. If one of those had put "close" off from 06:00 to 06:05, a plan made at 06:02 has none.
- **A strike can't be taken back, and a new plan knows nothing of it.** It's of one firing, for every
  crossing that the step answers.
- **The steps after a struck one in its sequence can't fire.** Strike them too, or a run fails with
  `:follows_struck`. So to keep the vaporizer warm, strike only "stop", and leave the next "start".

## What's proved
**Gas and pipe**
- A gas analysis is accepted just when no fraction is negative and they add up to within 1% of 1, give
  or take a billionth. A blend's heating value is its gases' mean by volume, so it lies between theirs.
- A delay is the first whole second in which the plant sends out enough gas to flush the route. It's
  never negative, and never shrinks when a segment is lengthened at the same flows.
- A planner is refused just for a repeated district name, a low pressure or a bore of 0. A route that
  it accepts has a delay of 0 only if it has no length.

**Plans**
- Every spell from the current hour on is a miss, or has a step for each of its actions. Every
  crossing that's answered or missed is such a spell's, with its true time and delay.
- No step is before `now`. Each has the grace that you asked for, and even at the end of that is its
  lead and the delay ahead of every crossing that it answers.
- No two steps' planned times overlap on one piece of equipment, given the durations that you state.
- A wind-down has all of its actions in order, each planned for when the one before is over.
- `plan` gives the same steps as `plan_what_fits`, or fails with the earliest miss. Both refuse a
  forecast just when it has no hours left. A new plan has nothing struck.

**Plans whose forecast ends before the last `Moment`,** at about the year 20,000
- A missed crossing has no steps, and any other has each action once, longest lead first.
- Once a crossing has used a piece of equipment, no step for the other limit is planned on it until
  that crossing's steps are over.
- No step is planned to take effect while earlier gas beyond the other limit is still to leave the
  plant. That's gas for a district that it answers or, from the current hour on, for one whose actions
  share equipment with its crossing's. Gas with an unknown delay counts as leaving when the forecast
  starts.
- A crossing isn't missed as too late if its actions can each fire as late as their leads allow, in
  their turn on the equipment, and no other district's gas is in the way like that. For plant actions,
  this is proved only for the first use of their equipment in a plan.
- For a lean spell from the current hour on, no wind-down is planned between its first step and the
  time that its steps are over and its gas has left. A missed spell counts from when its gas begins to
  leave. Nor is one planned in a peak, or closer before it than any lead for the lower limit. A lean
  spell or a peak that includes the last hour never ends.

**Runs**
- No step fires twice, or before the earlier steps of its sequence have been carried out.
- A struck step never fires and is never reported. A strike is refused just when there's no such step
  or it's done, and otherwise changes nothing but that step's mark.
- Any other step is given up only if the run reports it, or an earlier one in its sequence went wrong.
  It's called late only after its grace, and said to follow a struck step only if it does.
- No command is called without a check that the step is within its grace, its equipment is free and
  the step before it has had its head start.

## What's only tested
- The heating values, a blend's composition and the gas that a pipe holds agree with hand calculations.
- Slow models check that a step is early only when another forces that, the order in which equipment
  takes crossings, which crossings share an episode, and the misses that the proof leaves out.
- They also check that each lean spell, past ones included, gets the earliest wind-down that's allowed,
  that this moves no step and causes no miss, and that `ends_with_plant_on` is right.
- The proofs about runs rest on how steps are grouped into sequences, on the record of when commands
  returned and equipment is free, and on the line that calls your command, which are only tested. So
  it isn't proved that actions never overlap in real time, or that a head start is never cut short.
- A run fires each step in order as soon as it can, stops when it's canceled, doesn't wait for a struck
  step, and goes ahead with a wind-down whatever went wrong before. It notices a change of the clock in
  time if the grace is a second or more.
- A caller can't copy or rewind a plan, or take a strike back.
- A winter for 500 districts, about a million steps, is planned in full.

Nothing checks what your command does, or sees a jump of the clock just after a run's checks. Only the
plan's times and order keep the two limits' steps apart, and keep wind-downs clear of lean gas and
peaks. A run doesn't check those again.
