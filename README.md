# peakshave
Plans propane-air peak shaving. Give it hourly forecasts of send-out and supply composition, and the
pipe that leads to each district. It finds when the blend will cross a district's heating value
limits, and fires your stored actions ahead of that, allowing for the time that gas spends in the
pipe. It can start the plant once for all the districts, and wind it down afterward.

Add it with `stet add PATH/TO/peakshave gas/peakshave`. `Plan.run` reads the clock and waits, so put
`may use Clock, Timer, tasks, clock.sleep_until`, indented, below the package's entry in package.stet.

```stet
import runs
import gas/peakshave { Action, Composition, District, Forecast, Gas, Hour, Limits, Planner, Plant, Segment }

fn main() {
  usual = Hour { send_out: 20_000, supply: Gas(Composition { methane: 1.0 }) }
  lean = Hour { ..usual, supply: Gas(Composition { methane: 0.9, nitrogen: 0.1 }) }
  now = Clock.now()
  forecast = Forecast { start: now, hours: [usual, usual, usual, lean] }

  propane_air = Gas(Composition { propane: 0.55, air: 0.45 })
  plant = Plant { pipeline_limit: 24_000, propane_air, equipment: ["valve 1"] }
  north = District {
    name: "north",
    route: [Segment { length_m: 10_000, bore_mm: 500, pressure_kpa: 1_013 }],
    limits: Limits { lower: 36_000, upper: 42_000 },
  }

  open = Action {
    name: "open",
    district: "north",  // With `none`, it would be a plant action.
    limit: :lower,
    equipment: "valve 1",
    lead: 15m,
    duration: 5m,
  }

  // A planner stores functions, so it and its plans live inside `runs.keeping`.
  runs.keeping(() => {
    var planner = Planner(plant, [north])
    planner.add(open, step => Console.print("opening {step.action.equipment}"))

    var plan = planner.plan(forecast, now)
    Log.line("first step in {plan.steps[0].fires_at - now}")  // 6306s

    // Trouble with one crossing doesn't stop the others.
    while plan.done < plan.steps.size {
      plan.run() catch trouble {
        Log.line("{trouble}")
        if trouble is :interrupted { break }
      }
    }
  })
}
```

That step is due at the crossing (3 h), less the travel delay (3,534 s), the lead (15 min) and a
minute's grace for waking late. demo/main.stet plans a whole day for two districts, with plant
actions and a wind-down.

| Call | What it does |
|-|-|
| `Gas(composition)`, `Gas.blend(portions)` | Check an analysis, or mix gases, and give the heating value. |
| `plant.blend(hour)` | Gives an hour's blend. Propane-air makes up send-out above the pipeline's limit. |
| `planner.add(action, command)` | Stores an action. Its command should send the order and return, or fail with a `Fault`. |
| `Action.wind_down(name, equipment, duration)` | Makes a wind-down action, for `planner.add`. |
| `planner.plan(forecast, now, grace = 1m)` | Times the actions for every crossing, and the wind-downs, or fails with the first `Miss`. |
| `planner.plan_what_fits(…)` | Returns a plan for the crossings that can be answered, and a list of the rest. |
| `step.crossings()`, `step.winds_down()` | List every crossing that a step answers, and say whether it's a wind-down's, which answers none. |
| `plan.ends_with_plant_on` | Says that some lean spell is left with no time for a wind-down, as when it, or a peak right after it, includes the forecast's last hour. That's no miss. |
| `plan.run()` | Fires each step at its time. If one is late, finds its equipment busy, can't leave the step before it a whole head start, follows a struck step, or fails, it gives up that crossing and fails. Call it again to go on. |
| `plan.strike(position)` | Keeps `plan.steps[position]` from firing, or fails with `:no_such_step` or `:already_done`. |
| `plan.is_struck(position)` | Says whether that step is struck, before or after a run. |

Heating values are gross kJ per standard cubic meter (15 °C, 101.325 kPa), flows are standard cubic
meters an hour, and pressures are absolute. `Planner(…)` refuses a segment with a bore of 0, or below
101 kPa, which is likely a gauge figure, but a higher gauge figure can't be caught. The delay is for
an ideal gas at 15 °C, and cold or high-pressure gas travels more slowly than planned, so leads
should carry a margin for it. The heating value factors haven't been checked against a published
table.

A plan lives in memory and knows nothing of other plans. So run one at a time, and when you plan
again, pass a `now` that's after any action still under way. A crossing whose first step has fired
is then usually a `Miss`, and its other steps are left to you.

A clash over equipment moves steps earlier. A step takes effect at its planned time plus its grace
and its lead, and that's never before the last gas of its district's previous spell beyond the other
limit leaves the plant. It also waits for such a spell of another district, if their actions share
equipment and that gas begins to leave first. A crossing that can't wait is a `Miss`. Nothing else
but `now` limits how early a clash moves a step.

- **A step may really take effect up to its grace early.** A run fires it at the start of its grace
  if it can, and the rule above counts from the end. So keep the grace short.
- **A command that hangs holds up the whole run, and stopping a run can cancel one.** Give each
  command a time limit of its own. One that fails when it's canceled loses the rest of its crossing.

## Plant actions and wind-downs
An action with `district: none` is a plant action. Those answer their limit for every district that
has no actions of its own for it. They fire once for each episode, which is a run of crossings whose
gas leaves the plant together, and are timed for the first. That one is `step.crossing`.

Wind-down actions fire in the order that you add them, so add the valve's before the vaporizer's.
They follow each lean spell, answered or missed, as soon as its gas has left the plant and there's
room for them all. They wait out a peak, which is a run of hours whose send-out is above the
pipeline's limit, and leave the longest lead for the lower limit free before it. Their
`step.crossing` is that of a lean spell that they follow, and their action's `district` and `limit`
are `none`. NOTES.md has the exact rules for both kinds.

- **Nothing starts the plant for a peak.** A peak only keeps a running plant from being wound down.
- **A new plan has no wind-down for a spell that's been called off, nor for a past one whose
  wind-down was due to begin before `now`.** Those are left to you, and `ends_with_plant_on` doesn't
  tell of them. The new plan works out when it was due from the forecast, so leave the past hours
  in. It knows nothing of the old plan's steps, and **this can leave the valve open.** If a ramp-down
  had put "close" off from 06:00 to 06:05, a plan that's made at 06:02 has no "close".
- **One action of a district's own replaces all of the plant's for that limit.** If you give a
  district its own "open", give it its own "start" too.

## Striking a step
Strike a step before a plan is run, or between runs. A run never calls its command, doesn't wait for
it or report it, and counts it as done. That's one firing, for every crossing that it answers. The
step stays in `plan.steps`, and no time or position changes, nor does `ends_with_plant_on`.

- **There's no way to take a strike back, and a new plan knows nothing of it.** If you plan again,
  the step may be in the new plan, and fires unless you strike it there too.
- **The later steps of the same crossing or wind-down can't fire either.** A valve doesn't open if
  its vaporizer's start is struck, and a vaporizer isn't stopped if its valve's close is. Strike
  those steps too, in any order. Otherwise a run gives them up, and fails with `:follows_struck` as
  soon as it comes to the first of them.
- **To keep the vaporizer warm, strike only "stop".** Leave the next "start" alone, since "open" never
  follows a struck "start".

## What's proved
**Gas and pipe**
- An analysis is accepted just when no fraction is negative and they add up to between 0.99 and 1.01,
  give or take a billionth for rounding.
- A blend's heating value is the mean of its gases' by volume, so it lies between the lowest and
  the highest of them.
- A travel delay is the first whole second in which the plant sends out enough gas to flush every
  segment of the route. It's never negative, and never shrinks when a segment is lengthened at the
  same flows.
- A planner is refused just when two districts share a name, or a segment is below 101 kPa or has a
  bore of 0. A route that it accepts has a delay of 0 only if it has no length.

**A plan,** from `plan` or `plan_what_fits`, for the districts and actions that you gave the planner
- Every spell of bad gas from the current hour on has a step for each of its actions, or is a
  `Miss`. Those are its district's own actions for that limit, or else the plant's.
- Every crossing that's answered or missed is such a spell, with the time that it begins in your
  forecast and the delay along that district's route. A spell that's already under way is dated from
  the start of the current hour. A step that answers it has one of its actions.
- Every step has the grace that you asked for, and isn't before `now`. It's at least its lead time
  and the delay ahead of every crossing that it answers, even at the end of its grace.
- No two steps' planned times overlap on one piece of equipment, wherever in its grace each one
  fires, given the durations that you state.
- Once a crossing has used a piece of equipment, no step for the opposite limit is planned on it
  until all of that crossing's steps are over, grace and duration included. (*)
- No step takes effect while earlier gas beyond the other limit is still to leave the plant, for any
  district that it answers. Where that gas's delay is unknown, it's taken to leave as the forecast
  starts. (*)
- A step also waits for the last gas of any other district's spell beyond the other limit, from the
  current hour on, whose actions share equipment with its crossing's and whose gas begins to leave
  first. On a tie, the lean gas is first. (*)
- A crossing that's missed has no steps. Any other has each action once, longest lead first. (*)
- A crossing isn't missed as too late if its actions can each fire as late as their leads allow, in
  their turn on the equipment, and no such gas of another district is still to leave as its own sets
  out. For plant actions, that's proved just for the first use of their equipment in a plan. Later
  uses are only tested, and so is trying earlier times after a clash. (*)
- No wind-down is planned to be under way from the first step for a lean spell until its steps are
  over and its last gas has left the plant. A missed spell counts from when its gas begins to leave,
  and one that includes the last hour never ends. (*)
- No wind-down is planned to be under way in an hour whose send-out is above the pipeline's limit,
  or closer before one than the lead of any action for the lower limit. None follows such an hour
  if it's the forecast's last. (*)
- A wind-down has all of its actions in the order that you added them, each planned for when the one
  before is over. That there is a wind-down wherever one is due is only tested.
- `plan` gives the same steps as `plan_what_fits`, or fails with the earliest miss. Both refuse a
  forecast as stale just when it has no hours left.
- A new plan has nothing struck.

Those marked (*) leave out a forecast that runs past the last `Moment`, at about the year 20,000.

**A run,** over any number of calls of `run` on one plan. A wind-down counts as a crossing here
and in the next section.
- No step fires twice, or before each earlier step for its crossing has been carried out.
- A struck step never fires, and `run` never fails with it. A run changes no strike.
- Any other step is given up only if `run` fails with it, or an earlier step for the same crossing
  went wrong. It's only called late once its grace is over, and only said to follow a struck step if
  an earlier one for its crossing is struck.
- A strike is refused just when the plan has no such position or the step is already done, each
  with its own reason, and then changes nothing. Otherwise it marks that one step as struck, and
  changes nothing else.

Two things that these rules rest on are only tested: how a run tells which steps belong to one
crossing, and the one line that calls a step's command. The proofs don't see what your command does.

## What's checked as it runs
Just before it calls a command, a run reads the clock and checks that:
- The step's time has come, and its grace isn't over.
- Its equipment has finished any earlier step of the same plan.
- Its crossing's previous step has had its head start. That's the difference in their leads, or in a
  wind-down that step's whole duration.

It's proved that no step fires without those checks. The last two use the run's record of when each
command returned and when its equipment is free, and that record is only tested. So it's tested, and
not proved, that actions never overlap in real time and that a head start is never cut short.

A jump of the clock just after the checks isn't seen. Only the plan's times and order keep opposite
limits apart, and keep wind-downs clear of lean gas and peaks. A run doesn't check those again.

## What's only tested
- An analysis's heating value, a blend's composition, and the formula for the gas that a segment
  holds. They agree with hand calculations, and with following a parcel of gas.
- A step is earlier than its lead calls for only when another step forces that, and equipment takes
  crossings in the order that their gas sets out. Plans agree with a slow model of those rules.
- Which crossings share an episode, and what happens when it can't fit. Both agree with a slow model.
  A crossing that's too late by itself is in no episode. If a clash loses an episode's first crossing,
  the rest are tried in that one's turn on the equipment. So they can be missed as too late even if
  the equipment is free at their own time.
- Each lean spell, past ones included, gets the earliest wind-down that's allowed, which moves no
  other step and causes no miss, and `ends_with_plant_on` is right. Those agree with a slow model too.
- A wind-down goes ahead whatever went wrong before it.
- A step calls its own command, once, and that command's failure is reported.
- An action's duration and its head start count from when its command returns, in real time, even if
  the clock is set or a command is slow.
- A run takes the steps in order, fires each as soon as it's due and passes those checks, and stops
  when it's canceled. It notices a change of the clock in time, if the grace is a second or more.
- A run doesn't wait for a struck step, which takes up no equipment. Runs with strikes, and with
  none, agree with a slow model.
- A caller can't copy or rewind a plan, or take a strike back.
- A winter of hourly forecasts for 500 districts, about a million steps, is planned in full. So is
  one with plant actions and a wind-down, even if it's all one episode.
