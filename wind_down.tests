import runs
import ./samples {
  Machine, at, lean_and_rich, near_and_far, opens_and_ramps, planner_with, plant_action,
  plant_actions, reasons, times, whole_plant, wind_down_actions, with_peaks, with_plant_actions,
}
import ./scenes { Scene, SlowSpell }

fn both(far_m: u32 = 5_094) -> Planner { whole_plant(near_and_far(far_m)) }

fn only_near(stop_takes: Span = 10m) -> Planner {
  planner_with(near_and_far()[..1], plant_actions() + wind_down_actions(stop_takes: stop_takes))
}

fn with_lead(actions: [Action], name: Str, lead: Span) -> List<Action> {
  actions.map(action => if action.name == name { Action { ..action, lead } } else { action })
}

fn wind_down_times(plan: Plan) -> List<Duration> {
  plan.steps.filter(step => step.winds_down()).map(step => step.fires_at - at(0h))
}

test "the plant is wound down once the last district's lean gas has left" {
  runs.keeping(() => {
    var planner = both()
    forecast = lean_and_rich([5, 6], [], 12)
    plan = planner.plan(forecast, at(0h))
    expect times(plan)
      == [("start", 3h + 44m), ("open", 4h + 14m), ("close", 7h), ("stop", 7h + 6m)]
    expect plan.steps.map(step => step.crossings().size) == [2, 2, 0, 0]
    expect not plan.ends_with_plant_on

    planner.add(
      Action { ..plant_action("boost", :lower, "bypass", 10m, 5m), district: "near" },
      _ => {},
    )
    expect times(planner.plan(forecast, at(0h)))
      == times(plan)[..2] + [("boost", 4h + 49m)] + times(plan)[2..]
  })
}

test "episodes that are live together share one wind-down" {
  runs.keeping(() => {
    expect wind_down_times(both(each(10_188, 10_190)).plan(lean_and_rich([5], [], 12), at(0h)))
      == [6h, 6h + 6m]

    planner = whole_plant(near_and_far(), ramp_on: each("valve", "bypass"))
    (plan, _) = planner.plan_what_fits(lean_and_rich([5, 6], [3, 4], 12), at(0h))
    expect wind_down_times(plan) == [7h, 7h + 6m]
  })
}

test "a missed spell is wound down too" {
  runs.keeping(() => {
    forecast = lean_and_rich([5, 6], [], 12)
    expect times(both().plan_what_fits(forecast, at(4h)).0)
      == [("start", 4h + 14m), ("open", 4h + 44m), ("close", 7h), ("stop", 7h + 6m)]
    expect times(both().plan_what_fits(forecast, at(6h)).0) == [("close", 7h), ("stop", 7h + 6m)]
  })
}

test "a spell whose gas has gone is wound down now, unless its hours are past" {
  runs.keeping(() => {
    planner = whole_plant(near_and_far()[1..])
    forecast = lean_and_rich([5, 6], [], 12)
    expect wind_down_times(planner.plan_what_fits(forecast, at(6h + 45m)).0) == [6h + 45m, 6h + 51m]
    expect planner.plan(forecast, at(7h)).steps == []
  })
}

test "a wind-down between two spells may touch the second, but not overlap it" {
  runs.keeping(() => {
    forecast = lean_and_rich([5, 7], [], 12)
    expect times(only_near().plan(forecast, at(0h))) == [
      ("start", 4h + 14m),
      ("open", 4h + 44m),
      ("start", 6h + 14m),
      ("open", 6h + 44m),
      ("close", 8h),
      ("stop", 8h + 6m),
    ]

    expect wind_down_times(only_near(7m).plan(forecast, at(0h))) == [6h, 6h + 6m, 8h, 8h + 6m]
    expect wind_down_times(only_near(7m + 1s).plan(forecast, at(0h))) == [8h, 8h + 6m]
  })
}

test "a stop that ties with the next start comes before it" {
  runs.keeping(() => {
    actions = plant_actions() + wind_down_actions(close_takes: 15m, stop_takes: 0s)
    planner = planner_with(near_and_far()[..1], actions)
    expect times(planner.plan(lean_and_rich([5, 7], [], 12), at(0h), grace: 0s)) == [
      ("start", 4h + 15m),
      ("open", 4h + 45m),
      ("close", 6h),
      ("stop", 6h + 15m),
      ("start", 6h + 15m),
      ("open", 6h + 45m),
      ("close", 8h),
      ("stop", 8h + 15m),
    ]
  })
}

test "a spell that includes the last hour isn't wound down" {
  runs.keeping(() => {
    plan = only_near().plan(lean_and_rich([5, 11], [], 12), at(0h))
    expect plan.ends_with_plant_on
      and times(plan) == [
        ("start", 4h + 14m),
        ("open", 4h + 44m),
        ("close", 6h),
        ("stop", 6h + 6m),
        ("start", 10h + 14m),
        ("open", 10h + 44m),
      ]
  })
}

test "with no peak, a plan ends with the plant on just when the last hour is lean" {
  runs.keeping(() => {
    planner = opens_and_ramps(1)
    expect planner.plan(lean_and_rich([5, 23], []), at(0h)).ends_with_plant_on
    expect not planner.plan(lean_and_rich([5, 22], []), at(0h)).ends_with_plant_on
    expect not planner.plan(lean_and_rich([5], [23]), at(0h)).ends_with_plant_on

    (missed, misses) = planner.plan_what_fits(lean_and_rich([23], []), at(23h))
    expect missed.ends_with_plant_on and misses.size == 1
  })
}

test "a wind-down waits for a ramp-down only if they share equipment" {
  (equipment, closes_at) = each(("valve", 6h + 5m), ("bypass", 6h))
  runs.keeping(() => {
    var planner = only_near()
    planner.add(
      Action { ..plant_action("ramp", :upper, equipment, 15m, 20m), district: "near" },
      _ => {},
    )
    expect times(planner.plan(lean_and_rich([5], [6], 12), at(0h))) == [
      ("start", 4h + 14m),
      ("open", 4h + 44m),
      ("ramp", 5h + 44m),
      ("close", closes_at),
      ("stop", closes_at + 6m),
    ]
  })
}

test "a wind-down with a step past the end of the calendar is left out whole" {
  runs.keeping(() => {
    longest = Duration.from_seconds(Int.max_value())
    var planner = only_near(stop_takes: longest)
    forecast = lean_and_rich([2, 8], [], 12)
    expect wind_down_times(planner.plan(forecast, at(0h))) == [9h, 9h + 6m]

    for i in 0..20 {
      planner.add(Action.wind_down("vent {i}", "bypass", longest), _ => {})
    }

    plan = planner.plan(forecast, at(0h))
    expect wind_down_times(plan) == [] and plan.ends_with_plant_on
  })
}

test "a wind-down waits until send-out is back within the pipeline's limit" {
  (send_out, closes_at) = each((30_000, 7h), (24_001, 7h), (24_000, 6h))
  runs.keeping(() => {
    forecast = with_peaks(lean_and_rich([5], [], 12), [6], u32(send_out))
    expect times(only_near().plan(forecast, at(0h)))
      == [("start", 4h + 14m), ("open", 4h + 44m), ("close", closes_at), ("stop", closes_at + 6m)]
  })
}

test "a peak alone gets no steps, and doesn't leave the plant on" {
  runs.keeping(() => {
    plan = only_near().plan(with_peaks(lean_and_rich([], [], 12), [each(6, 11)]), at(0h))
    expect plan.steps == [] and not plan.ends_with_plant_on
  })
}

test "a peak counts from the longest lead before it, which a wind-down may touch" {
  (stop_takes, closes_at) = each((10m, 8h), (8m, 6h), (8m + 1s, 8h))
  runs.keeping(() => {
    forecast = with_peaks(lean_and_rich([5], [], 12), [7])
    expect wind_down_times(only_near(stop_takes).plan(forecast, at(0h)))
      == [closes_at, closes_at + 6m]
  })
}

test "a peak counts from the longest lead of any district, even one that never crosses" {
  (lead, closes_at) = each((45m, 6h), (46m, 8h))
  runs.keeping(() => {
    near = near_and_far()[0]
    spare = District { ..near, name: "spare", limits: Limits { ..near.limits, lower: 30_000 } }
    boost = Action { ..plant_action("boost", :lower, "bypass", lead, 5m), district: "spare" }

    // A lead for the upper limit doesn't count.
    actions = with_lead(plant_actions(), "ramp", 2h) + [boost] + wind_down_actions(stop_takes: 8m)
    forecast = with_peaks(lean_and_rich([5], [], 12), [7])
    expect times(planner_with([near, spare], actions).plan(forecast, at(0h)))
      == [("start", 4h + 14m), ("open", 4h + 44m), ("close", closes_at), ("stop", closes_at + 6m)]
  })
}

test "a peak that includes the last hour leaves the plant on, unless a wind-down fits before it" {
  runs.keeping(() => {
    forecast = lean_and_rich([5], [], 12)
    plan = only_near().plan(with_peaks(forecast, [6, 7, 8, 9, 10, 11]), at(0h))
    expect times(plan) == [("start", 4h + 14m), ("open", 4h + 44m)] and plan.ends_with_plant_on

    late_peak = only_near().plan(with_peaks(forecast, [11]), at(0h))
    expect wind_down_times(late_peak) == [6h, 6h + 6m] and not late_peak.ends_with_plant_on
  })
}

test "with no wind-down actions, the plant is left on only if there isn't an instant for one" {
  (lead, is_left_on) = each((1h, false), (1h + 1us, true))
  runs.keeping(() => {
    var planner = with_plant_actions(near_and_far()[..1])
    planner.add(plant_action("warm", :lower, "bypass", lead, 5m), _ => {})
    forecast = with_peaks(lean_and_rich([5], [], 9), [7, 8])
    expect planner.plan(forecast, at(0h)).ends_with_plant_on == is_left_on
  })
}

test "a lean spell whose step never ends leaves the plant on" {
  runs.keeping(() => {
    var planner = each(with_plant_actions(near_and_far()[..1]), only_near())
    longest = Duration.from_seconds(Int.max_value())
    planner.add(plant_action("warm", :lower, "bypass", 1h, longest), _ => {})
    plan = planner.plan(lean_and_rich([5], [], 12), at(0h))
    expect wind_down_times(plan) == [] and plan.ends_with_plant_on
  })
}

test "planning again keeps a past spell's wind-down, until the instant that it's due" {
  runs.keeping(() => {
    forecast = lean_and_rich([5, 6], [], 12)
    expect times(only_near().plan(forecast, at(7h))) == [("close", 7h), ("stop", 7h + 6m)]

    after = only_near().plan(forecast, at(7h + each(1us, 1m)))
    expect after.steps == [] and not after.ends_with_plant_on
  })
}

test "a past spell's wind-down makes no difference to the next spell's steps" {
  runs.keeping(() => {
    forecast = lean_and_rich([2, 5], [], 12)
    steps: List<(Text, Duration)> = [
      ("close", 3h),
      ("stop", 3h + 6m),
      ("start", 4h + 14m),
      ("open", 4h + 44m),
      ("close", 6h),
      ("stop", 6h + 6m),
    ]

    expect times(only_near().plan(forecast, at(3h))) == steps
    expect times(only_near().plan(forecast, at(3h + 1m))) == steps[2..]
  })
}

test "a missed spell is live from its longest lead before its gas begins to leave" {
  runs.keeping(() => {
    actions = with_lead(plant_actions(), "start", 60m) + wind_down_actions()
    planner = planner_with(near_and_far()[..1], actions)
    (plan, misses) = planner.plan_what_fits(lean_and_rich([2, 4], [], 12), at(3h))
    expect reasons(misses) == [("near", :too_late)] and misses[0].crossing.at == at(4h)
    expect times(plan) == [("close", 5h), ("stop", 5h + 6m)]
  })
}

test "a spell that isn't past is wound down now, even if a past one's gas left after its own" {
  runs.keeping(() => {
    var districts = near_and_far(20_376)
    districts[0].limits.lower = 33_000
    var forecast = lean_and_rich([5], [], 12)
    forecast.hours[3].supply = Gas(Composition { methane: 0.8, nitrogen: 0.2 })
    (plan, misses) = whole_plant(districts).plan_what_fits(forecast, at(5h + 30m))
    expect reasons(misses) == [("far", :too_late)] and misses[0].crossing.at == at(5h)
    expect times(plan) == [("close", 5h + 30m), ("stop", 5h + 36m)]
  })
}

test "a past spell's wind-down waits for a peak, even one that's past too" {
  runs.keeping(() => {
    forecast = with_peaks(lean_and_rich([5], [], 12), [6, 7])
    expect times(only_near().plan(forecast, at(each(7h + 30m, 8h))))
      == [("close", 8h), ("stop", 8h + 6m)]
    expect only_near().plan(forecast, at(8h + 1m)).steps == []
  })
}

test "a past spell's wind-down is timed without an earlier plan's steps" {
  runs.keeping(() => {
    var planner = only_near()
    planner.add(
      Action { ..plant_action("ramp", :upper, "valve", 15m, 20m), district: "near" },
      _ => {},
    )
    forecast = lean_and_rich([5], [6], 12)
    expect wind_down_times(planner.plan(forecast, at(0h))) == [6h + 5m, 6h + 11m]

    (plan, misses) = planner.plan_what_fits(forecast, at(6h + 2m))
    expect plan.steps == [] and not plan.ends_with_plant_on and misses.size == 1
  })
}

test "a spell that isn't past leaves the plant on once it's too late to fit before a last peak" {
  runs.keeping(() => {
    planner = planner_with(near_and_far(10_188)[1..], wind_down_actions())
    forecast = with_peaks(lean_and_rich([8], [], 10), [9])
    (in_time, _) = planner.plan_what_fits(forecast, at(8h + 43m))
    expect wind_down_times(in_time) == [8h + 43m, 8h + 49m] and not in_time.ends_with_plant_on

    (too_late, _) = planner.plan_what_fits(forecast, at(8h + 43m + 1us))
    expect too_late.steps == [] and too_late.ends_with_plant_on
  })
}

test "a past spell leaves the plant on if a peak has followed it ever since" {
  runs.keeping(() => {
    planner = each(only_near(), with_plant_actions(near_and_far()[..1]))
    forecast = with_peaks(lean_and_rich([5], [], 12), [6, 7, 8, 9, 10, 11])
    plan = planner.plan(forecast, at(7h + 30m))
    expect plan.steps == [] and plan.ends_with_plant_on
  })
}

// A spell is live, or a crossing has its steps, from one time until the other.
data Period { spell: SlowSpell, from: Moment, until: Moment }

fn period_of(spell: SlowSpell, steps: [Step]) -> Period {
  own = steps.filter(step => step.crossings().has(spell.crossing))
  longest_lead = spell.actions.map(action => action.lead).max() else 0s
  from = own.first()?.fires_at else (spell.begins_leaving - longest_lead)
  var until = own.map(step => step.fires_at + step.grace + step.action.duration).max() else from
  if spell.crossing.limit is :lower {
    until = if spell.reaches_the_end { at(forever) } else { max(until, spell.has_left) }
  }

  Period { spell, from, until }
}

// The periods that a wind-down with these actions has to keep out of.
fn periods_in(scene: Scene, steps: [Step], actions: [Action]) -> List<Period> {
  (scene.past_spells() + scene.spells()).map(spell => period_of(spell, steps)).filter(period => {
    period.spell.crossing.limit is :lower or steps.any(step => {
      step.crossings().has(period.spell.crossing)
        and actions.any(action => action.equipment == step.action.equipment)
    })
  })
}

// The earliest time for each lean spell's wind-down, if there's any. It tries every time at which
// anything ends. Only a past spell's can be before now.
fn slow_starts(scene: Scene, periods: [Period], length: Duration) -> List<Moment?> {
  taken = periods.map(period => (period.from, period.until)) + scene.peaks()
  free = (taken.map(((_, until)) => until) + [scene.now()]).filter(
    time => time < at(forever)
      and taken.all(((from, until)) => until <= time or time + length <= from)
  )
  lean = periods.filter(period => period.spell.crossing.limit is :lower)
  lean.map(period => {
    free
      .filter(time => time >= period.until and (period.spell.is_past or time >= scene.now()))
      .min()
  })
}

type Tens = Int where 0 <= it <= 3

test "wind-downs agree with a slow model, and change nothing else" (
  scene: Scene,
  first: (Machine, Tens),
  rest: [(Machine, Tens)?; 2],
) {
  (forecast, now, grace) = (scene.forecast(), scene.now(), scene.grace())
  var actions = List<Action>()
  for (machine, tens) in [first].list() + rest.filter_map(job => job) {
    actions.push(Action.wind_down("{actions.size}", machine.name, 10m * tens))
  }

  runs.keeping(() => {
    var planner = scene.planner()
    (without, misses_without) = planner.plan_what_fits(forecast, now, grace)
    for action in actions {
      planner.add(action, _ => {})
    }

    (plan, misses) = planner.plan_what_fits(forecast, now, grace)
    expect plan.steps.filter(step => not step.winds_down()) == without.steps
    expect misses == misses_without and plan.steps.map(step => step.fires_at).is_sorted()
    expect without.ends_with_plant_on
      == slow_starts(scene, periods_in(scene, without.steps, []), 0s).has(none)

    periods = periods_in(scene, without.steps, actions)
    length = 1us * actions.sum(action => (grace + action.duration).micros())
    starts = slow_starts(scene, periods, length)
    expect plan.ends_with_plant_on == starts.has(none)

    var expected = List<(Action, Moment, Span)>()
    for start in Set.of(starts.filter_map(start => start)).keys().sorted() {
      if start < now { continue }

      var time = start
      for action in actions {
        expected.push((action, time, grace))
        time += grace + action.duration
      }
    }

    closing = plan.steps.filter(step => step.winds_down())
    expect closing.map(step => (step.action, step.fires_at, step.grace)) == expected

    for _, wind_down in closing.group_by(step => step.crossing) {
      expect wind_down.map(step => step.action) == actions
      expect_in_its_place(wind_down, plan.steps, periods)
    }
  })
}

type HalfHour = Int where 0 <= it < 20

// There are no other actions here, since a new plan knows nothing of the last one's steps.
test "planning again never loses a wind-down that's still to come, or a plant that's left on" (
  scene: Scene,
  half_hours_later: HalfHour,
  stop_takes: Tens,
) {
  (forecast, later, grace) = (scene.forecast(), at(30m * half_hours_later), scene.grace())
  runs.keeping(() => {
    planner = planner_with(scene.districts(), wind_down_actions(stop_takes: 10m * stop_takes))
    (first, _) = planner.plan_what_fits(forecast, at(0h), grace)
    (second, _) = planner.plan_what_fits(forecast, later, grace)

    // A spell that isn't past is wound down again if its time has gone, and there may be no room.
    if first.ends_with_plant_on or first.steps.all(step => step.fires_at >= later) {
      expect second.ends_with_plant_on == first.ends_with_plant_on
    }

    for pair in times(first).chunks(2) {
      if at(pair[0].1) >= later { expect pair.all(step => times(second).has(step)) }
    }
  })
}

// Even if their steps tie, a wind-down comes before every period that isn't over when it begins,
// and after the others. If the plan's order doesn't allow both, the first matters more.
fn expect_in_its_place(wind_down: [Step], steps: [Step], periods: [Period]) {
  var rest = steps[..]
  while rest.first() is some(step) {
    own = periods.filter(period => step.crossings().has(period.spell.crossing))
    if own.any(period => period.until > wind_down[0].fires_at) { break }
    if not own.is_empty() { expect rest.has(wind_down[0]) }
    rest = rest[1..]
  }

  expect not wind_down.any(step => rest.has(step))
}
