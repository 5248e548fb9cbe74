import runs
import ./samples { at, lean_and_rich, near_and_far, plant_action, sample_plant, with_plant_actions }

fn with_wind_down(take planner: Planner, stop_takes: Span = 10m) -> Planner {
  planner.add(Action.wind_down("close", "valve", 5m), _ => {})
  planner.add(Action.wind_down("stop", "vaporizer", stop_takes), _ => {})
  planner
}

fn both(far_m: u32 = 5_094) -> Planner { with_wind_down(with_plant_actions(near_and_far(far_m))) }

fn only_near(stop_takes: Span = 10m) -> Planner {
  with_wind_down(with_plant_actions(near_and_far()[..1]), stop_takes)
}

fn times(plan: Plan) -> List<(Text, Duration)> {
  plan.steps.map(step => (step.action.name, step.fires_at - at(0h)))
}

fn wind_down_times(plan: Plan) -> List<Duration> {
  plan.steps.filter(step => step.winds_down()).map(step => step.fires_at - at(0h))
}

test "the plant is wound down once the last district's lean gas has left" {
  runs.keeping(() => {
    var planner = both()
    forecast = lean_and_rich([5, 6], [], 12)
    plan = planner.plan(forecast, at(0h))
    expect times(plan)
      == [("start", 3h + 44m), ("open", 4h + 14m), ("close", 7h), ("stop", 7h + 6m)]
    expect plan.steps.map(step => step.crossings().size) == [2, 2, 0, 0]
    expect not plan.ends_with_plant_on

    planner.add(
      Action { ..plant_action("boost", :lower, "bypass", 10m, 5m), district: "near" },
      _ => {},
    )
    expect times(planner.plan(forecast, at(0h)))
      == times(plan)[..2] + [("boost", 4h + 49m)] + times(plan)[2..]
  })
}

test "episodes that are live together share one wind-down" {
  runs.keeping(() => {
    expect wind_down_times(both(each(10_188, 10_190)).plan(lean_and_rich([5], [], 12), at(0h)))
      == [6h, 6h + 6m]
    expect wind_down_times(both().plan(lean_and_rich([5, 6], [3, 4], 12), at(0h))) == [7h, 7h + 6m]
  })
}

test "a missed spell is wound down too" {
  runs.keeping(() => {
    forecast = lean_and_rich([5, 6], [], 12)
    expect times(both().plan_what_fits(forecast, at(4h)).0)
      == [("start", 4h + 14m), ("open", 4h + 44m), ("close", 7h), ("stop", 7h + 6m)]
    expect times(both().plan_what_fits(forecast, at(6h)).0) == [("close", 7h), ("stop", 7h + 6m)]
  })
}

test "a spell whose gas has gone is wound down now, unless its hours are past" {
  runs.keeping(() => {
    planner = with_wind_down(with_plant_actions(near_and_far()[1..]))
    forecast = lean_and_rich([5, 6], [], 12)
    expect wind_down_times(planner.plan_what_fits(forecast, at(6h + 45m)).0) == [6h + 45m, 6h + 51m]
    expect planner.plan(forecast, at(7h)).steps == []
  })
}

test "a wind-down between two spells may touch the second, but not overlap it" {
  runs.keeping(() => {
    forecast = lean_and_rich([5, 7], [], 12)
    expect times(only_near().plan(forecast, at(0h))) == [
      ("start", 4h + 14m),
      ("open", 4h + 44m),
      ("start", 6h + 14m),
      ("open", 6h + 44m),
      ("close", 8h),
      ("stop", 8h + 6m),
    ]

    expect wind_down_times(only_near(7m).plan(forecast, at(0h))) == [6h, 6h + 6m, 8h, 8h + 6m]
    expect wind_down_times(only_near(7m + 1s).plan(forecast, at(0h))) == [8h, 8h + 6m]
  })
}

test "a spell that includes the last hour isn't wound down" {
  runs.keeping(() => {
    plan = only_near().plan(lean_and_rich([5, 11], [], 12), at(0h))
    expect plan.ends_with_plant_on
      and times(plan) == [
        ("start", 4h + 14m),
        ("open", 4h + 44m),
        ("close", 6h),
        ("stop", 6h + 6m),
        ("start", 10h + 14m),
        ("open", 10h + 44m),
      ]
  })
}

test "a wind-down waits for a ramp-down only if they share equipment" {
  (equipment, closes_at) = each(("valve", 6h + 5m), ("bypass", 6h))
  runs.keeping(() => {
    var planner = only_near()
    planner.add(
      Action { ..plant_action("ramp", :upper, equipment, 15m, 20m), district: "near" },
      _ => {},
    )
    expect times(planner.plan(lean_and_rich([5], [6], 12), at(0h))) == [
      ("start", 4h + 14m),
      ("open", 4h + 44m),
      ("ramp", 5h + 44m),
      ("close", closes_at),
      ("stop", closes_at + 6m),
    ]
  })
}

test "a wind-down with a step past the end of the calendar is left out whole" {
  runs.keeping(() => {
    longest = Duration.from_seconds(Int.max_value())
    var planner = only_near(stop_takes: longest)
    forecast = lean_and_rich([2, 8], [], 12)
    expect wind_down_times(planner.plan(forecast, at(0h))) == [9h, 9h + 6m]

    for i in 0..20 {
      planner.add(Action.wind_down("vent {i}", "bypass", longest), _ => {})
    }

    expect wind_down_times(planner.plan(forecast, at(0h))) == []
  })
}
