import runs
import ./samples { at, lean_and_rich, plant_action, sample_district, sample_plant }

// Gas takes 30 minutes for each 5,094 m.
fn near_and_far(far_m: u32 = 5_094) -> List<District> {
  [District { ..sample_district("near", 0), route: [] }, sample_district("far", far_m)]
}

fn with_plant_actions(districts: [District]) -> Planner {
  var planner = Planner(sample_plant(), districts)
  planner.add(plant_action("start", :lower, "vaporizer", 45m, 10m), _ => {})
  planner.add(plant_action("open", :lower, "valve", 15m, 5m), _ => {})
  planner.add(plant_action("ramp", :upper, "valve", 15m, 5m), _ => {})
  planner
}

// Each step's name and time, and the districts that it answers.
fn answers(plan: Plan) -> List<(Text, Duration, Text)> {
  plan.steps.map(step => {
    districts = step.crossings().map(crossing => crossing.district).join(" ")
    (step.action.name, step.fires_at - at(0h), districts)
  })
}

fn reasons(misses: [Miss]) -> List<(Text, Reason)> {
  misses.map(miss => (miss.crossing.district, miss.reason))
}

test "plant actions fire once for districts whose gas leaves together" {
  runs.keeping(() => {
    plan = with_plant_actions(near_and_far()).plan(lean_and_rich([5, 6], [], 12), at(0h))
    expect answers(plan) == [("start", 3h + 44m, "far near"), ("open", 4h + 14m, "far near")]
    expect "{Trouble.late(plan.steps[0])}" == "it's too late to start for far, near"
  })
}

test "a district with its own actions stays out of an episode" {
  runs.keeping(() => {
    var planner = with_plant_actions(near_and_far())
    planner.add(
      Action { ..plant_action("boost", :lower, "bypass", 10m, 5m), district: "near" },
      _ => {},
    )
    expect answers(planner.plan(lean_and_rich([5, 6], [], 12), at(0h)))
      == [("start", 3h + 44m, "far"), ("open", 4h + 14m, "far"), ("boost", 4h + 49m, "near")]
  })
}

test "a crossing can join until the instant that an episode's last gas leaves" {
  runs.keeping(() => {
    forecast = lean_and_rich([5], [], 12)
    expect answers(with_plant_actions(near_and_far(10_188)).plan(forecast, at(0h)))
      == [("start", 3h + 14m, "far near"), ("open", 3h + 44m, "far near")]
    expect answers(with_plant_actions(near_and_far(10_190)).plan(forecast, at(0h))) == [
      ("start", 3h + 13m + 59s, "far"),
      ("open", 3h + 43m + 59s, "far"),
      ("start", 4h + 14m, "near"),
      ("open", 4h + 44m, "near"),
    ]
  })
}

test "an episode that can't fit loses its first crossing, and the rest are tried again" {
  runs.keeping(() => {
    (planner, forecast) = (with_plant_actions(near_and_far()), lean_and_rich([5, 6], [], 12))
    (plan, misses) = planner.plan_what_fits(forecast, at(4h))
    expect answers(plan) == [("start", 4h + 14m, "near"), ("open", 4h + 44m, "near")]
    expect reasons(misses) == [("far", :too_late)]

    (later_plan, later_misses) = planner.plan_what_fits(forecast, at(6h))
    expect later_plan.steps == []
    expect reasons(later_misses) == [("far", :too_late), ("near", :too_late)]
  })
}

test "a crossing doesn't join while its district's opposite gas is still leaving" {
  runs.keeping(() => {
    forecast = lean_and_rich([5, 6], [3, 4], 12)
    expect answers(with_plant_actions(near_and_far()).plan(forecast, at(0h))) == [
      ("ramp", 2h + 14m, "far near"),
      ("start", 3h + 44m, "far"),
      ("open", 4h + 14m, "far"),
      ("start", 4h + 14m, "near"),
      ("open", 4h + 44m, "near"),
    ]
  })
}

test "a crossing with an unknown delay is a miss, and begins no episode" {
  runs.keeping(() => {
    planner = with_plant_actions(near_and_far(15_000))
    (plan, misses) = planner.plan_what_fits(lean_and_rich([1, 2], [], 12), at(0h))
    expect answers(plan) == [("start", 14m, "near"), ("open", 44m, "near")]
    expect reasons(misses) == [("far", :forecast_starts_too_late)]
  })
}
