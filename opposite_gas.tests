// The slow models in peakshave.tests and episodes.tests also check these rules, in whole plans.

import runs
import ./samples {
  answers, at, lean_and_rich, near_and_far, opens_and_ramps, reasons, sample_action,
  sample_district, sample_plant, times, whole_plant, with_plant_actions,
}

fn too_late_for_upper(misses: [Miss]) -> List<Text> {
  expect misses.all(miss => miss.reason is :too_late and miss.crossing.limit is :upper)
  misses.map(miss => miss.crossing.district)
}

test "a ramp-down that would come before the lean gas has left is a miss" {
  runs.keeping(() => {
    (plan, misses) = opens_and_ramps(20).plan_what_fits(lean_and_rich([12], [14]), at(0h))
    expect too_late_for_upper(misses) == List.filled_by(14, i => "{i + 1}")
    expect times(plan)
      == List.filled_by(20, i => ("open {i + 1}", 8h + 15m + 11m * i))
        + List.filled_by(6, i => ("ramp {i + 15}", 12h + 49m + 11m * i))
  })
}

test "a step may take effect at the instant that the earlier gas has left, and no sooner" {
  runs.keeping(() => {
    forecast = lean_and_rich([12], [14])
    opens: List<(Text, Duration)> = [("open 1", 11h + 33m), ("open 2", 11h + 44m)]
    expect times(opens_and_ramps(2, 59m).plan(forecast, at(0h)))
      == opens + [("ramp 1", 12h + 44m), ("ramp 2", 13h + 44m)]

    (plan, misses) = opens_and_ramps(2, 59m + 1s).plan_what_fits(forecast, at(0h))
    expect too_late_for_upper(misses) == ["1"]
    expect times(plan) == opens + [("ramp 2", 13h + 44m)]
  })
}

test "a spell that has no actions holds back only its own district's steps" {
  (lower, is_held_back) = each((36_000, true), (30_000, false))
  runs.keeping(() => {
    east = District {
      ..sample_district("east", 0),
      limits: Limits { lower: u32(lower), upper: 42_000 },
    }

    var planner = Planner(sample_plant(), [east, sample_district("west", 0)])
    for district in ["east", "west"] {
      planner.add(
        Action { ..sample_action(district, district, "valve", 15m), limit: :upper },
        _ => {},
      )
    }

    (plan, _) = planner.plan_what_fits(lean_and_rich([2], [3]), at(0h))
    expect times(plan).last() == ("west", 2h + 44m)
    expect times(plan).has(("east", 2h + 33m)) != is_held_back
  })
}

// Gas takes 2 hours to reach "far". Either district may be given first.
fn two_hours_apart(ramp_on: Str) -> Planner {
  districts = near_and_far(20_376)
  whole_plant(each(districts, districts.reversed()), ramp_on)
}

fn ramps(plan: Plan) -> List<(Text, Duration)> {
  plan.steps
    .filter(step => step.action.name == "ramp")
    .map(step => (step.crossing.district, step.fires_at - at(0h)))
}

test "a ramp-down that would undo another district's open valve is a miss" {
  runs.keeping(() => {
    (plan, misses) = two_hours_apart("valve").plan_what_fits(lean_and_rich([5], [7], 12), at(0h))
    expect too_late_for_upper(misses) == ["far"]
    expect ramps(plan) == [("near", 6h + 44m)]
    expect times(plan) == [
      ("start", 2h + 14m),
      ("open", 2h + 44m),
      ("start", 4h + 14m),
      ("open", 4h + 44m),
      ("close", 6h),
      ("stop", 6h + 6m),
      ("ramp", 6h + 44m),
    ]
  })
}

test "of rich and lean gas that begin to leave together, the rich gas's crossing is the miss" {
  runs.keeping(() => {
    (plan, misses) = two_hours_apart("valve").plan_what_fits(lean_and_rich([7], [5], 12), at(0h))
    expect too_late_for_upper(misses) == ["near"]
    expect answers(plan) == [
      ("ramp", 2h + 44m, "far"),
      ("start", 4h + 14m, "far"),
      ("open", 4h + 44m, "far"),
      ("start", 6h + 14m, "near"),
      ("open", 6h + 44m, "near"),
      ("close", 8h, ""),
      ("stop", 8h + 6m, ""),
    ]
  })
}

test "another district's gas holds nothing back if they share no equipment, or once it has left" {
  (ramp_on, rich_hour) = each(("bypass", 7), ("valve", 8))
  runs.keeping(() => {
    plan = two_hours_apart(ramp_on).plan(lean_and_rich([5], [rich_hour], 12), at(0h))
    expect ramps(plan) == [("far", 1h * rich_hour - 2h - 16m), ("near", 1h * rich_hour - 16m)]
  })
}

test "a district's own later spell doesn't hold it back, even if their gas begins to leave together" {
  runs.keeping(() => {
    // Nothing flows in the rich hour, so the lean gas is right behind it.
    var forecast = lean_and_rich([6], [5], 12)
    forecast.hours[5].send_out = 0
    expect times(with_plant_actions(near_and_far()[1..]).plan(forecast, at(0h)))
      == [("start", 3h + 44m), ("ramp", 4h + 8m), ("open", 4h + 14m)]
  })
}

test "a crossing is a miss while another district's opposite gas is still leaving" {
  runs.keeping(() => {
    forecast = lean_and_rich([5, 6], [3, 4], 12)
    (plan, misses) = with_plant_actions(near_and_far()).plan_what_fits(forecast, at(0h))
    expect answers(plan)
      == [("ramp", 2h + 14m, "far near"), ("start", 4h + 14m, "near"), ("open", 4h + 44m, "near")]
    expect reasons(misses) == [("far", :too_late)] and misses[0].crossing.limit is :lower
  })
}

test "a crossing doesn't join while its district's opposite gas is still leaving" {
  runs.keeping(() => {
    // The ramp-down is on a bypass, so the rich gas for "near" doesn't hold "far" back.
    planner = with_plant_actions(near_and_far(), ramp_on: "bypass")
    expect answers(planner.plan(lean_and_rich([5, 6], [3, 4], 12), at(0h))) == [
      ("ramp", 2h + 14m, "far near"),
      ("start", 3h + 44m, "far"),
      ("open", 4h + 14m, "far"),
      ("start", 4h + 14m, "near"),
      ("open", 4h + 44m, "near"),
    ]
  })
}
