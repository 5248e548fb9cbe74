import runs
import ./samples {
  at, lean_and_rich, plant_action, sample_action, sample_district, sample_plant,
  start_open_and_stop, times, two_districts, with_plant_actions,
}

test "names have to be known, and can't repeat" {
  runs.keeping(() => {
    near = sample_district("near", 0)
    expect Planner(sample_plant(), [near, near]) fails :duplicate_district("near")

    var planner = two_districts()
    expect planner.add(sample_action("a", "Near", "valve", 0s), _ => {}) fails :unknown_district(
      "Near"
    )
    expect planner.add(sample_action("a", "near", "Valve", 0s), _ => {}) fails :unknown_equipment(
      "Valve"
    )
    expect planner.add(
      sample_action("open near", "near", "bypass", 0s),
      _ => {},
    ) fails :duplicate_action("open near")
  })
}

fn pipe_at(pressure_kpa: u16) -> Segment {
  Segment { length_m: 10_000, bore_mm: 500, pressure_kpa }
}

test "a pressure below an open pipe's is refused" {
  runs.keeping(() => {
    district = District { ..sample_district("near", 0), route: [pipe_at(each(7, 100))] }
    expect Planner(sample_plant(), [district]) fails :low_pressure("near")
    expect "{SetupError.low_pressure("near")}"
      == "the route to near has a pressure below 101 kPa absolute"
  })
}

test "an open pipe's pressure is accepted" {
  runs.keeping(() => {
    plan = start_open_and_stop([pipe_at(101)]).plan(lean_and_rich([3], []), at(0h))
    expect plan.steps[1].crossing.delay == 353s and times(plan)[1] == ("open", 2h + 38m + 7s)
  })
}

fn far_along(route: [Segment]) -> Planner {
  with_plant_actions([District { ..sample_district("far", 0), route }])
}

const two_hours_of_pipe = Segment { length_m: 20_376, bore_mm: 500, pressure_kpa: 1_013 }

test "a bore of 0 is refused, whatever the segment's length" {
  no_bore = Segment { ..two_hours_of_pipe, bore_mm: 0 }
  route: List<Segment> = each([no_bore], [two_hours_of_pipe, Segment { ..no_bore, length_m: 0 }])
  runs.keeping(() => { expect far_along(route) fails :zero_bore("far") })
  expect "{SetupError.zero_bore("far")}" == "the route to far has a bore of 0"
}

test "a low pressure is refused before a bore of 0, wherever it is in the route" {
  route = [Segment { ..two_hours_of_pipe, bore_mm: 0 }, pipe_at(100)]
  runs.keeping(() => { expect far_along(route) fails :low_pressure("far") })
}

test "a length of 0 is accepted, and adds no delay" {
  route = List.filled(each(0, 1), Segment { ..two_hours_of_pipe, length_m: 0 })
  runs.keeping(() => {
    plan = far_along([two_hours_of_pipe].list() + route).plan(lean_and_rich([5, 6], [], 12), at(0h))
    expect times(plan) == [("start", 2h + 14m), ("open", 2h + 44m)]
  })
}

test "a plant action needs declared equipment, and a name that's new for its limit" {
  runs.keeping(() => {
    var planner = two_districts()
    action = plant_action("open near", :lower, "valve", 15m, 5m)
    planner.add(action, _ => {})
    planner.add(Action { ..action, limit: :upper }, _ => {})
    expect planner.add(action, _ => {}) fails :duplicate_plant_action("open near")
    expect planner.add(Action { ..action, equipment: "pump" }, _ => {}) fails :unknown_equipment(
      "pump"
    )
    expect "{SetupError.duplicate_plant_action("open")}"
      == "that limit already has a plant action named open"
  })
}

test "a wind-down action needs declared equipment, and a name that's new to the wind-down" {
  runs.keeping(() => {
    var planner = two_districts()
    planner.add(plant_action("close", :upper, "valve", 0s, 5m), _ => {})
    planner.add(Action.wind_down("close", "valve", 5m), _ => {})
    again = Action.wind_down("close", "bypass", 1m)
    expect planner.add(again, _ => {}) fails :duplicate_wind_down_action("close")
    expect planner.add(Action.wind_down("stop", "pump", 5m), _ => {}) fails :unknown_equipment(
      "pump"
    )
    expect "{SetupError.duplicate_wind_down_action("close")}"
      == "the wind-down already has an action named close"
  })
}
