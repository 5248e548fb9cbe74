import clock { FakeClock }
import runs
import ./samples {
  Weather, at, lean_and_rich, plant_action, sample_action, sample_district, sample_forecast,
  sample_plant, near_and_far, times, with_plant_actions,
}

const lean_at_five: List<Weather> = [:normal, :normal, :normal, :normal, :normal, :lean, :lean]

// Gas reaches "near" at once, and "far" after 7,067 s.
fn two_districts() -> Planner {
  var planner =
    Planner(sample_plant(), [sample_district("near", 0), sample_district("far", 20_000)])

  planner.add(sample_action("open far", "far", "valve", 15m), _ => {})
  planner.add(sample_action("start far", "far", "vaporizer", 45m), _ => {})
  planner.add(sample_action("open near", "near", "valve", 15m), _ => {})
  planner
}

test "a farther district's actions fire earlier, longest lead first" {
  runs.keeping(() => {
    expect times(two_districts().plan(sample_forecast(lean_at_five), at(0h))) == [
      ("start far", 5h - 7_067s - 46m),
      ("open far", 5h - 7_067s - 16m),
      ("open near", 5h - 16m),
    ]
  })
}

test "the delay is that of a district's whole route" {
  runs.keeping(() => {
    short = sample_district("far", 4_000)
    var planner =
      Planner(sample_plant(), [District { ..short, route: List.filled(5, short.route[0]) }])
    planner.add(sample_action("open", "far", "valve", 15m), _ => {})
    expect times(planner.plan(sample_forecast(lean_at_five), at(0h)))
      == [("open", 5h - 7_067s - 16m)]
  })
}

test "every step gets the grace that was asked for" {
  runs.keeping(() => {
    (planner, forecast) = (two_districts(), sample_forecast(lean_at_five))
    grace = each(0s, 1us, 61s, 1h)
    plan = planner.plan(forecast, at(0h), grace)
    expect plan.steps.map(step => step.grace) == [grace, grace, grace]
    expect times(plan)[2] == ("open near", 5h - 15m - grace)
    expect planner.plan_what_fits(forecast, at(0h), grace).0.steps == plan.steps
  })
}

test "a spell that's over needs no steps, and isn't reported" {
  runs.keeping(() => {
    (planner, forecast) = (two_districts(), sample_forecast([:rich_peak, :lean, :normal]))
    expect planner.plan(forecast, at(2h)).steps == []
    expect planner.plan_what_fits(forecast, at(2h - 1us)).1.map(miss => miss.crossing.at)
      == [at(1h), at(1h)]
  })
}

test "a plan fails with the earliest miss, even if a later one's gas sets out first" {
  runs.keeping(() => {
    // Only "near" minds the peak at 3h. The lean gas that reaches "far" at 4h sets out before that.
    far = District {
      ..sample_district("far", 30_000),
      limits: Limits { lower: 36_000, upper: 50_000 },
    }

    planner = Planner(sample_plant(), [far, sample_district("near", 0)])
    forecast = sample_forecast([:normal, :normal, :normal, :rich_peak, :lean])
    expect planner.plan(forecast, at(0h)) fails Miss {
      crossing: Crossing { district: "near", limit: :upper, .. },
      ..,
    }
  })
}

test "of misses in one hour, one with an unknown delay is listed as if it had no delay" {
  runs.keeping(() => {
    districts = [
      sample_district("first", 0),
      sample_district("unknown", 50_000),
      sample_district("last", 0),
      sample_district("known", 5_094),
    ]
    (_, misses) = Planner(sample_plant(), districts).plan_what_fits(lean_and_rich([1], []), at(0h))
    expect misses.map(miss => miss.crossing.district) == ["known", "first", "unknown", "last"]
  })
}

test "spells past the end of the calendar are still answered" {
  runs.keeping(() => {
    var planner = Planner(sample_plant(), [sample_district("near", 0)])
    planner.add(sample_action("open", "near", "valve", 15m), _ => {})

    last = Moment.checked_from_micros(1 << 59) else panic("that's the last moment")
    forecast = Forecast { ..sample_forecast([:normal, :lean, :normal, :lean]), start: last - 1h }
    expect planner.plan(forecast, last - 1h).steps.map(step => last - step.fires_at) == [27m, 16m]
  })
}

test "a forecast that stays inside the limits needs no steps" {
  runs.keeping(() => {
    expect two_districts().plan(sample_forecast([:normal, :normal]), at(0h)).steps == []
  })
}

test "a crossing that's too close fails the plan, or is listed beside what fits" {
  runs.keeping(() => {
    planner = two_districts()
    forecast = sample_forecast(lean_at_five)
    expect planner.plan(forecast, at(3h)) fails Miss { reason: :too_late, .. }

    (plan, misses) = planner.plan_what_fits(forecast, at(3h))
    expect times(plan) == [("open near", 5h - 16m)]
    expect misses.map(miss => "{miss}") == [
      "far crosses its lower limit at 2027-01-15T13:00:00.000Z, but there isn't time for its actions",
    ]
  })
}

test "gas that's bad already is reported" {
  runs.keeping(() => {
    expect two_districts().plan(sample_forecast(lean_at_five), at(6h + 59m)) fails Miss {
      reason: :too_late,
      ..,
    }
  })
}

test "a crossing with no action is reported" {
  runs.keeping(() => {
    expect two_districts()
      .plan(sample_forecast([:normal, :normal, :rich_peak]), at(0h)) fails Miss {
        reason: :no_action,
        ..,
      }
  })
}

test "a forecast has to reach back to when the gas sets out" {
  runs.keeping(() => {
    expect two_districts().plan(sample_forecast([:normal, :lean]), at(-24h)) fails Miss {
      reason: :forecast_starts_too_late,
      ..,
    }
  })
}

test "a miss tells the dispatcher why" {
  crossing = Crossing { district: "far", limit: :upper, at: at(0h), heating_value: 0, delay: none }
  (reason, why) = each(
    (Reason.no_action, "no action answers that"),
    (Reason.forecast_starts_too_late, "that gas sets out before the forecast starts"),
  )

  miss = Miss { crossing, reason }
  expect "{miss}" == "far crosses its upper limit at 2027-01-15T08:00:00.000Z, but {why}"
}

test "a forecast that's over or empty is refused" {
  runs.keeping(() => {
    expect two_districts()
      .plan(sample_forecast([:normal]), at(each(1h, forever))) fails StaleForecast {}
    expect two_districts().plan(sample_forecast([]), at(-1h)) fails StaleForecast {}
  })
}

test "one name can serve both limits and several districts, each with its own command"
    with Clock = FakeClock { ms: at(0h).ms() } {
  runs.keeping(() => {
    var planner = Planner(sample_plant(), [sample_district("a", 0), sample_district("b", 0)])
    for district in ["a", "b"] {
      for limit in Limit.all {
        planner.add(
          Action { ..sample_action("adjust", district, "valve", 0s), limit },
          _ => fail Fault { reason: "{district} {limit.name}" },
        )
      }
    }

    var plan = planner.plan(sample_forecast([:normal, :lean, :normal, :rich_peak]), at(0h))
    var called = List<Text>()
    while plan.done < plan.steps.size {
      plan.run() catch :failed(_, fault) { called.push(fault.reason) }
    }

    expect called == ["a lower", "b lower", "a upper", "b upper"]
  })
}

test "names have to be known, and can't repeat" {
  runs.keeping(() => {
    near = sample_district("near", 0)
    expect Planner(sample_plant(), [near, near]) fails :duplicate_district("near")

    var planner = two_districts()
    expect planner.add(sample_action("a", "Near", "valve", 0s), _ => {}) fails :unknown_district(
      "Near"
    )
    expect planner.add(sample_action("a", "near", "Valve", 0s), _ => {}) fails :unknown_equipment(
      "Valve"
    )
    expect planner.add(
      sample_action("open near", "near", "bypass", 0s),
      _ => {},
    ) fails :duplicate_action("open near")
  })
}

fn start_open_and_stop(route: [Segment] = []) -> Planner {
  var planner = Planner(sample_plant(), [District { ..sample_district("near", 0), route }])
  planner.add(sample_action("start", "near", "vaporizer", 45m), _ => {})
  planner.add(Action { ..sample_action("open", "near", "valve", 15m), duration: 5m }, _ => {})
  stop = Action { ..sample_action("stop", "near", "vaporizer", 90m), limit: :upper, duration: 5m }
  planner.add(stop, _ => {})
  planner
}

test "a valve has opened before its vaporizer is stopped for the next crossing" {
  runs.keeping(() => {
    expect times(start_open_and_stop().plan(lean_and_rich([2], [3]), at(0h)))
      == [("start", 53m), ("open", 1h + 23m), ("stop", 1h + 29m)]
  })
}

test "a crossing that can't be over before the opposite one needs its equipment is a miss" {
  runs.keeping(() => {
    (plan, misses) = start_open_and_stop().plan_what_fits(lean_and_rich([2], [3]), at(1h))
    expect times(plan) == [("stop", 1h + 29m)]
    expect misses.map(miss => (miss.crossing.limit, miss.reason)) == [(:lower, :too_late)]
  })
}

test "crossings of the same limit may come between each other's steps" {
  runs.keeping(() => {
    var planner = Planner(sample_plant(), [sample_district("east", 0), sample_district("west", 0)])
    for district in ["east", "west"] {
      planner.add(sample_action("start {district}", district, "vaporizer", 45m), _ => {})
      planner.add(sample_action("open {district}", district, "valve", 15m), _ => {})
    }

    expect times(planner.plan(lean_and_rich([2], []), at(0h)))
      == [("start east", 63m), ("start west", 74m), ("open east", 93m), ("open west", 104m)]
  })
}

fn pipe_at(pressure_kpa: u16) -> Segment {
  Segment { length_m: 10_000, bore_mm: 500, pressure_kpa }
}

test "a pressure below an open pipe's is refused" {
  runs.keeping(() => {
    district = District { ..sample_district("near", 0), route: [pipe_at(each(7, 100))] }
    expect Planner(sample_plant(), [district]) fails :low_pressure("near")
    expect "{SetupError.low_pressure("near")}"
      == "the route to near has a pressure below 101 kPa absolute"
  })
}

test "an open pipe's pressure is accepted" {
  runs.keeping(() => {
    plan = start_open_and_stop([pipe_at(101)]).plan(lean_and_rich([3], []), at(0h))
    expect plan.steps[1].crossing.delay == 353s and times(plan)[1] == ("open", 2h + 38m + 7s)
  })
}

fn far_along(route: [Segment]) -> Planner {
  with_plant_actions([District { ..sample_district("far", 0), route }])
}

const two_hours_of_pipe = Segment { length_m: 20_376, bore_mm: 500, pressure_kpa: 1_013 }

test "a bore of 0 is refused, whatever the segment's length" {
  no_bore = Segment { ..two_hours_of_pipe, bore_mm: 0 }
  route: List<Segment> = each([no_bore], [two_hours_of_pipe, Segment { ..no_bore, length_m: 0 }])
  runs.keeping(() => { expect far_along(route) fails :zero_bore("far") })
  expect "{SetupError.zero_bore("far")}" == "the route to far has a bore of 0"
}

test "a low pressure is refused before a bore of 0, wherever it is in the route" {
  route = [Segment { ..two_hours_of_pipe, bore_mm: 0 }, pipe_at(100)]
  runs.keeping(() => { expect far_along(route) fails :low_pressure("far") })
}

test "a length of 0 is accepted, and adds no delay" {
  route = List.filled(each(0, 1), Segment { ..two_hours_of_pipe, length_m: 0 })
  runs.keeping(() => {
    plan = far_along([two_hours_of_pipe].list() + route).plan(lean_and_rich([5, 6], [], 12), at(0h))
    expect times(plan) == [("start", 2h + 14m), ("open", 2h + 44m)]
  })
}

test "plant actions answer a district only for a limit that it has no actions for" {
  runs.keeping(() => {
    var planner = Planner(sample_plant(), [sample_district("near", 0)])
    planner.add(plant_action("open", :lower, "valve", 15m, 5m), _ => {})
    planner.add(plant_action("ramp", :upper, "valve", 15m, 5m), _ => {})
    forecast = lean_and_rich([2], [5])
    expect times(planner.plan(forecast, at(0h))) == [("open", 1h + 44m), ("ramp", 4h + 44m)]

    planner.add(sample_action("boost", "near", "bypass", 10m), _ => {})
    expect times(planner.plan(forecast, at(0h))) == [("boost", 1h + 49m), ("ramp", 4h + 44m)]
  })
}

test "a plant action needs declared equipment, and a name that's new for its limit" {
  runs.keeping(() => {
    var planner = two_districts()
    action = plant_action("open near", :lower, "valve", 15m, 5m)
    planner.add(action, _ => {})
    planner.add(Action { ..action, limit: :upper }, _ => {})
    expect planner.add(action, _ => {}) fails :duplicate_plant_action("open near")
    expect planner.add(Action { ..action, equipment: "pump" }, _ => {}) fails :unknown_equipment(
      "pump"
    )
    expect "{SetupError.duplicate_plant_action("open")}"
      == "that limit already has a plant action named open"
  })
}

test "a wind-down action needs declared equipment, and a name that's new to the wind-down" {
  runs.keeping(() => {
    var planner = two_districts()
    planner.add(plant_action("close", :upper, "valve", 0s, 5m), _ => {})
    planner.add(Action.wind_down("close", "valve", 5m), _ => {})
    again = Action.wind_down("close", "bypass", 1m)
    expect planner.add(again, _ => {}) fails :duplicate_wind_down_action("close")
    expect planner.add(Action.wind_down("stop", "pump", 5m), _ => {}) fails :unknown_equipment(
      "pump"
    )
    expect "{SetupError.duplicate_wind_down_action("close")}"
      == "the wind-down already has an action named close"
  })
}
