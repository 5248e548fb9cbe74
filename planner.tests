import clock { FakeClock }
import runs
import ./samples {
  Weather, at, lean_and_rich, plant_action, sample_action, sample_district, sample_forecast,
  sample_plant, start_open_and_stop, times, two_districts,
}

const lean_at_five: List<Weather> = [:normal, :normal, :normal, :normal, :normal, :lean, :lean]

test "a farther district's actions fire earlier, longest lead first" {
  runs.keeping(() => {
    expect times(two_districts().plan(sample_forecast(lean_at_five), at(0h))) == [
      ("start far", 5h - 7_067s - 46m),
      ("open far", 5h - 7_067s - 16m),
      ("open near", 5h - 16m),
    ]
  })
}

test "the delay is that of a district's whole route" {
  runs.keeping(() => {
    short = sample_district("far", 4_000)
    var planner =
      Planner(sample_plant(), [District { ..short, route: List.filled(5, short.route[0]) }])
    planner.add(sample_action("open", "far", "valve", 15m), _ => {})
    expect times(planner.plan(sample_forecast(lean_at_five), at(0h)))
      == [("open", 5h - 7_067s - 16m)]
  })
}

test "every step gets the grace that was asked for" {
  runs.keeping(() => {
    (planner, forecast) = (two_districts(), sample_forecast(lean_at_five))
    grace = each(0s, 1us, 61s, 1h)
    plan = planner.plan(forecast, at(0h), grace)
    expect plan.steps.map(step => step.grace) == [grace, grace, grace]
    expect times(plan)[2] == ("open near", 5h - 15m - grace)
    expect planner.plan_what_fits(forecast, at(0h), grace).0.steps == plan.steps
  })
}

test "a spell that's over needs no steps, and isn't reported" {
  runs.keeping(() => {
    (planner, forecast) = (two_districts(), sample_forecast([:rich_peak, :lean, :normal]))
    expect planner.plan(forecast, at(2h)).steps == []
    expect planner.plan_what_fits(forecast, at(2h - 1us)).1.map(miss => miss.crossing.at)
      == [at(1h), at(1h)]
  })
}

test "a plan fails with the earliest miss, even if a later one's gas begins to leave first" {
  runs.keeping(() => {
    // Only "near" minds the peak at 3h. The lean gas that reaches "far" at 4h begins to leave
    // before that.
    far = District {
      ..sample_district("far", 30_000),
      limits: Limits { lower: 36_000, upper: 50_000 },
    }

    planner = Planner(sample_plant(), [far, sample_district("near", 0)])
    forecast = sample_forecast([:normal, :normal, :normal, :rich_peak, :lean])
    expect planner.plan(forecast, at(0h)) fails Miss {
      crossing: Crossing { district: "near", limit: :upper, .. },
      ..,
    }
  })
}

test "of misses in one hour, one with an unknown delay is listed as if it had no delay" {
  runs.keeping(() => {
    districts = [
      sample_district("first", 0),
      sample_district("unknown", 50_000),
      sample_district("last", 0),
      sample_district("known", 5_094),
    ]
    (_, misses) = Planner(sample_plant(), districts).plan_what_fits(lean_and_rich([1], []), at(0h))
    expect misses.map(miss => miss.crossing.district) == ["known", "first", "unknown", "last"]
  })
}

test "spells past the end of the calendar are still answered" {
  runs.keeping(() => {
    var planner = Planner(sample_plant(), [sample_district("near", 0)])
    planner.add(sample_action("open", "near", "valve", 15m), _ => {})

    last = Moment.checked_from_micros(1 << 59) else panic("that's the last moment")
    forecast = Forecast { ..sample_forecast([:normal, :lean, :normal, :lean]), start: last - 1h }
    expect planner.plan(forecast, last - 1h).steps.map(step => last - step.fires_at) == [27m, 16m]
  })
}

test "a forecast that stays inside the limits needs no steps" {
  runs.keeping(() => {
    expect two_districts().plan(sample_forecast([:normal, :normal]), at(0h)).steps == []
  })
}

test "a crossing that's too close fails the plan, or is listed beside what fits" {
  runs.keeping(() => {
    planner = two_districts()
    forecast = sample_forecast(lean_at_five)
    expect planner.plan(forecast, at(3h)) fails Miss { reason: :too_late, .. }

    (plan, misses) = planner.plan_what_fits(forecast, at(3h))
    expect times(plan) == [("open near", 5h - 16m)]
    expect misses.map(miss => "{miss}") == [
      "far crosses its lower limit at 2027-01-15T13:00:00.000Z, but there isn't time for its actions",
    ]
  })
}

test "gas that's bad already is reported" {
  runs.keeping(() => {
    expect two_districts().plan(sample_forecast(lean_at_five), at(6h + 59m)) fails Miss {
      reason: :too_late,
      ..,
    }
  })
}

test "a crossing with no action is reported" {
  runs.keeping(() => {
    expect two_districts()
      .plan(sample_forecast([:normal, :normal, :rich_peak]), at(0h)) fails Miss {
        reason: :no_action,
        ..,
      }
  })
}

test "a forecast has to reach back to when the gas begins to leave" {
  runs.keeping(() => {
    expect two_districts().plan(sample_forecast([:normal, :lean]), at(-24h)) fails Miss {
      reason: :forecast_starts_too_late,
      ..,
    }
  })
}

test "a forecast that's over or empty is refused" {
  runs.keeping(() => {
    expect two_districts()
      .plan(sample_forecast([:normal]), at(each(1h, forever))) fails StaleForecast {}
    expect two_districts().plan(sample_forecast([]), at(-1h)) fails StaleForecast {}
  })
}

test "one name can serve both limits and several districts, each with its own command"
    with Clock = FakeClock { ms: at(0h).ms() } {
  runs.keeping(() => {
    var planner = Planner(sample_plant(), [sample_district("a", 0), sample_district("b", 0)])
    for district in ["a", "b"] {
      for limit in Limit.all {
        planner.add(
          Action { ..sample_action("adjust", district, "valve", 0s), limit },
          _ => fail Fault { reason: "{district} {limit.name}" },
        )
      }
    }

    var plan = planner.plan(sample_forecast([:normal, :lean, :normal, :rich_peak]), at(0h))
    var called = List<Text>()
    while plan.done < plan.steps.size {
      plan.run() catch :failed(_, fault) { called.push(fault.reason) }
    }

    expect called == ["a lower", "b lower", "a upper", "b upper"]
  })
}

test "a valve has opened before its vaporizer is stopped for the next crossing" {
  runs.keeping(() => {
    expect times(start_open_and_stop().plan(lean_and_rich([2], [3]), at(0h)))
      == [("start", 53m), ("open", 1h + 23m), ("stop", 1h + 29m)]
  })
}

test "a crossing that can't be over before the opposite one needs its equipment is a miss" {
  runs.keeping(() => {
    (plan, misses) = start_open_and_stop().plan_what_fits(lean_and_rich([2], [3]), at(1h))
    expect times(plan) == [("stop", 1h + 29m)]
    expect misses.map(miss => (miss.crossing.limit, miss.reason)) == [(:lower, :too_late)]
  })
}

test "crossings of the same limit may come between each other's steps" {
  runs.keeping(() => {
    var planner = Planner(sample_plant(), [sample_district("east", 0), sample_district("west", 0)])
    for district in ["east", "west"] {
      planner.add(sample_action("start {district}", district, "vaporizer", 45m), _ => {})
      planner.add(sample_action("open {district}", district, "valve", 15m), _ => {})
    }

    expect times(planner.plan(lean_and_rich([2], []), at(0h)))
      == [("start east", 63m), ("start west", 74m), ("open east", 93m), ("open west", 104m)]
  })
}

test "plant actions answer a district only for a limit that it has no actions for" {
  runs.keeping(() => {
    var planner = Planner(sample_plant(), [sample_district("near", 0)])
    planner.add(plant_action("open", :lower, "valve", 15m, 5m), _ => {})
    planner.add(plant_action("ramp", :upper, "valve", 15m, 5m), _ => {})
    forecast = lean_and_rich([2], [5])
    expect times(planner.plan(forecast, at(0h))) == [("open", 1h + 44m), ("ramp", 4h + 44m)]

    planner.add(sample_action("boost", "near", "bypass", 10m), _ => {})
    expect times(planner.plan(forecast, at(0h))) == [("boost", 1h + 49m), ("ramp", 4h + 44m)]
  })
}
