// Plans tomorrow's peak shaving for a town with two districts. With the argument "run", it then
// waits for each step and fires it, which takes until tomorrow.

import runs
import peakshave {
  Action, Composition, District, Forecast, Gas, Hour, Limits, Planner, Plant, Segment, Step,
}

// A cold day's send-out from midnight on, in thousands of cubic meters an hour.
const send_out: List<u32> = [
  30, 30, 31, 32, 35, 42, 52, 60, 56, 48, 44, 41, 39, 38, 39, 42, 47, 53, 55, 52, 47, 42, 36, 32,
]

fn cold_day(start: Moment) -> Forecast {
  usual = Gas(Composition { methane: 0.94, ethane: 0.04, propane: 0.005, nitrogen: 0.015 })
  lean = Gas(Composition { methane: 0.9, ethane: 0.02, nitrogen: 0.05, carbon_dioxide: 0.03 })

  // The pipeline expects lean gas in the early afternoon.
  hours = List.filled_by(24, hour => Hour {
    send_out: send_out[hour] * 1_000,
    supply: if 13 <= hour <= 15 { lean } else { usual },
  })

  Forecast { start, hours }
}

// A real command would call the plant's control system, and fail with a Fault if that refused.
fn order(step: Step, setting: Str) { Console.print("{step.action.equipment}: {setting}") }

fn town_planner() -> Planner {
  plant = Plant {
    pipeline_limit: 45_000,
    propane_air: Gas(Composition { propane: 0.55, air: 0.45 }),
    equipment: ["vaporizer", "blend valve"],
  }

  trunk = Segment { length_m: 8_000, bore_mm: 500, pressure_kpa: 1_100 }
  branch = Segment { length_m: 12_000, bore_mm: 300, pressure_kpa: 500, share_per_mille: 150 }
  districts = [
    District { name: "Harbor", route: [trunk], limits: Limits { lower: 36_000, upper: 42_500 } },
    District {
      name: "Hills",
      route: [trunk, branch],
      limits: Limits { lower: 36_000, upper: 41_000 },
    },
  ]

  var planner = Planner(plant, districts)

  // There's one blend, so these name no district, and serve them all.
  start = Action {
    name: "start the vaporizer",
    district: none,
    limit: :lower,
    equipment: "vaporizer",
    lead: 45m,
    duration: 30m,
  }

  open = Action {
    ..start,
    name: "open the valve",
    equipment: "blend valve",
    lead: 10m,
    duration: 5m,
  }

  planner.add(start, step => order(step, "on"))
  planner.add(open, step => order(step, "open"))
  planner.add(Action { ..open, name: "ramp down", limit: :upper }, step => order(step, "low"))

  planner.add(Action.wind_down("close the valve", "blend valve", 5m), step => order(step, "shut"))
  planner.add(Action.wind_down("stop the vaporizer", "vaporizer", 10m), step => order(step, "off"))
  planner
}

fn time_of_day(moment: Moment) -> Text {
  minutes = moment.seconds() / 60
  "{(minutes / 60 % 24).zero_pad(2)}:{(minutes % 60).zero_pad(2)}"
}

fn why(step: Step) -> Text {
  if step.winds_down() { return "the lean gas has left" }

  reasons = step.crossings().map(crossing => "{crossing.district} at {time_of_day(crossing.at)}")
  "the {step.crossing.limit.name} limit is crossed in {reasons.join(" and ")}"
}

fn dispatch(should_run: Bool) {
  runs.keeping(() => {
    now = Clock.now()
    var plan = town_planner().plan(cold_day(now.round_down(24h) + 24h), now)
    for step in plan.steps {
      Console.print("{time_of_day(step.fires_at)}  {step.action.name.pad_end(19)}  {why(step)}")
    }

    if plan.ends_with_plant_on { Console.print("The day ends with the plant on.") }

    while should_run and plan.done < plan.steps.size {
      plan.run() catch trouble {
        Log.line("{trouble}")
        if trouble is :interrupted { break }
      }
    }
  })
}

fn main() { dispatch(should_run: Env.args().any(arg => arg == "run")) }
