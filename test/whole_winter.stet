// Plans a winter for a large network whose gas crosses a limit every three hours, and
// strikes every step.

import peakshave {
  Action, Composition, District, Forecast, Gas, Hour, Limits, Planner, Plant, Segment,
}
import runs

const district_count = 500
const hour_count = 24 * 120

fn main() -> u8 {
  usual = Gas(Composition { methane: 1.0 })
  lean = Gas(Composition { methane: 0.9, nitrogen: 0.1 })
  hours = List.filled_by(hour_count, hour => Hour {
    send_out: 500_000,
    supply: if hour >= 24 and hour % 3 == 0 { lean } else { usual },
  })

  segment = Segment { length_m: 500, bore_mm: 600, pressure_kpa: 2_000, share_per_mille: 100 }
  districts = List.filled_by(district_count, number => District {
    name: "district {number}",
    route: List.filled(1 + number % 100, segment),
    limits: Limits { lower: 36_000, upper: 42_000 },
  })

  equipment =
    districts.flat_map(district => ["{district.name} vaporizer", "{district.name} valve"].list())
  plant = Plant { pipeline_limit: 500_000, propane_air: usual, equipment }

  step_count = runs.keeping(() => {
    var planner = Planner(plant, districts)
    for index, machine in equipment {
      action = Action {
        name: machine,
        district: districts[index / 2].name,
        limit: :lower,
        equipment: machine,
        lead: if index % 2 == 0 { 45m } else { 10m },
        duration: 20m,
      }

      planner.add(action, _ => {})
    }

    var plan = planner.plan(Forecast { start: Moment.epoch(), hours }, Moment.epoch())

    // These steps are long past, so the run would fail as late at any that wasn't struck.
    for position in 0..plan.steps.size { plan.strike(position) }
    plan.run()
    plan.done
  })

  Console.print("{step_count} steps")
  if step_count == 2 * district_count * (hour_count - 24) / 3 { 0 } else { 1 }
}
