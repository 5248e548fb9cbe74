// Plans a winter for a large network with plant actions and a wind-down.

import peakshave {
  Action, Composition, District, Forecast, Gas, Hour, Limits, Planner, Plant, Segment,
}
import runs

const district_count = 500
const hour_count = 24 * 120

// Returns how many steps and misses there are when every third hour is lean. The districts are
// spread evenly along a pipe, whose gas takes about 5 s for each 100 m.
fn counts(spacing_m: u32, lead: Duration) -> (Size, Size) {
  usual = Gas(Composition { methane: 1.0 })
  lean = Gas(Composition { methane: 0.9, nitrogen: 0.1 })
  hours = List.filled_by(hour_count, hour => Hour {
    send_out: 400_000,
    supply: if hour >= 24 and hour % 3 == 0 { lean } else { usual },
  })

  districts = List.filled_by(district_count, number => District {
    name: "district {number}",
    route: [Segment { length_m: spacing_m * u32(number), bore_mm: 600, pressure_kpa: 2_000 }],
    limits: Limits { lower: 36_000, upper: 42_000 },
  })

  plant = Plant { pipeline_limit: 400_000, propane_air: usual, equipment: ["vaporizer", "valve"] }
  runs.keeping(() => {
    var planner = Planner(plant, districts)
    start = Action {
      name: "start",
      district: none,
      limit: :lower,
      equipment: "vaporizer",
      lead,
      duration: 10m,
    }

    planner.add(start, _ => {})
    planner.add(Action { ..start, name: "open", equipment: "valve", lead: 10m }, _ => {})
    planner.add(Action.wind_down("close", "valve", 5m), _ => {})
    planner.add(Action.wind_down("stop", "vaporizer", 10m), _ => {})

    (plan, misses) =
      planner.plan_what_fits(Forecast { start: Moment.epoch(), hours }, Moment.epoch())
    (plan.steps.size, misses.size)
  })
}

fn main() -> u8 {
  spell_count = (hour_count - 24) / 3

  // Close together, each lean hour is an episode with its own wind-down.
  apart = counts(spacing_m: 100, lead: 45m)

  // Far apart, some district's lean gas is always leaving, so the winter is one episode.
  as_one = counts(spacing_m: 1_000, lead: 45m)

  // If that episode never fits, it's tried once for each of its crossings.
  hopeless = counts(spacing_m: 1_000, lead: 1h * hour_count)

  Console.print("steps and misses: {apart}, {as_one}, {hopeless}")
  is_right = apart == (4 * spell_count, 0)
    and as_one == (4, 0)
    and hopeless == (2, district_count * spell_count)
  if is_right { 0 } else { 1 }
}
