// Plans a winter for a large network with plant actions and a wind-down.

import peakshave {
  Action, Composition, District, Forecast, Gas, Hour, Limits, Planner, Plant, Segment,
}
import runs

const district_count = 500
const hour_count = 24 * 120

// Returns how many steps and misses there are when every third hour is lean. The districts are
// spread evenly along a pipe, whose gas takes about 5 s for each 100 m. If the winter is wild, each
// lean hour is followed by a peak of rich gas. The nearest may open the valve with its own lead.
fn counts(
  spacing_m: u32,
  lead: Duration,
  is_wild: Bool = false,
  hours_in: Int = 0,
  own_lead: Duration? = none,
) -> (Size, Size) {
  usual = Gas(Composition { methane: 1.0 })
  lean = Gas(Composition { methane: 0.9, nitrogen: 0.1 })
  rich = Gas(Composition { methane: 0.8, ethane: 0.2 })
  hours = List.filled_by(hour_count, hour => {
    if is_wild and hour >= 24 and hour % 3 == 1 { return Hour { send_out: 400_001, supply: rich } }
    Hour { send_out: 400_000, supply: if hour >= 24 and hour % 3 == 0 { lean } else { usual } }
  })

  districts = List.filled_by(district_count, number => District {
    name: "district {number}",
    route: [Segment { length_m: spacing_m * u32(number), bore_mm: 600, pressure_kpa: 2_000 }],
    limits: Limits { lower: 36_000, upper: 42_000 },
  })

  plant = Plant { pipeline_limit: 400_000, propane_air: usual, equipment: ["vaporizer", "valve"] }
  runs.keeping(() => {
    var planner = Planner(plant, districts)
    start = Action {
      name: "start",
      district: none,
      limit: :lower,
      equipment: "vaporizer",
      lead,
      duration: 10m,
    }

    planner.add(start, _ => {})
    planner.add(Action { ..start, name: "open", equipment: "valve", lead: 10m }, _ => {})
    planner.add(
      Action { ..start, name: "ramp", limit: :upper, equipment: "valve", lead: 10m },
      _ => {},
    )
    if own_lead is some(own) {
      planner.add(
        Action { ..start, district: "district 0", equipment: "valve", lead: own },
        _ => {},
      )
    }

    planner.add(Action.wind_down("close", "valve", 5m), _ => {})
    planner.add(Action.wind_down("stop", "vaporizer", 10m), _ => {})

    (plan, misses) = planner.plan_what_fits(
      Forecast { start: Moment.epoch(), hours },
      Moment.epoch() + 1h * hours_in,
    )
    (plan.steps.size, misses.size)
  })
}

fn main() -> u8 {
  spell_count = (hour_count - 24) / 3

  // Close together, each lean hour is an episode with its own wind-down.
  apart = counts(spacing_m: 100, lead: 45m)

  // Far apart, some district's lean gas is always leaving, so the winter is one episode.
  as_one = counts(spacing_m: 1_000, lead: 45m)

  // With this lead, each crossing is too late by itself.
  hopeless = counts(spacing_m: 1_000, lead: 1h * hour_count)

  // If a clash at its very start keeps that episode out, it's tried once for each of its crossings.
  blocked = counts(spacing_m: 1_000, lead: 45m, own_lead: 24h - 1m)

  // Only the nearest district's rich gas leaves after all the lean gas has. Each wind-down waits
  // for that peak.
  wild = counts(spacing_m: 10, lead: 30m, is_wild: true)

  // In the last hour, all that's left of the winter is its last wind-down.
  replanned = counts(spacing_m: 10, lead: 30m, is_wild: true, hours_in: hour_count - 1)

  Console.print("steps and misses: {apart}, {as_one}, {hopeless}, {blocked}, {wild}, {replanned}")
  is_right = apart == (4 * spell_count, 0)
    and as_one == (4, 0)
    and hopeless == (2, district_count * spell_count)
    and blocked == (spell_count + 2, (district_count - 1) * spell_count)
    and wild == (5 * spell_count, (district_count - 1) * spell_count)
    and replanned == (2, 0)
  if is_right { 0 } else { 1 }
}
