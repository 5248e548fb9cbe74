// A plant and its forecasts, for the other tests.

import ./forecast { District, Forecast, Hour, Limit, Limits, Plant }
import ./gas { Composition, Gas }
import ./peakshave { Miss, Plan, Planner }
import ./pipe { Segment }
import ./timetable { Action, Reason, Span }

// A normal hour's blend is 37,706 kJ, and a lean one's 33,935. A rich peak needs so much
// propane-air that its blend is 43,290, which is above the upper limit.
pub type Weather = normal | lean | rich_peak

// The sample plant's equipment, for tests that generate their actions.
pub type Machine = vaporizer | valve | bypass

pub fn sample_plant() -> Plant {
  Plant {
    pipeline_limit: 24_000,
    propane_air: gas_of(Composition { propane: 0.55, air: 0.45 }),
    equipment: Machine.all.map(machine => Text(machine.name)),
  }
}

pub fn sample_hour(weather: Weather) -> Hour {
  methane = gas_of(Composition { methane: 1.0 })
  match weather {
    :normal => Hour { send_out: 20_000, supply: methane }
    :lean => Hour { send_out: 20_000, supply: gas_of(Composition { methane: 0.9, nitrogen: 0.1 }) }
    :rich_peak => Hour { send_out: 40_000, supply: methane }
  }
}

fn gas_of(analysis: Composition) -> Gas {
  Gas(analysis) catch _ { panic("the samples add up") }
}

// The moment that's this long after a sample forecast starts.
pub fn at(time: Duration) -> Moment { Moment.from_seconds(1_800_000_000) + time }

pub fn sample_forecast(hours: [Weather]) -> Forecast {
  Forecast { start: at(0h), hours: hours.map(sample_hour) }
}

// The supply is lean in the hours `lean`, and rich in the hours `rich`.
pub fn lean_and_rich(lean: [Int], rich: [Int], hour_count: Size = 24) -> Forecast {
  rich_hour = Hour { send_out: 20_000, supply: gas_of(Composition { methane: 0.8, ethane: 0.2 }) }
  hours = List.filled_by(hour_count, hour => {
    if rich.has(hour) {
      rich_hour
    } else {
      sample_hour(if lean.has(hour) { :lean } else { :normal })
    }
  })

  Forecast { start: at(0h), hours }
}

// These peaks aren't rich. At 30,000 with methane, a fifth of the blend is propane-air, and it's
// inside the limits.
pub fn with_peaks(take forecast: Forecast, hours: [Int], send_out: u32 = 30_000) -> Forecast {
  for hour in hours { forecast.hours[hour].send_out = send_out }
  forecast
}

// Outside a peak, gas takes 3,534 s for each 10 km of this district's route.
pub fn sample_district(name: Str, length_m: u32) -> District {
  District {
    name,
    route: [Segment { length_m, bore_mm: 500, pressure_kpa: 1_013 }],
    limits: Limits { lower: 36_000, upper: 42_000 },
  }
}

pub fn plant_action(name: Str, limit: Limit, equipment: Str, lead: Span, duration: Span) -> Action {
  Action { name, district: none, limit, equipment, lead, duration }
}

pub fn sample_action(name: Str, district: Str, equipment: Str, lead: Span) -> Action {
  Action { name, district, limit: :lower, equipment, lead, duration: 10m }
}

// Gas takes 30 minutes for each 5,094 m.
pub fn near_and_far(far_m: u32 = 5_094) -> List<District> {
  [District { ..sample_district("near", 0), route: [] }, sample_district("far", far_m)]
}

pub fn plant_actions(ramp_on: Str = "valve") -> List<Action> {
  [
    plant_action("start", :lower, "vaporizer", 45m, 10m),
    plant_action("open", :lower, "valve", 15m, 5m),
    plant_action("ramp", :upper, ramp_on, 15m, 5m),
  ]
}

pub fn wind_down_actions(close_takes: Span = 5m, stop_takes: Span = 10m) -> List<Action> {
  [
    Action.wind_down("close", "valve", close_takes),
    Action.wind_down("stop", "vaporizer", stop_takes),
  ]
}

// Its commands do nothing.
pub fn planner_with(districts: [District], actions: [Action]) -> Planner {
  var planner = Planner(sample_plant(), districts)
  for action in actions {
    planner.add(action, _ => {})
  }

  planner
}

pub fn with_plant_actions(districts: [District], ramp_on: Str = "valve") -> Planner {
  planner_with(districts, plant_actions(ramp_on))
}

// It has the plant's actions and the wind-down.
pub fn whole_plant(districts: [District], ramp_on: Str = "valve") -> Planner {
  planner_with(districts, plant_actions(ramp_on) + wind_down_actions())
}

// Gas reaches "near" at once, and "far" after 7,067 s.
pub fn two_districts() -> Planner {
  var planner =
    Planner(sample_plant(), [sample_district("near", 0), sample_district("far", 20_000)])

  planner.add(sample_action("open far", "far", "valve", 15m), _ => {})
  planner.add(sample_action("start far", "far", "vaporizer", 45m), _ => {})
  planner.add(sample_action("open near", "near", "valve", 15m), _ => {})
  planner
}

// The district has its own actions, and "stop" answers its upper limit.
pub fn start_open_and_stop(route: [Segment] = []) -> Planner {
  var planner = Planner(sample_plant(), [District { ..sample_district("near", 0), route }])
  planner.add(sample_action("start", "near", "vaporizer", 45m), _ => {})
  planner.add(Action { ..sample_action("open", "near", "valve", 15m), duration: 5m }, _ => {})
  stop = Action { ..sample_action("stop", "near", "vaporizer", 90m), limit: :upper, duration: 5m }
  planner.add(stop, _ => {})
  planner
}

// Districts 1 to `count` each open one valve for lean gas, and ramp it down for rich.
pub fn opens_and_ramps(count: Size, ramp_takes: Span = 10m) -> Planner {
  districts = List.filled_by(count, i => District { ..sample_district("{i + 1}", 0), route: [] })
  var planner = Planner(sample_plant(), districts)
  for district in districts {
    planner.add(sample_action("open {district.name}", district.name, "valve", 15m), _ => {})
    ramp = sample_action("ramp {district.name}", district.name, "valve", 15m)
    planner.add(Action { ..ramp, limit: :upper, duration: ramp_takes }, _ => {})
  }

  planner
}

// Each step's name, and how long after a sample forecast starts it's planned for.
pub fn times(plan: Plan) -> List<(Text, Duration)> {
  plan.steps.map(step => (step.action.name, step.fires_at - at(0h)))
}

// Each step's name and time, and the districts that it answers.
pub fn answers(plan: Plan) -> List<(Text, Duration, Text)> {
  plan.steps.map(step => {
    districts = step.crossings().map(crossing => crossing.district).join(" ")
    (step.action.name, step.fires_at - at(0h), districts)
  })
}

pub fn reasons(misses: [Miss]) -> List<(Text, Reason)> {
  misses.map(miss => (miss.crossing.district, miss.reason))
}
