// Works out the blend in each forecast hour, and when it crosses a district's limits.

import ./gas { Gas, HeatingValue, Portion }
import ./pipe { Flow, Segment }

pub data Hour { send_out: Flow, supply: Gas }

// The hours follow one another from `start`, and describe the gas that customers get in each.
pub data Forecast { start: Moment, hours: List<Hour> }

pub fn Forecast.start_of(self, hour: Int) -> Moment { @start + 1h * hour }

pub data Plant {
  // The most that the pipeline supplies. Propane-air makes up any send-out above it.
  pipeline_limit: Flow,
  propane_air: Gas,
  // The names of its valves and vaporizers.
  equipment: List<Text>,
}

// Returns the blend that the plant sends out in an hour.
pub fn Plant.blend(self, hour: Hour) -> Gas {
  claim min(hour.supply.heating_value, @propane_air.heating_value) <= result.heating_value
  claim result.heating_value <= max(hour.supply.heating_value, @propane_air.heating_value)

  if hour.send_out <= @pipeline_limit { return hour.supply }

  supply = Portion { gas: hour.supply, volume: @pipeline_limit }
  shortfall = Portion { gas: @propane_air, volume: hour.send_out - @pipeline_limit }
  Gas.blend([supply, shortfall]) else panic("the shortfall is more than nothing")
}

pub type Limit = lower | upper

// What a district's appliances tolerate. A value that's exactly at a limit is inside it.
pub data Limits { lower: HeatingValue, upper: HeatingValue } where lower <= upper

fn Limits.broken_by(self, value: HeatingValue) -> Limit? {
  claim (result == :lower) == (value < @lower)
  claim (result == :upper) == (value > @upper)

  if value < @lower { :lower } else if value > @upper { :upper } else { none }
}

// The route runs from the plant to the district.
pub data District { name: Text, route: List<Segment>, limits: Limits }

// The start of a run of hours in which a district's gas is beyond one of its limits.
pub data Crossing {
  district: Text,
  limit: Limit,
  at: Moment,
  // The blend's heating value in the first of those hours.
  heating_value: HeatingValue,
  // How long that gas takes to reach the district, or none if it sets out before the forecast does.
  delay: Duration?,
}

// A forecast, with the send-out and the blend's heating value for each of its hours.
pub type Outlook {
  pub readonly forecast: Forecast,
  pub readonly flows: List<Flow>,
  pub readonly values: List<HeatingValue>,
}
  claim @flows.size == @values.size == @forecast.hours.size

pub fn Outlook.new(plant: Plant, forecast: Forecast) -> Outlook {
  flows = forecast.hours.map(hour => hour.send_out)
  Outlook { forecast, flows, values: forecast.hours.map(hour => plant.blend(hour).heating_value) }
}

// Lists a district's crossings from the hour `first` on. If the gas is already beyond a limit in
// that hour, it counts as crossing then, so that it isn't overlooked.
pub fn Outlook.crossings(self, district: District, first: Size) -> List<Crossing> {
  // An hour that's beyond a limit either has a crossing or follows an hour that was beyond it too.
  claim every hour in first..@values.size {
    if district.limits.broken_by(@values[hour]) is some(limit) {
      (hour > first and district.limits.broken_by(@values[hour - 1]) == limit)
        or result.any(found => found.limit == limit and found.at == @forecast.start_of(hour))
    }
  }

  var crossings = List<Crossing>()
  for hour in first..@values.size {
    limit = district.limits.broken_by(@values[hour]) else continue
    if hour > first and district.limits.broken_by(@values[hour - 1]) == limit { continue }

    crossings.push(Crossing {
      district: district.name,
      limit,
      at: @forecast.start_of(hour),
      heating_value: @values[hour],
      delay: pipe.travel_delay(district.route, @flows[..hour]),
    })
  }

  crossings
}
