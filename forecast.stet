// Works out the blend in each forecast hour, and when it crosses a district's limits.

import ./gas { Gas, HeatingValue, Portion }
import ./pipe { Flow, Segment }

pub data Hour { send_out: Flow, supply: Gas }

// The hours follow one another from `start`, and describe the gas that customers get in each.
pub data Forecast { start: Moment, hours: List<Hour> }

pub fn Forecast.start_of(self, hour: Int) -> Moment { @start + 1h * hour }

// Moments stop at about the year 20,000, so any hours after that would share one time.
pub spec fn Forecast.fits_calendar(self) -> Bool {
  @start.micros() + @hours.size * 1h.micros() <= 1 << 59
}

pub data Plant {
  // The most that the pipeline supplies. Propane-air makes up any send-out above it.
  pipeline_limit: Flow,
  propane_air: Gas,
  // The names of its valves and vaporizers.
  equipment: List<Text>,
}

internal fn Plant.is_peak(self, hour: Hour) -> Bool { hour.send_out > @pipeline_limit }

// Returns the blend that the plant sends out in an hour.
pub fn Plant.blend(self, hour: Hour) -> Gas {
  claim min(hour.supply.heating_value, @propane_air.heating_value) <= result.heating_value
  claim result.heating_value <= max(hour.supply.heating_value, @propane_air.heating_value)
  claim result.heating_value == blend_value(self, hour)

  if not @is_peak(hour) { return hour.supply }

  supply = Portion { gas: hour.supply, volume: @pipeline_limit }
  shortfall = Portion { gas: @propane_air, volume: hour.send_out - @pipeline_limit }
  Gas.blend([supply, shortfall]) else panic("the shortfall is more than nothing")
}

// The mean of the two gases by volume, to the nearest kJ.
spec fn blend_value(plant: Plant, hour: Hour) -> Int {
  if hour.send_out <= plant.pipeline_limit { return hour.supply.heating_value }

  heat = Int(plant.pipeline_limit) * hour.supply.heating_value
    + Int(hour.send_out - plant.pipeline_limit) * plant.propane_air.heating_value
  (heat + hour.send_out / 2) / hour.send_out
}

pub type Limit = lower | upper

pub fn Limit.opposite(self) -> Limit {
  claim result != self

  if self is :lower { :upper } else { :lower }
}

// What a district's appliances tolerate. A value that's exactly at a limit is inside it.
pub data Limits { lower: HeatingValue, upper: HeatingValue } where lower <= upper

fn Limits.broken_by(self, value: HeatingValue) -> Limit? {
  claim (result == :lower) == (value < @lower)
  claim (result == :upper) == (value > @upper)

  if value < @lower { :lower } else if value > @upper { :upper } else { none }
}

// The route runs from the plant to the district.
pub data District { name: Text, route: List<Segment>, limits: Limits }

// The start of a run of hours in which a district's gas is beyond one of its limits.
pub data Crossing {
  district: Text,
  limit: Limit,
  at: Moment,
  // The blend's heating value in the first of those hours.
  heating_value: HeatingValue,
  // How long that gas takes to reach the district, or none if it begins to leave before the
  // forecast does.
  delay: Duration?,
}

// The limit that a district's gas is beyond in this hour of the forecast, if any.
pub spec fn limit_broken(
  plant: Plant,
  forecast: Forecast,
  district: District,
  hour: Int,
) -> Limit? {
  value = blend_value(plant, try forecast.hours.get(hour))
  if value < district.limits.lower { return :lower }
  if value > district.limits.upper { return :upper }
  none
}

// Whether a spell of bad gas begins in this hour, for someone who looks from the hour `first` on.
pub spec fn begins_spell(
  plant: Plant,
  forecast: Forecast,
  district: District,
  first: Int,
  hour: Int,
) -> Bool {
  limit = limit_broken(plant, forecast, district, hour)
  hour >= first
    and limit is not none
    and (hour == first or limit != limit_broken(plant, forecast, district, hour - 1))
}

// No hour of bad gas is outside every spell, so whoever answers each spell has overlooked none.
pub proof fn bad_gas_is_in_a_spell(
  plant: Plant,
  forecast: Forecast,
  district: District,
  first: Int,
  hour: Int,
) {
  require 0 <= first <= hour < forecast.hours.size

  spec value = blend_value(plant, forecast.hours[hour])

  require not (district.limits.lower <= value <= district.limits.upper)

  claim any began in first..=hour {
    begins_spell(plant, forecast, district, first, began) and every since in began..=hour {
      limit_broken(plant, forecast, district, since)
        == limit_broken(plant, forecast, district, hour)
    }
  }

  if not begins_spell(plant, forecast, district, first, hour) {
    bad_gas_is_in_a_spell(plant, forecast, district, first, hour - 1)
  }
}

// Whether the crossing describes the gas that reaches this district as this hour starts.
pub spec fn Crossing.describes(
  self,
  plant: Plant,
  forecast: Forecast,
  district: District,
  hour: Int,
) -> Bool {
  0 <= hour < forecast.hours.size
    and @district == district.name
    and limit_broken(plant, forecast, district, hour) == @limit
    and @at.micros() == min(forecast.start.micros() + hour * 1h.micros(), 1 << 59)
    and @heating_value == blend_value(plant, forecast.hours[hour])
    and @delay == pipe.plug_flow_delay(district.route, send_outs(forecast)[..hour])
}

// When the gas that reaches a district as this hour starts leaves the plant, in microseconds. If
// that isn't known, it's the forecast's start.
pub spec fn leaves_plant(forecast: Forecast, district: District, hour: Int) -> Int {
  if not (0 <= hour <= forecast.hours.size) { return forecast.start.micros() }
  delay = pipe.plug_flow_delay(district.route, send_outs(forecast)[..hour])
    else return forecast.start.micros()
  forecast.start.micros() + hour * 1h.micros() - delay.micros()
}

// This hour is before the crossing, and its gas is beyond the district's other limit.
pub spec fn Crossing.reverses(
  self,
  plant: Plant,
  forecast: Forecast,
  district: District,
  hour: Int,
) -> Bool {
  forecast.start.micros() + hour * 1h.micros() < @at.micros()
    and limit_broken(plant, forecast, district, hour) is some(limit)
    and limit != @limit
}

// The crossing's spell has begun by this hour, and is still going on in it.
pub spec fn Crossing.lasts_through(
  self,
  plant: Plant,
  forecast: Forecast,
  district: District,
  hour: Int,
) -> Bool {
  @at.micros() <= forecast.start.micros() + hour * 1h.micros() and every since in 0..=hour {
    forecast.start.micros() + since * 1h.micros() < @at.micros()
      or limit_broken(plant, forecast, district, since) == @limit
  }
}

// When the crossing's gas begins to leave the plant, in microseconds.
pub spec fn Crossing.begins_to_leave(self, forecast: Forecast) -> Int {
  delay = @delay else return forecast.start.micros()
  @at.micros() - delay.micros()
}

spec fn send_outs(forecast: Forecast) -> [Flow] { forecast.hours.map(hour => hour.send_out) }

// A forecast, with the send-out and the blend's heating value for each of its hours.
pub type Outlook {
  pub readonly plant: ProofOnly<Plant>,
  pub readonly forecast: Forecast,
  pub readonly flows: List<Flow>,
  pub readonly values: List<HeatingValue>,
}
  claim @flows.size == @values.size == @forecast.hours.size
  claim @flows == send_outs(@forecast)
  claim every hour in 0..@values.size {
    @values[hour] == blend_value(@plant, @forecast.hours[hour])
  }

pub fn Outlook.new(plant: Plant, forecast: Forecast) -> Outlook {
  claim identical(result.plant, plant) and identical(result.forecast, forecast)

  flows = forecast.hours.map(hour => hour.send_out)
  values = forecast.hours.map(hour => plant.blend(hour).heating_value)
  Outlook { plant: proof_only(plant), forecast, flows, values }
}

// A run of hours in which a district's gas is beyond one limit, and when that gas leaves the plant.
// Where a delay is unknown, gas is taken to leave as the forecast starts.
pub data Spell {
  crossing: Crossing,
  // When its gas begins to leave, and when the last that the forecast has for it is gone.
  begins_at: Moment,
  gone_at: Moment,
  includes_last_hour: Bool,
  // The `gone_at` of this district's previous spell beyond the other limit.
  opposite_gone_at: Moment?,
}

// From the hour `first` on, all the gas that the spell reverses has left the plant by
// `opposite_gone_at`.
pub spec fn Spell.allows_for_opposite_gas(
  self,
  plant: Plant,
  forecast: Forecast,
  district: District,
  first: Int,
) -> Bool {
  every hour in first..forecast.hours.size {
    if @crossing.reverses(plant, forecast, district, hour) {
      @opposite_gone_at is some(time)
        and leaves_plant(forecast, district, hour + 1) <= time.micros()
    }
  }
}

// The last of the spell's gas leaves the plant at `gone_at`, and it says if it includes the last
// hour.
pub spec fn Spell.has_true_end(self, plant: Plant, forecast: Forecast, district: District) -> Bool {
  (every hour in 0..forecast.hours.size {
    if @crossing.lasts_through(plant, forecast, district, hour) {
      leaves_plant(forecast, district, hour + 1) <= @gone_at.micros()
        and (@includes_last_hour or hour < forecast.hours.size - 1)
    }
  })
    and any hour in 0..forecast.hours.size {
      @crossing.lasts_through(plant, forecast, district, hour)
        and leaves_plant(forecast, district, hour + 1) == @gone_at.micros()
    }
}

// Its gas is known to begin to leave the plant before that time.
internal spec fn Crossing.leaves_before(self, time: Moment?) -> Bool {
  time is some(later) and @delay is some(delay) and @at.micros() - delay.micros() < later.micros()
}

// The old name of `leaves_before`. Nothing here uses it, but a caller's claims can.
pub spec fn Crossing.is_hopeless(self, clear_at: Moment?) -> Bool { @leaves_before(clear_at) }

// Lists a district's spells from the hour `first` on. If the gas is already beyond a limit in
// that hour, it counts as crossing then, so that it isn't overlooked.
pub fn Outlook.spells(self, district: District, first: Size) -> List<Spell> {
  // There's a crossing for each spell of bad gas, in order, and there are no others.
  claim every hour in first..@values.size {
    if begins_spell(@plant, @forecast, district, first, hour) {
      any found in result { found.crossing.describes(@plant, @forecast, district, hour) }
    }
  }

  claim every found in result {
    any hour in first..@values.size {
      begins_spell(@plant, @forecast, district, first, hour)
        and found.crossing.describes(@plant, @forecast, district, hour)
    }
  }

  claim if @forecast.fits_calendar() {
    every j in 0..result.size {
      every i in 0..j { result[i].crossing.at < result[j].crossing.at }
    }
  }

  claim if @forecast.fits_calendar() {
    every found in result {
      found.allows_for_opposite_gas(@plant, @forecast, district, first)
        and not found.crossing.leaves_before(found.opposite_gone_at)
    }
  }

  claim every found in result {
    found.begins_at.micros() == found.crossing.begins_to_leave(@forecast)
  }

  claim if @forecast.fits_calendar() {
    every found in result { found.has_true_end(@plant, @forecast, district) }
  }

  // `latest` is the last bad hour so far, and the limit that it's beyond.
  var spells = List<Spell>(), latest: (Size, Limit)? = none, opposite_gone_at: Moment? = none
  for hour in first..@values.size {
    invariant if latest is some((bad, broken)) {
      first <= bad < hour and limit_broken(@plant, @forecast, district, bad) == broken
    }

    invariant every past in first..hour {
      if limit_broken(@plant, @forecast, district, past) is some(limit) {
        latest is some((bad, broken))
          and past <= bad
          and (limit == broken
            or not @forecast.fits_calendar()
            or (opposite_gone_at is some(time)
              and leaves_plant(@forecast, district, past + 1) <= time.micros()))
      }
    }

    invariant if @forecast.fits_calendar() and opposite_gone_at is some(time) {
      time.micros() <= leaves_plant(@forecast, district, hour)
    }

    proof gas_leaves_in_order(@forecast, district, hour)
    limit = district.limits.broken_by(@values[hour]) else continue
    if latest is some((bad, broken)) and broken != limit {
      proof gas_leaves_in_order(@forecast, district, bad + 1)
      opposite_gone_at = @last_gas_leaves(district, bad)
    }

    latest = (hour, limit)
    if hour > first and district.limits.broken_by(@values[hour - 1]) == limit { continue }

    crossing = Crossing {
      district: district.name,
      limit,
      at: @forecast.start_of(hour),
      heating_value: @values[hour],
      delay: pipe.travel_delay(district.route, @flows[..hour]),
    }

    last = @last_hour_of_spell(district, hour)
    proof gas_leaves_in_order(@forecast, district, last + 1)
    spells.push(Spell {
      crossing,
      begins_at: crossing.delay.map(delay => crossing.at - delay) else @forecast.start,
      gone_at: @last_gas_leaves(district, last),
      includes_last_hour: last == @values.size - 1,
      opposite_gone_at,
    })
  }

  spells
}

// The last hour in a row, from this one on, whose gas is beyond the same limit.
fn Outlook.last_hour_of_spell(self, district: District, hour: Size) -> Size {
  require hour < @values.size

  spec broken = limit_broken(@plant, @forecast, district, hour)

  claim hour <= result < @values.size
  claim every since in hour..=result { limit_broken(@plant, @forecast, district, since) == broken }
  claim result == @values.size - 1
    or limit_broken(@plant, @forecast, district, result + 1) != broken

  limit = district.limits.broken_by(@values[hour])
  var last = hour
  while last + 1 < @values.size and district.limits.broken_by(@values[last + 1]) == limit {
    last += 1
  }

  last
}

// When the last of an hour's gas for a district leaves the plant, or the forecast's start if that
// isn't known.
fn Outlook.last_gas_leaves(self, district: District, hour: Size) -> Moment {
  require hour < @flows.size

  claim if @forecast.fits_calendar() {
    result.micros() == leaves_plant(@forecast, district, hour + 1)
  }

  delay = pipe.travel_delay(district.route, @flows[..hour + 1]) else return @forecast.start
  @forecast.start_of(hour + 1) - delay
}

// Gas that arrives later never leaves the plant sooner.
proof fn gas_leaves_in_order(forecast: Forecast, district: District, hour: Int) {
  require 0 <= hour <= forecast.hours.size

  claim every earlier in 0..=hour {
    leaves_plant(forecast, district, earlier) <= leaves_plant(forecast, district, hour)
  }

  if hour > 0 {
    gas_leaves_in_order(forecast, district, hour - 1)
    pipe.gas_never_overtakes(district.route, send_outs(forecast)[..hour])
  }
}
