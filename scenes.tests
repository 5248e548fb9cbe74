// Small generated networks, and their spells, which are worked out afresh for the slow models.

import ./forecast { Crossing, District, Forecast, Hour, Limit, Limits }
import ./gas { Composition, Gas }
import ./peakshave { Planner }
import ./pipe
import ./samples { Machine, at, planner_with, sample_district, sample_plant }
import ./timetable { Action, Span }

// There are few values of everything, so that times often tie.
type Few = Int where 0 <= it <= 4

table Supply | nitrogen: F64 | ethane: F64 {
  lean       | 0.06          | 0.0
  very_lean  | 0.15          | 0.0
  normal     | 0.0           | 0.0
  rich       | 0.0           | 0.2
  very_rich  | 0.0           | 0.4
}

table Demand | send_out: u32 {
  usual      | 20_000
  low        | 10_000
  idle       | 0
  at_limit   | 24_000
  peak       | 30_000
}

// A tolerant district only minds very lean or very rich gas.
data Town { half_hours_away: Few, tolerates_lean: Bool, tolerates_rich: Bool }
data Job { limit: Limit, machine: Machine, lead: Few, duration: Few }

pub data Scene {
  hours: [(Supply, Demand); 10],
  towns: [Town; 5],
  plant_jobs: [Job; 4],
  own_jobs: [(Few, Job)?; 3],
  half_hours_in: Int where -4 <= it <= 8,
  has_grace: Bool,
}

pub fn Scene.now(self) -> Moment { at(30m * @half_hours_in) }

pub fn Scene.grace(self) -> Span {
  if @has_grace { 5m } else { 0s }
}

pub fn Scene.forecast(self) -> Forecast {
  hours = @hours.map(((supply, demand)) => {
    (nitrogen, ethane) = (supply.nitrogen, supply.ethane)
    analysis = Composition { methane: 1.0 - nitrogen - ethane, nitrogen, ethane }
    Hour { send_out: demand.send_out, supply: Gas(analysis) catch _ { panic("it adds up") } }
  })

  Forecast { start: at(0h), hours }
}

pub fn Scene.districts(self) -> List<District> {
  List.filled_by(@towns.size, index => District {
    ..sample_district("{index}", u32(5_094 * @towns[index].half_hours_away)),
    limits: Limits {
      lower: if @towns[index].tolerates_lean { 34_000 } else { 36_000 },
      upper: if @towns[index].tolerates_rich { 45_000 } else { 42_000 },
    },
  })
}

fn Job.action(self, name: Str, district: Text?) -> Action {
  (limit, equipment) = (@limit, @machine.name)
  Action { name, district, limit, equipment, lead: 15m * @lead, duration: 10m * @duration }
}

fn Scene.actions(self) -> List<Action> {
  var actions = List<Action>()
  for job in @plant_jobs { actions.push(job.action("{actions.size}", none)) }
  for own in @own_jobs {
    if own is some((town, job)) { actions.push(job.action("{actions.size}", "{town}")) }
  }

  actions
}

pub fn Scene.planner(self) -> Planner { @planner_for(@districts()) }

pub fn Scene.planner_for(self, districts: [District]) -> Planner {
  actions = @actions().filter(action => {
    action.district is none or districts.any(district => action.district == district.name)
  })

  planner_with(districts, actions)
}

pub data SlowSpell {
  crossing: Crossing,
  // Longest lead first.
  actions: List<Action>,
  begins_leaving: Moment,
  has_left: Moment,
  opposite_has_left: Moment?,
  reaches_the_end: Bool,
  is_past: Bool,
}

fn Scene.current_hour(self) -> Int { max(0, @half_hours_in / 2) }

// Every district's spells from the current hour on, in the order that their gas begins to leave.
pub fn Scene.spells(self) -> List<SlowSpell> {
  var spells = List<SlowSpell>()
  for district in @districts() { spells.append(@spells_of(district, @current_hour())) }
  spells.sorted_by(spell => spell.begins_leaving).map(spell => {
    others = spells.filter(other => spell.waits_for(other)).map(other => other.has_left)
    own = [spell.opposite_has_left].filter_map(time => time)
    SlowSpell { ..spell, opposite_has_left: (own + others).max() }
  })
}

fn SlowSpell.waits_for(self, other: SlowSpell) -> Bool {
  other.crossing.district != @crossing.district
    and other.crossing.limit != @crossing.limit
    and other.actions.any(theirs => @actions.any(own => own.equipment == theirs.equipment))
    and (other.begins_leaving < @begins_leaving
      or (other.begins_leaving == @begins_leaving and other.crossing.limit is :lower))
}

pub fn Scene.past_spells(self) -> List<SlowSpell> {
  @districts().flat_map(district => @spells_of(district, 0).filter(spell => spell.is_past))
}

// When each peak counts from, and when it ends.
pub fn Scene.peaks(self) -> List<(Moment, Moment)> {
  leads = @actions().filter(action => action.limit == :lower).map(action => action.lead)
  var peaks = List<(Moment, Moment)>(), end = 0
  for run in @hours.chunks_by(((_, demand)) => demand is :peak) {
    from = at(1h * end) - (leads.max() else 0s)
    end += run.size
    if run[0].1 is :peak {
      peaks.push((from, at(if end == @hours.size { forever } else { 1h * end })))
    }
  }

  peaks
}

fn Scene.spells_of(self, district: District, first: Int) -> List<SlowSpell> {
  values = @forecast().hours.map(hour => sample_plant().blend(hour).heating_value)
  var spells = List<SlowSpell>(), end = first
  for run in values[end..].chunks_by(value => beyond(district.limits, value)) {
    hour = end
    end += run.size
    limit = beyond(district.limits, run[0]) else continue
    delay = @delay(district, hour)
    spells.push(SlowSpell {
      crossing: Crossing {
        district: district.name,
        limit,
        at: at(1h * hour),
        heating_value: run[0],
        delay,
      },
      actions: @actions_of(district.name, limit),
      begins_leaving: @leaves(district, hour),
      has_left: @leaves(district, end),
      opposite_has_left: spells.last_where(other => other.crossing.limit != limit)?.has_left,
      reaches_the_end: end == values.size,
      is_past: end <= @current_hour(),
    })
  }

  spells
}

fn beyond(limits: Limits, value: u32) -> Limit? {
  if value < limits.lower { :lower } else if value > limits.upper { :upper } else { none }
}

fn Scene.delay(self, district: District, hour: Int) -> Duration? {
  pipe.travel_delay(district.route, @hours[..hour].map(((_, demand)) => demand.send_out))
}

fn Scene.leaves(self, district: District, hour: Int) -> Moment {
  at(1h * hour) - (@delay(district, hour) else (1h * hour))
}

fn Scene.actions_of(self, district: Str, limit: Limit) -> List<Action> {
  actions = @actions().filter(action => action.limit == limit).sorted_by(action => -action.lead)
  own = actions.filter(action => action.district == district)
  if own.is_empty() { actions.filter(action => action.district is none) } else { own }
}
