// Lists the times that no wind-down may overlap.

part of peakshave

// A time that no wind-down may overlap, in microseconds.
data Hold { from: Int, until: Int } where from <= until

// What a hold is for. A peak is known by its first hour.
type Holder = crossing(Crossing) | past_spell(Crossing) | peak(Size)

// The `until` of a hold that never ends, which is one for a spell or a peak that includes the
// forecast's last hour.
const end_of_time = 1 << 62

// The latest time that a Moment can have, at about the year 20,000.
const last_moment = 1 << 59

// The holds for a wind-down with these actions.
fn Planner.holds(
  self,
  steps: [Step],
  spells: [Spell],
  actions: [Action],
  forecast: Forecast,
  this_hour: Size,
) -> Map<Holder, Hold> {
  claim actions.is_empty() or holds_gas(result, spells)
  claim actions.is_empty() or every step in steps {
    if @puts_off_wind_down(step, actions) { holds_step(result, step) }
  }

  claim actions.is_empty()
    or every hour in 0..forecast.hours.size { @holds_peak(result, forecast, hour) }

  // This only saves time, since a winter's holds are slow to make. With no actions, all that
  // matters is whether there would be time for a wind-down. If every peak and step ends, only a
  // spell that doesn't can leave none.
  if actions.is_empty() and not @has_endless_peak_or_step(forecast, steps) {
    return @crossing_holds([], spells.filter(spell => spell.includes_last_hour), actions)
  }

  var holds = @crossing_holds(steps, spells, actions)
  @hold_past_spells(edit holds, forecast, this_hour)
  @hold_peaks(edit holds, forecast)
  holds
}

fn Planner.has_endless_peak_or_step(self, forecast: Forecast, steps: [Step]) -> Bool {
  (forecast.hours.last() is some(hour) and @plant.is_peak(hour))
    or steps.any(step => hold_of(step).until > last_moment)
}

// When each lean spell is live, and when each other crossing that uses any of the wind-down's
// equipment has its steps.
fn Planner.crossing_holds(
  self,
  steps: [Step],
  spells: [Spell],
  actions: [Action],
) -> Map<Holder, Hold> {
  claim holds_gas(result, spells)
  claim every step in steps {
    if @puts_off_wind_down(step, actions) { holds_step(result, step) }
  }

  var holds = Map<Holder, Hold>()

  for at, spell in spells {
    invariant holds_gas(holds, spells[..at])

    if spell.crossing.limit is :lower {
      widen(edit holds, :crossing(spell.crossing), @hold_if_missed(spell))
    }
  }

  for at, step in steps {
    invariant every done in steps[..at] {
      if @puts_off_wind_down(done, actions) { holds_step(holds, done) }
    }

    if @puts_off_wind_down(step, actions) {
      hold = hold_of(step)
      crossings = step.crossings()
      spec before = holds
      for i, crossing in crossings {
        invariant every other, was in before { has_hold(holds, other, was.from, was.until) }
        invariant every done in crossings[..i] {
          has_hold(holds, :crossing(done), hold.from, hold.until)
        }

        widen(edit holds, :crossing(crossing), hold)
      }
    }
  }

  holds
}

// This is all of a missed spell's hold. One that's answered has a step at least this early.
fn Planner.hold_if_missed(self, spell: Spell) -> Hold {
  lead = @actions_to_answer(spell.crossing).first()?.lead else 0s
  from = spell.begins_at.micros() - lead.micros()
  until = if spell.includes_last_hour { end_of_time } else { spell.gone_at.micros() }

  // Those can be out of order past the last Moment, where hours share one time.
  Hold { from, until: max(from, until) }
}

fn hold_of(step: Step) -> Hold {
  from = step.fires_at.micros()
  Hold { from, until: from + step.grace.micros() + step.action.duration.micros() }
}

// Adds a hold for each lean spell that ended before this hour.
fn Planner.hold_past_spells(
  self,
  edit holds: Map<Holder, Hold>,
  forecast: Forecast,
  this_hour: Size,
) {
  claim every other, was in old holds { has_hold(holds, other, was.from, was.until) }

  // This is cut off after the current hour, so a spell that includes its last hour is still under
  // way. Later hours can't change the others, and would only cost time.
  until_now = Forecast { ..forecast, hours: forecast.hours.first_items(this_hour + 1) }
  outlook = Outlook(@plant, until_now)
  for _, district in @districts {
    invariant every other, was in old holds { has_hold(holds, other, was.from, was.until) }

    for spell in outlook.spells(district, 0) {
      is_past = not spell.includes_last_hour
      if is_past and spell.crossing.limit is :lower {
        widen(edit holds, :past_spell(spell.crossing), @hold_if_missed(spell))
      }
    }
  }
}

// Adds a hold for each peak, which begins soon enough before it for the plant to be started again.
fn Planner.hold_peaks(self, edit holds: Map<Holder, Hold>, forecast: Forecast) {
  claim every other, was in old holds { has_hold(holds, other, was.from, was.until) }
  claim every hour in 0..forecast.hours.size { @holds_peak(holds, forecast, hour) }

  lead = @longest_lower_lead()
  var first: Size = 0
  for at, hour in forecast.hours {
    if not @plant.is_peak(hour) {
      first = at + 1
      continue
    }

    from = forecast.start_of(at).micros() - lead.micros()
    until = if at + 1 == forecast.hours.size {
      end_of_time
    } else {
      forecast.start_of(at + 1).micros()
    }

    widen(edit holds, :peak(first), Hold { from, until })
  }
}

fn Planner.longest_lower_lead(self) -> Span {
  claim every _, actions in @actions {
    every action in actions { action.limit != :lower or action.lead <= result }
  }

  var longest: Span = 0s
  for role, actions in @actions {
    if role is :own(_, :lower) | :plant(:lower) { longest = max(longest, actions[0].lead) }
  }

  longest
}

spec fn Planner.holds_peak(self, holds: Map<Holder, Hold>, forecast: Forecast, hour: Int) -> Bool {
  begins = forecast.start.micros() + hour * 1h.micros()
  ends = if hour == forecast.hours.size - 1 { end_of_time } else { begins + 1h.micros() }
  not (forecast.fits_calendar()
      and forecast.hours.get(hour) is some(found)
      and found.send_out > @plant.pipeline_limit)
    or any _, hold in holds { @has_time_to_start(hold.from, begins) and ends <= hold.until }
}

// The step is for lean gas, or its crossing uses some of the wind-down's equipment.
fn Planner.puts_off_wind_down(self, step: Step, wind_down: [Action]) -> Bool {
  step.crossing.limit is :lower
    or @actions_to_answer(step.crossing)
      .any(action => wind_down.any(other => other.equipment == action.equipment))
}

spec fn has_hold(holds: Map<Holder, Hold>, holder: Holder, from: Int, until: Int) -> Bool {
  holds.get(holder) is some(hold) and hold.from <= from and until <= hold.until
}

spec fn holds_gas(holds: Map<Holder, Hold>, spells: [Spell]) -> Bool {
  every spell in spells {
    until = if spell.includes_last_hour { end_of_time } else { spell.gone_at.micros() }
    spell.crossing.limit != :lower
      or has_hold(holds, :crossing(spell.crossing), spell.begins_at.micros(), until)
  }
}

spec fn holds_step(holds: Map<Holder, Hold>, step: Step) -> Bool {
  (from, until) = (step.fires_at.micros(), latest_end(step))
  step.winds_down()
    or (has_hold(holds, :crossing(step.crossing), from, until)
      and every crossing in step.joined { has_hold(holds, :crossing(crossing), from, until) })
}

fn widen(edit holds: Map<Holder, Hold>, holder: Holder, by: Hold) {
  claim has_hold(holds, holder, by.from, by.until)
  claim every other, was in old holds { has_hold(holds, other, was.from, was.until) }

  edit hold = holds.get_or_insert(holder, by)
  hold = Hold { from: min(hold.from, by.from), until: max(hold.until, by.until) }
}
