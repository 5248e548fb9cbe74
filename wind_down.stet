// Fits a wind-down in after each lean spell, around the peaks and the steps that answer crossings.

part of peakshave

// When a wind-down begins, in microseconds, and the crossing of a lean spell that it follows.
data WindDown { start: Int, after: Crossing }

// Adds the wind-downs to the steps that answer these spells, which keep their times and order. Also
// says whether some lean spell is left with no time for one.
fn Planner.with_wind_downs(
  self,
  take steps: List<Step>,
  spells: [Spell],
  forecast: Forecast,
  this_hour: Size,
  now: Moment,
  grace: Span,
) -> (List<Step>, Bool) {
  proved require timetable.is_safe(steps) and are_by_time(steps)
  proved require every step in steps { @is_wanted(step, now, grace) }

  spec closing = result.0.filter(step => step.winds_down())

  claim result.0.filter(step => not step.winds_down()) == old steps
  claim timetable.is_safe(result.0) and are_by_time(result.0)
  claim are_whole(closing, @actions_for(none, none), now, grace)
  claim every step in closing { spares(step, old steps, spells) }
  claim if forecast.fits_calendar() {
    every step in closing { @spares_peaks(forecast, step) }
  }

  actions = @actions.get((none, none)) else []

  // A winter's holds are slow to make, and with no actions only one that never ends can matter.
  if actions.is_empty() and not @has_endless_peak_or_step(forecast, steps) {
    return (steps, spells.any(spell => spell.crossing.limit is :lower and spell.includes_last_hour))
  }

  var holds = @holds(steps, spells, actions)
  @hold_past_spells(edit holds, forecast, this_hour)
  @hold_peaks(edit holds, forecast)
  (closing_steps, is_left_on) = wind_down_steps(holds, actions, now, grace)
  if actions.is_empty() { return (steps, is_left_on) }

  prove every step in closing_steps { actions.has(step.action) and step.winds_down() }
  prove every step in steps { not step.winds_down() }
  prove every step in closing_steps { spares(step, steps, spells) }
  prove every step in closing_steps {
    every other in steps { not timetable.may_overlap(step, other) }
  }

  (merge(steps, closing_steps, actions.size, holds), is_left_on)
}

// The step is clear of the time for which each lean spell is live, as far as its gas and steps say.
spec fn spares(closing: Step, steps: [Step], spells: [Spell]) -> Bool {
  every spell in spells {
    spell.crossing.limit != :lower
      or (not spell.includes_last_hour
        and spell.gone_at <= closing.fires_at
        and every step in steps {
          not is_for(step, spell.crossing) or latest_end(step) <= closing.fires_at.micros()
        })
      or (latest_end(closing) <= spell.begins_at.micros() and every step in steps {
        not is_for(step, spell.crossing) or latest_end(closing) <= step.fires_at.micros()
      })
  }
}

// A lean spell that's yet to be given a time for its wind-down.
data Waiting { crossing: Crossing, is_past: Bool }

// When its wind-down would begin, if nothing holds it after `free_from`. Only a past spell's can be
// before `now`. That was an earlier plan's to fire, so it isn't put off.
fn Waiting.start(self, free_from: Int, now: Moment) -> Int {
  if @is_past { free_from } else { max(free_from, now.micros()) }
}

// Finds the first gap of this length after each lean spell's hold, leaving out those before `now`.
// They're in order, and spells that get the same one share it.
fn find_gaps(holds: Map<Holder, Hold>, length: i128, now: Moment) -> List<WindDown> {
  proved require length >= 0

  claim every gap in result {
    gap.start >= now.micros()
      and every _, hold in holds { hold.until <= gap.start or gap.start + length <= hold.from }
  }

  claim every j in 0..result.size {
    every i in 0..j { result[i].start + length <= result[j].start }
  }

  var in_order = holds.entry_list()
  in_order.sort_by(entry => (entry.value.from, entry.value.until))

  // `free_from` is when the holds so far are all over, and `waiting` stands for the lean spells
  // among them that have no time yet. It's the latest of those, and is past only if they all are.
  var gaps = List<WindDown>(), free_from = -end_of_time, waiting: Waiting? = none
  for at, entry in in_order {
    invariant every done in in_order[..at] { done.value.until <= free_from }
    invariant every gap in gaps {
      now.micros() <= gap.start and gap.start + length <= free_from and every other in in_order {
        other.value.until <= gap.start or gap.start + length <= other.value.from
      }
    }

    hold = entry.value
    if waiting is some(spell) {
      start = spell.start(free_from, now)
      if start < hold.until and length <= i128(hold.from) - start {
        if start >= now.micros() { gaps.push(WindDown { start, after: spell.crossing }) }
        waiting = none
      }
    }

    free_from = max(free_from, hold.until)
    if entry.key is :crossing(crossing) and crossing.limit is :lower {
      waiting = Waiting { crossing, is_past: false }
    } else if entry.key is :past_spell(crossing) and waiting?.is_past != false {
      waiting = Waiting { crossing, is_past: true }
    }
  }

  if waiting is some(spell) {
    start = spell.start(free_from, now)
    if start >= now.micros() { gaps.push(WindDown { start, after: spell.crossing }) }
  }

  gaps
}

// The steps of every wind-down, in order, and whether there was no time for one.
fn wind_down_steps(
  holds: Map<Holder, Hold>,
  actions: [Action],
  now: Moment,
  grace: Span,
) -> (List<Step>, Bool) {
  claim are_whole(result.0, actions, now, grace) and are_one_at_a_time(result.0)
  claim every step in result.0 {
    every _, hold in holds {
      hold.until <= step.fires_at.micros() or latest_end(step) <= hold.from
    }
  }

  length = actions.sum(action => i128(grace.micros() + action.duration.micros()))
  gaps = find_gaps(holds, length, now)
  var steps = List<Step>()
  for at, wind_down in gaps {
    invariant every step in steps {
      any gap in gaps[..at] { is_inside(step, gap, length) }
    }

    steps.append(wind_down.steps(actions, grace) else return (steps, true))
  }

  (steps, false)
}

spec fn length_of(actions: [Action], grace: Span) -> Int {
  actions.sum(action => grace.micros() + action.duration.micros())
}

spec fn is_inside(step: Step, wind_down: WindDown, length: Int) -> Bool {
  wind_down.start <= step.fires_at.micros() and latest_end(step) <= wind_down.start + length
}

spec fn are_one_at_a_time(steps: [Step]) -> Bool {
  every j in 0..steps.size {
    every i in 0..j { latest_end(steps[i]) <= steps[j].fires_at.micros() }
  }
}

// Each step is planned for when the one before is over. Returns none if the wind-down or one of its
// steps would begin after the last Moment, as it does after a hold that never ends.
fn WindDown.steps(self, actions: [Action], grace: Span) -> List<Step>? {
  spec planned = result else []

  claim result is none or planned.size == actions.size
  claim every i in 0..planned.size {
    planned[i].action == actions[i]
      and planned[i].crossing == @after
      and planned[i].grace == grace
      and (i == 0 or latest_end(planned[i - 1]) == planned[i].fires_at.micros())
  }

  claim are_one_at_a_time(planned)
  claim every step in planned { is_inside(step, self, length_of(actions, grace)) }

  if Moment.checked_from_micros(@start) is none { return none }

  var steps = List<Step>(), time = @start
  for at, action in actions {
    invariant steps.size == at and time == @start + length_of(actions[..at], grace)
    invariant @start <= time and (at == 0 or latest_end(steps[at - 1]) == time)

    fires_at = try Moment.checked_from_micros(time)
    steps.push(Step { action, crossing: @after, fires_at, grace })
    time += grace.micros() + action.duration.micros()
  }

  steps
}

// Puts the steps of wind-downs, which have `per_wind_down` each, among those that answer crossings.
fn merge(
  steps: [Step],
  closing: [Step],
  per_wind_down: Size,
  holds: Map<Holder, Hold>,
) -> List<Step> {
  require per_wind_down > 0
  proved require timetable.is_safe(steps) and are_by_time(steps) and are_one_at_a_time(closing)
  proved require (every step in steps { not step.winds_down() })
    and every step in closing { step.winds_down() }
  proved require every step in closing {
    every other in steps { not timetable.may_overlap(step, other) }
  }

  claim result.filter(step => not step.winds_down()) == steps
  claim result.filter(step => step.winds_down()) == closing
  claim timetable.is_safe(result) and are_by_time(result)

  var merged = List<Step>(), next = 0, next_closing = 0
  while next < steps.size or next_closing < closing.size {
    invariant 0 <= next <= steps.size and 0 <= next_closing <= closing.size
    invariant merged.filter(step => not step.winds_down()) == steps[..next]
    invariant merged.filter(step => step.winds_down()) == closing[..next_closing]
    invariant timetable.is_safe(merged) and are_by_time(merged)
    invariant every done in merged {
      every i in next..steps.size {
        done.fires_at <= steps[i].fires_at and not timetable.may_overlap(done, steps[i])
      }
    }

    invariant every done in merged {
      every i in next_closing..closing.size {
        done.fires_at <= closing[i].fires_at and not timetable.may_overlap(done, closing[i])
      }
    }

    is_crossings_turn = if next < steps.size and next_closing < closing.size {
      began = closing[next_closing - next_closing % per_wind_down].fires_at
      goes_before(steps[next], closing[next_closing], began, holds)
    } else {
      next < steps.size
    }

    if is_crossings_turn {
      merged.push(steps[next])
      next += 1
    } else {
      merged.push(closing[next_closing])
      next_closing += 1
    }
  }

  merged
}

// Whether a crossing's step fires before one of the wind-down that `began` then. With no grace,
// they can tie where the wind-down only touches that crossing's hold, and it has to keep to its
// side.
fn goes_before(step: Step, closing: Step, began: Moment, holds: Map<Holder, Hold>) -> Bool {
  if step.fires_at != closing.fires_at { return step.fires_at < closing.fires_at }

  not step.crossings()
    .any(crossing => holds.get(:crossing(crossing)) is some(hold) and hold.until > began.micros())
}
