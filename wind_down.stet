// Fits a wind-down in after each lean spell, among the steps that answer crossings.
//
// A hold is a time that no wind-down may overlap, and each lean spell has one (holds.stet). The
// spell's wind-down begins at the first moment after that hold at which the whole of it fits.
// Spells that get the same moment share one wind-down.
// - It doesn't begin before `now`. For a spell that's past, one that was due before then was an
//   earlier plan's to fire, so it's left out. Any other is put off.
// - There's no time for it if it has to follow a hold that never ends, or if one of its steps would
//   begin after the last Moment. The plan then ends with the plant on.
//
// With no wind-down actions, the same goes for a wind-down that takes no time and has no steps.

part of peakshave

// All of a plan's steps, and whether some lean spell is left with no time for a wind-down.
data Schedule { steps: List<Step>, ends_with_plant_on: Bool }

// When a wind-down begins, and the crossing of a lean spell that it follows.
data WindDown { start: Moment, after: Crossing }

// Adds the wind-downs to the steps that answer these spells, which keep their times and order.
fn Planner.with_wind_downs(
  self,
  take steps: List<Step>,
  spells: [Spell],
  forecast: Forecast,
  this_hour: Size,
  now: Moment,
  grace: Span,
) -> Schedule {
  proved require timetable.is_safe(steps) and are_by_time(steps)
  proved require every step in steps { @is_wanted(step, now, grace) }

  spec closing = result.steps.filter(step => step.winds_down())

  claim result.steps.filter(step => not step.winds_down()) == old steps
  claim timetable.is_safe(result.steps) and are_by_time(result.steps)
  claim are_whole(closing, @actions_for(:wind_down), now, grace)
  claim every step in closing { spares(step, old steps, spells) }
  claim if forecast.fits_calendar() {
    every step in closing { @spares_peaks(forecast, step) }
  }

  actions = @actions.get(:wind_down) else []
  holds = @holds(steps, spells, actions, forecast, this_hour)
  found = find_wind_downs(holds, actions, now, grace)
  closing_steps = wind_down_steps(found.wind_downs, actions, grace)

  // These are what `merge` and the claims need, and they follow from keeping clear of the holds.
  prove every step in closing_steps { actions.has(step.action) and step.winds_down() }
  prove every step in closing_steps {
    every _, hold in holds {
      hold.until <= step.fires_at.micros() or latest_end(step) <= hold.from
    }
  }

  prove every step in steps { not step.winds_down() }
  prove every step in closing_steps { spares(step, steps, spells) }

  Schedule {
    steps: merge(steps, closing_steps, actions.size, holds),
    ends_with_plant_on: found.ends_with_plant_on,
  }
}

// The step is clear of the time for which each lean spell is live, as far as its gas and steps say.
spec fn spares(closing: Step, steps: [Step], spells: [Spell]) -> Bool {
  every spell in spells {
    spell.crossing.limit != :lower
      or (not spell.includes_last_hour
        and spell.gone_at <= closing.fires_at
        and every step in steps {
          not is_for(step, spell.crossing) or latest_end(step) <= closing.fires_at.micros()
        })
      or (latest_end(closing) <= spell.begins_at.micros() and every step in steps {
        not is_for(step, spell.crossing) or latest_end(closing) <= step.fires_at.micros()
      })
  }
}

// The wind-downs that there's time for, in order, and whether there's no time for one more.
data Found { wind_downs: List<WindDown>, ends_with_plant_on: Bool }

// Goes through the holds in order, and puts a wind-down in each gap that lean spells are waiting
// for.
fn find_wind_downs(holds: Map<Holder, Hold>, actions: [Action], now: Moment, grace: Span) -> Found {
  claim are_one_after_another(result.wind_downs, actions, grace)
  claim every wind_down in result.wind_downs { wind_down.start >= now }
  claim every wind_down in result.wind_downs {
    start = wind_down.start.micros()
    every _, hold in holds {
      hold.until <= start or start + length_of(actions, grace) <= hold.from
    }
  }

  length = time_for(actions, grace)
  until_last_step = time_for(actions[..max(actions.size - 1, 0)], grace)
  var in_order = holds.entry_list()
  in_order.sort_by(entry => (entry.value.from, entry.value.until))

  // `free_from` is when the holds so far are all over.
  var wind_downs = List<WindDown>(), free_from = -end_of_time, waiting = Waiting {}
  for at, entry in in_order {
    invariant every done in in_order[..at] { done.value.until <= free_from }
    invariant every wind_down in wind_downs {
      start = wind_down.start.micros()
      (every other in in_order {
        other.value.until <= start or start + length <= other.value.from
      }) and (at == in_order.size or start + length <= max(free_from, in_order[at].value.from))
    }

    free_from = max(free_from, entry.value.until)
    match entry.key {
      :crossing(crossing) => if crossing.limit is :lower { waiting.latest = crossing }
      :past_spell(crossing) => waiting.latest_past = crossing
      :peak(_) => {}
    }

    start = if waiting.latest is none { free_from } else { max(free_from, now.micros()) }
    if in_order.get(at + 1) is some(next) and not next.value.leaves_room(start, length) { continue }

    after = waiting.latest else waiting.latest_past else continue
    is_overdue = start < now.micros()
    if not is_overdue {
      has_no_time = start == end_of_time or until_last_step > i128(last_moment) - start
      if has_no_time { return Found { wind_downs, ends_with_plant_on: true } }
      wind_downs.push(WindDown { start: Moment.epoch() + 1us * start, after })
    }

    waiting = Waiting {}
  }

  Found { wind_downs, ends_with_plant_on: false }
}

// Of the lean spells that have no wind-down yet, the latest that isn't past and the latest that is.
data Waiting { latest: read Crossing? = none, latest_past: read Crossing? = none }

// A wind-down that begins then comes before the hold. It may touch it.
fn Hold.leaves_room(self, start: Int, length: i128) -> Bool {
  start < @until and length <= i128(@from) - start
}

// How long these actions take one after another, in microseconds.
fn time_for(actions: [Action], grace: Span) -> i128 {
  claim result == length_of(actions, grace)

  actions.sum(action => i128(grace.micros() + action.duration.micros()))
}

// The steps of every wind-down, in order.
fn wind_down_steps(wind_downs: [WindDown], actions: [Action], grace: Span) -> List<Step> {
  proved require are_one_after_another(wind_downs, actions, grace)

  spec length = length_of(actions, grace)

  claim are_whole(result, actions, wind_downs.first()?.start else Moment.epoch(), grace)
  claim are_one_at_a_time(result)
  claim every step in result {
    any wind_down in wind_downs { is_inside(step, wind_down, length) }
  }

  var steps = List<Step>()
  for at, wind_down in wind_downs {
    invariant every step in steps {
      any done in wind_downs[..at] { is_inside(step, done, length) }
    }

    steps.append(wind_down.steps(actions, grace))
  }

  steps
}

// Each is over before the next begins, and all their steps begin by the last Moment.
spec fn are_one_after_another(wind_downs: [WindDown], actions: [Action], grace: Span) -> Bool {
  every j in 0..wind_downs.size {
    wind_downs[j].fits_calendar(actions, grace) and every i in 0..j {
      wind_downs[i].start.micros() + length_of(actions, grace) <= wind_downs[j].start.micros()
    }
  }
}

spec fn WindDown.fits_calendar(self, actions: [Action], grace: Span) -> Bool {
  @start.micros() + length_of(actions[..max(actions.size - 1, 0)], grace) <= last_moment
}

spec fn length_of(actions: [Action], grace: Span) -> Int {
  actions.sum(action => grace.micros() + action.duration.micros())
}

spec fn is_inside(step: Step, wind_down: WindDown, length: Int) -> Bool {
  wind_down.start <= step.fires_at and latest_end(step) <= wind_down.start.micros() + length
}

spec fn are_one_at_a_time(steps: [Step]) -> Bool {
  every j in 0..steps.size {
    every i in 0..j { latest_end(steps[i]) <= steps[j].fires_at.micros() }
  }
}

// Each step is planned for when the one before is over.
fn WindDown.steps(self, actions: [Action], grace: Span) -> List<Step> {
  proved require @fits_calendar(actions, grace)

  claim result.size == actions.size
  claim every i in 0..result.size {
    result[i].action == actions[i]
      and result[i].crossing == @after
      and result[i].grace == grace
      and (i == 0 or latest_end(result[i - 1]) == result[i].fires_at.micros())
  }

  claim are_one_at_a_time(result)
  claim every step in result { is_inside(step, self, length_of(actions, grace)) }

  var steps = List<Step>(), fires_at = @start
  for at, action in actions {
    invariant steps.size == at
      and (at == actions.size
        or fires_at.micros() == @start.micros() + length_of(actions[..at], grace))
    invariant @start <= fires_at
      and (at == 0
        or latest_end(steps[at - 1]) == @start.micros() + length_of(actions[..at], grace))

    steps.push(Step { action, crossing: @after, fires_at, grace })
    fires_at = fires_at + grace + action.duration
  }

  steps
}

// Puts the steps of wind-downs, which have `per_wind_down` each, among those that answer crossings.
fn merge(
  take steps: List<Step>,
  closing: [Step],
  per_wind_down: Size,
  holds: Map<Holder, Hold>,
) -> List<Step> {
  require per_wind_down > 0 or closing.is_empty()
  proved require timetable.is_safe(steps) and are_by_time(steps) and are_one_at_a_time(closing)
  proved require (every step in steps { not step.winds_down() })
    and every step in closing { step.winds_down() }
  proved require every step in closing {
    every other in steps { not timetable.may_overlap(step, other) }
  }

  claim result.filter(step => not step.winds_down()) == old steps
  claim result.filter(step => step.winds_down()) == closing
  claim timetable.is_safe(result) and are_by_time(result)

  // This saves copying them all.
  if closing.is_empty() { return steps }

  var merged = List<Step>(), next = 0, next_closing = 0
  while next < steps.size or next_closing < closing.size {
    invariant 0 <= next <= steps.size and 0 <= next_closing <= closing.size
    invariant merged.filter(step => not step.winds_down()) == steps[..next]
    invariant merged.filter(step => step.winds_down()) == closing[..next_closing]
    invariant timetable.is_safe(merged) and are_by_time(merged)
    invariant every done in merged {
      every i in next..steps.size {
        done.fires_at <= steps[i].fires_at and not timetable.may_overlap(done, steps[i])
      }
    }

    invariant every done in merged {
      every i in next_closing..closing.size {
        done.fires_at <= closing[i].fires_at and not timetable.may_overlap(done, closing[i])
      }
    }

    is_crossings_turn = if next < steps.size and next_closing < closing.size {
      began = closing[next_closing - next_closing % per_wind_down].fires_at
      goes_before(steps[next], closing[next_closing], began, holds)
    } else {
      next < steps.size
    }

    if is_crossings_turn {
      merged.push(steps[next])
      next += 1
    } else {
      merged.push(closing[next_closing])
      next_closing += 1
    }
  }

  merged
}

// Whether a crossing's step fires before one of the wind-down that `began` then. With no grace,
// they can tie where the wind-down only touches that crossing's hold, and it has to keep to its
// side.
fn goes_before(step: Step, closing: Step, began: Moment, holds: Map<Holder, Hold>) -> Bool {
  if step.fires_at != closing.fires_at { return step.fires_at < closing.fires_at }

  not step.crossings()
    .any(crossing => holds.get(:crossing(crossing)) is some(hold) and hold.until > began.micros())
}
