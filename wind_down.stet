// Fits a wind-down in after each lean spell, around the steps that answer crossings.

part of peakshave

// A time that no wind-down may overlap, in microseconds.
data Hold { from: Int, until: Int } where from <= until

// When a spell that stays live is over, which is later than any Moment.
const end_of_time = 1 << 62

// When a wind-down begins, in microseconds, and the crossing of a lean spell that it follows.
data WindDown { start: Int, after: Crossing }

// Adds the wind-downs to the steps that answer these spells, which keep their times and order.
fn Planner.with_wind_downs(
  self,
  take steps: List<Step>,
  spells: [Spell],
  now: Moment,
  grace: Span,
) -> List<Step> {
  proved require timetable.is_safe(steps) and are_by_time(steps)
  proved require every step in steps { @is_wanted(step, now, grace) }

  spec closing = result.filter(step => step.winds_down())

  claim result.filter(step => not step.winds_down()) == old steps
  claim timetable.is_safe(result) and are_by_time(result)
  claim are_whole(closing, @actions_for(none, none), now, grace)
  claim every step in closing { spares(step, old steps, spells) }

  actions = @actions.get((none, none)) else return steps
  holds = @holds(steps, spells, actions)
  closing_steps = wind_down_steps(holds, actions, now, grace)
  prove every step in closing_steps { actions.has(step.action) and step.winds_down() }
  prove every step in steps { not step.winds_down() }
  prove every step in closing_steps { spares(step, steps, spells) }
  prove every step in closing_steps {
    every other in steps { not timetable.may_overlap(step, other) }
  }

  merge(steps, closing_steps, actions.size, holds)
}

// The step is clear of the time for which each lean spell is live, as far as its gas and steps say.
spec fn spares(closing: Step, steps: [Step], spells: [Spell]) -> Bool {
  every spell in spells {
    spell.crossing.limit != :lower
      or (not spell.includes_last_hour
        and spell.gone_at <= closing.fires_at
        and every step in steps {
          not is_for(step, spell.crossing) or latest_end(step) <= closing.fires_at.micros()
        })
      or (latest_end(closing) <= spell.begins_at.micros() and every step in steps {
        not is_for(step, spell.crossing) or latest_end(closing) <= step.fires_at.micros()
      })
  }
}

// When each lean spell is live, and when each other crossing that uses any of the wind-down's
// equipment has its steps.
fn Planner.holds(self, steps: [Step], spells: [Spell], actions: [Action]) -> Map<Crossing, Hold> {
  claim holds_gas(result, spells)
  claim every step in steps {
    if @is_in_the_way(step, actions) { holds_step(result, step) }
  }

  var holds = Map<Crossing, Hold>()

  // This is all of a missed spell's hold. One that's answered has a step at least this early.
  for at, spell in spells {
    invariant holds_gas(holds, spells[..at])

    if spell.crossing.limit is :lower {
      lead = @answering(spell.crossing).first()?.lead else 0s
      from = spell.begins_at.micros() - lead.micros()
      until = if spell.includes_last_hour { end_of_time } else { spell.gone_at.micros() }

      // Those can be out of order past the last Moment, where hours share one time.
      widen(edit holds, spell.crossing, Hold { from, until: max(from, until) })
    }
  }

  for at, step in steps {
    invariant every done in steps[..at] {
      if @is_in_the_way(done, actions) { holds_step(holds, done) }
    }

    if @is_in_the_way(step, actions) {
      from = step.fires_at.micros()
      hold = Hold { from, until: from + step.grace.micros() + step.action.duration.micros() }
      crossings = step.crossings()
      spec before = holds
      for i, crossing in crossings {
        invariant every other, was in before { covers(holds, other, was.from, was.until) }
        invariant every done in crossings[..i] { covers(holds, done, hold.from, hold.until) }

        widen(edit holds, crossing, hold)
      }
    }
  }

  holds
}

// The step is for lean gas, or its crossing uses some of the wind-down's equipment.
fn Planner.is_in_the_way(self, step: Step, wind_down: [Action]) -> Bool {
  step.crossing.limit is :lower
    or @answering(step.crossing)
      .any(action => wind_down.any(other => other.equipment == action.equipment))
}

spec fn covers(holds: Map<Crossing, Hold>, crossing: Crossing, from: Int, until: Int) -> Bool {
  holds.get(crossing) is some(hold) and hold.from <= from and until <= hold.until
}

spec fn holds_gas(holds: Map<Crossing, Hold>, spells: [Spell]) -> Bool {
  every spell in spells {
    until = if spell.includes_last_hour { end_of_time } else { spell.gone_at.micros() }
    spell.crossing.limit != :lower or covers(holds, spell.crossing, spell.begins_at.micros(), until)
  }
}

spec fn holds_step(holds: Map<Crossing, Hold>, step: Step) -> Bool {
  (from, until) = (step.fires_at.micros(), latest_end(step))
  step.winds_down()
    or (covers(holds, step.crossing, from, until)
      and every crossing in step.joined { covers(holds, crossing, from, until) })
}

fn widen(edit holds: Map<Crossing, Hold>, crossing: Crossing, by: Hold) {
  claim covers(holds, crossing, by.from, by.until)
  claim every other, was in old holds { covers(holds, other, was.from, was.until) }

  edit hold = holds.get_or_insert(crossing, by)
  hold = Hold { from: min(hold.from, by.from), until: max(hold.until, by.until) }
}

// Finds the first gap of this length after each lean spell's hold. They're in order, and spells
// that get the same one share it.
fn find_gaps(holds: Map<Crossing, Hold>, length: i128, now: Moment) -> List<WindDown> {
  proved require length >= 0

  claim every gap in result {
    gap.start >= now.micros()
      and every _, hold in holds { hold.until <= gap.start or gap.start + length <= hold.from }
  }

  claim every j in 0..result.size {
    every i in 0..j { result[i].start + length <= result[j].start }
  }

  var in_order = holds.entry_list()
  in_order.sort_by(entry => (entry.value.from, entry.value.until))

  // `start` is when the holds so far are all over, and `waiting` is the latest lean spell among
  // them, unless it has its wind-down.
  var gaps = List<WindDown>(), start = now.micros(), waiting: Crossing? = none
  for at, entry in in_order {
    invariant now.micros() <= start and every done in in_order[..at] { done.value.until <= start }
    invariant every gap in gaps {
      now.micros() <= gap.start and gap.start + length <= start and every other in in_order {
        other.value.until <= gap.start or gap.start + length <= other.value.from
      }
    }

    hold = entry.value
    if start < hold.until {
      if waiting is some(after) and length <= hold.from - start {
        gaps.push(WindDown { start, after })
        waiting = none
      }

      start = hold.until
    }

    if entry.key.limit is :lower { waiting = entry.key }
  }

  if waiting is some(after) { gaps.push(WindDown { start, after }) }
  gaps
}

// The steps of every wind-down, in order.
fn wind_down_steps(
  holds: Map<Crossing, Hold>,
  actions: [Action],
  now: Moment,
  grace: Span,
) -> List<Step> {
  claim are_whole(result, actions, now, grace) and are_one_at_a_time(result)
  claim every step in result {
    every _, hold in holds {
      hold.until <= step.fires_at.micros() or latest_end(step) <= hold.from
    }
  }

  length = actions.sum(action => i128(grace.micros() + action.duration.micros()))
  gaps = find_gaps(holds, length, now)
  var steps = List<Step>()
  for at, wind_down in gaps {
    invariant every step in steps {
      any gap in gaps[..at] { is_inside(step, gap, length) }
    }

    steps.append(wind_down.steps(actions, grace))
  }

  steps
}

spec fn length_of(actions: [Action], grace: Span) -> Int {
  actions.sum(action => grace.micros() + action.duration.micros())
}

spec fn is_inside(step: Step, wind_down: WindDown, length: Int) -> Bool {
  wind_down.start <= step.fires_at.micros() and latest_end(step) <= wind_down.start + length
}

spec fn are_one_at_a_time(steps: [Step]) -> Bool {
  every j in 0..steps.size {
    every i in 0..j { latest_end(steps[i]) <= steps[j].fires_at.micros() }
  }
}

// Each step is planned for when the one before is over. There are none if one would come after the
// last Moment, as they do after a spell that stays live.
fn WindDown.steps(self, actions: [Action], grace: Span) -> List<Step> {
  claim result.is_empty() or result.size == actions.size
  claim every i in 0..result.size {
    result[i].action == actions[i]
      and result[i].crossing == @after
      and result[i].grace == grace
      and (i == 0 or latest_end(result[i - 1]) == result[i].fires_at.micros())
  }

  claim are_one_at_a_time(result)
  claim every step in result { is_inside(step, self, length_of(actions, grace)) }

  var steps = List<Step>(), time = @start
  for at, action in actions {
    invariant steps.size == at and time == @start + length_of(actions[..at], grace)
    invariant @start <= time and (at == 0 or latest_end(steps[at - 1]) == time)

    fires_at = Moment.checked_from_micros(time) else return []
    steps.push(Step { action, crossing: @after, fires_at, grace })
    time += grace.micros() + action.duration.micros()
  }

  steps
}

// Puts the steps of wind-downs, which have `per_wind_down` each, among those that answer crossings.
fn merge(
  steps: [Step],
  closing: [Step],
  per_wind_down: Size,
  holds: Map<Crossing, Hold>,
) -> List<Step> {
  require per_wind_down > 0
  proved require timetable.is_safe(steps) and are_by_time(steps) and are_one_at_a_time(closing)
  proved require (every step in steps { not step.winds_down() })
    and every step in closing { step.winds_down() }
  proved require every step in closing {
    every other in steps { not timetable.may_overlap(step, other) }
  }

  claim result.filter(step => not step.winds_down()) == steps
  claim result.filter(step => step.winds_down()) == closing
  claim timetable.is_safe(result) and are_by_time(result)

  var merged = List<Step>(), next = 0, next_closing = 0
  while next < steps.size or next_closing < closing.size {
    invariant 0 <= next <= steps.size and 0 <= next_closing <= closing.size
    invariant merged.filter(step => not step.winds_down()) == steps[..next]
    invariant merged.filter(step => step.winds_down()) == closing[..next_closing]
    invariant timetable.is_safe(merged) and are_by_time(merged)
    invariant every done in merged {
      every i in next..steps.size {
        done.fires_at <= steps[i].fires_at and not timetable.may_overlap(done, steps[i])
      }
    }

    invariant every done in merged {
      every i in next_closing..closing.size {
        done.fires_at <= closing[i].fires_at and not timetable.may_overlap(done, closing[i])
      }
    }

    is_crossings_turn = if next < steps.size and next_closing < closing.size {
      began = closing[next_closing - next_closing % per_wind_down].fires_at
      goes_before(steps[next], closing[next_closing], began, holds)
    } else {
      next < steps.size
    }

    if is_crossings_turn {
      merged.push(steps[next])
      next += 1
    } else {
      merged.push(closing[next_closing])
      next_closing += 1
    }
  }

  merged
}

// Whether a crossing's step fires before one of the wind-down that `began` then. With no grace,
// they can tie where the wind-down only touches that crossing's hold, and it has to keep to its
// side.
fn goes_before(step: Step, closing: Step, began: Moment, holds: Map<Crossing, Hold>) -> Bool {
  if step.fires_at != closing.fires_at { return step.fires_at < closing.fires_at }

  not step.crossings()
    .any(crossing => holds.get(crossing) is some(hold) and hold.until > began.micros())
}
