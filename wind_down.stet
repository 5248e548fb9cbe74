// Fits a wind-down in after each lean spell, around the steps that answer crossings.

part of peakshave

// A time that no wind-down may overlap, in microseconds.
data Hold { from: Int, until: Int }

// When a spell that stays live is over, which is later than any Moment.
const end_of_time = 1 << 62

// When a wind-down begins, in microseconds, and the crossing of a lean spell that it follows.
data WindDown { start: Int, after: Crossing }

// Adds the wind-downs to the steps that answer these spells, which keep their times and order.
fn Planner.with_wind_downs(
  self,
  take steps: List<Step>,
  spells: [Spell],
  now: Moment,
  grace: Span,
) -> List<Step> {
  actions = @actions.get((none, none)) else return steps
  holds = @holds(steps, spells, actions)
  length = actions.sum(action => i128(grace.micros() + action.duration.micros()))

  var merged = List<Step>(), next = 0
  for wind_down in find_gaps(holds, length, now) {
    for step in wind_down.steps(actions, grace) {
      while next < steps.size and goes_before(steps[next], step, wind_down, holds) {
        merged.push(steps[next])
        next += 1
      }

      merged.push(step)
    }
  }

  merged.extend(steps[next..])
  merged
}

// When each lean spell is live, and when each other crossing that uses any of the wind-down's
// equipment has its steps.
fn Planner.holds(self, steps: [Step], spells: [Spell], actions: [Action]) -> Map<Crossing, Hold> {
  var holds = Map<Crossing, Hold>()

  // This is all of a missed spell's hold. One that's answered has a step at least this early.
  for spell in spells {
    if spell.crossing.limit is :lower {
      lead = @answering(spell.crossing).first()?.lead else 0s
      until = if spell.includes_last_hour { end_of_time } else { spell.gone_at.micros() }
      widen(edit holds, spell.crossing, Hold {
        from: spell.begins_at.micros() - lead.micros(),
        until,
      })
    }
  }

  for step in steps {
    if step.crossing.limit is :lower or share_equipment(@answering(step.crossing), actions) {
      from = step.fires_at.micros()
      hold = Hold { from, until: from + step.grace.micros() + step.action.duration.micros() }
      for crossing in step.crossings() { widen(edit holds, crossing, hold) }
    }
  }

  holds
}

fn share_equipment(actions: [Action], others: [Action]) -> Bool {
  actions.any(action => others.any(other => other.equipment == action.equipment))
}

fn widen(edit holds: Map<Crossing, Hold>, crossing: Crossing, by: Hold) {
  edit hold = holds.get_or_insert(crossing, by)
  hold = Hold { from: min(hold.from, by.from), until: max(hold.until, by.until) }
}

// Finds the first gap of this length after each lean spell's hold. They're in order, and spells
// that get the same one share it.
fn find_gaps(holds: Map<Crossing, Hold>, length: i128, now: Moment) -> List<WindDown> {
  var in_order = holds.entry_list()
  in_order.sort_by(entry => (entry.value.from, entry.value.until))

  // `start` is when the holds so far are all over, and `waiting` is the latest lean spell among
  // them, unless it has its wind-down.
  var gaps = List<WindDown>(), start = now.micros(), waiting: Crossing? = none
  for entry in in_order {
    hold = entry.value
    if start < hold.until {
      if waiting is some(after) and length <= hold.from - start {
        gaps.push(WindDown { start, after })
        waiting = none
      }

      start = hold.until
    }

    if entry.key.limit is :lower { waiting = entry.key }
  }

  if waiting is some(after) { gaps.push(WindDown { start, after }) }
  gaps
}

// Each step is planned for when the one before is over. There are none if one would come after the
// last Moment, as they do after a spell that stays live.
fn WindDown.steps(self, actions: [Action], grace: Span) -> List<Step> {
  var steps = List<Step>(), time = @start
  for action in actions {
    fires_at = Moment.checked_from_micros(time) else return []
    steps.push(Step { action, crossing: @after, fires_at, grace })
    time += grace.micros() + action.duration.micros()
  }

  steps
}

// Whether a crossing's step fires before one of a wind-down's. With no grace, they can tie even if
// the wind-down only touches that crossing's hold, and then it has to keep to its own side.
fn goes_before(step: Step, closing: Step, wind_down: WindDown, holds: Map<Crossing, Hold>) -> Bool {
  if step.fires_at != closing.fires_at { return step.fires_at < closing.fires_at }

  not step.crossings()
    .any(crossing => holds.get(crossing) is some(hold) and hold.until > wind_down.start)
}
