// Gives each action a firing time that's early enough, and at which its equipment is free.

import ./forecast { Crossing, Limit, Spell }

pub type Span = Duration where it >= 0s

// Something to do whenever gas is going to cross a limit, or to wind the plant down afterward.
pub data Action {
  name: Text,
  // None for a plant action, which serves every district with no actions of its own for the limit.
  district: Text?,
  // None for a wind-down action, which has no district or lead either.
  limit: Limit?,
  equipment: Text,
  // How long before the crossing it has to fire, on top of the travel delay.
  lead: Span,
  // How long it ties up its equipment.
  duration: Span,
} where limit is not none or (district is none and lead == 0s)

// Something to do once lean gas has left the plant, such as closing the valve.
pub fn Action.wind_down(name: Str, equipment: Str, duration: Span) -> Action {
  Action { name, district: none, limit: none, equipment, lead: 0s, duration }
}

// One firing of an action. It may happen at any time from `fires_at` until `grace` after that.
pub data Step {
  action: Action,
  // The first crossing that it answers, which sets its time. A wind-down's step answers none, and
  // has the crossing of a lean spell that it follows.
  crossing: Crossing,
  // The other crossings in a plant action's episode.
  joined: List<Crossing> = [],
  fires_at: Moment,
  grace: Span,
}

// Every crossing that the step answers, in the order that their gas begins to leave.
pub fn Step.crossings(self) -> List<Crossing> {
  claim every crossing: Crossing {
    result.has(crossing) == (not @winds_down() and is_for(self, crossing))
  }

  if @winds_down() { [] } else { [@crossing].list() + @joined }
}

pub fn Step.winds_down(self) -> Bool { @action.limit is none }

pub spec fn is_for(step: Step, crossing: Crossing) -> Bool {
  step.crossing == crossing or step.joined.has(crossing)
}

// The rules are in microseconds, since sums of Moments and Durations are clamped.
pub spec fn is_in_time(step: Step, fired: Moment) -> Bool { meets_lead(step, fired.micros()) }

// Firing then is at least the lead and the delay ahead of every crossing that the step answers.
spec fn meets_lead(step: Step, fired: Int) -> Bool {
  ready = fired + step.action.lead.micros()
  step.winds_down()
    or (is_ahead_of(ready, step.crossing)
      and every crossing in step.joined { is_ahead_of(ready, crossing) })
}

spec fn is_ahead_of(time: Int, crossing: Crossing) -> Bool {
  crossing.delay is some(delay) and time + delay.micros() <= crossing.at.micros()
}

pub spec fn leaves_no_sooner(crossing: Crossing, than: Crossing) -> Bool {
  than.delay is some(delay) and is_ahead_of(than.at.micros() - delay.micros(), crossing)
}

pub spec fn allows(step: Step, fired: Moment) -> Bool {
  step.fires_at.micros() <= fired.micros() <= step.fires_at.micros() + step.grace.micros()
}

// The step meets its lead time even if it fires at the end of its grace.
pub spec fn is_early_enough(step: Step) -> Bool {
  meets_lead(step, step.fires_at.micros() + step.grace.micros())
}

pub spec fn latest_end(step: Step) -> Int {
  step.fires_at.micros() + step.grace.micros() + step.action.duration.micros()
}

pub spec fn may_overlap(a: Step, b: Step) -> Bool {
  a.action.equipment == b.action.equipment
    and a.fires_at.micros() < latest_end(b)
    and b.fires_at.micros() < latest_end(a)
}

pub spec fn is_safe(steps: [Step]) -> Bool {
  (every step in steps { is_early_enough(step) }) and every i in 0..steps.size {
    every j in 0..steps.size { i == j or not may_overlap(steps[i], steps[j]) }
  }
}

// Once a crossing has used some equipment, no step for the opposite limit touches it until all of
// that crossing's steps are over.
pub spec fn keeps_limits_apart(steps: [Step]) -> Bool {
  every used in steps {
    every opposite in steps {
      opposite.crossing.limit == used.crossing.limit
        or opposite.action.equipment != used.action.equipment
        or latest_end(opposite) <= used.fires_at.micros()
        or every step in steps {
          step.crossing != used.crossing or latest_end(step) <= opposite.fires_at.micros()
        }
    }
  }
}

pub spec fn ready_at(step: Step) -> Int { step.fires_at.micros() + step.action.lead.micros() }

pub spec fn takes_effect(step: Step) -> Int { ready_at(step) + step.grace.micros() }

// The steps are these actions in reverse, and each is ahead of those that follow it by at least the
// difference in their leads.
pub spec fn answers(steps: [Step], crossing: Crossing, actions: [Action]) -> Bool {
  steps.size == actions.size and every i in 0..steps.size {
    steps[i].crossing == crossing
      and steps[i].action == actions[actions.size - 1 - i]
      and every j in 0..i { ready_at(steps[i]) <= ready_at(steps[j]) }
  }
}

spec fn latest_start(crossing: Crossing, action: Action, grace: Span) -> Int {
  crossing.at.micros() - (crossing.delay else 0s).micros() - action.lead.micros() - grace.micros()
}

// When the action would free its equipment, if it fired as late as it can.
spec fn frees_at(crossing: Crossing, action: Action, grace: Span) -> Int {
  latest_start(crossing, action, grace) + grace.micros() + action.duration.micros()
}

// There's time for each action to fire as late as it can, and then none of them clash.
pub spec fn fits_alone(crossing: Crossing, actions: [Action], now: Moment, grace: Span) -> Bool {
  every j in 0..actions.size {
    start = latest_start(crossing, actions[j], grace)
    start >= now.micros() and every i in 0..j {
      actions[i].equipment != actions[j].equipment or frees_at(crossing, actions[i], grace) <= start
    }
  }
}

// The step needs some equipment before one of these actions would be done with it, or, if it's for
// the opposite limit, before they would all be over.
pub spec fn is_in_the_way(step: Step, crossing: Crossing, actions: [Action]) -> Bool {
  any action in actions {
    action.equipment == step.action.equipment and any other in actions {
      (other == action or step.crossing.limit != crossing.limit)
        and step.fires_at.micros() < frees_at(crossing, other, step.grace)
    }
  }
}

// A spell that's to be answered. None of its actions may take effect before `clear_at`, when all
// the opposite gas that they would make worse is gone.
pub data Request { spell: read Spell, clear_at: Moment? }

// Why a crossing has no steps.
pub type Reason = no_action | too_late | forecast_starts_too_late

// A piece of equipment, and the limit that it's used for.
type Use = (Text, Limit)

spec fn use_of(step: Step) -> Use { (step.action.equipment, step.crossing.limit) }

// It's filled backward in time. Each step goes ahead of those that its equipment already has, so a
// clash can make an action earlier, but can't swap an opening and the closing that follows it.
pub type Timetable {
  pub readonly not_before: Moment,
  pub readonly grace: Span,
  pub readonly steps: List<Step> = [],
  // When each piece of equipment is first needed for each limit, in microseconds.
  busy_from: Map<Use, Int> = Map(),
}
  claim is_safe(@steps)
  claim every step in @steps { step.fires_at >= @not_before and step.grace == @grace }
  claim covers(@busy_from, @steps) and is_needed(@busy_from, @steps)

spec fn covers(busy_from: Map<Use, Int>, steps: [Step]) -> Bool {
  every step in steps {
    busy_from.get(use_of(step)) is some(first) and first <= step.fires_at.micros()
  }
}

spec fn is_needed(busy_from: Map<Use, Int>, steps: [Step]) -> Bool {
  every key, first in busy_from {
    any step in steps { use_of(step) == key and step.fires_at.micros() == first }
  }
}

pub fn Timetable.new(not_before: Moment, grace: Span) -> Timetable {
  claim result.not_before == not_before and result.grace == grace and result.steps.is_empty()

  Timetable { not_before, grace }
}

// Adds a step for each of a crossing's actions, or else for none, and says why. The actions are
// given in the order that they fire, which is longest lead first. None may take effect before
// `clear_at`. The steps also answer the spells that have `joined` it, whose gas begins to leave no
// sooner.
pub fn Timetable.add(
  edit self,
  crossing: Crossing,
  actions: [Action],
  clear_at: Moment? = none,
  joined: [Request] = [],
) -> Reason? {
  proved require every request in joined { leaves_no_sooner(request.spell.crossing, crossing) }

  claim if result is not none { identical(self, old self) }
  claim every step in @steps[old @steps.size..] {
    step.joined == joined.map(request => request.spell.crossing)
  }

  claim if result is none {
    (old @steps).is_prefix_of(@steps) and answers(@steps[old @steps.size..], crossing, actions)
  }

  claim if keeps_limits_apart(old @steps)
      and not any step in old @steps { step.crossing == crossing } {
    keeps_limits_apart(@steps)
  }

  claim if clear_at is some(time) {
    every step in @steps[old @steps.size..] { takes_effect(step) >= time.micros() }
  }

  claim @not_before == old @not_before and @grace == old @grace
  claim (result == :no_action) == actions.is_empty()
  claim (result == :forecast_starts_too_late) == (not actions.is_empty() and crossing.delay is none)

  spec has_room = fits_alone(crossing, actions, old @not_before, old @grace)
    and not any step in old @steps { is_in_the_way(step, crossing, actions) }
    and not crossing.leaves_before(clear_at)
  claim if has_room { result != :too_late }

  if actions.is_empty() { return :no_action }
  delay = crossing.delay else return :forecast_starts_too_late

  // An action for the opposite limit may undo any of these, so they all have to be over by then.
  over_by = @first_needed(actions, crossing.limit.opposite())

  // Nothing is kept until every action has fitted. `booked` overrides `@busy_from` until then.
  var added = List<Step>(), booked = Map<Use, Int>()

  // Once an action has been moved earlier, those before it move as far, so that a vaporizer keeps
  // its head start on a valve.
  var moved_by = 0
  for at, action in reverse actions {
    invariant is_safe(@steps + added) and covers(booked, added)
    invariant every key, time in booked {
      if @busy_from.get(key) is some(was) { time <= was }
    }

    invariant every step in added { step.fires_at >= @not_before and step.grace == @grace }
    invariant every step in added {
      if over_by is some(time) { latest_end(step) <= time }
    }

    invariant every step in added { step.crossing == crossing }
    invariant 0 <= moved_by and is_needed(booked, added)
    invariant if has_room {
      moved_by == 0 and every key, time in booked {
        any j in at..actions.size {
          actions[j].equipment == key.0 and time == latest_start(crossing, actions[j], @grace)
        }
      }
    }

    latest = crossing.at.micros() - delay.micros() - action.lead.micros() - @grace.micros()
    var start = latest - moved_by
    key = (action.equipment, crossing.limit)
    held_for = @grace.micros() + action.duration.micros()
    if (booked.get(key) else @busy_from.get(key)) is some(needed) {
      start = min(start, needed - held_for)
    }

    if over_by is some(needed) { start = min(start, needed - held_for) }

    if start < @not_before.micros() { return :too_late }

    effective = start + @grace.micros() + action.lead.micros()
    if clear_at is some(time) and effective < time.micros() { return :too_late }

    fires_at = Moment.checked_from_micros(start) else panic("it's between two moments")
    step = Step { action, crossing, fires_at, grace: @grace }
    prove every other in @steps { not may_overlap(step, other) }
    prove every other in added { not may_overlap(step, other) }
    added.push(step)
    booked[key] = start
    moved_by = latest - start
  }

  // This is left until now, since a long episode may be tried many times.
  spec unshared = added
  for edit step in added { step.joined = joined.map(request => request.spell.crossing) }
  prove added.size == unshared.size and every i in 0..added.size {
    added[i] == Step { ..unshared[i], joined: joined.map(request => request.spell.crossing) }
  }

  @steps.append(added)
  for key, time in booked {
    invariant every other: Use {
      @busy_from.get(other)
        == if booked.has(other) and not _rest.has(other) {
          booked.get(other)
        } else {
          (old @busy_from).get(other)
        }
    }

    @busy_from[key] = time
  }

  prove is_needed(booked, @steps) and is_needed(old @busy_from, @steps)

  none
}

// When any of these actions' equipment is first needed for a limit, in microseconds.
fn Timetable.first_needed(self, actions: [Action], limit: Limit) -> Int? {
  claim every action in actions {
    if @busy_from.get((action.equipment, limit)) is some(time) {
      result is some(first) and first <= time
    }
  }

  claim if result is some(first) {
    any action in actions { @busy_from.get((action.equipment, limit)) == first }
  }

  actions.filter_map(action => @busy_from.get((action.equipment, limit))).min()
}

// Returns the steps in the order that they fire.
pub fn Timetable.into_steps(take self) -> List<Step> {
  claim is_safe(result) and is_permutation(result, old @steps)
  claim every j in 0..result.size {
    every i in 0..j {
      result[i].fires_at < result[j].fires_at
        or (result[i].fires_at == result[j].fires_at
          and appears_before(old @steps, result[j], result[i]))
    }
  }

  // Steps that tie have to stay in the order of their actions, which is the reverse of this one.
  var steps = take @steps
  steps.reverse()
  steps.sort_by(step => step.fires_at)
  steps
}
