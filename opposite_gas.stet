// Holds a crossing back for other districts' gas beyond the other limit, which its actions would
// make worse if they used the same equipment.

part of peakshave

// Puts off each spell's `clear_at` until the gas of every spell that holds it back has left.
fn Planner.hold_back(self, edit spells: List<Spell>) {
  claim spells.size == old spells.size
  claim every i in 0..spells.size { @is_held_back(spells[i], (old spells)[i], old spells) }

  // Often they're all lean, and then there's no need to sort them.
  if spells.all(spell => spell.crossing.limit == spells[0].crossing.limit) { return }

  times = @others_clear_times(spells)
  for at, time in times {
    if time is some(gone_at) { spells[at].clear_at = later_of(spells[at].clear_at, gone_at) }
  }
}

// The spell is as it was, but is clear no sooner than those that hold it back are gone.
spec fn Planner.is_held_back(self, spell: Spell, was: Spell, spells: [Spell]) -> Bool {
  spell == Spell { ..was, clear_at: spell.clear_at }
    and (if was.clear_at is some(own) { spell.clear_at is some(time) and own <= time })
    and @outlasts(spell.clear_at, was, spells)
    and (spell.clear_at == was.clear_at or @is_when_one_is_gone(spell.clear_at, was, spells))
}

spec fn Planner.outlasts(self, clear_at: Moment?, spell: Spell, spells: [Spell]) -> Bool {
  every other in spells {
    if @holds_back(other, spell) { clear_at is some(time) and other.gone_at <= time }
  }
}

spec fn Planner.is_when_one_is_gone(
  self,
  clear_at: Moment?,
  spell: Spell,
  spells: [Spell],
) -> Bool {
  clear_at is none
    or any other in spells { @holds_back(other, spell) and clear_at == other.gone_at }
}

spec fn Planner.holds_back(self, other: Spell, spell: Spell) -> Bool {
  other.crossing.district != spell.crossing.district
    and other.crossing.limit != spell.crossing.limit
    and @share_equipment(spell.crossing, other.crossing)
    and turn_to_leave(other) < turn_to_leave(spell)
}

// If two spells' gas begins to leave together, the lean gas is first.
fn turn_to_leave(spell: Spell) -> (Moment, Bool) {
  (spell.begins_at, spell.crossing.limit is :upper)
}

// For each spell, when the gas of all those that hold it back has left the plant.
fn Planner.others_clear_times(self, spells: [Spell]) -> List<Moment?> {
  claim result.size == spells.size
  claim every i in 0..spells.size {
    @outlasts(result[i], spells[i], spells) and @is_when_one_is_gone(result[i], spells[i], spells)
  }

  turns = turns_to_leave(spells)
  var times = List<Moment?>.filled(spells.size, none), so_far = GasSoFar {}
  spec var done: [Spell] = []
  for turn, at in turns {
    invariant done.size == turn and every i in 0..turn { done[i] == spells[turns[i]] }
    invariant @sums_up(so_far, done)
    invariant every i in turns[..turn] {
      @outlasts(times[i], spells[i], spells) and @is_when_one_is_gone(times[i], spells[i], spells)
    }

    spell = spells[at]
    actions = @actions_to_answer(spell.crossing)
    time = so_far.clear_at(spell.crossing, actions)
    prove every other in spells {
      if @holds_back(other, spell) { done.has(other) }
    }

    prove every other in done {
      spells.has(other) and turn_to_leave(other) <= turn_to_leave(spell)
    }

    prove @outlasts(time, spell, spells)
    prove @is_when_one_is_gone(time, spell, spells)
    times[at] = time
    so_far.add(spell, actions)
    spec done = done + [spell]
  }

  times
}

// The spells' positions, in the order that their gas begins to leave.
fn turns_to_leave(spells: [Spell]) -> List<Int> {
  claim every at in result { 0 <= at < spells.size }
  claim every at in 0..spells.size { result.has(at) }
  claim every j in 0..result.size {
    every i in 0..j {
      turn_to_leave(spells[result[i]]) <= turn_to_leave(spells[result[j]])
    }
  }

  List.filled_by(spells.size, at => at).sorted_by(at => turn_to_leave(spells[at]))
}

// The last gas of some spells, for each limit and each piece of equipment that their actions use.
type GasSoFar { last: Map<(Text, Limit), LastGas> = Map() }

// When that gas leaves the plant, and which district it's for. A district's own spells don't count
// here, so the last of all the other districts' is kept too.
data LastGas { district: Text, gone_at: Moment, others_gone_at: Moment? }
  where (others_gone_at else gone_at) <= gone_at

fn LastGas.apart_from(self, district: Str) -> Moment? {
  if district == @district { @others_gone_at } else { @gone_at }
}

fn GasSoFar.gone_at(self, equipment: Str, limit: Limit, apart_from: Str) -> Moment? {
  (try @last.get((equipment, limit))).apart_from(apart_from)
}

// When the other districts' opposite gas has left, for all the equipment that these actions use.
fn GasSoFar.clear_at(self, crossing: Crossing, actions: [Action]) -> Moment? {
  spec limit = crossing.limit.opposite()

  claim every action in actions {
    if @gone_at(action.equipment, limit, crossing.district) is some(time) {
      result is some(last) and time <= last
    }
  }

  claim result is none or any action in actions {
    @gone_at(action.equipment, limit, crossing.district) == result
  }

  actions
    .filter_map(action => @gone_at(action.equipment, crossing.limit.opposite(), crossing.district))
    .max()
}

fn GasSoFar.add(edit self, spell: Spell, actions: [Action]) {
  claim @follows(old self, spell, actions)

  (district, gone_at) = (spell.crossing.district, spell.gone_at)
  for at, action in actions {
    invariant @follows(old self, spell, actions[..at])

    key = (action.equipment, spell.crossing.limit)
    edit last = @last.get(key) else {
      @last[key] = LastGas { district, gone_at, others_gone_at: none }
      continue
    }

    if gone_at > last.gone_at {
      last = LastGas { district, gone_at, others_gone_at: last.apart_from(district) }
    } else if district != last.district {
      last.others_gone_at = later_of(last.others_gone_at, gone_at)
    }
  }
}

fn later_of(time: Moment?, other: Moment) -> Moment { max(time else other, other) }

spec fn GasSoFar.follows(self, before: GasSoFar, spell: Spell, actions: [Action]) -> Bool {
  every equipment: Text {
    every limit: Limit {
      every district: Text {
        was = before.gone_at(equipment, limit, district)
        counts = limit == spell.crossing.limit
          and district != spell.crossing.district
          and any action in actions { action.equipment == equipment }
        @gone_at(equipment, limit, district)
          == if counts { later_of(was, spell.gone_at) } else { was }
      }
    }
  }
}

// Each time that it gives is the latest for these spells.
spec fn Planner.sums_up(self, so_far: GasSoFar, spells: [Spell]) -> Bool {
  every equipment: Text {
    every limit: Limit {
      every district: Text {
        last = so_far.gone_at(equipment, limit, district)
        (every spell in spells {
          if @counts_for(spell, equipment, limit, district) {
            last is some(time) and spell.gone_at <= time
          }
        })
          and (last is none or any spell in spells {
            @counts_for(spell, equipment, limit, district) and last == spell.gone_at
          })
      }
    }
  }
}

spec fn Planner.counts_for(
  self,
  spell: Spell,
  equipment: Text,
  limit: Limit,
  apart_from: Text,
) -> Bool {
  spell.crossing.limit == limit
    and spell.crossing.district != apart_from
    and @needs(spell.crossing, equipment)
}

// Holding a spell back for these holds it back for all the gas in the forecast that it could harm.
proof fn held_spell_waits(
  planner: Planner,
  forecast: Forecast,
  first: Int,
  spells: [Spell],
  was: Spell,
  spell: Spell,
) {
  require spells.has(was),
    planner.is_held_back(spell, was, spells),
    not was.crossing.leaves_before(was.clear_at)
  require every other in spells { planner.foresees(forecast, first, other.crossing) }
  require every other: Crossing {
    if planner.foresees(forecast, first, other) { has_crossing(spells, other) }
  }

  require every other in spells {
    planner.has_true_end(forecast, other)
      and other.begins_at.micros() == other.crossing.begins_to_leave(forecast)
  }

  claim planner.waits_for_others(forecast, first, spell)
}
