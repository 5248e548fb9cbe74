// Works out how long each crossing has to wait for opposite gas. That's earlier gas beyond the
// other limit, which its actions would make worse: its own district's, and another's if their
// actions share equipment.

part of peakshave

// Makes a request for each spell, which is clear once all the gas that it waits for is gone.
fn Planner.requests(self, spells: [Spell]) -> List<Request> {
  claim @are_requests_for(result, spells)

  others = @others_gone_times(spells)
  List.filled_by(spells.size, at => Request {
    spell: spells[at],
    clear_at: later_of(spells[at].opposite_gone_at, others[at]),
  })
}

// Each is clear just when the last of its own district's opposite gas and the others' is gone.
spec fn Planner.are_requests_for(self, requests: [Request], spells: [Spell]) -> Bool {
  requests.size == spells.size and every i in 0..spells.size {
    (spell, clear_at) = (spells[i], requests[i].clear_at)
    requests[i].spell == spell
      and (if spell.opposite_gone_at is some(own) { clear_at is some(time) and own <= time })
      and @outlasts(clear_at, spell, spells)
      and (clear_at == spell.opposite_gone_at or @is_when_one_is_gone(clear_at, spell, spells))
  }
}

spec fn Planner.outlasts(self, clear_at: Moment?, spell: Spell, spells: [Spell]) -> Bool {
  every other in spells {
    if @waits_for(spell, other) { clear_at is some(time) and other.gone_at <= time }
  }
}

spec fn Planner.is_when_one_is_gone(
  self,
  clear_at: Moment?,
  spell: Spell,
  spells: [Spell],
) -> Bool {
  clear_at is none or any other in spells { @waits_for(spell, other) and clear_at == other.gone_at }
}

spec fn Planner.waits_for(self, spell: Spell, other: Spell) -> Bool {
  other.crossing.district != spell.crossing.district
    and other.crossing.limit != spell.crossing.limit
    and @share_equipment(spell.crossing, other.crossing)
    and turn_to_leave(other) < turn_to_leave(spell)
}

// If two spells' gas begins to leave together, the lean gas is first.
fn turn_to_leave(spell: Spell) -> (Moment, Bool) {
  (spell.begins_at, spell.crossing.limit is :upper)
}

// For each spell, when the other districts' gas that it waits for is all gone.
fn Planner.others_gone_times(self, spells: [Spell]) -> List<Moment?> {
  claim result.size == spells.size
  claim every i in 0..spells.size {
    @outlasts(result[i], spells[i], spells) and @is_when_one_is_gone(result[i], spells[i], spells)
  }

  var times = List<Moment?>.filled(spells.size, none)

  // Often they're all lean, and then there's no need to sort them.
  if spells.all(spell => spell.crossing.limit == spells[0].crossing.limit) { return times }

  turns = turns_to_leave(spells)
  var so_far = GasSoFar {}
  spec var done: [Spell] = []
  for turn, at in turns {
    invariant done.size == turn and every i in 0..turn { done[i] == spells[turns[i]] }
    invariant @sums_up(so_far, done)
    invariant every i in turns[..turn] {
      @outlasts(times[i], spells[i], spells) and @is_when_one_is_gone(times[i], spells[i], spells)
    }

    spell = spells[at]
    actions = @actions_to_answer(spell.crossing)
    time = so_far.opposite_gone_at(spell.crossing, actions)
    prove every other in spells {
      if @waits_for(spell, other) { done.has(other) }
    }

    prove every other in done {
      spells.has(other) and turn_to_leave(other) <= turn_to_leave(spell)
    }

    prove @outlasts(time, spell, spells)
    prove @is_when_one_is_gone(time, spell, spells)
    times[at] = time
    so_far.add(spell, actions)
    spec done = done + [spell]
  }

  times
}

// The spells' positions, in the order that their gas begins to leave.
fn turns_to_leave(spells: [Spell]) -> List<Int> {
  claim every at in result { 0 <= at < spells.size }
  claim every at in 0..spells.size { result.has(at) }
  claim every j in 0..result.size {
    every i in 0..j {
      turn_to_leave(spells[result[i]]) <= turn_to_leave(spells[result[j]])
    }
  }

  List.filled_by(spells.size, at => at).sorted_by(at => turn_to_leave(spells[at]))
}

// The last gas of some spells, for each limit and each piece of equipment that their actions use.
type GasSoFar { last: Map<(Text, Limit), LastGas> = Map() }

// When that gas leaves the plant, and which district it's for. A district's own spells don't count
// here, so the last of all the other districts' is kept too.
data LastGas { district: Text, gone_at: Moment, others_gone_at: Moment? }
  where (others_gone_at else gone_at) <= gone_at

fn LastGas.apart_from(self, district: Str) -> Moment? {
  if district == @district { @others_gone_at } else { @gone_at }
}

fn GasSoFar.gone_at(self, equipment: Str, limit: Limit, apart_from: Str) -> Moment? {
  (try @last.get((equipment, limit))).apart_from(apart_from)
}

// When the other districts' opposite gas has left, for all the equipment that these actions use.
fn GasSoFar.opposite_gone_at(self, crossing: Crossing, actions: [Action]) -> Moment? {
  spec limit = crossing.limit.opposite()

  claim every action in actions {
    if @gone_at(action.equipment, limit, crossing.district) is some(time) {
      result is some(last) and time <= last
    }
  }

  claim result is none or any action in actions {
    @gone_at(action.equipment, limit, crossing.district) == result
  }

  actions
    .filter_map(action => @gone_at(action.equipment, crossing.limit.opposite(), crossing.district))
    .max()
}

fn GasSoFar.add(edit self, spell: Spell, actions: [Action]) {
  claim @follows(old self, spell, actions)

  (district, gone_at) = (spell.crossing.district, spell.gone_at)
  for at, action in actions {
    invariant @follows(old self, spell, actions[..at])

    key = (action.equipment, spell.crossing.limit)
    edit last = @last.get(key) else {
      @last[key] = LastGas { district, gone_at, others_gone_at: none }
      continue
    }

    if gone_at > last.gone_at {
      last = LastGas { district, gone_at, others_gone_at: last.apart_from(district) }
    } else if district != last.district {
      last.others_gone_at = later_of(last.others_gone_at, gone_at)
    }
  }
}

fn later_of(a: Moment?, b: Moment?) -> Moment? {
  claim result == a or result == b
  claim every time: Moment {
    if a == time or b == time { result is some(later) and time <= later }
  }

  if a is some(first) and b is some(second) { max(first, second) } else { a else b }
}

spec fn GasSoFar.follows(self, before: GasSoFar, spell: Spell, actions: [Action]) -> Bool {
  every equipment: Text {
    every limit: Limit {
      every district: Text {
        was = before.gone_at(equipment, limit, district)
        counts = limit == spell.crossing.limit
          and district != spell.crossing.district
          and any action in actions { action.equipment == equipment }
        @gone_at(equipment, limit, district)
          == if counts { later_of(was, spell.gone_at) } else { was }
      }
    }
  }
}

// Each time that it gives is the latest for these spells.
spec fn Planner.sums_up(self, so_far: GasSoFar, spells: [Spell]) -> Bool {
  every equipment: Text {
    every limit: Limit {
      every district: Text {
        last = so_far.gone_at(equipment, limit, district)
        (every spell in spells {
          if @counts_for(spell, equipment, limit, district) {
            last is some(time) and spell.gone_at <= time
          }
        })
          and (last is none or any spell in spells {
            @counts_for(spell, equipment, limit, district) and last == spell.gone_at
          })
      }
    }
  }
}

spec fn Planner.counts_for(
  self,
  spell: Spell,
  equipment: Text,
  limit: Limit,
  apart_from: Text,
) -> Bool {
  spell.crossing.limit == limit
    and spell.crossing.district != apart_from
    and @needs(spell.crossing, equipment)
}
