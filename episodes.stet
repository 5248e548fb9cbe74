// Groups the crossings that one firing of the plant's actions can answer, and fits them in.

part of peakshave

// The spells that share one set of steps, in the order that their gas begins to leave. Only plant
// actions answer more than one. Any other spell is borrowed, since a winter has very many.
type Episode = alone([Spell]) | of_plant(List<Spell>)

fn Episode.spells(self) -> [Spell] {
  match self {
    :alone(spells) => spells
    :of_plant(spells) => spells
  }
}

// The latest episode of plant actions, while other crossings may still join it.
data Ongoing {
  position: Size,
  limit: Limit,
  began_at: Moment,
  gone_at: Moment,
  // A time at which its first crossing's steps could begin to take effect, with no others in the
  // way.
  effective_at: Moment,
}

fn Ongoing.admits(self, spell: Spell) -> Bool {
  spell.begins_at <= @gone_at and (spell.clear_at else @began_at) <= @began_at
}

// Puts each spell in an episode, and lists those in the order of their first spells.
fn Planner.episodes(self, spells: [Spell], now: Moment, grace: Span) -> List<Episode> {
  proved require are_in_order(spells)

  claim @are_episodes_of(result, spells)

  var episodes = List<Episode>(), ongoing: Ongoing? = none
  for at, spell in spells {
    invariant every episode in episodes { @is_episode(episode.spells()) }
    invariant every episode in episodes {
      every member in episode.spells() { spells[..at].has(member) }
    }

    invariant every done in spells[..at] {
      any episode in episodes { episode.spells().has(done) }
    }

    invariant are_in_turn(episodes)
    invariant if are_distinct(spells) { are_disjoint(episodes) }
    invariant if ongoing is some(latest) {
      latest.position < episodes.size and every member in episodes[latest.position].spells() {
        member.crossing.limit == latest.limit
          and member.crossing.delay is not none
          and not @has_own_actions(member.crossing)
          and latest.began_at <= member.begins_at
      }
    }

    crossing = spell.crossing
    if crossing.delay is not none and ongoing?.limit != crossing.limit { ongoing = none }

    if crossing.delay is none or not @is_for_plant(crossing) {
      episodes.push(:alone(spells[at..at + 1]))
      continue
    }

    // One that's too late by itself stays alone too, or others would be left with its turn.
    effective_at = known_effective_at(ongoing, spell)
      else @effective_alone_at(spell, now, grace) else {
        episodes.push(:alone(spells[at..at + 1]))
        continue
      }

    if edit ongoing is some(latest)
        and latest.admits(spell)
        and edit episodes[latest.position] is :of_plant(members) {
      members.push(spell)
      latest.gone_at = max(latest.gone_at, spell.gone_at)
    } else {
      ongoing = Ongoing {
        position: episodes.size,
        limit: crossing.limit,
        began_at: spell.begins_at,
        gone_at: spell.gone_at,
        effective_at,
      }

      episodes.push(:of_plant([spell]))
    }
  }

  episodes
}

spec fn are_in_order(spells: [Spell]) -> Bool {
  (every spell in spells {
    if spell.crossing.delay is some(delay) {
      spell.begins_at.micros() == spell.crossing.at.micros() - delay.micros()
    }
  })
    and every j in 0..spells.size {
      every i in 0..j {
        place_in_line(spells[i].crossing) <= place_in_line(spells[j].crossing)
      }
    }
}

spec fn Planner.are_episodes_of(self, episodes: [Episode], spells: [Spell]) -> Bool {
  (every episode in episodes { @is_episode(episode.spells()) })
    and (every episode in episodes {
      every member in episode.spells() { spells.has(member) }
    })
    and (every spell in spells {
      any episode in episodes { episode.spells().has(spell) }
    })
    and are_in_turn(episodes)
    and (not are_distinct(spells) or are_disjoint(episodes))
}

// Steps for any one of these spells would do for those after it.
spec fn Planner.is_episode(self, spells: [Spell]) -> Bool {
  not spells.is_empty() and every j in 0..spells.size {
    every i in 0..j {
      @can_share(spells[i].crossing, spells[j].crossing)
        and timetable.leaves_no_sooner(spells[j].crossing, spells[i].crossing)
        and not spells[i].crossing.leaves_before(spells[j].clear_at)
    }
  }
}

// No gas of a later episode begins to leave before an earlier one's first.
spec fn are_in_turn(episodes: [Episode]) -> Bool {
  every j in 0..episodes.size {
    every i in 0..j {
      every later in episodes[j].spells() {
        episodes[i].spells().first() is some(first)
          and place_in_line(first.crossing) <= place_in_line(later.crossing)
      }
    }
  }
}

// No crossing is in two episodes, or twice in one.
spec fn are_disjoint(episodes: [Episode]) -> Bool {
  every j in 0..episodes.size {
    are_distinct(episodes[j].spells()) and every i in 0..j {
      every a in episodes[i].spells() {
        every b in episodes[j].spells() { a.crossing != b.crossing }
      }
    }
  }
}

fn Planner.is_for_plant(self, crossing: Crossing) -> Bool {
  @actions.has(:plant(crossing.limit)) and not @actions.has(:own(crossing.district, crossing.limit))
}

// When the spell's actions would begin to take effect, if no other crossing's steps were in their
// way. Returns none if it's too late by itself.
fn Planner.effective_alone_at(self, spell: Spell, now: Moment, grace: Span) -> Moment? {
  var times = Timetable(now, grace)
  if times.add(spell.crossing, @actions_to_answer(spell.crossing), spell.clear_at) is not none {
    return none
  }

  times.steps.map(step => step.fires_at + grace + step.action.lead).min()
}

// A shortcut, which saves timing the plant's actions for each crossing of a winter. The ongoing
// episode is for the same limit, and began to leave no later. So its steps would do for this spell,
// unless they take effect too soon for it.
fn known_effective_at(ongoing: Ongoing?, spell: Spell) -> Moment? {
  time = try ongoing?.effective_at
  if (spell.clear_at else time) <= time { time } else { none }
}

// Adds an episode's steps, and returns its misses. If it can't fit, its first crossing is a miss,
// and the rest are tried as one episode.
fn Planner.fit(self, episode: [Spell], edit times: Timetable) -> List<Miss> {
  proved require @is_episode(episode)

  spec had = old times.steps

  claim times.not_before == old times.not_before and times.grace == old times.grace
  claim had.is_prefix_of(times.steps)
  claim every miss in result {
    has_crossing(episode, miss.crossing) and @has_true_reason(miss)
  }

  claim every spell in episode {
    @is_dealt_with(spell.crossing, times.steps[had.size..], result)
  }

  claim every step in times.steps[had.size..] {
    @is_wanted(step, times.not_before, times.grace) and is_within(step, episode)
  }

  claim if are_distinct(episode) {
    every step in times.steps[had.size..] { waits_until_clear(step, episode) }
  }

  claim if are_distinct(episode) {
    every miss in result {
      every step in times.steps[had.size..] { not is_for(step, miss.crossing) }
    }
  }

  claim every j in had.size..times.steps.size {
    every i in had.size..j { @may_precede(times.steps[j], times.steps[i]) }
  }

  claim if timetable.keeps_limits_apart(had)
      and every step in had { not has_crossing(episode, step.crossing) } {
    timetable.keeps_limits_apart(times.steps)
  }

  claim if every step in had {
    place_in_line(step.crossing) >= place_in_line(episode[0].crossing)
  } {
    every miss in result {
      @cannot_fit(miss, episode, times.not_before, times.grace, had)
    }
  }

  actions = @actions_to_answer(episode[0].crossing)
  clear_at = clear_times(episode)
  var misses = List<Miss>()
  for at, spell in episode {
    invariant identical(times, old times)
    invariant misses.size == at and every i in 0..at { misses[i].crossing == episode[i].crossing }
    invariant if every step in times.steps {
      place_in_line(step.crossing) >= place_in_line(episode[0].crossing)
    } {
      every miss in misses {
        @cannot_fit(miss, episode, times.not_before, times.grace, times.steps)
      }
    }

    prove actions == @actions_due(spell.crossing)
    reason = times.add(spell.crossing, actions, clear_at[at], episode[at + 1..]) else break
    misses.push(Miss { crossing: spell.crossing, reason })
  }

  misses
}

// If the miss is too late, it lacks room among these steps, or can't wait for opposite gas.
spec fn Planner.cannot_fit(
  self,
  miss: Miss,
  spells: [Spell],
  now: Moment,
  grace: Span,
  steps: [Step],
) -> Bool {
  miss.reason != :too_late or @lacks_room(miss.crossing, now, grace, steps) or any spell in spells {
    spell.crossing == miss.crossing and spell.crossing.leaves_before(spell.clear_at)
  }
}

spec fn has_crossing(spells: [Spell], crossing: Crossing) -> Bool {
  any spell in spells { spell.crossing == crossing }
}

spec fn is_within(step: Step, spells: [Spell]) -> Bool {
  has_crossing(spells, step.crossing)
    and every crossing in step.joined { has_crossing(spells, crossing) }
}

spec fn waits_until_clear(step: Step, spells: [Spell]) -> Bool {
  every spell in spells {
    if is_for(step, spell.crossing) and spell.clear_at is some(time) {
      time.micros() <= timetable.takes_effect(step)
    }
  }
}

// For each spell, when the earlier opposite gas has left for both it and those after it.
fn clear_times(episode: [Spell]) -> List<Moment?> {
  claim result.size == episode.size
  claim every i in 0..result.size { is_latest_clear_time(result[i], episode, i) }

  var times = episode.map(spell => spell.clear_at)
  for at in reverse 1..times.size {
    invariant every i in 0..times.size {
      if i < at - 1 {
        times[i] == episode[i].clear_at
      } else {
        is_latest_clear_time(times[i], episode, i)
      }
    }

    if times[at] is some(later) { times[at - 1] = max(times[at - 1] else later, later) }
  }

  times
}

spec fn is_latest_clear_time(latest: Moment?, episode: [Spell], from: Int) -> Bool {
  (any j in 0..episode.size { j >= from and episode[j].clear_at == latest })
    and every j in 0..episode.size {
      if j >= from and episode[j].clear_at is some(time) { latest is some(last) and time <= last }
    }
}
