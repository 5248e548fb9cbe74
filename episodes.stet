// Groups the crossings that one firing of the plant's actions can answer, and fits them in.

part of peakshave

// The spells that share one set of steps, in the order that their gas sets out. Only plant actions
// answer more than one. Any other spell is borrowed, since a winter has very many.
type Episode = alone([Spell]) | of_plant(List<Spell>)

fn Episode.spells(self) -> [Spell] {
  match self {
    :alone(spells) => spells
    :of_plant(spells) => spells
  }
}

// The latest episode of plant actions, while other crossings may still join it.
data Ongoing { position: Size, limit: Limit, began_at: Moment, gone_at: Moment }

fn Ongoing.admits(self, spell: Spell) -> Bool {
  spell.begins_at <= @gone_at and (spell.clear_at else @began_at) <= @began_at
}

// Puts each spell in an episode, and lists those in the order of their first spells.
fn Planner.episodes(self, spells: [Spell]) -> List<Episode> {
  var episodes = List<Episode>(), ongoing: Ongoing? = none
  for at, spell in spells {
    crossing = spell.crossing
    if crossing.delay is not none and ongoing?.limit != crossing.limit { ongoing = none }

    if crossing.delay is none or not @is_for_plant(crossing) {
      episodes.push(:alone(spells[at..at + 1]))
    } else if edit ongoing is some(latest)
        and latest.admits(spell)
        and edit episodes[latest.position] is :of_plant(members) {
      members.push(spell)
      latest.gone_at = max(latest.gone_at, spell.gone_at)
    } else {
      ongoing = Ongoing {
        position: episodes.size,
        limit: crossing.limit,
        began_at: spell.begins_at,
        gone_at: spell.gone_at,
      }

      episodes.push(:of_plant([spell]))
    }
  }

  episodes
}

fn Planner.is_for_plant(self, crossing: Crossing) -> Bool {
  @actions.has((none, crossing.limit)) and not @actions.has((crossing.district, crossing.limit))
}

// Adds an episode's steps, and returns its misses. If it can't fit, its first crossing is a miss,
// and the rest are tried as one episode.
fn Planner.fit(self, episode: [Spell], edit times: Timetable) -> List<Miss> {
  actions = @answering(episode[0].crossing)
  clear_at = clear_times(episode)
  var misses = List<Miss>()
  for at, spell in episode {
    reason = times.add(spell.crossing, actions, clear_at[at], episode[at + 1..]) else break
    misses.push(Miss { crossing: spell.crossing, reason })
  }

  misses
}

// For each spell, when the earlier opposite gas has left for both it and those after it.
fn clear_times(episode: [Spell]) -> List<Moment?> {
  var times = episode.map(spell => spell.clear_at)
  for at in reverse 1..times.size {
    if times[at] is some(later) { times[at - 1] = max(times[at - 1] else later, later) }
  }

  times
}
