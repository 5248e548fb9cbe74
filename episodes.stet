// Groups the crossings that one firing of the plant's actions can answer, and fits them in.

part of peakshave

// The requests that share one set of steps, in the order that their gas begins to leave. Only plant
// actions answer more than one. Any other is borrowed, since a winter has very many.
type Episode = alone([Request]) | of_plant(List<Request>)

fn Episode.requests(self) -> [Request] {
  match self {
    :alone(requests) => requests
    :of_plant(requests) => requests
  }
}

// The latest episode of plant actions, while other crossings may still join it.
data Ongoing {
  position: Size,
  limit: Limit,
  began_at: Moment,
  gone_at: Moment,
  // A time at which its first crossing's steps could begin to take effect, with no others in the
  // way.
  effective_at: Moment,
}

fn Ongoing.admits(self, request: Request) -> Bool {
  request.spell.begins_at <= @gone_at and (request.clear_at else @began_at) <= @began_at
}

// Puts each request in an episode, and lists those in the order of their first requests.
fn Planner.episodes(self, requests: [Request], now: Moment, grace: Span) -> List<Episode> {
  proved require are_in_order(requests)

  claim @are_episodes_of(result, requests)

  var episodes = List<Episode>(), ongoing: Ongoing? = none
  for at, request in requests {
    invariant every episode in episodes { @is_episode(episode.requests()) }
    invariant every episode in episodes {
      every member in episode.requests() { requests[..at].has(member) }
    }

    invariant if are_distinct(requests) { are_disjoint(episodes) }
    invariant if ongoing is some(latest) {
      latest.position < episodes.size and every member in episodes[latest.position].requests() {
        member.spell.crossing.limit == latest.limit
          and member.spell.crossing.delay is not none
          and not @has_own_actions(member.spell.crossing)
          and latest.began_at <= member.spell.begins_at
      }
    }

    crossing = request.spell.crossing
    if crossing.delay is not none and ongoing?.limit != crossing.limit { ongoing = none }

    if crossing.delay is none or not @is_for_plant(crossing) {
      episodes.push(:alone(requests[at..at + 1]))
      continue
    }

    // One that's too late by itself stays alone too, or others would be left with its turn.
    effective_at = known_effective_at(ongoing, request)
      else @effective_alone_at(request, now, grace) else {
        episodes.push(:alone(requests[at..at + 1]))
        continue
      }

    if edit ongoing is some(latest)
        and latest.admits(request)
        and edit episodes[latest.position] is :of_plant(members) {
      members.push(request)
      latest.gone_at = max(latest.gone_at, request.spell.gone_at)
    } else {
      ongoing = Ongoing {
        position: episodes.size,
        limit: crossing.limit,
        began_at: request.spell.begins_at,
        gone_at: request.spell.gone_at,
        effective_at,
      }

      episodes.push(:of_plant([request]))
    }
  }

  episodes
}

spec fn are_in_order(requests: [Request]) -> Bool {
  (every request in requests {
    if request.spell.crossing.delay is some(delay) {
      request.spell.begins_at.micros() == request.spell.crossing.at.micros() - delay.micros()
    }
  })
    and every j in 0..requests.size {
      every i in 0..j {
        place_in_line(requests[i].spell.crossing) <= place_in_line(requests[j].spell.crossing)
      }
    }
}

spec fn are_distinct(requests: [Request]) -> Bool {
  every j in 0..requests.size {
    every i in 0..j { requests[i].spell.crossing != requests[j].spell.crossing }
  }
}

spec fn Planner.are_episodes_of(self, episodes: [Episode], requests: [Request]) -> Bool {
  (every episode in episodes { @is_episode(episode.requests()) })
    and (every episode in episodes {
      every member in episode.requests() { requests.has(member) }
    })
    and (every request in requests {
      any episode in episodes { episode.requests().has(request) }
    })
    and are_in_turn(episodes)
    and (not are_distinct(requests) or are_disjoint(episodes))
}

// Steps for any one of these requests would do for those after it.
spec fn Planner.is_episode(self, requests: [Request]) -> Bool {
  not requests.is_empty() and every j in 0..requests.size {
    every i in 0..j {
      @can_share(requests[i].spell.crossing, requests[j].spell.crossing)
        and timetable.leaves_no_sooner(requests[j].spell.crossing, requests[i].spell.crossing)
        and not requests[i].spell.crossing.leaves_before(requests[j].clear_at)
    }
  }
}

// No gas of a later episode begins to leave before an earlier one's first.
spec fn are_in_turn(episodes: [Episode]) -> Bool {
  every j in 0..episodes.size {
    every i in 0..j {
      every later in episodes[j].requests() {
        episodes[i].requests().first() is some(first)
          and place_in_line(first.spell.crossing) <= place_in_line(later.spell.crossing)
      }
    }
  }
}

// No crossing is in two episodes, or twice in one.
spec fn are_disjoint(episodes: [Episode]) -> Bool {
  every j in 0..episodes.size {
    are_distinct(episodes[j].requests()) and every i in 0..j {
      every a in episodes[i].requests() {
        every b in episodes[j].requests() { a.spell.crossing != b.spell.crossing }
      }
    }
  }
}

fn Planner.is_for_plant(self, crossing: Crossing) -> Bool {
  @actions.has(:plant(crossing.limit)) and not @actions.has(:own(crossing.district, crossing.limit))
}

// When the plant's actions would begin to take effect for the request, if no other crossing's steps
// were in their way. Returns none if it's too late by itself.
fn Planner.effective_alone_at(self, request: Request, now: Moment, grace: Span) -> Moment? {
  crossing = request.spell.crossing
  actions = @actions.get(:plant(crossing.limit)) else []
  var times = Timetable(now, grace)
  if times.add(crossing, actions, request.clear_at) is not none { return none }
  times.steps.map(step => step.fires_at + grace + step.action.lead).min()
}

// A shortcut, which saves timing the plant's actions for each crossing of a winter. The ongoing
// episode is for the same limit, and began to leave no later. So its steps would do for this spell,
// unless they take effect too soon for it.
fn known_effective_at(ongoing: Ongoing?, request: Request) -> Moment? {
  time = try ongoing?.effective_at
  if (request.clear_at else time) <= time { time } else { none }
}

// Adds an episode's steps, and returns its misses. If it can't fit, its first crossing is a miss,
// and the rest are tried as one episode.
fn Planner.fit(self, episode: [Request], edit times: Timetable) -> List<Miss> {
  proved require @is_episode(episode)

  spec had = old times.steps

  claim times.not_before == old times.not_before and times.grace == old times.grace
  claim had.is_prefix_of(times.steps)
  claim every miss in result {
    has_crossing(episode, miss.crossing) and @has_true_reason(miss)
  }

  claim every request in episode {
    @is_dealt_with(request.spell.crossing, times.steps[had.size..], result)
  }

  claim every step in times.steps[had.size..] {
    @is_wanted(step, times.not_before, times.grace) and is_within(step, episode)
  }

  claim if are_distinct(episode) {
    every step in times.steps[had.size..] { waits_until_clear(step, episode) }
  }

  claim if are_distinct(episode) {
    every miss in result {
      every step in times.steps[had.size..] { not is_for(step, miss.crossing) }
    }
  }

  claim every j in had.size..times.steps.size {
    every i in had.size..j { @may_precede(times.steps[j], times.steps[i]) }
  }

  claim if timetable.keeps_limits_apart(had)
      and every step in had { not has_crossing(episode, step.crossing) } {
    timetable.keeps_limits_apart(times.steps)
  }

  claim if every step in had {
    place_in_line(step.crossing) >= place_in_line(episode[0].spell.crossing)
  } {
    every miss in result {
      @cannot_fit(miss, episode, times.not_before, times.grace, had)
    }
  }

  actions = @actions_to_answer(episode[0].spell.crossing)
  clear_at = clear_times(episode)
  var misses = List<Miss>()
  for at, request in episode {
    invariant identical(times, old times)
    invariant misses.size == at
      and every i in 0..at { misses[i].crossing == episode[i].spell.crossing }
    invariant if every step in times.steps {
      place_in_line(step.crossing) >= place_in_line(episode[0].spell.crossing)
    } {
      every miss in misses {
        @cannot_fit(miss, episode, times.not_before, times.grace, times.steps)
      }
    }

    prove actions == @actions_due(request.spell.crossing)
    reason = times.add(request.spell.crossing, actions, clear_at[at], episode[at + 1..]) else break
    misses.push(Miss { crossing: request.spell.crossing, reason })
  }

  misses
}

// If the miss is too late, it lacks room among these steps, or can't wait for opposite gas.
spec fn Planner.cannot_fit(
  self,
  miss: Miss,
  requests: [Request],
  now: Moment,
  grace: Span,
  steps: [Step],
) -> Bool {
  miss.reason != :too_late
    or @lacks_room(miss.crossing, now, grace, steps)
    or any request in requests {
      request.spell.crossing == miss.crossing
        and request.spell.crossing.leaves_before(request.clear_at)
    }
}

spec fn has_crossing(requests: [Request], crossing: Crossing) -> Bool {
  any request in requests { request.spell.crossing == crossing }
}

spec fn is_within(step: Step, requests: [Request]) -> Bool {
  has_crossing(requests, step.crossing)
    and every crossing in step.joined { has_crossing(requests, crossing) }
}

spec fn waits_until_clear(step: Step, requests: [Request]) -> Bool {
  every request in requests {
    if is_for(step, request.spell.crossing) and request.clear_at is some(time) {
      time.micros() <= timetable.takes_effect(step)
    }
  }
}

// For each request, the latest `clear_at` of it and those after it.
fn clear_times(episode: [Request]) -> List<Moment?> {
  claim result.size == episode.size
  claim every i in 0..result.size { is_latest_clear_time(result[i], episode, i) }

  var times = episode.map(request => request.clear_at)
  for at in reverse 1..times.size {
    invariant every i in 0..times.size {
      if i < at - 1 {
        times[i] == episode[i].clear_at
      } else {
        is_latest_clear_time(times[i], episode, i)
      }
    }

    times[at - 1] = later_of(times[at - 1], times[at])
  }

  times
}

spec fn is_latest_clear_time(latest: Moment?, episode: [Request], from: Int) -> Bool {
  (any j in 0..episode.size { j >= from and episode[j].clear_at == latest })
    and every j in 0..episode.size {
      if j >= from and episode[j].clear_at is some(time) { latest is some(last) and time <= last }
    }
}
