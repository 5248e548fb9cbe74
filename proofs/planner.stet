// The terms and lemmas for the proofs in planner.stet. None of this runs.

part of peakshave

// They're all of the forecast's spells from the hour `first` on, each once and with its true times.
spec fn Planner.are_spells_of(self, forecast: Forecast, first: Int, spells: [Spell]) -> Bool {
  (every spell in spells {
    @foresees(forecast, first, spell.crossing) and @is_timed_rightly(forecast, first, spell)
  })
    and (every _, district in @districts {
      every hour in 0..forecast.hours.size {
        if begins_spell(@plant, forecast, district, first, hour) {
          any spell in spells { spell.crossing.describes(@plant, forecast, district, hour) }
        }
      }
    })
    and if forecast.fits_calendar() { have_distinct_crossings(spells) }
}

spec fn Planner.is_timed_rightly(self, forecast: Forecast, first: Int, spell: Spell) -> Bool {
  spell.begins_at.micros() == spell.crossing.begins_to_leave(forecast)
    and if forecast.fits_calendar() {
      @districts.get(spell.crossing.district) is some(district)
        and spell.has_true_end(@plant, forecast, district)
        and spell.allows_for_opposite_gas(@plant, forecast, district, first)
        and not spell.crossing.leaves_before(spell.opposite_gone_at)
    }
}

spec fn are_in_line(spells: [Spell]) -> Bool {
  every j in 0..spells.size {
    every i in 0..j {
      place_in_line(spells[i].crossing) <= place_in_line(spells[j].crossing)
    }
  }
}

spec fn have_distinct_crossings(spells: [Spell]) -> Bool {
  every j in 0..spells.size {
    every i in 0..j { spells[i].crossing != spells[j].crossing }
  }
}

// The request waits for all the other districts' gas that its actions could harm. Nothing else
// leaves it no time.
spec fn Planner.waits_for_others(self, forecast: Forecast, first: Int, request: Request) -> Bool {
  crossing = request.spell.crossing
  (every other: Crossing {
    if @foresees(forecast, first, other) and @could_harm(forecast, crossing, other) {
      request.clear_at is some(time) and @forecast_gas_leaves_by(forecast, other, time.micros())
    }
  })
    and (not crossing.leaves_before(request.clear_at)
      or @leaves_too_soon(forecast, first, crossing))
}

// Waiting for these spells is waiting for all the gas in the forecast that could be harmed.
proof fn requests_wait_for_others(
  planner: Planner,
  forecast: Forecast,
  first: Int,
  spells: [Spell],
  requests: [Request],
) {
  require planner.are_spells_of(forecast, first, spells), planner.are_requests_for(requests, spells)

  claim if forecast.fits_calendar() {
    every request in requests { planner.waits_for_others(forecast, first, request) }
  }

  prove every other: Crossing {
    if planner.foresees(forecast, first, other) { has_spell(spells, other) }
  }
}

// `Planner.answer` only knows of requests. This says what its answer means for the forecast.
proof fn answers_fit_the_forecast(
  planner: Planner,
  forecast: Forecast,
  now: Moment,
  grace: Span,
  spells: [Spell],
  requests: [Request],
  steps: [Step],
  misses: [Miss],
) {
  spec first = current_hour(forecast, now)

  require planner.are_spells_of(forecast, first, spells), planner.are_requests_for(requests, spells)
  require planner.answers_requests(requests, now, grace, steps, misses)

  claim planner.answers_rightly(forecast, now, grace, steps, misses)
  claim are_all_for(spells, steps, misses)

  requests_wait_for_others(planner, forecast, first, spells, requests)

  // The requests and the spells are one for one.
  prove every request in requests { spells.has(request.spell) }
  prove every spell in spells {
    any request in requests { request.spell == spell }
  }

  prove if forecast.fits_calendar() { are_distinct(requests) }
}

// Each crossing of these steps and misses is one of these spells'.
spec fn are_all_for(spells: [Spell], steps: [Step], misses: [Miss]) -> Bool {
  (every step in steps {
    has_spell(spells, step.crossing)
      and every crossing in step.joined { has_spell(spells, crossing) }
  }) and every miss in misses { has_spell(spells, miss.crossing) }
}

spec fn has_spell(spells: [Spell], crossing: Crossing) -> Bool {
  any spell in spells { spell.crossing == crossing }
}

// `Planner.with_wind_downs` only knows of spells. This says what that means for the forecast.
proof fn sparing_spells_spares_their_gas(
  planner: Planner,
  forecast: Forecast,
  first: Int,
  spells: [Spell],
  closing: [Step],
  steps: [Step],
  misses: [Miss],
) {
  require planner.are_spells_of(forecast, first, spells), are_all_for(spells, steps, misses)
  require every step in closing { spares(step, steps, spells) }
  require every step in steps {
    not step.winds_down()
      and timetable.is_early_enough(step)
      and every crossing in step.joined { crossing.limit == step.crossing.limit }
  }

  claim if forecast.fits_calendar() {
    every step in closing { planner.spares_lean_gas(forecast, step, steps, misses) }
  }
}

// Every step has one of the planner's actions, and so a run can find its command.
proof fn steps_have_commands(planner: Planner, now: Moment, grace: Span, steps: [Step]) {
  require every step in steps.filter(step => not step.winds_down()) {
    planner.is_wanted(step, now, grace)
  }

  require are_whole(
    steps.filter(step => step.winds_down()),
    planner.actions_for(:wind_down),
    now,
    grace,
  )

  claim every step in steps { planner.commands.has(key_of(step.action)) }

  prove every step in steps {
    if step.winds_down() { planner.actions_for(:wind_down).has(step.action) }
  }
}

// All that `Planner.answer` has to make true.
spec fn Planner.answers_requests(
  self,
  requests: [Request],
  now: Moment,
  grace: Span,
  steps: [Step],
  misses: [Miss],
) -> Bool {
  timetable.is_safe(steps)
    and are_in_time_order(steps, misses)
    and (every request in requests { @is_dealt_with(request.spell.crossing, steps, misses) })
    and @are_sound(requests, now, grace, steps, misses)
    and if are_distinct(requests) { @is_all_or_none_in_order(steps, misses) }
}

// These steps and misses are right as far as they go, in whatever order they're listed.
spec fn Planner.are_sound(
  self,
  requests: [Request],
  now: Moment,
  grace: Span,
  steps: [Step],
  misses: [Miss],
) -> Bool {
  (every step in steps { @is_wanted(step, now, grace) and is_within(step, requests) })
    and (every miss in misses {
      has_crossing(requests, miss.crossing) and @has_true_reason(miss)
    })
    and (every miss in misses { @cannot_fit(miss, requests, now, grace, steps) })
    and if are_distinct(requests) {
      timetable.keeps_limits_apart(steps)
        and (every step in steps { waits_until_clear(step, requests) })
        and every miss in misses {
          every step in steps { not is_for(step, miss.crossing) }
        }
    }
}

// The steps and misses deal with all of these episodes, and with no others.
spec fn Planner.account_for(self, episodes: [Episode], steps: [Step], misses: [Miss]) -> Bool {
  (every episode in episodes {
    every request in episode.requests() { @is_dealt_with(request.spell.crossing, steps, misses) }
  })
    and (every step in steps {
      any episode in episodes { is_within(step, episode.requests()) }
    })
    and every miss in misses {
      any episode in episodes { has_crossing(episode.requests(), miss.crossing) }
    }
}

// Each crossing's steps are listed last first, as a timetable has them.
spec fn Planner.are_in_reverse_order(self, steps: [Step]) -> Bool {
  every j in 0..steps.size {
    every i in 0..j { @may_precede(steps[j], steps[i]) }
  }
}

// What's been fitted so far is no earlier in line than the next episode, and is for other
// crossings. Most of the claims of `Planner.fit` only hold if that's so.
proof fn episode_is_new(
  planner: Planner,
  requests: [Request],
  episodes: [Episode],
  at: Int,
  steps: [Step],
  misses: [Miss],
) {
  require 0 <= at < episodes.size, planner.are_episodes_of(episodes, requests)
  require planner.account_for(episodes[at + 1..], steps, misses)

  spec episode = episodes[at].requests()

  claim every request in episode { requests.has(request) }
  claim every step in steps {
    place_in_line(step.crossing) >= place_in_line(episode[0].spell.crossing)
  }

  claim if are_distinct(requests) {
    every step in steps {
      every request in episode { not is_for(step, request.spell.crossing) }
    }
  }

  claim if are_distinct(requests) {
    every miss in misses { not has_crossing(episode, miss.crossing) }
  }
}

// Once every episode is fitted, it only remains to put the steps and the misses in order of time.
proof fn sorting_keeps_the_answers(
  planner: Planner,
  requests: [Request],
  episodes: [Episode],
  now: Moment,
  grace: Span,
  fitted: [Step],
  found: [Miss],
  steps: [Step],
  misses: [Miss],
) {
  require planner.are_episodes_of(episodes, requests), planner.account_for(episodes, fitted, found)
  require planner.are_sound(requests, now, grace, fitted, found)
  require if are_distinct(requests) { planner.are_in_reverse_order(fitted) }
  require is_permutation(steps, fitted), is_permutation(misses, found)
  require timetable.is_safe(steps), are_in_time_order(steps, misses)
  require every j in 0..steps.size {
    every i in 0..j {
      steps[i].fires_at < steps[j].fires_at or appears_before(fitted, steps[j], steps[i])
    }
  }

  claim planner.answers_requests(requests, now, grace, steps, misses)

  prove every request in requests { planner.is_dealt_with(request.spell.crossing, fitted, found) }

  // Sorting loses nothing and adds nothing, so what doesn't depend on the order still holds.
  prove every step in fitted { steps.has(step) }
  prove every step in steps { fitted.has(step) }
  prove every miss in found { misses.has(miss) }
  prove every miss in misses { found.has(miss) }
  prove planner.are_sound(requests, now, grace, steps, misses)

  // A crossing's steps end up in the reverse of the order that they were fitted in, even on a tie.
  prove if are_distinct(requests) {
    every a in fitted {
      every b in fitted {
        if appears_before(fitted, b, a) { planner.may_precede(a, b) }
      }
    }
  }

  prove if are_distinct(requests) { planner.is_all_or_none_in_order(steps, misses) }
}
