// Makes a plan from a forecast: finds its spells, answers them, and adds the wind-downs.

part of peakshave

// Plans the actions for every crossing, and the wind-downs, with none before `now`. Each step may
// fire up to `grace` after its time. If any crossing can't be answered, this fails with the
// earliest.
pub fn Planner.plan(self, forecast: Forecast, now: Moment, grace: Span = 1m) -> Plan
    fails Miss | StaleForecast {
  claim (fails StaleForecast) == is_stale(forecast, now)
  claim if succeeds {
    @is_right(forecast, now, grace, result.steps, []) and result.done == 0
  }

  claim if succeeds { result.struck.is_empty() }

  // It agrees with `plan_what_fits`.
  claim if @plan_what_fits(forecast, now, grace) returns (fitted, left_out) {
    if left_out.is_empty() {
      succeeds and result.steps == fitted.steps
    } else {
      fails Miss(first) and first == left_out[0]
    }
  }

  (plan, misses) = @plan_what_fits(forecast, now, grace)
  if misses.first() is some(miss) { fail miss }
  plan
}

// Like `plan`, but leaves out the crossings that can't be answered, and lists them, earliest first.
pub fn Planner.plan_what_fits(
  self,
  forecast: Forecast,
  now: Moment,
  grace: Span = 1m,
) -> (Plan, List<Miss>) fails StaleForecast {
  claim fails == is_stale(forecast, now)
  claim if succeeds {
    @is_right(forecast, now, grace, result.0.steps, result.1) and result.0.done == 0
  }

  claim if succeeds { result.0.struck.is_empty() }

  this_hour = max(0, (now - forecast.start) / 1h)
  if this_hour >= forecast.hours.size { fail StaleForecast {} }

  spells = @spells(forecast, this_hour)
  requests = @requests(spells)
  proof requests_are_right(self, forecast, this_hour, spells, requests)
  (crossing_steps, misses) = @answer(requests, now, grace)
  prove @answers_rightly(forecast, now, grace, crossing_steps, misses)
  spec answered = crossing_steps
  Schedule { steps, ends_with_plant_on } =
    @with_wind_downs(crossing_steps, spells, forecast, this_hour, now, grace)
  prove if forecast.fits_calendar() {
    every step in steps.filter(step => step.winds_down()) {
      @spares_lean_gas(forecast, step, answered, misses)
    }
  }

  prove every step in steps { @commands.has(key_of(step.action)) }
  (Plan { steps, ends_with_plant_on, commands: @commands }, misses)
}

// Returns the steps that answer these requests, and the misses, both in order of time.
fn Planner.answer(self, requests: [Request], now: Moment, grace: Span) -> (List<Step>, List<Miss>) {
  proved require are_in_order(requests)

  spec steps = result.0
  spec missed = result.1

  claim timetable.is_safe(steps) and are_in_time_order(steps, missed)
  claim every request in requests { @is_dealt_with(request.spell.crossing, steps, missed) }
  claim every step in steps { @is_wanted(step, now, grace) and is_within(step, requests) }
  claim every miss in missed {
    has_crossing(requests, miss.crossing) and @has_true_reason(miss)
  }

  claim every miss in missed { @cannot_fit(miss, requests, now, grace, steps) }

  claim if are_distinct(requests) { @is_all_or_none_in_order(steps, missed) }
  claim if are_distinct(requests) { timetable.keeps_limits_apart(steps) }
  claim if are_distinct(requests) {
    every step in steps { waits_until_clear(step, requests) }
  }

  episodes = @episodes(requests, now, grace)
  var times = Timetable(now, grace), misses = List<Miss>()
  for at, episode in reverse episodes {
    invariant times.not_before == now and times.grace == grace
    invariant every done in episodes[at..] {
      every request in done.requests() {
        @is_dealt_with(request.spell.crossing, times.steps, misses)
      }
    }

    invariant every step in times.steps {
      any done in episodes[at..] { is_within(step, done.requests()) }
    }

    invariant every miss in misses {
      any done in episodes[at..] { has_crossing(done.requests(), miss.crossing) }
    }

    invariant every step in times.steps {
      @is_wanted(step, now, grace) and is_within(step, requests)
    }

    invariant every miss in misses {
      @has_true_reason(miss) and has_crossing(requests, miss.crossing)
    }

    invariant every miss in misses { @cannot_fit(miss, requests, now, grace, times.steps) }

    invariant if are_distinct(requests) {
      every miss in misses {
        every step in times.steps { not is_for(step, miss.crossing) }
      }
    }

    invariant if are_distinct(requests) {
      every j in 0..times.steps.size {
        every i in 0..j { @may_precede(times.steps[j], times.steps[i]) }
      }
    }

    invariant if are_distinct(requests) { timetable.keeps_limits_apart(times.steps) }
    invariant if are_distinct(requests) {
      every step in times.steps { waits_until_clear(step, requests) }
    }

    prove every step in times.steps {
      place_in_line(step.crossing) >= place_in_line(episode.requests()[0].spell.crossing)
    }

    prove if are_distinct(requests) {
      every step in times.steps {
        every request in episode.requests() { not is_for(step, request.spell.crossing) }
      }
    }

    prove if are_distinct(requests) {
      every miss in misses { not has_crossing(episode.requests(), miss.crossing) }
    }

    misses.append(@fit(episode.requests(), edit times).reversed())
  }

  prove every request in requests { @is_dealt_with(request.spell.crossing, times.steps, misses) }
  misses.reverse()
  misses.sort_by(miss => miss.crossing.at)
  spec fitted = times.steps
  in_order = times.into_steps()
  prove every request in requests { @is_dealt_with(request.spell.crossing, in_order, misses) }
  prove every step in in_order { @is_wanted(step, now, grace) }
  prove every step in fitted { in_order.has(step) }
  prove every miss in misses { @cannot_fit(miss, requests, now, grace, fitted) }
  prove every miss in misses { @cannot_fit(miss, requests, now, grace, in_order) }
  prove every step in in_order { is_within(step, requests) }
  prove every miss in misses { has_crossing(requests, miss.crossing) }
  prove if are_distinct(requests) { timetable.keeps_limits_apart(in_order) }
  prove if are_distinct(requests) { @is_all_or_none_in_order(in_order, misses) }
  prove if are_distinct(requests) {
    every step in in_order { waits_until_clear(step, requests) }
  }

  (in_order, misses)
}

// Lists every district's spells from the hour `first` on, in the order that their gas begins to
// leave.
fn Planner.spells(self, forecast: Forecast, first: Size) -> List<Spell> {
  claim @are_spells_of(forecast, first, result)
  claim every j in 0..result.size {
    every i in 0..j {
      place_in_line(result[i].crossing) <= place_in_line(result[j].crossing)
    }
  }

  outlook = Outlook(@plant, forecast)
  var spells = List<Spell>()
  for _, district in @districts {
    invariant every spell in spells { not _rest.has(spell.crossing.district) }
    invariant if forecast.fits_calendar() { have_distinct_crossings(spells) }
    invariant every spell in spells { @is_timed_rightly(forecast, first, spell) }

    spells.append(outlook.spells(district, first))
  }

  spells.sort_by(time_in_line)
  spells
}

// Equipment takes spells in the order that their gas begins to leave the plant. One with an unknown
// delay gets no steps, but its place still orders the misses in its hour. It's placed at its
// crossing, and not at `begins_at`, which would list it ahead of them all.
fn time_in_line(spell: Spell) -> Moment {
  if spell.crossing.delay is none { spell.crossing.at } else { spell.begins_at }
}
