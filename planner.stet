// Makes a plan from a forecast: finds its spells, answers them, and adds the wind-downs.

part of peakshave

// Plans the actions for every crossing, and the wind-downs, with none before `now`. Each step may
// fire up to `grace` after its time. If any crossing can't be answered, this fails with the
// earliest.
pub fn Planner.plan(self, forecast: Forecast, now: Moment, grace: Span = 1m) -> Plan
    fails Miss | StaleForecast {
  claim (fails StaleForecast) == is_stale(forecast, now)
  claim if succeeds {
    @is_right(forecast, now, grace, result.steps, []) and result.done == 0
  }

  claim if succeeds { result.struck.is_empty() }

  // It agrees with `plan_what_fits`.
  claim if @plan_what_fits(forecast, now, grace) returns (fitted, left_out) {
    if left_out.is_empty() {
      succeeds and result.steps == fitted.steps
    } else {
      fails Miss(first) and first == left_out[0]
    }
  }

  (plan, misses) = @plan_what_fits(forecast, now, grace)
  if misses.first() is some(miss) { fail miss }
  plan
}

// Like `plan`, but leaves out the crossings that can't be answered, and lists them, earliest first.
pub fn Planner.plan_what_fits(
  self,
  forecast: Forecast,
  now: Moment,
  grace: Span = 1m,
) -> (Plan, List<Miss>) fails StaleForecast {
  claim fails == is_stale(forecast, now)
  claim if succeeds {
    @is_right(forecast, now, grace, result.0.steps, result.1) and result.0.done == 0
  }

  claim if succeeds { result.0.struck.is_empty() }

  this_hour = max(0, (now - forecast.start) / 1h)
  if this_hour >= forecast.hours.size { fail StaleForecast {} }

  spells = @spells(forecast, this_hour)
  requests = @requests(spells)
  (crossing_steps, misses) = @answer(requests, now, grace)
  proof answers_fit_the_forecast(
    self, forecast, now, grace, spells, requests, crossing_steps, misses,
  )

  spec answered = crossing_steps
  Schedule { steps, ends_with_plant_on } =
    @with_wind_downs(crossing_steps, spells, forecast, this_hour, now, grace)
  spec closing = steps.filter(step => step.winds_down())
  proof sparing_spells_spares_their_gas(
    self, forecast, this_hour, spells, closing, answered, misses,
  )
  proof steps_have_commands(self, now, grace, steps)
  (Plan { steps, ends_with_plant_on, commands: @commands }, misses)
}

// Returns the steps that answer these requests, and the misses, both in order of time.
fn Planner.answer(self, requests: [Request], now: Moment, grace: Span) -> (List<Step>, List<Miss>) {
  proved require are_in_order(requests)

  claim @answers_requests(requests, now, grace, result.0, result.1)

  episodes = @episodes(requests, now, grace)

  // A timetable is filled backward in time, so the latest episode goes in first.
  var times = Timetable(now, grace), misses = List<Miss>()
  for at, episode in reverse episodes {
    invariant times.not_before == now and times.grace == grace
    invariant @account_for(episodes[at..], times.steps, misses)
    invariant @are_sound(requests, now, grace, times.steps, misses)
    invariant if are_distinct(requests) { @are_in_reverse_order(times.steps) }

    proof episode_is_new(self, requests, episodes, at, times.steps, misses)
    misses.append(@fit(episode.requests(), edit times).reversed())
  }

  spec fitted = times.steps
  spec found = misses
  steps = times.into_steps()
  misses.reverse()
  misses.sort_by(miss => miss.crossing.at)
  proof sorting_keeps_the_answers(
    self, requests, episodes, now, grace, fitted, found, steps, misses,
  )
  (steps, misses)
}

// Lists every district's spells from the hour `first` on, in the order that their gas begins to
// leave.
fn Planner.spells(self, forecast: Forecast, first: Size) -> List<Spell> {
  claim @are_spells_of(forecast, first, result) and are_in_line(result)

  outlook = Outlook(@plant, forecast)
  var spells = List<Spell>()
  for _, district in @districts {
    invariant every spell in spells { not _rest.has(spell.crossing.district) }
    invariant if forecast.fits_calendar() { have_distinct_crossings(spells) }
    invariant every spell in spells { @is_timed_rightly(forecast, first, spell) }

    spells.append(outlook.spells(district, first))
  }

  spells.sort_by(time_in_line)
  spells
}

// Equipment takes spells in the order that their gas begins to leave the plant. One with an unknown
// delay gets no steps, but its place still orders the misses in its hour. It's placed at its
// crossing, and not at `begins_at`, which would list it ahead of them all.
fn time_in_line(spell: Spell) -> Moment {
  if spell.crossing.delay is none { spell.crossing.at } else { spell.begins_at }
}
