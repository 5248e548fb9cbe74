// Keeps a plant's districts and actions, and makes a plan from each forecast.

part of peakshave

pub type Planner {
  plant: Plant,
  districts: Map<Text, District>,
  // The actions for each district, or for the plant, and each limit, longest lead first. The
  // wind-down's have neither.
  actions: Map<(Text?, Limit?), List<Action>> = Map(),
  commands: Map<ActionKey, Command> = Map(),
}
  claim every name, district in @districts { district.name == name }
  claim every _, district in @districts { has_absolute_pressures(district) }
  claim every _, district in @districts {
    every segment in district.route { pipe.takes_time(segment) }
  }
  claim every key, actions in @actions {
    not actions.is_empty() and is_longest_lead_first(actions) and every action in actions {
      (action.district, action.limit) == key and @commands.has(key_of(action))
    }
  }

  // No name repeats for one district and limit, so each action has a command of its own.
  claim every _, actions in @actions {
    every j in 0..actions.size {
      every i in 0..j { actions[i].name != actions[j].name }
    }
  }
  claim every key, _ in @commands {
    @actions.get((key.0, key.1)) is some(actions) and any action in actions { action.name == key.2 }
  }

spec fn has_absolute_pressures(district: District) -> Bool {
  every segment in district.route { segment.pressure_kpa >= 101 }
}

spec fn is_longest_lead_first(actions: [Action]) -> Bool {
  every j in 0..actions.size {
    every i in 0..j { actions[i].lead >= actions[j].lead }
  }
}

spec fn Planner.actions_for(self, district: Text?, limit: Limit?) -> [Action] {
  @actions.get((district, limit)) else []
}

// The actions that answer a crossing: its district's own, or else the plant's.
fn Planner.answering(self, crossing: Crossing) -> [Action] {
  claim result == @actions_due(crossing)

  own = @actions.get((crossing.district, crossing.limit)) else []
  if own.is_empty() { @actions.get((none, crossing.limit)) else [] } else { own }
}

pub type SetupError =
  | duplicate_district(Text)
  | low_pressure(Text)
  | zero_bore(Text)
  | unknown_district(Text)
  | unknown_equipment(Text)
  | duplicate_action(Text)
  | duplicate_plant_action(Text)
  | duplicate_wind_down_action(Text)

SetupError is Shown {
  fn text(self) -> Text {
    match self {
      :duplicate_district(name) => "two districts are named {name}"
      :low_pressure(name) =>
        "the route to {name} has a pressure below {pipe.open_pressure_kpa} kPa absolute"
      :zero_bore(name) => "the route to {name} has a bore of 0"
      :unknown_district(name) => "no district is named {name}"
      :unknown_equipment(name) => "the plant has no equipment named {name}"
      :duplicate_action(name) => "that district and limit already have an action named {name}"
      :duplicate_plant_action(name) => "that limit already has a plant action named {name}"
      :duplicate_wind_down_action(name) => "the wind-down already has an action named {name}"
    }
  }
}

pub fn Planner.new(plant: Plant, districts: [District]) -> Planner fails SetupError {
  claim succeeds == every j in 0..districts.size {
    has_absolute_pressures(districts[j])
      and (every segment in districts[j].route { segment.bore_mm > 0 })
      and every i in 0..j { districts[i].name != districts[j].name }
  }

  claim if succeeds {
    identical(result.plant, plant)
      and result.districts.values() == districts
      and result.actions.is_empty()
  }

  var by_name = Map<Text, District>()
  for district in districts {
    if by_name.has(district.name) { fail :duplicate_district(district.name) }

    // That's likely a gauge figure, which would make the delay too short and the actions late.
    if district.route.any(segment => segment.pressure_kpa < pipe.open_pressure_kpa) {
      fail :low_pressure(district.name)
    }

    // That's likely a blank, and would count as no pipe at all.
    if district.route.any(segment => segment.bore_mm == 0) { fail :zero_bore(district.name) }

    by_name[district.name] = district
  }

  Planner { plant, districts: by_name }
}

// Stores an action, and the command that carries it out. Actions with the same lead fire in the
// order that they were added, and so do the wind-down's.
pub fn Planner.add(edit self, action: Action, take command: Command) fails SetupError {
  spec had = (old self).actions_for(action.district, action.limit)

  claim succeeds
    == ((if action.district is some(name) { @districts.has(name) })
      and @plant.equipment.has(action.equipment)
      and not had.any(other => other.name == action.name))

  // It goes after those with at least its lead, and nothing else changes.
  claim if succeeds {
    any at in 0..=had.size {
      @actions_for(action.district, action.limit) == had[..at] + [action] + had[at..]
        and had[at..].all(other => other.lead < action.lead)
    }
  }

  claim every district: Text? {
    every limit: Limit? {
      (succeeds and district == action.district and limit == action.limit)
        or @actions_for(district, limit) == (old self).actions_for(district, limit)
    }
  }

  claim identical(@plant, old @plant) and identical(@districts, old @districts)

  if action.district is some(name) and not @districts.has(name) { fail :unknown_district(name) }

  // A second spelling of one valve's name would let two actions overlap on it.
  if not @plant.equipment.has(action.equipment) { fail :unknown_equipment(action.equipment) }

  if @commands.has(key_of(action)) {
    if action.limit is none { fail :duplicate_wind_down_action(action.name) }
    if action.district is none { fail :duplicate_plant_action(action.name) }
    fail :duplicate_action(action.name)
  }

  @commands[key_of(action)] = command
  edit actions = @actions.get_or_insert((action.district, action.limit), [])
  actions.insert(actions.partition_point(other => other.lead >= action.lead), action)
}

// A crossing that has no steps.
pub data Miss { crossing: Crossing, reason: Reason }

Miss is Shown {
  fn text(self) -> Text {
    why = match @reason {
      :no_action => "no action answers that"
      :too_late => "there isn't time for its actions"
      :forecast_starts_too_late => "that gas sets out before the forecast starts"
    }

    "{@crossing.district} crosses its {@crossing.limit.name} limit at {@crossing.at}, but {why}"
  }
}

// The forecast has no hours from now on, so an empty plan would wrongly say that all is well.
pub data StaleForecast {}

StaleForecast is Shown {
  fn text(self) -> Text { "the forecast has no hours left" }
}

// Plans the actions for every crossing, and the wind-downs, with none before `now`. Each step may
// fire up to `grace` after its time. If any crossing can't be answered, this fails with the
// earliest.
pub fn Planner.plan(self, forecast: Forecast, now: Moment, grace: Span = 1m) -> Plan
    fails Miss | StaleForecast {
  claim (fails StaleForecast) == is_stale(forecast, now)
  claim if succeeds {
    @is_right(forecast, now, grace, result.steps, []) and result.done == 0
  }

  claim if succeeds { result.struck.is_empty() }

  // It agrees with `plan_what_fits`.
  claim if @plan_what_fits(forecast, now, grace) returns (fitted, left_out) {
    if left_out.is_empty() {
      succeeds and result.steps == fitted.steps
    } else {
      fails Miss(first) and first == left_out[0]
    }
  }

  (plan, misses) = @plan_what_fits(forecast, now, grace)
  if misses.first() is some(miss) { fail miss }
  plan
}

// Like `plan`, but leaves out the crossings that can't be answered, and lists them, earliest first.
pub fn Planner.plan_what_fits(
  self,
  forecast: Forecast,
  now: Moment,
  grace: Span = 1m,
) -> (Plan, List<Miss>) fails StaleForecast {
  claim fails == is_stale(forecast, now)
  claim if succeeds {
    @is_right(forecast, now, grace, result.0.steps, result.1) and result.0.done == 0
  }

  claim if succeeds { result.0.struck.is_empty() }

  this_hour = max(0, (now - forecast.start) / 1h)
  if this_hour >= forecast.hours.size { fail StaleForecast {} }

  spells = @spells(forecast, this_hour)
  (answering, misses) = @answer(spells, now, grace)
  prove @answers_rightly(forecast, now, grace, answering, misses)
  spec answered = answering
  Schedule { steps, ends_with_plant_on } =
    @with_wind_downs(answering, spells, forecast, this_hour, now, grace)
  prove if forecast.fits_calendar() {
    every step in steps.filter(step => step.winds_down()) {
      @spares_lean_gas(forecast, step, answered, misses)
    }
  }

  prove every step in steps { @commands.has(key_of(step.action)) }
  (Plan { steps, ends_with_plant_on, commands: @commands }, misses)
}

// Returns the steps that answer these spells, and the misses, both in order of time.
fn Planner.answer(self, spells: [Spell], now: Moment, grace: Span) -> (List<Step>, List<Miss>) {
  proved require are_in_order(spells)

  spec steps = result.0
  spec missed = result.1

  claim timetable.is_safe(steps) and are_in_time_order(steps, missed)
  claim every spell in spells { @is_dealt_with(spell.crossing, steps, missed) }
  claim every step in steps { @is_wanted(step, now, grace) and is_within(step, spells) }
  claim every miss in missed {
    has_crossing(spells, miss.crossing) and @has_true_reason(miss)
  }

  claim every miss in missed { @cannot_fit(miss, spells, now, grace, steps) }

  claim if are_distinct(spells) { @is_all_or_none_in_order(steps, missed) }
  claim if are_distinct(spells) { timetable.keeps_limits_apart(steps) }
  claim if are_distinct(spells) {
    every step in steps { waits_until_clear(step, spells) }
  }

  episodes = @episodes(spells, now, grace)
  var times = Timetable(now, grace), misses = List<Miss>()
  for at, episode in reverse episodes {
    invariant times.not_before == now and times.grace == grace
    invariant every done in episodes[at..] {
      every spell in done.spells() { @is_dealt_with(spell.crossing, times.steps, misses) }
    }

    invariant every step in times.steps {
      any done in episodes[at..] { is_within(step, done.spells()) }
    }

    invariant every miss in misses {
      any done in episodes[at..] { has_crossing(done.spells(), miss.crossing) }
    }

    invariant every step in times.steps { @is_wanted(step, now, grace) and is_within(step, spells) }
    invariant every miss in misses {
      @has_true_reason(miss) and has_crossing(spells, miss.crossing)
    }

    invariant every miss in misses { @cannot_fit(miss, spells, now, grace, times.steps) }

    invariant if are_distinct(spells) {
      every miss in misses {
        every step in times.steps { not is_for(step, miss.crossing) }
      }
    }

    invariant if are_distinct(spells) {
      every j in 0..times.steps.size {
        every i in 0..j { @may_precede(times.steps[j], times.steps[i]) }
      }
    }

    invariant if are_distinct(spells) { timetable.keeps_limits_apart(times.steps) }
    invariant if are_distinct(spells) {
      every step in times.steps { waits_until_clear(step, spells) }
    }

    prove every step in times.steps {
      sets_out(step.crossing) >= sets_out(episode.spells()[0].crossing)
    }

    prove if are_distinct(spells) {
      every step in times.steps {
        every spell in episode.spells() { not is_for(step, spell.crossing) }
      }
    }

    prove if are_distinct(spells) {
      every miss in misses { not has_crossing(episode.spells(), miss.crossing) }
    }

    misses.append(@fit(episode.spells(), edit times).reversed())
  }

  prove every spell in spells { @is_dealt_with(spell.crossing, times.steps, misses) }
  misses.reverse()
  misses.sort_by(miss => miss.crossing.at)
  spec fitted = times.steps
  in_order = times.into_steps()
  prove every spell in spells { @is_dealt_with(spell.crossing, in_order, misses) }
  prove every step in in_order { @is_wanted(step, now, grace) }
  prove every step in fitted { in_order.has(step) }
  prove every miss in misses { @cannot_fit(miss, spells, now, grace, fitted) }
  prove every miss in misses { @cannot_fit(miss, spells, now, grace, in_order) }
  prove every step in in_order { is_within(step, spells) }
  prove every miss in misses { has_crossing(spells, miss.crossing) }
  prove if are_distinct(spells) { timetable.keeps_limits_apart(in_order) }
  prove if are_distinct(spells) { @is_all_or_none_in_order(in_order, misses) }
  prove if are_distinct(spells) {
    every step in in_order { waits_until_clear(step, spells) }
  }

  (in_order, misses)
}

// Lists every district's spells from the hour `first` on, in the order that their gas sets out.
fn Planner.spells(self, forecast: Forecast, first: Size) -> List<Spell> {
  claim every spell in result { @foresees(forecast, first, spell.crossing) }
  claim every _, district in @districts {
    every hour in 0..forecast.hours.size {
      if begins_spell(@plant, forecast, district, first, hour) {
        any spell in result { spell.crossing.describes(@plant, forecast, district, hour) }
      }
    }
  }

  claim if forecast.fits_calendar() {
    every spell in result { @is_cleared(forecast, first, spell) }
  }

  claim if forecast.fits_calendar() {
    every spell in result { @waits_for_others(forecast, first, spell) }
  }

  claim every spell in result {
    spell.begins_at.micros() == spell.crossing.begins_to_leave(forecast)
  }

  claim if forecast.fits_calendar() {
    every spell in result { @is_gone(forecast, spell) }
  }

  claim if forecast.fits_calendar() { are_distinct(result) }
  claim are_in_order(result)

  outlook = Outlook(@plant, forecast)
  var spells = List<Spell>()
  for _, district in @districts {
    invariant every spell in spells { not _rest.has(spell.crossing.district) }
    invariant if forecast.fits_calendar() { are_distinct(spells) }
    invariant if forecast.fits_calendar() {
      every spell in spells {
        @is_cleared(forecast, first, spell) and not spell.crossing.is_hopeless(spell.clear_at)
      }
    }

    invariant if forecast.fits_calendar() {
      every spell in spells { @is_gone(forecast, spell) }
    }

    spells.append(outlook.spells(district, first))
  }

  spec own = spells
  prove every other: Crossing {
    if @foresees(forecast, first, other) { has_crossing(own, other) }
  }

  @hold_back(edit spells)
  prove every i in 0..spells.size {
    if forecast.fits_calendar() { @waits_for_others(forecast, first, spells[i]) }
  } by {
    held_spell_waits(self, forecast, first, own, own[i], spells[i])
  }

  // Equipment deals with gas in the order that it leaves the plant. Gas with no known delay gets no
  // steps, so its place doesn't matter.
  spells.sort_by(spell => spell.crossing.at - (spell.crossing.delay else 0s))
  spells
}
