// Keeps a plant's districts and actions, and refuses those that can't be right.

part of peakshave

pub type Planner {
  plant: Plant,
  districts: Map<Text, District>,
  // The actions for each district, or for the plant, and each limit, longest lead first. The
  // wind-down's have neither.
  actions: Map<(Text?, Limit?), List<Action>> = Map(),
  commands: Map<ActionKey, Command> = Map(),
}
  claim every name, district in @districts { district.name == name }
  claim every _, district in @districts { has_absolute_pressures(district) }
  claim every _, district in @districts {
    every segment in district.route { pipe.takes_time(segment) }
  }
  claim every key, actions in @actions {
    not actions.is_empty() and is_longest_lead_first(actions) and every action in actions {
      (action.district, action.limit) == key and @commands.has(key_of(action))
    }
  }

  // No name repeats for one district and limit, so each action has a command of its own.
  claim every _, actions in @actions {
    every j in 0..actions.size {
      every i in 0..j { actions[i].name != actions[j].name }
    }
  }
  claim every key, _ in @commands {
    @actions.get((key.0, key.1)) is some(actions) and any action in actions { action.name == key.2 }
  }

spec fn has_absolute_pressures(district: District) -> Bool {
  every segment in district.route { segment.pressure_kpa >= 101 }
}

spec fn is_longest_lead_first(actions: [Action]) -> Bool {
  every j in 0..actions.size {
    every i in 0..j { actions[i].lead >= actions[j].lead }
  }
}

spec fn Planner.actions_for(self, district: Text?, limit: Limit?) -> [Action] {
  @actions.get((district, limit)) else []
}

// The actions that answer a crossing: its district's own, or else the plant's.
fn Planner.answering(self, crossing: Crossing) -> [Action] {
  claim result == @actions_due(crossing)

  own = @actions.get((crossing.district, crossing.limit)) else []
  if own.is_empty() { @actions.get((none, crossing.limit)) else [] } else { own }
}

pub type SetupError =
  | duplicate_district(Text)
  | low_pressure(Text)
  | zero_bore(Text)
  | unknown_district(Text)
  | unknown_equipment(Text)
  | duplicate_action(Text)
  | duplicate_plant_action(Text)
  | duplicate_wind_down_action(Text)

SetupError is Shown {
  fn text(self) -> Text {
    match self {
      :duplicate_district(name) => "two districts are named {name}"
      :low_pressure(name) =>
        "the route to {name} has a pressure below {pipe.open_pressure_kpa} kPa absolute"
      :zero_bore(name) => "the route to {name} has a bore of 0"
      :unknown_district(name) => "no district is named {name}"
      :unknown_equipment(name) => "the plant has no equipment named {name}"
      :duplicate_action(name) => "that district and limit already have an action named {name}"
      :duplicate_plant_action(name) => "that limit already has a plant action named {name}"
      :duplicate_wind_down_action(name) => "the wind-down already has an action named {name}"
    }
  }
}

pub fn Planner.new(plant: Plant, districts: [District]) -> Planner fails SetupError {
  claim succeeds == every j in 0..districts.size {
    has_absolute_pressures(districts[j])
      and (every segment in districts[j].route { segment.bore_mm > 0 })
      and every i in 0..j { districts[i].name != districts[j].name }
  }

  claim if succeeds {
    identical(result.plant, plant)
      and result.districts.values() == districts
      and result.actions.is_empty()
  }

  var by_name = Map<Text, District>()
  for district in districts {
    if by_name.has(district.name) { fail :duplicate_district(district.name) }

    // That's likely a gauge figure, which would make the delay too short and the actions late.
    if district.route.any(segment => segment.pressure_kpa < pipe.open_pressure_kpa) {
      fail :low_pressure(district.name)
    }

    // That's likely a blank, and would count as no pipe at all.
    if district.route.any(segment => segment.bore_mm == 0) { fail :zero_bore(district.name) }

    by_name[district.name] = district
  }

  Planner { plant, districts: by_name }
}

// Stores an action, and the command that carries it out. Actions with the same lead fire in the
// order that they were added, and so do the wind-down's.
pub fn Planner.add(edit self, action: Action, take command: Command) fails SetupError {
  spec had = (old self).actions_for(action.district, action.limit)

  claim succeeds
    == ((if action.district is some(name) { @districts.has(name) })
      and @plant.equipment.has(action.equipment)
      and not had.any(other => other.name == action.name))

  // It goes after those with at least its lead, and nothing else changes.
  claim if succeeds {
    any at in 0..=had.size {
      @actions_for(action.district, action.limit) == had[..at] + [action] + had[at..]
        and had[at..].all(other => other.lead < action.lead)
    }
  }

  claim every district: Text? {
    every limit: Limit? {
      (succeeds and district == action.district and limit == action.limit)
        or @actions_for(district, limit) == (old self).actions_for(district, limit)
    }
  }

  claim identical(@plant, old @plant) and identical(@districts, old @districts)

  if action.district is some(name) and not @districts.has(name) { fail :unknown_district(name) }

  // A second spelling of one valve's name would let two actions overlap on it.
  if not @plant.equipment.has(action.equipment) { fail :unknown_equipment(action.equipment) }

  if @commands.has(key_of(action)) {
    if action.limit is none { fail :duplicate_wind_down_action(action.name) }
    if action.district is none { fail :duplicate_plant_action(action.name) }
    fail :duplicate_action(action.name)
  }

  @commands[key_of(action)] = command
  edit actions = @actions.get_or_insert((action.district, action.limit), [])
  actions.insert(actions.partition_point(other => other.lead >= action.lead), action)
}
