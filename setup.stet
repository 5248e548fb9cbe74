// Keeps a plant's districts and actions, and refuses those that can't be right.

part of peakshave

pub type Planner {
  plant: Plant,
  districts: Map<Text, District>,
  // Longest lead first.
  actions: Map<Role, List<Action>> = Map(),
  commands: Map<ActionKey, Command> = Map(),
}
  claim every name, district in @districts { district.name == name }
  claim every _, district in @districts { has_absolute_pressures(district) }
  claim every _, district in @districts {
    every segment in district.route { pipe.takes_time(segment) }
  }
  claim every role, actions in @actions {
    not actions.is_empty()
      and is_longest_lead_first(actions)
      and every action in actions { has_role(action, role) and @commands.has(key_of(action)) }
  }

  // No name repeats in one role, so each action has a command of its own.
  claim every _, actions in @actions {
    every j in 0..actions.size {
      every i in 0..j { actions[i].name != actions[j].name }
    }
  }
  claim every key, _ in @commands {
    @actions.get(key.role) is some(actions) and any action in actions { action.name == key.name }
  }

// An action answers a limit for its own district or for the whole plant, or is the wind-down's.
type Role = own(Text, Limit) | plant(Limit) | wind_down

fn role_of(action: Action) -> Role {
  claim has_role(action, result)

  limit = action.limit else return :wind_down
  if action.district is some(name) { :own(name, limit) } else { :plant(limit) }
}

spec fn has_role(action: Action, role: Role) -> Bool {
  match role {
    :own(district, limit) => action.district == district and action.limit == limit
    :plant(limit) => action.district is none and action.limit == limit
    :wind_down => action.district is none and action.limit is none
  }
}

// What an action's command is stored under.
data ActionKey { role: Role, name: Text }

fn key_of(action: Action) -> ActionKey { ActionKey { role: role_of(action), name: action.name } }

spec fn has_absolute_pressures(district: District) -> Bool {
  every segment in district.route { segment.pressure_kpa >= 101 }
}

spec fn is_longest_lead_first(actions: [Action]) -> Bool {
  every j in 0..actions.size {
    every i in 0..j { actions[i].lead >= actions[j].lead }
  }
}

spec fn Planner.actions_for(self, role: Role) -> [Action] { @actions.get(role) else [] }

// The actions that answer a crossing: its district's own, or else the plant's.
fn Planner.actions_to_answer(self, crossing: Crossing) -> [Action] {
  claim result == @actions_due(crossing)

  own = @actions.get(:own(crossing.district, crossing.limit)) else []
  if own.is_empty() { @actions.get(:plant(crossing.limit)) else [] } else { own }
}

pub type SetupError =
  | duplicate_district(Text)
  | low_pressure(Text)
  | zero_bore(Text)
  | unknown_district(Text)
  | unknown_equipment(Text)
  | duplicate_action(Text)
  | duplicate_plant_action(Text)
  | duplicate_wind_down_action(Text)

SetupError is Shown {
  fn text(self) -> Text {
    match self {
      :duplicate_district(name) => "two districts are named {name}"
      :low_pressure(name) =>
        "the route to {name} has a pressure below {pipe.open_pressure_kpa} kPa absolute"
      :zero_bore(name) => "the route to {name} has a bore of 0"
      :unknown_district(name) => "no district is named {name}"
      :unknown_equipment(name) => "the plant has no equipment named {name}"
      :duplicate_action(name) => "that district and limit already have an action named {name}"
      :duplicate_plant_action(name) => "that limit already has a plant action named {name}"
      :duplicate_wind_down_action(name) => "the wind-down already has an action named {name}"
    }
  }
}

pub fn Planner.new(plant: Plant, districts: [District]) -> Planner fails SetupError {
  claim succeeds == every j in 0..districts.size {
    has_absolute_pressures(districts[j])
      and (every segment in districts[j].route { segment.bore_mm > 0 })
      and every i in 0..j { districts[i].name != districts[j].name }
  }

  claim if succeeds {
    identical(result.plant, plant)
      and result.districts.values() == districts
      and result.actions.is_empty()
  }

  var by_name = Map<Text, District>()
  for district in districts {
    if by_name.has(district.name) { fail :duplicate_district(district.name) }

    // That's likely a gauge figure, which would make the delay too short and the actions late.
    if district.route.any(segment => segment.pressure_kpa < pipe.open_pressure_kpa) {
      fail :low_pressure(district.name)
    }

    // That's likely a blank, and would count as no pipe at all.
    if district.route.any(segment => segment.bore_mm == 0) { fail :zero_bore(district.name) }

    by_name[district.name] = district
  }

  Planner { plant, districts: by_name }
}

// Stores an action, and the command that carries it out. Actions with the same lead fire in the
// order that they were added, and so do the wind-down's.
pub fn Planner.add(edit self, action: Action, take command: Command) fails SetupError {
  spec had = (old self).actions_for(role_of(action))

  claim succeeds
    == ((if action.district is some(name) { @districts.has(name) })
      and @plant.equipment.has(action.equipment)
      and not had.any(other => other.name == action.name))

  // It goes after those with at least its lead, and nothing else changes.
  claim if succeeds {
    any at in 0..=had.size {
      @actions_for(role_of(action)) == had[..at] + [action] + had[at..]
        and had[at..].all(other => other.lead < action.lead)
    }
  }

  claim every role: Role {
    (succeeds and has_role(action, role)) or @actions_for(role) == (old self).actions_for(role)
  }

  claim identical(@plant, old @plant) and identical(@districts, old @districts)

  if action.district is some(name) and not @districts.has(name) { fail :unknown_district(name) }

  // A second spelling of one valve's name would let two actions overlap on it.
  if not @plant.equipment.has(action.equipment) { fail :unknown_equipment(action.equipment) }

  if @commands.has(key_of(action)) {
    fail match role_of(action) {
      :own(_, _) => :duplicate_action(action.name)
      :plant(_) => :duplicate_plant_action(action.name)
      :wind_down => :duplicate_wind_down_action(action.name)
    }
  }

  @commands[key_of(action)] = command
  edit actions = @actions.get_or_insert(role_of(action), [])
  actions.insert(actions.partition_point(other => other.lead >= action.lead), action)
}
