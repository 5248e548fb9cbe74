// Checks whole plans against the rules, with crossings and delays that are worked out afresh.

import runs
import ./pipe
import ./samples {
  Machine, Weather, at, planner_with, sample_district, sample_forecast, sample_hour,
}

table Place | length_m: u32 {
  near      | 0
  middle    | 4_000
  far       | 20_000
}

data Order { place: Place, limit: Limit, machine: Machine, lead_minutes: u8, minutes: u8 }

// Four quiet hours come first, so that every delay is known.
const quiet_start: List<Weather> = [:normal, :normal, :normal, :normal]

fn actions_for(orders: [Order]) -> List<Action> {
  List.filled_by(orders.size, index => Action {
    name: "{index}",
    district: orders[index].place.name,
    limit: orders[index].limit,
    equipment: orders[index].machine.name,
    lead: 1m * Int(orders[index].lead_minutes),
    duration: 1m * Int(orders[index].minutes),
  })
}

fn plan_for(hours: [Weather], actions: [Action], now: Moment) -> (List<Step>, List<Miss>) {
  runs.keeping(() => {
    districts = Place.all.map(place => sample_district(place.name, place.length_m))
    (plan, misses) = planner_with(districts, actions).plan_what_fits(sample_forecast(hours), now)
    (copy plan.steps, misses)
  })
}

// Drains the sample pipe a minute at a time, so this is up to a minute over the true delay.
fn slow_delay(place: Place, hours: [Weather], hour: Int) -> Duration {
  var cubic_meters = F64(place.length_m) * 0.196_35 * 1_013.0 / 101.325, minutes = 0
  while cubic_meters > 0.0 {
    cubic_meters -= (if hours[hour - 1 - minutes / 60] is :rich_peak { 40_000.0 } else { 20_000.0 })
      / 60.0
    minutes += 1
  }

  1m * minutes
}

test "every spell of bad gas is answered in full or reported" (
  weather: [Weather; 8],
  orders: [Order],
  minutes_in: u8,
) {
  hours = quiet_start + weather.list()
  actions = actions_for(orders)
  now = at(1m * Int(minutes_in))
  (steps, misses) = plan_for(hours, actions, now)

  var accounted_for = 0
  for place in Place.all {
    for hour in 1..hours.size {
      if hours[hour] is :normal or hours[hour] == hours[hour - 1] { continue }

      limit: Limit = if hours[hour] is :lean { :lower } else { :upper }
      crosses_at = at(1h * hour)
      fired = steps.filter(
        step => step.crossing.district == place.name and step.crossing.at == crosses_at
      )
      if misses.any(
        miss => miss.crossing.district == place.name and miss.crossing.at == crosses_at
      ) {
        expect fired == []
        accounted_for += 1
        continue
      }

      wanted = actions.filter(action => action.district == place.name and action.limit == limit)
      expect fired != []
        and fired.map(step => step.action) == wanted.sorted_by(action => -action.lead)
      for step in fired {
        delay = step.crossing.delay else panic("a step's delay is known")
        expect -1s <= slow_delay(place, hours, hour) - delay <= 1m
        expect now <= step.fires_at <= crosses_at - delay - step.action.lead - 1m
      }

      accounted_for += fired.size
    }
  }

  expect accounted_for == steps.size + misses.size
  expect steps.map(step => step.fires_at).is_sorted()
  expect misses.map(miss => miss.crossing.at).is_sorted()
}

fn begins_to_leave(step: Step) -> Moment {
  step.crossing.at - (step.crossing.delay else panic("a step's delay is known"))
}

// Equipment takes crossings in the order that their gas begins to leave, and then in that of the
// districts.
fn turn_of(crossing: Crossing) -> (Moment, Int) {
  place = Place.from_name(crossing.district) else panic("each district is a place")
  (crossing.at - (crossing.delay else panic("the delay is known")), Int(place))
}

fn end_of(step: Step) -> Moment { step.fires_at + step.grace + step.action.duration }

test "equipment does one thing at a time, in the order that the gas begins to leave" (
  weather: [Weather; 8],
  orders: [Order],
) {
  (steps, _) = plan_for(quiet_start + weather.list(), actions_for(orders), at(-24h))
  for _, turns in steps.group_by(step => step.action.equipment) {
    for i in 1..turns.size {
      expect turns[i - 1].fires_at + 1m + turns[i - 1].action.duration <= turns[i].fires_at
      expect begins_to_leave(turns[i - 1]) <= begins_to_leave(turns[i])
    }
  }
}

test "a crossing is over before a later one of the opposite limit uses any of its equipment" (
  weather: [Weather; 8],
  orders: [Order],
) {
  (steps, _) = plan_for(quiet_start + weather.list(), actions_for(orders), at(-24h))
  for crossing, own in steps.group_by(step => step.crossing) {
    for other in steps {
      if other.crossing.limit != crossing.limit
          and turn_of(other.crossing) > turn_of(crossing)
          and own.any(step => step.action.equipment == other.action.equipment) {
        expect own.all(step => end_of(step) <= other.fires_at)
      }
    }
  }
}

// Propane isn't free, so a plan that fired everything a day ahead would be safe but useless.
test "a step is early only because of another" (weather: [Weather; 8], orders: [Order]) {
  (hours, actions, now) = (quiet_start + weather.list(), actions_for(orders), at(-10_000h))
  (steps, misses) = plan_for(hours, actions, now)
  expect misses.all(
    miss => miss.reason is :no_action
      or (miss.reason is :too_late
        and earlier_gas_leaves(miss.crossing, hours, actions, now) is not none)
  )

  for i, step in steps {
    ready_at = step.fires_at + step.action.lead
    expect ready_at + 1m == begins_to_leave(step) or steps[i + 1..].any(next => {
      shares_equipment = next.action.equipment == step.action.equipment
        or (next.crossing.limit != step.crossing.limit
          and turn_of(next.crossing) > turn_of(step.crossing)
          and steps.any(
            own => own.crossing == step.crossing and own.action.equipment == next.action.equipment
          ))

      (shares_equipment and next.fires_at == step.fires_at + 1m + step.action.duration)
        or (next.crossing == step.crossing and next.fires_at + next.action.lead == ready_at)
    })
  }
}

test "crossings fit until the instant that their first step is due" (
  weather: [Weather; 8],
  orders: [Order],
) {
  (hours, actions) = (quiet_start + weather.list(), actions_for(orders))
  (steps, _) = plan_for(hours, actions, at(-10_000h))
  first = steps.first() else return

  expect plan_for(hours, actions, first.fires_at).0 == steps
  expect plan_for(hours, actions, first.fires_at + 1us).1
    .any(miss => miss.reason is :too_late and steps.any(step => step.crossing == miss.crossing))
}

// When the gas that reaches a place as this hour starts leaves the plant.
fn leaves(place: Place, hours: [Weather], hour: Int) -> Moment {
  flows = hours[..hour].map(weather => sample_hour(weather).send_out)
  route = sample_district(place.name, place.length_m).route
  at(1h * hour) - (pipe.travel_delay(route, flows) else (1h * hour))
}

// When the last gas that the crossing waits for leaves the plant. That's its district's previous
// spell beyond the other limit, and any other district's that shares equipment and begins to leave
// first.
fn earlier_gas_leaves(
  crossing: Crossing,
  hours: [Weather],
  actions: [Action],
  now: Moment,
) -> Moment? {
  other: Weather = if crossing.limit is :lower { :rich_peak } else { :lean }
  own_place = Place.from_name(crossing.district) else panic("each district is a place")
  var times = List<Moment>()
  if hours[..(crossing.at - at(0h)) / 1h].find_last_where(weather => weather == other)
      is some(last) {
    times.push(leaves(own_place, hours, last + 1))
  }

  own = actions.filter(
    action => action.district == crossing.district and action.limit == crossing.limit
  )
  for place in Place.all {
    theirs =
      actions.filter(action => action.district == place.name and action.limit != crossing.limit)
    if place == own_place or not own.any(a => theirs.any(b => a.equipment == b.equipment)) {
      continue
    }

    var end = max(0, (now - at(0h)) / 1h)
    for run in hours[end..].chunks_by(weather => weather) {
      ahead_by = turn_of(crossing).0 - leaves(place, hours, end)
      end += run.size
      if run[0] == other and (ahead_by > 0s or (ahead_by == 0s and other is :lean)) {
        times.push(leaves(place, hours, end))
      }
    }
  }

  times.max()
}

// Gives each of a crossing's actions the last time that suits all the steps of later crossings.
fn slow_steps(crossing: Crossing, actions: [Action], later: [Step]) -> List<Step> {
  wanted = actions.filter(
    action => action.district == crossing.district and action.limit == crossing.limit
  )
  var own = List<Step>()
  for action in reverse wanted.sorted_by(action => -action.lead) {
    var fires_at = turn_of(crossing).0 - action.lead - 1m
    for next in own {
      fires_at = min(fires_at, next.fires_at + next.action.lead - action.lead)
    }

    for next in own + later {
      would_undo = next.crossing.limit != crossing.limit
        and wanted.any(other => other.equipment == next.action.equipment)
      if would_undo or next.action.equipment == action.equipment {
        fires_at = min(fires_at, next.fires_at - action.duration - 1m)
      }
    }

    own.push(Step { action, crossing, fires_at, grace: 1m })
  }

  own
}

test "a plan has just the crossings that fit after now and after the earlier opposite gas" (
  hours: [Weather; 10],
  orders: [Order],
  minutes_in: i16,
) {
  (actions, now) = (actions_for(orders), at(1m * min(Int(minutes_in), 4 * 60)))
  (steps, misses) = plan_for(hours, actions, now)
  too_late = misses.filter(miss => miss.reason is :too_late).map(miss => miss.crossing)
  crossings = Set.of(steps.map(step => step.crossing) + too_late).keys().sorted_by(turn_of)

  var expected = List<Step>()
  for crossing in reverse crossings {
    own = slow_steps(crossing, actions, expected)
    gone_at = earlier_gas_leaves(crossing, hours, actions, now) else now
    fits =
      own.all(step => step.fires_at >= now and step.fires_at + 1m + step.action.lead >= gone_at)
    expect fits != too_late.has(crossing)
    if fits { expected.append(own) }
  }

  expect steps == expected.reversed().sorted_by(step => step.fires_at)
}
