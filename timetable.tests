import ./samples { at }

fn crossing_at(time: Duration, delay: Duration? = 0s) -> Crossing {
  Crossing { district: "north", limit: :lower, at: at(time), heating_value: 0, delay }
}

fn action(name: Str, equipment: Str, lead: Span, duration: Span = 10m) -> Action {
  Action { name, district: "north", limit: :lower, equipment, lead, duration }
}

fn times(take timetable: Timetable) -> List<(Text, Duration)> {
  timetable.into_steps().map(step => (step.action.name, step.fires_at - at(0h)))
}

test "an action is ahead of its crossing by its lead, the delay and the grace" {
  var timetable = Timetable(at(0h), 1m)
  expect timetable.add(crossing_at(5h, delay: 2h), [action("open", "valve", 30m)]) is none
  expect times(timetable) == [("open", 2h + 29m)]
}

test "actions that tie keep their order, and take turns on shared equipment" {
  var timetable = Timetable(at(0h), 1m)
  actions = [action("a", "valve", 0s), action("b", "valve", 0s), action("c", "pump", 0s)]
  expect timetable.add(crossing_at(1h), actions) is none
  expect times(timetable) == [("a", 48m), ("b", 59m), ("c", 59m)]
}

test "a vaporizer keeps its head start when its valve has to open early" {
  var timetable = Timetable(at(0h), 0s)
  expect timetable.add(crossing_at(6h), [action("close", "valve", 3h)]) is none

  actions = [action("start", "vaporizer", 45m), action("open", "valve", 15m)]
  expect timetable.add(crossing_at(5h), actions) is none
  expect times(timetable) == [("start", 2h + 20m), ("open", 2h + 50m), ("close", 3h)]
}

test "a crossing that doesn't fit whole leaves its equipment free" {
  var timetable = Timetable(at(0h), 0s)
  actions = [action("start", "vaporizer", 2h + 1us), action("open", "valve", 2h)]
  expect timetable.add(crossing_at(2h), actions) == :too_late
  expect timetable.add(crossing_at(1h), [action("other", "valve", 1h)]) is none
  expect times(timetable) == [("other", 0s)]
}

test "a crossing needs an action and a known delay" {
  var timetable = Timetable(at(0h), 0s)
  expect timetable.add(crossing_at(1h), []) == :no_action
  expect timetable.add(crossing_at(1h, delay: none), [action("open", "valve", 0s)])
    == :forecast_starts_too_late
}

test "times that are too long for the calendar don't fit" {
  var timetable = Timetable(at(0h), each(0s, forever))
  actions = [action("a", "valve", 0s, forever), action("b", "valve", each(0s, forever), forever)]
  expect timetable.add(crossing_at(1h, delay: each(0s, forever)), actions) == :too_late
}
