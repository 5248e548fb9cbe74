import clock { FakeClock }
import runs
import sim
import ./fakes {
  Equipment, FakeEquipment, FakeSwitchboard, Switchboard, Upset, call_with, one_valve, order,
}
import ./samples { Weather, at, sample_action, sample_district, sample_forecast, sample_plant }

with Equipment = FakeEquipment {}, Clock = FakeClock { ms: at(0h).ms() }

// Two lean spells, at 2h and 4h. Each is answered by "start" at 46m ahead, and "open" at 16m.
fn two_spells(start_takes: Duration = 0s, grace: Span = 1m) -> Plan {
  var planner = Planner(sample_plant(), [sample_district("near", 0)])
  planner.add(sample_action("open", "near", "valve", 15m), _ => order("open"))
  planner.add(sample_action("start", "near", "vaporizer", 45m), _ => {
    order("start")
    _ = tasks.sleep(start_takes)
  })

  planner.plan(sample_forecast([:normal, :normal, :lean, :normal, :lean]), at(0h), grace)
}

const on_time: List<(Text, Duration)> = [
  ("start", 74m),
  ("open", 104m),
  ("start", 194m),
  ("open", 224m),
]

test "each step calls its own command at its time, and only once" {
  runs.keeping(() => {
    var plan = two_spells()
    plan.run()
    plan.run()
    expect Equipment.taken == on_time and plan.done == 4
  })
}

test "a valve stays shut if its vaporizer didn't start"
    with Equipment = FakeEquipment { refusals: 1 } {
  runs.keeping(() => {
    var plan = two_spells()
    expect plan.run() fails :failed(_, Fault { reason: "it's jammed" })
    plan.run()
    expect Equipment.taken == on_time[2..]
  })
}

test "a step fires until the end of its grace" {
  runs.keeping(() => {
    var plan = two_spells()
    _ = tasks.sleep(74m + 59s)
    plan.run()
    expect Equipment.taken[0] == ("start", 74m + 59s)
  })
}

test "a step still fires at the last instant of its grace" {
  runs.keeping(() => {
    var plan = two_spells()
    _ = tasks.sleep(75m)
    expect Clock.now() == plan.steps[0].fires_at + 1m
    plan.run()
    expect Equipment.taken[0] == ("start", 75m)
  })
}

test "a failed step doesn't stop another district that crosses in the same hour"
    with Equipment = FakeEquipment { refusals: 1 } {
  runs.keeping(() => {
    var planner = Planner(sample_plant(), [sample_district("east", 0), sample_district("west", 0)])
    planner.add(sample_action("start", "east", "vaporizer", 45m), _ => order("start east"))
    planner.add(sample_action("open", "east", "valve", 15m), _ => order("open east"))
    planner.add(sample_action("open", "west", "bypass", 15m), _ => order("open west"))

    var plan = planner.plan(sample_forecast([:normal, :normal, :lean]), at(0h))
    expect plan.run() fails :failed(_, _)
    plan.run()
    expect Equipment.taken == [("open west", 104m)]
  })
}

test "a step that's past its grace is given up, with the rest of its crossing" {
  runs.keeping(() => {
    var plan = two_spells()
    _ = tasks.sleep(75m + 1ms)
    expect plan.run() fails :late(_)
    plan.run()
    expect Equipment.taken == on_time[2..]
  })
}

test "a slow command can't make the next step fire late" {
  runs.keeping(() => {
    var plan = two_spells(start_takes: 32m)
    expect plan.run() fails :late(_)
    expect Equipment.taken == on_time[..1]
  })
}

test "an interrupted run loses nothing" {
  runs.keeping(() => {
    var plan = two_spells()
    expect tasks.limit_waits(90m, () => plan.run()) fails :interrupted
    expect Equipment.taken == on_time[..1]
    plan.run()
    expect Equipment.taken == on_time
  })
}

test "a run that has been canceled doesn't fire a step that's already due" {
  runs.keeping(() => {
    var plan = two_spells()
    _ = tasks.sleep(74m)
    expect tasks.limit_waits(0s, () => plan.run()) fails :interrupted
    expect Equipment.taken == [] and plan.done == 0
  })
}

test "trouble says which step it was with" {
  runs.keeping(() => {
    step = two_spells().steps[0]
    expect "{Trouble.late(step)}" == "it's too late to start for near"
    expect "{Trouble.busy(step)}" == "couldn't start for near: vaporizer is busy"
    expect "{Trouble.no_head_start(step)}"
      == "couldn't start for near: the step before it needs more time"
    expect "{Trouble.follows_struck(step)}"
      == "couldn't start for near: a step before it was struck"
    jammed = Trouble.failed(step, Fault { reason: "it's jammed" })
    expect "{jammed}" == "couldn't start for near: it's jammed"
  })
}

test "setting the clock back doesn't fire anything early or twice" {
  Clock.jump_after(80m, -1h)
  runs.keeping(() => {
    var plan = two_spells()
    plan.run()
    expect Equipment.taken == on_time
  })
}

test "setting the clock forward doesn't fire anything late" {
  Clock.jump_after(60m, 30m)
  runs.keeping(() => {
    var plan = two_spells()
    expect plan.run() fails :late(_)
    plan.run()
    expect Equipment.taken == on_time[2..]
  })
}

test "setting the clock a little forward doesn't make a run sleep through a short grace" {
  // The first step is due from 74m 50s until 75m, and the clock is set to 74m 25s.
  Clock.jump_after(74m + 5s, 20s)
  runs.keeping(() => {
    var plan = two_spells(grace: 10s)
    plan.run()
    expect Equipment.taken.size == 4
  })
}

test "no step is lost to a change of the clock that leaves its time still to come" (
  grace_seconds: u8,
  seconds_to_go: u8,
  jump_seconds: i8,
) {
  grace = 1s + 1s * Int(grace_seconds)
  jump = 1s * Int(jump_seconds)
  Clock.jump_after(75m - grace - 1s * Int(seconds_to_go) - jump, jump)
  runs.keeping(() => {
    var plan = two_spells(grace: grace)
    plan.run()
    expect Equipment.taken.size == 4
  })
}

test "a late start holds the valve back for the whole head start" {
  runs.keeping(() => {
    var plan = two_spells(grace: 30m)
    expect plan.steps[..2].map(step => step.fires_at) == [at(45m), at(75m)]
    _ = tasks.sleep(70m)
    plan.run()
    expect Equipment.taken[..2] == [("start", 70m), ("open", 100m)]
  })
}

test "a slow start holds the valve back, until the last instant of its grace" {
  takes = each(30s, 1m)
  runs.keeping(() => {
    var plan = two_spells(start_takes: takes)
    plan.run()
    expect Equipment.taken[..2] == [("start", 74m), ("open", 104m + takes)]
  })
}

test "a valve whose head start would outlast its grace is given up as soon as it's due" {
  takes = each(1m + 1ms, 5m)
  runs.keeping(() => {
    var plan = two_spells(start_takes: takes)
    expect plan.run() fails :no_head_start(_)
    expect Equipment.taken == on_time[..1] and Clock.now() == at(104m)
  })
}

test "setting the clock forward doesn't shorten a head start" {
  Clock.jump_after(80m, 20m)
  runs.keeping(() => {
    var plan = two_spells()
    expect plan.run() fails :no_head_start(_)
    plan.run()
    expect Equipment.taken == on_time[..1] + on_time[2..]
  })
}

test "a wait for a head start can be interrupted, and loses nothing" {
  runs.keeping(() => {
    var plan = two_spells(start_takes: 30s)
    expect tasks.limit_waits(104m + 10s, () => plan.run()) fails :interrupted
    expect plan.done == 1
    plan.run()
    expect Equipment.taken[1] == ("open", 104m + 30s)
  })
}

test "a step that lacks its head start is only called busy if its equipment is, past its grace" {
  // The head start lasts until 109m, and the grace until 105m.
  (duration, is_busy) = each((26m, false), (26m + 1ms, true))
  runs.keeping(() => {
    var planner = Planner(sample_plant(), [sample_district("near", 0)])
    planner.add(Action { ..sample_action("start", "near", "valve", 45m), duration }, _ => {
      _ = tasks.sleep(5m)
    })

    planner.add(sample_action("open", "near", "valve", 15m), _ => order("open"))
    var plan = planner.plan(sample_forecast([:normal, :normal, :lean]), at(0h))
    if is_busy {
      expect plan.run() fails :busy(_)
    } else {
      expect plan.run() fails :no_head_start(_)
    }

    expect Clock.now() == at(104m)
  })
}

test "setting the clock forward doesn't send an order to a valve that's still moving" {
  Clock.jump_after(94m, 8m)
  runs.keeping(() => {
    var plan = one_valve()
    expect plan.run() fails :busy(_)
    expect Equipment.taken == [("east", 93m)]
  })
}

test "an order that's slow to get through isn't cut short by the next" {
  runs.keeping(() => {
    var plan = one_valve(east_takes: 5m)
    expect plan.run() fails :busy(_)
    expect Equipment.taken == [("east", 98m)]

    // That's known as soon as the step is due, so it holds up no other.
    expect Clock.now() == at(104m)
  })
}

test "a step waits for equipment that will be free within its grace" {
  takes = each(61s, 2m)
  runs.keeping(() => {
    var plan = one_valve(east_takes: takes)
    plan.run()
    expect Equipment.taken == [("east", 93m + takes), ("west", 103m + takes)]
  })
}

test "a wait for equipment can be interrupted, and loses nothing" {
  runs.keeping(() => {
    var plan = one_valve(east_takes: 90s)
    expect tasks.limit_waits(104m + 10s, () => plan.run()) fails :interrupted
    expect plan.done == 1
    plan.run()
    expect Equipment.taken == [("east", 94m + 30s), ("west", 104m + 30s)]
  })
}

// With 30m of grace, "first" is planned for 45m, "second" for 85m and "other" for 90m. "first" is
// slow, so "second" waits until 114m, either for its equipment or for a head start.
fn long_wait(is_for_equipment: Bool) -> Plan {
  districts = ["north", "east", "west"].map(name => sample_district(name, 0))
  var planner = Planner(sample_plant(), districts)
  (district, equipment, takes) = if is_for_equipment {
    ("north", "valve", 59m)
  } else {
    ("east", "vaporizer", 29m)
  }

  planner.add(sample_action("first", district, equipment, 45m), _ => { _ = tasks.sleep(takes) })
  planner.add(sample_action("second", "east", "valve", 5m), _ => {})
  planner.add(sample_action("other", "west", "bypass", 0s), _ => order("other"))
  planner.plan_what_fits(sample_forecast([:normal, :normal, :lean]), at(0h), 30m).0
}

test "setting the clock forward while one step waits doesn't lose the next" {
  Clock.jump_after(105m, 10m)
  runs.keeping(() => {
    var plan = long_wait(is_for_equipment: each(true, false))
    expect plan.steps.map(step => step.fires_at) == [at(45m), at(85m), at(90m)]
    while plan.done < plan.steps.size {
      plan.run() catch _ {}
    }

    expect Equipment.taken.size == 1
  })
}

test "no step is lost to a change of the clock, during a wait, that leaves it a minute of grace" (
  is_for_equipment: Bool,
  when: u8,
  how_far: u8,
) {
  (set_at, set_to) = (104m + 2s * Int(when), 119m - 4s * Int(how_far))
  Clock.jump_after(set_at, set_to - set_at)
  runs.keeping(() => {
    var plan = long_wait(is_for_equipment)
    while plan.done < plan.steps.size {
      plan.run() catch _ {}
    }

    expect Equipment.taken.size == 1
  })
}

test "whatever wakes late, an order is in its window and follows the one that it needs" {
  // The date could jump between the plan's reading of the clock and the command's, which no plan
  // can see. The tests whose titles begin "setting the clock" cover a jump at any other time.
  simulate(except: [:clock_jump], () => runs.keeping(() => {
    var plan = two_spells(start_takes: 1m * Sim.below(40))
    while plan.done < plan.steps.size {
      plan.run() catch _ {}
    }
  }))

  positions = Equipment.taken.map(((name, time)) => {
    on_time.find_where(((planned, start)) => planned == name and start <= time <= start + 1m)
      else -1
  })

  expect positions == [0, 1, 2, 3].list().filter(position => positions.has(position))
  expect positions.all(position => position % 2 == 0 or positions.has(position - 1))
}

test "equipment finishes one action before it gets the next, whatever the clock and commands do" (
  upsets: [Upset; 6],
  grace_seconds: u8,
) with Switchboard = FakeSwitchboard {} {
  runs.keeping(() => {
    districts = ["east", "north", "west"].map(name => sample_district(name, 0))
    var planner = Planner(sample_plant(), districts)
    for district in districts {
      for (equipment, lead) in [("vaporizer", 30m), ("valve", 15m)] {
        planner.add(
          sample_action(equipment, district.name, equipment, lead),
          step => call_with(upsets, step),
        )
      }
    }

    forecast = sample_forecast([:normal, :normal, :lean])
    var plan = planner.plan(forecast, at(0h), 1s * Int(grace_seconds))
    while plan.done < plan.steps.size {
      plan.run() catch _ {}
    }
  })

  expect Switchboard.calls_made != []
  for _, calls in Switchboard.calls_made.group_by(call => call.step.action.equipment) {
    for i in 1..calls.size {
      expect calls[i - 1].ended + calls[i - 1].step.action.duration <= calls[i].began
    }
  }
}

test "a step has its whole head start on each later one, whatever the clock and commands do" (
  lead_minutes: [u8; 3],
  upsets: [Upset; 6],
  jumps: [(u8, i8); 2],
  grace_minutes: u8,
  patience_minutes: u8,
) with Switchboard = FakeSwitchboard {} {
  runs.keeping(() => {
    districts = [sample_district("east", 0), sample_district("west", 4_000)]
    var planner = Planner(sample_plant(), districts)
    for district in districts {
      for i, equipment in sample_plant().equipment {
        lead = 1m * Int(lead_minutes[i])
        planner.add(
          sample_action(equipment, district.name, equipment, lead),
          step => call_with(upsets, step),
        )
      }
    }

    forecast = sample_forecast(List.filled(24, Weather.normal) + [:lean])
    var plan = planner.plan(forecast, at(0h), 1m + 1m * Int(grace_minutes))

    // The clock is also set between commands, and the run is interrupted and taken up again.
    for (after_minutes, by_minutes) in jumps {
      Clock.jump_after(
        plan.steps[0].fires_at - at(0h) + 1m + 1m * Int(after_minutes),
        1m * Int(by_minutes),
      )
    }

    while plan.done < plan.steps.size {
      tasks.limit_waits(1m + 1m * Int(patience_minutes), () => plan.run()) catch _ {}
    }
  })

  expect Switchboard.calls_made != []
  for j, later in Switchboard.calls_made {
    for earlier in Switchboard.calls_made[..j] {
      if earlier.step.crossing == later.step.crossing {
        expect later.began - earlier.ended >= earlier.step.action.lead - later.step.action.lead
      }
    }
  }
}
