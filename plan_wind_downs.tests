// Runs plans that have wind-downs. wind_down.tests checks when they're planned for.

import clock { FakeClock }
import runs
import tasks
import ./fakes {
  Equipment, FakeEquipment, FakeSwitchboard, Switchboard, Upset, call_with, order, wired_plant,
}
import ./peakshave { Action, Fault, Plan, Planner, Trouble }
import ./samples {
  at, lean_and_rich, near_and_far, plant_action, sample_district, sample_forecast, sample_plant,
}

with Equipment = FakeEquipment {}, Clock = FakeClock { ms: at(0h).ms() }

// "start" is at 3h 44m and "open" at 4h 14m, for both districts. "close" is at 7h, and "stop" at
// 7h 6m.
fn one_episode(close_takes: Duration = 0s, jammed: Str = "") -> Plan {
  wired_plant(near_and_far(), jammed, close_takes).plan(lean_and_rich([5, 6], [], 12), at(0h))
}

test "a slow close holds the stop back, until the last instant of its grace" {
  (takes, stops_at) = each((0s, 7h + 6m), (2m, 7h + 7m))
  runs.keeping(() => {
    var plan = one_episode(close_takes: takes)
    plan.run()
    expect Equipment.taken
      == [("start", 3h + 44m), ("open", 4h + 14m), ("close", 7h), ("stop", stops_at)]
  })
}

test "a stop is given up as soon as it's due if the valve can't close within its grace" {
  runs.keeping(() => {
    var plan = one_episode(close_takes: 2m + 1s)
    expect plan.run() fails :no_head_start(_)
    expect Equipment.taken.last() == ("close", 7h) and Clock.now() == at(7h + 6m)
    expect "{Trouble.no_head_start(plan.steps[3])}"
      == "couldn't stop for the wind-down: the step before it needs more time"
  })
}

test "a vaporizer keeps running if its valve didn't close" {
  runs.keeping(() => {
    var plan = one_episode(jammed: "close")
    expect plan.run() fails :failed(_, _)
    plan.run()
    expect Equipment.taken == [("start", 3h + 44m), ("open", 4h + 14m)] and plan.done == 4
  })
}

test "the plant is wound down whatever went wrong before" {
  (jammed, fired) = each(("start", 0), ("open", 1))
  runs.keeping(() => {
    var plan = one_episode(jammed: jammed)
    expect plan.run() fails :failed(_, _)
    plan.run()
    expect Equipment.taken[fired..] == [("close", 7h), ("stop", 7h + 6m)]
  })
}

test "a wind-down that goes wrong stops neither the next episode nor the next wind-down" {
  runs.keeping(() => {
    var planner = Planner(sample_plant(), near_and_far())
    planner.add(plant_action("open", :lower, "valve", 15m, 5m), _ => order("open"))
    planner.add(Action.wind_down("close", "valve", 5m), step => {
      if step.fires_at < at(5h) { fail Fault { reason: "it's jammed" } }
    })

    planner.add(Action.wind_down("stop", "vaporizer", 10m), _ => order("stop"))
    var plan = planner.plan(lean_and_rich([2, 6], []), at(0h))
    expect plan.run() fails :failed(_, _)
    plan.run()
    expect Equipment.taken == [("open", 74m), ("open", 5h + 14m), ("stop", 7h + 6m)]
  })
}

test "a wind-down's step has its whole duration, whatever the clock and commands do" (
  minutes: [u8; 3],
  upsets: [Upset; 3],
  jumps: [(u8, i8); 2],
  grace_minutes: u8,
  patience_minutes: u8,
) with Switchboard = FakeSwitchboard {} {
  runs.keeping(() => {
    var planner = Planner(sample_plant(), [sample_district("near", 0)])
    for i, equipment in sample_plant().equipment {
      planner.add(
        Action.wind_down(equipment, equipment, 1m * Int(minutes[i])),
        step => call_with(upsets, step),
      )
    }

    grace = 1m + 1m * Int(grace_minutes)
    var plan = planner.plan_what_fits(sample_forecast([:lean, :normal]), at(0h), grace).0
    for (after_minutes, by_minutes) in jumps {
      Clock.jump_after(61m + 1m * Int(after_minutes), 1m * Int(by_minutes))
    }

    while plan.done < plan.steps.size {
      tasks.limit_waits(1m + 1m * Int(patience_minutes), () => plan.run()) catch _ {}
    }
  })

  calls = Switchboard.calls_made
  expect calls != []
  expect calls.map(call => call.step.action.name) == sample_plant().equipment[..calls.size]
  for i in 1..calls.size {
    expect calls[i].began - calls[i - 1].ended >= calls[i - 1].step.action.duration
  }
}
