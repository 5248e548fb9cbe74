// Strikes steps, and runs what's left.

import clock { FakeClock }
import runs
import tasks
import ./fakes { Equipment, FakeEquipment, one_valve, order, wired_plant }
import ./peakshave { Action, Crossing, District, Plan, Planner, Step, StrikeError }
import ./samples {
  at, lean_and_rich, near_and_far, sample_action, sample_district, sample_plant, times,
}

with Equipment = FakeEquipment {}, Clock = FakeClock { ms: at(0h).ms() }

fn rich_then_lean() -> Plan {
  wired_plant(near_and_far()).plan(lean_and_rich([5, 6], [2], 12), at(0h))
}

const five_steps: List<(Text, Duration)> = [
  ("ramp", 1h + 14m),
  ("start", 3h + 44m),
  ("open", 4h + 14m),
  ("close", 7h),
  ("stop", 7h + 6m),
]

fn Plan.struck_positions(self) -> List<Int> {
  List.filled_by(@steps.size, position => position).filter(position => @is_struck(position))
}

test "a struck step stays in the plan and doesn't fire, even if it's struck twice" {
  strikes = each(1, 2)
  runs.keeping(() => {
    var plan = rich_then_lean()
    expect times(plan) == five_steps and plan.steps[0].crossings().size == 2
    for _ in 0..strikes { plan.strike(0) }
    expect plan.struck_positions() == [0] and plan.done == 0

    plan.run()
    expect Equipment.taken == five_steps[1..]
    expect times(plan) == five_steps and plan.done == 5 and plan.struck_positions() == [0]
  })
}

test "a step whose time is past is only late if it isn't struck" {
  is_struck = each(true, false)
  runs.keeping(() => {
    var plan = rich_then_lean()
    _ = tasks.sleep(3h)
    if is_struck {
      plan.strike(0)
    } else {
      expect plan.run() fails :late(Step { action: Action { name: "ramp", .. }, .. })
    }

    plan.run()
    expect Equipment.taken == five_steps[1..]
  })
}

test "a run doesn't wait for a struck stop, which doesn't end the plan with the plant on" {
  runs.keeping(() => {
    var plan = rich_then_lean()
    plan.strike(4)
    plan.run()
    expect Equipment.taken == five_steps[..4] and Clock.now() == at(7h)
    expect plan.done == 5 and not plan.ends_with_plant_on
  })
}

test "every step can be struck, in either order, and a new plan knows nothing of it" {
  positions = each([4, 3, 2, 1, 0], [0, 1, 2, 3, 4])
  runs.keeping(() => {
    (planner, forecast) = (wired_plant(near_and_far()), lean_and_rich([5, 6], [2], 12))
    var plan = planner.plan(forecast, at(0h))
    for position in positions { plan.strike(position) }
    plan.run()
    expect Equipment.taken == [] and Clock.now() == at(0h) and plan.done == 5

    var next = planner.plan(forecast, at(0h))
    expect next.struck_positions() == []
    next.run()
    expect Equipment.taken == five_steps
  })
}

test "a strike leaves the same action's other steps alone" {
  runs.keeping(() => {
    var plan = wired_plant(near_and_far()[..1]).plan(lean_and_rich([5, 9], [], 12), at(0h))
    planned = times(plan)
    expect planned == [
      ("start", 4h + 14m),
      ("open", 4h + 44m),
      ("close", 6h),
      ("stop", 6h + 6m),
      ("start", 8h + 14m),
      ("open", 8h + 44m),
      ("close", 10h),
      ("stop", 10h + 6m),
    ]

    plan.strike(3)
    plan.run()
    expect Equipment.taken == planned[..3] + planned[4..]
  })
}

test "between runs, only a step that isn't done can be struck" {
  runs.keeping(() => {
    planner = wired_plant(near_and_far()[..1], jammed: "open")
    var plan = planner.plan(lean_and_rich([5, 6], [], 12), at(0h))
    expect plan.run() fails :failed(Step { action: Action { name: "open", .. }, .. }, _)
    expect Clock.now() == at(4h + 44m)
    expect plan.strike(0) fails :already_done
    expect plan.strike(1) fails :already_done
    expect plan.struck_positions() == []

    plan.strike(3)
    plan.run()
    expect Equipment.taken == [("start", 4h + 14m), ("close", 7h)] and Clock.now() == at(7h)
    expect plan.strike(3) fails :already_done
    expect plan.struck_positions() == [3]
  })
}

test "a position that the plan doesn't have is refused" {
  position = each(5, -1, Int.max_value(), Int.min_value())
  runs.keeping(() => {
    var plan = rich_then_lean()
    expect plan.strike(position) fails :no_such_step
    expect not plan.is_struck(position)
    plan.run()
    expect Equipment.taken == five_steps

    var empty = wired_plant(near_and_far()).plan(lean_and_rich([], [], 12), at(0h))
    expect empty.strike(0) fails :no_such_step
  })
}

test "a refused strike says why" {
  expect "{StrikeError.no_such_step}" == "the plan has no such step"
  expect "{StrikeError.already_done}" == "that step is already done"
}

test "a struck step takes up no equipment" {
  // This leaves "west" two minutes after "east", which would keep the valve for ten.
  Clock.jump_after(94m, 8m)
  runs.keeping(() => {
    var plan = one_valve()
    _ = tasks.sleep(93m)
    plan.strike(0)
    plan.run()
    expect Equipment.taken == [("west", 104m)]
  })
}

test "a struck step doesn't free equipment that an earlier step still has" {
  (takes, is_in_time) = each((13m, true), (13m + 1s, false))
  runs.keeping(() => {
    districts = ["a", "b", "c"].map(name => District { ..sample_district(name, 0), route: [] })
    var planner = Planner(sample_plant(), districts)
    for district in districts {
      planner.add(sample_action("open", district.name, "valve", 15m), step => {
        order(step.crossing.district)
        if step.crossing.district == "a" { _ = tasks.sleep(takes) }
      })
    }

    var plan = planner.plan(lean_and_rich([2], [], 12), at(0h))
    expect times(plan) == [("open", 1h + 22m), ("open", 1h + 33m), ("open", 1h + 44m)]
    plan.strike(1)
    if is_in_time {
      plan.run()
      expect Equipment.taken == [("a", 1h + 22m), ("c", 1h + 45m)]
    } else {
      expect plan.run() fails :busy(Step { crossing: Crossing { district: "c", .. }, .. })
      expect Clock.now() == at(1h + 44m)
      plan.run()
      expect Equipment.taken == [("a", 1h + 22m)] and plan.done == 3
    }
  })
}

test "a valve stays shut if its vaporizer's start is struck, and that's reported at once" {
  runs.keeping(() => {
    var plan = rich_then_lean()
    plan.strike(1)
    expect plan.run() fails :follows_struck(Step { action: Action { name: "open", .. }, .. })
    expect Clock.now() == at(1h + 14m)
    plan.run()
    expect Equipment.taken == five_steps[..1] + five_steps[3..]
    expect plan.done == 5 and plan.struck_positions() == [1]
  })
}

test "a vaporizer keeps running if its valve's close is struck" {
  runs.keeping(() => {
    var plan = rich_then_lean()
    plan.strike(3)
    expect plan.run() fails :follows_struck(Step { action: Action { name: "stop", .. }, .. })
    expect Equipment.taken == five_steps[..3] and plan.done == 5
  })
}

test "whatever is struck, a valve only opens after a start, and a stop only follows a close" {
  chosen = each(0..32)
  struck = [0, 1, 2, 3, 4].list().filter(position => (chosen >> position) % 2 == 1)
  runs.keeping(() => {
    var plan = rich_then_lean()
    for position in struck { plan.strike(position) }

    // The run is also interrupted and taken up again.
    var reported = List<Text>()
    while plan.done < plan.steps.size {
      tasks.limit_waits(50m, () => plan.run()) catch trouble {
        if trouble is :follows_struck(step) {
          reported.push(step.action.name)
        } else {
          expect trouble is :interrupted
        }
      }
    }

    fired = Equipment.taken.map(((name, _)) => name)
    expect fired.has("start") or not fired.has("open")
    expect fired.has("close") or not fired.has("stop")
    expect reported.all(
      name => name == "open" and struck.has(1) or name == "stop" and struck.has(3)
    )

    // Each step is struck, reported or fired on time, and only one of those.
    for position, (name, time) in five_steps {
      outcomes = [struck.has(position), reported.has(name), Equipment.taken.has((name, time))]
      expect outcomes.count(happened => happened) == 1
    }

    expect struck.size + reported.size + fired.size == 5
  })
}
