import clock { FakeClock }
import runs
import sim
import ./samples {
  Weather, at, lean_and_rich, near_and_far, plant_action, sample_action, sample_district,
  sample_forecast, sample_plant, plant_actions, times, wind_down_actions,
}

port Equipment {
  order(name: Str, time: Moment) -> Bool
}

// It refuses the first `refusals` orders.
shared type FakeEquipment { refusals: Int = 0, taken: List<(Text, Duration)> = [] }

FakeEquipment is Equipment {
  fn order(edit self, name: Str, time: Moment) -> Bool {
    @refusals -= 1
    if @refusals < 0 { @taken.push((name, (time - at(0h)).round_down(1s))) }
    @refusals < 0
  }
}

with Equipment = FakeEquipment {}, Clock = FakeClock { ms: at(0h).ms() }

fn order(name: Str) fails Fault {
  if not Equipment.order(name, Clock.now()) { fail Fault { reason: "it's jammed" } }
}

// Two lean spells, at 2h and 4h. Each is answered by "start" at 46m ahead, and "open" at 16m.
fn two_spells(start_takes: Duration = 0s, grace: Span = 1m) -> Plan {
  var planner = Planner(sample_plant(), [sample_district("near", 0)])
  planner.add(sample_action("open", "near", "valve", 15m), _ => order("open"))
  planner.add(sample_action("start", "near", "vaporizer", 45m), _ => {
    order("start")
    _ = tasks.sleep(start_takes)
  })

  planner.plan(sample_forecast([:normal, :normal, :lean, :normal, :lean]), at(0h), grace)
}

const on_time: List<(Text, Duration)> = [
  ("start", 74m),
  ("open", 104m),
  ("start", 194m),
  ("open", 224m),
]

test "each step calls its own command at its time, and only once" {
  runs.keeping(() => {
    var plan = two_spells()
    plan.run()
    plan.run()
    expect Equipment.taken == on_time and plan.done == 4
  })
}

test "a valve stays shut if its vaporizer didn't start"
    with Equipment = FakeEquipment { refusals: 1 } {
  runs.keeping(() => {
    var plan = two_spells()
    expect plan.run() fails :failed(_, Fault { reason: "it's jammed" })
    plan.run()
    expect Equipment.taken == on_time[2..]
  })
}

test "a step fires until the end of its grace" {
  runs.keeping(() => {
    var plan = two_spells()
    _ = tasks.sleep(74m + 59s)
    plan.run()
    expect Equipment.taken[0] == ("start", 74m + 59s)
  })
}

test "a step still fires at the last instant of its grace" {
  runs.keeping(() => {
    var plan = two_spells()
    _ = tasks.sleep(75m)
    expect Clock.now() == plan.steps[0].fires_at + 1m
    plan.run()
    expect Equipment.taken[0] == ("start", 75m)
  })
}

test "a failed step doesn't stop another district that crosses in the same hour"
    with Equipment = FakeEquipment { refusals: 1 } {
  runs.keeping(() => {
    var planner = Planner(sample_plant(), [sample_district("east", 0), sample_district("west", 0)])
    planner.add(sample_action("start", "east", "vaporizer", 45m), _ => order("start east"))
    planner.add(sample_action("open", "east", "valve", 15m), _ => order("open east"))
    planner.add(sample_action("open", "west", "bypass", 15m), _ => order("open west"))

    var plan = planner.plan(sample_forecast([:normal, :normal, :lean]), at(0h))
    expect plan.run() fails :failed(_, _)
    plan.run()
    expect Equipment.taken == [("open west", 104m)]
  })
}

test "a step that's past its grace is given up, with the rest of its crossing" {
  runs.keeping(() => {
    var plan = two_spells()
    _ = tasks.sleep(75m + 1ms)
    expect plan.run() fails :late(_)
    plan.run()
    expect Equipment.taken == on_time[2..]
  })
}

test "a slow command can't make the next step fire late" {
  runs.keeping(() => {
    var plan = two_spells(start_takes: 32m)
    expect plan.run() fails :late(_)
    expect Equipment.taken == on_time[..1]
  })
}

test "an interrupted run loses nothing" {
  runs.keeping(() => {
    var plan = two_spells()
    expect tasks.limit_waits(90m, () => plan.run()) fails :interrupted
    expect Equipment.taken == on_time[..1]
    plan.run()
    expect Equipment.taken == on_time
  })
}

test "a run that has been canceled doesn't fire a step that's already due" {
  runs.keeping(() => {
    var plan = two_spells()
    _ = tasks.sleep(74m)
    expect tasks.limit_waits(0s, () => plan.run()) fails :interrupted
    expect Equipment.taken == [] and plan.done == 0
  })
}

test "trouble says which step it was with" {
  runs.keeping(() => {
    step = two_spells().steps[0]
    expect "{Trouble.late(step)}" == "it's too late to start for near"
    expect "{Trouble.busy(step)}" == "couldn't start for near: vaporizer is busy"
    expect "{Trouble.no_head_start(step)}"
      == "couldn't start for near: the step before it needs more time"
    expect "{Trouble.follows_struck(step)}"
      == "couldn't start for near: a step before it was struck"
    jammed = Trouble.failed(step, Fault { reason: "it's jammed" })
    expect "{jammed}" == "couldn't start for near: it's jammed"
  })
}

test "setting the clock back doesn't fire anything early or twice" {
  Clock.jump_after(80m, -1h)
  runs.keeping(() => {
    var plan = two_spells()
    plan.run()
    expect Equipment.taken == on_time
  })
}

test "setting the clock forward doesn't fire anything late" {
  Clock.jump_after(60m, 30m)
  runs.keeping(() => {
    var plan = two_spells()
    expect plan.run() fails :late(_)
    plan.run()
    expect Equipment.taken == on_time[2..]
  })
}

test "setting the clock a little forward doesn't make a run sleep through a short grace" {
  // The first step is due from 74m 50s until 75m, and the clock is set to 74m 25s.
  Clock.jump_after(74m + 5s, 20s)
  runs.keeping(() => {
    var plan = two_spells(grace: 10s)
    plan.run()
    expect Equipment.taken.size == 4
  })
}

test "no step is lost to a change of the clock that leaves its time still to come" (
  grace_seconds: u8,
  seconds_to_go: u8,
  jump_seconds: i8,
) {
  grace = 1s + 1s * Int(grace_seconds)
  jump = 1s * Int(jump_seconds)
  Clock.jump_after(75m - grace - 1s * Int(seconds_to_go) - jump, jump)
  runs.keeping(() => {
    var plan = two_spells(grace: grace)
    plan.run()
    expect Equipment.taken.size == 4
  })
}

test "a late start holds the valve back for the whole head start" {
  runs.keeping(() => {
    var plan = two_spells(grace: 30m)
    expect plan.steps[..2].map(step => step.fires_at) == [at(45m), at(75m)]
    _ = tasks.sleep(70m)
    plan.run()
    expect Equipment.taken[..2] == [("start", 70m), ("open", 100m)]
  })
}

test "a slow start holds the valve back, until the last instant of its grace" {
  takes = each(30s, 1m)
  runs.keeping(() => {
    var plan = two_spells(start_takes: takes)
    plan.run()
    expect Equipment.taken[..2] == [("start", 74m), ("open", 104m + takes)]
  })
}

test "a valve whose head start would outlast its grace is given up as soon as it's due" {
  takes = each(1m + 1ms, 5m)
  runs.keeping(() => {
    var plan = two_spells(start_takes: takes)
    expect plan.run() fails :no_head_start(_)
    expect Equipment.taken == on_time[..1] and Clock.now() == at(104m)
  })
}

test "setting the clock forward doesn't shorten a head start" {
  Clock.jump_after(80m, 20m)
  runs.keeping(() => {
    var plan = two_spells()
    expect plan.run() fails :no_head_start(_)
    plan.run()
    expect Equipment.taken == on_time[..1] + on_time[2..]
  })
}

test "a wait for a head start can be interrupted, and loses nothing" {
  runs.keeping(() => {
    var plan = two_spells(start_takes: 30s)
    expect tasks.limit_waits(104m + 10s, () => plan.run()) fails :interrupted
    expect plan.done == 1
    plan.run()
    expect Equipment.taken[1] == ("open", 104m + 30s)
  })
}

test "a step that lacks its head start is only called busy if its equipment is, past its grace" {
  // The head start lasts until 109m, and the grace until 105m.
  (duration, is_busy) = each((26m, false), (26m + 1ms, true))
  runs.keeping(() => {
    var planner = Planner(sample_plant(), [sample_district("near", 0)])
    planner.add(Action { ..sample_action("start", "near", "valve", 45m), duration }, _ => {
      _ = tasks.sleep(5m)
    })

    planner.add(sample_action("open", "near", "valve", 15m), _ => order("open"))
    var plan = planner.plan(sample_forecast([:normal, :normal, :lean]), at(0h))
    if is_busy {
      expect plan.run() fails :busy(_)
    } else {
      expect plan.run() fails :no_head_start(_)
    }

    expect Clock.now() == at(104m)
  })
}

// Two districts share a valve. "east" has it at 93m and "west" at 104m, each for 10m.
fn one_valve(east_takes: Duration = 0s) -> Plan {
  var planner = Planner(sample_plant(), [sample_district("east", 0), sample_district("west", 0)])
  planner.add(sample_action("open", "west", "valve", 15m), _ => order("west"))
  planner.add(sample_action("open", "east", "valve", 15m), _ => {
    _ = tasks.sleep(east_takes)
    order("east")
  })

  planner.plan(sample_forecast([:normal, :normal, :lean]), at(0h))
}

test "setting the clock forward doesn't send an order to a valve that's still moving" {
  Clock.jump_after(94m, 8m)
  runs.keeping(() => {
    var plan = one_valve()
    expect plan.run() fails :busy(_)
    expect Equipment.taken == [("east", 93m)]
  })
}

test "an order that's slow to get through isn't cut short by the next" {
  runs.keeping(() => {
    var plan = one_valve(east_takes: 5m)
    expect plan.run() fails :busy(_)
    expect Equipment.taken == [("east", 98m)]

    // That's known as soon as the step is due, so it holds up no other.
    expect Clock.now() == at(104m)
  })
}

test "a step waits for equipment that will be free within its grace" {
  takes = each(61s, 2m)
  runs.keeping(() => {
    var plan = one_valve(east_takes: takes)
    plan.run()
    expect Equipment.taken == [("east", 93m + takes), ("west", 103m + takes)]
  })
}

test "a wait for equipment can be interrupted, and loses nothing" {
  runs.keeping(() => {
    var plan = one_valve(east_takes: 90s)
    expect tasks.limit_waits(104m + 10s, () => plan.run()) fails :interrupted
    expect plan.done == 1
    plan.run()
    expect Equipment.taken == [("east", 94m + 30s), ("west", 104m + 30s)]
  })
}

// With 30m of grace, "first" is planned for 45m, "second" for 85m and "other" for 90m. "first" is
// slow, so "second" waits until 114m, either for its equipment or for a head start.
fn long_wait(is_for_equipment: Bool) -> Plan {
  districts = ["north", "east", "west"].map(name => sample_district(name, 0))
  var planner = Planner(sample_plant(), districts)
  (district, equipment, takes) = if is_for_equipment {
    ("north", "valve", 59m)
  } else {
    ("east", "vaporizer", 29m)
  }

  planner.add(sample_action("first", district, equipment, 45m), _ => { _ = tasks.sleep(takes) })
  planner.add(sample_action("second", "east", "valve", 5m), _ => {})
  planner.add(sample_action("other", "west", "bypass", 0s), _ => order("other"))
  planner.plan_what_fits(sample_forecast([:normal, :normal, :lean]), at(0h), 30m).0
}

test "setting the clock forward while one step waits doesn't lose the next" {
  Clock.jump_after(105m, 10m)
  runs.keeping(() => {
    var plan = long_wait(is_for_equipment: each(true, false))
    expect plan.steps.map(step => step.fires_at) == [at(45m), at(85m), at(90m)]
    while plan.done < plan.steps.size {
      plan.run() catch _ {}
    }

    expect Equipment.taken.size == 1
  })
}

test "no step is lost to a change of the clock, during a wait, that leaves it a minute of grace" (
  is_for_equipment: Bool,
  when: u8,
  how_far: u8,
) {
  (set_at, set_to) = (104m + 2s * Int(when), 119m - 4s * Int(how_far))
  Clock.jump_after(set_at, set_to - set_at)
  runs.keeping(() => {
    var plan = long_wait(is_for_equipment)
    while plan.done < plan.steps.size {
      plan.run() catch _ {}
    }

    expect Equipment.taken.size == 1
  })
}

test "whatever wakes late, an order is in its window and follows the one that it needs" {
  // The date could jump between the plan's reading of the clock and the command's, which no plan
  // can see. The tests whose titles begin "setting the clock" cover a jump at any other time.
  simulate(except: [:clock_jump], () => runs.keeping(() => {
    var plan = two_spells(start_takes: 1m * Sim.below(40))
    while plan.done < plan.steps.size {
      plan.run() catch _ {}
    }
  }))

  positions = Equipment.taken.map(((name, time)) => {
    on_time.find_where(((planned, start)) => planned == name and start <= time <= start + 1m)
      else -1
  })

  expect positions == [0, 1, 2, 3].list().filter(position => positions.has(position))
  expect positions.all(position => position % 2 == 0 or positions.has(position - 1))
}

// How a command behaves: whether it then fails, and how many minutes it takes first.
data Conduct { is_jammed: Bool, minutes: u8 }

// A strike that's tried once this many calls of `run` have ended.
data Strike { position: Int where 0 <= it <= 11, after_runs: Int where 0 <= it <= 3 }

type Event =
  | ordered(Step, Moment)
  | late(Step)
  | busy(Step)
  | no_head_start(Step)
  | follows_struck(Step)
  | failed(Step)

// Goes down the steps as a dispatcher with a watch would.
fn expected_events(steps: [Step], conduct: [Conduct], strikes: [Strike]) -> List<Event> {
  var events = List<Event>(), gone_wrong = List<Crossing>(), now = at(0h), orders = 0
  var free_at = Map<Text, Moment>(), finished = List<(Step, Moment)>()
  var struck = List<Step>()
  for position, step in steps {
    if gone_wrong.has(step.crossing) { continue }

    // Each thing that goes wrong ends a run.
    if strikes.any(strike => strike.position == position and strike.after_runs <= gone_wrong.size) {
      struck.push(step)
      continue
    }

    if struck.any(other => other.crossing == step.crossing) {
      events.push(:follows_struck(step))
      gone_wrong.push(step.crossing)
      continue
    }

    now = max(now, step.fires_at)
    if now > step.fires_at + step.grace {
      events.push(:late(step))
      gone_wrong.push(step.crossing)
      continue
    }

    var turn = max(now, free_at.get(step.action.equipment) else now)
    if turn > step.fires_at + step.grace {
      events.push(:busy(step))
      gone_wrong.push(step.crossing)
      continue
    }

    if finished.last_where(((other, _)) => other.crossing == step.crossing)
        is some((previous, time)) {
      turn = max(turn, time + previous.action.lead - step.action.lead)
    }

    if turn > step.fires_at + step.grace {
      events.push(:no_head_start(step))
      gone_wrong.push(step.crossing)
      continue
    }

    now = turn
    events.push(:ordered(step, now))
    now += 1m * Int(conduct[orders].minutes)
    if conduct[orders].is_jammed {
      events.push(:failed(step))
      gone_wrong.push(step.crossing)
    } else {
      free_at[step.action.equipment] = now + step.action.duration
      finished.push((step, now))
    }

    orders += 1
  }

  events
}

port Diary {
  note(event: Event)
  count_orders() -> Size
}

shared type FakeDiary { events: List<Event> = [] }

FakeDiary is Diary {
  fn note(edit self, event: Event) { @events.push(event) }
  fn count_orders(self) -> Size { @events.count(event => event is :ordered(_, _)) }
}

test "a run agrees with a dispatcher's, whichever commands are slow or fail" (
  conduct: [Conduct; 12],
  grace_minutes: u8,
) with Diary = FakeDiary {} {
  steps = run_with_diary(conduct, grace_minutes, [])
  expect Diary.events == expected_events(steps, conduct, [])
}

test "a run agrees with a dispatcher's, whichever steps are struck before it or between calls" (
  conduct: [Conduct; 12],
  grace_minutes: u8,
  strikes: [Strike],
) with Diary = FakeDiary {} {
  steps = run_with_diary(conduct, grace_minutes, strikes)
  expect Diary.events == expected_events(steps, conduct, strikes)
}

// Runs a plan of twelve steps to its end, and returns them.
fn run_with_diary(conduct: [Conduct], grace_minutes: u8, strikes: [Strike]) -> List<Step> {
  runs.keeping(() => {
    districts = [sample_district("east", 0), sample_district("west", 4_000)]
    var planner = Planner(sample_plant(), districts)
    for district in districts {
      for limit in Limit.all {
        for (equipment, lead) in [("vaporizer", 45m), ("valve", 15m)] {
          action = Action { ..sample_action(equipment, district.name, equipment, lead), limit }
          planner.add(action, step => {
            expect step.action == action
            turn = conduct[Diary.count_orders()]
            Diary.note(:ordered(step, Clock.now()))
            _ = tasks.sleep(1m * Int(turn.minutes))
            if turn.is_jammed { fail Fault { reason: "it's jammed" } }
          })
        }
      }
    }

    // A longer grace moves steps further, and they can't take effect during the spell before.
    lull = List.filled(2 + Int(grace_minutes) / 30, Weather.normal)
    forecast = sample_forecast(
      List.filled(48, Weather.normal) + [:lean] + lull + [:rich_peak] + lull + [:lean]
    )
    var plan = planner.plan(forecast, at(0h), 1m * Int(grace_minutes))
    expect plan.steps.size == 12

    var run_count = 0
    while plan.done < plan.steps.size {
      for strike in strikes.filter(strike => strike.after_runs == run_count) {
        if strike.position < plan.done {
          expect plan.strike(strike.position) fails :already_done
        } else {
          plan.strike(strike.position)
        }
      }

      run_count += 1
      plan.run() catch trouble {
        match trouble {
          :late(step) => Diary.note(:late(step))
          :busy(step) => Diary.note(:busy(step))
          :no_head_start(step) => Diary.note(:no_head_start(step))
          :follows_struck(step) => Diary.note(:follows_struck(step))
          :failed(step, _) => Diary.note(:failed(step))
          :interrupted => panic("nothing interrupts it")
        }
      }
    }

    copy plan.steps
  })
}

// When a step's command was called and when it returned, on a clock that nobody can set.
data Call { step: Step, began: MonotonicTime, ended: MonotonicTime }

port Switchboard {
  note(call: Call)
  count_calls() -> Size
}

shared type FakeSwitchboard { calls_made: List<Call> = [] }

FakeSwitchboard is Switchboard {
  fn note(edit self, call: Call) { @calls_made.push(call) }
  fn count_calls(self) -> Size { @calls_made.size }
}

// How long an order takes to get through, and how far the clock is set just after it has.
data Upset { seconds: u8, jump_minutes: i8 }

// A command that suffers the next of these upsets, and notes its call.
fn call_with(upsets: [Upset], step: Step) {
  (upset, began) = (upsets[Switchboard.count_calls()], Clock.monotonic())
  _ = tasks.sleep(1s * Int(upset.seconds))
  Clock.ms += 60_000 * Int(upset.jump_minutes)
  Switchboard.note(Call { step, began, ended: Clock.monotonic() })
}

test "equipment finishes one action before it gets the next, whatever the clock and commands do" (
  upsets: [Upset; 6],
  grace_seconds: u8,
) with Switchboard = FakeSwitchboard {} {
  runs.keeping(() => {
    districts = ["east", "north", "west"].map(name => sample_district(name, 0))
    var planner = Planner(sample_plant(), districts)
    for district in districts {
      for (equipment, lead) in [("vaporizer", 30m), ("valve", 15m)] {
        planner.add(
          sample_action(equipment, district.name, equipment, lead),
          step => call_with(upsets, step),
        )
      }
    }

    forecast = sample_forecast([:normal, :normal, :lean])
    var plan = planner.plan(forecast, at(0h), 1s * Int(grace_seconds))
    while plan.done < plan.steps.size {
      plan.run() catch _ {}
    }
  })

  expect Switchboard.calls_made != []
  for _, calls in Switchboard.calls_made.group_by(call => call.step.action.equipment) {
    for i in 1..calls.size {
      expect calls[i - 1].ended + calls[i - 1].step.action.duration <= calls[i].began
    }
  }
}

test "a step has its whole head start on each later one, whatever the clock and commands do" (
  lead_minutes: [u8; 3],
  upsets: [Upset; 6],
  jumps: [(u8, i8); 2],
  grace_minutes: u8,
  patience_minutes: u8,
) with Switchboard = FakeSwitchboard {} {
  runs.keeping(() => {
    districts = [sample_district("east", 0), sample_district("west", 4_000)]
    var planner = Planner(sample_plant(), districts)
    for district in districts {
      for i, equipment in sample_plant().equipment {
        lead = 1m * Int(lead_minutes[i])
        planner.add(
          sample_action(equipment, district.name, equipment, lead),
          step => call_with(upsets, step),
        )
      }
    }

    forecast = sample_forecast(List.filled(24, Weather.normal) + [:lean])
    var plan = planner.plan(forecast, at(0h), 1m + 1m * Int(grace_minutes))

    // The clock is also set between commands, and the run is interrupted and taken up again.
    for (after_minutes, by_minutes) in jumps {
      Clock.jump_after(
        plan.steps[0].fires_at - at(0h) + 1m + 1m * Int(after_minutes),
        1m * Int(by_minutes),
      )
    }

    while plan.done < plan.steps.size {
      tasks.limit_waits(1m + 1m * Int(patience_minutes), () => plan.run()) catch _ {}
    }
  })

  expect Switchboard.calls_made != []
  for j, later in Switchboard.calls_made {
    for earlier in Switchboard.calls_made[..j] {
      if earlier.step.crossing == later.step.crossing {
        expect later.began - earlier.ended >= earlier.step.action.lead - later.step.action.lead
      }
    }
  }
}

// It has the plant's actions and the wind-down, whose commands send their orders. The one that's
// named `jammed` fails instead, and that of "close" takes this long to return.
fn wired_plant(districts: [District], jammed: Str = "", close_takes: Duration = 0s) -> Planner {
  var planner = Planner(sample_plant(), districts)
  for action in plant_actions() + wind_down_actions() {
    planner.add(action, _ => {
      if action.name == jammed { fail Fault { reason: "it's jammed" } }
      order(action.name)
      if action.name == "close" { _ = tasks.sleep(close_takes) }
    })
  }

  planner
}

// "start" is at 3h 44m and "open" at 4h 14m, for both districts. "close" is at 7h, and "stop" at
// 7h 6m.
fn one_episode(close_takes: Duration = 0s, jammed: Str = "") -> Plan {
  wired_plant(near_and_far(), jammed, close_takes).plan(lean_and_rich([5, 6], [], 12), at(0h))
}

test "a slow close holds the stop back, until the last instant of its grace" {
  (takes, stops_at) = each((0s, 7h + 6m), (2m, 7h + 7m))
  runs.keeping(() => {
    var plan = one_episode(close_takes: takes)
    plan.run()
    expect Equipment.taken
      == [("start", 3h + 44m), ("open", 4h + 14m), ("close", 7h), ("stop", stops_at)]
  })
}

test "a stop is given up as soon as it's due if the valve can't close within its grace" {
  runs.keeping(() => {
    var plan = one_episode(close_takes: 2m + 1s)
    expect plan.run() fails :no_head_start(_)
    expect Equipment.taken.last() == ("close", 7h) and Clock.now() == at(7h + 6m)
    expect "{Trouble.no_head_start(plan.steps[3])}"
      == "couldn't stop for the wind-down: the step before it needs more time"
  })
}

test "a vaporizer keeps running if its valve didn't close" {
  runs.keeping(() => {
    var plan = one_episode(jammed: "close")
    expect plan.run() fails :failed(_, _)
    plan.run()
    expect Equipment.taken == [("start", 3h + 44m), ("open", 4h + 14m)] and plan.done == 4
  })
}

test "the plant is wound down whatever went wrong before" {
  (jammed, fired) = each(("start", 0), ("open", 1))
  runs.keeping(() => {
    var plan = one_episode(jammed: jammed)
    expect plan.run() fails :failed(_, _)
    plan.run()
    expect Equipment.taken[fired..] == [("close", 7h), ("stop", 7h + 6m)]
  })
}

test "a wind-down that goes wrong stops neither the next episode nor the next wind-down" {
  runs.keeping(() => {
    var planner = Planner(sample_plant(), near_and_far())
    planner.add(plant_action("open", :lower, "valve", 15m, 5m), _ => order("open"))
    planner.add(Action.wind_down("close", "valve", 5m), step => {
      if step.fires_at < at(5h) { fail Fault { reason: "it's jammed" } }
    })

    planner.add(Action.wind_down("stop", "vaporizer", 10m), _ => order("stop"))
    var plan = planner.plan(lean_and_rich([2, 6], []), at(0h))
    expect plan.run() fails :failed(_, _)
    plan.run()
    expect Equipment.taken == [("open", 74m), ("open", 5h + 14m), ("stop", 7h + 6m)]
  })
}

test "a wind-down's step has its whole duration, whatever the clock and commands do" (
  minutes: [u8; 3],
  upsets: [Upset; 3],
  jumps: [(u8, i8); 2],
  grace_minutes: u8,
  patience_minutes: u8,
) with Switchboard = FakeSwitchboard {} {
  runs.keeping(() => {
    var planner = Planner(sample_plant(), [sample_district("near", 0)])
    for i, equipment in sample_plant().equipment {
      planner.add(
        Action.wind_down(equipment, equipment, 1m * Int(minutes[i])),
        step => call_with(upsets, step),
      )
    }

    grace = 1m + 1m * Int(grace_minutes)
    var plan = planner.plan_what_fits(sample_forecast([:lean, :normal]), at(0h), grace).0
    for (after_minutes, by_minutes) in jumps {
      Clock.jump_after(61m + 1m * Int(after_minutes), 1m * Int(by_minutes))
    }

    while plan.done < plan.steps.size {
      tasks.limit_waits(1m + 1m * Int(patience_minutes), () => plan.run()) catch _ {}
    }
  })

  calls = Switchboard.calls_made
  expect calls != []
  expect calls.map(call => call.step.action.name) == sample_plant().equipment[..calls.size]
  for i in 1..calls.size {
    expect calls[i].began - calls[i - 1].ended >= calls[i - 1].step.action.duration
  }
}

fn rich_then_lean() -> Plan {
  wired_plant(near_and_far()).plan(lean_and_rich([5, 6], [2], 12), at(0h))
}

const five_steps: List<(Text, Duration)> = [
  ("ramp", 1h + 14m),
  ("start", 3h + 44m),
  ("open", 4h + 14m),
  ("close", 7h),
  ("stop", 7h + 6m),
]

fn Plan.struck_positions(self) -> List<Int> {
  List.filled_by(@steps.size, position => position).filter(position => @is_struck(position))
}

test "a struck step stays in the plan and doesn't fire, even if it's struck twice" {
  strikes = each(1, 2)
  runs.keeping(() => {
    var plan = rich_then_lean()
    expect times(plan) == five_steps and plan.steps[0].crossings().size == 2
    for _ in 0..strikes { plan.strike(0) }
    expect plan.struck_positions() == [0] and plan.done == 0

    plan.run()
    expect Equipment.taken == five_steps[1..]
    expect times(plan) == five_steps and plan.done == 5 and plan.struck_positions() == [0]
  })
}

test "a step whose time is past is only late if it isn't struck" {
  is_struck = each(true, false)
  runs.keeping(() => {
    var plan = rich_then_lean()
    _ = tasks.sleep(3h)
    if is_struck {
      plan.strike(0)
    } else {
      expect plan.run() fails :late(Step { action: Action { name: "ramp", .. }, .. })
    }

    plan.run()
    expect Equipment.taken == five_steps[1..]
  })
}

test "a run doesn't wait for a struck stop, which doesn't end the plan with the plant on" {
  runs.keeping(() => {
    var plan = rich_then_lean()
    plan.strike(4)
    plan.run()
    expect Equipment.taken == five_steps[..4] and Clock.now() == at(7h)
    expect plan.done == 5 and not plan.ends_with_plant_on
  })
}

test "every step can be struck, in either order, and a new plan knows nothing of it" {
  positions = each([4, 3, 2, 1, 0], [0, 1, 2, 3, 4])
  runs.keeping(() => {
    (planner, forecast) = (wired_plant(near_and_far()), lean_and_rich([5, 6], [2], 12))
    var plan = planner.plan(forecast, at(0h))
    for position in positions { plan.strike(position) }
    plan.run()
    expect Equipment.taken == [] and Clock.now() == at(0h) and plan.done == 5

    var next = planner.plan(forecast, at(0h))
    expect next.struck_positions() == []
    next.run()
    expect Equipment.taken == five_steps
  })
}

test "a strike leaves the same action's other steps alone" {
  runs.keeping(() => {
    var plan = wired_plant(near_and_far()[..1]).plan(lean_and_rich([5, 9], [], 12), at(0h))
    planned = times(plan)
    expect planned == [
      ("start", 4h + 14m),
      ("open", 4h + 44m),
      ("close", 6h),
      ("stop", 6h + 6m),
      ("start", 8h + 14m),
      ("open", 8h + 44m),
      ("close", 10h),
      ("stop", 10h + 6m),
    ]

    plan.strike(3)
    plan.run()
    expect Equipment.taken == planned[..3] + planned[4..]
  })
}

test "between runs, only a step that isn't done can be struck" {
  runs.keeping(() => {
    planner = wired_plant(near_and_far()[..1], jammed: "open")
    var plan = planner.plan(lean_and_rich([5, 6], [], 12), at(0h))
    expect plan.run() fails :failed(Step { action: Action { name: "open", .. }, .. }, _)
    expect Clock.now() == at(4h + 44m)
    expect plan.strike(0) fails :already_done
    expect plan.strike(1) fails :already_done
    expect plan.struck_positions() == []

    plan.strike(3)
    plan.run()
    expect Equipment.taken == [("start", 4h + 14m), ("close", 7h)] and Clock.now() == at(7h)
    expect plan.strike(3) fails :already_done
    expect plan.struck_positions() == [3]
  })
}

test "a position that the plan doesn't have is refused" {
  position = each(5, -1, Int.max_value(), Int.min_value())
  runs.keeping(() => {
    var plan = rich_then_lean()
    expect plan.strike(position) fails :no_such_step
    expect not plan.is_struck(position)
    plan.run()
    expect Equipment.taken == five_steps

    var empty = wired_plant(near_and_far()).plan(lean_and_rich([], [], 12), at(0h))
    expect empty.strike(0) fails :no_such_step
  })
}

test "a refused strike says why" {
  expect "{StrikeError.no_such_step}" == "the plan has no such step"
  expect "{StrikeError.already_done}" == "that step is already done"
}

test "a struck step takes up no equipment" {
  // This leaves "west" two minutes after "east", which would keep the valve for ten.
  Clock.jump_after(94m, 8m)
  runs.keeping(() => {
    var plan = one_valve()
    _ = tasks.sleep(93m)
    plan.strike(0)
    plan.run()
    expect Equipment.taken == [("west", 104m)]
  })
}

test "a valve stays shut if its vaporizer's start is struck, and that's reported at once" {
  runs.keeping(() => {
    var plan = rich_then_lean()
    plan.strike(1)
    expect plan.run() fails :follows_struck(Step { action: Action { name: "open", .. }, .. })
    expect Clock.now() == at(1h + 14m)
    plan.run()
    expect Equipment.taken == five_steps[..1] + five_steps[3..]
    expect plan.done == 5 and plan.struck_positions() == [1]
  })
}

test "a vaporizer keeps running if its valve's close is struck" {
  runs.keeping(() => {
    var plan = rich_then_lean()
    plan.strike(3)
    expect plan.run() fails :follows_struck(Step { action: Action { name: "stop", .. }, .. })
    expect Equipment.taken == five_steps[..3] and plan.done == 5
  })
}

test "whatever is struck, a valve only opens after a start, and a stop only follows a close" {
  chosen = each(0..32)
  struck = [0, 1, 2, 3, 4].list().filter(position => (chosen >> position) % 2 == 1)
  runs.keeping(() => {
    var plan = rich_then_lean()
    for position in struck { plan.strike(position) }

    // The run is also interrupted and taken up again.
    var reported = List<Text>()
    while plan.done < plan.steps.size {
      tasks.limit_waits(50m, () => plan.run()) catch trouble {
        if trouble is :follows_struck(step) {
          reported.push(step.action.name)
        } else {
          expect trouble is :interrupted
        }
      }
    }

    fired = Equipment.taken.map(((name, _)) => name)
    expect fired.has("start") or not fired.has("open")
    expect fired.has("close") or not fired.has("stop")
    expect reported.all(
      name => name == "open" and struck.has(1) or name == "stop" and struck.has(3)
    )

    // Each step is struck, reported or fired on time, and only one of those.
    for position, (name, time) in five_steps {
      outcomes = [struck.has(position), reported.has(name), Equipment.taken.has((name, time))]
      expect outcomes.count(happened => happened) == 1
    }

    expect struck.size + reported.size + fired.size == 5
  })
}
