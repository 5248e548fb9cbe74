// Fake equipment, and commands that use it, for the tests that run a plan.

import clock { FakeClock }
import tasks
import ./peakshave { District, Fault, Plan, Planner, Step }
import ./samples {
  at, plant_actions, sample_action, sample_district, sample_forecast, sample_plant,
  wind_down_actions,
}

// `call_with` sets the clock, so each test that uses it has to have a fake one too.
with Clock = FakeClock {}

pub port Equipment {
  order(name: Str, time: Moment) -> Bool
}

// It refuses the first `refusals` orders.
pub shared type FakeEquipment { pub refusals: Int = 0, pub taken: List<(Text, Duration)> = [] }

pub FakeEquipment is Equipment {
  fn order(edit self, name: Str, time: Moment) -> Bool {
    @refusals -= 1
    if @refusals < 0 { @taken.push((name, (time - at(0h)).round_down(1s))) }
    @refusals < 0
  }
}

pub fn order(name: Str) fails Fault {
  if not Equipment.order(name, Clock.now()) { fail Fault { reason: "it's jammed" } }
}

// It has the plant's actions and the wind-down, whose commands send their orders. The one that's
// named `jammed` fails instead, and that of "close" takes this long to return.
pub fn wired_plant(districts: [District], jammed: Str = "", close_takes: Duration = 0s) -> Planner {
  var planner = Planner(sample_plant(), districts)
  for action in plant_actions() + wind_down_actions() {
    planner.add(action, _ => {
      if action.name == jammed { fail Fault { reason: "it's jammed" } }
      order(action.name)
      if action.name == "close" { _ = tasks.sleep(close_takes) }
    })
  }

  planner
}

// Two districts share a valve. "east" has it at 93m and "west" at 104m, each for 10m.
pub fn one_valve(east_takes: Duration = 0s) -> Plan {
  var planner = Planner(sample_plant(), [sample_district("east", 0), sample_district("west", 0)])
  planner.add(sample_action("open", "west", "valve", 15m), _ => order("west"))
  planner.add(sample_action("open", "east", "valve", 15m), _ => {
    _ = tasks.sleep(east_takes)
    order("east")
  })

  planner.plan(sample_forecast([:normal, :normal, :lean]), at(0h))
}

// When a step's command was called and when it returned, on a clock that nobody can set.
pub data Call { step: Step, began: MonotonicTime, ended: MonotonicTime }

pub port Switchboard {
  note(call: Call)
  count_calls() -> Size
}

pub shared type FakeSwitchboard { pub calls_made: List<Call> = [] }

pub FakeSwitchboard is Switchboard {
  fn note(edit self, call: Call) { @calls_made.push(call) }
  fn count_calls(self) -> Size { @calls_made.size }
}

// How long an order takes to get through, and how far the clock is set just after it has.
pub data Upset { seconds: u8, jump_minutes: i8 }

// A command that suffers the next of these upsets, and notes its call.
pub fn call_with(upsets: [Upset], step: Step) {
  (upset, began) = (upsets[Switchboard.count_calls()], Clock.monotonic())
  _ = tasks.sleep(1s * Int(upset.seconds))
  Clock.ms += 60_000 * Int(upset.jump_minutes)
  Switchboard.note(Call { step, began, ended: Clock.monotonic() })
}
