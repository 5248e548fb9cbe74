// Checks runs against a slow model, with commands that are slow or fail, and with strikes.

import clock { FakeClock }
import runs
import tasks
import ./peakshave { Action, Crossing, Fault, Limit, Planner, Step }
import ./samples { Weather, at, sample_action, sample_district, sample_forecast, sample_plant }

with Clock = FakeClock { ms: at(0h).ms() }

// How a command behaves: whether it then fails, and how many minutes it takes first.
data Conduct { is_jammed: Bool, minutes: u8 }

// A strike that's tried once this many calls of `run` have ended.
data Strike { position: Int where 0 <= it <= 11, after_runs: Int where 0 <= it <= 3 }

type Event =
  | ordered(Step, Moment)
  | late(Step)
  | busy(Step)
  | no_head_start(Step)
  | follows_struck(Step)
  | failed(Step)

// Goes down the steps as a dispatcher with a watch would.
fn expected_events(steps: [Step], conduct: [Conduct], strikes: [Strike]) -> List<Event> {
  var events = List<Event>(), gone_wrong = List<Crossing>(), now = at(0h), orders = 0
  var free_at = Map<Text, Moment>(), finished = List<(Step, Moment)>()
  var struck = List<Step>()
  for position, step in steps {
    if gone_wrong.has(step.crossing) { continue }

    // Each thing that goes wrong ends a run.
    if strikes.any(strike => strike.position == position and strike.after_runs <= gone_wrong.size) {
      struck.push(step)
      continue
    }

    if struck.any(other => other.crossing == step.crossing) {
      events.push(:follows_struck(step))
      gone_wrong.push(step.crossing)
      continue
    }

    now = max(now, step.fires_at)
    if now > step.fires_at + step.grace {
      events.push(:late(step))
      gone_wrong.push(step.crossing)
      continue
    }

    var turn = max(now, free_at.get(step.action.equipment) else now)
    if turn > step.fires_at + step.grace {
      events.push(:busy(step))
      gone_wrong.push(step.crossing)
      continue
    }

    if finished.last_where(((other, _)) => other.crossing == step.crossing)
        is some((previous, time)) {
      turn = max(turn, time + previous.action.lead - step.action.lead)
    }

    if turn > step.fires_at + step.grace {
      events.push(:no_head_start(step))
      gone_wrong.push(step.crossing)
      continue
    }

    now = turn
    events.push(:ordered(step, now))
    now += 1m * Int(conduct[orders].minutes)
    if conduct[orders].is_jammed {
      events.push(:failed(step))
      gone_wrong.push(step.crossing)
    } else {
      free_at[step.action.equipment] = now + step.action.duration
      finished.push((step, now))
    }

    orders += 1
  }

  events
}

port Diary {
  note(event: Event)
  count_orders() -> Size
}

shared type FakeDiary { events: List<Event> = [] }

FakeDiary is Diary {
  fn note(edit self, event: Event) { @events.push(event) }
  fn count_orders(self) -> Size { @events.count(event => event is :ordered(_, _)) }
}

test "a run agrees with a dispatcher's, whichever commands are slow or fail" (
  conduct: [Conduct; 12],
  grace_minutes: u8,
) with Diary = FakeDiary {} {
  steps = run_with_diary(conduct, grace_minutes, [])
  expect Diary.events == expected_events(steps, conduct, [])
}

test "a run agrees with a dispatcher's, whichever steps are struck before it or between calls" (
  conduct: [Conduct; 12],
  grace_minutes: u8,
  strikes: [Strike],
) with Diary = FakeDiary {} {
  steps = run_with_diary(conduct, grace_minutes, strikes)
  expect Diary.events == expected_events(steps, conduct, strikes)
}

// Runs a plan of twelve steps to its end, and returns them.
fn run_with_diary(conduct: [Conduct], grace_minutes: u8, strikes: [Strike]) -> List<Step> {
  runs.keeping(() => {
    districts = [sample_district("east", 0), sample_district("west", 4_000)]
    var planner = Planner(sample_plant(), districts)
    for district in districts {
      for limit in Limit.all {
        for (equipment, lead) in [("vaporizer", 45m), ("valve", 15m)] {
          action = Action { ..sample_action(equipment, district.name, equipment, lead), limit }
          planner.add(action, step => {
            expect step.action == action
            turn = conduct[Diary.count_orders()]
            Diary.note(:ordered(step, Clock.now()))
            _ = tasks.sleep(1m * Int(turn.minutes))
            if turn.is_jammed { fail Fault { reason: "it's jammed" } }
          })
        }
      }
    }

    // A longer grace moves steps further, and they can't take effect during the spell before.
    lull = List.filled(2 + Int(grace_minutes) / 30, Weather.normal)
    forecast = sample_forecast(
      List.filled(48, Weather.normal) + [:lean] + lull + [:rich_peak] + lull + [:lean]
    )
    var plan = planner.plan(forecast, at(0h), 1m * Int(grace_minutes))
    expect plan.steps.size == 12

    var run_count = 0
    while plan.done < plan.steps.size {
      for strike in strikes.filter(strike => strike.after_runs == run_count) {
        if strike.position < plan.done {
          expect plan.strike(strike.position) fails :already_done
        } else {
          plan.strike(strike.position)
        }
      }

      run_count += 1
      plan.run() catch trouble {
        match trouble {
          :late(step) => Diary.note(:late(step))
          :busy(step) => Diary.note(:busy(step))
          :no_head_start(step) => Diary.note(:no_head_start(step))
          :follows_struck(step) => Diary.note(:follows_struck(step))
          :failed(step, _) => Diary.note(:failed(step))
          :interrupted => panic("nothing interrupts it")
        }
      }
    }

    copy plan.steps
  })
}
