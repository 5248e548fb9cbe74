// Fires a plan's steps by the clock.

part of peakshave

// Sends an action's order to its equipment. Commands are called one at a time, so one should return
// without waiting for its action to finish.
pub type Command = later fn(Step) fails Fault

// What a command fails with if its equipment didn't take the order.
pub data Fault { reason: Text }

// An action's district, limit and name.
type ActionKey = (Text, Limit, Text)

fn key_of(action: Action) -> ActionKey { (action.district, action.limit, action.name) }

// It's unique because a copy would fire the same steps again.
pub unique type Plan {
  // In the order that they fire.
  pub readonly steps: List<Step>,
  // How many of the steps have been fired or given up.
  pub readonly done: Size = 0,
  commands: Map<ActionKey, Command>,
  // The district and time of each crossing that had a step go wrong.
  abandoned: Set<(Text, Moment)> = Set(),
}
  claim timetable.is_safe(@steps)

pub type Trouble = late(Step) | failed(Step, Fault) | interrupted

Trouble is Shown {
  fn text(self) -> Text {
    match self {
      :late(step) => "it's too late to {step.action.name} for {step.action.district}"
      :failed(step, fault) =>
        "couldn't {step.action.name} for {step.action.district}: {fault.reason}"
      :interrupted => "the wait for the next step was interrupted"
    }
  }
}

// Waits for each step's time and calls its command, until none are left.
//
// If a step's grace has run out or its command fails, this gives up the rest of that crossing's
// steps, since they may depend on it, and fails at once so that someone can be told. Call it again
// to go on with the other crossings. After `:interrupted`, nothing has been given up.
pub fn Plan.run(edit self) fails Trouble uses Clock, Timer, tasks {
  while @done < @steps.size {
    step = @steps[@done]
    crossing = (step.crossing.district, step.crossing.at)
    if @abandoned.has(crossing) {
      @done += 1
      continue
    }

    now = wait_until(step.fires_at)
    @done += 1
    if now - step.fires_at > step.grace {
      @abandoned.add(crossing)
      fail :late(step)
    }

    command = @commands.get(key_of(step.action)) else panic("every action has a command")
    fire(step, now, command) catch fault {
      @abandoned.add(crossing)
      fail :failed(step, fault)
    }
  }
}

// Returns the time on waking. It's checked again because the clock may have been set back.
fn wait_until(moment: Moment) -> Moment fails Trouble {
  claim if succeeds { result >= moment }

  loop {
    if clock.sleep_until(moment) is not :woke or tasks.is_canceled() { fail :interrupted }
    now = Clock.now()
    if now >= moment { return now }
  }
}

// This is the only place that calls a command. `now` is the latest reading of the clock.
fn fire(step: Step, now: Moment, command: Command) fails Fault {
  proved require timetable.allows(step, now) and timetable.is_in_time(step, now)

  command(step)
}
