// Fires a plan's steps by the clock.

part of peakshave

// Sends an action's order to its equipment. Commands are called one at a time, so one should return
// without waiting for its action to finish.
pub type Command = later fn(Step) fails Fault

// What a command fails with if its equipment didn't take the order.
pub data Fault { reason: Text }

// An action's district, limit and name.
type ActionKey = (Text, Limit, Text)

fn key_of(action: Action) -> ActionKey { (action.district, action.limit, action.name) }

// It's unique because a copy would fire the same steps again.
pub unique type Plan {
  // In the order that they fire.
  pub readonly steps: List<Step>,
  // How many of the steps have been fired or given up.
  pub readonly done: Size = 0,
  commands: Map<ActionKey, Command>,
  // Each crossing that had a step go wrong.
  abandoned: Set<Crossing> = Set(),
  // When each piece of equipment finishes its latest action. The steps' times can't say, since a
  // command may be slow, and the wall clock may be set forward.
  free_at: Map<Text, MonotonicTime> = Map(),
  // The position of each step whose command was called and didn't fail.
  carried_out: ProofOnly<List<Size>> = proof_only([]),
}
  claim timetable.is_safe(@steps)
  claim @done <= @steps.size and every position in @carried_out { position < @done }
  claim every step in @steps { @commands.has(key_of(step.action)) }
  claim every crossing: Crossing {
    @abandoned.has(crossing) == went_wrong(crossing, @steps[..@done], @carried_out)
  }

// One of these steps is for the crossing, and wasn't carried out.
spec fn went_wrong(crossing: Crossing, steps: [Step], carried_out: [Size]) -> Bool {
  any position in 0..steps.size {
    steps[position].crossing == crossing and not carried_out.has(position)
  }
}

pub type Trouble = late(Step) | busy(Step) | failed(Step, Fault) | interrupted

Trouble is Shown {
  fn text(self) -> Text {
    match self {
      :late(step) => "it's too late to {step.action.name} for {step.action.district}"
      :busy(step) =>
        "couldn't {step.action.name} for {step.action.district}: {step.action.equipment} is busy"
      :failed(step, fault) =>
        "couldn't {step.action.name} for {step.action.district}: {fault.reason}"
      :interrupted => "the wait for the next step was interrupted"
    }
  }
}

// Waits for each step's time and calls its command, until none are left.
//
// If a step's grace has run out, its equipment won't be free within it, or its command fails, this
// gives up the rest of that crossing's steps, since they may depend on it, and fails at once so
// that someone can be told. Call it again to go on with the other crossings. After `:interrupted`,
// nothing has been given up.
pub fn Plan.run(edit self) fails Trouble uses Clock, Timer, tasks {
  claim @steps == old @steps and old @done <= @done
  claim if succeeds { @done == @steps.size }
  claim every position: Size {
    @carried_out.has(position)
      == ((old @carried_out).has(position) or fire(position: position) returned _)
  }

  // No step fires twice, in this call or a later one.
  claim before fire(_, position, _, _) {
    position >= old @done and fire(position: position) never called
  }

  claim every position: Size {
    if position >= @done { fire(position: position) never called }
  }

  // A step fires only once each earlier step for its crossing has been carried out.
  claim before fire(steps, position, _, _) {
    steps == old @steps and position < steps.size and every earlier in 0..position {
      steps[earlier].crossing != steps[position].crossing
        or (old @carried_out).has(earlier)
        or fire(position: earlier) returned _
    }
  }

  // Its window is checked against the latest reading of the clock.
  claim before fire(_, _, now, _) { last wait_until returned now }

  // Its equipment has just been found free.
  claim before fire(steps, position, _, _) {
    last wait_for_turn(step: steps[position]) returned (_, true)
  }

  // A step is given up only if it's reported, or follows one that went wrong for the same crossing.
  claim every position in old @done..@done {
    @carried_out.has(position)
      or went_wrong(@steps[position].crossing, @steps[..position], @carried_out)
      or (position == @done - 1 and (fails :late(_) or fails :busy(_) or fails :failed(_, _)))
  }

  // What's reported is true.
  claim if fails :interrupted { wait_until failed _ }
  claim if fails :late(step) {
    @done > 0
      and step == @steps[@done - 1]
      and last wait_until returned now
      and now.micros() > step.fires_at.micros() + step.grace.micros()
  }

  claim if fails :busy(step) {
    @done > 0 and step == @steps[@done - 1] and last wait_for_turn(step: step) returned (_, false)
  }

  claim if fails :failed(step, fault) {
    @done > 0 and step == @steps[@done - 1] and fire(position: @done - 1) failed fault
  }

  while @done < @steps.size {
    position = @done
    step = @steps[position]
    if @abandoned.has(step.crossing) {
      @done += 1
      continue
    }

    free_at = @free_at.get(step.action.equipment) else MonotonicTime.distant_past()
    (now, is_free) = wait_for_turn(step, free_at)
    @done += 1
    if now - step.fires_at > step.grace {
      @abandoned.add(step.crossing)
      fail :late(step)
    }

    if not is_free {
      @abandoned.add(step.crossing)
      fail :busy(step)
    }

    command = @commands.get(key_of(step.action)) else panic("every action has a command")
    fire(@steps, position, now, command) catch fault {
      @abandoned.add(step.crossing)
      fail :failed(step, fault)
    }

    // The order may only just have got through, so the action is timed from here.
    @free_at[step.action.equipment] = Clock.monotonic() + step.action.duration
    @carried_out = proof_only(@carried_out + [position])
  }
}

// Waits for a step's time, and then for its equipment. Returns the time, and whether the equipment
// is free. It doesn't wait for equipment that's busy past the step's grace, since that would make
// other steps late too.
fn wait_for_turn(step: Step, free_at: MonotonicTime) -> (Moment, Bool) fails Trouble {
  claim if succeeds {
    result.0 >= step.fires_at and last wait_until returned now and now == result.0
  }

  claim if succeeds {
    last Clock.monotonic returned reading and result.1 == (reading >= free_at)
  }

  claim succeeds or (fails :interrupted and wait_until failed _)

  loop {
    now = wait_until(step.fires_at, step.grace)
    busy_for = free_at - Clock.monotonic()
    if busy_for <= 0s { return (now, true) }
    if now + busy_for - step.fires_at > step.grace { return (now, false) }

    // If this is interrupted, so is the next `wait_until`.
    _ = Timer.sleep(busy_for)
  }
}

// Returns the time on waking. It's checked again because the clock may have been set back.
fn wait_until(moment: Moment, grace: Span) -> Moment fails Trouble {
  claim if succeeds { result >= moment and last Clock.now returned result }
  claim succeeds or fails :interrupted

  // If the clock is set forward, that has to be noticed before the grace is over.
  check_every = min(max(grace / 2, 1s), 1m)

  loop {
    if clock.sleep_until(moment, check_every) is not :woke or tasks.is_canceled() {
      fail :interrupted
    }

    now = Clock.now()
    if now >= moment { return now }
  }
}

// This is the only place that calls a command. `now` is the latest reading of the clock.
fn fire(steps: [Step], position: Size, now: Moment, command: Command) fails Fault {
  proved require position < steps.size
  proved require timetable.allows(steps[position], now)
    and timetable.is_in_time(steps[position], now)

  command(steps[position])
}
