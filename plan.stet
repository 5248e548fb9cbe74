// Fires a plan's steps by the clock.

part of peakshave

// Sends an action's order to its equipment. Commands are called one at a time, so one should return
// without waiting for its action to finish.
pub type Command = later fn(Step) fails Fault

// What a command fails with if its equipment didn't take the order.
pub data Fault { reason: Text }

// The steps that depend on one another: a crossing's, or a wind-down's. A wind-down is a sequence
// of its own, apart from that of the crossing that it follows.
data Sequence { crossing: Crossing, winds_down: Bool }

fn sequence_of(step: Step) -> Sequence {
  Sequence { crossing: step.crossing, winds_down: step.winds_down() }
}

// What has become of a sequence so far.
type Progress =
  | not_begun
  // Its latest step was carried out, and the next has to leave that one a head start.
  | under_way(Sent)
  // A run has passed over a struck step, so the next that isn't struck will be reported.
  | cut_short
  // A step went wrong and was reported, so the rest are given up.
  | abandoned

fn Progress.pass_struck_step(edit self) {
  if self is not :abandoned { self = :cut_short }
}

fn Progress.last_sent(self) -> Sent? {
  if self is :under_way(sent) { sent } else { none }
}

// A step that has been carried out: its lead and duration, and when its command returned.
data Sent { lead: Span, duration: Span, returned_at: MonotonicTime }

// How long it has to be ahead of the next step in its sequence.
fn Sent.head_start(self, next: Step) -> Duration {
  if next.winds_down() { @duration } else { @lead - next.action.lead }
}

// It's unique because a copy would fire the same steps again.
pub unique type Plan {
  // In the order that they fire.
  pub readonly steps: List<Step>,
  // Some lean spell is left with no time for a wind-down, as when it includes the last hour.
  pub readonly ends_with_plant_on: Bool,
  // How many of the steps have been fired, given up or passed over as struck.
  pub readonly done: Size = 0,
  commands: Map<ActionKey, Command>,
  // The position of each step that has been struck.
  struck: Set<Int> = Set(),
  // That of each sequence that a run has come to.
  progress: Map<Sequence, Progress> = Map(),
  // When each piece of equipment finishes its latest action. The steps' times can't say, since a
  // command may be slow, and the wall clock may be set forward.
  free_at: Map<Text, MonotonicTime> = Map(),
  // The position of each step whose command was called and didn't fail.
  carried_out: ProofOnly<List<Size>> = proof_only([]),
}
  claim timetable.is_safe(@steps)
  claim @done <= @steps.size and every position in @carried_out { position < @done }
  claim every step in @steps { @commands.has(key_of(step.action)) }
  claim every sequence: Sequence {
    is_progress_of(
      @progress.get(sequence) else :not_begun,
      sequence,
      @steps[..@done],
      @carried_out,
      @struck,
    )
  }

// That's what these steps have made of the sequence.
spec fn is_progress_of(
  progress: Progress,
  sequence: Sequence,
  steps: [Step],
  carried_out: [Size],
  struck: Set<Int>,
) -> Bool {
  if went_wrong(sequence, steps, carried_out, struck) { return progress is :abandoned }
  if has_struck(sequence, steps, struck) { return progress is :cut_short }
  match progress {
    :not_begun => is_latest(none, sequence, steps)
    :under_way(sent) => is_latest(sent, sequence, steps)
    :cut_short | :abandoned => false
  }
}

// It has the lead and duration of the sequence's last step among these, if there is one.
spec fn is_latest(sent: Sent?, sequence: Sequence, steps: [Step]) -> Bool {
  every i in 0..steps.size {
    sequence_of(steps[i]) != sequence
      or (sent is some(latest)
        and latest.lead == steps[i].action.lead
        and latest.duration == steps[i].action.duration)
      or any j in i + 1..steps.size { sequence_of(steps[j]) == sequence }
  }
}

// One of these steps is in the sequence, and was neither carried out nor struck.
spec fn went_wrong(
  sequence: Sequence,
  steps: [Step],
  carried_out: [Size],
  struck: Set<Int>,
) -> Bool {
  any position in 0..steps.size {
    sequence_of(steps[position]) == sequence
      and not carried_out.has(position)
      and not struck.has(position)
  }
}

// One of these steps is in the sequence, and is struck.
spec fn has_struck(sequence: Sequence, steps: [Step], struck: Set<Int>) -> Bool {
  any position in 0..steps.size {
    sequence_of(steps[position]) == sequence and struck.has(position)
  }
}

pub type StrikeError = no_such_step | already_done

StrikeError is Shown {
  fn text(self) -> Text {
    match self {
      :no_such_step => "the plan has no such step"
      :already_done => "that step is already done"
    }
  }
}

// Keeps the step at this position in `steps` from ever firing. There's no way to take that back.
//
// The later steps of its sequence may depend on it, so they can't fire either. Strike
// them too, or a run will report the first of them as `:follows_struck`.
pub fn Plan.strike(edit self, position: Int) fails StrikeError {
  claim (fails :no_such_step) == (position < 0 or position >= @steps.size)
  claim (fails :already_done) == (0 <= position < @done)

  // It strikes just that step, and a refusal strikes none. Nothing else changes.
  claim every other: Int {
    @is_struck(other) == ((old self).is_struck(other) or (succeeds and other == position))
  }

  claim identical(self, Plan { ..old self, struck: @struck })

  if not 0 <= position < @steps.size { fail :no_such_step }
  if position < @done { fail :already_done }
  @struck.add(position)
}

pub fn Plan.is_struck(self, position: Int) -> Bool { @struck.has(position) }

pub type Trouble =
  | late(Step)
  | busy(Step)
  | no_head_start(Step)
  | follows_struck(Step)
  | failed(Step, Fault)
  | interrupted

Trouble is Shown {
  fn text(self) -> Text {
    match self {
      :late(step) => "it's too late to {step.action.name} for {purpose_of(step)}"
      :busy(step) =>
        "couldn't {step.action.name} for {purpose_of(step)}: {step.action.equipment} is busy"
      :no_head_start(step) =>
        "couldn't {step.action.name} for {purpose_of(step)}: the step before it needs more time"
      :follows_struck(step) =>
        "couldn't {step.action.name} for {purpose_of(step)}: a step before it was struck"
      :failed(step, fault) => "couldn't {step.action.name} for {purpose_of(step)}: {fault.reason}"
      :interrupted => "the wait for the next step was interrupted"
    }
  }
}

// The districts that a step answers, or else the wind-down.
fn purpose_of(step: Step) -> Text {
  if step.winds_down() { return "the wind-down" }
  Set.of(step.crossings().map(crossing => crossing.district)).keys().join(", ")
}

// Waits for each step's time and calls its command, until none are left.
//
// The steps for one crossing are a sequence, and so are a wind-down's. A step also waits for its
// equipment, and for its sequence's previous step to have a head start. That's the difference in
// their leads, or in a wind-down the previous step's whole duration.
//
// If a step can't fire within its grace, or its command fails, this gives up the rest of its
// sequence, which may depend on it, and fails at once so that someone can be told. Call it again to
// go on with the other sequences. After `:interrupted`, nothing has been given up.
//
// A struck step is passed over at once. A later step of its sequence that isn't struck too is given
// up in the same way as one that can't fire, but without waiting for its time.
pub fn Plan.run(edit self) fails Trouble uses Clock, Timer, tasks {
  claim @steps == old @steps and old @done <= @done
  claim @struck == old @struck and @ends_with_plant_on == old @ends_with_plant_on
  claim if succeeds { @done == @steps.size }
  claim every position: Size {
    @carried_out.has(position)
      == ((old @carried_out).has(position) or fire(position: position) returned _)
  }

  // No step fires twice, in this call or a later one.
  claim before fire(_, position, _, _) {
    position >= old @done and fire(position: position) never called
  }

  claim every position: Size {
    if position >= @done { fire(position: position) never called }
  }

  // A struck step never fires, and is never what a run reports.
  claim before fire(_, position, _, _) { not (old self).is_struck(position) }
  claim succeeds or fails :interrupted or not @is_struck(@done - 1)

  // A step fires only once each earlier step of its sequence has been carried out.
  claim before fire(steps, position, _, _) {
    steps == old @steps and position < steps.size and every earlier in 0..position {
      sequence_of(steps[earlier]) != sequence_of(steps[position])
        or (old @carried_out).has(earlier)
        or fire(position: earlier) returned _
    }
  }

  // Its window is checked against the latest reading of the clock.
  claim before fire(_, _, now, _) { last wait_until returned now }

  // Its equipment has just been found free, and its sequence's previous step's head start over.
  claim before fire(steps, position, _, _) {
    last wait_for_turn(step: steps[position], previous: sent) returned (_, :ready)
      and is_latest(sent, sequence_of(steps[position]), steps[..position])
  }

  // A step that isn't struck is given up only if it's reported, or follows one that went wrong in
  // the same sequence.
  claim every position in old @done..@done {
    @carried_out.has(position)
      or @is_struck(position)
      or went_wrong(sequence_of(@steps[position]), @steps[..position], @carried_out, @struck)
      or (position == @done - 1
        and (fails :late(_)
          or fails :busy(_)
          or fails :no_head_start(_)
          or fails :follows_struck(_)
          or fails :failed(_, _)))
  }

  // What's reported is true.
  claim if fails :interrupted { wait_until failed _ }
  claim if fails :late(step) {
    @done > 0
      and step == @steps[@done - 1]
      and last wait_until returned now
      and now.micros() > step.fires_at.micros() + step.grace.micros()
  }

  claim if fails :busy(step) {
    @done > 0 and step == @steps[@done - 1] and last wait_for_turn(step: step) returned (_, :busy)
  }

  claim if fails :no_head_start(step) {
    @done > 0
      and step == @steps[@done - 1]
      and last wait_for_turn(step: step) returned (_, :no_head_start)
  }

  claim if fails :follows_struck(step) {
    @done > 0
      and step == @steps[@done - 1]
      and has_struck(sequence_of(step), @steps[..@done - 1], @struck)
  }

  claim if fails :failed(step, fault) {
    @done > 0 and step == @steps[@done - 1] and fire(position: @done - 1) failed fault
  }

  while @done < @steps.size {
    position = @done
    step = @steps[position]
    sequence = sequence_of(step)
    if @struck.has(position) {
      @progress.get_or_insert(sequence, :not_begun).pass_struck_step()
      @done += 1
      continue
    }

    progress = @progress.get(sequence) else :not_begun
    if progress is :abandoned {
      @done += 1
      continue
    }

    sent = @carry_out(position, progress) catch trouble {
      if trouble is not :interrupted {
        @progress[sequence] = :abandoned
        @done += 1
      }

      fail trouble
    }

    @progress[sequence] = :under_way(sent)
    @free_at[step.action.equipment] = sent.returned_at + sent.duration
    @carried_out = proof_only(@carried_out + [position])
    @done += 1
  }
}

// Fires a step in its turn, or fails with the reason that it can't.
fn Plan.carry_out(self, position: Size, progress: Progress) -> Sent fails Trouble {
  proved require position < @steps.size

  step = @steps[position]

  // This may be a valve whose vaporizer wasn't started. The sooner someone knows, the better.
  if progress is :cut_short { fail :follows_struck(step) }

  free_at = @free_at.get(step.action.equipment) else MonotonicTime.distant_past()
  (now, turn) = wait_for_turn(step, free_at, progress.last_sent())
  if now - step.fires_at > step.grace { fail :late(step) }
  match turn {
    :busy => fail :busy(step)
    :no_head_start => fail :no_head_start(step)
    :ready => {}
  }

  command = @commands.get(key_of(step.action)) else panic("every action has a command")
  fire(@steps, position, now, command) catch fault { fail :failed(step, fault) }

  // The order may only just have got through, so the action is timed from here.
  Sent { lead: step.action.lead, duration: step.action.duration, returned_at: Clock.monotonic() }
}

type Turn = ready | busy | no_head_start

// Waits for a step's time, and then for its equipment and the previous step's head start. Returns
// the time, and which of those stops the step, if either does. It doesn't begin a wait that would
// end past the step's grace, since that would make other steps late too.
fn wait_for_turn(step: Step, free_at: MonotonicTime, previous: Sent?) -> (Moment, Turn)
    fails Trouble {
  claim if succeeds {
    result.0 >= step.fires_at and last wait_until returned now and now == result.0
  }

  claim if succeeds {
    last Clock.monotonic returned reading and match result.1 {
      :ready => reading >= free_at and has_had_head_start(previous, step, reading)
      :busy => reading < free_at
      :no_head_start => not has_had_head_start(previous, step, reading)
    }
  }

  claim succeeds or (fails :interrupted and wait_until failed _)

  loop {
    now = wait_until(step.fires_at, step.grace)
    reading = Clock.monotonic()
    busy_for = free_at - reading
    head_start_left =
      previous.map(sent => sent.head_start(step) - (reading - sent.returned_at)) else 0s
    if busy_for <= 0s and head_start_left <= 0s { return (now, :ready) }

    grace_left = max(step.grace - (now - step.fires_at), 0s)
    if busy_for > grace_left { return (now, :busy) }
    if head_start_left > grace_left { return (now, :no_head_start) }

    // If this is interrupted, so is the next `wait_until`.
    _ = Timer.sleep(min(max(busy_for, head_start_left), check_every(step.grace)))
  }
}

spec fn has_had_head_start(previous: Sent?, step: Step, reading: MonotonicTime) -> Bool {
  sent = previous else return true
  elapsed = (reading - sent.returned_at).micros()
  if step.action.limit is none { return elapsed >= sent.duration.micros() }
  elapsed >= sent.lead.micros() - step.action.lead.micros()
}

// Returns the time on waking. It's checked again because the clock may have been set back.
fn wait_until(moment: Moment, grace: Span) -> Moment fails Trouble {
  claim if succeeds { result >= moment and last Clock.now returned result }
  claim succeeds or fails :interrupted

  loop {
    if clock.sleep_until(moment, check_every(grace)) is not :woke or tasks.is_canceled() {
      fail :interrupted
    }

    now = Clock.now()
    if now >= moment { return now }
  }
}

// If the clock is set forward, that has to be noticed before a step's grace is over.
fn check_every(grace: Span) -> Duration { min(max(grace / 2, 1s), 1m) }

// This is the only place that calls a command. `now` is the latest reading of the clock.
fn fire(steps: [Step], position: Size, now: Moment, command: Command) fails Fault {
  proved require position < steps.size
  proved require timetable.allows(steps[position], now)
    and timetable.is_in_time(steps[position], now)

  command(steps[position])
}
