// Says what a plan has to be, for a planner and a forecast. Only claims use these.

part of peakshave

// The first hour of the forecast that isn't over.
spec fn current_hour(forecast: Forecast, now: Moment) -> Int {
  max(0, now.micros() - forecast.start.micros()) / 1h.micros()
}

spec fn is_stale(forecast: Forecast, now: Moment) -> Bool {
  current_hour(forecast, now) >= forecast.hours.size
}

// The steps that answer crossings are right by themselves, and the wind-downs are safe among them.
spec fn Planner.is_right(
  self,
  forecast: Forecast,
  now: Moment,
  grace: Span,
  steps: [Step],
  misses: [Miss],
) -> Bool {
  crossing_steps = steps.filter(step => not step.winds_down())
  closing = steps.filter(step => step.winds_down())
  are_by_time(steps)
    and @answers_rightly(forecast, now, grace, crossing_steps, misses)
    and are_whole(closing, @actions_for(:wind_down), now, grace)
    and if forecast.fits_calendar() {
      every step in closing {
        @spares_lean_gas(forecast, step, crossing_steps, misses) and @spares_peaks(forecast, step)
      }
    }
}

spec fn Planner.answers_rightly(
  self,
  forecast: Forecast,
  now: Moment,
  grace: Span,
  steps: [Step],
  misses: [Miss],
) -> Bool {
  first = current_hour(forecast, now)
  (every step in steps {
    @foresees(forecast, first, step.crossing)
      and (every crossing in step.joined { @foresees(forecast, first, crossing) })
      and @is_wanted(step, now, grace)
  })
    and (every miss in misses {
      @foresees(forecast, first, miss.crossing) and @has_true_reason(miss)
    })
    and @overlooks_nothing(forecast, first, steps, misses)
    and are_in_time_order(steps, misses)
    // Past the last Moment, two spells can't be told apart by their times.
    and if forecast.fits_calendar() {
      @is_all_or_none_in_order(steps, misses)
        and timetable.keeps_limits_apart(steps)
        and (every step in steps {
          @lets_earlier_gas_leave(forecast, step) and @lets_others_gas_leave(forecast, first, step)
        })
        and every miss in misses {
          miss.reason != :too_late
            or @lacks_room(miss.crossing, now, grace, steps)
            or @leaves_too_soon(forecast, first, miss.crossing)
        }
    }
}

// The crossing is where a spell of bad gas begins in the forecast, with its own district's delay.
spec fn Planner.foresees(self, forecast: Forecast, first: Int, crossing: Crossing) -> Bool {
  @districts.get(crossing.district) is some(district) and any hour in 0..forecast.hours.size {
    begins_spell(@plant, forecast, district, first, hour)
      and crossing.describes(@plant, forecast, district, hour)
  }
}

spec fn Planner.has_own_actions(self, crossing: Crossing) -> Bool {
  not @actions_for(:own(crossing.district, crossing.limit)).is_empty()
}

spec fn Planner.actions_due(self, crossing: Crossing) -> [Action] {
  if @has_own_actions(crossing) { return @actions_for(:own(crossing.district, crossing.limit)) }
  @actions_for(:plant(crossing.limit))
}

// The plant's actions for one limit answer them both.
spec fn Planner.can_share(self, a: Crossing, b: Crossing) -> Bool {
  a.limit == b.limit and not @has_own_actions(a) and not @has_own_actions(b)
}

spec fn Planner.is_wanted(self, step: Step, now: Moment, grace: Span) -> Bool {
  @actions_due(step.crossing).has(step.action)
    and (every crossing in step.joined { @can_share(step.crossing, crossing) })
    and step.fires_at >= now
    and step.grace == grace
}

// By the time that the step takes effect, all of its districts' earlier gas beyond the other limit
// has left the plant.
spec fn Planner.lets_earlier_gas_leave(self, forecast: Forecast, step: Step) -> Bool {
  time = timetable.takes_effect(step)
  @own_opposite_gas_leaves_by(forecast, step.crossing, time)
    and every crossing in step.joined { @own_opposite_gas_leaves_by(forecast, crossing, time) }
}

spec fn Planner.own_opposite_gas_leaves_by(
  self,
  forecast: Forecast,
  crossing: Crossing,
  time: Int,
) -> Bool {
  @districts.get(crossing.district) is some(district) and every hour in 0..forecast.hours.size {
    if crossing.reverses(@plant, forecast, district, hour) {
      leaves_plant(forecast, district, hour + 1) <= time
    }
  }
}

// By the time that the step takes effect, so has the gas of each other district that it could harm.
spec fn Planner.lets_others_gas_leave(self, forecast: Forecast, first: Int, step: Step) -> Bool {
  every crossing: Crossing {
    if is_for(step, crossing) {
      @others_opposite_gas_leaves_by(forecast, first, crossing, timetable.takes_effect(step))
    }
  }
}

spec fn Planner.others_opposite_gas_leaves_by(
  self,
  forecast: Forecast,
  first: Int,
  crossing: Crossing,
  time: Int,
) -> Bool {
  every other: Crossing {
    if @foresees(forecast, first, other) and @could_harm(forecast, crossing, other) {
      @forecast_gas_leaves_by(forecast, other, time)
    }
  }
}

// The crossing's gas begins to leave while some that its actions could harm is still to leave.
spec fn Planner.leaves_too_soon(self, forecast: Forecast, first: Int, crossing: Crossing) -> Bool {
  not @others_opposite_gas_leaves_by(forecast, first, crossing, crossing.begins_to_leave(forecast))
}

// The other crossing is another district's, of the other limit, with some of the same equipment.
// Its gas begins to leave first, or else at the same time and is lean.
spec fn Planner.could_harm(self, forecast: Forecast, crossing: Crossing, other: Crossing) -> Bool {
  (own, others) = (crossing.begins_to_leave(forecast), other.begins_to_leave(forecast))
  other.district != crossing.district
    and other.limit != crossing.limit
    and @share_equipment(crossing, other)
    and (others < own or (others == own and other.limit == :lower))
}

spec fn Planner.share_equipment(self, a: Crossing, b: Crossing) -> Bool {
  any action in @actions_due(a) { @needs(b, action.equipment) }
}

spec fn Planner.needs(self, crossing: Crossing, equipment: Text) -> Bool {
  any action in @actions_due(crossing) { action.equipment == equipment }
}

// All the gas that the forecast has for the crossing's spell has left the plant by then.
spec fn Planner.forecast_gas_leaves_by(
  self,
  forecast: Forecast,
  crossing: Crossing,
  time: Int,
) -> Bool {
  @districts.get(crossing.district) is some(district) and every hour in 0..forecast.hours.size {
    if crossing.lasts_through(@plant, forecast, district, hour) {
      leaves_plant(forecast, district, hour + 1) <= time
    }
  }
}

spec fn Planner.has_true_reason(self, miss: Miss) -> Bool {
  actions = @actions_due(miss.crossing)
  match miss.reason {
    :no_action => actions.is_empty()
    :forecast_starts_too_late => not actions.is_empty() and miss.crossing.delay is none
    :too_late => not actions.is_empty() and miss.crossing.delay is not none
  }
}

// The crossing's actions can't each fire as late as their leads allow. They would be in the past,
// clash with each other, or clash with a step for gas that begins to leave no sooner. An episode
// keeps its first crossing's place, so for plant actions that may be any step.
spec fn Planner.lacks_room(
  self,
  crossing: Crossing,
  now: Moment,
  grace: Span,
  steps: [Step],
) -> Bool {
  actions = @actions_due(crossing)
  not timetable.fits_alone(crossing, actions, now, grace) or any step in steps {
    (place_in_line(step.crossing) >= place_in_line(crossing) or not @has_own_actions(crossing))
      and timetable.is_in_the_way(step, crossing, actions)
  }
}

// Equipment takes crossings in this order. With a known delay, it's when the gas begins to leave.
spec fn place_in_line(crossing: Crossing) -> Moment { crossing.at - (crossing.delay else 0s) }

spec fn Planner.overlooks_nothing(
  self,
  forecast: Forecast,
  first: Int,
  steps: [Step],
  misses: [Miss],
) -> Bool {
  every _, district in @districts {
    every hour in 0..forecast.hours.size {
      if begins_spell(@plant, forecast, district, first, hour) {
        any crossing: Crossing {
          crossing.describes(@plant, forecast, district, hour)
            and @is_dealt_with(crossing, steps, misses)
        }
      }
    }
  }
}

// The crossing is reported, or else it has actions and each of them has a step.
spec fn Planner.is_dealt_with(self, crossing: Crossing, steps: [Step], misses: [Miss]) -> Bool {
  actions = @actions_due(crossing)
  (any miss in misses { miss.crossing == crossing })
    or (not actions.is_empty() and every action in actions {
      any step in steps { is_for(step, crossing) and step.action == action }
    })
}

spec fn are_by_time(steps: [Step]) -> Bool {
  every j in 0..steps.size {
    every i in 0..j { steps[i].fires_at <= steps[j].fires_at }
  }
}

spec fn are_in_time_order(steps: [Step], misses: [Miss]) -> Bool {
  are_by_time(steps) and every j in 0..misses.size {
    every i in 0..j { misses[i].crossing.at <= misses[j].crossing.at }
  }
}

// A crossing that's missed has no steps, and any other's follow the order of its actions.
spec fn Planner.is_all_or_none_in_order(self, steps: [Step], misses: [Miss]) -> Bool {
  (every miss in misses {
    every step in steps { not is_for(step, miss.crossing) }
  })
    and every j in 0..steps.size {
      every i in 0..j { @may_precede(steps[i], steps[j]) }
    }
}

// Of two steps for one crossing, the first has the earlier action, and is ahead by at least the
// difference in their leads. No action comes before itself, so none has two steps.
spec fn Planner.may_precede(self, first: Step, second: Step) -> Bool {
  actions = @actions_due(first.crossing)
  are_for_different_crossings(first, second)
    or (first.crossing == second.crossing
      and appears_before(actions, first.action, second.action)
      and timetable.ready_at(first) <= timetable.ready_at(second))
}

spec fn are_for_different_crossings(a: Step, b: Step) -> Bool {
  every crossing: Crossing { not (is_for(a, crossing) and is_for(b, crossing)) }
}

// Each of these wind-down steps has the first action, or else follows a step of the same wind-down
// that has the action before, just as that one is over. None is left without the rest.
spec fn are_whole(steps: [Step], actions: [Action], now: Moment, grace: Span) -> Bool {
  (steps.is_empty() or steps.last()?.action == actions.last()) and every i in 0..steps.size {
    steps[i].fires_at >= now and steps[i].grace == grace and any k in 0..actions.size {
      steps[i].action == actions[k]
        and if k == 0 {
          i == 0 or steps[i - 1].action == actions[actions.size - 1]
        } else {
          i > 0
            and steps[i - 1].action == actions[k - 1]
            and steps[i - 1].crossing == steps[i].crossing
            and latest_end(steps[i - 1]) == steps[i].fires_at.micros()
        }
    }
  }
}

// A wind-down's step is over before the first step for any lean gas, or else comes once those steps
// are over and that gas has all left the plant. Gas that's missed counts from when it begins to
// leave.
spec fn Planner.spares_lean_gas(
  self,
  forecast: Forecast,
  closing: Step,
  steps: [Step],
  misses: [Miss],
) -> Bool {
  time = closing.fires_at.micros()
  (every step in steps {
    step.crossing.limit != :lower
      or latest_end(closing) <= step.fires_at.micros()
      or (latest_end(step) <= time
        and @spell_ends_by(forecast, step.crossing, time)
        and every crossing in step.joined { @spell_ends_by(forecast, crossing, time) })
  })
    and every miss in misses {
      miss.crossing.limit != :lower
        or latest_end(closing) <= miss.crossing.begins_to_leave(forecast)
        or @spell_ends_by(forecast, miss.crossing, time)
    }
}

// The crossing's spell ends before the forecast does, and its last gas has left the plant by then.
spec fn Planner.spell_ends_by(self, forecast: Forecast, crossing: Crossing, time: Int) -> Bool {
  @districts.get(crossing.district) is some(district) and every hour in 0..forecast.hours.size {
    if crossing.lasts_through(@plant, forecast, district, hour) {
      hour < forecast.hours.size - 1 and leaves_plant(forecast, district, hour + 1) <= time
    }
  }
}

// A wind-down's step is clear of every hour in which propane-air makes up send-out. It leaves time
// to start the plant again before that hour, or else comes after it, if it isn't the last.
spec fn Planner.spares_peaks(self, forecast: Forecast, closing: Step) -> Bool {
  every hour in 0..forecast.hours.size {
    begins = forecast.start.micros() + hour * 1h.micros()
    forecast.hours[hour].send_out <= @plant.pipeline_limit
      or @has_time_to_start(latest_end(closing), begins)
      or (hour < forecast.hours.size - 1 and begins + 1h.micros() <= closing.fires_at.micros())
  }
}

// From one time until the other is at least the lead of every action for the lower limit.
spec fn Planner.has_time_to_start(self, from: Int, until: Int) -> Bool {
  from <= until and every _, actions in @actions {
    every action in actions {
      action.limit != :lower or from + action.lead.micros() <= until
    }
  }
}
