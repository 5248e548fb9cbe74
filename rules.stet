// Says what a plan has to be, for a planner and a forecast. Only claims use these.

part of peakshave

// The first hour of the forecast that isn't over.
spec fn current_hour(forecast: Forecast, now: Moment) -> Int {
  max(0, now.micros() - forecast.start.micros()) / 1h.micros()
}

spec fn is_stale(forecast: Forecast, now: Moment) -> Bool {
  current_hour(forecast, now) >= forecast.hours.size
}

spec fn Planner.is_right(
  self,
  forecast: Forecast,
  now: Moment,
  grace: Span,
  steps: [Step],
  misses: [Miss],
) -> Bool {
  first = current_hour(forecast, now)
  (every step in steps {
    @foresees(forecast, first, step.crossing) and @is_wanted(step, now, grace)
  })
    and (every miss in misses {
      @foresees(forecast, first, miss.crossing) and @has_true_reason(miss)
    })
    and (every miss in misses {
      miss.reason != :too_late
        or not forecast.fits_calendar()
        or @lacks_room(miss.crossing, now, grace, steps)
    })
    and @overlooks_nothing(forecast, first, steps, misses)
    and are_in_time_order(steps, misses)
    and (not forecast.fits_calendar() or @is_all_or_none_in_order(steps, misses))
    and (not forecast.fits_calendar() or timetable.keeps_limits_apart(steps))
    and (not forecast.fits_calendar()
      or every step in steps { @lets_earlier_gas_leave(forecast, step) })
}

// The crossing is where a spell of bad gas begins in the forecast, with its own district's delay.
spec fn Planner.foresees(self, forecast: Forecast, first: Int, crossing: Crossing) -> Bool {
  @districts.get(crossing.district) is some(district) and any hour in 0..forecast.hours.size {
    begins_spell(@plant, forecast, district, first, hour)
      and crossing.describes(@plant, forecast, district, hour)
  }
}

spec fn Planner.has_own_actions(self, crossing: Crossing) -> Bool {
  not @actions_for(crossing.district, crossing.limit).is_empty()
}

spec fn Planner.actions_due(self, crossing: Crossing) -> [Action] {
  @actions_for(if @has_own_actions(crossing) { crossing.district } else { none }, crossing.limit)
}

spec fn Planner.is_wanted(self, step: Step, now: Moment, grace: Span) -> Bool {
  @actions_due(step.crossing).has(step.action) and step.fires_at >= now and step.grace == grace
}

// By the time that the step takes effect, all of its district's earlier gas beyond the other limit
// has left the plant.
spec fn Planner.lets_earlier_gas_leave(self, forecast: Forecast, step: Step) -> Bool {
  @districts.get(step.crossing.district) is some(district)
    and every hour in 0..forecast.hours.size {
      if step.crossing.reverses(@plant, forecast, district, hour) {
        leaves_plant(forecast, district, hour + 1) <= timetable.takes_effect(step)
      }
    }
}

spec fn Planner.is_cleared(self, forecast: Forecast, first: Int, spell: Spell) -> Bool {
  @districts.get(spell.crossing.district) is some(district)
    and spell.is_cleared(@plant, forecast, district, first)
}

spec fn Planner.has_true_reason(self, miss: Miss) -> Bool {
  actions = @actions_due(miss.crossing)
  match miss.reason {
    :no_action => actions.is_empty()
    :forecast_starts_too_late => not actions.is_empty() and miss.crossing.delay is none
    :too_late => not actions.is_empty() and miss.crossing.delay is not none
  }
}

// The crossing's actions can't each fire as late as their leads allow. They would be in the past,
// clash with each other, or clash with a step for gas that sets out no sooner.
spec fn Planner.lacks_room(
  self,
  crossing: Crossing,
  now: Moment,
  grace: Span,
  steps: [Step],
) -> Bool {
  actions = @actions_due(crossing)
  not timetable.fits_alone(crossing, actions, now, grace) or any step in steps {
    sets_out(step.crossing) >= sets_out(crossing)
      and timetable.is_in_the_way(step, crossing, actions)
  }
}

spec fn sets_out(crossing: Crossing) -> Moment { crossing.at - (crossing.delay else 0s) }

spec fn Planner.overlooks_nothing(
  self,
  forecast: Forecast,
  first: Int,
  steps: [Step],
  misses: [Miss],
) -> Bool {
  every _, district in @districts {
    every hour in 0..forecast.hours.size {
      if begins_spell(@plant, forecast, district, first, hour) {
        any crossing: Crossing {
          crossing.describes(@plant, forecast, district, hour)
            and @is_dealt_with(crossing, steps, misses)
        }
      }
    }
  }
}

// The crossing is reported, or else it has actions and each of them has a step.
spec fn Planner.is_dealt_with(self, crossing: Crossing, steps: [Step], misses: [Miss]) -> Bool {
  actions = @actions_due(crossing)
  (any miss in misses { miss.crossing == crossing })
    or (not actions.is_empty() and every action in actions {
      any step in steps { step.crossing == crossing and step.action == action }
    })
}

spec fn are_in_time_order(steps: [Step], misses: [Miss]) -> Bool {
  (every j in 0..steps.size {
    every i in 0..j { steps[i].fires_at <= steps[j].fires_at }
  })
    and every j in 0..misses.size {
      every i in 0..j { misses[i].crossing.at <= misses[j].crossing.at }
    }
}

// A crossing that's missed has no steps, and any other's follow the order of its actions.
spec fn Planner.is_all_or_none_in_order(self, steps: [Step], misses: [Miss]) -> Bool {
  (every miss in misses {
    every step in steps { step.crossing != miss.crossing }
  })
    and every j in 0..steps.size {
      every i in 0..j { @may_precede(steps[i], steps[j]) }
    }
}

// Of two steps for one crossing, the first has the earlier action, and is ahead by at least the
// difference in their leads. No action comes before itself, so none has two steps.
spec fn Planner.may_precede(self, first: Step, second: Step) -> Bool {
  actions = @actions_due(first.crossing)
  first.crossing != second.crossing
    or (appears_before(actions, first.action, second.action)
      and timetable.ready_at(first) <= timetable.ready_at(second))
}

spec fn are_distinct(spells: [Spell]) -> Bool {
  every j in 0..spells.size {
    every i in 0..j { spells[i].crossing != spells[j].crossing }
  }
}
