// The terms and lemmas for the proofs in planner.stet. None of this runs.

part of peakshave

// They're all of the forecast's spells from the hour `first` on, each once and with its true times.
spec fn Planner.are_spells_of(self, forecast: Forecast, first: Int, spells: [Spell]) -> Bool {
  (every spell in spells {
    @foresees(forecast, first, spell.crossing) and @is_timed_rightly(forecast, first, spell)
  })
    and (every _, district in @districts {
      every hour in 0..forecast.hours.size {
        if begins_spell(@plant, forecast, district, first, hour) {
          any spell in spells { spell.crossing.describes(@plant, forecast, district, hour) }
        }
      }
    })
    and if forecast.fits_calendar() { have_distinct_crossings(spells) }
}

spec fn Planner.is_timed_rightly(self, forecast: Forecast, first: Int, spell: Spell) -> Bool {
  spell.begins_at.micros() == spell.crossing.begins_to_leave(forecast)
    and if forecast.fits_calendar() {
      @districts.get(spell.crossing.district) is some(district)
        and spell.has_true_end(@plant, forecast, district)
        and spell.allows_for_opposite_gas(@plant, forecast, district, first)
        and not spell.crossing.leaves_before(spell.opposite_gone_at)
    }
}

spec fn have_distinct_crossings(spells: [Spell]) -> Bool {
  every j in 0..spells.size {
    every i in 0..j { spells[i].crossing != spells[j].crossing }
  }
}

// The request waits for all the other districts' gas that its actions could harm. Nothing else
// leaves it no time.
spec fn Planner.waits_for_others(self, forecast: Forecast, first: Int, request: Request) -> Bool {
  crossing = request.spell.crossing
  (every other: Crossing {
    if @foresees(forecast, first, other) and @could_harm(forecast, crossing, other) {
      request.clear_at is some(time) and @forecast_gas_leaves_by(forecast, other, time.micros())
    }
  })
    and (not crossing.leaves_before(request.clear_at)
      or @leaves_too_soon(forecast, first, crossing))
}

// Waiting for these spells is waiting for all the gas in the forecast that could be harmed.
proof fn requests_are_right(
  planner: Planner,
  forecast: Forecast,
  first: Int,
  spells: [Spell],
  requests: [Request],
) {
  require planner.are_spells_of(forecast, first, spells), planner.are_requests_for(requests, spells)

  claim if forecast.fits_calendar() {
    every request in requests { planner.waits_for_others(forecast, first, request) }
  }

  prove every other: Crossing {
    if planner.foresees(forecast, first, other) {
      any spell in spells { spell.crossing == other }
    }
  }
}
