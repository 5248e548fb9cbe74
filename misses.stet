// Says why a crossing, or a whole forecast, can't be planned for.

part of peakshave

// A crossing that has no steps.
pub data Miss { crossing: Crossing, reason: Reason }

Miss is Shown {
  fn text(self) -> Text {
    why = match @reason {
      :no_action => "no action answers that"
      :too_late => "there isn't time for its actions"
      :forecast_starts_too_late => "that gas sets out before the forecast starts"
    }

    "{@crossing.district} crosses its {@crossing.limit.name} limit at {@crossing.at}, but {why}"
  }
}

// The forecast has no hours from now on, so an empty plan would wrongly say that all is well.
pub data StaleForecast {}

StaleForecast is Shown {
  fn text(self) -> Text { "the forecast has no hours left" }
}
