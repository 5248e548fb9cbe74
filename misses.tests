import ./samples { at }

test "a miss tells the dispatcher why" {
  crossing = Crossing { district: "far", limit: :upper, at: at(0h), heating_value: 0, delay: none }
  (reason, why) = each(
    (Reason.no_action, "no action answers that"),
    (Reason.forecast_starts_too_late, "that gas sets out before the forecast starts"),
  )

  miss = Miss { crossing, reason }
  expect "{miss}" == "far crosses its upper limit at 2027-01-15T08:00:00.000Z, but {why}"
}
