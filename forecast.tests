import ./samples { Weather, at, sample_district, sample_forecast, sample_hour, sample_plant }

fn crossings_in(hours: [Weather], first: Size = 0) -> List<Crossing> {
  Outlook(sample_plant(), sample_forecast(hours))
    .spells(sample_district("north", 10_000), first)
    .map(spell => spell.crossing)
}

fn times_in(hours: [Weather], first: Size = 0) -> List<(Limit, Moment)> {
  crossings_in(hours, first).map(crossing => (crossing.limit, crossing.at))
}

test "propane-air makes up only the send-out that the pipeline can't supply" {
  plant = sample_plant()
  normal = sample_hour(:normal)
  expect plant.blend(Hour { ..normal, send_out: each(0, 20_000, 24_000) }) == normal.supply
  expect plant.blend(sample_hour(:rich_peak)).heating_value == 43_290
  expect Plant { ..plant, pipeline_limit: 0 }.blend(normal).heating_value == 51_665
}

test "a value that's exactly at a limit is inside it" {
  limits = Limits { lower: 10, upper: 20 }
  expect limits.broken_by(each(10, 20)) is none
  expect limits.broken_by(9) == :lower and limits.broken_by(21) == :upper
}

test "a crossing has the delay of the gas that arrives then" {
  expect crossings_in([:normal, :normal, :rich_peak]) == [
    Crossing { district: "north", limit: :upper, at: at(2h), heating_value: 43_290, delay: 3_534s },
  ]

  expect crossings_in([:normal, :rich_peak, :lean])[1].delay == 1_767s
  expect crossings_in([:lean])[0].delay is none
}

test "a run of bad hours is one crossing" {
  expect times_in([]) == [] and times_in([:normal, :normal]) == []
  expect times_in([:normal, :lean, :lean, :normal, :lean]) == [(:lower, at(1h)), (:lower, at(4h))]
  expect times_in([:normal, :lean, :rich_peak, :rich_peak]) == [(:lower, at(1h)), (:upper, at(2h))]
}

test "past hours are skipped, but not a run that's still going on" {
  expect times_in([:rich_peak, :lean, :lean, :normal], first: 2) == [(:lower, at(2h))]
  expect times_in([:rich_peak, :lean, :lean, :normal], first: 3) == []
}

fn opposite_times(hours: [Weather], length_m: u32 = 10_000) -> List<Duration?> {
  spells =
    Outlook(sample_plant(), sample_forecast(hours)).spells(sample_district("north", length_m), 0)
  spells.map(spell => spell.opposite_gone_at.map(time => time - at(0h)))
}

test "a spell is clear once the last gas beyond the other limit has left, at that gas's delay" {
  expect opposite_times([:normal, :lean, :normal, :lean]) == [none, none]
  expect opposite_times([
    :normal,
    :rich_peak,
    :rich_peak,
    :normal,
    :lean,
    :normal,
    :lean,
    :rich_peak,
  ]) == [none, 3h - 1_767s, 3h - 1_767s, 7h - 3_534s]
}

test "a spell is clear at the forecast's start if the earlier gas's delay is unknown" {
  expect opposite_times([:lean, :normal, :rich_peak], 20_000) == [none, 0s]
}

fn gone_times(hours: [Weather], length_m: u32 = 10_000) -> List<(Duration, Bool)> {
  spells =
    Outlook(sample_plant(), sample_forecast(hours)).spells(sample_district("north", length_m), 0)
  spells.map(spell => (spell.gone_at - at(0h), spell.includes_last_hour))
}

test "a spell's last gas leaves at its end, less the delay then" {
  expect gone_times([:normal, :rich_peak, :rich_peak, :lean, :normal, :lean, :lean])
    == [(3h - 1_767s, false), (4h - 3_534s, false), (7h - 3_534s, true)]
}

test "a spell's last gas leaves at the forecast's start if that delay is unknown" {
  expect gone_times([:lean, :normal], 20_000) == [(0s, false)]
  expect gone_times([:lean, :lean], 20_000) == [(2h - 7_067s, true)]
}
