// It holds 1,963.5 cubic meters, which at 1,013 kPa is 19,630 standard ones.
const trunk = Segment { length_m: 10_000, bore_mm: 500, pressure_kpa: 1_013 }

test "at a steady flow, the delay is the gas in the pipe divided by the flow" {
  expect travel_delay([trunk], [20_000]) == 3_534s
  expect travel_delay([trunk], [10_000, 10_000]) == 7_067s
  expect travel_delay([trunk, trunk], [20_000, 20_000]) == 7_067s
}

test "every segment of a long route counts" {
  expect travel_delay(List.filled(100, Segment { ..trunk, length_m: 100 }), [20_000]) == 3_534s
}

test "a branch with half of the flow takes twice as long" {
  expect travel_delay([Segment { ..trunk, share_per_mille: 500 }], [20_000, 20_000]) == 7_067s
}

test "each hour moves the gas at its own flow" {
  expect travel_delay([trunk], [5, 40_000, 10_000]) == 1h + 867s
  expect travel_delay([trunk], [20_000, 0, 0]) == 2h + 3_534s
}

test "a route that holds nothing has no delay" {
  expect travel_delay([], []) == 0s
  expect travel_delay([Segment { ..trunk, length_m: 0 }], [0]) == 0s
}

test "the delay is unknown if the gas left the plant before the first hour" {
  expect travel_delay([trunk], [19_000]) is none
  expect travel_delay([trunk], [0, 0]) is none
  expect travel_delay([trunk], []) is none
}

test "the largest segment doesn't overflow" {
  largest = Segment {
    length_m: 0xffff_ffff,
    bore_mm: 0xffff,
    pressure_kpa: 0xffff,
    share_per_mille: 1,
  }

  expect travel_delay([largest, largest], [0xffff_ffff]) is none
}

// Follows a parcel of gas up the route by its speed, in floats, and returns the seconds it took.
fn trace_parcel(route: [Segment], flows: [Flow]) -> F64 {
  var seconds = 0.0, hour = flows.size - 1
  for segment in reverse route {
    radius = F64(segment.bore_mm) / 2_000.0
    var meters = F64(segment.length_m)
    while meters > 0.0 {
      standard_flow = F64(flows[hour]) / 3_600.0 * F64(segment.share_per_mille) / 1_000.0
      speed = standard_flow * 101.325 / F64(segment.pressure_kpa) / (3.141592654 * radius * radius)
      hour_ends = F64(flows.size - hour) * 3_600.0
      reach = speed * (hour_ends - seconds)
      if reach >= meters {
        seconds += meters / speed
        break
      }

      meters -= reach
      seconds = hour_ends
      hour -= 1
    }
  }

  seconds
}

test "a delay of many hours is still rounded up to the very next second" {
  branch = Segment { length_m: 59_246, bore_mm: 302, pressure_kpa: 970, share_per_mille: 265 }
  cycle: List<Flow> = [35_603, 10_878, 10_004, 10_003, 10_356, 10_010, 10_003]
  (route, flows) = (List.filled(3, branch), List.filled_by(200, hour => cycle[hour % 7]))
  expect travel_delay(route, flows)?.float_seconds() == trace_parcel(route, flows).ceil()
}

test "the delay agrees with following a parcel" (pipes: [(u16, u8, u8, u8); 3], draws: [u16; 7]) {
  route = pipes.map(((length, bore, pressure, share)) => Segment {
    length_m: length,
    bore_mm: 50 + u16(bore),
    pressure_kpa: 110 + u16(pressure) * 4,
    share_per_mille: 1_000 - Int(share) * 3,
  })

  flows = List.filled_by(200, hour => 10_000 + u32(draws[hour % 7]))
  delay = travel_delay(route, flows) else panic("200 hours flush any of these routes")
  expect -0.001 <= delay.float_seconds() - trace_parcel(route, flows) <= 1.01
}
