// Routes of pipe, and the time that gas takes to pass through one as a plug.

// Standard cubic meters an hour.
pub type Flow = u32

// The absolute pressure in a pipe that's open to the air.
pub const open_pressure_kpa = 101

pub data Segment {
  length_m: u32,
  // The inside diameter. A planner refuses 0.
  bore_mm: u16,
  // The mean absolute pressure. A planner refuses one that's below an open pipe's.
  pressure_kpa: u16,
  // The part of the plant's send-out that flows through this segment.
  share_per_mille: Share = 1_000,
}

pub type Share = Int where 1 <= it <= 1_000

// The standard liters that the plant has to send out to push gas from one end of the segment to the
// other, rounded up. That's the gas that the segment holds, divided by its share of the flow.
fn Segment.flush_liters(self) -> i128 {
  claim 0 <= result <= 1 << 74
  claim result == liters_to_flush(self)

  // Pi / 4 is taken as 26,087 / 33,215, which is a little over. Standard pressure is 101,325 Pa.
  per_meter = i128(@bore_mm) * @bore_mm * @pressure_kpa * 26_087 * 1_000
  divisor = i128(@share_per_mille) * 33_215 * 101_325
  (per_meter * @length_m + divisor - 1) / divisor
}

// Pi / 4 * bore² * length * (pressure / standard pressure) / share.
spec fn liters_to_flush(segment: Segment) -> Int {
  (
    26_087 * Int(segment.bore_mm) * segment.bore_mm * segment.length_m * segment.pressure_kpa
      * 1_000
  ).ceil_div(33_215 * 101_325 * segment.share_per_mille)
}

// If the segment has any length, it isn't taken as no pipe.
pub spec fn takes_time(segment: Segment) -> Bool {
  segment.length_m == 0 or liters_to_flush(segment) > 0
}

// Returns how long the gas that leaves the end of a route has been in it, rounded up to a second.
// `flows` is the send-out in each hour up to that moment, oldest first. Returns none if the gas
// entered the route before the first of those hours.
//
// It's inline so that a loop over hours can add up the route just once.
pub inline fn travel_delay(route: [Segment], flows: [Flow]) -> Duration? {
  claim if result is some(delay) { delay >= 0s }
  claim result == plug_flow_delay(route, flows)

  seconds = try seconds_to_send(route.sum(segment => segment.flush_liters()), flows)
  Duration.from_seconds(seconds)
}

// The time that the plant takes to flush every segment of the route.
pub spec fn plug_flow_delay(route: [Segment], flows: [Flow]) -> Duration? {
  seconds = try sending_time(route.sum(segment => liters_to_flush(segment)), flows)
  Duration.from_seconds(min(seconds, Int.max_value()))
}

// Counts back from the end of the last hour, until this many liters have been sent out.
fn seconds_to_send(liters: i128, flows: [Flow]) -> Int? {
  claim result == sending_time(liters, flows)

  if liters <= 0 { return 0 }

  var left = liters
  for hour, flow in reverse flows {
    invariant left > 0
    invariant sending_time(liters, flows)
      == after_hours(flows.size - hour, sending_time(left, flows[..hour]))

    sent = Int(flow) * 1_000
    if left <= sent {
      return (flows.size - 1 - hour) * 3_600 + (Int(left) * 3_600).ceil_div(sent)
    }

    left -= sent
  }

  none
}

spec fn sending_time(liters: Int, flows: [Flow]) -> Int? {
  claim if result is some(seconds) { 0 <= seconds <= flows.size * 3_600 }

  if liters <= 0 { return 0 }
  flow = flows.last() else return none
  if liters <= flow * 1_000 { return (liters * 3_600).ceil_div(flow * 1_000) }
  after_hours(1, sending_time(liters - flow * 1_000, flows[..flows.size - 1]))
}

spec fn after_hours(hours: Int, seconds: Int?) -> Int? { hours * 3_600 + try seconds }

// What the plant sends out in the last `seconds` of these hours, in 3,600ths of a liter.
spec fn sent_within(seconds: Int, flows: [Flow]) -> Int {
  flow = flows.last() else return 0
  if seconds <= 0 { return 0 }
  flow * 1_000 * min(seconds, 3_600) + sent_within(seconds - 3_600, flows[..flows.size - 1])
}

// A delay that was too short would make actions late, and one that was too long would waste
// propane. So it's the first whole second in which enough has been sent, and is unknown only if
// none is.
pub proof fn sending_time_is_just_enough(liters: Int, flows: [Flow]) {
  require liters > 0

  claim (sending_time(liters, flows) is none) == (flows.sum() * 1_000 < liters)
  claim if sending_time(liters, flows) is some(seconds) {
    sent_within(seconds - 1, flows) < liters * 3_600 <= sent_within(seconds, flows)
  }

  if flows.last() is some(flow) and liters > flow * 1_000 {
    sending_time_is_just_enough(liters - flow * 1_000, flows[..flows.size - 1])
  }
}

proof fn more_takes_longer(less: Int, more: Int, flows: [Flow]) {
  require less <= more

  claim if sending_time(more, flows) is some(after) {
    sending_time(less, flows) is some(before) and before <= after
  }

  if flows.last() is some(flow) {
    more_takes_longer(less - flow * 1_000, more - flow * 1_000, flows[..flows.size - 1])
  }
}

// Gas that arrives an hour later has been in the pipe for at most an hour longer.
pub proof fn gas_never_overtakes(route: [Segment], flows: [Flow]) {
  require not flows.is_empty()

  claim if plug_flow_delay(route, flows[..flows.size - 1]) is some(before) {
    plug_flow_delay(route, flows) is some(after) and after.micros() <= before.micros() + 1h.micros()
  }

  liters = route.sum(segment => liters_to_flush(segment))
  more_takes_longer(liters - flows[flows.size - 1] * 1_000, liters, flows[..flows.size - 1])
}

// A route of such segments has no delay only if it has no length.
pub proof fn any_length_has_a_delay(route: [Segment], flows: [Flow]) {
  require every segment in route { takes_time(segment) }
  require any segment in route { segment.length_m > 0 }

  claim plug_flow_delay(route, flows) != 0s
}

// A longer segment never gives a shorter delay, and never turns an unknown delay into a known one.
pub proof fn longer_is_never_quicker(
  route: [Segment],
  longer: [Segment],
  at: Size,
  length_m: u32,
  flows: [Flow],
) {
  require at < route.size, length_m >= route[at].length_m
  require longer == route.with_item_at(at, Segment { ..route[at], length_m })

  claim if travel_delay(longer, flows) is some(after) {
    travel_delay(route, flows) is some(before) and before <= after
  }

  prove route[at].flush_liters() <= longer[at].flush_liters()

  more_takes_longer(
    route.sum(segment => segment.flush_liters()),
    longer.sum(segment => segment.flush_liters()),
    flows,
  )
}
