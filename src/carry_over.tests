import random
import ./briefing { acknowledge, entries, is_briefed }
import ./notice { Hazard }
import ./samples { at, eastward, hazard, period, point, posted, waypoint }
import ./space { Degrees, Metres }

fn crane() -> List<(Text, Notice)> { [("crane", posted(hazard("Crane", 2, 4)))] }

fn acknowledged_flight() -> Flight {
  var flight = Flight { label: "Blood", waypoints: eastward() }
  acknowledge_crane(edit flight)
  flight
}

fn acknowledge_crane(edit flight: Flight) {
  entry = entries(flight, crane())[0]
  acknowledge(edit flight, "crane", entry.notice, entry.revision, at("09:00:00"))
}

// `eastward`, with a waypoint where it enters the crane's space and one where it leaves.
const in_three_legs: Route = [
  waypoint("10:00:00", 0, 0, 100),
  waypoint("10:02:00", 2, 0, 100),
  waypoint("10:04:00", 4, 0, 100),
  waypoint("10:10:00", 10, 0, 100),
]

test "a new route that enters or leaves elsewhere makes a revision, which is open if it's far" {
  var flight = acknowledged_flight(), moved = in_three_legs
  edit end = moved[each(1, 2)]
  is_far = each(false, true)
  if each(true, false) {
    end.lat = if is_far { 0.0000101 } else { 0.0000001 }
  } else {
    end.height_m = if is_far { 100.11 } else { 100.01 }
  }

  earlier = entries(flight, crane())[0]
  reroute(edit flight, moved, crane())

  later = entries(flight, crane())[0]
  expect later.passages == earlier.passages and later.revision != earlier.revision
  expect is_briefed(flight, crane()) == not is_far
}

test "a new route that enters and leaves as before keeps the entry, whatever else it does" {
  var flight = acknowledged_flight(), moved = in_three_legs
  moved[0] = waypoint("10:00:00", 0, 5, 0)
  moved[3] = waypoint("10:30:00", 9, -5, 300)
  moved.insert(2, waypoint("10:03:00", 3, 1, 50))
  earlier = entries(flight, crane())
  reroute(edit flight, moved, crane())
  expect entries(flight, crane()) == earlier and is_briefed(flight, crane())
}

test "an entry that was acknowledged on a second route outlasts a delay and a third route" {
  var flight = acknowledged_flight()
  lower = [waypoint("10:00:00", 0, 0, 50), waypoint("10:10:00", 10, 0, 50)]
  reroute(edit flight, lower, crane())
  acknowledge_crane(edit flight)

  delayed = route.leaving_at(lower, at("11:00:00")) else panic("that's within the years")
  delay(edit flight, delayed, crane())
  reroute(edit flight, [waypoint("09:00:00", 0, 0, 50), waypoint("09:05:00", 5, 0, 50)], crane())
  expect is_briefed(flight, crane())

  reroute(edit flight, eastward(), crane())
  expect not is_briefed(flight, crane())
}

test "passages that come after the first route would have ended are still told apart by place" {
  var flight = Flight {
    label: "Blood",
    waypoints: [waypoint("10:00:00", 0, 0, 100), waypoint("10:01:00", 1, 0, 100)],
  }

  reroute(edit flight, eastward(), crane())
  acknowledge_crane(edit flight)
  reroute(edit flight, in_three_legs, crane())
  expect is_briefed(flight, crane())
  reroute(edit flight, [waypoint("10:00:00", 0, 0, 50), waypoint("10:10:00", 10, 0, 50)], crane())
  expect not is_briefed(flight, crane())
}

test "a flight keeps an earlier route once, and only while an acknowledgement needs it" {
  var flight = Flight { label: "Blood", waypoints: eastward() }
  for entry in entries(flight, varied_notices()) {
    acknowledge(edit flight, entry.notice_id, entry.notice, entry.revision, at("09:00:00"))
  }

  reroute(edit flight, in_three_legs, varied_notices())
  expect flight.earlier_routes.is_empty()
  for centimetres in 1..=11 {
    height_m = Metres.units(10_000 + centimetres)
    reroute(edit flight, eastward().map(it => route.Waypoint { ..it, height_m }), varied_notices())
    expect flight.earlier_routes.size == if centimetres <= 10 { 1 } else { 0 }
  }
}

// A plain model of the allowance, written from README.md's words

// `ends` has each `enter` and `leave` as microseconds after the departure, and then latitude,
// longitude and height in their last decimal place.
data Reading { notice_revision: Int, ends: List<[Int; 4]> }

fn readings(flight: Flight, notices: [(Text, Notice)]) -> Map<Text, Reading> {
  Map.of(entries(flight, notices), entry => {
    ends = entry.passages.flat_map(passage => [passage.from, passage.until]).map(moment => {
      shown = route.point_at(flight.waypoints, moment)
      elapsed = moment - flight.waypoints[0].at
      [elapsed.micros(), shown.lat.units, shown.lon.units, shown.height_m.units]
    })

    (entry.notice_id, Reading { notice_revision: entry.notice.revision, ends })
  })
}

fn Reading.counts_as(self, acknowledged: Reading) -> Bool {
  if @notice_revision != acknowledged.notice_revision { return false }
  if @ends.size != acknowledged.ends.size { return false }
  for i, end in @ends {
    for j, most in [100_000, 100, 100, 10] {
      if (end[j] - acknowledged.ends[i][j]).abs() > most { return false }
    }
  }

  true
}

// Moves one thing about one waypoint, by anything from its last digit to past the allowance.
fn nudged(edit rng: random.Rng, take waypoints: List<route.Waypoint>) -> Route {
  which = rng.below(waypoints.size)
  edit moved = waypoints[which]
  (tenths, more) = (rng.below(25) - 12, rng.below(3) - 1)
  match rng.below(4) {
    0 => moved.at = moved.at + tenths * 10ms + more * 1us
    1 => moved.lat = Degrees.units(moved.lat.units + tenths * 10 + more)
    2 => moved.lon = Degrees.units(moved.lon.units + tenths * 10 + more)
    _ => moved.height_m = Metres.units(moved.height_m.units + tenths)
  }

  waypoints
}

// The route crosses a meridian, a slanting edge and the edges of some hours.
fn varied_notices() -> List<(Text, Notice)> {
  diamond = [point(4, 0), point(5, -1), point(6, 0), point(5, 1)]
  [
    ("crane", posted(hazard("Crane", 2, 4))),
    ("mast", posted(Hazard { ..hazard("Mast", 4, 6), outline: diamond })),
    ("kites", posted(Hazard { ..hazard("Kites", 6, 9), active: [period("10:07:00", "10:08:00")] })),
  ]
}

test "an entry is acknowledged until a new route takes it out of the allowance, or anything else changes it" (
  seed: u64,
) {
  var rng = random.new(seed), notices = varied_notices()
  var flight = Flight { label: "Blood", waypoints: in_three_legs }
  var acknowledged = Map<Text, (Reading, Moment)>()
  for step in 0..60 {
    before = readings(flight, notices)
    var is_new_route = false
    match rng.below(12) {
      0 | 1 | 2 => for entry in entries(flight, notices) {
        if rng.below(3) == 0 { continue }
        (id, now) = (entry.notice_id, at("09:00:00") + step * 1s)
        acknowledge(edit flight, id, entry.notice, entry.revision, now)
        _ = acknowledged.get_or_insert(id, (before.get(id) else panic("it's an entry"), now))
      }
      3 => {
        which = rng.below(notices.size)
        edit notice = notices[which].1
        notice = notice.amended(Hazard { ..notice.hazard.value, details: "{step}" }, at("09:00:00"))
      }
      4 => {
        departure = flight.waypoints[0].at + [1us, -1us, 50ms, 2s][rng.below(4)]
        delayed = route.leaving_at(flight.waypoints, departure) else panic("it's within the years")
        delay(edit flight, delayed, notices)
      }
      kind => {
        // It may come back through the mast, or stop doing so.
        waypoints: Route = match (kind, flight.waypoints.size) {
          (5, 4) => flight.waypoints + [waypoint("10:15:00", 5, 0, 100)]
          (5, _) => copy flight.waypoints[..4]
          _ => nudged(edit rng, flight.waypoints)
        }

        reroute(edit flight, waypoints, notices)
        is_new_route = true
      }
    }

    after = readings(flight, notices)
    acknowledged.retain((id, (reading, _)) => {
      now = after.get(id) else return false
      if is_new_route { now.counts_as(reading) } else { before.get(id) == now }
    })

    for entry in entries(flight, notices) {
      expect acknowledged_at(flight, entry) == acknowledged.get(entry.notice_id).map(it => it.1)
    }
  }
}
