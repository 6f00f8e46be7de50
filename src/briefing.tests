import ./samples { at, eastward, hazard, period, posted, waypoint }

const there_and_back = [period("10:02:00", "10:04:00"), period("10:16:00", "10:18:00")]

// Acknowledgements are stored with these, so spelling them another way would reopen every entry.
// The hash is of "crane 120000000 240000000 960000000 1080000000", by another SHA-256.
test "a revision is spelled as the stored ones are" {
  expect revision_of("crane", 7, there_and_back, at("10:00:00"))
    == "7-14f2195ad61526b5e139dd4e05c99e3e"
}

// The hash is of the same text and then "; -1 2 3".
test "so is a revision that names new places" {
  expect revision_of("crane", 7, there_and_back, at("10:00:00"), [-1, 2, 3])
    == "7-20cc89ced7092f7109e7dd800187d707"
}

test "moving either end of any passage by a microsecond makes another revision" {
  var moved = there_and_back
  edit passage = moved[each(0, 1)]
  (early, late) = each((1us, 0us), (0us, 1us))
  passage = Period { from: passage.from - early, until: passage.until + late }
  expect revision_of("crane", 7, moved, at("10:00:00"))
    != revision_of("crane", 7, there_and_back, at("10:00:00"))
}

fn crane() -> List<(Text, Notice)> { [("crane", posted(hazard("Crane", 2, 4)))] }

fn acknowledged_flight() -> Flight {
  var flight = Flight { label: "Blood", waypoints: eastward() }
  acknowledge_crane(edit flight)
  flight
}

fn acknowledge_crane(edit flight: Flight) {
  entry = entries(flight, crane())[0]
  acknowledge(edit flight, "crane", entry.notice, entry.revision, at("09:00:00"))
}

// `eastward`, with a waypoint where it enters the crane's space and one where it leaves.
const in_three_legs: Route = [
  waypoint("10:00:00", 0, 0, 100),
  waypoint("10:02:00", 2, 0, 100),
  waypoint("10:04:00", 4, 0, 100),
  waypoint("10:10:00", 10, 0, 100),
]

test "a new route that enters or leaves a centimetre away, at the same times, reopens the entry" {
  var flight = acknowledged_flight(), moved = in_three_legs
  edit end = moved[each(1, 2)]
  if each(true, false) { end.lat = 0.0000001 } else { end.height_m = 100.01 }
  earlier = entries(flight, crane())[0]
  reroute(edit flight, moved, crane())

  later = entries(flight, crane())[0]
  expect later.passages == earlier.passages and later.revision != earlier.revision
  expect not is_briefed(flight, crane())
}

test "a new route that enters and leaves as before keeps the entry, whatever else it does" {
  var flight = acknowledged_flight(), moved = in_three_legs
  moved[0] = waypoint("10:00:00", 0, 5, 0)
  moved[3] = waypoint("10:30:00", 9, -5, 300)
  moved.insert(2, waypoint("10:03:00", 3, 1, 50))
  earlier = entries(flight, crane())
  reroute(edit flight, moved, crane())
  expect entries(flight, crane()) == earlier and is_briefed(flight, crane())
}

test "an entry that was acknowledged on a second route outlasts a delay and a third route" {
  var flight = acknowledged_flight()
  lower = [waypoint("10:00:00", 0, 0, 50), waypoint("10:10:00", 10, 0, 50)]
  reroute(edit flight, lower, crane())
  acknowledge_crane(edit flight)

  delayed = route.leaving_at(lower, at("11:00:00")) else panic("that's within the years")
  reschedule(edit flight, delayed, crane())
  reroute(edit flight, [waypoint("09:00:00", 0, 0, 50), waypoint("09:05:00", 5, 0, 50)], crane())
  expect is_briefed(flight, crane())

  reroute(edit flight, eastward(), crane())
  expect not is_briefed(flight, crane())
}

test "passages that come after the first route would have ended are still told apart by place" {
  var flight = Flight {
    label: "Blood",
    waypoints: [waypoint("10:00:00", 0, 0, 100), waypoint("10:01:00", 1, 0, 100)],
  }

  reroute(edit flight, eastward(), crane())
  acknowledge_crane(edit flight)
  reroute(edit flight, in_three_legs, crane())
  expect is_briefed(flight, crane())
  reroute(edit flight, [waypoint("10:00:00", 0, 0, 50), waypoint("10:10:00", 10, 0, 50)], crane())
  expect not is_briefed(flight, crane())
}
