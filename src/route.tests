import ./samples { at, waypoint }

const dogleg: Route = [
  waypoint("10:00:00", 0, 0, 0),
  waypoint("10:04:00", 4, -8, 100),
  waypoint("10:06:00", 2, -8, 50),
]

test "a flight moves steadily from each waypoint to the next" {
  for filed in dogleg { expect point_at(dogleg, filed.at) == filed }
  expect point_at(dogleg, at("10:01:00")) == waypoint("10:01:00", 1, -2, 25)
  expect point_at(dogleg, at("10:05:00")) == waypoint("10:05:00", 3, -8, 75)
  expect point_at(dogleg, at("10:00:01")).height_m == 0.42
}

test "a new departure moves every waypoint, unless the flight would end after the year 9999" {
  later = leaving_at(dogleg, at("11:30:00")) else panic("it fits")
  expect later.map(moved => moved.at) == [at("11:30:00"), at("11:34:00"), at("11:36:00")]
  expect leaving_at(later, at("10:00:00")) == dogleg
  expect leaving_at(dogleg, years.last_moment - 6m) is not none
  expect leaving_at(dogleg, years.last_moment - 6m + 1us) is none
  expect leaving_at(dogleg, years.last_moment - 5m) is none
}
