// The route to the clinic, other routes like it, and the hazards along them. Scenes that need no
// more than a crossing use the plainer values in ../samples.tests.
import ../notice { Band, Hazard }
import ../route { Waypoint }
import ../samples { at, period }
import ../space { Height, Latitude, Longitude, Position }

// Routes

// A minute's flight east from longitude 30.06 to 30.07, at 1,600 m.
pub fn clinic_route(departure: Str) -> List<Waypoint> {
  [
    Waypoint { at: at(departure), lat: -1.95, lon: 30.06, height_m: 1_600 },
    Waypoint { at: at(departure) + 1m, lat: -1.95, lon: 30.07, height_m: 1_600 },
  ]
}

pub fn over(clock: Str, lon: Longitude, lat: Latitude = -1.95) -> Waypoint {
  Waypoint { at: at(clock), lat, lon, height_m: 1_600 }
}

pub fn at_height(height_m: Height, departure: Str = "10:00:00") -> List<Waypoint> {
  clinic_route(departure).map(filed => Waypoint { ..filed, height_m })
}

pub const past_the_mast = clinic_route("10:00:00") + [over("10:02:00", 30.08)]

pub const turning_south: List<Waypoint> = [
  over("10:00:00", 30.06),
  over("10:00:30", 30.065),
  over("10:01:30", 30.065, lat: -1.96),
]

// Hazards

fn over_clinic_route(title: Str, west: Longitude, east: Longitude, from: Str) -> Hazard {
  Hazard {
    title,
    outline: [
      Position { lat: -1.951, lon: west },
      Position { lat: -1.951, lon: east },
      Position { lat: -1.949, lon: east },
      Position { lat: -1.949, lon: west },
    ],
    heights: Band { floor_m: 1_500, ceiling_m: 1_620 },
    active: [period(from, "18:00:00")],
  }
}

pub const tower_crane = over_clinic_route("Crane", 30.062, 30.064, "06:00:00")

pub const kites = over_clinic_route("Kites", 30.066, 30.068, "06:00:00")
pub const late_kites = over_clinic_route("Kites", 30.066, 30.068, "10:10:00")

// The route to the clinic passes the first two, and the mast lies beyond.
pub const crane_kites_and_mast = [
  tower_crane,
  kites,
  over_clinic_route("Mast", 30.072, 30.074, "06:00:00"),
]
