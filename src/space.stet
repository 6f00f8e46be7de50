// Positions and heights. They're exact decimals, so "touches a boundary" has an exact answer.
import json { Json }

// The seventh place is about a centimetre.
pub type Degrees = Decimal(7)

// The poles and the 180th meridian are left out, since a point there could be written in more than
// one way, and two ways of writing it wouldn't be seen to touch.
pub type Latitude = Degrees where -90 < it < 90
pub type Longitude = Degrees where -180 < it < 180

pub data Position is Json { lat: Latitude, lon: Longitude }

pub type Metres = Decimal(2)

// Above mean sea level.
pub type Height = Metres where -1_000 <= it <= 100_000

// Returns whether the short way from a to b stays clear of the 180th meridian. If it doesn't, the
// straight line between their coordinates goes the long way round the world.
pub fn is_short_way(a: Position, b: Position) -> Bool {
  (a.lon.units - b.lon.units).abs() <= half_turn
}

const half_turn = Degrees(180).units

// The step from one position to another, in the smallest unit of Degrees.
pub data Step {
  east: Int where -3_600_000_000 <= it <= 3_600_000_000,
  north: Int where -1_800_000_000 <= it <= 1_800_000_000,
}

pub fn Position.step_to(self, other: Position) -> Step {
  Step { east: other.lon.units - @lon.units, north: other.lat.units - @lat.units }
}

// Positive if `other` points to the left of this step, negative to the right, and 0 if parallel.
pub fn Step.cross(self, other: Step) -> i128 {
  i128(@east) * other.north - i128(@north) * other.east
}
