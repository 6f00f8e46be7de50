// Positions and heights. They're exact decimals, so "touches a boundary" has an exact answer.
import json { Json }

// The seventh place is about a centimetre.
pub type Degrees = Decimal(7)

// The poles and the 180th meridian are left out, since a point there could be written in more than
// one way, and two ways of writing it wouldn't be seen to touch.
pub type Latitude = Degrees where -90 < it < 90
pub type Longitude = Degrees where -180 < it < 180

pub data Position is Json { lat: Latitude, lon: Longitude }

pub type Metres = Decimal(2)

// Above mean sea level.
pub type Height = Metres where -1_000 <= it <= 100_000
