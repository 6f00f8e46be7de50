// What it means for a point to be inside an outline. Only claims use this, so its numbers have no
// limit and nothing in it is rounded.
part proofs/plane

import ./space { Position }

// A point, which may lie between those that a Position can hold. Its latitude is `lat / scale` in
// the smallest unit of Degrees, and likewise its longitude.
pub spec data Point { lat: Int, lon: Int, scale: Int }

// The textbook rule: the point is on an edge, or a ray due east from it crosses an odd number.
pub spec fn encloses(corners: [Position], point: Point) -> Bool {
  is_on_outline(corners, point)
    or crossing_count(corners, corners.size, point, Arrow { east: 1, north: 0 }) % 2 == 1
}

pub spec fn is_on_outline(corners: [Position], point: Point) -> Bool {
  any i in 0..corners.size {
    is_on_edge(corners[i], corners[after(i, corners.size)], point)
  }
}

// How many of the first `count` edges a ray from the point crosses.
pub spec fn crossing_count(corners: [Position], count: Int, point: Point, ray: Arrow) -> Int {
  if count <= 0 or count > corners.size { return 0 }
  crossing_count(corners, count - 1, point, ray)
    + Int(crosses(corners[count - 1], corners[after(count - 1, corners.size)], point, ray))
}

// The last corner is joined to the first.
pub spec fn after(i: Int, size: Int) -> Int {
  if i + 1 < size { i + 1 } else { 0 }
}

pub spec fn is_on_edge(from: Position, to: Position, point: Point) -> Bool {
  (a, b) = (point.arrow_to(from), point.arrow_to(to))
  a.cross(b) == 0
    and min(a.east, b.east) <= 0 <= max(a.east, b.east)
    and min(a.north, b.north) <= 0 <= max(a.north, b.north)
}

// Just one end of the edge is to the left of the ray's line, and the edge passes ahead of the
// point.
pub spec fn crosses(from: Position, to: Position, point: Point, ray: Arrow) -> Bool {
  (a, b) = (point.arrow_to(from), point.arrow_to(to))
  (ray.cross(a) > 0) != (ray.cross(b) > 0) and (a.cross(b) > 0) == (ray.cross(b) > 0)
}

// A direction.
pub spec data Arrow { east: Int, north: Int }

pub spec fn Point.arrow_to(self, corner: Position) -> Arrow {
  Arrow { east: corner.lon.units * @scale - @lon, north: corner.lat.units * @scale - @lat }
}

// Positive if `other` points to the left of this arrow, negative to the right, and 0 if parallel.
pub spec fn Arrow.cross(self, other: Arrow) -> Int { @east * other.north - @north * other.east }

// Negative if they point away from each other.
pub spec fn Arrow.dot(self, other: Arrow) -> Int { @east * other.east + @north * other.north }
