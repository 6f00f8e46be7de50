// Plain geometry for tests to compare with. It shares no code with the program.
import ./space { Position }

// Whether the point (x / scale, y / scale) is on an edge, or the outline winds round it.
pub fn encloses(corners: [Position], x: i128, y: i128, scale: i128) -> Bool {
  var winding = 0
  for i, a in corners {
    b = corners[(i + 1) % corners.size]
    (ax, ay) = (scale * a.lon.units, scale * a.lat.units)
    (bx, by) = (scale * b.lon.units, scale * b.lat.units)
    left = (y - ay) * (b.lon.units - a.lon.units) - (x - ax) * (b.lat.units - a.lat.units)
    if left == 0 and min(ax, bx) <= x <= max(ax, bx) and min(ay, by) <= y <= max(ay, by) {
      return true
    }

    if ay <= y < by and left > 0 { winding += 1 }
    if by <= y < ay and left < 0 { winding -= 1 }
  }

  winding != 0
}

// Twice the triangle's area, which is negative if it goes clockwise.
pub fn twice_area(a: Position, b: Position, c: Position) -> i128 {
  [(a, b), (b, c), (c, a)].sum(((from, to)) => {
    i128(from.lon.units) * to.lat.units - i128(to.lon.units) * from.lat.units
  })
}

fn is_between(a: Position, b: Position, point: Position) -> Bool {
  twice_area(a, b, point) == 0
    and (point.lon.units - a.lon.units).sign() * (point.lon.units - b.lon.units).sign() <= 0
    and (point.lat.units - a.lat.units).sign() * (point.lat.units - b.lat.units).sign() <= 0
}

// Whether a and b are on opposite sides of the line through c and d, and neither is on it.
fn are_parted(a: Position, b: Position, c: Position, d: Position) -> Bool {
  twice_area(c, d, a).sign() * twice_area(c, d, b).sign() < 0
}

// Whether there are three corners or more, none is on any edge but its own two, and no edge passes
// through another. A corner that's repeated in a row counts once.
pub fn is_simple(given: [Position]) -> Bool {
  var corners = copy given
  corners.dedup()
  if corners.size > 1 and corners[0] == corners[corners.size - 1] { _ = corners.pop() }
  for i, a in corners {
    next = (i + 1) % corners.size
    b = corners[next]
    for j, c in corners {
      d = corners[(j + 1) % corners.size]
      if j != i and j != next and is_between(a, b, c) { return false }
      if are_parted(a, b, c, d) and are_parted(c, d, a, b) { return false }
    }
  }

  corners.size >= 3
}
