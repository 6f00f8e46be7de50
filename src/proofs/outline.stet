// Why `Area.spans_inside` finds just the points that `plane.encloses` says are inside.
part of outline

// The point that's `at` steps from `origin`.
spec fn point_on(origin: Position, step: Step, at: Fraction) -> Point {
  Point {
    lat: origin.lat.units * at.bottom + step.north * at.top,
    lon: origin.lon.units * at.bottom + step.east * at.top,
    scale: at.bottom,
  }
}

spec fn ray_of(step: Step) -> Arrow { Arrow { east: step.east, north: step.north } }

// How far the corner is to the left of the line, times the step's length.
spec fn leftness(origin: Position, step: Step, corner: Position) -> Int {
  step.east * (corner.lat.units - origin.lat.units)
    - step.north * (corner.lon.units - origin.lon.units)
}

spec fn is_left(origin: Position, step: Step, corner: Position) -> Bool {
  leftness(origin, step, corner) > 0
}

// Whether the corner is `place` steps from `origin`.
spec fn is_at(origin: Position, step: Step, corner: Position, place: Fraction) -> Bool {
  (corner.lon.units - origin.lon.units) * place.bottom == step.east * place.top
    and (corner.lat.units - origin.lat.units) * place.bottom == step.north * place.top
}

// The same, where none means that the corner is off the line.
spec fn is_placed(origin: Position, step: Step, corner: Position, place: Fraction?) -> Bool {
  at = place else return leftness(origin, step, corner) != 0
  leftness(origin, step, corner) == 0 and is_at(origin, step, corner, at)
}

// Twice the area of the triangle between `origin` and the edge.
spec fn swept(origin: Position, edge: Edge) -> Int {
  (edge.from.lon.units - origin.lon.units) * (edge.to.lat.units - edge.from.lat.units)
    - (edge.from.lat.units - origin.lat.units) * (edge.to.lon.units - edge.from.lon.units)
}

// These three describe `spans_of_line` after the first `done` edges.

spec fn has_changed_sides(
  corners: [Position],
  done: Int,
  origin: Position,
  step: Step,
  times: Int,
) -> Bool {
  corners.size == 0
    or (0 <= done <= corners.size
      and (times % 2 == 0)
        == (is_left(origin, step, corners[0])
          == is_left(origin, step, corners[after(done - 1, corners.size)])))
}

spec fn has_found_edges(
  corners: [Position],
  done: Int,
  origin: Position,
  step: Step,
  crossings: [Fraction],
  touches: [Span],
) -> Bool {
  done <= corners.size and every at: Fraction {
    (is_among(crossings, at) or covers(touches, at)) == any i in 0..done {
      is_on_edge(corners[i], corners[after(i, corners.size)], point_on(origin, step, at))
    }
  }
}

spec fn has_counted_crossings(
  corners: [Position],
  done: Int,
  origin: Position,
  step: Step,
  crossings: [Fraction],
) -> Bool {
  every at: Fraction {
    point = point_on(origin, step, at)
    is_on_outline(corners, point)
      or count_beyond(crossings, at) == crossing_count(corners, done, point, ray_of(step))
  }
}

// Every point of the line sees a corner on the same side.
proof fn sides_are_seen(edge: Edge, origin: Position, step: Step, at: Fraction) {
  claim every corner in [edge.from, edge.to] {
    seen = ray_of(step).cross(point_on(origin, step, at).arrow_to(corner))
    (seen > 0) == (leftness(origin, step, corner) > 0)
      and (seen < 0) == (leftness(origin, step, corner) < 0)
  }

  point = point_on(origin, step, at)

  // Moving along the line changes neither end's distance from it.
  prove ray_of(step).cross(point.arrow_to(edge.from))
    == at.bottom * leftness(origin, step, edge.from)
  prove ray_of(step).cross(point.arrow_to(edge.to)) == at.bottom * leftness(origin, step, edge.to)
}

proof fn crossing_is_exact(
  edge: Edge,
  origin: Position,
  step: Step,
  place: Fraction,
  at: Fraction,
) {
  require is_left(origin, step, edge.from) != is_left(origin, step, edge.to)
  require place.top * (leftness(origin, step, edge.to) - leftness(origin, step, edge.from))
    == swept(origin, edge) * place.bottom
  claim is_on_edge(edge.from, edge.to, point_on(origin, step, at))
    == (at_most(place, at) and at_most(at, place))
  claim is_on_edge(edge.from, edge.to, point_on(origin, step, at))
    or crosses(edge.from, edge.to, point_on(origin, step, at), ray_of(step))
      == not at_most(place, at)

  point = point_on(origin, step, at)
  turn = point.arrow_to(edge.from).cross(point.arrow_to(edge.to))
  rise = leftness(origin, step, edge.to) - leftness(origin, step, edge.from)
  prove turn == at.bottom * (at.bottom * swept(origin, edge) - at.top * rise)

  // So the way that the edge turns about the point says whether the crossing is ahead of it.
  prove turn * place.bottom == at.bottom * (rise * (place.top * at.bottom - at.top * place.bottom))
  sides_are_seen(edge, origin, step, at)
  plane.on_edge_by_sides(edge.from, edge.to, point, ray_of(step))
}

// Which points of the line are on an edge, given where on the line its ends are, if they are.
proof fn ends_on_line(
  edge: Edge,
  origin: Position,
  step: Step,
  start: Fraction?,
  finish: Fraction?,
) {
  require step.east != 0 or step.north != 0
  require is_placed(origin, step, edge.from, start), is_placed(origin, step, edge.to, finish)
  claim every at: Fraction {
    is_on = is_on_edge(edge.from, edge.to, point_on(origin, step, at))
    match (start, finish) {
      (some(a), some(b)) =>
        is_on == ((at_most(a, at) and at_most(at, b)) or (at_most(b, at) and at_most(at, a)))
      (some(a), none) | (none, some(a)) => is_on == (at_most(a, at) and at_most(at, a))
      (none, none) =>
        not is_on or is_left(origin, step, edge.from) != is_left(origin, step, edge.to)
    }
  } by {
    match (start, finish) {
      (some(a), some(b)) => both_ends_on_line(edge, origin, step, a, b, at)
      (some(a), none) => one_end_on_line(edge.from, edge.to, origin, step, a, at)
      (none, some(a)) => one_end_on_line(edge.to, edge.from, origin, step, a, at)
      (none, none) => no_end_on_line(edge, origin, step, at)
    }
  }
}

proof fn no_end_on_line(edge: Edge, origin: Position, step: Step, at: Fraction) {
  require leftness(origin, step, edge.from) != 0, leftness(origin, step, edge.to) != 0
  claim if is_on_edge(edge.from, edge.to, point_on(origin, step, at)) {
    is_left(origin, step, edge.from) != is_left(origin, step, edge.to)
  }

  sides_are_seen(edge, origin, step, at)
  plane.on_edge_by_sides(edge.from, edge.to, point_on(origin, step, at), ray_of(step))
}

// From a point of the line, a corner on it is straight ahead or straight behind.
proof fn corner_on_line(
  corner: Position,
  origin: Position,
  step: Step,
  place: Fraction,
  at: Fraction,
) {
  require is_at(origin, step, corner, place)
  claim {
    arrow = point_on(origin, step, at).arrow_to(corner)
    way = Int(at_most(at, place)) - Int(at_most(place, at))
    arrow.east.sign() == way * step.east.sign() and arrow.north.sign() == way * step.north.sign()
  }
}

proof fn one_end_on_line(
  end: Position,
  other: Position,
  origin: Position,
  step: Step,
  place: Fraction,
  at: Fraction,
) {
  require is_at(origin, step, end, place),
    leftness(origin, step, end) == 0,
    leftness(origin, step, other) != 0
  claim is_on_edge(end, other, point_on(origin, step, at))
    == (at_most(place, at) and at_most(at, place))
  claim is_on_edge(other, end, point_on(origin, step, at))
    == (at_most(place, at) and at_most(at, place))

  point = point_on(origin, step, at)
  (ray, a, b) = (ray_of(step), point.arrow_to(end), point.arrow_to(other))
  sides_are_seen(Edge { from: end, to: other }, origin, step, at)
  corner_on_line(end, origin, step, place, at)
  prove ray.cross(b) * a.north == ray.north * a.cross(b)
  prove (a.cross(b) == 0) == (a.east == 0 and a.north == 0)
}

proof fn both_ends_on_line(
  edge: Edge,
  origin: Position,
  step: Step,
  start: Fraction,
  end: Fraction,
  at: Fraction,
) {
  require step.east != 0 or step.north != 0
  require is_at(origin, step, edge.from, start), is_at(origin, step, edge.to, end)
  require leftness(origin, step, edge.from) == 0, leftness(origin, step, edge.to) == 0
  claim is_on_edge(edge.from, edge.to, point_on(origin, step, at))
    == ((at_most(start, at) and at_most(at, end)) or (at_most(end, at) and at_most(at, start)))

  point = point_on(origin, step, at)
  (ray, a, b) = (ray_of(step), point.arrow_to(edge.from), point.arrow_to(edge.to))

  // The point is on the edge unless both ends are ahead of it, or both behind.
  corner_on_line(edge.from, origin, step, start, at)
  corner_on_line(edge.to, origin, step, end, at)  // The same holds for the other end.
  prove a.cross(b) == 0
}

proof fn outside_the_box(area: Area, from: Position, to: Position, at: Fraction) {
  require whole_leg.has(at)
  require max(from.lat.units, to.lat.units) < area.south
    or area.north < min(from.lat.units, to.lat.units)
    or max(from.lon.units, to.lon.units) < area.west
    or area.east < min(from.lon.units, to.lon.units)
  claim not encloses(area.outline, point_along(from, to, at))

  away = if max(from.lat.units, to.lat.units) < area.south {
    Arrow { east: 0, north: -1 }
  } else if area.north < min(from.lat.units, to.lat.units) {
    Arrow { east: 0, north: 1 }
  } else if max(from.lon.units, to.lon.units) < area.west {
    Arrow { east: -1, north: 0 }
  } else {
    Arrow { east: 1, north: 0 }
  }

  prove every corner in area.outline {
    plane.is_behind(corner, point_along(from, to, at), away)
  } by {
    stays_between(from.lat.units, to.lat.units, corner.lat.units, at)
    stays_between(from.lon.units, to.lon.units, corner.lon.units, at)
  }

  plane.outside_if_all_behind(area.outline, point_along(from, to, at), away)
}

proof fn stays_between(start: Int, end: Int, limit: Int, at: Fraction) {
  require whole_leg.has(at)
  claim if max(start, end) < limit {
    start * at.bottom + (end - start) * at.top < limit * at.bottom
  }

  claim if min(start, end) > limit {
    start * at.bottom + (end - start) * at.top > limit * at.bottom
  }
}

proof fn hover_stays_put(corners: [Position], place: Position, at: Fraction) {
  claim encloses(corners, point_along(place, place, at))
    == encloses(corners, point_on(place, Step { east: 1, north: 0 }, leg_start))

  plane.scale_makes_no_difference(
    corners,
    Point { lat: place.lat.units, lon: place.lon.units, scale: 1 },
    at.bottom,
  )
}
