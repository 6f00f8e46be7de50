// The ground that a notice covers, as a polygon. It may be concave.
part proofs/outline

import ./plane { Arrow, Point, after, crosses, crossing_count, encloses, is_on_edge, is_on_outline }
import ./space { Position, Step, is_short_way }
import ./span {
  Fraction, Span, at_most, count_beyond, covers, is_among, leg_start, ratio, whole_leg,
}

// The corners in order, either way round. The last is joined to the first, and may repeat it.
pub type Outline = List<Position>
  where (it.size <= 100 or (it.size == 101 and it[100] == it[0])) and is_simple(it),
    "must have 3 to 100 corners, enclose an area, and not touch itself or cross the 180th meridian"

// An outline with the box around it, which rules out most legs at little cost.
pub type Area { pub readonly outline: Outline, south: Int, north: Int, west: Int, east: Int }
  claim every corner in @outline {
    @south <= corner.lat.units <= @north and @west <= corner.lon.units <= @east
  }

pub fn Area.new(outline: Outline) -> Area {
  claim result.outline == outline

  var south = Int.max_value(), north = Int.min_value()
  var west = Int.max_value(), east = Int.min_value()
  for corner in outline {
    (south, north) = (min(south, corner.lat.units), max(north, corner.lat.units))
    (west, east) = (min(west, corner.lon.units), max(east, corner.lon.units))
  }

  Area { outline, south, north, west, east }
}

// The point that's this far along the straight line from one position to another.
pub spec fn point_along(from: Position, to: Position, at: Fraction) -> Point {
  Point {
    lat: from.lat.units * at.bottom + (to.lat.units - from.lat.units) * at.top,
    lon: from.lon.units * at.bottom + (to.lon.units - from.lon.units) * at.top,
    scale: at.bottom,
  }
}

// Returns the parts of the leg from `from` to `to` that are inside the outline or on it. They come
// in no order, and may overlap.
pub fn Area.spans_inside(self, from: Position, to: Position) -> List<Span> {
  claim every at: Fraction {
    covers(result, at) == (whole_leg.has(at) and encloses(@outline, point_along(from, to, at)))
  }

  is_near = ranges_meet(@south, @north, from.lat.units, to.lat.units)
    and ranges_meet(@west, @east, from.lon.units, to.lon.units)
  if not is_near {
    prove every at: Fraction {
      if whole_leg.has(at) { not encloses(@outline, point_along(from, to, at)) }
    } by {
      outside_the_box(self, from, to, at)
    }

    return []
  }

  if from != to {
    return spans_of_line(@outline, from, from.step_to(to))
      .filter_map(span => span.overlap(whole_leg))
  }

  // A hover is inside throughout or not at all, and any line through it tells which.
  here = Span { from: leg_start, until: leg_start }
  spans = spans_of_line(@outline, from, Step { east: 1, north: 0 })
  prove every at: Fraction {
    encloses(@outline, point_along(from, to, at))
      == encloses(@outline, point_on(from, Step { east: 1, north: 0 }, leg_start))
  } by {
    hover_stays_put(@outline, from, at)
  }

  prove covers(spans, leg_start) == spans.any(span => span.overlap(here) is not none)
  if spans.any(span => span.overlap(here) is not none) { [whole_leg] } else { [] }
}

// Returns the parts of an endless line that are inside the outline or on it, in `step`s from
// `origin`.
//
// A line goes in and out at every other edge that it crosses, but that's unclear where it runs
// through a corner or along an edge. So this counts the crossings of a line a hair to its left, and
// then adds each corner and edge that's on the line itself.
fn spans_of_line(outline: Outline, origin: Position, step: Step) -> List<Span> {
  proved require step.east != 0 or step.north != 0
  claim every at: Fraction {
    covers(result, at) == encloses(outline, point_on(origin, step, at))
  }

  var crossings = List<Fraction>(), touches = List<Span>()
  for i in 0..outline.size {
    invariant crossings.size <= i and has_changed_sides(outline, i, origin, step, crossings.size)
    invariant has_found_edges(outline, i, origin, step, crossings, touches)
    invariant has_counted_crossings(outline, i, origin, step, crossings)

    edge = edge_at(outline, i)
    if edge.crossing(origin, step) is some(crossing) { crossings.push(crossing) }
    if edge.touch(origin, step) is some(touch) { touches.push(touch) }
  }

  prove every at: Fraction {
    encloses(outline, point_on(origin, step, at))
      == (is_among(crossings, at) or covers(touches, at) or count_beyond(crossings, at) % 2 == 1)
  } by {
    plane.any_ray_will_do(outline, point_on(origin, step, at), ray_of(step))
  }

  span.between_pairs(crossings) + touches
}

data Edge { from: Position, to: Position }

fn edge_at(corners: [Position], i: Int) -> Edge {
  require 0 <= i < corners.size
  claim result.from == corners[i] and result.to == corners[after(i, corners.size)]

  Edge { from: corners[i], to: corners[if i + 1 < corners.size { i + 1 } else { 0 }] }
}

// Where the edge meets the line, if just one of its ends is to the line's left.
fn Edge.crossing(self, origin: Position, step: Step) -> Fraction? {
  claim (result is not none) == (is_left(origin, step, @from) != is_left(origin, step, @to))
  claim every at: Fraction {
    (result is some(place) and at_most(place, at) and at_most(at, place))
      == (result is not none and is_on_edge(@from, @to, point_on(origin, step, at)))
  } by {
    if result is some(place) { crossing_is_exact(self, origin, step, place, at) }
  }

  claim every at: Fraction {
    is_on_edge(@from, @to, point_on(origin, step, at))
      or crosses(@from, @to, point_on(origin, step, at), ray_of(step))
        == (result is some(place) and not at_most(place, at))
  }

  (from, to) = (origin.step_to(@from), origin.step_to(@to))
  if (step.cross(from) > 0) == (step.cross(to) > 0) { return none }
  along = @from.step_to(@to)
  ratio(from.cross(along), step.cross(along))
}

// The part of the line that the edge runs along, or else the end of the edge that's on the line.
fn Edge.touch(self, origin: Position, step: Step) -> Span? {
  proved require step.east != 0 or step.north != 0
  claim every at: Fraction {
    if result is some(part) and part.has(at) { is_on_edge(@from, @to, point_on(origin, step, at)) }
  }

  claim every at: Fraction {
    if is_on_edge(@from, @to, point_on(origin, step, at)) {
      is_left(origin, step, @from) != is_left(origin, step, @to)
        or (result is some(part) and part.has(at))
    }
  }

  (start, finish) = (steps_to(origin, step, @from), steps_to(origin, step, @to))
  proof ends_on_line(self, origin, step, start, finish)
  match (start, finish) {
    (some(from), some(to)) => if from.is_at_most(to) {
      Span { from, until: to }
    } else {
      Span { from: to, until: from }
    }
    (some(end), none) | (none, some(end)) => Span { from: end, until: end }
    (none, none) => none
  }
}

// Returns none if the corner isn't on the line.
fn steps_to(origin: Position, step: Step, corner: Position) -> Fraction? {
  proved require step.east != 0 or step.north != 0
  claim is_placed(origin, step, corner, result)

  offset = origin.step_to(corner)
  if step.cross(offset) != 0 { return none }
  if step.east != 0 { ratio(offset.east, step.east) } else { ratio(offset.north, step.north) }
}

// Leaves out the empty edge between a corner and its repeat.
fn edges_of(corners: [Position]) -> List<Edge> {
  var edges = List<Edge>()
  for i, from in corners {
    to = corners[(i + 1) % corners.size]
    if from != to { edges.push(Edge { from, to }) }
  }

  edges
}

// An outline that crosses itself or has a spike of no width is most likely a typing mistake, and
// has no clear inside.
fn is_simple(corners: [Position]) -> Bool {
  edges = edges_of(corners)
  if edges.size < 3 { return false }

  for i, edge in edges {
    next = edges[(i + 1) % edges.size]
    if not is_short_way(edge.from, edge.to) { return false }
    if edge.has(next.to) or next.has(edge.from) { return false }  // It doubles back.

    // Neighbours share a corner, and the first edge's neighbour is the last.
    for j in i + 2..if i == 0 { edges.size - 1 } else { edges.size } {
      if edge.meets(edges[j]) { return false }
    }
  }

  true
}

// 1 if the point is to the left of the edge's line, -1 to the right, and 0 on it.
fn Edge.side_of(self, point: Position) -> Int {
  Int(@from.step_to(@to).cross(@from.step_to(point)).sign())
}

fn Edge.has(self, point: Position) -> Bool { @meets(Edge { from: point, to: point }) }

fn Edge.meets(self, other: Edge) -> Bool {
  ranges_meet(@from.lat.units, @to.lat.units, other.from.lat.units, other.to.lat.units)
    and ranges_meet(@from.lon.units, @to.lon.units, other.from.lon.units, other.to.lon.units)
    and @side_of(other.from) * @side_of(other.to) <= 0
    and other.side_of(@from) * other.side_of(@to) <= 0
}

// Each range's ends may come in either order.
fn ranges_meet(a1: Int, a2: Int, b1: Int, b2: Int) -> Bool {
  min(a1, a2) <= max(b1, b2) and min(b1, b2) <= max(a1, a2)
}
