import ./samples { point }

fn corners(points: [(Int, Int)]) -> List<Position> { points.map(((x, y)) => point(x, y)) }

test "an outline may be concave, go either way round, and repeat a corner in a row" {
  expect is_simple(corners([(0, 0), (4, 0), (0, 4)]))
  expect is_simple(corners([(0, 0), (0, 4), (4, 0)]))
  expect is_simple(corners([(0, 0), (4, 0), (4, 4), (2, 1), (0, 4)]))
  expect is_simple(corners([(0, 0), (2, 0), (4, 0), (4, 0), (0, 4), (0, 0)]))
}

test "an outline has to enclose an area" {
  expect not is_simple([])
  expect not is_simple(corners([(1, 1), (1, 1), (1, 1)]))
  expect not is_simple(corners([(0, 0), (4, 0), (0, 0)]))
  expect not is_simple(corners([(0, 0), (2, 2), (4, 4)]))
}

test "an outline can't cross itself, touch itself or have a spike" {
  expect not is_simple(corners([(0, 0), (4, 4), (4, 0), (0, 4)]))
  expect not is_simple(corners([(0, 0), (4, 0), (4, 4), (2, 0), (0, 4)]))
  expect not is_simple(corners([(0, 0), (4, 0), (6, 0), (4, 0), (0, 4)]))
}

test "an outline can't cross the 180th meridian" {
  expect not is_simple(corners([(17_999, 0), (-17_999, 0), (17_999, 1)]))
}

// A U, whose notch is from x = 4 to 6 and comes down to y = 2.
const u_shape: Outline = corners([(2, 0), (8, 0), (8, 4), (6, 4), (6, 2), (4, 2), (4, 4), (2, 4)])

// Draws a leg at each tenth of its length, with # where it's inside the U.
fn drawn(from: (Int, Int), to: (Int, Int)) -> Text {
  spans = Area(u_shape).spans_inside(point(from.0, from.1), point(to.0, to.1))
  var drawing = ""
  for tenth in 0..=10 {
    here = Span { from: ratio(tenth, 10), until: ratio(tenth, 10) }
    drawing.push(if spans.any(span => span.overlap(here) is not none) { '#' } else { '.' })
  }

  drawing
}

test "a leg goes in and out of a concave outline" {
  expect drawn((0, 1), (10, 1)) == "..#######.."
  expect drawn((0, 3), (10, 3)) == "..###.###.."
  expect drawn((0, 5), (10, 5)) == "..........."
  expect drawn((3, 1), (7, 1)) == "###########"
  expect drawn((5, 1), (5, 11)) == "##........."
}

test "running along an edge counts, whichever side the inside is on" {
  expect drawn((0, 0), (10, 0)) == "..#######.."
  expect drawn((10, 0), (0, 0)) == "..#######.."
  expect drawn((0, 4), (10, 4)) == "..###.###.."
  expect drawn((0, 2), (10, 2)) == "..#######.."
}

test "touching a corner counts, and so does ending on an edge" {
  expect drawn((0, 2), (4, -2)) == ".....#....."
  expect drawn((4, -2), (0, 2)) == ".....#....."
  expect drawn((0, 1), (2, 1)) == "..........#"
}

test "a hover is inside throughout or not at all" {
  for inside in [(3, 1), (2, 4), (5, 2), (8, 3)] { expect drawn(inside, inside) == "###########" }
  for outside in [(5, 3), (5, 4), (1, 0)] { expect drawn(outside, outside) == "..........." }
}
