import ./samples { point }

fn corners(points: [(Int, Int)]) -> List<Position> { points.map(((x, y)) => point(x, y)) }

test "an outline may be concave, go either way round, and repeat a corner in a row" {
  expect is_simple(corners([(0, 0), (4, 0), (0, 4)]))
  expect is_simple(corners([(0, 0), (0, 4), (4, 0)]))
  expect is_simple(corners([(0, 0), (4, 0), (4, 4), (2, 1), (0, 4)]))
  expect is_simple(corners([(0, 0), (2, 0), (4, 0), (4, 0), (0, 4), (0, 0)]))
}

test "an outline has to enclose an area" {
  expect not is_simple([])
  expect not is_simple(corners([(1, 1), (1, 1), (1, 1)]))
  expect not is_simple(corners([(0, 0), (4, 0), (0, 0)]))
  expect not is_simple(corners([(0, 0), (2, 2), (4, 4)]))
}

test "an outline can't cross itself, touch itself or have a spike" {
  expect not is_simple(corners([(0, 0), (4, 4), (4, 0), (0, 4)]))
  expect not is_simple(corners([(0, 0), (4, 0), (4, 4), (2, 0), (0, 4)]))
  expect not is_simple(corners([(0, 0), (4, 0), (6, 0), (4, 0), (0, 4)]))
}

test "an outline can't cross the 180th meridian" {
  expect not is_simple(corners([(17_999, 0), (-17_999, 0), (17_999, 1)]))
}
