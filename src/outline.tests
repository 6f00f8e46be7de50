import random
import ./models
import ./samples { point }
import ./space { Degrees }

fn corners(points: [(Int, Int)]) -> List<Position> { points.map(((x, y)) => point(x, y)) }

test "an outline may be concave, go either way round, and repeat a corner in a row" {
  expect is_simple(corners([(0, 0), (4, 0), (0, 4)]))
  expect is_simple(corners([(0, 0), (0, 4), (4, 0)]))
  expect is_simple(corners([(0, 0), (4, 0), (4, 4), (2, 1), (0, 4)]))
  expect is_simple(corners([(0, 0), (2, 0), (4, 0), (4, 0), (0, 4), (0, 0)]))
}

test "an outline has to enclose an area" {
  expect not is_simple([])
  expect not is_simple(corners([(1, 1), (1, 1), (1, 1)]))
  expect not is_simple(corners([(0, 0), (4, 0), (0, 0)]))
  expect not is_simple(corners([(0, 0), (2, 2), (4, 4)]))
}

test "an outline can't cross itself, touch itself or have a spike" {
  expect not is_simple(corners([(0, 0), (4, 4), (4, 0), (0, 4)]))
  expect not is_simple(corners([(0, 0), (4, 0), (4, 4), (2, 0), (0, 4)]))
  expect not is_simple(corners([(0, 0), (4, 0), (6, 0), (4, 0), (0, 4)]))
}

test "an outline can't cross the 180th meridian" {
  expect not is_simple(corners([(17_999, 0), (-17_999, 0), (17_999, 1)]))
}

test "an outline has at most 100 corners" {
  size = each(100, 101)
  expect (Outline.of(List.filled_by(size, i => point(i * i, i))) is not none) == (size == 100)
}

test "an outline of 100 corners may end by repeating the first" {
  open = List.filled_by(100, i => point(i * i, i))
  expect Outline.of(open + [open[0]]) is not none
}

// A U, whose notch is from x = 4 to 6 and comes down to y = 2.
const u_shape: Outline = corners([(2, 0), (8, 0), (8, 4), (6, 4), (6, 2), (4, 2), (4, 4), (2, 4)])

// Draws a leg at each tenth of its length, with # where it's inside the U.
fn drawn(from: (Int, Int), to: (Int, Int)) -> Text {
  spans = Area(u_shape).spans_inside(point(from.0, from.1), point(to.0, to.1))
  var drawing = ""
  for tenth in 0..=10 {
    here = Span { from: ratio(tenth, 10), until: ratio(tenth, 10) }
    drawing.push(if spans.any(span => span.overlap(here) is not none) { '#' } else { '.' })
  }

  drawing
}

test "a leg goes in and out of a concave outline" {
  expect drawn((0, 1), (10, 1)) == "..#######.."
  expect drawn((0, 3), (10, 3)) == "..###.###.."
  expect drawn((0, 5), (10, 5)) == "..........."
  expect drawn((3, 1), (7, 1)) == "###########"
  expect drawn((5, 1), (5, 11)) == "##........."
}

test "running along an edge counts, whichever side the inside is on" {
  expect drawn((0, 0), (10, 0)) == "..#######.."
  expect drawn((10, 0), (0, 0)) == "..#######.."
  expect drawn((0, 4), (10, 4)) == "..###.###.."
  expect drawn((0, 2), (10, 2)) == "..#######.."
}

test "touching a corner counts, and so does ending on an edge" {
  expect drawn((0, 2), (4, -2)) == ".....#....."
  expect drawn((4, -2), (0, 2)) == ".....#....."
  expect drawn((0, 1), (2, 1)) == "..........#"
}

test "a hover is inside throughout or not at all" {
  for inside in [(3, 1), (2, 4), (5, 2), (8, 3)] { expect drawn(inside, inside) == "###########" }
  for outside in [(5, 3), (5, 4), (1, 0)] { expect drawn(outside, outside) == "..........." }
}

// Plain models

test "every list of up to five corners on a grid of nine is judged as a plain model does" {
  for size in 0..=5 {
    for code in 0..9.pow(size) {
      tried = List.filled_by(size, i => point(code / 9.pow(i) % 3 - 1, code / 9.pow(i) / 3 % 3 - 1))
      expect is_simple(tried) == models.is_simple(tried)
    }
  }
}

// A square grid somewhere on the globe. Its points often line up, and some are then moved by the
// smallest unit, so that a touch becomes a near miss.
data Grid { south: Int, west: Int, spacing: Int, lines: Int }

// It's anything from a few centimetres to nearly 180 degrees across.
fn random_grid(edit rng: random.Rng) -> Grid {
  lines = [4, 9, 40][rng.below(3)]
  spacing = [1, 3, 100_003, 1_799_999_990 / lines][rng.below(4)]
  Grid {
    south: grid_start(edit rng, 899_999_998, lines * spacing),
    west: grid_start(edit rng, 1_799_999_998, lines * spacing),
    spacing,
    lines,
  }
}

// At either end of the range, across zero, or anywhere.
fn grid_start(edit rng: random.Rng, limit: Int, width: Int) -> Int {
  [-limit, limit - width, -width / 2, rng.below(2 * limit - width) - limit][rng.below(4)]
}

fn Grid.random_point(self, edit rng: random.Rng) -> Position {
  Position {
    lat: Degrees.units(@south + @random_distance(edit rng)),
    lon: Degrees.units(@west + @random_distance(edit rng)),
  }
}

fn Grid.random_distance(self, edit rng: random.Rng) -> Int {
  @spacing * rng.below(@lines + 1) + [-1, 0, 0, 0, 0, 0, 0, 1][rng.below(8)]
}

// Tries to put each new corner next to the nearest one, where it's likeliest to fit.
fn Grid.random_outline(self, edit rng: random.Rng, size: Int) -> Outline {
  var grown = List<Position>()
  while not is_simple(grown) { grown = List.filled_by(3, _ => @random_point(edit rng)) }
  for _ in 0..4 * size {
    if grown.size == size { break }
    corner = @random_point(edit rng)
    nearest = grown.find_min_by(other => blocks_apart(corner, other)) else panic("it has corners")
    place = nearest + rng.below(2)
    grown.insert(place, corner)
    if not is_simple(grown) { _ = grown.remove(place) }
  }

  grown
}

fn blocks_apart(a: Position, b: Position) -> Int {
  (a.lat.units - b.lat.units).abs() + (a.lon.units - b.lon.units).abs()
}

test "moving a corner of an outline of any size is judged as a plain model does" (seed: u64) {
  var rng = random.new(seed)
  grid = random_grid(edit rng)
  simple = grid.random_outline(edit rng, [4, 12, 100][rng.below(3)])
  expect models.is_simple(simple)
  for _ in 0..5 {
    var moved: List<Position> = copy simple
    moved[rng.below(moved.size)] = grid.random_point(edit rng)
    expect is_simple(moved) == models.is_simple(moved)
  }
}

// The leg's ends, each place where it meets an edge's line, and a place between each two of those.
// It can't go in or out anywhere else.
fn places_to_try(outline: Outline, from: Position, to: Position) -> List<Fraction> {
  var places: List<Fraction> = [whole_leg.from, whole_leg.until]
  for i, a in outline {
    b = outline[(i + 1) % outline.size]
    (start, end) = (models.twice_area(a, b, from), models.twice_area(a, b, to))
    if start.sign() * end.sign() < 0 { places.push(ratio(start, start - end)) }
  }

  places.sort_with((a, b) => not b.is_at_most(a))
  for i in 1..places.size {
    (a, b) = (places[i - 1], places[i])
    places.push(Fraction { top: a.top + b.top, bottom: a.bottom + b.bottom })
  }

  places
}

test "a leg is inside an outline of any size, anywhere, just where a plain model says" (seed: u64) {
  var rng = random.new(seed)
  grid = random_grid(edit rng)
  outline = grid.random_outline(edit rng, [3, 12, 100][rng.below(3)])
  for _ in 0..10 {
    ends = List.filled_by(2, _ => {
      if rng.below(3) == 0 { outline[rng.below(outline.size)] } else { grid.random_point(edit rng) }
    })

    (from, to) = (ends[0], if rng.below(5) == 0 { ends[0] } else { ends[1] })
    spans = Area(outline).spans_inside(from, to)
    for at in places_to_try(outline, from, to) {
      x = at.bottom * from.lon.units + at.top * (to.lon.units - from.lon.units)
      y = at.bottom * from.lat.units + at.top * (to.lat.units - from.lat.units)
      expect spans.any(span => span.from.is_at_most(at) and at.is_at_most(span.until))
        == models.encloses(outline, x, y, at.bottom)
    }
  }
}

test "the drawn outlines do reach 100 corners" {
  var rng = random.new(1)
  grid = Grid { south: -20, west: -20, spacing: 1_000, lines: 40 }
  expect grid.random_outline(edit rng, 100).size == 100
}

test "repeating the first corner at the end never changes whether an outline is taken" (seed: u64) {
  var rng = random.new(seed)
  for size in 1..=103 {
    var open = List.filled_by(size, i => point(i * i, i))

    // It may now cross itself.
    if rng.below(2) == 0 { open.swap(rng.below(size), rng.below(size)) }
    is_taken = Outline.of(open) is not none
    expect (Outline.of(open + [open[0]]) is not none) == is_taken
  }
}
