// The span's ends in percent of the leg, which have to be whole numbers.
fn percent(found: Span?) -> (Int, Int)? {
  span = try found
  (in_percent(span.from), in_percent(span.until))
}

fn in_percent(at: Fraction) -> Int {
  expect at.top * 100 % at.bottom == 0
  Int(at.top * 100 / at.bottom)
}

test "a climb, a descent and level flight are each within a band for the right part of the leg" {
  expect percent(span_within(0, 200, 50, 120)) == (25, 60)
  expect percent(span_within(200, 0, 50, 120)) == (40, 75)
  expect percent(span_within(100, 200, 50, 120)) == (0, 20)
  expect percent(span_within(100, 100, 50, 120)) == (0, 100)
  expect span_within(121, 200, 50, 120) is none
}

test "touching a limit counts" {
  expect percent(span_within(120, 200, 50, 120)) == (0, 0)
  expect percent(span_within(0, 50, 50, 120)) == (100, 100)
  expect percent(span_within(120, 120, 50, 120)) == (0, 100)
}

test "spans that share only an end overlap there" {
  middle = Span { from: ratio(1, 4), until: ratio(1, 2) }
  expect percent(middle.overlap(Span { from: ratio(-3, -6), until: ratio(2, 1) })) == (50, 50)
  expect middle.overlap(Span { from: ratio(51, 100), until: ratio(2, 1) }) is none
}
