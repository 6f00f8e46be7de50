// Exact parts of a leg, which is the flight from one waypoint to the next. Nothing is rounded here,
// so a part that's a single instant, where a flight just touches a boundary, is never lost.
part proofs/span

// This has room for the cross product of any two steps, and the product of two of these fits in an
// i128.
pub type Term = i128 where -13_000_000_000_000_000_000 <= it <= 13_000_000_000_000_000_000

// How far along a leg: 0 at its start and 1 at its end. It isn't reduced, so compare two with
// `is_at_most` and not with `==`.
pub data Fraction { top: Term, bottom: Term } where bottom > 0

pub fn ratio(top: Term, bottom: Term) -> Fraction {
  require bottom != 0

  if bottom > 0 { Fraction { top, bottom } } else { Fraction { top: -top, bottom: -bottom } }
}

pub fn Fraction.is_at_most(self, other: Fraction) -> Bool {
  claim result == at_most(self, other)

  @top * other.bottom <= other.top * @bottom
}

pub spec fn at_most(a: Fraction, b: Fraction) -> Bool { a.top * b.bottom <= b.top * a.bottom }

// This fraction of `whole`.
pub fn Fraction.of_rounded_down(self, whole: Int) -> Int {
  require 0 <= @top <= @bottom
  claim result * @bottom <= whole * @top < (result + 1) * @bottom

  Int((@top * whole).floor_div(@bottom))
}

pub fn Fraction.of_rounded_up(self, whole: Int) -> Int {
  require 0 <= @top <= @bottom
  claim (result - 1) * @bottom < whole * @top <= result * @bottom

  -@of_rounded_down(-whole)
}

// Both ends are included.
pub data Span { from: Fraction, until: Fraction }

pub spec fn Span.has(self, at: Fraction) -> Bool { at_most(@from, at) and at_most(at, @until) }

pub const leg_start = Fraction { top: 0, bottom: 1 }
pub const whole_leg = Span { from: leg_start, until: Fraction { top: 1, bottom: 1 } }

// The code and its claims both use `whole_leg`, so only this would notice a mistake in it.
pub proof fn whole_leg_has_both_ends(at: Fraction) {
  claim whole_leg.has(at) == (0 <= at.top <= at.bottom)
}

// Returns none if they have no instant in common.
pub fn Span.overlap(self, other: Span) -> Span? {
  claim every at: Fraction {
    (result is some(both) and both.has(at)) == (@has(at) and other.has(at))
  }

  claim if result is some(both) { at_most(both.from, both.until) }

  from = if @from.is_at_most(other.from) { other.from } else { @from }
  until = if @until.is_at_most(other.until) { @until } else { other.until }
  if from.is_at_most(until) { Span { from, until } } else { none }
}

pub spec fn covers(spans: [Span], at: Fraction) -> Bool {
  any span in spans { span.has(at) }
}

// Returns the parts that are in both lists.
pub fn overlaps(these: [Span], those: [Span]) -> List<Span> {
  claim every at: Fraction {
    covers(result, at) == (covers(these, at) and covers(those, at))
  }

  claim every span in result { at_most(span.from, span.until) }

  these.flat_map(one => those.filter_map(other => one.overlap(other)))
}

// Returns the spans from the first of these to the second, from the third to the fourth, and so on,
// once they're in order.
pub fn between_pairs(take ends: List<Fraction>) -> List<Span> {
  proved require ends.size % 2 == 0
  claim every at: Fraction {
    covers(result, at) == (is_among(old ends, at) or count_beyond(old ends, at) % 2 == 1)
  }

  ends.sort_with((a, b) => not b.is_at_most(a))
  spans = List.filled_by(ends.size / 2, i => Span { from: ends[2 * i], until: ends[2 * i + 1] })
  prove every at: Fraction {
    covers(spans, at) == (is_among(ends, at) or count_beyond(ends, at) % 2 == 1)
  } by {
    pairs_cover(ends, spans, at)
  }

  spans
}

pub spec fn is_among(places: [Fraction], at: Fraction) -> Bool {
  any place in places { at_most(place, at) and at_most(at, place) }
}

pub spec fn count_beyond(places: [Fraction], at: Fraction) -> Int {
  places.count(place => not at_most(place, at))
}

// A height or a time, in its smallest unit.
pub type Level = Int where -(1 << 59) <= it <= 1 << 59

// Whether something that goes steadily from `start` to `end` is from `low` to `high` at this point.
pub spec fn is_within(start: Int, end: Int, low: Int, high: Int, at: Fraction) -> Bool {
  low * at.bottom <= start * at.bottom + (end - start) * at.top <= high * at.bottom
}

// Returns the part of a leg on which something that goes steadily from `start` to `end` is from
// `low` to `high`.
pub fn span_within(start: Level, end: Level, low: Level, high: Level) -> Span? {
  claim every at: Fraction {
    (result is some(span) and span.has(at))
      == (whole_leg.has(at) and is_within(start, end, low, high, at))
  }

  if max(start, end) < low or high < min(start, end) { return none }
  if start == end { return whole_leg }

  at_low = ratio(low - start, end - start)
  at_high = ratio(high - start, end - start)
  whole_leg.overlap(
    if start < end {
      Span { from: at_low, until: at_high }
    } else {
      Span { from: at_high, until: at_low }
    }
  )
}
