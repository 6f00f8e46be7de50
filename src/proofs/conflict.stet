part of conflict

// The instant that accounts for a time is the span's nearest one to it.
proof fn rounding_adds_no_more(leg: Leg, span: Span, first: Int, last: Int, halves: Int) {
  require whole_leg.has(span.from), whole_leg.has(span.until), at_most(span.from, span.until)
  require leg.length() * span.from.top < (first + 1) * span.from.bottom
  require (last - 1) * span.until.bottom < leg.length() * span.until.top
  require 0 <= first, last <= leg.length()
  claim if 2 * first <= halves - 2 * leg.from.at.micros() <= 2 * last {
    any at: Fraction { span.has(at) and leg.time(at).rounds_over(halves) }
  }

  elapsed = halves - 2 * leg.from.at.micros()
  if 2 * first <= elapsed <= 2 * last {
    exact = Fraction { top: elapsed, bottom: 2 * leg.length() }
    if not at_most(span.from, exact) {
      prove elapsed < 2 * first + 2
      prove span.has(span.from) and leg.time(span.from).rounds_over(halves)
    } else if not at_most(exact, span.until) {
      prove elapsed > 2 * last - 2
      prove span.has(span.until) and leg.time(span.until).rounds_over(halves)
    } else {
      prove span.has(exact) and leg.time(exact).rounds_over(halves)
    }
  }
}

spec fn Leg.length(self) -> Int { @to.at.micros() - @from.at.micros() }

// Only the hours during a leg make a difference to it.
proof fn same_hours_same_conflicts(leg: Leg, hazard: Hazard, hours: [Period]) {
  require every at: Fraction {
    if whole_leg.has(at) {
      is_during(hours, leg.time(at)) == is_during(hazard.active, leg.time(at))
    }
  }

  claim every halves: Int {
    if leg.has_conflict_over(hazard.outline, hazard.heights, hours, halves) {
      leg.has_conflict_over(hazard.outline, hazard.heights, hazard.active, halves)
    }
  }
}
