// Where a route is inside a hazard's outline, heights and hours all at once.
part proofs/conflict

import ./notice { Band, Hazard }
import ./outline { Area, point_along }
import ./period { Instant, Period, half_micros, is_during }
import ./plane { encloses }
import ./route { Route, Waypoint }
import ./space { Position }
import ./span { Fraction, Span, at_most, covers, is_within, overlaps, span_within, whole_leg }

// Returns each period from entering the hazard's space to leaving it, in order. Whether there's a
// conflict is decided exactly. Only then are its times rounded, outward to whole microseconds.
pub fn periods_inside(waypoints: Route, hazard: Hazard) -> List<Period> {
  // No route or notice that was accepted makes a number overflow.
  claim never panics

  // No instant of conflict is left out.
  claim every i in 1..waypoints.size {
    every at: Fraction {
      leg = Leg { from: waypoints[i - 1], to: waypoints[i] }
      if leg.is_in_conflict(hazard.outline, hazard.heights, hazard.active, at) {
        is_during(result, leg.time(at))
      }
    }
  }

  // And all of each period is there because of such an instant, so none begins early, ends late or
  // bridges a gap, by any more than the rounding.
  claim every halves: Int {
    if is_during(result, half_micros(halves)) {
      any i in 1..waypoints.size {
        leg = Leg { from: waypoints[i - 1], to: waypoints[i] }
        leg.has_conflict_over(hazard.outline, hazard.heights, hazard.active, halves)
      }
    }
  }

  // So there's no period unless there is such an instant.
  claim if not result.is_empty() {
    any i in 1..waypoints.size {
      any at: Fraction {
        leg = Leg { from: waypoints[i - 1], to: waypoints[i] }
        leg.is_in_conflict(hazard.outline, hazard.heights, hazard.active, at)
      }
    }
  }

  claim every i in 1..result.size { result[i - 1].until < result[i].from }

  // Hours that overlap would otherwise give each passage many times over.
  hours = period.merged(hours_in_flight(waypoints, hazard))
  if hours.is_empty() { return [] }

  area = Area(hazard.outline)
  var periods = List<Period>()
  for i in 1..waypoints.size {
    leg = Leg { from: waypoints[i - 1], to: waypoints[i] }
    proof same_hours_same_conflicts(leg, hazard, hours)
    periods.extend(leg.periods_inside(area, hazard.heights, hours))
  }

  period.merged(periods)
}

fn hours_in_flight(waypoints: Route, hazard: Hazard) -> List<Period> {
  claim every i in 1..waypoints.size {
    every at: Fraction {
      time = Leg { from: waypoints[i - 1], to: waypoints[i] }.time(at)
      if whole_leg.has(at) { is_during(result, time) == is_during(hazard.active, time) }
    }
  }

  (departure, arrival) = (route.departure(waypoints), route.arrival(waypoints))
  hazard.active.filter(hours => hours.from <= arrival and departure <= hours.until)
}

data Leg { from: Waypoint, to: Waypoint } where from.at < to.at

// The spec's rule: position, height and time overlap at one instant, and boundaries are included.
spec fn Leg.is_in_conflict(
  self,
  corners: [Position],
  band: Band,
  hours: [Period],
  at: Fraction,
) -> Bool {
  whole_leg.has(at)
    and @is_over(corners, at)
    and is_within(
      @from.height_m.units, @to.height_m.units, band.floor_m.units, band.ceiling_m.units, at,
    )
    and is_during(hours, @time(at))
}

spec fn Leg.has_conflict_over(
  self,
  corners: [Position],
  band: Band,
  hours: [Period],
  halves: Int,
) -> Bool {
  opaque
  any at: Fraction {
    @is_in_conflict(corners, band, hours, at) and @time(at).rounds_over(halves)
  }
}

spec fn Leg.is_over(self, corners: [Position], at: Fraction) -> Bool {
  opaque
  encloses(corners, point_along(@from.position(), @to.position(), at))
}

spec fn Leg.time(self, at: Fraction) -> Instant {
  (start, end) = (@from.at.micros(), @to.at.micros())
  Instant { top: start * at.bottom + (end - start) * at.top, bottom: at.bottom }
}

fn Leg.spans_over(self, area: Area) -> List<Span> {
  claim every at: Fraction {
    covers(result, at) == (whole_leg.has(at) and @is_over(area.outline, at))
  }

  area.spans_inside(@from.position(), @to.position())
}

fn Leg.periods_inside(self, area: Area, band: Band, hours: [Period]) -> List<Period> {
  claim every at: Fraction {
    if @is_in_conflict(area.outline, band, hours, at) { is_during(result, @time(at)) }
  }

  claim every halves: Int {
    if is_during(result, half_micros(halves)) {
      @has_conflict_over(area.outline, band, hours, halves)
    }
  }

  claim if not result.is_empty() {
    any at: Fraction { @is_in_conflict(area.outline, band, hours, at) }
  }

  @spans_in_conflict(area, band, hours).map(span => @period_of(span))
}

fn Leg.spans_in_conflict(self, area: Area, band: Band, hours: [Period]) -> List<Span> {
  claim every at: Fraction {
    covers(result, at) == @is_in_conflict(area.outline, band, hours, at)
  }

  claim every span in result { span.has(span.from) and span.has(span.until) }

  over = @spans_over(area)
  if over.is_empty() { return [] }

  (floor, ceiling) = (band.floor_m.units, band.ceiling_m.units)
  in_band = span_within(@from.height_m.units, @to.height_m.units, floor, ceiling) else return []
  in_hours = hours.filter_map(period => {
    span_within(@from.at.micros(), @to.at.micros(), period.from.micros(), period.until.micros())
  })

  overlaps(overlaps([in_band], in_hours), over)
}

// Rounding outward never makes a conflict shorter.
fn Leg.period_of(self, span: Span) -> Period {
  proved require whole_leg.has(span.from) and whole_leg.has(span.until)
  proved require at_most(span.from, span.until)
  claim every at: Fraction {
    if span.has(at) { result.has(@time(at)) }
  }

  claim every halves: Int {
    if result.has(half_micros(halves)) {
      any at: Fraction { span.has(at) and @time(at).rounds_over(halves) }
    }
  }

  length = (@to.at - @from.at).micros()
  (first, last) = (span.from.of_rounded_down(length), span.until.of_rounded_up(length))
  prove every at: Fraction {
    if span.has(at) { first * at.bottom <= length * at.top <= last * at.bottom }
  }

  prove 0 <= first <= last <= length
  prove every halves: Int {
    if 2 * first <= halves - 2 * @from.at.micros() <= 2 * last {
      any at: Fraction { span.has(at) and @time(at).rounds_over(halves) }
    }
  } by {
    rounding_adds_no_more(self, span, first, last, halves)
  }

  Period { from: @from.at + first * 1us, until: @from.at + last * 1us }
}
