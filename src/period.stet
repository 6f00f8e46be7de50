// Stretches of time.
import json { Json }

// Both ends are included.
pub data Period is Json { from: Moment, until: Moment }
  where from <= until, "can't end before it begins"

// An exact time, `top / bottom` microseconds after the epoch. It may fall between two Moments.
pub spec data Instant { top: Int, bottom: Int }

pub spec fn Period.has(self, at: Instant) -> Bool {
  at.bottom > 0 and @from.micros() * at.bottom <= at.top <= @until.micros() * at.bottom
}

// The time `halves` half microseconds after the epoch. These are each Moment and each gap between
// two, so the ones that some Periods have say exactly what time those cover.
pub spec fn half_micros(halves: Int) -> Instant { Instant { top: halves, bottom: 2 } }

// Whether this instant, once it's rounded outward to whole microseconds, has that time.
pub spec fn Instant.rounds_over(self, halves: Int) -> Bool {
  (halves - 1).floor_div(2) * @bottom < @top < (halves.floor_div(2) + 1) * @bottom
}

pub spec fn is_during(periods: [Period], at: Instant) -> Bool {
  any period in periods { period.has(at) }
}

// Returns the same time as periods that are in order and don't touch.
pub fn merged(periods: [Period]) -> List<Period> {
  claim every i in 1..result.size { result[i - 1].until < result[i].from }
  claim every at: Instant { is_during(result, at) == is_during(periods, at) }
  claim result.is_empty() == periods.is_empty()

  in_order = periods.sorted_by(period => period.from)
  var joined = List<Period>()
  for done, period in in_order {
    invariant every at: Instant { is_during(joined, at) == is_during(in_order[..done], at) }

    if joined.last() is some(last) and period.from <= last.until {
      joined[joined.size - 1] = last.joined_with(period)
    } else {
      joined.push(period)
    }
  }

  joined
}

fn Period.joined_with(self, later: Period) -> Period {
  require @from <= later.from <= @until
  claim every at: Instant { result.has(at) == (@has(at) or later.has(at)) }

  Period { from: @from, until: max(@until, later.until) }
}
