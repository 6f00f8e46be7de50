// Stretches of time.
import json { Json }

// Both ends are included.
pub data Period is Json { from: Moment, until: Moment }
  where from <= until, "can't end before it begins"

// An exact time, `top / bottom` microseconds after the epoch. It may fall between two Moments.
pub spec data Instant { top: Int, bottom: Int }

pub spec fn Period.has(self, at: Instant) -> Bool {
  at.bottom > 0 and @from.micros() * at.bottom <= at.top <= @until.micros() * at.bottom
}

pub spec fn is_during(periods: [Period], at: Instant) -> Bool {
  any period in periods { period.has(at) }
}

// Returns the same time as periods that are in order and don't touch.
pub fn merged(periods: [Period]) -> List<Period> {
  claim every i in 1..result.size { result[i - 1].until < result[i].from }
  claim every at: Instant { is_during(result, at) == is_during(periods, at) }
  claim result.is_empty() == periods.is_empty()

  in_order = periods.sorted_by(period => period.from)
  var joined = List<Period>()
  for done, period in in_order {
    invariant every at: Instant { is_during(joined, at) == is_during(in_order[..done], at) }

    if joined.last() is some(last) and period.from <= last.until {
      joined[joined.size - 1] = last.joined_with(period)
    } else {
      joined.push(period)
    }
  }

  joined
}

fn Period.joined_with(self, later: Period) -> Period {
  require @from <= later.from <= @until
  claim every at: Instant { result.has(at) == (@has(at) or later.has(at)) }

  Period { from: @from, until: max(@until, later.until) }
}
