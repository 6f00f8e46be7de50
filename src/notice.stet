// A notice: a hazard, and the space and time that it takes up.
import json { Json }
import ./outline { Outline }
import ./period { Period }
import ./space { Height }

pub type Title = Text where not it.is_blank() and it.size <= 200, "must have 1 to 200 bytes"
pub type Details = Text where it.size <= 4_000

// Both ends are included.
pub data Band is Json { floor_m: Height, ceiling_m: Height }
  where floor_m <= ceiling_m, "can't have its ceiling below its floor"

// There's room for a year of daily hours. They may overlap, and come in any order.
pub type ActiveHours = List<Period> where 1 <= it.size <= 400

// What an officer writes.
pub data Hazard is Json {
  title: Title,
  details: Details = "",
  outline: Outline,
  heights: Band,
  active: ActiveHours,
}

// Every briefing reads every notice, so copies of one share its hazard.
pub data Notice { hazard: Frozen<Hazard>, revision: Int, revised_at: Moment }

// Sending the same hazard again makes no new revision, so it reopens nobody's briefing.
pub fn Notice.amended(self, hazard: Hazard, now: Moment) -> Notice {
  claim result.hazard.value == hazard
  claim result.revision == if hazard == @hazard.value { @revision } else { @revision + 1 }
  claim result.revised_at == if hazard == @hazard.value { @revised_at } else { now }

  if hazard == @hazard.value { return self }
  Notice { hazard: Frozen.of(hazard), revision: @revision + 1, revised_at: now }
}
