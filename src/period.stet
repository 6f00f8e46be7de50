// Stretches of time.
import json { Json }

// Both ends are included.
pub data Period is Json { from: Moment, until: Moment }
  where from <= until, "can't end before it begins"
