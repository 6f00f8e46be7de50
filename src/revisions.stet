// How an entry's revision is spelled. Acknowledgements are stored with it, so any other spelling
// would reopen every entry.
part proofs/revisions

import codec
import sha256
import ./flight { Course }
import ./period { Period }
import ./route { Route }

// A new route can meet a notice at the same times as before, but in other places. So the revision
// names the places too, unless the first route was in those same places at those times. That way an
// entry keeps its revision for as long as it stays as it was, and stored acknowledgements hold.
pub fn revision_on(
  course: Course,
  notice_id: Str,
  notice_revision: Int,
  passages: [Period],
) -> Text {
  spec times = stretches(passages, course.waypoints[0].at)
  claim result
    == signed_decimal(notice_revision)
      + "-"
      + fingerprint(
        description(notice_id, passages, course.waypoints[0].at)
          + addendum(changed_places(course, times))
      )

  departure = route.departure(course.waypoints)
  first =
    course.first_route else return revision_of(notice_id, notice_revision, passages, departure)
  here = places_on(course.waypoints, passages, departure)
  new_places = if here == places_on(first, passages, departure) { none } else { some(here) }
  revision_of(notice_id, notice_revision, passages, departure, new_places)
}

// Where this route would be as each passage begins and ends, if it left at `departure`.
fn places_on(waypoints: Route, passages: [Period], departure: Moment) -> List<Int> {
  claim result == places(waypoints, stretches(passages, departure))

  var found = List<Int>()
  for done, passage in passages {
    invariant found == places(waypoints, stretches(passages[..done], departure))

    found.extend(route.coordinates_after(waypoints, passage.from - departure))
    found.extend(route.coordinates_after(waypoints, passage.until - departure))
  }

  found
}

// Names what the operator is told: which revision of which notice, and which stretches of the
// route. Those are measured from the departure, so a delay that only moves the clock keeps the
// name.
fn revision_of(
  notice_id: Str,
  notice_revision: Int,
  passages: [Period],
  departure: Moment,
  new_places: List<Int>? = none,
) -> Text {
  claim result
    == signed_decimal(notice_revision)
      + "-"
      + fingerprint(description(notice_id, passages, departure) + addendum(new_places))

  var described: Text = notice_id
  for done, passage in passages {
    invariant described == description(notice_id, passages[..done], departure)

    described.add(" {(passage.from - departure).micros()} {(passage.until - departure).micros()}")
  }

  if new_places is some(numbers) {
    described.add(";")
    for done, number in numbers {
      invariant described
        == description(notice_id, passages, departure) + [';'] + spaced(numbers[..done])

      described.add(" {number}")
    }
  }

  "{notice_revision}-{codec.hex(sha256.sha256(described)[..16])}"
}

// The id, and then each number of the stretches after a space.
spec fn description(notice_id: Str, passages: [Period], departure: Moment) -> [u8] {
  notice_id.bytes + spaced(stretches(passages, departure))
}

spec fn addendum(new_places: [Int]?) -> [u8] {
  numbers = new_places else return []
  [';'] + spaced(numbers)
}

spec fn spaced(numbers: [Int]) -> [u8] { numbers.flat_map(n => [' '] + signed_decimal(n)) }

// How long after the departure each passage begins and ends.
spec fn stretches(passages: [Period], departure: Moment) -> [Int] {
  passages.flat_map(passage => [
    passage.from.micros() - departure.micros(),
    passage.until.micros() - departure.micros(),
  ])
}

spec fn fingerprint(text: [u8]) -> [u8] { codec.hex_of(sha256.sha256_of(text)[..16]) }

// Where the route is, each of these times after its departure.
spec fn places(waypoints: Route, times: [Int]) -> [Int] {
  times.flat_map(time => route.coordinates(waypoints, time))
}

spec fn changed_places(course: Course, times: [Int]) -> [Int]? {
  first = course.first_route else return none
  here = places(course.waypoints, times)
  if here == places(first, times) { none } else { some(here) }
}

// What an entry tells the operator.
pub data Told { notice_revision: Int, passages: List<Period>, course: Course }

spec fn Told.stretches(self) -> [Int] { stretches(@passages, @course.waypoints[0].at) }

spec fn Told.places(self) -> [Int] { places(@course.waypoints, @stretches()) }

// Each passage begins and ends as long after the departure as the other's, and in the same places.
pub spec fn Told.has_passages_of(self, other: Told) -> Bool {
  @stretches() == other.stretches() and @places() == other.places()
}

spec fn Told.new_places(self) -> [Int]? { changed_places(@course, @stretches()) }

spec fn Told.text(self, id: Str) -> [u8] {
  description(id, @passages, @course.waypoints[0].at) + addendum(@new_places())
}

// An entry's revision stays the same exactly when its notice's revision and its passages do, unless
// two different texts have the same first 128 bits of SHA-256. Until a flight's route is changed,
// the times of its passages settle their places.
pub proof fn revision_follows_the_entry(id: Str, was: Told, now: Told) {
  require was.course.first_route == now.course.first_route

  spec is_same_revision = revision_on(was.course, id, was.notice_revision, was.passages)
    == revision_on(now.course, id, now.notice_revision, now.passages)
  spec is_same_passages = if now.course.first_route is none {
    was.stretches() == now.stretches()
  } else {
    was.has_passages_of(now)
  }

  spec a = was.text(id)
  spec b = now.text(id)
  claim if was.notice_revision == now.notice_revision and is_same_passages { is_same_revision }
  claim if is_same_revision { was.notice_revision == now.notice_revision }
  claim if is_same_revision {
    is_same_passages or (a != b and fingerprint(a) == fingerprint(b))
  }

  text_reads_back(id, was.stretches(), was.new_places(), now.stretches(), now.new_places())
}
