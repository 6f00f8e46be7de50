// A search for a route's conflicts that's done ahead of a change to the store. It can take seconds,
// and notices may be posted or amended meanwhile, so each finding is kept with the notice that it's
// for. The change then only searches the few notices that differ.
import ./briefing { Entry, acknowledged_at, entry_for, is_settled }
import ./flight { Course, Flight }
import ./notice { Notice }

// Other requests wait for a change. If it searched none, a busy officer could put it off for ever.
const most_searched_in_a_change = 8

data Finding { notice: Notice, entry: Entry? }

// `findings` are by the notice's id.
pub type Search { course: Course, findings: Map<Text, Finding> }
  claim every id, finding in @findings { finding.entry == entry_for(@course, id, finding.notice) }

fn Search.finding(self, course: Course, id: Str, notice: Notice) -> read Finding? {
  finding = try @findings.get(id)
  if finding.notice == notice and @course == course { finding } else { none }
}

// Reuses what still holds of an earlier search. It stops at the first entry that's open, since that
// settles the matter.
pub fn Search.new(flight: Flight, notices: [(Text, Notice)], earlier: Search?) -> Search {
  course = flight.course()
  var findings = Map<Text, Finding>()
  for (id, notice) in notices {
    entry = match earlier?.finding(course, id, notice) {
      some(finding) => finding.entry
      none => entry_for(course, id, notice)
    }

    is_open = entry is some(conflict) and acknowledged_at(flight, conflict) is none
    findings[id] = Finding { notice, entry }
    if is_open { break }
  }

  Search { course, findings }
}

pub type Verdict = briefed(List<Entry>) | not_briefed | out_of_date

// Says how the flight stands with these notices, whatever has changed since any search.
pub fn verdict(search: Search?, flight: Flight, notices: [(Text, Notice)]) -> Verdict {
  spec is_briefed = briefing.are_settled(flight, notices)
  claim if result is :not_briefed { not is_briefed }
  claim if result is :briefed(_) { is_briefed }
  claim if result is :briefed(listed) {
    if briefing.entries(flight, notices) returns shown { listed == shown }
  }

  claim entry_for.calls.size <= most_searched_in_a_change

  course = flight.course()
  var found = List<Entry>(), searched = 0
  for done, (id, notice) in notices {
    invariant entry_for.calls.size == searched and searched <= most_searched_in_a_change
    invariant every i in 0..done { is_settled(flight, notices[i].0, notices[i].1) }
    invariant found == briefing.conflicts(course, notices[..done])

    entry = match search?.finding(course, id, notice) {
      some(finding) => copy finding.entry
      none => {
        if searched == most_searched_in_a_change { return :out_of_date }
        searched += 1
        entry_for(course, id, notice)
      }
    }

    conflict = entry else continue
    if acknowledged_at(flight, conflict) is none { return :not_briefed }
    found.push(conflict)
  }

  :briefed(briefing.in_order_met(found))
}
