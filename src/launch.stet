// When a flight may launch, and the record that's kept of it.
import server/private_rows { Private }
import server/store
import ./briefing { Entry }
import ./flight { Flight }
import ./notice { Notice }
import ./route { Route }
import ./search { Search }

// `operator` is their name, and `order` is an id that sorts after every earlier launch's.
pub data Launch { label: Text, operator: Text, waypoints: Route, launched_at: Moment, order: Text }

pub data LaunchIndexes { order: store.Index<Text>, operator_and_order: store.Index<(Text, Text)> }

pub LaunchIndexes is store.Indexes<Text, Private<Launch>> {
  fn add_keys(edit self, _flight_id: Text, stored: Private<Launch>) {
    order = stored.read_for_index(@order).order
    @order.add(order)
    @operator_and_order.add((stored.owner, order))
  }
}

// An entry of the briefing, as it was at launch.
pub data RecordedEntry { entry: Entry, acknowledged_at: Moment }

// Marks a deleted record whose entries aren't all gone yet.
pub data Leftovers { due: Moment }

pub data LeftoversIndexes { due: store.Due }

pub LeftoversIndexes is store.Indexes<Text, Leftovers> {
  fn add_keys(edit self, _flight_id: Text, leftovers: Leftovers) { @due.add(leftovers.due) }
}

const earliest_before_departure = 15m

// `needs_search` isn't final: ask again with a new search.
pub type Refusal = wrong_status | not_due | not_briefed | needs_search

// Returns the entries to record, or fails if the flight can't launch now.
pub fn clear(
  flight: Flight,
  notices: [(Text, Notice)],
  searched: Search?,
  now: Moment,
) -> List<RecordedEntry> {
  spec ahead = flight.waypoints[0].at.micros() - now.micros()
  spec is_due = 0 <= ahead <= 15 * 60 * 1_000_000
  spec is_briefed = briefing.are_settled(flight, notices)
  claim if succeeds { flight.status == :planned and is_due and is_briefed }

  // The refusal is the first that applies.
  claim (fails Refusal.wrong_status) == (flight.status != :planned)
  claim (fails Refusal.not_due) == (flight.status == :planned and not is_due)
  claim if fails Refusal.not_briefed { not is_briefed }

  // What's recorded is the briefing.
  claim if succeeds {
    if briefing.entries(flight, notices) returns shown {
      result.map(recorded => recorded.entry) == shown
    }
  }

  claim if succeeds {
    every recorded in result {
      briefing.acknowledged_at(flight, recorded.entry) == recorded.acknowledged_at
    }
  }

  if flight.status != :planned { fail Refusal.wrong_status }

  departure = route.departure(flight.waypoints)
  if not (departure - earliest_before_departure <= now <= departure) { fail Refusal.not_due }

  match search.verdict(searched, flight, notices) {
    :out_of_date => fail Refusal.needs_search
    :not_briefed => fail Refusal.not_briefed
    :briefed(entries) => entries.map(entry => RecordedEntry {
      entry,
      acknowledged_at: briefing.acknowledged_at(flight, entry) else panic("it's briefed"),
    })
  }
}
