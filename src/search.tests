import random
import ./base_model { clock, random_flight, random_shape }
import ./briefing
import ./carry_over
import ./samples { eastward, hazard, posted }

fn acknowledge_some(edit rng: random.Rng, edit flight: Flight, notices: [(Text, Notice)]) {
  for entry in briefing.entries(flight, notices) {
    if rng.below(10) == 0 { continue }
    briefing.acknowledge(edit flight, entry.notice_id, entry.notice, entry.revision, clock(0))
  }
}

fn verdict_of_briefing(flight: Flight, notices: [(Text, Notice)]) -> Verdict {
  if not briefing.is_briefed(flight, notices) { return :not_briefed }
  :briefed(briefing.entries(flight, notices))
}

test "whatever changes after a search, a verdict is the briefing's, and a new search has one" (
  seed: u64,
) {
  var rng = random.new(seed), notices = List<(Text, Notice)>()
  var model = random_flight(edit rng, operator: 0)
  var flight = Flight { label: "Blood", waypoints: model.waypoints() }
  var search = Search(flight, notices, none)
  for round in 0..10 {
    for i in 0..rng.below(8) {
      (shape, which) = (random_shape(edit rng), rng.below(max(notices.size, 1)))
      match if notices.is_empty() { 0 } else { rng.below(5) } {
        0 => notices.push(("{round}-{i}", posted(shape.hazard())))
        1 => notices[which].1 = notices[which].1.amended(shape.hazard(), clock(0))
        2 => _ = notices.remove(which)
        3 => model.departure = rng.below(6)
        _ => {
          model = model.varied(edit rng)
          carry_over.reroute(edit flight, model.waypoints(), notices)
        }
      }
    }

    flight.waypoints = model.waypoints()
    acknowledge_some(edit rng, edit flight, notices)
    expected = verdict_of_briefing(flight, notices)
    expect [expected, :out_of_date].has(verdict(search, flight, notices))
    search = Search(flight, notices, search)
    expect verdict(search, flight, notices) == expected
  }
}

test "a verdict takes in a few new notices, and leaves more than that to another search" {
  flight = Flight { label: "Blood", waypoints: eastward() }
  far_away = List.filled_by(19, i => ("{i}", posted(hazard("Far away", 11, 12))))
  search = Search(flight, far_away[..10], none)
  expect verdict(search, flight, far_away[..18]) == :briefed([])
  expect verdict(search, flight, far_away) == :out_of_date
}
