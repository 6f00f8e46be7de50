// A server whose memory is short. The scripts in test/ fill a real one.
import runtime
import server/scenarios
import ../notice { Hazard }
import ../samples { at, eastward }
import ./clinic {
  at_height, clinic_route, crane_kites_and_mast, late_kites, past_the_mast, tower_crane,
}
import ./crew { Crew, with_briefed_flight }
import ./requests { amend_notice, as_read, delay, file_flight, post_notice, send_route }

with scenarios

test "when memory is short, nobody adds to flights or notices, but they can still be put right" {
  with_briefed_flight(crane_kites_and_mast, (Crew { chief, cy, .. }, _) => {
    officer = if each(true, false) { chief } else { cy }
    crane = officer.get("/notices").text_at("notices.0.id")
    flight = file_flight(officer, "Serum", eastward()).text_at("id")
    expect send_route(officer, flight, at_height(1_550)).status() == 200
    keyed = officer.with_header("idempotency-key", "first")
    (filed, posted) = (file_flight(keyed, "Plasma", eastward()), officer.get("/notices"))

    runtime.simulate_memory_shortage(true)
    earlier = as_read(officer, flight)
    for refused in [
      file_flight(officer, "Water", eastward()),
      send_route(officer, flight, past_the_mast),
      post_notice(officer, late_kites),
      amend_notice(officer, crane, 1, Hazard { ..tower_crane, details: "Taller. ".repeat(99) }),
    ] {
      expect refused.status() == 507 and refused.text_at("error") == "memory"
    }

    expect as_read(officer, flight) == earlier and officer.get("/notices").body == posted.body
    expect file_flight(keyed, "Plasma", eastward()).body == filed.body
    for allowed in [
      send_route(officer, flight, clinic_route("10:00:00")),
      delay(officer, flight, at("10:05:00")),
      amend_notice(officer, crane, 1, Hazard { ..tower_crane, title: "Tower" }),
    ] {
      expect allowed.status() == 200
    }
  })
}
