// Times have to be within the years 0 to 9999.
import json
import time
import server/scenarios { power_loss, start }
import ../notice { Hazard }
import ../period as periods { Period }
import ../route { Waypoint }
import ../samples { at, eastward, hazard, period }
import ../main { with_server }
import ./replies { open_titles, titles }
import ./requests {
  acknowledge_all, amend_notice, briefing_of, delay, file_flight, log_in, post_notice, send_route,
  sign_up,
}

with scenarios

test "an operator can't put a time in an officer's list that isn't RFC 3339" {
  with_server(() => {
    filed = json.object().put("label", "Blood").put("waypoints", eastward()).finish()
    too_early = filed.replace(json.encode(at("10:00:00")), `"0000-01-01T00:00:00+01:00"`)
    expect sign_up("ann").post("/flights", too_early).status() == 400
    expect log_in("chief").get("/flights").int_at("flights.size") == 0
  })
}

const year_0 = time.parse("0000-01-01T00:00:00Z") else panic("that's a time")

const year_10_000 = year_0 + 24h * 3_652_425

fn has_four_digit_year(moment: Moment) -> Bool { json.encode(moment)[1..].find('-') == 4 }

test "each route takes a time exactly when it could send it back with a year of four digits" {
  with_server(() => {
    (chief, ann) = (log_in("chief"), sign_up("ann"))
    crane = post_notice(chief, hazard("Crane", 2, 4)).text_at("id")
    flight = file_flight(ann, "Blood", eastward()).text_at("id")
    from = each(year_0, year_10_000)
      + each(-24h * 1_000_000, -10m - 1us, -10m, -1us, 0us, 24h * 1_000_000)
    until = from + 10m
    odd = Hazard {
      ..hazard("Crane", 2, 4),
      active: [period("08:00:00", "18:00:00"), Period { from, until }],
    }

    hover = [from, until].map(moment => Waypoint { ..eastward()[0], at: moment })
    statuses = [
      post_notice(chief, odd),
      amend_notice(chief, crane, 1, odd),
      file_flight(ann, "Serum", hover),
      delay(ann, flight, from),
      send_route(ann, flight, hover),
    ].map(reply => reply.status())

    expect statuses
      == if [from, until].all(has_four_digit_year) { [201, 200, 201, 200, 200] } else { [400; 5] }
  })
}

test "the earliest and latest times that can be sent are still there after a power loss" {
  with_server(() => {
    (chief, ann) = (log_in("chief"), sign_up("ann"))
    (first, last) = (`"0000-01-01T00:00:00Z"`, `"9999-12-31T23:59:59.999999Z"`)
    always = json.encode(hazard("Crane", 2, 4))
      .replace(json.encode(at("08:00:00")), first)
      .replace(json.encode(at("18:00:00")), last)
    expect chief.post("/notices", always).status() == 201
    slowest = json.object()
      .put("label", "Blood")
      .put("waypoints", eastward())
      .finish()
      .replace(json.encode(at("10:00:00")), first)
      .replace(json.encode(at("10:10:00")), last)
    flight = ann.post("/flights", slowest).text_at("id")
    acknowledge_all(ann, flight)
    confirmed = briefing_of(ann, flight)
    expect titles(confirmed) == ["Crane"] and open_titles(confirmed) == []
    expect delay(ann, flight, at("10:00:00")).text_at("field") == "departure"

    power_loss()
    start([])
    expect briefing_of(ann, flight).body == confirmed.body
  })
}
