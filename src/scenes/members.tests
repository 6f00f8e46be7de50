// Appointing, listing and removing members, and leaving.
import tasks
import server/scenarios { TestClient, becomes_true, day, power_loss, start, wait }
import ../samples { eastward, hazard }
import ../main { with_server }
import ./clinic { tower_crane }
import ./crew { Crew, with_briefed_flight, with_crew }
import ./replies { listed, open_titles, outcome }
import ./requests {
  briefing_of, can_log_in, file_flight, flight_ids, invite, join, log_in, post_notice, sign_up,
}

with scenarios

test "an old session needs the password to delete the account" {
  with_server(() => {
    ann = sign_up("ann")
    wait(day)
    expect ann.delete("/me").status() == 403
    expect ann.call("DELETE", "/me", `{"password":"ann password"}`).status() == 204
  })
}

test "only the chief appoints and dismisses officers, and their notices outlast them" {
  with_server(() => {
    (chief, cy, ann) = (log_in("chief"), sign_up("cy"), sign_up("ann"))
    expect ann.put("/officers/ann", "").status() == 403
    expect chief.put("/officers/nobody", "").status() == 404
    expect chief.put("/officers/cy", "").status() == 204
    expect cy.put("/officers/ann", "").status() == 403
    expect cy.delete("/officers/chief").status() == 403
    expect post_notice(cy, hazard("Crane", 2, 4)).status() == 201

    expect chief.delete("/officers/cy").status() == 204
    expect post_notice(cy, hazard("Kites", 6, 8)).status() == 403
    expect cy.delete("/me").status() == 204
    wait(day)
    expect ann.get("/notices").int_at("notices.size") == 1
  })
}

test "the chief can name any member in a path" {
  name = each("ann@example.com", "Ann Lee", "a%2Fb?c#d", "Élise")
  with_server(() => {
    (chief, in_path) = (log_in("chief"), name.percent_encode())
    expect join(in_path, invite(chief)).text_at("name") == name
    expect chief.put("/officers/{in_path}", "").status() == 204
    expect listed(chief.get("/members"))[1] == (name, "officer", 0)
    expect chief.delete("/members/{in_path}").status() == 204
  })
}

fn file_two_flights(member: TestClient) {
  for label in ["Serum", "Plasma"] {
    expect file_flight(member, label, eastward()).status() == 201
  }
}

test "only the chief invites, lists or removes members" {
  with_briefed_flight([tower_crane], (Crew { chief, ann, cy, .. }, _) => {
    file_two_flights(cy)
    for member in [ann, cy] {
      expect member.post("/invitations", "").status() == 403
      expect member.get("/members").status() == 403
      expect member.get("/members?limit=0").status() == 403
      for name in ["ann", "cy", "chief", "nobody"] {
        expect member.delete("/members/{name}").status() == 403
      }
    }

    expect listed(chief.get("/members")) == [
      ("chief", "chief", 0),
      ("ann", "operator", 1),
      ("bo", "operator", 0),
      ("cy", "officer", 2),
    ]
  })
}

test "members are listed oldest first, a page at a time, even if one leaves between pages" {
  with_server(() => {
    (chief, zoe, _, _) = (log_in("chief"), sign_up("zoe"), sign_up("bo"), sign_up("ann"))
    first = chief.get("/members?limit=2")
    expect listed(first).map(member => member.0) == ["chief", "zoe"]
    expect chief.get("/members?limit=2&from=nonsense").body == first.body
    expect chief.get("/members?limit=201").status() == 400

    expect zoe.delete("/me").status() == 204
    second = chief.get("/members?limit=2&from={first.text_at("next")}")
    expect listed(second).map(member => member.0) == ["bo", "ann"]
    expect second.json_at("next") == "null"
  })
}

test "a removed member loses their tokens and flights, and nothing else changes" {
  with_briefed_flight([tower_crane], (Crew { chief, ann, cy, .. }, _) => {
    file_two_flights(cy)
    (spare, hers) = (log_in("cy"), flight_ids(ann))
    his = flight_ids(chief).filter(id => not hers.has(id))
    (notices, briefing) = (ann.get("/notices"), briefing_of(ann, hers[0]))
    expect chief.delete("/members/cy").status() == 204
    expect [cy, spare].all(client => client.get("/notices").status() == 401)
    expect not can_log_in("cy")
    expect becomes_true(1m, () => his.all(id => chief.get("/flights/{id}").status() == 404))
    expect ann.get("/notices").body == notices.body
    expect briefing_of(ann, hers[0]).body == briefing.body and open_titles(briefing) == []

    expect chief.delete("/members/cy").status() == 404
    expect chief.delete("/members/chief").status() == 403
    expect flight_ids(sign_up("cy")) == [] and cy.get("/flights").status() == 401
    expect listed(chief.get("/members")) == [
      ("chief", "chief", 0),
      ("ann", "operator", 1),
      ("bo", "operator", 0),
      ("cy", "operator", 0),
    ]
  })
}

test "whatever fails, a removal is kept and takes all of that member's flights and no others" {
  set_time_limit(120s)
  with_briefed_flight([tower_crane], (Crew { chief, ann, cy, .. }, _) => {
    file_two_flights(cy)
    (hers, filed) = (flight_ids(ann), flight_ids(chief))
    replies = simulate(() => tasks.map_index(2, i => {
      if i == 0 { chief.delete("/members/cy") } else { file_flight(cy, "Late", eastward()) }
    }))

    power_loss()
    start([])
    wait(1m)
    is_removed = cy.get("/flights").status() == 401
    if replies[0].end is :status(204) { expect is_removed }
    left = flight_ids(chief)
    expect if is_removed { left == hers } else { filed.all(id => left.has(id)) }
  })
}

test "an officer who appoints someone is refused before their key is looked at" {
  with_crew((Crew { cy, .. }) => {
    keyed = cy.with_header("idempotency-key", "used")
    expect post_notice(keyed, tower_crane).status() == 201
    expect keyed.put("/officers/ann", "").status() == 403
    expect outcome(keyed.delete("/members/ann")) == "key_reused"
  })
}
