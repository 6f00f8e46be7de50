// Posting, reading, amending and withdrawing notices.
import json
import tasks
import server/scenarios { anonymous }
import ../notice { Hazard }
import ../samples { hazard }
import ../main { with_server }
import ./clinic { tower_crane }
import ./crew { Crew, with_briefed_flight }
import ./replies { open_titles }
import ./requests { amend_notice, briefing_of, log_in, post_notice, sign_up }

with scenarios

test "an officer posts a notice, and nobody else can" {
  with_server(() => {
    crane = hazard("Crane", 2, 4)
    expect post_notice(anonymous(), crane).status() == 401
    expect post_notice(sign_up("ann"), crane).status() == 403
    reply = post_notice(log_in("chief"), crane)
    expect reply.status() == 201
    expect reply.text_at("title") == "Crane" and reply.int_at("revision") == 1
  })
}

test "a notice that makes no sense is refused, with the field at fault" {
  with_server(() => {
    chief = log_in("chief")
    good = json.encode(hazard("Crane", 2, 4))
    for (right, wrong, field) in [
      (`"Crane"`, `" "`, "title"),
      (`"lat":0.0100000`, `"lat":90`, "outline[2].lat"),
      (`"lon":0.0200000`, `"lon":-180`, "outline[0].lon"),
      (`"lon":0.0200000`, `"lon":0.02000001`, "outline[0].lon"),
      (`"lat":0.0100000`, `"lat":-0.01`, "outline"),
      (`"floor_m":0.00`, `"floor_m":120.01`, "heights"),
      ("T18:00", "T07:59", "active[0]"),
    ] {
      reply = chief.post("/notices", good.replace(right, wrong))
      expect reply.status() == 400 and reply.text_at("field") == field
    }
  })
}

test "any member reads the notices, a page at a time" {
  with_server(() => {
    (chief, ann) = (log_in("chief"), sign_up("ann"))
    id = post_notice(chief, hazard("Crane", 2, 4)).text_at("id")
    _ = post_notice(chief, hazard("Kites", 6, 8))
    expect ann.get("/notices/{id}").text_at("title") == "Crane"
    expect anonymous().get("/notices/{id}").status() == 401

    first = ann.get("/notices?limit=1")
    second = ann.get("/notices?limit=1&from={first.text_at("next")}")
    expect [first, second].map(page => page.text_at("notices.0.title")) == ["Crane", "Kites"]
    expect second.json_at("next") == "null"
  })
}

test "an amendment makes a new revision if it changes something, and has to name the current one" {
  with_server(() => {
    chief = log_in("chief")
    id = post_notice(chief, hazard("Crane", 2, 4)).text_at("id")
    expect amend_notice(chief, id, 1, hazard("Crane", 2, 4)).int_at("revision") == 1
    expect amend_notice(chief, id, 1, hazard("Crane", 2, 5)).int_at("revision") == 2
    expect amend_notice(chief, id, 1, hazard("Mast", 2, 4)).text_at("error") == "stale_revision"
    expect chief.get("/notices/{id}").text_at("title") == "Crane"
  })
}

test "when two officers amend the same revision, only one succeeds" {
  with_server(() => {
    chief = log_in("chief")
    id = post_notice(chief, hazard("Crane", 2, 4)).text_at("id")
    statuses = simulate(only: [], () => {
      tasks.map_index(2, i => amend_notice(chief, id, 1, hazard("Crane {i}", 2, 4)).status())
    })

    expect statuses.sorted() == [200, 409]
    expect statuses.find(200) is some(winner)
      and chief.get("/notices/{id}").text_at("title") == "Crane {winner}"
  })
}

test "a withdrawn notice is gone" {
  with_server(() => {
    chief = log_in("chief")
    id = post_notice(chief, hazard("Crane", 2, 4)).text_at("id")
    expect chief.delete("/notices/{id}").status() == 204
    expect chief.get("/notices/{id}").status() == 404
    expect chief.delete("/notices/{id}").status() == 404
    expect amend_notice(chief, id, 1, hazard("Crane", 2, 4)).status() == 404
  })
}

test "an amendment can't have an id, and erases the details if it leaves them out" {
  lit = Hazard { ..tower_crane, details: "Lit at night" }
  with_briefed_flight([lit], (Crew { ann, cy, .. }, flight) => {
    path = "/notices/{cy.get("/notices").text_at("notices.0.id")}"
    as_it_was_read = cy.put(path, cy.get(path).body)
    expect as_it_was_read.status() == 400 and as_it_was_read.text_at("field") == "id"
    expect open_titles(briefing_of(ann, flight)) == []

    without_details = json.object()
      .put("revision", 1)
      .put("title", lit.title)
      .put("outline", lit.outline)
      .put("heights", lit.heights)
      .put("active", lit.active)
    amended = cy.put(path, without_details.finish())
    expect amended.status() == 200 and amended.int_at("revision") == 2
    expect amended.text_at("details") == "" and open_titles(briefing_of(ann, flight)) == ["Crane"]
  })
}
