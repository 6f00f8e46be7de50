// Helpers that send the server's requests. A member's password is their name and then " password".
import format
import json { Json }
import server/scenarios { Reply, TestClient, anonymous, as_user }
import ../notice { Hazard }
import ../route { Waypoint }

// Members

pub fn invite(chief: TestClient) -> Text { chief.post("/invitations", "").text_at("code") }

pub fn join(name: Str, code: Str) -> Reply {
  anonymous().post("/join", "name={name}&password={name}+password&invitation={code}", :form)
}

pub fn sign_up(name: Str) -> TestClient {
  as_user(name).with_login(join(name, invite(log_in("chief"))))
}

pub fn send_login(name: Str) -> Reply {
  anonymous().post("/login", "name={name}&password={name}+password", :form)
}

pub fn log_in(name: Str) -> TestClient { as_user(name).with_login(send_login(name)) }

pub fn can_log_in(name: Str) -> Bool { send_login(name).status() == 200 }

pub fn leave(member: TestClient, name: Str) -> Reply {
  member.call("DELETE", "/me", json.object().put("password", "{name} password").finish())
}

// Notices

pub fn post_notice(officer: TestClient, posted: Hazard) -> Reply {
  officer.post("/notices", json.encode(posted))
}

data Amendment is Json { revision: Int, hazard: format.Flat<Hazard> }

pub fn amend_notice(officer: TestClient, id: Str, revision: Int, amended: Hazard) -> Reply {
  officer.put("/notices/{id}", json.encode(Amendment { revision, hazard: format.Flat(amended) }))
}

// Flights

pub fn file_flight(operator: TestClient, label: Str, waypoints: List<Waypoint>) -> Reply {
  operator.post("/flights", json.object().put("label", label).put("waypoints", waypoints).finish())
}

pub fn delay(operator: TestClient, flight: Str, departure: Moment) -> Reply {
  operator.put("/flights/{flight}/departure", json.object().put("departure", departure).finish())
}

pub fn send_route(operator: TestClient, flight: Str, waypoints: List<Waypoint>) -> Reply {
  operator.put("/flights/{flight}/waypoints", json.object().put("waypoints", waypoints).finish())
}

pub fn status_of(member: TestClient, flight: Str) -> Text {
  member.get("/flights/{flight}").text_at("status")
}

pub fn flight_ids(member: TestClient, query: Str = "") -> List<Text> {
  all_listed(member, "flights", "id", query)
}

// Follows `next` to the end of a list, and returns one field of each item.
fn all_listed(member: TestClient, list: Str, field: Str, query: Str) -> List<Text> {
  var ids = List<Text>(), from = ""
  loop {
    page = member.get("/{list}?{query}&from={from}")
    for i in 0..page.int_at("{list}.size") { ids.push(page.text_at("{list}.{i}.{field}")) }
    if page.json_at("next") == "null" { return ids }
    from = page.text_at("next")
  }
}

// Briefings

pub fn briefing_of(member: TestClient, flight: Str) -> Reply {
  member.get("/flights/{flight}/briefing")
}

// The flight and its briefing, as they're sent.
pub fn as_read(member: TestClient, flight: Str) -> (Text, Text) {
  (member.get("/flights/{flight}").body, briefing_of(member, flight).body)
}

pub fn acknowledge(member: TestClient, flight: Str, notice: Str, revision: Str) -> Reply {
  seen = json.object().put("notice_id", notice).put("revision", revision)
  member.post("/flights/{flight}/acknowledgements", seen.finish())
}

// Acknowledges an entry as it was in this briefing.
pub fn acknowledge_entry(member: TestClient, briefing: Reply, entry: Int) -> Reply {
  notice = briefing.text_at("entries.{entry}.notice.id")
  revision = briefing.text_at("entries.{entry}.revision")
  acknowledge(member, briefing.text_at("flight_id"), notice, revision)
}

pub fn acknowledge_all(operator: TestClient, flight: Str) {
  briefing = briefing_of(operator, flight)
  for i in 0..briefing.int_at("entries.size") {
    expect acknowledge_entry(operator, briefing, i).status() == 204
  }
}

// Launches

pub fn launch(member: TestClient, flight: Str) -> Reply {
  member.post("/flights/{flight}/launch", "")
}

pub fn land(member: TestClient, flight: Str) -> Reply {
  member.post("/flights/{flight}/landing", "")
}

pub fn record_of(member: TestClient, flight: Str) -> Reply { member.get("/launches/{flight}") }

// The ids of the flights whose launches are listed.
pub fn launch_ids(member: TestClient, query: Str = "") -> List<Text> {
  all_listed(member, "launches", "flight_id", query)
}
