// Helpers that read what the server sent.
import json
import time
import server/scenarios { Reply }
import ../samples { at }

// The code of a 409, or else the status.
pub fn outcome(reply: Reply) -> Text {
  if reply.status() == 409 { reply.text_at("error") } else { "{reply.status()}" }
}

pub fn is_not_invited(reply: Reply) -> Bool {
  reply.status() == 403 and reply.text_at("error") == "not_invited"
}

pub fn time_at(reply: Reply, field: Str) -> Moment {
  time.parse(reply.text_at(field)) else panic("that isn't a time")
}

// Each member's name, role and number of flights.
pub fn listed(page: Reply) -> List<(Text, Text, Int)> {
  List.filled_by(
    page.int_at("members.size"),
    i => (
      page.text_at("members.{i}.name"),
      page.text_at("members.{i}.role"),
      page.int_at("members.{i}.flights"),
    ),
  )
}

pub fn titles(briefing: Reply) -> List<Text> {
  List.filled_by(briefing.int_at("entries.size"), i => briefing.text_at("entries.{i}.notice.title"))
}

pub fn open_titles(briefing: Reply) -> List<Text> {
  var open = List<Text>()
  for i, title in titles(briefing) {
    if briefing.json_at("entries.{i}.acknowledged_at") == "null" { open.push(title) }
  }

  expect briefing.json_at("briefed") == "{open.is_empty()}"
  open
}

pub fn is_passed(record: Reply, entry: Int, enter: Str, leave: Str) -> Bool {
  record.json_at("entries.{entry}.passages.0.enter.at") == json.encode(at(enter))
    and record.json_at("entries.{entry}.passages.0.leave.at") == json.encode(at(leave))
}
