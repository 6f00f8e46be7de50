// Chiefs who leave, and who replace one another.
import random
import tasks
import server/scenarios { becomes_true }
import ../samples { eastward }
import ../main { with_server }
import ./clinic { tower_crane }
import ./crew { Crew, add_chief, with_briefed_flight, with_crew }
import ./replies { listed, outcome }
import ./requests { can_log_in, file_flight, invite, join, log_in, post_notice, send_login }

with scenarios

test "the only chief can't leave" {
  with_briefed_flight([tower_crane], (Crew { chief, .. }, _) => {
    before = chief.get("/members")
    expect outcome(chief.delete("/me")) == "last_chief"
    expect chief.get("/members").body == before.body
  })
}

test "of two chiefs who leave at once, one has to stay" {
  with_server(() => {
    add_chief("deputy")
    chiefs = [log_in("chief"), log_in("deputy")]
    expect chiefs[0].delete("/members/deputy").status() == 403
    replies = simulate(only: [], () => tasks.map_index(2, i => chiefs[i].delete("/me")))
    expect replies.count(reply => reply.status() == 204) == 1
    expect replies.find_where(reply => outcome(reply) == "last_chief") is some(stayed)
      and listed(chiefs[stayed].get("/members")) == [(["chief", "deputy"][stayed], "chief", 0)]
  })
}

test "a later chief removes an earlier one, whose notices, invitations and appointments stay" {
  with_crew((Crew { chief, cy, .. }) => {
    crane = post_notice(chief, tower_crane)
    (code, flight) = (invite(chief), file_flight(chief, "Blood", eastward()).text_at("id"))
    add_chief("second")
    second = log_in("second")
    for refused in [
      chief.delete("/members/second"),
      second.delete("/members/second"),
      second.delete("/officers/chief"),
      second.put("/officers/chief", ""),
    ] {
      expect refused.status() == 403 and refused.text_at("error") == "outranked"
    }

    expect second.delete("/members/chief").status() == 204
    expect chief.get("/notices").status() == 401 and not can_log_in("chief")
    expect becomes_true(1m, () => second.get("/flights/{flight}").status() == 404)
    expect cy.get("/notices/{crane.text_at("id")}").body == crane.body
    expect join("dee", code).status() == 200

    add_chief("chief")
    expect not can_log_in("chief")
    expect listed(second.get("/members")).map(member => (member.0, member.1)) == [
      ("ann", "operator"),
      ("bo", "operator"),
      ("cy", "officer"),
      ("second", "chief"),
      ("dee", "operator"),
    ]
  })
}

test "of a chief's removing the other one and leaving, at once, just one is done" {
  with_server(() => {
    add_chief("second")
    second = log_in("second")
    outcomes = simulate(only: [], () => tasks.map_index(2, i => {
      outcome(second.delete(["/members/chief", "/me"][i]))
    }))

    expect outcomes == ["204", "last_chief"] or outcomes == ["401", "204"]
    left = if outcomes[0] == "204" { "second" } else { "chief" }
    expect listed(log_in(left).get("/members")) == [(left, "chief", 0)]
  })
}

test "as chiefs come and go, each can remove just those made before them, and demote none" (
  seed: u64,
) {
  set_time_limit(120s)
  with_server(() => {
    var rng = random.new(seed), oldest_first: List<Text> = ["chief"]
    for step in 0..16 {
      (by, named) = (rng.below(oldest_first.size), rng.below(oldest_first.size))
      (chief, name) = (log_in(oldest_first[by]), copy oldest_first[named])
      match rng.below(7) {
        0 | 1 | 2 => {
          add_chief("deputy{step}")
          oldest_first.push("deputy{step}")
        }
        3 | 4 => {
          expect chief.delete("/members/{name}").status() == if named < by { 204 } else { 403 }
          if named < by { _ = oldest_first.remove(named) }
          expect can_log_in(name) == (named >= by)
        }
        5 => {
          expect outcome(chief.delete("/me"))
            == if oldest_first.size > 1 { "204" } else { "last_chief" }
          if oldest_first.size > 1 { _ = oldest_first.remove(by) }
        }
        _ => for method in ["PUT", "DELETE"] {
          expect chief.call(method, "/officers/{name}", "").status() == 403
        }
      }

      roster = listed(log_in(oldest_first[0]).get("/members"))
      expect roster.map(it => it.0) == oldest_first and roster.all(it => it.1 == "chief")
      expect send_login(oldest_first[oldest_first.size - 1]).int_at("role") == 2
    }
  })
}
