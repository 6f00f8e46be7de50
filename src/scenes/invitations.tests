// Joining by invitation.
import tasks
import server/scenarios { Reply, anonymous, as_user, power_loss, start, wait }
import ../main { with_server }
import ./crew { set_clock }
import ./replies { is_not_invited, listed, time_at }
import ./requests { can_log_in, invite, join, log_in }

with scenarios

test "a stranger can't join" {
  with_server(() => {
    for name in ["ann", "chief"] {
      for invitation in ["", "&invitation=nonsense"] {
        reply = anonymous().post("/join", "name={name}&password=long+enough{invitation}", :form)
        expect is_not_invited(reply)
      }
    }

    for body in ["", `{}`, `{"invitation":null}`, `{"invitation":7}`, `{"invitation":"\u0000"}`] {
      expect is_not_invited(anonymous().post("/join", body))
    }

    expect listed(log_in("chief").get("/members")) == [("chief", "chief", 0)]
  })
}

test "a code admits one operator, and outlasts restarts and joins that are refused" {
  with_server(() => {
    code = invite(log_in("chief"))
    taken = join("chief", code)
    expect taken.status() == 409 and taken.text_at("error") == "taken"
    expect anonymous().post("/join", "name=ann&password=x&invitation={code}", :form).status() == 400
    expect join("..", code).status() == 400

    start([])
    joined = join("ann", code)
    expect joined.status() == 200 and joined.int_at("role") == 0
    expect as_user("ann").with_login(joined).get("/flights").status() == 200

    start([])
    expect is_not_invited(join("bo", code)) and is_not_invited(join("ann", code))
    expect scenarios.count_files_containing(code) == 0
  })
}

test "of the joins that race with one code, one is admitted and the rest aren't invited" {
  set_time_limit(120s)
  name_count = each(10, 1)
  with_server(() => {
    code = invite(log_in("chief"))
    replies = simulate(only: [], () => tasks.map_index(10, i => join("ann{i % name_count}", code)))
    expect replies.count(reply => reply.status() == 200) == 1
    expect replies.count(is_not_invited) == 9
    expect List.filled_by(name_count, i => "ann{i}").count(can_log_in) == 1
    expect listed(log_in("chief").get("/members")).size == 2
  })
}

test "whatever fails, a code is used up exactly when it has admitted someone" {
  set_time_limit(120s)
  with_server(() => {
    (code, names) = (invite(log_in("chief")), ["ann", "bo"])
    replies = simulate(() => tasks.map_index(2, i => join(names[i], code)))
    power_loss()
    start([])

    for i, name in names {
      if replies[i].end is :status(200) { expect can_log_in(name) }
    }

    _ = join("cy", code)
    expect ["ann", "bo", "cy"].count(can_log_in) == 1
  })
}

test "a code works for 48 hours, and is then deleted" {
  with_server(() => {
    chief = log_in("chief")
    (early, late) = (chief.post("/invitations", ""), chief.post("/invitations", ""))
    expect early.status() == 201 and early.is_time_near("expires_at", 48h)

    set_clock(expiry_of(early) - 1s)
    expect join("ann", early.text_at("code")).status() == 200
    set_clock(expiry_of(late))
    expect is_not_invited(join("bo", late.text_at("code")))

    // If it were still stored, it would work again once the clock went back.
    wait(1m)
    set_clock(expiry_of(late) - 1h)
    expect is_not_invited(join("bo", late.text_at("code")))
  })
}

fn expiry_of(invitation: Reply) -> Moment { time_at(invitation, "expires_at") }

test "a join that's repeated under its key isn't invited, but the account is there" {
  with_server(() => {
    keyed = anonymous().with_header("idempotency-key", "hello")
    form = "name=dee&password=dee+password&invitation={invite(log_in("chief"))}"
    expect keyed.post("/join", form, :form).status() == 200
    expect is_not_invited(keyed.post("/join", form, :form)) and can_log_in("dee")
  })
}
