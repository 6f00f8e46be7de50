# Airspace notices

This is an HTTP service for a base that flies medical drones. It tells each drone's operator which
hazards their flight would meet, and lets the flight launch only once they've acknowledged them all.

- A safety officer posts a **notice** about a hazard, such as a crane. It has an outline, a band of
  heights and active hours.
- An operator files a **flight**, whose **route** is a list of timed waypoints.
- A **passage** is one stretch of the flight that's inside a notice's outline, heights and hours all
  at once. It says where and when the flight enters and leaves. Touching a boundary counts.
- An **entry** is one notice with all of the flight's passages through it. Its `revision` changes
  whenever the notice or a passage does.
- A flight's **briefing** lists its entries in the order that it meets them. An entry is **open**
  until the operator acknowledges it, and the flight is **briefed** when none is open.
- A **delay** moves the whole flight to another departure, a **new route** replaces its waypoints,
  and an **amendment** changes a notice. Each reopens only entries that it changes.
- A launch leaves a **record** of the route and the briefing, which never changes.
- A **chief** officer invites members, and appoints the safety officers.

SPEC.md is the owner's brief, NOTES.md has the rules, and AGENTS.md is for whoever changes the code.

## Running it

    stet build
    CHIEF_NAME=chief CHIEF_PASSWORD='a long password' tmp/main

It listens on `HOST` and `PORT` (127.0.0.1:8080), and keeps its data in the folder `DATA` (data/).
A chief officer's account is made the first time that its name is given.

This example takes one flight from filing to its record. Run it in another shell, on a server that
has no data yet. It needs curl and Python, and prints each reply on a line of its own.

```sh
# Prints one field of a JSON reply.
field() { python3 -c "import json, sys; print(json.load(sys.stdin)$1)"; }
# Sends a request with a member's token, and prints the reply, if it has a body.
call() {
  token=$1; route=$2; shift 2
  curl -sS "127.0.0.1:8080$route" -H "Authorization: Bearer $token" "$@" | awk 1
}
# Prints the time, that many minutes after START.
START=$(date +%s)
at() { python3 -c "import time; print(time.strftime('%Y-%m-%dT%H:%M:%SZ', time.gmtime($START + 60 * $1)))"; }

# The chief logs in and invites Ann, who joins as an operator.
CHIEF=$(curl -sS 127.0.0.1:8080/login --json '{"name": "chief", "password": "a long password"}' | field '["token"]')
CODE=$(call $CHIEF /invitations -X POST | field '["code"]')
ANN=$(curl -sS 127.0.0.1:8080/join --json '{"name": "ann", "password": "another long one",
  "invitation": "'$CODE'"}' | field '["token"]')

# The chief posts a notice, and Ann files a flight that passes through it.
CRANE=$(call $CHIEF /notices --json '{
  "title": "Tower crane", "details": "Lit at night",
  "outline": [{"lat": -1.951, "lon": 30.062}, {"lat": -1.951, "lon": 30.064},
              {"lat": -1.949, "lon": 30.064}, {"lat": -1.949, "lon": 30.062}],
  "heights": {"floor_m": 1500, "ceiling_m": 1620},
  "active": [{"from": "'$(at 0)'", "until": "'$(at 600)'"}]}' | field '["id"]')

FLIGHT=$(call $ANN /flights --json '{"label": "Blood to the clinic", "waypoints": [
  {"at": "'$(at 5)'", "lat": -1.95, "lon": 30.06, "height_m": 1600},
  {"at": "'$(at 6)'", "lat": -1.95, "lon": 30.07, "height_m": 1600}]}' | field '["id"]')

# Her briefing says "briefed":false. It has one entry, whose passage is from 12 to 24 seconds after
# the departure. She acknowledges that entry.
call $ANN /flights/$FLIGHT/briefing
REVISION=$(call $ANN /flights/$FLIGHT/briefing | field '["entries"][0]["revision"]')
call $ANN /flights/$FLIGHT/acknowledgements --json "{\"notice_id\": \"$CRANE\", \"revision\": \"$REVISION\"}"

# After a delay the list says "briefed":true, since the flight crosses the same stretch.
call $ANN /flights/$FLIGHT/departure -X PUT --json '{"departure": "'$(at 10)'"}'
call $ANN /flights

# It still does after a new route that passes the crane just as before.
call $ANN /flights/$FLIGHT/waypoints -X PUT --json '{"waypoints": [
  {"at": "'$(at 10)'", "lat": -1.95, "lon": 30.06, "height_m": 1600},
  {"at": "'$(at 11)'", "lat": -1.95, "lon": 30.07, "height_m": 1600},
  {"at": "'$(at 12)'", "lat": -1.96, "lon": 30.07, "height_m": 1600}]}'
call $ANN /flights

# She launches it, the chief sees it in the air, and she lands it.
call $ANN /flights/$FLIGHT/launch -X POST
call $CHIEF '/flights?status=airborne'
call $ANN /flights/$FLIGHT/landing -X POST

# The record still has the route, the crane and when she acknowledged it, after both are deleted.
call $CHIEF /notices/$CRANE -X DELETE
call $ANN /flights/$FLIGHT -X DELETE
call $CHIEF /launches/$FLIGHT
```

## Replacing a chief

Do this if a chief has left, or their password is lost or stolen.

1. Restart with a new `CHIEF_PASSWORD`, and a `CHIEF_NAME` that no member has and that hasn't been
   given before. Any other name makes no account.
2. Log in as the new chief, and send `DELETE /members/:name` with the old one's name. Until then the
   old chief keeps every power, but can't remove the new one. Afterward their tokens and password
   stop working, and giving their name as `CHIEF_NAME` doesn't bring them back.
3. Their notices, appointments and invitations stay, so look through `GET /notices` and
   `GET /members`. Look at the members again after 48 hours, when their invitations have run out.

## Routes

| Route | Who | What it does |
|-|-|-|
| `POST /invitations` | the chief | Returns a `code` that admits one operator, and its `expires_at` |
| `POST /join` | anyone with a code | Takes `name`, `password` and the code as `invitation`, and returns a bearer `token` |
| `POST /login` | any member | Takes `name` and `password`, and returns a bearer `token` |
| `POST /logout`, `DELETE /me` | any member | Ends the session, or deletes the account and its flights. A member with a flight in the air gets 409 `flight_airborne`, and the only chief 409 `last_chief` |
| `GET /members` | the chief | Lists each member's `name`, `role` and number of `flights`, oldest first |
| `DELETE /members/:name` | the chief | Removes an operator, an officer or a chief who was made before the caller, and deletes their flights. Naming oneself or a later chief gets 403. Look at `GET /flights?status=airborne` first: there's no warning if one of theirs is in the air, and it drops off that list |
| `PUT`, `DELETE /officers/:name` | the chief | Appoints or dismisses a safety officer. Naming a chief gets 403 |
| `POST /notices` | officers | Posts a notice |
| `PUT /notices/:id` | officers | Amends it. Send the whole notice, and the `revision` that you started from |
| `DELETE /notices/:id` | officers | Withdraws it |
| `GET /notices`, `GET /notices/:id` | any member | Reads notices, oldest first |
| `POST /flights` | any member | Files a flight, as its operator |
| `GET /flights`, `GET /flights/:id` | its operator, officers | Reads flights, each with its `status`: `planned`, `airborne` or `landed`. The list is newest first, and says which are `briefed`, which is null once they've landed. It takes `status` and `briefed` as filters |
| `GET /flights/:id/briefing` | its operator, officers | Gives `briefed`, and an entry for each conflict with its `notice`, `revision`, `acknowledged_at` and `passages`, each of which has an `enter` and a `leave` |
| `POST /flights/:id/acknowledgements` | its operator | Acknowledges an entry, by `notice_id` and the entry's `revision` |
| `PUT /flights/:id/departure` | its operator | Moves the whole of a planned flight to a new `departure` |
| `PUT /flights/:id/waypoints` | its operator | Gives a planned flight a whole new route, as `waypoints`, and returns the flight. An entry stays acknowledged if it's within the allowance (below). The rest are open |
| `DELETE /flights/:id` | its operator | Cancels a planned flight, or deletes a landed one |
| `POST /flights/:id/launch` | its operator | Launches it and gives `launched_at`. Otherwise it's 409 `wrong_status`, `not_due` (outside the 15 minutes up to its departure) or `not_briefed`, whichever applies first |
| `POST /flights/:id/landing` | its operator | Lands an airborne flight |
| `GET /launches` | its operator, officers | Lists each launch's `flight_id`, `label`, `operator`, `departure` and `launched_at`, latest first |
| `GET /launches/:id` | its operator, officers | Gives the record of that flight's launch, which also has its `waypoints` and its briefing's `entries` |
| `DELETE /launches/:id` | the chief | Deletes a record |
| `GET /healthz` | anyone | Says whether the service is up |

Positions are degrees with at most seven decimal places, heights are metres above mean sea level
with at most two, and times are RFC 3339. Lists take `limit`, and `from`, which is the `next` of the
page before. A page that's large or slow to work out ends early, and may be empty, so read on
until `next` is null.

An error has an `error` code and a `message`, and naming an old revision gets 409 `stale_revision`.
What a flight's status rules out gets 409 `wrong_status`. A write to a notice, a flight or a record
can be retried safely under an `idempotency-key` header, within the limits below.

**A launched drone has to wait on the ground until its departure.** A flight may launch up to 15
minutes early, but it's briefed only on its filed times. If it takes off sooner, it can meet a hazard
that isn't in its briefing.

**The allowance.** After a new route, an entry stays acknowledged, with its first `acknowledged_at`,
if it has as many passages as when it was acknowledged, and each `enter` and `leave`, as shown,
differs from then by no more than:
- 0.1 s, in its time after the departure,
- 0.00001°, in latitude and in longitude, and
- 0.1 m, in height.

That's always measured from what was acknowledged, so small changes can't add up. Briefings and
records show the new route's exact passages, and the entry's `revision` may change. An entry that has
reopened stays open until it's acknowledged. Acknowledging one that hasn't reopened changes nothing,
so the allowance is still measured from the first time. Delays and amendments get no allowance.

Records are kept on disk, where a year's take about 400 MB, and the store holds up to 350 MB more in
reserve. Earlier releases may refuse this one's data, so back it up first.

## When the server is full

`STET_MEMORY`, as in `STET_MEMORY=256M`, limits the server's memory. Without it, the limit is the
container's or the machine's.

| Once flights and notices together take | These get 507 `memory`, from anyone | At 256 MB, that's about |
|-|-|-|
| 45% of the limit | Filing a flight, or a new route that makes it larger | 15,000 flights of 200 waypoints |
| 47% | Posting a notice, or an amendment that makes it larger | 500 more notices of 100 corners and 400 periods |

So an officer can still post a notice when operators have filled the server. The rest is kept for the
store's cache of records, and for logins, briefings, acknowledgements and launches. From 256 MB up,
it has room for at least 200 logins and 1,000 acknowledgements. It isn't endless, so make room by
deleting landed flights and withdrawing old notices.

An earlier release could store more than that. Such data still opens, and takes no new flights until
it's below 45%. If notices take over 2% of the limit, it may take no new ones either. If officers had
filled it too, operators still can't log in. So raise `STET_MEMORY` when you upgrade a full server.

## Limits that may surprise you

- **A repeat under an `idempotency-key` doesn't always get the first reply.** It usually does, even
  once the flight has launched or been deleted, and the write is never done twice. There are three
  exceptions:
  - Once memory is half full, a reply of over 2,000 bytes isn't kept, and its repeat gets 409
    `already_done`.
  - A repeated delay gets 404 once its flight has been deleted.
  - A repeated join gets 403 `not_invited`. The first one made the account, so log in.
- **An amendment replaces the whole notice.** One that leaves out `details` erases them. One that
  includes `id` gets 400, so a notice can't be sent back just as it was read. Send only `revision`,
  `title`, `details`, `outline`, `heights` and `active`.
- **A full server can refuse even a shorter new route,** with 507 `memory`. A flight keeps the route
  that it was filed with as well as the new one, so it can take more memory than before. Cancelling
  another flight makes room.
- **A briefing is sent whole or not at all, and a small server refuses a large one sooner.** One that
  needs more than a request's 256 MiB of memory gets 507, and its operator has to shorten the route.
  That takes thousands of the largest notices on one route, or a hundred or so with thousands of
  passages each. At 256 MB, sixty notices with thousands of passages each got 507.
- **At 100 MB, a full server can refuse even the chief's login.** Give it at least 256 MB.
- **Two members' names can look the same,** as "ann" does with a Latin "a" and a Cyrillic "а". So copy
  a name from `GET /members` before you appoint or remove someone.

## What's proved, and what's only tested

`stet prove --thorough` checks the proofs, which hold for every input. `stet test --thorough --scripts`
runs the tests, which try many inputs, races and failures, but not all. The numbers below are those of
the rules in NOTES.md.

### What all of the proofs leave out

The proofs are about the flight as it's filed, in straight lines and on time. They don't cover a
request that runs out of memory or time. They take the server library's word for who is calling,
their role, and what the store holds.

Some are proved of every HTTP route, including any that's added later, and those say "no request".
The rest are about the functions that work out a briefing or clear a launch. It's only tested that
the routes give those functions the right flight, caller and time, and all the notices, oldest first.
It's also only tested that the routes accept valid requests, and save and send what was worked out.
For that, the whole server is compared with a plain model of two operators' flights and records,
after each of a run of actions.

### A briefing has just the conflicts, in order (rules 1 to 3)

**Proved.** A notice's passages cover every instant at which the flight is inside its outline, heights
and hours, boundaries included. They cover nothing else, apart from rounding outward to whole
microseconds, and no route or notice makes that search panic. The place shown for entering or leaving
is where the flight is at that time, to the last decimal. A briefing lists just the notices that have
a passage, each once, in the order that they're first met. Those that tie stay in the order in which
they were read from the store.

**Where the proofs stop.** "Inside an outline" means on an edge, or with an odd number of edges due
east (src/plane.stet). An instant is any fraction of a leg whose terms are at most 1.3e19, which has
room for every point at which a flight can meet a boundary.

**Only tested.** An outline that touches or crosses itself is refused. That's compared with a plain
model on every small outline, and on generated ones of up to 100 corners. No proof relies on it.

### Briefed means acknowledged, and only a changed entry reopens (rules 4, 5 and 14)

**Proved.** A flight is briefed exactly when each conflict's current revision has been acknowledged, or
kept by the allowance. No other revision can be acknowledged, and acknowledging an entry again changes
nothing. Amending a notice raises its revision exactly when it changes something. An entry's revision
changes exactly when its notice is revised, or a passage begins or ends in another place or at another
time after the departure.

A delay moves every waypoint by the same time, and changes nothing else about the route. After a delay
or a new route, an entry that hasn't changed stays acknowledged, with its first time. After a delay,
the acknowledgement of one that has changed or gone is dropped. An entry that a new route changes
stays acknowledged, with its first time, exactly when it's within the allowance of the revision that
was seen. No delay, new route or repeated acknowledgement changes which revision that is.

**Where the proofs stop.** They compare only where and when each passage begins and ends, so a new
route that differs in between stays acknowledged, however much it differs. They compare places as
they're shown, rounded to about a centimetre. Those about a new route suppose that no notice is given
twice, and those about the allowance suppose that comparing two entries doesn't panic. An entry's
revision is 128 bits of a SHA-256 hash, so two could match by a very remote chance.

**Only tested.** The comparison with the allowance's numbers is only tested. So is that the allowance
holds over a whole run of new routes, delays, amendments and acknowledgements, which is compared with
a plain model. A new route is refused as a filed one is, a refusal changes nothing, and nor does the
route that a flight already has. Requests that race can't leave a changed entry acknowledged, lose an
acknowledgement, or bring back a canceled flight.

### Who may change and see what (rule 6)

**Proved.** No request changes a notice unless it's an officer's, and a changed notice has a later
revision. No request changes a flight or its acknowledgements unless it's the operator's, except that
a removed member's flights are deleted. No request reads a flight or a record except as its operator
or as an officer, though the store itself reads each flight's size, and each launch's place in the
list. Looking up a flight by its id, to read or change it, gives an operator the same answer or the
same refusal whatever flights other operators have.

**Only tested.** No route, including the lists, tells one operator anything of another's flights or
records. Only a chief lists members, and appoints and dismisses officers.

### Nothing that's confirmed is lost (rule 7)

**Only tested.** Confirmed changes to notices, flights and acknowledgements survive crashes and disk
faults, and so do dismissals. A repeat under a key gets the first reply, within the limits above.

### Joining, removals and chiefs (rules 8 to 10)

**Proved.** No request makes or extends an invitation, or removes someone else's account, unless it's
a chief's. Nobody gets an account without using up an invitation that hasn't expired, unless the
settings name them. package.stet bans the library's other ways to make one. Deleting a removed
member's flights changes nobody else's flights, and no notice.

**Checked on every removal.** A removal that would leave no chief is undone.

**Only tested.** A join uses the code that was sent, a code lasts 48 hours, and it admits just one
operator through races, crashes and disk faults. A stranger can store nothing, and a join doesn't tell
them which names are taken.

A removal takes the member who was named, ends their tokens, and survives crashes. All of their
flights are deleted, in small steps, so a full server of 256 MB has room again within a minute, even
if it's killed meanwhile. A chief can remove just the chiefs who were made before them, and can
dismiss none. Chiefs who send every kind of write at once leave one of themselves.

### Launches and their records (rules 11 to 13)

**Proved.** A flight is cleared to launch only if it's planned, due and briefed. It has to be briefed
on the notices as they are when its record is saved, even if they changed during its search.
`wrong_status` and `not_due` are given exactly when they're the first refusal that applies, and
`not_briefed` only when it's true. The entries to be recorded are the briefing's, in its order, each
with the time that it was acknowledged.

No request files a flight that isn't planned, moves its status other than one step forward, or changes
its waypoints once it has launched. No request launches a flight without adding one record, which
belongs to its operator and has its waypoints and its time, and nothing else adds one. No request
changes a record or its entries, and only a chief deletes them.

**Only tested.** A briefed flight does get launched, and its record's entries are stored and sent
back. A launch leaves a planned flight with no record, or an airborne one with a whole record, even if
it meets crashes and disk faults, or races amendments, delays, new routes, cancellations or another
launch. One that's too large to record gets 507. An airborne flight can't be canceled, nor can its
operator leave, and a landed one can't be acknowledged. The filters on flights and the order of
launches are only tested too.

### A full or busy server (rule 15), and the other limits

**Proved.** No request's search for conflicts holds up other writes, except to acknowledge an entry,
which searches one notice, or to clear a launch, which searches at most eight on each try.

**Checked as it runs.** Every write is checked against the limits on how many notices and flights
there are. Every filing, new route, posting and amendment is checked against the share of memory that
those take, which is an estimate.

**Only tested.** Once a 256 MB server is full of flights, new routes, notices, amendments and cached
records, it still takes 200 logins and 1,000 acknowledgements, and a flight launches and lands. On a
full server, a briefing that takes most of a second reads the same, and a record of a million passages
is read and deleted. Briefings work with notices in half of memory.

Flights that take seconds to search can still be delayed, rerouted and listed. Such a new route or
launch doesn't hold up an officer, and isn't put off by one. Every route refuses a time outside the
years 0 to 9999.

A 256 MB server holds 10,001 records, and they survive a restart. A whole year's takes about a minute,
so that test is run by hand, after `stet build`:

    PROGRAM=tmp/main DATA=$(mktemp -d) PORT=8099 URL=http://127.0.0.1:8099 stet run slow/year_of_records.stet
