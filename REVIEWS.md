# Reviews

## 2027-01-08, at 7d74889 (changing a route)

I read all of the code, and ran `stet build`'s program on four cores. There are four bugs. None
loses data, misses a conflict or shows an operator what isn't theirs.

Below, "the zigzag" is `zigzag()` in test/built.stet, which has 200 waypoints, and "the comb" is its
`comb()` with one active period that covers the flight.

### Bugs, worst first

**1. On a nearly full server, a briefing that takes over 250 ms gets 500, so its flight can't launch.**
- Input: start with `STET_MEMORY=256M`. Post 1,001 notices whose outline is a circle of 100 corners,
  0.08° in radius, around latitude 0 and longitude 0.05. All reach from 0 to 120 m, but for one that
  reaches 600 m. Ann files the zigzag at 500 m, leaving in 14 minutes. Her briefing has one entry,
  is under 5 KB, and takes 0.5 s. Other operators then file 22,000 zigzags, which all get 201.
  She reads her briefing again, while the server is idle.
- Right answer: the same briefing. NOTES.md refuses only one that's too large for memory, and a full
  store "may still launch" a flight. The list and the launch make the same search, and still answer.
- It gave: 500 `over_cpu` after 0.26 s, every time, and after a restart too. It still worked at
  21,000 flights. Only the briefing gives the revision that she has to acknowledge, so her launch
  gets `not_briefed`. It worked again once the chief had removed a member with 10,000 flights.

**2. Adding a waypoint that's exactly on the route can reopen an entry.**
- Input: the ticket's crane, with every waypoint at latitude -1.95. Ann files from longitude 30.06 at
  1,590 m at 10:00:00 to 30.076 at 1,595 m at 10:01:20, and acknowledges the crane. She sends the
  same two waypoints, with 30.0608 at 1,590.25 m at 10:00:04 between them.
- Right answer: she's still briefed. The drone is in exactly the same place at every instant, and
  "changing my route never makes me acknowledge again an entry that it left as it was" (rule 5).
- It gave: an open entry with a new revision. She enters at 10:00:10 and 1,590.625 m on both routes,
  but that's shown as 1590.62 on the first and as 1590.63 on the second.

**3. Once memory is half full, a repeat under a key may not get the first reply.**
- Input: start with `STET_MEMORY=256M`, and file 15,000 zigzags. Ann sends a new route of 30
  waypoints under an `idempotency-key`, gets 200, and at once repeats it.
- Right answer: "A repeat under its key gets the first reply" (NOTES.md), as it did at 14,000.
- It gave: 409 `already_done`. A repeated filing of that route gets 409 too, and so never learns its
  flight's id. The server library documents this for replies of over 2,000 bytes, but neither
  NOTES.md nor README.md's routes do.

**4. On a 256 MB server, a briefing that's too large gets 503, and not 507.**
- Input: start with `STET_MEMORY=256M`, post 300 combs, file the zigzag, and read its briefing.
- Right answer: 507 (NOTES.md), which tells the operator to shorten the route. It does get 507 when
  `STET_MEMORY` isn't set.
- It gave: 503 `unavailable`, four times out of four on an idle server, which tells them to try again.
  In another run, 60 combs got 507, and then 120 got 500 `over_cpu`.

### For the owner to decide

I saw each of these. They look deliberate, but could hurt someone.
- **A route can change completely inside a notice and stay acknowledged** (NOTES.md's first open
  question). If the base itself is inside a wide notice, a round trip enters and leaves it at the
  base. I turned an 11 km trip east at 1,600 m into a 17 km trip south that climbs to 2,900 m, with
  the same duration, and it stayed briefed.
- **A chief who's been replaced keeps every power.** README.md says to replace one by starting with a
  new name. The old chief's token still made invitations, and the new chief got 403 for removing or
  dismissing them. That matters if a chief leaves on bad terms, or their password is stolen.
- **A delay that's repeated under its key gets 404 once the flight is deleted,** where a new route
  gets its first reply.

### What I tried, and found right
- 6,000 random new routes, delays, amendments and acknowledgements, with kills between them, on a
  coarse grid of boxes with many ties, touches and hovers. Passages and their order matched a separate
  model in exact fractions. An acknowledgement was kept just when its entry read the same, and each
  launch's record matched its briefing.
- 600 races of a launch, a delay and the same keyed route twice, and 15 kills during new routes.
- A keyed route that changes nothing, repeated after another change and after a restart. A key that's
  reused. A stranger, another operator and the chief, and a name taken over after a removal.
- Odd numbers, times, bodies, cursors and member names.
- Twelve slow briefings, new routes, delays, lists and launches at once. Others waited 0.4 s at most.
- 10,000 combs under the zigzag at 500 m, where a briefing took 20 s and a launch 10 s.
- Landing, cancelling, withdrawing, logging in, removing a member and restarting on a full store.

I didn't try a full disk or a power cut, or wait for an invitation to expire.

## 2027-01-08, at 3fc2c39 (a second look)

The code is the same as above, and I didn't repeat that review's bugs. I read all of the code but the
tests and lemmas, and looked where it hadn't: at full stores and disks, damaged files, upgrades and
the clock. There are three more bugs, all on a server whose memory is full. None loses data, misses a
conflict or shows an operator what isn't theirs.

Below, "fill the server" means that it was started with `STET_MEMORY=256M`, and that operators file
the zigzag until they get 507, which takes about 23,000 flights.

### Bugs, worst first

**1. On a full server an operator may be unable to log in, so their flight can't land.**
- Input: Ann launches a flight. Fill the server. An officer then files zigzags until they too get
  507, which takes about 1,800. Posting about 930 combs with 400 active periods does as well. Ann has
  logged out, and logs in with her right password to land the flight.
- Right answer: 200 and a token. A full store "still lets members leave or be removed, flights land"
  (NOTES.md), and she can't land or leave without one.
- It gave: 507 `memory`, and the same after 30 s and after a restart. The officer and the chief could
  log in, but get 403 for landing her flight, so it stays airborne. She got in once the chief had
  removed a member with 10,000 flights. A token that she already holds does still land it. The server
  library documents this limit on logins, but neither NOTES.md nor README.md does.

**2. On a full server, a page of notices or a briefing of a few megabytes gets 503.**
- Input: post 200 notices of four corners, each with daily hours for 365 days. Ann files a straight
  route through 150 of them. `GET /notices?limit=200` and her briefing both get 200. Fill the server,
  and read them again while it's idle.
- Right answer: "A page that's large or slow to work out ends early" (README.md), so a shorter page.
  And the same briefing, of about 4 MB, since NOTES.md refuses only one that needs over 256 MiB.
- It gave: 503 `unavailable` for both, and again 5 s later. A page of 100, and a briefing of 100
  entries, still worked. In a run with combs of 400 periods, once an officer had filled it further as
  in bug 1, even a plain `GET /notices` got 503. The last review's bug 4 has the same status, but for
  a briefing that never fitted.

**3. A full server makes invitations, and then tells whoever uses one to try again.**
- Input: fill the server. The chief sends `POST /invitations`, and someone joins with a good code.
- Right answer: "A full store refuses invitations and joins with 507" (NOTES.md).
- It gave: 201 for 100 invitations out of 100, and 503 `unavailable` for every join, also after a
  restart. So neither the chief nor the newcomer is told that the store is full.

### For the owner to decide

I saw each of these. They look deliberate, but could hurt someone.
- **A flight that launches early is briefed only on its filed times.** I launched one over 14 minutes
  before its departure, across a notice that was active then and ended 80 s before the departure. It
  got 201, and the notice is in neither its briefing nor its record. That's safe only if the drone
  waits on the ground until its departure, which NOTES.md doesn't say that it has to.
- **A full store refuses acknowledgements with 507,** whether its memory or its disk is full. An
  officer can still post a notice then. So a flight that it crosses can't launch, and one that's
  already airborne can't acknowledge it. Three operators can fill 256 MB within their own limits.
- **An amendment that leaves out `details` erases them.** Sending back a notice just as it was read
  gets 400 for its `id`, so an officer has to pick out the fields to send.
- **Two members' names can look the same.** "аnn" with a Cyrillic "а" joined beside "ann". The chief
  removes members by name, and a record names its operator in no other way.
- **A join that's repeated under its key gets 403 `not_invited`,** though the first made the account.
  Someone whose reply was lost is told to ask for another invitation, when they only need to log in.

### What I tried, and found right
- A full disk, by failing the built program's writes past a quota. Filing and launching got 507.
  Logging in, landing, cancelling, withdrawing, removing a member, and reading and deleting records
  all worked. Filing worked again once those had made room, and kills lost nothing.
- Each of the store's files but its reserves, cut in half, deleted or with a bit flipped, under 3,000
  records. It either had every flight and record, or refused to start. Those records were all still
  in the journal. A second copy on the same folder was refused, and a linked folder worked.
- Data from the builds at f0ace9e and 8818682. Acknowledgements, keys and a record were kept, and the
  flights could then be rerouted and launched. The old builds refused the upgraded data.
- In simulation: a power cut on a full disk, an invitation that expires while the server is down, a
  session that expires while its flight is airborne, and a record after 400 days.
- Leaving a full server with a session over ten minutes old, and leaving with 10,000 rerouted zigzags.
- 108 walks through the pages of airborne flights and of launches, while others were filed, launched,
  landed and deleted. None skipped or repeated a row.
- Briefings of 0.6 s beside twelve busy clients, and 40 of those at once, each followed by its launch.
- Unknown and repeated fields, odd titles, 29 odd names, a dismissed officer's keyed repeat, and a
  `CHIEF_NAME` that an operator already has.

I didn't try a real power cut, or damage to records that have moved out of the journal.
