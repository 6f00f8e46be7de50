# Notes

## Open questions about the spec
- **If I acknowledge an entry again after a new route has moved it within the allowance, is the allowance then measured from there?** We say no: it already counts as acknowledged, so doing that again changes nothing, just as it keeps the first `acknowledged_at`.

## Rules that must always hold
1. My briefing has every notice whose space my flight would enter, even if it only touches a boundary.
2. A notice is in my briefing only if I'd be inside its outline, its heights and its hours at the same moment.
3. My briefing lists the notices in the order that I'd meet them.
4. My flight is marked briefed only when I have acknowledged the current revision of every conflict. An entry that a new route kept within the allowance counts as the one that I acknowledged.
5. A delay or an amendment reopens the entries that it changed, and no others. A new route never reopens an entry that's within the allowance of what I acknowledged, and always reopens one that's outside it.
6. Only I can change my flight or acknowledge its briefing, and only a safety officer can change a notice. The one exception is that a chief can remove me, which deletes my flights.
7. Nothing that the service has confirmed is lost in a crash.
8. Nobody gets an account unless a chief invited them or the settings name them, and one invitation never admits two.
9. Only a chief can remove someone else, and only a later chief can remove a chief. A removal touches nobody else's flights and no notice.
10. Once the base has a chief, no request, or race of requests, leaves it without one.
11. My flight launches only if I've acknowledged the current revision of every conflict at that instant, even if a notice is being posted or amended just then.
12. Every launch has exactly one record, even through a crash. It says what I was told at launch, never changes, and only a chief can delete it.
13. Once my flight has launched, its route and times never change.
14. A change of route that's refused leaves my flight and its acknowledgements as they were.
15. A server that's full of flights still lets me log in, be briefed and land.

## Other rules
- An invitation admits one operator, until 48 hours after it was made, even if the chief who made it has left. Without a good one, a join gets 403 `not_invited` whatever its name and password, and a join that's refused for those doesn't use it up. Accounts from before there were invitations stay.
- A removed member's tokens stop at once, and whoever later takes their name inherits nothing. A chief can't be dismissed or made an officer, but may leave while another remains. Chiefs whom an earlier release made are equals, so it takes a newer one to remove them.
- Leaving needs the password once a session is ten minutes old. That's checked first, then that none of the member's flights is airborne, and then that another chief remains. A chief can remove a member whose flight is airborne, with no warning.
- An acknowledgement may use the reserve that the store keeps for when its memory or its disk is full, as a landing does.
- A server that's full of flights or notices refuses only what adds to them, so a delay, or a new route or an amendment that takes no more memory, still works. A flight keeps the route that it was filed with, so even a shorter new one can take more. A repeat under a key still gets its first reply.
- However full the store is, it lets members leave or be removed, flights land, and a chief delete a record. Invitations and joins are refused only if the disk is full, or memory is fuller than flights and notices can now make it.
- The flights of anyone who leaves or is removed are gone within a minute, however full the store is, and even if the service restarts.
- Heights are metres above mean sea level, for notices and routes alike. The service knows no terrain, so a crane's height above the ground has to be converted before it's posted.
- A leg is a straight line in latitude, longitude and height, at a steady speed, with no safety margin. A great circle strays from that by up to 2 m on a 10 km leg at latitude 45°, and 200 m on a 100 km leg, so long legs need waypoints along them.
- A delay that only moves an entry's clock times doesn't reopen it. One that puts a different stretch of the route in conflict does.
- A new route changes an entry if any passage begins or ends at another time after the departure, or at another position or height, to the last decimal that's shown. The entry then has another revision, and the old one gets `stale_revision`. That's so even if it stays acknowledged. An entry that it leaves as it was keeps its revision, and what it does between entering and leaving reopens nothing.
- A new route gets the allowance even if it only moves the clock. A delay is compared with the entry as it was just before, so one that changes nothing keeps an entry that's within the allowance.
- A new route is searched against the notices that were acknowledged, and so is the earlier route for each entry that changes. If that takes over 30 s, as it does for thousands of them with thousands of passages each, the change gets 503.
- Any amendment that changes a notice reopens its entries, even if it only rewords it or moves a far corner.
- A briefing shows the notices as they stand now, even after the flight has landed.
- An outline is a polygon of 3 to 100 corners, which may be concave but can't touch or cross itself. It may end by repeating its first corner, which isn't counted. To cover a circle, draw a polygon around it.
- Nothing may lie on a pole or the 180th meridian, or cross that meridian.
- Heights run from -1,000 to 100,000 m. A position or a height with too many decimal places is refused, and not rounded.
- Active hours are 1 to 400 periods, in any order, which may overlap. Daily hours are one period for each day.
- A route has 2 to 200 waypoints, each later than the one before. Two in the same place are a hover.
- A notice has one entry, however many times the flight passes through it. Notices that are first met in the same microsecond are listed oldest first.
- A passage's times are rounded outward to whole microseconds, and passages that then touch are shown as one.
- A flight with no conflicts is briefed, with nothing to acknowledge. Being briefed isn't clearance to fly.
- An amendment that changes nothing makes no new revision. Withdrawing a notice deletes it, and removes its entries from every briefing.
- An entry that goes away and comes back has to be acknowledged again.
- Times have to be within the years 0 to 9999 in UTC, even after a delay. Digits beyond a microsecond are dropped, and a leap second is read as the second after it.
- A planned flight's departure may be moved earlier as well as later, by a delay or a new route. A new route is checked for its form first, then for who sent it, and then for the flight's status. A repeat under its key gets the first reply, even once the flight has launched or been deleted.
- Notices and flights may be in the past, and stay until they're deleted. An officer's notices outlast their account.
- There may be 10,000 notices, and 10,000 flights for each operator. Records don't count, and a year of 200 a day has to fit a 256 MB server. A title or a label has at most 200 bytes, and details 4,000.
- A briefing is never paged, so it's sent whole or not at all. One too large for a request's 256 MiB of memory, which takes thousands of the largest notices on one route or a hundred or so with thousands of passages each, gets 507, and its operator has to shorten the route.
- A flight is `planned`, then `airborne`, then `landed`, and never goes back. Only its operator lands it, however late it is, and that's also how a scrubbed launch ends.
- A launch is judged at the instant that it's saved, which is its `launched_at`, in whole milliseconds. So one whose search for conflicts runs past the departure gets `not_due`. That search holds up no other request, though saving a record of tens of megabytes makes other writes wait for a few tenths of a second.
- A launched flight gives 200 to the route that it already has, and 409 `wrong_status` to any other.
- An airborne flight can't be delayed, rerouted or cancelled, but its briefing stays live and can be acknowledged. A landed one can be deleted, but not delayed, rerouted or acknowledged.
- A launch that can't be recorded whole gets 507, and the flight stays planned. That happens if the disk is full, or the record would take over 64 MiB or more memory to save than there is. Records are on disk, so a store whose memory is full of flights may still launch one.
- A record outlasts its notices, its flight and its operator's account. It belongs to that account and not to its name. Deleting it leaves the flight as it is, so the flight can't launch again. A record is gone at once, and a read of it that's under way breaks off.
