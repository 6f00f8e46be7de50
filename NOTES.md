# Notes

There are no open questions about the spec.

## Rules that must always hold
1. My briefing has every notice whose space my flight would enter, even if it only touches a boundary.
2. A notice is in my briefing only if I'd be inside its outline, its heights and its hours at the same moment.
3. My briefing lists the notices in the order that I'd meet them.
4. My flight is marked briefed only when I have acknowledged the current revision of every conflict. An entry that a new route kept within the allowance counts as the one that I acknowledged.
5. A delay or an amendment reopens the entries that it changed, and no others. A new route never reopens an entry that's within the allowance of what I acknowledged, and always reopens one that's outside it.
6. Only I can change my flight or acknowledge its briefing, and only a safety officer can change a notice. The one exception is that a chief can remove me, which deletes my flights.
7. Nothing that the service has confirmed is lost in a crash.
8. Nobody gets an account unless a chief invited them or the settings name them, and one invitation never admits two.
9. Only a chief can remove someone else, and only a later chief can remove a chief. A removal touches nobody else's flights and no notice.
10. Once the base has a chief, no request, or race of requests, leaves it without one.
11. My flight launches only if I've acknowledged the current revision of every conflict at that instant, even if a notice is being posted or amended just then.
12. Every launch has exactly one record, even through a crash. It says what I was told at launch, never changes, and only a chief can delete it.
13. Once my flight has launched, its route and times never change.
14. A change of route that's refused leaves my flight and its acknowledgements as they were.
15. A server that's full of flights still lets me log in, be briefed and land.

## Other rules
These are the ones that neither SPEC.md nor README.md gives.

### Members
- An invitation lasts 48 hours, even if the chief who made it has left. Without a good one, a join gets 403 `not_invited` whatever its name and password, and a join that's refused for those doesn't use it up.
- Leaving needs the password once a session is ten minutes old. That's checked first, then that none of the member's flights is airborne, and then that another chief remains.
- When a member leaves or is removed, their tokens stop at once, and their flights are gone within a minute, even if the service restarts. Their notices stay, and whoever later takes their name inherits nothing.
- Chiefs whom an earlier release made are equals, so it takes a newer one to remove them.

### Places and times
- The service knows no terrain, so a crane's height above the ground has to be converted before it's posted. Heights run from -1,000 to 100,000 m.
- A position or a height with too many decimal places is refused, and not rounded. Nothing may lie on a pole or the 180th meridian, or cross that meridian.
- Times have to be within the years 0 to 9999 in UTC, even after a delay. Digits beyond a microsecond are dropped, and a leap second is read as the second after it.

### Notices and flights
- An outline is a polygon of 3 to 100 corners, which may be concave but can't touch or cross itself. It may end by repeating its first corner, which isn't counted. To cover a circle, draw a polygon around it.
- Active hours are 1 to 400 periods, in any order, which may overlap. Daily hours are one period for each day.
- A route has 2 to 200 waypoints, each later than the one before. Two in the same place are a hover.
- A leg is a straight line in latitude, longitude and height, at a steady speed, with no safety margin. A great circle strays from that by up to 2 m on a 10 km leg at latitude 45°, and 200 m on a 100 km leg, so long legs need waypoints along them.
- There may be 10,000 notices, and 10,000 flights for each operator. A title or a label has at most 200 bytes, and details 4,000.
- Notices and flights may be in the past, and stay until they're deleted.

### Briefings
- A briefing shows the notices as they stand now, even after the flight has launched or landed. So withdrawing a notice, which deletes it, removes its entries from every briefing. An airborne flight's entries can be acknowledged, and a landed one's can't.
- Notices that are first met in the same microsecond are listed oldest first. A passage's times are rounded outward to whole microseconds, and passages that then touch are shown as one.
- A flight with no conflicts is briefed, with nothing to acknowledge. Being briefed isn't clearance to fly.
- An entry changes when its notice is revised, or when a passage begins or ends at another time after the departure, or at another position or height, to the last decimal that's shown. It then has another revision, even if the allowance keeps it acknowledged. Otherwise it keeps its revision. An entry that goes away and comes back has to be acknowledged again.
- Any amendment that changes a notice revises it, even if it only rewords it or moves a far corner. One that changes nothing makes no new revision.

### Delays and new routes
- Either may move the departure earlier as well as later. A new route gets the allowance even if it only moves the clock. A delay is compared with the entry as it was just before, so one that changes nothing keeps an entry that's within the allowance.
- A new route is checked for its form first, then for who sent it, and then for the flight's status, though a launched flight gives 200 to the route that it already has. A delay is checked for whether the sender can see the flight, then for its years, then for who sent it, and then for the flight's status.
- A new route is searched against the notices that were acknowledged, and so is the earlier route for each entry that changes. If that takes over 30 s, as it does for thousands of them with thousands of passages each, the change gets 503.

### Launches and records
- A launch is judged at the instant that it's saved, which is its `launched_at`, in whole milliseconds. So one whose search for conflicts runs past the departure gets `not_due`. That search holds up no other request, though saving a record of tens of megabytes makes other writes wait for a few tenths of a second.
- A launch that can't be recorded whole gets 507, and the flight stays planned. That happens if the disk is full, or the record would take over 64 MiB or more memory to save than there is.
- A flight stays airborne until its operator lands it, however late it is, and that's also how a scrubbed launch ends.
- A record outlasts its notices, its flight and its operator's account. It belongs to that account and not to its name. Deleting it leaves the flight as it is, so the flight can't launch again. A record is gone at once, and a read of it that's under way breaks off.
- Records don't count toward an operator's 10,000 flights, and a year of 200 a day has to fit a 256 MB server.

### A full store
- A server that's full of flights or notices refuses only what adds to them, so a delay, or a new route or an amendment that takes no more memory, still works. Invitations and joins are refused only if the disk is full, or memory is fuller than flights and notices can now make it. However full its memory or its disk is, the store uses its reserve to let members leave or be removed and delete their flights, operators acknowledge and land, and a chief delete a record.
