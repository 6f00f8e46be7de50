# Notes

## Open questions about the spec
- **Does a delay change an entry just by moving its clock times?** We say no, or every delay would reopen every entry. An entry changes when a different stretch of the route is in conflict.
- **Does every amendment change a notice's entries?** We say yes, even if it only rewords the notice or moves a far corner, since the entry shows the whole notice and the operator has to acknowledge its current revision.
- **What are heights measured from?** We say mean sea level, in metres, for notices and routes alike. The service knows no terrain, so a crane's height above the ground has to be converted before it's posted.
- **What path joins two waypoints?** We say a straight line in latitude, longitude and height, at a steady speed, with no safety margin. A great circle strays from that by up to 2 m on a 10 km leg at latitude 45°, and 200 m on a 100 km leg, so long legs need waypoints along them.
- **Who are the operators and officers?** We say that anyone who can reach the service may join as an operator, and that a chief officer, named in the settings, appoints the safety officers.
- **Should joining need approval, and should the chief be able to remove an operator?** Today neither is so. Each account can store about 75 MB of flights, so a stranger with five accounts fills a 512 MB server in a minute. Officers can still post notices then, but operators get 507 when they file or acknowledge, and only the stranger can delete those flights. Until this is settled, run the service where only the base's staff can reach it.
- **May the chief delete their own account?** Today they may. Nobody can then appoint or dismiss an officer until the service is started with a new `CHIEF_NAME`, and anyone may join as an operator under the old name. The alternative is to refuse, but one chief can't dismiss another, so it's the only way to retire one.
- **Should a briefing come in pages?** We say no, so that nobody takes part of one for the whole. An operator whose briefing is too large to send (see below) has to file a shorter route.
- **Is a briefing a record of a past flight?** We say no. It always reflects the notices as they stand now, even after the flight has landed, because the service isn't told whether a flight left on time.

## Rules that must always hold
1. My briefing has every notice whose space my flight would enter, even if it only touches a boundary.
2. A notice is in my briefing only if I'd be inside its outline, its heights and its hours at the same moment.
3. My briefing lists the notices in the order that I'd meet them.
4. My flight is marked briefed only when I have acknowledged the current revision of every conflict.
5. A delay or an amendment reopens the entries that it changed, and no others.
6. Only I can change my flight or acknowledge its briefing, and only a safety officer can change a notice.
7. Nothing that the service has confirmed is lost in a crash.

## Other rules
- An outline is a polygon of 3 to 100 corners, which may be concave but can't touch or cross itself. It may end by repeating its first corner, which isn't counted. To cover a circle, draw a polygon around it.
- Nothing may lie on a pole or the 180th meridian, or cross that meridian.
- Heights run from -1,000 to 100,000 m. A position or a height with too many decimal places is refused, and not rounded.
- Active hours are 1 to 400 periods, in any order, which may overlap. Daily hours are one period for each day.
- A route has 2 to 200 waypoints, each later than the one before. Two in the same place are a hover.
- A notice has one entry, however many times the flight passes through it. Notices that are first met in the same microsecond are listed oldest first.
- A passage's times are rounded outward to whole microseconds, and passages that then touch are shown as one.
- A flight with no conflicts is briefed, with nothing to acknowledge. Being briefed isn't clearance to fly.
- An amendment that changes nothing makes no new revision. Withdrawing a notice deletes it, and removes its entries from every briefing.
- An entry that goes away and comes back has to be acknowledged again.
- Times have to be within the years 0 to 9999 in UTC, even after a delay. Digits beyond a microsecond are dropped, and a leap second is read as the second after it.
- A departure may be moved earlier as well as later. To change the path, cancel the flight and file another.
- Notices and flights may be in the past, and stay until they're deleted. An officer's notices outlast their account.
- There may be 10,000 notices, and 10,000 flights for each operator. A title or a label has at most 200 bytes, and details 4,000.
- A briefing is sent whole or not at all. One too large for a request's 256 MiB of memory, which takes thousands of the largest notices on one route or a hundred or so with thousands of passages each, gets 507.
