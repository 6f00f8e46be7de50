# Notes

## Open questions about the spec
- **Does a delay change an entry just by moving its clock times?** We say no, or every delay would reopen every entry. An entry changes when a different stretch of the route is in conflict.
- **Does every amendment change a notice's entries?** We say yes, even if it only rewords the notice or moves a far corner, since the entry shows the whole notice and the operator has to acknowledge its current revision.
- **What are heights measured from?** We say mean sea level, in metres, for notices and routes alike. The service knows no terrain, so a crane's height above the ground has to be converted before it's posted.
- **What path joins two waypoints?** We say a straight line in latitude, longitude and height, at a steady speed, with no safety margin. A great circle strays from that by up to 2 m on a 10 km leg at latitude 45°, and 200 m on a 100 km leg, so long legs need waypoints along them.
- **Who are the operators and officers?** We say that anyone who can reach the service may join as an operator, and that a chief officer, named in the settings, appoints the safety officers.
- **Is a briefing a record of a past flight?** We say no. It always reflects the notices as they stand now, even after the flight has landed, because the service isn't told whether a flight left on time.

## Rules that must always hold
1. My briefing has every notice whose space my flight would enter, even if it only touches a boundary.
2. A notice is in my briefing only if I'd be inside its outline, its heights and its hours at the same moment.
3. My briefing lists the notices in the order that I'd meet them.
4. My flight is marked briefed only when I have acknowledged the current revision of every conflict.
5. A delay or an amendment reopens the entries that it changed, and no others.
6. Only I can change my flight or acknowledge its briefing, and only a safety officer can change a notice.
7. Nothing that the service has confirmed is lost in a crash.
