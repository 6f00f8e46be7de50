# Airspace notices

An HTTP service that tests posted hazards against delivery drone routes in position, height and
time, and gives each operator a briefing to acknowledge.
