// The set-ups that scenes start from. `main.with_server` has only the chief, `with_crew` adds three
// members, and the others add to that.
import server/scenarios { TestClient, checkpoint, move_clock, start, wait }
import ../notice { Hazard }
import ../route { Waypoint }
import ../samples { at, hazard }
import ../main { with_server }
import ./clinic { clinic_route }
import ./requests { acknowledge_all, file_flight, launch, log_in, post_notice, sign_up }

// Ann and Bo are operators, and Cy is an officer.
pub data Crew { chief: TestClient, ann: TestClient, bo: TestClient, cy: TestClient }

// Starts on the day of the flights.
pub fn with_crew(scene: fn(Crew), from: Str = "09:40:00") {
  with_server(() => {
    set_clock(at(from))
    crew = Crew {
      chief: log_in("chief"),
      ann: sign_up("ann"),
      bo: sign_up("bo"),
      cy: sign_up("cy"),
    }

    expect crew.chief.put("/officers/cy", "").status() == 204
    scene(crew)
  })
}

// Starts at 09:00. Cy has posted these notices, and Ann has filed a flight and acknowledged its
// briefing. The scene is given the flight's id.
pub fn with_briefed_flight(
  notices: [Hazard],
  scene: fn(Crew, Text),
  filed: List<Waypoint> = clinic_route("10:00:00"),
) {
  with_crew(crew => {
    for posted in notices { expect post_notice(crew.cy, posted).status() == 201 }
    flight = briefed_flight(crew.ann, filed)
    wait(1s)  // so that an acknowledgement that's made afresh has another time
    scene(crew, flight)
  }, from: "09:00:00")
}

// Runs the scene with no other notices, and again with enough that a launch searches them in a
// read, so that other requests can come before its change.
pub fn with_few_or_many_notices(scene: fn(Crew)) {
  count = each(0, 9)
  with_crew(crew => {
    for _ in 0..count { _ = post_notice(crew.cy, hazard("Far away", 11, 12)) }
    scene(crew)
  })
}

// Files a flight and acknowledges its briefing. Returns its id.
pub fn briefed_flight(
  operator: TestClient,
  filed: List<Waypoint> = clinic_route("10:00:00"),
) -> Text {
  flight = file_flight(operator, "Blood", filed).text_at("id")
  acknowledge_all(operator, flight)
  flight
}

// Moves the clock to 09:50, and launches the route. Returns its id.
pub fn airborne_flight(operator: TestClient) -> Text {
  flight = briefed_flight(operator)
  set_clock(at("09:50:00"))
  expect launch(operator, flight).status() == 201
  flight
}

// The settings add a chief each time that they give a new name.
pub fn add_chief(name: Str) {
  start(["CHIEF_NAME={name}", "CHIEF_PASSWORD={name} password"])
}

pub fn set_clock(to: Moment) { move_clock(to - Moment.from_ms(checkpoint().at)) }
