// The refusals that no one handler owns, and how any refusal is sent.
import error
import server/http { Request, Response }
import ./flight { Status }

pub fn wrong_status(status: Status) -> error.Error {
  error.conflict("That can't be done to a flight that's {status}.", code: "wrong_status")
}

// Makes the response to every failure, including the library's.
pub fn response_to(request: Request, failure: error.Error) -> Response {
  http.coded_errors(request, record_too_large(request, failure) else failure)
}

// The library gives 413 or 422 to a change that takes too much memory, disk or time. For a launch,
// that means that its record is too large. The library may stop the request to do so, so the
// launch's own handler can't catch it.
fn record_too_large(request: Request, failure: error.Error) -> error.Error? {
  is_over_a_limit = failure.status is 413 | 422 and http.refusal_of(failure) is none
  if not is_over_a_limit or request.route() != "/flights/:id/launch" { return none }

  too_large = error.new(507, code: "record_too_large")
  error.with_client_message(too_large, "The briefing is too large to record. File a shorter route.")
}
