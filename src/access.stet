// Who may do what. Handlers don't test the caller themselves.
import error
import server/http

// Each role may do all that the ones above it may. The number is what's stored with a member.
pub table Role | rank: Int {
  operator     | 0
  officer      | 1
  chief        | 2
}

pub fn is_officer(rank: Int) -> Bool { rank >= Role.officer.rank }

pub fn check_chief(officer: http.Staff<Text>) {
  if officer.role < Role.chief.rank { fail error.forbidden("Only the chief officer may do that.") }
}
