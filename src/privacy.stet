// Proves that asking for a flight by its id tells an operator nothing about anyone else's. Nothing
// calls this code. Lists of flights are only tested, in scenes/every_route.tests.
import error
import server/http
import server/private_rows { Private }
import server/saved_state { Tx }
import ./access { Role }
import ./flight { Flight }
import ./state { State }

type Outcome = given(Flight) | refused(error.Error)

fn outcome(ask: fn() -> Flight fails error.Error) -> Outcome {
  :given(ask() catch refusal { return :refused(refusal) })
}

// Filing, changing or canceling someone else's flight makes no difference to what an operator gets
// when they ask to read or change any flight, even to how they're refused.
pub fn other_flights_are_hidden(
  edit state: State,
  caller: http.SignedIn<Text>,
  tx: Tx,
  asked_id: Str,
  hidden_id: Str,
  replacement: Private<Flight>?,
) -> ProofOnly<Bool> fails nothing {
  claim result

  is_operator =
    caller.role == Role.operator.rank and tx.role == caller.role and tx.user_id == caller.id
  is_own = state.flights.get(hidden_id)?.owner == caller.id or replacement?.owner == caller.id
  if not is_operator or is_own { return proof_only(true) }

  read_before = outcome(() => access.flight_to_read(state, caller, asked_id))
  change_before = outcome(() => access.flight_to_change(state, tx, asked_id))
  match replacement {
    some(stored) => state.flights.put(hidden_id, stored)
    none => state.flights.remove(hidden_id)
  }

  read_after = outcome(() => access.flight_to_read(state, caller, asked_id))
  change_after = outcome(() => access.flight_to_change(state, tx, asked_id))
  proof_only(identical(read_before, read_after) and identical(change_before, change_after))
}
