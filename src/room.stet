// How much of memory flights and notices may take, so that a full server still lets an operator log
// in, be briefed and land.
//
// The library refuses an acknowledgement once 77% of memory is in use, and a login at 78%, but lets
// staff fill 80%. Stopping just short of those isn't enough, since reading records can later add
// 14% to the store's cache, which doesn't shrink. So the rows get a fixed share. On a 256 MB
// server, the program takes 7% more, and the index of a year's records 6%.
import bytes
import error
import runtime
import server/http { Request, Response }
import server/saved_state
import ./state { database, State }

// These are percentages of the memory limit.
const share_for_rows = 45
const spare_for_notices = 2

// These only apply if the share doesn't hold memory down, as with data from a larger server.
const most_in_use_for_flights = 75
const most_in_use_for_notices = 76

// About how many bytes a row takes in the store, with its key and its index entries. The numbers
// were measured, on flights and notices of all sizes.
pub fn size_of<Row: Owned>(row: Row) -> Size {
  (bytes.memory_size(row) else panic("a row can be measured")) * 17 / 16 + 200
}

// In bytes.
data Memory { limit: Int, in_use: Int }
data Rows { flights: Int, notices: Int }

fn Memory.percent(self, count: Int) -> Int { @limit / 100 * count }

// A change that adds nothing is always allowed.
fn Memory.allows(self, before: Rows, after: Rows) -> Bool {
  share = @percent(share_for_rows)
  fits_flights =
    after.flights + after.notices <= share and @in_use <= @percent(most_in_use_for_flights)

  // Flights may already be over the share, but can't take what's kept for notices.
  fits_notices = min(after.flights, share) + after.notices <= share + @percent(spare_for_notices)
    and @in_use <= @percent(most_in_use_for_notices)

  (after.flights <= before.flights or fits_flights)
    and (after.notices <= before.notices or fits_notices)
}

// Returns none if there's no limit.
fn memory_now() -> Memory? {
  Memory { limit: try runtime.read(:memory_limit), in_use: try runtime.read(:memory_long_lived) }
}

fn rows_in(state: State) -> Rows {
  Rows {
    flights: state.flights.sum_by(it => it.size, all_rows),
    notices: state.notices.sum_by(it => it.size, all_rows),
  }
}

// The one key of a table's `size` index.
pub const all_rows = 0

// Like `database.write`, but gives 507 if the change adds more than there's room for.
pub inline fn write(
  request: Request,
  by: any saved_state.Author,
  change: saved_state.Edit<State, Response>,
) -> Response {
  memory = memory_now()
  database.write(request, by, (state, tx) => {
    before = rows_in(state)
    response = change(edit state, edit tx)
    if memory is some(limited) and not limited.allows(before, rows_in(state)) {
      full = error.new(507, "flights and notices have all the memory that they may", code: "memory")
      fail error.with_client_message(full, "there's no room to save it")
    }

    response
  })
}
