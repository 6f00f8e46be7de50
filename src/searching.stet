// How a request searches for conflicts, which can take seconds. Every other write waits for a
// change to the store, so the search is done in a read, and the change only saves what it found.
import error
import server/http { Request, Response }
import server/saved_state { Tx }
import ./state { database, State }

// For a read that searches. Without a time limit of its own, a server that's short of memory would
// stop it after 250 ms.
pub const long_read = http.Options { time_limit: 30s }

// If the write is first, a repeat under a key or a refusal doesn't wait for a search, and a repeat
// doesn't need the flight to be there still. If the search is first, so are its refusals.
pub type First = write | search

// Searches and writes in turn, until a write answers with anything but `start_again`. Both
// functions are given what the latest search found, or none if there hasn't been one.
pub inline fn and_write<Found: Copy + Owned>(
  request: Request,
  first: First,
  search: pure fn(State, Found?) -> Found fails error.Error,
  write: fn(Found?) -> Response fails error.Error,
) -> Response {
  var found: Found? = none
  if first == :search { found = database.read(request, state => search(state, none)) }
  loop {
    response = write(found)
    if response.status != needs_search { return response }
    found = database.read(request, state => search(state, found))
  }
}

// What a change returns if it has no search to go on, or one that's out of date.
pub fn start_again(edit tx: Tx) -> Response {
  tx.rollback()
  http.empty(needs_search)
}

// This status is never sent. The library only lets a request write again after a change that has
// rolled back and answered with a 4xx.
const needs_search = 412
