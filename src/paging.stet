// Lists of rows, a page at a time.
import tasks
import server/http
import server/store

pub type PageSize = Int where 1 <= it <= 200

// `from` is the `next` of the page before.
pub data PageQuery is http.Query { from: Text = "", limit: PageSize = 50 }

const time_to_fill = 2s

// Makes a page of items that may be slow to work out, by asking for them one at a time. If that
// takes too long the page ends early, so the caller can always go on to the next. A filter may
// leave out thousands in a row, so other requests get their turns in between.
pub fn fill<Item: Copy + Owned, E>(
  query: PageQuery,
  page_for: fn(PageQuery) -> store.Page<Item> fails E,
) -> store.Page<Item> {
  deadline = Clock.monotonic() + time_to_fill
  var page = page_for(PageQuery { ..query, limit: 1 })
  while page.items.size < query.limit and Clock.monotonic() < deadline and tasks.yield_now() {
    more = page_for(PageQuery { from: page.next else break, limit: 1 })
    page.items.extend(more.items)
    page.next = more.next
  }

  page
}
