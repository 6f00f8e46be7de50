import random
import tasks

// Each row is how long it takes to work out, and its item is its id.
fn slow_page(rows: store.Table<Int, Duration>, query: PageQuery) -> store.Page<Int> {
  page = rows.all().page(query.from, query.limit, (id, _) => id)
  for (_, cost) in rows.get_all(page.items) { _ = tasks.sleep(cost) }
  page
}

test "however slow its rows are, a page comes soon, and the pages have each row once" (seed: u64) {
  var rng = random.new(seed), rows = store.Table<Int, Duration>()
  slowest_ms = [1, 30, 1_000, 10_000][rng.below(4)]
  for id in 0..rng.below(300) { rows.put(id, rng.below(slowest_ms) * 1ms) }

  var query = PageQuery { limit: 1 + rng.below(200) }, listed = List<Int>()
  loop {
    started = Clock.monotonic()
    page = fill(query, one => slow_page(rows, one))
    taken = Clock.monotonic() - started
    expect taken <= 2s + slowest_ms * 1ms and page.items.size <= query.limit
    listed.extend(page.items)
    query.from = page.next else break

    // Only the last page is short for any other reason.
    expect page.items.size == query.limit or taken >= 2s
  }

  expect listed == rows.all().keys()
}
