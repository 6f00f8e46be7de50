// A limit of 10,000 bytes makes each percent 100.
fn allows(before: (Int, Int), after: (Int, Int), in_use: Int = 0) -> Bool {
  Memory { limit: 10_000, in_use }.allows(
    Rows { flights: before.0, notices: before.1 },
    Rows { flights: after.0, notices: after.1 },
  )
}

test "flights stop at the share that they have with notices, and notices a little later" {
  expect allows((0, 500), (4_000, 500)) and not allows((0, 500), (4_001, 500))
  expect allows((4_000, 500), (4_000, 700)) and not allows((4_000, 500), (4_000, 701))
}

test "flights that are already over the share leave an officer room for notices" {
  expect allows((6_800, 0), (6_800, 200), in_use: 7_500)
  expect not allows((6_800, 0), (6_800, 201), in_use: 7_500)
}

test "whatever has taken memory, flights and then notices stop before acknowledgements would" {
  expect allows((0, 0), (1, 0), in_use: 7_500) and not allows((0, 0), (1, 0), in_use: 7_501)
  expect allows((0, 0), (0, 1), in_use: 7_600) and not allows((0, 0), (0, 1), in_use: 7_601)
}

test "a change that adds nothing is allowed, however full memory is" {
  expect allows((6_000, 2_000), (each(0, 6_000), each(0, 2_000)), in_use: 9_000)
}
