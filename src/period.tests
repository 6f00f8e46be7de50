import ./samples { period }

test "periods that overlap or touch are joined, in whatever order they come" {
  given = [
    period("12:00:00", "13:00:00"),
    period("08:00:00", "11:00:00"),
    period("09:00:00", "10:00:00"),
    period("11:00:00", "11:59:59.999999"),
  ]
  expect merged(given) == [period("08:00:00", "11:59:59.999999"), period("12:00:00", "13:00:00")]
  expect merged([]) == []
}
