test "two or more consecutive numbers make a range, with no thousands commas" {
  expect text(of([])) == ""
  expect text(of([1, 4, 5, 6])) == "1, 4-6"
  expect text(of([1, 2, 999, 1000, 1002])) == "1-2, 999-1000, 1002"
}
