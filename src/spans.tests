test "two or more consecutive numbers make a range, with no thousands commas" {
  expect text(of([])) == ""
  expect text(of([1, 4, 5, 6])) == "1, 4-6"
  expect text(of([1, 2, 999, 1000, 1002])) == "1-2, 999-1000, 1002"
}

type Small = Int where 0 <= it <= 12

test "spans have the numbers that they were made of" (given: List<Small>) {
  rising = Set.of(given.map(number => Size(number))).keys().sorted()
  expect numbers(of(rising)) == rising
}

test "the gaps are the numbers that are left out" (given: List<Small>, last: Small) {
  rising = given.map(number => Size(number)).sorted()
  highest = max(rising.last() else 0, last)
  left_out = List.filled_by(highest, at => Size(at + 1)).filter(number => not rising.has(number))
  expect gaps(rising, last) == of(left_out)
}

test "a gap may be too wide to count through" {
  expect text(gaps([2], 1 << 56)) == "1, 3-72057594037927936"
}
