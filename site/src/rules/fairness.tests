test "counts that are positive and within one of each other are fair" {
  expect judge([1]) == :fair
  expect judge([3, 3, 3]) == :fair
  expect judge([4, 5, 4, 5]) == :fair
}

test "a guest with no visit spoils dinner, however even the counts are" {
  expect judge([0, 0, 0]) == :left_out([0, 1, 2])
  expect judge([1, 0, 1]) == :left_out([1])
  expect judge([9, 0, 1, 0]) == :left_out([1, 3])
}

test "a gap of two is uneven, even if neighbors differ by only one" {
  expect judge([2, 3, 4, 3]) == :uneven(favored: 2, slighted: 0)
  expect judge([7, 1, 7, 1]) == :uneven(favored: 0, slighted: 1)
}
