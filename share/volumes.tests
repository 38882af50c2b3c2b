expect missing(6, [5, 1, 2, 2, 9]) == [3, 4, 6]
expect missing(2, [1, 2]).is_empty()
expect present(6, [5, 1, 2, 2, 9, 0]) == [1, 2, 5]

test "shelves match if they make a set together, even with volumes in common" {
  expect is_match(4, [1, 2], [3, 4])
  expect is_match(4, [3, 1, 2], [2, 3, 4])
}

test "shelves don't match if they leave a gap, or if one is complete already" {
  expect not is_match(4, [1, 2], [2, 3])
  expect not is_match(4, [2, 3], [3, 4])
  expect not is_match(4, [1, 2, 3, 4], [1]) and not is_match(4, [1], [1, 2, 3, 4])
}

test "shelves match partly if each adds to the other, and they still leave gaps" {
  (first, second) = ([3, 1, 2], [3, 4, 6])
  expect is_partial_match(8, first, second) and gaps(8, first, second) == [5, 7, 8]
  expect to_buy(8, first, second) == [4, 6] and to_buy(8, second, first) == [1, 2]
  expect not is_partial_match(4, [1, 2], [3, 4])
}

test "shelves can't settle if one has everything on the other" {
  expect not can_settle(4, [1, 2], [1, 2, 3]) and not can_settle(4, [1, 2, 3], [1, 2])
  expect not can_settle(4, [1, 2], [2, 1]) and not can_settle(4, [], [1])
  expect not can_settle(4, [1, 9], [1, 2])
}

expect ranges([1, 2, 3, 5, 8, 9]) == "1–3, 5, 8–9"
expect describe([]) == "no volumes"
expect describe([4]) == "volume 4"
expect describe([2, 4]) == "volumes 2, 4"
