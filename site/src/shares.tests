import ./helpers { by_hand }

test "a half goes to the first of two, unless that would hide someone" {
  expect of_two(7, 1) == (88, 12) and of_two(1, 7) == (13, 87)
  expect of_two(199, 1) == (99, 1) and of_two(1, 199) == (1, 99)
  expect of_two(1, 0) == (100, 0) and of_two(2, 1) == (67, 33)
}

test "the first of two is rounded as it would be by hand, for every size of list" {
  for total in 1..=200 {
    for count in 0..=total {
      expect of_two(count, total - count).0 == by_hand(count, total)
    }
  }
}
