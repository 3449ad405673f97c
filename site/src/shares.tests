import ./helpers { percent_by_hand }

test "a half goes to the first of two, unless that would hide someone" {
  expect of_two(7, 1) == (88, 12) and of_two(1, 7) == (13, 87)
  expect of_two(199, 1) == (99, 1) and of_two(1, 199) == (1, 99)
  expect of_two(1, 0) == (100, 0) and of_two(2, 1) == (67, 33)
}

test "the first of two is rounded as it would be by hand, for every size of list" {
  for total in 1..=200 {
    for count in 0..=total {
      expect of_two(count, total - count).0 == percent_by_hand(count, total)
    }
  }
}

test "the middle of three groups takes up the slack" {
  expect of_three(1, 1, 1) == (33, 34, 33) and of_three(4, 1, 1) == (67, 16, 17)
  expect of_three(7, 0, 1) == (88, 0, 12) and of_three(0, 0, 1) == (0, 0, 100)
  expect of_three(199, 0, 1) == (99, 0, 1) and of_three(198, 1, 1) == (99, 0, 1)
  expect of_three(1, 198, 1) == (1, 99, 0)
}

test "a larger group never has a smaller percentage, for every size of list" {
  set_time_limit(120s)
  for total in 1..=200 {
    for a in 0..=total {
      for b in 0..=total - a {
        c = total - a - b
        (x, y, z) = of_three(a, b, c)
        expect (a - b) * (x - y) >= 0 and (b - c) * (y - z) >= 0 and (a - c) * (x - z) >= 0
      }
    }
  }
}
