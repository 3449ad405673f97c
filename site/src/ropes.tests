import ./helpers { ropes_of }

// Expects the ropes to stand exactly on these two values.
fn expect_ropes_on(ropes: Ropes, low: Value, high: Value) {
  expect ropes.touches(low) and ropes.admits(low) and not ropes.admits(low - 1)
  expect ropes.touches(high) and ropes.admits(high) and not ropes.admits(high + 1)
  expect low == high or (ropes.admits(low + 1) and not ropes.touches(low + 1))
}

test "the mean's ropes use the sample standard deviation" {
  // The mean is 20. Dividing by n - 1 gives a deviation of 10, where n would give 8.2.
  expect_ropes_on(ropes_of([10, 20, 30], :mean, 10), 10, 30)
  expect_ropes_on(ropes_of([30, 10, 20], :mean, 25), -5, 45)
}

test "the median's ropes use the median distance from the median" {
  // The median is 4, and the distances are 0, 2, 3, 3 and 96.
  expect_ropes_on(ropes_of([100, 1, 4, 2, 7], :median, 30), -5, 13)

  // The median is 4.5, and the distances are 0.5, 0.5, 4.5 and 15.5.
  expect_ropes_on(ropes_of([0, 4, 5, 20], :median, 30), -3, 12)
}

test "the quartiles leave out the middle guest of an odd crowd" {
  // The halves are 1, 3, 4 and 6, 7, 50.
  expect_ropes_on(ropes_of([50, 1, 3, 4, 5, 6, 7], :quartiles, 15), -3, 13)

  // The halves are 2, 4 and 8, 14.
  expect_ropes_on(ropes_of([2, 4, 8, 14], :quartiles, 10), -5, 19)
}

test "a crowd that's all alike stands on both ropes" (rule: Rule, reach: Reach) {
  expect_ropes_on(ropes_of([7, 7, 7], rule, reach), 7, 7)
  expect_ropes_on(ropes_of([7], rule, reach), 7, 7)
}

test "a guest who is alone stays" (rule: Rule, reach: Reach, value: Value) {
  expect ropes_of([value], rule, reach).admits(value)
}

test "a tie is seen among values too large for floating point to square" {
  expect_ropes_on(
    ropes_of([999_999_999_001, 999_999_999_004, 999_999_999_007], :mean, 10),
    999_999_999_001,
    999_999_999_007,
  )
}

test "the fullest room with the widest values doesn't overflow" (rule: Rule) {
  crowd = List<Value>.filled_by(max_guests, i => if i % 2 == 0 { max_value } else { -max_value })
  expect ropes_of(crowd, rule, 50).admits(max_value)
}
