test "an axis places values in proportion" {
  axis = Axis { low: -10.0, high: 30.0, left: 100.0, right: 500.0 }
  expect [-10.0, 0.0, 30.0].map(value => axis.x(value)) == [100.0, 200.0, 500.0]
  expect axis.ticks(0) == [-10, 0, 10, 20, 30]
  expect axis.ticks(9) == [0, 20]
}

test "a number that an edge would cut is left off, but its tick stays" {
  axis = Axis { low: 2007.0, high: 2010.0, left: 19.0, right: 401.0 }
  expect axis.number_line(0, 420.0).map(tick => tick.label) == [none, "2,008", "2,009", none]
}

test "a single value stands in the middle" {
  axis = Axis.showing([7.0], 0.0, 400.0)
  expect axis.x(7.0) == 200.0
  expect axis.ticks(0) == [5, 6, 7, 8, 9]
}

test "an axis shows every value that it's made for" (a: i32, b: i32) {
  axis = Axis.showing([F64(a), F64(b)], 0.0, 800.0)
  expect [a, b].all(value => axis.low <= F64(value) <= axis.high)
  expect 2 <= axis.ticks(0).size <= 15
}
