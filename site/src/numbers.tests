test "the usual ways to write a number" {
  expect read("172") == Written { digits: 172, places: 0 }
  expect read("-0.50") == Written { digits: -5, places: 1 }
  expect read("−.05") == Written { digits: -5, places: 2 }
  expect read("+100.") == Written { digits: 100, places: 0 }
  expect read("$1,200,300.25") == Written { digits: 120_030_025, places: 2 }
  expect read("12.5%") == Written { digits: 125, places: 1 }
}

test "what isn't a number is refused" {
  expect read(each("", "-", ".", "--1", "1.2.3", "1e5", "12cm", "1:30")) fails Misread.not_a_number
}

test "a comma that may be a decimal point is refused" {
  expect read(each("1,5", "0,125", "1,25", "1234,567", ",125")) fails Misread.unclear_comma
}

test "a number is refused rather than rounded" {
  expect read(each("1000000000000", "9".repeat(30), "1000.000000001")) fails Misread.too_many_digits
  expect read(each("0.0000000001", "1.{"1".repeat(30)}")) fails Misread.too_many_decimals
}

expect write(120_050, 2) == "1,200.50"
expect write(-5, 2) == "−0.05"

test "what's written reads back" (value: Value, places: Places) {
  expect read(write(value, places)).in_places(places) == value
}
