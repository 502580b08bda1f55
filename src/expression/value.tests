test "counts and times are rounded, and checked for range" {
  expect Value.amount(2.5).as_count(0) == 3 and Value.amount(0.4).as_milliseconds() == 0
  expect Value.amount(0.4).as_count(1) fails BadValue { .. }
  expect Value.amount(1.0e17).as_count(0) fails BadValue { .. }
  expect Value.amount(-1.0).as_milliseconds() fails BadValue { .. }
  expect Value.amount(1.0e17).as_milliseconds() fails BadValue { .. }
}
