const lowest = i32.min_value()

test "each operator, worked by hand" {
  expect Unary.all.map(op => op.apply(-7)) == [7, 7, 0]
  expect Unary.all.map(op => op.apply(7)) == [-7, 7, 0]
  expect Unary.all.map(op => op.apply(0)) == [0, 0, 1]
  expect Binary.all.map(op => op.apply(-7, 3))
    == [-4, -10, -21, -2, -1, -7, 3, 1, -5, -6, -56, -1, 0, 1, 1, 1, 0, 0]
  expect Binary.all.map(op => op.apply(2, 2))
    == [4, 0, 4, 1, 0, 2, 2, 2, 2, 0, 8, 0, 1, 0, 0, 1, 0, 1]
}

test "dividing by zero gives zero" (value: i32) {
  expect Binary.div.apply(value, 0) == 0 and Binary.rem.apply(value, 0) == 0
}

test "results and shift counts wrap around" {
  expect Binary.add.apply(i32.max_value(), 1) == lowest
  expect Binary.div.apply(lowest, -1) == lowest and Binary.rem.apply(lowest, -1) == 0
  expect Unary.negate.apply(lowest) == lowest and Unary.abs.apply(lowest) == lowest
  expect Binary.shl.apply(1, 33) == 2 and Binary.shl.apply(1, -1) == lowest
}
