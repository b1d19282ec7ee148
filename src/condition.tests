const a: Expression = :read(:variable(0))

test "a value is tested in its plainest form" {
  less = Expression.binary(:lt, a, :number(5))
  expect "{is_nonzero(a)}" == "v0 != 0"
  expect "{is_nonzero(less)}" == "v0 < 5"
  expect "{is_nonzero(:unary(:is_zero, a))}" == "v0 == 0"
  expect "{is_nonzero(:unary(:is_zero, less))}" == "v0 >= 5"
}

test "a joined condition is negated part by part" {
  (x, y, z) = (is_nonzero(a), is_nonzero(:sense(:beat)), is_nonzero(:sense(:pedal)))
  joined = Condition.both(:both(x, x), :either(y, z))
  expect "{joined}" == "v0 != 0 and v0 != 0 and (beat() != 0 or pedal() != 0)"
  expect "{joined.negated()}" == "v0 == 0 or v0 == 0 or (beat() == 0 and pedal() == 0)"
}
