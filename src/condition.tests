const a: Expression = :read(:variable(0))

test "a value is tested in its plainest form" {
  less = Expression.binary(:lt, a, :number(5))
  expect "{is_nonzero(a)}" == "v0 != 0"
  expect "{is_nonzero(less)}" == "v0 < 5"
  expect "{is_nonzero(:unary(:is_zero, a))}" == "v0 == 0"
  expect "{is_nonzero(:unary(:is_zero, less))}" == "v0 >= 5"
}
