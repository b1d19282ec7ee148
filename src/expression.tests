const a: Expression = :read(:variable(0))

fn op(operator: Binary, left: Expression, right: Expression) -> Expression {
  :binary(operator, left, right)
}

test "parentheses appear where the meaning needs them" {
  expect "{op(:sub, op(:sub, a, a), op(:mul, a, a))}" == "v0 - v0 - v0 * v0"
  expect "{op(:sub, a, op(:sub, a, a))}" == "v0 - (v0 - v0)"
  expect "{op(:mul, op(:add, a, a), op(:div, a, a))}" == "(v0 + v0) * (v0 / v0)"
  expect "{op(:eq, op(:lt, a, a), op(:add, a, a))}" == "(v0 < v0) == v0 + v0"
  expect "{Expression.unary(:negate, :number(-3))}" == "-(-3)"
}

test "bit operators are never mixed with others without them" {
  expect "{op(:ne, op(:bit_and, op(:add, a, a), :number(-4)), a)}" == "((v0 + v0) & -4) != v0"
}

test "calls, slots and temporaries" {
  expect "{op(:min, op(:add, :read(:slot(1)), :read(:temporary(2))), :unary(:abs, :sense(:beat)))}"
    == "min(s1 + t2, abs(beat()))"
}
