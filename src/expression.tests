import ./bytecode { Instruction }
import ./samples { instructions_of }

const a: Expression = :read(:variable(0))

fn op(operator: Binary, left: Expression, right: Expression) -> Expression {
  :binary(operator, left, right)
}

test "parentheses appear where the meaning needs them" {
  expect "{op(:sub, op(:sub, a, a), op(:mul, a, a))}" == "v0 - v0 - v0 * v0"
  expect "{op(:sub, a, op(:sub, a, a))}" == "v0 - (v0 - v0)"
  expect "{op(:mul, op(:add, a, a), op(:div, a, a))}" == "(v0 + v0) * (v0 / v0)"
  expect "{op(:eq, op(:lt, a, a), op(:add, a, a))}" == "(v0 < v0) == v0 + v0"
  expect "{Expression.unary(:negate, :number(-3))}" == "-(-3)"
}

test "bit operators are never mixed with others without them" {
  expect "{op(:ne, op(:bit_and, op(:add, a, a), :number(-4)), a)}" == "((v0 + v0) & -4) != v0"
}

test "calls, slots and temporaries" {
  expect "{op(:min, op(:add, :read(:slot(1)), :read(:temporary(2))), :unary(:abs, :sense(:beat)))}"
    == "min(s1 + t2, abs(beat()))"
}

// The instructions that work an expression out, where every place is the one variable.
fn postfix(value: Expression) -> List<Instruction> {
  match value {
    :number(number) => [:push(number)]
    :read(_) => [:load(0)]
    :sense(sensor) => [:sense(sensor)]
    :unary(operator, operand) => postfix(operand) + [:unary(operator)]
    :binary(operator, left, right) => postfix(left) + postfix(right) + [:binary(operator)]
  }
}

test "every operator inside every other reads back as it was" {
  negative: Expression = :number(-3)
  inners: List<Expression> = Binary.all.map(operator => op(operator, a, negative))
    + Unary.all.map(operator => Expression.unary(operator, a))
    + Sensor.all.map(sensor => Expression.sense(sensor))
    + [negative, :number(i32.min_value())]
  for inner in inners {
    outers = Unary.all.map(operator => Expression.unary(operator, inner))
      + Binary.all.flat_map(operator => [op(operator, inner, a), op(operator, a, inner)])
    for outer in outers {
      expect instructions_of("soft({outer})") == postfix(outer) + [:send(:soft), :end]
    }
  }
}
