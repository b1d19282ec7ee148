// What a branch tests. A condition can always be negated without writing `not`.
import ./expression { Expression }
import ./meaning { State }
import ./operators { Binary }
import ./temporaries { is_compared_by, is_read_by }

pub table Relation | operator: Binary {
  equal            | :eq
  unequal          | :ne
  less             | :lt
  at_most          | :le
  greater          | :gt
  at_least         | :ge
}

fn Relation.opposite(self) -> Relation {
  claim every left: i32 {
    every right: i32 {
      result.operator.apply(left, right) == 1 - @operator.apply(left, right)
    }
  }

  match self {
    :equal => :unequal
    :unequal => :equal
    :less => :at_least
    :at_most => :greater
    :greater => :at_most
    :at_least => :less
  }
}

pub type Condition =
  | compare(Relation, Expression, Expression)
  | both(Condition, Condition)
  | either(Condition, Condition)

// Returns the condition that `value` isn't zero.
pub fn is_nonzero(value: Expression) -> Condition {
  claim every state: State { state.meets(result) == (state.evaluate(value) != 0) }
  claim every temporary: Size {
    is_compared_by(temporary, result) == is_read_by(temporary, value)
  }

  if value is :unary(:is_zero, operand) { return is_nonzero(operand).negated() }
  if value is :binary(operator, left, right) {
    if Relation.all.first_where(relation => relation.operator == operator) is some(relation) {
      return :compare(relation, left, right)
    }
  }

  :compare(:unequal, value, :number(0))
}

pub fn Condition.negated(self) -> Condition {
  claim every state: State { state.meets(result) == not state.meets(self) }
  claim every temporary: Size {
    is_compared_by(temporary, result) == is_compared_by(temporary, self)
  }

  match self {
    :compare(relation, left, right) => :compare(relation.opposite(), left, right)
    :both(left, right) => :either(left.negated(), right.negated())
    :either(left, right) => :both(left.negated(), right.negated())
  }
}

pub fn Condition.count_comparisons(self) -> Int {
  match self {
    :compare(_, _, _) => 1
    :both(left, right) | :either(left, right) =>
      left.count_comparisons() + right.count_comparisons()
  }
}

Condition is Shown {
  fn text(self) -> Text {
    match self {
      :compare(relation, left, right) => "{Expression.binary(relation.operator, left, right)}"
      :both(left, right) => "{left.inside(self)} and {right.inside(self)}"
      :either(left, right) => "{left.inside(self)} or {right.inside(self)}"
    }
  }
}

// `and` and `or` are never mixed without parentheses.
fn Condition.inside(self, outer: Condition) -> Text {
  match (self, outer) {
    (:both(_, _), :either(_, _)) | (:either(_, _), :both(_, _)) => "({self})"
    else => "{self}"
  }
}
