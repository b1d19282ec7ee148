// A trace lists, in order, what one block computes and does. This module turns it into statements,
// by deciding which values are written out where they're used and which get a name first.
//
// A value is named, at the point where the bytecode computed it, if
// - it's used more than once, since copying it could double the output at each step
// - something that it reads changes before it's used, or
// - it has grown too long to read.
import ./expression { Expression, Place }
import ./operators { Binary, Unary }
import ./piano { Action, Sensor }

// The index in a trace of the step that computes a value.
pub type Value = Size

pub type Step =
  | number(i32)
  | read(Place)
  | sense(Sensor)
  | unary(Unary, Value)
  | binary(Binary, Value, Value)
  | assign(Place, Value)
  | send(Action, Value, Value?)
  | test(Value)

pub type Statement = assign(Place, Expression) | send(Action, Expression, Expression?)

Statement is Shown {
  fn text(self) -> Text {
    match self {
      :assign(place, value) => "{place} = {value}"
      :send(action, first, none) => "{action.name}({first})"
      :send(action, first, some(second)) => "{action.name}({first}, {second})"
    }
  }
}

// `tested` is the value of the trace's `test` step, which has to be its last.
pub data Written { statements: List<Statement>, tested: Expression? }

// An expression with more operators and operands than this gets a name. That also keeps every
// recursion over an expression shallow.
const max_terms = 15

fn Step.for_each_operand(self, visit: fn(Value)) {
  match self {
    :number(_) | :read(_) | :sense(_) => {}
    :unary(_, only) | :assign(_, only) | :test(only) | :send(_, only, none) => visit(only)
    :binary(_, first, second) | :send(_, first, some(second)) => {
      visit(first)
      visit(second)
    }
  }
}

fn Step.is_effect(self) -> Bool { self is :assign(_, _) | :send(_, _, _) | :test(_) }

// A use by a value that's never needed itself doesn't count.
fn count_uses(trace: [Step]) -> List<Int> {
  var uses = List.filled(trace.size, 0)
  for index, step in reverse trace {
    if step.is_effect() or uses[index] > 0 { step.for_each_operand(value => uses[value] += 1) }
  }

  uses
}

// The indexes of the latest steps, so far, that changed what a value can read.
type Changes { assigned: Map<Place, Size> = Map(), sent: Size? = none }

// Whether writing the value out now might give something other than what the bytecode computed.
fn Changes.outdate(self, value: Value, trace: [Step], is_named: [Bool]) -> Bool {
  if is_named[value] { return false }
  match trace[value] {
    :read(place) => @assigned.get(place) is some(index) and index > value
    :sense(_) => @sent is some(index) and index > value
    step => {
      var is_outdated = false
      step.for_each_operand(operand => is_outdated |= @outdate(operand, trace, is_named))
      is_outdated
    }
  }
}

fn choose_named(trace: [Step]) -> List<Bool> {
  uses = count_uses(trace)
  var is_named = List.filled(trace.size, false), terms = List.filled(trace.size, 1)
  var changes = Changes {}
  for index, step in trace {
    if not step.is_effect() and uses[index] == 0 { continue }
    step.for_each_operand(operand => {
      if changes.outdate(operand, trace, is_named) { is_named[operand] = true }
      terms[index] += if is_named[operand] { 1 } else { terms[operand] }
    })

    match step {
      :assign(place, _) => changes.assigned[place] = index
      :send(_, _, _) => changes.sent = index
      :sense(_) | :unary(_, _) | :binary(_, _, _) =>
        is_named[index] = uses[index] > 1 or terms[index] > max_terms
      :number(_) | :read(_) | :test(_) => {}  // A number or a place is as short as any name.
    }
  }

  is_named
}

// Returns the value's name if it has been given one, and otherwise the computation.
fn expression_for(value: Value, trace: [Step], names: [Place?]) -> Expression {
  if names[value] is some(name) { return :read(name) }
  match trace[value] {
    :number(number) => :number(number)
    :read(place) => :read(place)
    :sense(sensor) => :sense(sensor)
    :unary(operator, operand) => :unary(operator, expression_for(operand, trace, names))
    :binary(operator, left, right) =>
      :binary(operator, expression_for(left, trace, names), expression_for(right, trace, names))
    :assign(_, _) | :send(_, _, _) | :test(_) => panic("an effect is never an operand")
  }
}

// `temporaries` counts the names that the routine has used so far.
pub fn write(trace: [Step], edit temporaries: Size) -> Written {
  is_named = choose_named(trace)
  var names: List<Place?> = List.filled(trace.size, none)
  var statements = List<Statement>(), tested: Expression? = none
  for index, step in trace {
    match step {
      :assign(place, value) => statements.push(:assign(place, expression_for(value, trace, names)))
      :send(action, first, second) => statements.push(
        :send(
          action,
          expression_for(first, trace, names),
          second.map(value => expression_for(value, trace, names)),
        )
      )
      :test(value) => tested = expression_for(value, trace, names)
      else => if is_named[index] {
        temporaries += 1
        statements.push(:assign(:temporary(temporaries), expression_for(index, trace, names)))
        names[index] = :temporary(temporaries)
      }
    }
  }

  Written { statements, tested }
}
