// A trace lists, in order, what one block computes and does. This module turns it into statements,
// by deciding which values are written out where they're used and which get a name first.
//
// A value is named, at the point where the bytecode computed it, if
// - it's used more than once, since copying it could double the output at each step
// - something that it reads changes before it's used, or
// - it has grown too long to read.
part proofs/trace

import ./expression { Expression, Place }
import ./meaning { State }
import ./operators { Binary, Unary }
import ./piano { Action, Sensor }
import ./replay { Replay, fits, is_well_formed, replay, value_is_kept }
import ./temporaries { is_read_by, is_set_by }

// The index in a trace of the step that computes a value.
pub type Value = Size

pub type Step =
  | number(i32)
  | read(Place)
  | sense(Sensor)
  | unary(Unary, Value)
  | binary(Binary, Value, Value)
  | assign(Place, Value)
  | send(Action, Value, Value?)
  | test(Value)

pub type Statement = assign(Place, Expression) | send(Action, Expression, Expression?)

Statement is Shown {
  fn text(self) -> Text {
    match self {
      :assign(place, value) => "{place} = {value}"
      :send(action, first, none) => "{action.name}({first})"
      :send(action, first, some(second)) => "{action.name}({first}, {second})"
    }
  }
}

// `tested` is the value of the trace's `test` step, which has to be its last.
pub data Written { statements: List<Statement>, tested: Expression? }

// An expression with more operators and operands than this gets a name. That also keeps every
// recursion over an expression shallow.
const max_terms = 15

fn Step.for_each_operand(self, visit: fn(Value)) {
  match self {
    :number(_) | :read(_) | :sense(_) => {}
    :unary(_, only) | :assign(_, only) | :test(only) | :send(_, only, none) => visit(only)
    :binary(_, first, second) | :send(_, first, some(second)) => {
      visit(first)
      visit(second)
    }
  }
}

pub fn Step.is_effect(self) -> Bool { self is :assign(_, _) | :send(_, _, _) | :test(_) }

// A use by a value that's never needed itself doesn't count.
fn count_uses(trace: [Step]) -> List<Int> {
  proved require is_well_formed(trace)
  claim result.size == trace.size and every count in result { count >= 0 }
  claim every i in 0..trace.size {
    if is_needed(trace, result, i) { counts_operands(trace[i], result) }
  }

  var uses = List.filled(trace.size, 0)
  for index, step in reverse trace {
    if step.is_effect() or uses[index] > 0 { step.for_each_operand(value => uses[value] += 1) }
  }

  uses
}

// The indexes of the latest steps, so far, that changed what a value can read.
type Changes { assigned: Map<Place, Size> = Map(), sent: Size? = none }

// Whether writing the value out now might give something other than what the bytecode computed.
fn Changes.outdate(self, value: Value, trace: [Step], is_named: [Bool]) -> Bool {
  proved require is_well_formed(trace) and is_named.size == trace.size
  claim every at: Size {
    if not result and value < at and @cover(trace, at) { is_fresh(value, at, trace, is_named) }
  }

  if is_named[value] { return false }
  match trace[value] {
    :read(place) => @assigned.get(place) is some(index) and index > value
    :sense(_) => @sent is some(index) and index > value
    step => {
      var is_outdated = false
      step.for_each_operand(operand => is_outdated |= @outdate(operand, trace, is_named))
      is_outdated
    }
  }
}

fn choose_named(trace: [Step]) -> List<Bool> {
  proved require is_well_formed(trace)
  claim result.size == trace.size
  claim every i in 0..trace.size {
    if trace[i].is_effect() or result[i] { has_fresh_operands(i, trace, result) }
  }

  uses = count_uses(trace)
  var is_named = List.filled(trace.size, false), terms = List.filled(trace.size, 1)
  var changes = Changes {}
  for index, step in trace {
    invariant is_named.size == trace.size and changes.cover(trace, index)
    invariant every i in 0..trace.size {
      if is_named[i] { i < index and is_needed(trace, uses, i) }
    }

    invariant every i in 0..index {
      if is_needed(trace, uses, i) { has_fresh_operands(i, trace, is_named) }
    }

    if not step.is_effect() and uses[index] == 0 { continue }
    spec at_first = is_named
    step.for_each_operand(operand => {
      spec before = is_named
      if changes.outdate(operand, trace, is_named) { is_named[operand] = true }
      prove is_fresh(operand, index, trace, is_named)
      prove every value: Value {
        if is_fresh(value, index, trace, before) { is_fresh(value, index, trace, is_named) }
      } by {
        stays_fresh(value, index, trace, before, is_named)
      }

      terms[index] += if is_named[operand] { 1 } else { terms[operand] }
    })

    proof more_names_do_no_harm(trace, at_first, is_named)

    // Each operand either still has its value, or has just been given a name.
    prove has_fresh_operands(index, trace, is_named)
    spec with_operands = is_named
    match step {
      :assign(place, _) => changes.assigned[place] = index
      :send(_, _, _) => changes.sent = index
      :sense(_) | :unary(_, _) | :binary(_, _, _) =>
        is_named[index] = uses[index] > 1 or terms[index] > max_terms
      :number(_) | :read(_) | :test(_) => {}  // A number or a place is as short as any name.
    }

    proof more_names_do_no_harm(trace, with_operands, is_named)
  }

  is_named
}

// Returns the value's name if it has been given one, and otherwise the computation.
fn expression_for(value: Value, trace: [Step], names: [Place?]) -> Expression {
  proved require is_well_formed(trace) and names.size == trace.size
  claim every state: State {
    state.evaluate(result) == written_value(value, trace, names, state)
  }

  claim every temporary: Size {
    if is_read_by(temporary, result) { names.has(:temporary(temporary)) }
  }

  if names[value] is some(name) { return :read(name) }
  match trace[value] {
    :number(number) => :number(number)
    :read(place) => :read(place)
    :sense(sensor) => :sense(sensor)
    :unary(operator, operand) => :unary(operator, expression_for(operand, trace, names))
    :binary(operator, left, right) =>
      :binary(operator, expression_for(left, trace, names), expression_for(right, trace, names))
    :assign(_, _) | :send(_, _, _) | :test(_) => panic("an effect is never an operand")
  }
}

// Whether `tested`, in this state, has the value that the trace ends by testing, if it does.
pub spec fn gives_test(tested: Expression?, state: State, trace: [Step], start: State) -> Bool {
  some(:test(value)) = trace.last() else return tested is none
  tested is some(written) and state.evaluate(written) == replay(trace, start).value(value)
}

// `temporaries` counts the names that the routine has used so far.
pub fn write(trace: [Step], edit temporaries: Size) -> Written {
  proved require is_well_formed(trace)

  // Whatever the places hold at first, the statements do just what the trace does.
  claim every start: State {
    start.after(result.statements).is_like(replay(trace, start).state)
  }

  claim every start: State {
    gives_test(result.tested, start.after(result.statements), trace, start)
  }

  // It only uses new temporaries.
  claim temporaries >= old temporaries
  claim every number: Size {
    if is_set_by(number, result.statements)
        or (result.tested is some(value) and is_read_by(number, value)) {
      old temporaries < number <= temporaries
    }
  }

  is_named = choose_named(trace)
  var names: List<Place?> = List.filled(trace.size, none)
  var statements = List<Statement>(), tested: Expression? = none
  for index, step in trace {
    invariant are_named(names, is_named, trace, index) and temporaries >= old temporaries
    invariant every number: Size {
      if is_set_by(number, statements) or (tested is some(value) and is_read_by(number, value)) {
        old temporaries < number <= temporaries
      }
    }

    invariant every name in names {
      name is none or (name is some(:temporary(number)) and old temporaries < number <= temporaries)
    }

    invariant every start: State {
      is_in_step(start.after(statements), replay(trace[..index], start), names)
    }

    invariant every start: State {
      gives_test(tested, start.after(statements), trace[..index], start)
    }

    prove every start: State {
      if step.is_effect() or is_named[index] {
        has_right_operands(
          step,
          replay(trace[..index], start),
          trace,
          names,
          start.after(statements),
        )
      }
    } by {
      fresh_operands_are_right(index, trace, is_named, names, start, start.after(statements))
    }

    prove every start: State {
      identical(replay(trace[..index + 1], start), replay(trace[..index], start).then(step))
    }

    match step {
      :assign(place, value) => statements.push(:assign(place, expression_for(value, trace, names)))
      :send(action, first, second) => statements.push(
        :send(
          action,
          expression_for(first, trace, names),
          second.map(value => expression_for(value, trace, names)),
        )
      )
      :test(value) => tested = expression_for(value, trace, names)
      else => if is_named[index] {
        temporaries += 1
        statements.push(:assign(:temporary(temporaries), expression_for(index, trace, names)))
        names[index] = :temporary(temporaries)
      }
    }
  }

  Written { statements, tested }
}
