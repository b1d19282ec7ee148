// What a trace means, for claims. Each step happens in turn, and a value that has been computed
// stays as it is, whatever happens later to the place or the sensor that it came from.
import ./meaning { State }
import ./piano { Command }
import ./trace { Step, Value }

// `values` has an item for each step so far. An effect's is 0.
pub spec data Replay { state: State, values: List<i32> }

pub spec fn Replay.value(self, value: Value) -> i32 { @values.get(value) else 0 }

pub spec fn Replay.compute(self, step: Step) -> i32 {
  match step {
    :number(number) => number
    :read(place) => @state.get(place)
    :sense(sensor) => @state.world.sense(sensor)
    :unary(operator, operand) => operator.apply(@value(operand))
    :binary(operator, left, right) => operator.apply(@value(left), @value(right))
    :assign(_, _) | :send(_, _, _) | :test(_) => 0
  }
}

pub spec fn Replay.then(self, step: Step) -> Replay {
  state = match step {
    :assign(place, value) => @state.set(place, @value(value))
    :send(action, first, none) => @state.send(Command { action, first: @value(first) })
    :send(action, first, some(second)) =>
      @state.send(Command { action, first: @value(first), second: @value(second) })
    else => @state
  }

  Replay { state, values: @values + [@compute(step)] }
}

pub spec fn replay(trace: [Step], start: State) -> Replay {
  claim result.values.size == trace.size

  last = trace.last() else return Replay { state: start, values: [] }
  replay(trace[..trace.size - 1], start).then(last)
}

// Whether a step can come at index `at`: its operands come before it, and it has no temporaries.
pub spec fn fits(step: Step, at: Int) -> Bool {
  match step {
    :read(:temporary(_)) | :assign(:temporary(_), _) => false
    :number(_) | :read(_) | :sense(_) => true
    :unary(_, only) | :assign(_, only) | :test(only) | :send(_, only, none) => only < at
    :binary(_, first, second) | :send(_, first, some(second)) => first < at and second < at
  }
}

pub spec fn is_well_formed(trace: [Step]) -> Bool {
  every i in 0..trace.size {
    fits(trace[i], i) and (i == trace.size - 1 or trace[i] is not :test(_))
  }
}

// Once it's computed, a value is the same after any later steps.
pub proof fn value_is_kept(trace: [Step], start: State, value: Value, at: Int) {
  require value < at <= trace.size
  claim replay(trace[..at], start).value(value)
    == replay(trace[..value], start).compute(trace[value])

  if at > value + 1 { value_is_kept(trace, start, value, at - 1) }
}
