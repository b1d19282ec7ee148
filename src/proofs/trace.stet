// Why a value that has no name can be written out where it's used.
part of trace

spec fn Step.has_operand(self, value: Int) -> Bool {
  match self {
    :number(_) | :read(_) | :sense(_) => false
    :unary(_, only) | :assign(_, only) | :test(only) | :send(_, only, none) => value == only
    :binary(_, first, second) | :send(_, first, some(second)) => value == first or value == second
  }
}

spec fn is_needed(trace: [Step], uses: [Int], index: Int) -> Bool {
  0 <= index < trace.size and index < uses.size and (trace[index].is_effect() or uses[index] > 0)
}

spec fn counts_operands(step: Step, uses: [Int]) -> Bool {
  every value in 0..uses.size {
    if step.has_operand(value) { uses[value] > 0 }
  }
}

// Whether the value has a name, or else nothing that it reads has changed before step `at`.
spec fn is_fresh(value: Value, at: Int, trace: [Step], is_named: [Bool]) -> Bool {
  decreases value

  if not (value < at <= trace.size == is_named.size) { return false }
  if is_named[value] { return true }
  match trace[value] {
    :read(place) => every i in value + 1..at { not assigns(trace[i], place) }
    :sense(_) => every i in value + 1..at { trace[i] is not :send(_, _, _) }
    :unary(_, operand) => operand < value and is_fresh(operand, at, trace, is_named)
    :binary(_, left, right) => left < value
      and right < value
      and is_fresh(left, at, trace, is_named)
      and is_fresh(right, at, trace, is_named)
    else => true
  }
}

spec fn assigns(step: Step, place: Place) -> Bool {
  step is :assign(assigned, _) and assigned == place
}

spec fn has_fresh_operands(at: Int, trace: [Step], is_named: [Bool]) -> Bool {
  step = trace.get(at) else return false
  match step {
    :number(_) | :read(_) | :sense(_) => true
    :unary(_, only) | :assign(_, only) | :test(only) | :send(_, only, none) =>
      is_fresh(only, at, trace, is_named)
    :binary(_, first, second) | :send(_, first, some(second)) =>
      is_fresh(first, at, trace, is_named) and is_fresh(second, at, trace, is_named)
  }
}

// Whether these changes include all that the steps before `at` made.
spec fn Changes.cover(self, trace: [Step], at: Int) -> Bool {
  0 <= at <= trace.size and every i in 0..at {
    match trace[i] {
      :assign(place, _) => @assigned.get(place) is some(latest) and latest >= i
      :send(_, _, _) => @sent is some(latest) and latest >= i
      else => true
    }
  }
}

spec fn has_all_names(more: [Bool], fewer: [Bool]) -> Bool {
  more.size == fewer.size and every i in 0..fewer.size {
    if fewer[i] { more[i] }
  }
}

proof fn stays_fresh(value: Value, at: Int, trace: [Step], fewer: [Bool], more: [Bool]) {
  require has_all_names(more, fewer)
  claim if is_fresh(value, at, trace, fewer) { is_fresh(value, at, trace, more) }
}

proof fn more_names_do_no_harm(trace: [Step], fewer: [Bool], more: [Bool]) {
  require has_all_names(more, fewer)
  claim every at in 0..trace.size {
    if has_fresh_operands(at, trace, fewer) { has_fresh_operands(at, trace, more) }
  } by {
    prove every value: Value {
      if is_fresh(value, at, trace, fewer) { is_fresh(value, at, trace, more) }
    } by {
      stays_fresh(value, at, trace, fewer, more)
    }
  }
}

proof fn place_is_kept(trace: [Step], start: State, place: Place, from: Int, to: Int) {
  require 0 <= from <= to <= trace.size, every i in from..to { not assigns(trace[i], place) }
  claim replay(trace[..to], start).state.get(place) == replay(trace[..from], start).state.get(place)

  if to > from { place_is_kept(trace, start, place, from, to - 1) }
}

proof fn sensors_are_kept(trace: [Step], start: State, from: Int, to: Int) {
  require 0 <= from <= to <= trace.size, every i in from..to { trace[i] is not :send(_, _, _) }

  spec (earlier, later) =
    (replay(trace[..from], start).state.world, replay(trace[..to], start).state.world)
  claim later.sent == earlier.sent and later.pianist == earlier.pianist

  if to > from { sensors_are_kept(trace, start, from, to - 1) }
}

// What the value comes to if it's written out in this state.
spec fn written_value(value: Value, trace: [Step], names: [Place?], state: State) -> i32 {
  decreases value

  if not (value < trace.size == names.size and fits(trace[value], value)) { return 0 }
  if names[value] is some(name) { return state.get(name) }
  match trace[value] {
    :number(number) => number
    :read(place) => state.get(place)
    :sense(sensor) => state.world.sense(sensor)
    :unary(operator, operand) => operator.apply(written_value(operand, trace, names, state))
    :binary(operator, left, right) => operator.apply(
      written_value(left, trace, names, state),
      written_value(right, trace, names, state),
    )
    else => 0
  }
}

// The statements so far have done what the steps so far did, and each name holds its value.
spec fn is_in_step(state: State, replayed: Replay, names: [Place?]) -> Bool {
  state.is_like(replayed.state) and every value in 0..names.size {
    if names[value] is some(name) { replayed.values.get(value) == state.get(name) }
  }
}

// Each chosen value before `at` has been given a name. An effect has no value to name.
spec fn are_named(names: [Place?], is_named: [Bool], trace: [Step], at: Int) -> Bool {
  names.size == is_named.size == trace.size and every value in 0..names.size {
    (names[value] is not none) == (value < at and is_named[value] and not trace[value].is_effect())
  }
}

proof fn fresh_value_is_right(
  value: Value,
  at: Int,
  trace: [Step],
  is_named: [Bool],
  names: [Place?],
  start: State,
  state: State,
) {
  require is_well_formed(trace), 0 <= at <= trace.size, are_named(names, is_named, trace, at)
  require is_in_step(state, replay(trace[..at], start), names), is_fresh(value, at, trace, is_named)
  claim written_value(value, trace, names, state) == replay(trace[..at], start).value(value)
  decreases value

  value_is_kept(trace, start, value, at)
  if not is_named[value] {
    match trace[value] {
      :read(place) => place_is_kept(trace, start, place, value, at)
      :sense(_) => sensors_are_kept(trace, start, value, at)
      :unary(_, operand) => {
        fresh_value_is_right(operand, at, trace, is_named, names, start, state)
        value_is_kept(trace, start, operand, at)
      }
      :binary(_, left, right) => {
        fresh_value_is_right(left, at, trace, is_named, names, start, state)
        fresh_value_is_right(right, at, trace, is_named, names, start, state)
        value_is_kept(trace, start, left, at)
        value_is_kept(trace, start, right, at)
      }
      else => {}
    }
  }
}

// Each operand of the step at `at`, written out in this state, has the value that it had.
spec fn has_right_operands(
  step: Step,
  replayed: Replay,
  trace: [Step],
  names: [Place?],
  state: State,
) -> Bool {
  match step {
    :number(_) | :read(_) | :sense(_) => true
    :unary(_, only) | :assign(_, only) | :test(only) | :send(_, only, none) =>
      written_value(only, trace, names, state) == replayed.value(only)
    :binary(_, first, second) | :send(_, first, some(second)) => written_value(
      first, trace, names, state,
    ) == replayed.value(first)
      and written_value(second, trace, names, state) == replayed.value(second)
  }
}

proof fn fresh_operands_are_right(
  at: Int,
  trace: [Step],
  is_named: [Bool],
  names: [Place?],
  start: State,
  state: State,
) {
  require is_well_formed(trace), 0 <= at < trace.size, are_named(names, is_named, trace, at)
  require is_in_step(state, replay(trace[..at], start), names),
    has_fresh_operands(at, trace, is_named)
  claim has_right_operands(trace[at], replay(trace[..at], start), trace, names, state)

  match trace[at] {
    :number(_) | :read(_) | :sense(_) => {}
    :unary(_, only) | :assign(_, only) | :test(only) | :send(_, only, none) =>
      fresh_value_is_right(only, at, trace, is_named, names, start, state)
    :binary(_, first, second) | :send(_, first, some(second)) => {
      fresh_value_is_right(first, at, trace, is_named, names, start, state)
      fresh_value_is_right(second, at, trace, is_named, names, start, state)
    }
  }
}
