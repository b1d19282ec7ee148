// Why the symbolic stack stands for the real one. Each `start` is what the places hold, and what
// the piano has been sent, when the block is entered.
part of lift

// The stack's values come from its trace, and the block hasn't been ended by a test.
spec fn Stack.is_open(self) -> Bool {
  (every i in 0..@trace.size { fits(@trace[i], i) and @trace[i] is not :test(_) })
    and every value in @top { value < @trace.size }
}

spec fn sets_no_slot(trace: [Step]) -> Bool {
  every step in trace { step is not :assign(:slot(_), _) }
}

spec fn values_of(top: [Value], replayed: Replay) -> [i32] {
  claim result.size == top.size and every i in 0..top.size { result[i] == replayed.value(top[i]) }

  top.map(value => replayed.value(value))
}

// The real stack that this one stands for.
spec fn Stack.held(self, start: State) -> [i32] {
  start.slots.first(@untouched) + values_of(@top, replay(@trace, start))
}

spec fn Stack.machine(self, start: State) -> Machine {
  Machine { stack: @held(start), world: replay(@trace, start).state.world }
}

// A branch's value stays on the stack until the block is left.
spec fn before_leaving(machine: Machine, instruction: Instruction) -> Machine? {
  if instruction is :jump_if_zero(_) | :jump_unless_zero(_) {
    machine
  } else {
    machine.perform(instruction)
  }
}

proof fn slots_are_kept(trace: [Step], start: State) {
  require sets_no_slot(trace)
  claim identical(replay(trace, start).state.slots, start.slots)

  if not trace.is_empty() { slots_are_kept(trace[..trace.size - 1], start) }
}

// An operator's result is worked out from its operands' values, however much later one looks.
proof fn operator_is_kept(trace: [Step], start: State, value: Value) {
  require value < trace.size and fits(trace[value], value)

  spec replayed = replay(trace, start)
  claim if trace[value] is :unary(_, _) | :binary(_, _, _) {
    replayed.value(value) == replayed.compute(trace[value])
  }

  if value < trace.size - 1 { operator_is_kept(trace[..trace.size - 1], start, value) }
}

// Until the stack is saved, reading a slot gives what it held when the block was entered.
proof fn slot_reads_are_first(trace: [Step], start: State) {
  require sets_no_slot(trace)
  claim every value in 0..trace.size {
    if trace[value] is :read(:slot(slot)) {
      replay(trace, start).values[value] == start.slots.get(slot)
    }
  }

  if not trace.is_empty() {
    slot_reads_are_first(trace[..trace.size - 1], start)
    slots_are_kept(trace[..trace.size - 1], start)
  }
}

// Each of these values is in the slot that's given for it.
spec fn are_saved(saved: Map<Value, Size>, replayed: Replay) -> Bool {
  every value, slot in saved { replayed.values.get(value) == replayed.state.slots.get(slot) }
}

// Whether the later steps only added values and set slots.
spec fn only_saves(later: Replay, earlier: Replay) -> Bool {
  earlier.values.is_prefix_of(later.values) and identical(later.state.world, earlier.state.world)
}

// Whether the later steps only added values.
spec fn only_computes(later: Replay, earlier: Replay) -> Bool {
  earlier.values.is_prefix_of(later.values) and identical(later.state, earlier.state)
}

// The trace leaves the machine's stack in the slots, apart from a branch's value, which it tests.
spec fn hands_over(trace: [Step], start: State, machine: Machine, last: Instruction) -> Bool {
  replayed = replay(trace, start)
  identical(replayed.state.world, machine.world) and match last {
    :end => true
    :jump_if_zero(_) | :jump_unless_zero(_) => trace.last() is some(:test(value))
      and machine.peek(0) == replayed.value(value)
      and replayed.state.slots.start_with(machine.stack[..machine.stack.size - 1])
    else => replayed.state.slots.start_with(machine.stack)
  }
}

spec fn worked(machine: Machine, instructions: [Instruction]) -> Machine? {
  last = instructions.last() else return machine
  before_leaving(try worked(machine, instructions[..instructions.size - 1]), last)
}

// The machine whose stack is in the first `depth` slots.
spec fn entered(start: State, depth: Size) -> Machine {
  Machine { stack: start.slots.first(depth), world: start.world }
}

proof fn runs_straight(routine: Routine, span: Span, machine: Machine, count: Int) {
  require is_straight(routine, span), 0 <= count < span.end - span.first
  claim if worked(machine, routine.instructions[span.first..span.first + count]) is some(later) {
    identical(
      Run { machine, next: span.first }.after(routine.instructions, count),
      some(Run { machine: later, next: span.first + count }),
    )
  }

  if count > 0 { runs_straight(routine, span, machine, count - 1) }
}

// From this state, the block does what the span's instructions do.
spec fn does_as(block: Block, span: Span, routine: Routine, spans: [Span], start: State) -> Bool {
  some(some(known)) = routine.depths.get(span.first) else return false
  depth = Size.of(known) else return false
  at_first = Run { machine: entered(start, depth), next: span.first }
  run = at_first.after(routine.instructions, span.end - span.first) else return false
  state = start.after(block.statements)
  next = state.follow(block.exit) else return false
  correspond(run, Walk { state, block: next }, spans)
}

proof fn follows_its_span(block: Block, number: Size, routine: Routine, spans: [Span]) {
  require number < spans.size, spans[number].first < spans[number].end
  require every start: State { does_as(block, spans[number], routine, spans, start) }

  spec source = Source { instructions: routine.instructions, spans }
  spec size = spans[number].end - spans[number].first
  claim source.is_followed_by(block, number)

  prove every at: Progress {
    every steps: Count {
      if source.is_there_after(steps, at, number) {
        source.gets_to(at.through(block), at.through(block).state.follow(block.exit) else number)
      }
    }
  } by {
    spec pianist = at.state.world.pianist
    plays_soundly(routine, pianist, steps.value)
    playing_goes_on(routine.instructions, pianist, steps.value, size)
    prove played(routine.instructions, pianist, steps.value) is some(run)
      and Size.of(run.machine.stack.size) is some(depth)
      and identical(run.machine, entered(at.state, depth))
  }
}

proof fn finish_stays_put(source: Source, block: Block, number: Size) {
  require block.statements.is_empty(), block.exit is :finish, number == source.spans.size
  claim source.is_followed_by(block, number)

  prove every at: Progress {
    every steps: Count {
      if source.is_there_after(steps, at, number) { source.gets_to(at.through(block), number) }
    }
  } by {
    prove source.is_there_after(Count { value: steps.value + 1 }, at.through(block), number)
  }
}
