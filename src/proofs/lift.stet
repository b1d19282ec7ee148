// Why the symbolic stack stands for the real one. Each `start` is what the places hold, and what
// the piano has been sent, when the block is entered.
part of lift

// The stack's values come from its trace, and the block hasn't been ended by a test.
spec fn Stack.is_open(self) -> Bool {
  (every i in 0..@trace.size { fits(@trace[i], i) and @trace[i] is not :test(_) })
    and every value in @top { value < @trace.size }
}

spec fn sets_no_slot(trace: [Step]) -> Bool {
  every step in trace { step is not :assign(:slot(_), _) }
}

spec fn values_of(top: [Value], replayed: Replay) -> [i32] {
  claim result.size == top.size and every i in 0..top.size { result[i] == replayed.value(top[i]) }

  top.map(value => replayed.value(value))
}

// The real stack that this one stands for.
spec fn Stack.held(self, start: State) -> [i32] {
  start.slots.first(@untouched) + values_of(@top, replay(@trace, start))
}

spec fn Stack.machine(self, start: State) -> Machine {
  Machine { stack: @held(start), world: replay(@trace, start).state.world }
}

// A branch's value stays on the stack until the block is left.
spec fn before_leaving(machine: Machine, instruction: Instruction) -> Machine? {
  if instruction is :jump_if_zero(_) | :jump_unless_zero(_) {
    machine
  } else {
    machine.perform(instruction)
  }
}

proof fn slots_are_kept(trace: [Step], start: State) {
  require sets_no_slot(trace)
  claim identical(replay(trace, start).state.slots, start.slots)

  if not trace.is_empty() { slots_are_kept(trace[..trace.size - 1], start) }
}

// An operator's result is worked out from its operands' values, however much later one looks.
proof fn operator_is_kept(trace: [Step], start: State, value: Value) {
  require value < trace.size and fits(trace[value], value)

  spec replayed = replay(trace, start)
  claim if trace[value] is :unary(_, _) | :binary(_, _, _) {
    replayed.value(value) == replayed.compute(trace[value])
  }

  if value < trace.size - 1 { operator_is_kept(trace[..trace.size - 1], start, value) }
}

// Until the stack is saved, reading a slot gives what it held when the block was entered.
proof fn slot_reads_are_first(trace: [Step], start: State) {
  require sets_no_slot(trace)
  claim every value in 0..trace.size {
    if trace[value] is :read(:slot(slot)) {
      replay(trace, start).values[value] == start.slots.get(slot)
    }
  }

  if not trace.is_empty() {
    slot_reads_are_first(trace[..trace.size - 1], start)
    slots_are_kept(trace[..trace.size - 1], start)
  }
}

// Each of these values is in the slot that's given for it.
spec fn are_saved(saved: Map<Value, Size>, replayed: Replay) -> Bool {
  every value, slot in saved { replayed.values.get(value) == replayed.state.slots.get(slot) }
}

// Whether the later steps only added values and set slots.
spec fn only_saves(later: Replay, earlier: Replay) -> Bool {
  earlier.values.is_prefix_of(later.values) and identical(later.state.world, earlier.state.world)
}

// Whether the later steps only added values.
spec fn only_computes(later: Replay, earlier: Replay) -> Bool {
  earlier.values.is_prefix_of(later.values) and identical(later.state, earlier.state)
}

// The trace leaves the machine's stack in the slots, apart from a branch's value, which it tests.
spec fn hands_over(trace: [Step], start: State, machine: Machine, last: Instruction) -> Bool {
  replayed = replay(trace, start)
  identical(replayed.state.world, machine.world) and match last {
    :end => true
    :jump_if_zero(_) | :jump_unless_zero(_) => trace.last() is some(:test(value))
      and machine.peek(0) == replayed.value(value)
      and replayed.state.slots.start_with(machine.stack[..machine.stack.size - 1])
    else => replayed.state.slots.start_with(machine.stack)
  }
}

spec fn worked(machine: Machine, instructions: [Instruction]) -> Machine? {
  last = instructions.last() else return machine
  before_leaving(try worked(machine, instructions[..instructions.size - 1]), last)
}

// The machine whose stack is in the first `depth` slots.
spec fn entered(start: State, depth: Size) -> Machine {
  Machine { stack: start.slots.first(depth), world: start.world }
}

proof fn runs_straight(routine: Routine, span: Span, machine: Machine, count: Int) {
  require is_straight(routine, span), 0 <= count < span.end - span.first
  claim if worked(machine, routine.instructions[span.first..span.first + count]) is some(later) {
    identical(
      Run { machine, next: span.first }.after(routine.instructions, count),
      some(Run { machine: later, next: span.first + count }),
    )
  }

  if count > 0 { runs_straight(routine, span, machine, count - 1) }
}

// The run and the walk have sent the same commands and set the same variables. Either both have
// ended, or both are at the start of the same block, with the run's stack in the slots.
spec fn correspond(run: Run, walk: Walk, spans: [Span]) -> Bool {
  identical(run.machine.world, walk.state.world) and match run.next {
    none => walk.block == spans.size
    some(index) => walk.block < spans.size
      and spans[walk.block].first == index
      and walk.state.slots.start_with(run.machine.stack)
  }
}

// From this state, the block does what the span's instructions do.
spec fn does_as(block: Block, span: Span, routine: Routine, spans: [Span], start: State) -> Bool {
  some(some(known)) = routine.depths.get(span.first) else return false
  depth = Size.of(known) else return false
  at_first = Run { machine: entered(start, depth), next: span.first }
  run = at_first.after(routine.instructions, span.end - span.first) else return false
  state = start.after(block.statements)
  next = state.follow(block.exit) else return false
  correspond(run, Walk { state, block: next }, spans)
}

spec fn is_lifted(blocks: [Block], routine: Routine, spans: [Span]) -> Bool {
  spans.size > 0
    and spans[0].first == 0
    and blocks.size == spans.size + 1
    and blocks[spans.size].statements.is_empty()
    and blocks[spans.size].exit is :finish
    and every i in 0..spans.size {
      spans[i].first < spans[i].end
        and every start: State { does_as(blocks[i], spans[i], routine, spans, start) }
    }
}

// How many instructions the first `count` blocks of a walk stand for.
spec fn steps_in(blocks: [Block], spans: [Span], start: State, count: Int) -> Int {
  claim result >= count and result >= 0

  if count <= 0 { return 0 }
  earlier = steps_in(blocks, spans, start, count - 1)
  walk = walked(blocks, start, count - 1) else return earlier + 1
  span = spans.get(walk.block) else return earlier + 1
  earlier + max(span.end - span.first, 1)
}

proof fn walk_follows_run(
  blocks: [Block],
  routine: Routine,
  spans: [Span],
  start: State,
  count: Int,
) {
  require is_lifted(blocks, routine, spans),
    identical(start.world, fresh_world(start.world.pianist))
  claim walked(blocks, start, count) is some(walk)
    and played(routine.instructions, start.world.pianist, steps_in(blocks, spans, start, count))
      is some(run)
    and correspond(run, walk, spans)

  if count > 0 {
    walk_follows_run(blocks, routine, spans, start, count - 1)
    spec steps = steps_in(blocks, spans, start, count - 1)
    plays_soundly(routine, start.world.pianist, steps)
    if walked(blocks, start, count - 1) is some(walk) and spans.get(walk.block) is some(span) {
      playing_goes_on(routine.instructions, start.world.pianist, steps, span.end - span.first)
      prove does_as(blocks[walk.block], span, routine, spans, walk.state)
      if played(routine.instructions, start.world.pianist, steps) is some(run)
          and Size.of(run.machine.stack.size) is some(depth) {
        prove identical(run.machine, entered(walk.state, depth))
      }
    }
  }
}

proof fn lifted_plays_alike(
  blocks: [Block],
  routine: Routine,
  spans: [Span],
  start: State,
  count: Count,
) {
  require is_lifted(blocks, routine, spans)
  claim plays_alike(blocks, routine.instructions, start, count)

  if identical(start.world, fresh_world(start.world.pianist)) {
    walk_follows_run(blocks, routine, spans, start, count.value)
    spec steps = Count { value: steps_in(blocks, spans, start, count.value) }
    prove have_sent_the_same(blocks, routine.instructions, start, count, steps)
  }
}
