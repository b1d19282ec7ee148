// Why the symbolic stack stands for the real one. Each `start` is what the places hold, and what
// the piano has been sent, when the block is entered.
part of lift

// The stack's values come from its trace, and the block hasn't been ended by a test.
spec fn Stack.is_open(self) -> Bool {
  (every i in 0..@trace.size { fits(@trace[i], i) and @trace[i] is not :test(_) })
    and every value in @top { value < @trace.size }
}

spec fn sets_no_slot(trace: [Step]) -> Bool {
  every step in trace { step is not :assign(:slot(_), _) }
}

spec fn values_of(top: [Value], replayed: Replay) -> [i32] {
  claim result.size == top.size and every i in 0..top.size { result[i] == replayed.value(top[i]) }

  top.map(value => replayed.value(value))
}

// The real stack that this one stands for.
spec fn Stack.held(self, start: State) -> [i32] {
  start.slots.first(@untouched) + values_of(@top, replay(@trace, start))
}

spec fn Stack.machine(self, start: State) -> Machine {
  Machine { stack: @held(start), world: replay(@trace, start).state.world }
}

// A branch's value stays on the stack until the block is left.
spec fn before_leaving(machine: Machine, instruction: Instruction) -> Machine? {
  if instruction is :jump_if_zero(_) | :jump_unless_zero(_) {
    machine
  } else {
    machine.perform(instruction)
  }
}

proof fn slots_are_kept(trace: [Step], start: State) {
  require sets_no_slot(trace)
  claim identical(replay(trace, start).state.slots, start.slots)

  if not trace.is_empty() { slots_are_kept(trace[..trace.size - 1], start) }
}
