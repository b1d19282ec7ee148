// Runs each block over a symbolic stack, to find what it computes.
//
// Between blocks, the value at depth n lives in slot n. Every path agrees about the depth, so they
// all agree about the slots.
part proofs/lift

import ./blocks { Span, Split, is_straight, names_starts }
import ./bytecode { Instruction }
import ./condition
import ./course { Progress, Source, correspond }
import ./flow { Block, Exit, Flow }
import ./meaning { Count, State, Walk }
import ./model { Machine, Run, played, playing_goes_on }
import ./replay { Replay, fits, is_well_formed, replay }
import ./routine { Routine, plays_soundly }
import ./temporaries { are_unshared, is_used_by }
import ./trace { Step, Value }

// `top` has just the values that the block has touched. The `untouched` ones below it stay in
// their slots, so a deep stack costs a block nothing.
type Stack { untouched: Size, top: List<Value> = [], trace: List<Step> = [] }

fn Stack.record(edit self, step: Step) -> ignorable Value {
  claim @trace == old @trace + [step] and result == old @trace.size
  claim @top == old @top and @untouched == old @untouched
  claim every start: State {
    identical(replay(@trace, start), replay(old @trace, start).then(step))
  }

  claim every start: State {
    if (old self).is_open() { @held(start) == (old self).held(start) }
  }

  @trace.push(step)
  @trace.size - 1
}

fn Stack.push(edit self, step: Step) {
  proved require @is_open() and fits(step, @trace.size) and not step.is_effect()
  claim @is_open() and @trace == old @trace + [step]
  claim every start: State {
    identical(replay(@trace, start).state, replay(old @trace, start).state)
      and @held(start) == (old self).held(start) + [replay(old @trace, start).compute(step)]
  }

  value = @record(step)
  @top.push(value)
}

fn Stack.pop(edit self) -> Value {
  proved require @is_open()
  claim @is_open() and @trace == old @trace and result < @trace.size
  claim every start: State {
    (old self).held(start) == @held(start) + [replay(@trace, start).value(result)]
  }

  @top.pop() else panic("operands are touched first")
}

fn Stack.touch(edit self, count: Size) {
  proved require @is_open() and sets_no_slot(@trace)
  claim @is_open() and sets_no_slot(@trace) and @top.size >= count
  claim every start: State { identical(@machine(start), (old self).machine(start)) }

  while @top.size < count {
    prove every start: State { identical(replay(@trace, start).state.slots, start.slots) } by {
      slots_are_kept(@trace, start)
    }

    @untouched -= 1
    value = @record(:read(:slot(@untouched)))
    @top.insert(0, value)
  }
}

fn Stack.run(edit self, instruction: Instruction) {
  proved require @is_open() and sets_no_slot(@trace)
  claim @is_open() and sets_no_slot(@trace)
  claim every start: State {
    identical(before_leaving((old self).machine(start), instruction), some(@machine(start)))
  }

  @touch(instruction.stack_effect().0)
  match instruction {
    :end | :jump(_) | :jump_if_zero(_) | :jump_unless_zero(_) => {}  // `leave` handles these.
    :push(number) => @push(:number(number))
    :load(variable) => @push(:read(:variable(variable)))
    :sense(sensor) => @push(:sense(sensor))
    :shuffle(shuffle) => shuffle.apply(edit @top)
    :store(variable) => {
      value = @pop()
      @record(:assign(:variable(variable), value))

      // After `dup store`, the variable is the best name for the copy.
      if @top.last() == value {
        _ = @pop()
        @push(:read(:variable(variable)))
      }
    }
    :unary(operator) => {
      operand = @pop()
      @push(:unary(operator, operand))
    }
    :binary(operator) => {
      right = @pop()
      left = @pop()
      @push(:binary(operator, left, right))
    }
    :send(action) => {
      second: Value? = if action.arity == 2 { @pop() } else { none }
      first = @pop()
      @record(:send(action, first, second))
    }
  }
}

// Puts the touched values in their slots, and returns the slot that each went to. If one
// assignment spoils a later one's value, as in a swap, the trace names that value first.
fn Stack.save(edit self) -> Map<Value, Size> {
  proved require @is_open() and sets_no_slot(@trace)
  claim @is_open() and @trace.size >= old @trace.size
  claim every start: State {
    only_saves(replay(@trace, start), replay(old @trace, start))
      and replay(@trace, start).state.slots.start_with((old self).held(start))
      and are_saved(result, replay(@trace, start))
  }

  prove every start: State { identical(replay(@trace, start).state.slots, start.slots) } by {
    slots_are_kept(@trace, start)
  }

  var saved = Map<Value, Size>()
  for height, value in @top {
    invariant every _, slot in saved { slot < @untouched + height }
    invariant every start: State { only_saves(replay(@trace, start), replay(old @trace, start)) }
    invariant every start: State { are_saved(saved, replay(@trace, start)) }
    invariant every start: State {
      replay(@trace, start).state.slots.start_with((old self).held(start)[..@untouched + height])
    }

    invariant every start: State {
      every slot: Size {
        if slot >= @untouched + height {
          replay(@trace, start).state.slots.get(slot) == start.slots.get(slot)
        }
      }
    }

    prove every start: State {
      if @trace[value] is :read(:slot(from)) {
        replay(old @trace, start).value(value) == start.slots.get(from)
      }
    } by {
      slot_reads_are_first(old @trace, start)
    }

    slot = @untouched + height
    if @trace[value] == :read(:slot(slot)) { continue }
    spec earlier = @trace
    @trace.push(:assign(:slot(slot), value))
    prove every start: State {
      identical(replay(@trace, start), replay(earlier, start).then(:assign(:slot(slot), value)))
    }

    saved[value] = slot
  }

  saved
}

// A counter that's kept on the stack is usually tested just as it's saved. Rewriting the test to
// read the slot spares the counter a second name. This only looks `levels` operators deep.
fn Stack.through_slots(edit self, value: Value, saved: Map<Value, Size>, levels: Int) -> Value {
  proved require @is_open() and value < @trace.size
  claim @is_open() and result < @trace.size and @trace.size >= old @trace.size
  claim every start: State {
    only_computes(replay(@trace, start), replay(old @trace, start))
  }

  claim every start: State {
    if are_saved(saved, replay(old @trace, start)) {
      replay(@trace, start).value(result) == replay(old @trace, start).value(value)
    }
  }

  if saved.get(value) is some(slot) { return @record(:read(:slot(slot))) }
  if levels == 0 { return value }
  step = @trace[value]
  prove every start: State {
    if step is :unary(_, _) | :binary(_, _, _) {
      replay(@trace, start).value(value) == replay(@trace, start).compute(step)
    }
  } by {
    operator_is_kept(@trace, start, value)
  }

  rewritten: Step = match step {
    :unary(operator, operand) => :unary(operator, @through_slots(operand, saved, levels - 1))
    :binary(operator, left, right) => {
      new_left = @through_slots(left, saved, levels - 1)
      :binary(operator, new_left, @through_slots(right, saved, levels - 1))
    }
    else => step
  }

  if rewritten == step { value } else { @record(rewritten) }
}

// Ends the block, whose last instruction is `last`.
fn Stack.leave(edit self, last: Instruction) {
  proved require @is_open() and sets_no_slot(@trace)
  claim is_well_formed(@trace)
  claim every start: State { hands_over(@trace, start, (old self).machine(start), last) }

  match last {
    :end => {}
    :jump_if_zero(_) | :jump_unless_zero(_) => {
      tested = @pop()
      saved = @save()
      rewritten = @through_slots(tested, saved, 2)
      @record(:test(rewritten))
    }
    else => _ = @save()
  }
}

fn lift_block(routine: Routine, split: Split, span: Span, edit temporaries: Size) -> Block {
  proved require is_straight(routine, span) and names_starts(split.block_at, split.spans)
  claim every start: State { does_as(result, span, routine, split.spans, start) }
  claim temporaries >= old temporaries
  claim every number: Size {
    if is_used_by(number, result) { old temporaries < number <= temporaries }
  }

  var stack = Stack { untouched: routine.depths[span.first] else panic("a block is reachable") }
  spec depth = stack.untouched
  instructions = routine.instructions[span.first..span.end]
  for at, instruction in instructions {
    invariant stack.is_open() and sets_no_slot(stack.trace)
    invariant every start: State {
      identical(worked(entered(start, depth), instructions[..at]), some(stack.machine(start)))
    }

    stack.run(instruction)
  }

  last = routine.instructions[span.end - 1]
  prove every start: State {
    Run { machine: entered(start, depth), next: span.first }.after(
      routine.instructions,
      instructions.size - 1,
    ) is some(run)
      and run.next == span.end - 1
      and identical(before_leaving(run.machine, last), some(stack.machine(start)))
  } by {
    runs_straight(routine, span, entered(start, depth), instructions.size - 1)
  }

  stack.leave(last)

  written = trace.write(stack.trace, edit temporaries)
  exit: Exit = match (last, written.tested.map(value => condition.is_nonzero(value))) {
    (:end, _) => :jump(split.spans.size)
    (:jump(target), _) => :jump(split.starting_at(target))
    (:jump_if_zero(target), some(is_nonzero)) =>
      :branch(is_nonzero, split.starting_at(span.end), split.starting_at(target))
    (:jump_unless_zero(target), some(is_nonzero)) =>
      :branch(is_nonzero.negated(), split.starting_at(span.end), split.starting_at(target))
    else => :jump(split.starting_at(span.end))
  }

  Block { offset: routine.offsets[span.first], statements: written.statements, exit }
}

pub fn lift(routine: Routine) -> Flow {
  claim result.source.instructions == routine.instructions
  claim result.is_faithful()

  split = blocks.split(routine)
  spec source = Source { instructions: routine.instructions, spans: split.spans }
  var lifted = List<Block>(), temporaries: Size = 0
  for at, span in split.spans {
    invariant lifted.size == at and are_unshared(lifted)
    invariant every block in lifted {
      every number: Size {
        if is_used_by(number, block) { number <= temporaries }
      }
    }

    invariant every number: Size {
      if number < at { source.is_followed_by(lifted[number], number) }
    }

    lifted.push(lift_block(routine, split, span, edit temporaries))
    proof follows_its_span(lifted[at], at, routine, split.spans)
  }

  // The finish never gets a label, so its offset isn't used.
  lifted.push(Block { offset: 0, statements: [], exit: :finish })
  proof finish_stays_put(source, lifted[split.spans.size], split.spans.size)
  Flow { blocks: lifted, source: proof_only(source) }
}
