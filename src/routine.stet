// A routine whose bytecode has been checked, so that it can be played or decompiled.
import ./bytecode { Instruction, spells }
import ./model { Machine, played }

// `depths[i]` is the number of values on the stack before `instructions[i]`, or none if no path
// leads there.
pub type Routine {
  pub readonly instructions: List<Instruction>,
  pub readonly offsets: List<Size>,
  pub readonly depths: List<Int?>,
}
  claim @offsets.size == @instructions.size and keeps_to(@instructions, @depths)
  claim every i in 0..@depths.size {
    @depths[i] is none or has_a_way_in(@instructions, @depths, i)
  }

// The stack starts empty, and every path keeps to `depths`, so no two paths can disagree.
pub spec fn keeps_to(instructions: [Instruction], depths: [Int?]) -> Bool {
  depths.size == instructions.size
    and depths.size > 0
    and depths[0] == 0
    and every i in 0..depths.size { leads_on_soundly(instructions, depths, i) }
}

// If the instruction is reached, it finds its operands, and each way on from it leads to an
// instruction that expects the depth that it leaves.
pub spec fn leads_on_soundly(instructions: [Instruction], depths: [Int?], i: Int) -> Bool {
  depth = depths[i] else return true
  (takes, leaves) = instructions[i].stack_effect()
  after = depth - takes + leaves
  depth >= takes
    and (instructions[i].target() is not some(target)
      or (target < depths.size and depths[target] == after))
    and (not instructions[i].falls_through() or (i + 1 < depths.size and depths[i + 1] == after))
}

// Whether an instruction is the first, or one that has a depth falls or jumps into it.
pub spec fn has_a_way_in(instructions: [Instruction], depths: [Int?], i: Int) -> Bool {
  0 <= i < instructions.size == depths.size
    and (i == 0
      or (depths[i - 1] is not none and instructions[i - 1].falls_through())
      or any from in 0..depths.size {
        depths[from] is not none and instructions[from].target() == i
      })
}

// The table that `depths` is worked out from says what each instruction really takes and leaves.
pub proof fn stack_effect_is_right(instruction: Instruction, machine: Machine) {
  spec effect = instruction.stack_effect()
  claim match machine.perform(instruction) {
    some(after) => machine.stack.size >= effect.0
      and after.stack.size == machine.stack.size - effect.0 + effect.1
    none => machine.stack.size < effect.0
  }
}

// The ways on that `depths` follows are just those that an instruction can really take, as the top
// of the stack is zero or isn't. So code is never refused for a path that doesn't exist.
pub proof fn ways_on_are_right(instruction: Instruction, index: Int, zero: Machine, one: Machine) {
  require zero.peek(0) == 0, one.peek(0) == 1
  claim every to: Int {
    (instruction.target() == to or (instruction.falls_through() and to == index + 1))
      == (zero.next_index(instruction, index) == to or one.next_index(instruction, index) == to)
  }
}

// However long a routine is played, it never takes more than the stack has or leaves its code, and
// the stack has the same depth each time that it gets to the same instruction.
pub proof fn plays_soundly(routine: Routine, pianist: u32, steps: Int) {
  claim played(routine.instructions, pianist, steps) is some(run)
    and (run.next is not some(index)
      or routine.depths.get(index) == some(some(run.machine.stack.size)))

  if steps > 0 { plays_soundly(routine, pianist, steps - 1) }
}

// Each `at` is the offset of an instruction.
pub type Refusal =
  | malformed(bytecode.Malformed)
  | runs_off_end
  | stack_underflow(at: Size)
  | depths_disagree(at: Size, one: Int, other: Int)

Refusal is Shown {
  fn text(self) -> Text {
    match self {
      :malformed(problem) => "{problem}"
      :runs_off_end => "the code is truncated: a path runs off its end"
      :stack_underflow(at) => "the instruction at byte {at} takes more values than the stack has"
      :depths_disagree(at, one, other) =>
        "paths reach byte {at} with stack depths of both {one} and {other}"
    }
  }
}

pub fn verify(bytes: [u8]) -> Routine fails Refusal {
  claim never panics
  claim if succeeds { spells(bytes, result.instructions, result.offsets) }

  // Sound code is never refused.
  claim every meant: bytecode.Decoded {
    every sound: List<Int?> {
      if spells(bytes, meant.instructions, meant.offsets) and keeps_to(meant.instructions, sound) {
        succeeds
      }
    }
  }

  decoded = bytecode.decode(bytes) catch problem { fail Refusal.malformed(problem) }
  depths = stack_depths(decoded.instructions, decoded.offsets)
  Routine { instructions: decoded.instructions, offsets: decoded.offsets, depths }
}

// Follows every path from the first instruction, and visits each instruction once.
fn stack_depths(instructions: [Instruction], offsets: [Size]) -> List<Int?> fails Refusal {
  require offsets.size == instructions.size
  claim if succeeds { keeps_to(instructions, result) }
  claim if succeeds {
    every i in 0..result.size { result[i] is none or has_a_way_in(instructions, result, i) }
  }

  claim every sound: List<Int?> {
    if keeps_to(instructions, sound) { succeeds }
  }

  var depths: List<Int?> = List.filled(instructions.size, none), unvisited = List<Size>()
  arrive(0, 0, offsets, edit depths, edit unvisited)
  while unvisited.pop() is some(index) {
    invariant every i in 0..depths.size {
      unvisited.has(i) or leads_on_soundly(instructions, depths, i)
    }

    invariant every i in unvisited { i < depths.size and depths[i] is not none }

    // No instruction adds more than one value, so a depth can't overflow.
    invariant every i in 0..depths.size {
      depths[i] is not some(known) or known <= depths.count(other => other is not none)
    }

    invariant every sound: List<Int?> {
      if keeps_to(instructions, sound) {
        every i in 0..depths.size { depths[i] is none or depths[i] == sound[i] }
      }
    }

    depth = depths[index] else panic("an instruction gets its depth before it's visited")
    instruction = instructions[index]
    (takes, leaves) = instruction.stack_effect()
    if depth < takes { fail Refusal.stack_underflow(offsets[index]) }
    after = depth - takes + leaves
    if instruction.target() is some(target) {
      arrive(target, after, offsets, edit depths, edit unvisited)
    }

    if instruction.falls_through() {
      arrive(index + 1, after, offsets, edit depths, edit unvisited)
    }
  }

  depths
}

// Notes that a path gets to an instruction with this depth.
fn arrive(
  index: Size,
  depth: Int,
  offsets: [Size],
  edit depths: [Int?],
  edit unvisited: List<Size>,
) {
  require offsets.size == depths.size

  if index >= depths.size { fail Refusal.runs_off_end }
  if depths[index] is some(known) {
    if known != depth { fail Refusal.depths_disagree(offsets[index], known, depth) }
  } else {
    depths[index] = depth
    unvisited.push(index)
  }
}
