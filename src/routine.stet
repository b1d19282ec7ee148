// A routine whose bytecode has been checked, so that it can be played or decompiled.
import ./bytecode { Instruction }

// `depths[i]` is the number of values on the stack before `instructions[i]`, or none if no path
// leads there.
pub type Routine {
  pub readonly instructions: List<Instruction>,
  pub readonly offsets: List<Size>,
  pub readonly depths: List<Int?>,
}

// Each `at` is the offset of an instruction.
pub type Refusal =
  | malformed(bytecode.Malformed)
  | runs_off_end
  | stack_underflow(at: Size)
  | depths_disagree(at: Size, one: Int, other: Int)

Refusal is Shown {
  fn text(self) -> Text {
    match self {
      :malformed(problem) => "{problem}"
      :runs_off_end => "the code is truncated: a path runs off its end"
      :stack_underflow(at) => "the instruction at byte {at} takes more values than the stack has"
      :depths_disagree(at, one, other) =>
        "paths reach byte {at} with stack depths of both {one} and {other}"
    }
  }
}

pub fn verify(bytes: [u8]) -> Routine fails Refusal {
  decoded = bytecode.decode(bytes) catch problem { fail Refusal.malformed(problem) }
  depths = stack_depths(decoded.instructions, decoded.offsets)
  Routine { instructions: decoded.instructions, offsets: decoded.offsets, depths }
}

// Follows every path from the first instruction, and visits each instruction once.
fn stack_depths(instructions: [Instruction], offsets: [Size]) -> List<Int?> fails Refusal {
  var depths: List<Int?> = List.filled(instructions.size, none), unvisited = List<(Size, Int)>()
  unvisited.push((0, 0))
  while unvisited.pop() is some((index, depth)) {
    if index >= instructions.size { fail Refusal.runs_off_end }
    if depths[index] is some(known) {
      if known != depth { fail Refusal.depths_disagree(offsets[index], known, depth) }
      continue
    }

    depths[index] = depth
    instruction = instructions[index]
    (takes, leaves) = instruction.stack_effect()
    if depth < takes { fail Refusal.stack_underflow(offsets[index]) }
    if instruction.target() is some(target) { unvisited.push((target, depth - takes + leaves)) }
    if instruction.falls_through() { unvisited.push((index + 1, depth - takes + leaves)) }
  }

  depths
}
