// The instruction set, and how a routine's instructions are written as bytes.
//
// An instruction is an opcode byte and then its operand, if it has one. Numbers are little-endian,
// and a jump's operand is the offset of its target from the start of the routine.
must not panic

import ./opcodes { instruction_at, size_of }
import ./operators { Binary, Unary }
import ./piano { Action, Sensor }

// `takes` and `leaves` count the values on top of the stack, before and after.
pub table Shuffle | opcode: u8 | takes: u8 | leaves: u8 {
  dup             | 0x10       | 1         | 2
  drop            | 0x11       | 1         | 0
  swap            | 0x12       | 2         | 2
  over            | 0x13       | 2         | 3
  rot             | 0x14       | 3         | 3
}

// The stack holds numbers when a routine is played, and expressions when it's decompiled.
pub fn Shuffle.apply<T: Copy>(self, edit stack: List<T>) {
  require stack.size >= @takes

  top = stack.size - 1
  match self {
    :dup => stack.push(stack[top])
    :drop => stack.pop()
    :swap => stack.swap(top - 1, top)
    :over => stack.push(stack[top - 1])
    :rot => stack.push(stack.remove(top - 2))
  }
}

// Once it's decoded, a jump holds the index of an instruction, and not an offset.
pub type Instruction =
  | end
  | jump(Size)
  | jump_if_zero(Size)
  | jump_unless_zero(Size)
  | push(i32)
  | load(Size)
  | store(Size)
  | shuffle(Shuffle)
  | unary(Unary)
  | binary(Binary)
  | sense(Sensor)
  | send(Action)

// The variables that an operand byte can name.
pub const variable_count = 256

// Each `at` is the offset of an instruction.
pub type Malformed =
  | unknown_opcode(at: Size, opcode: u8)
  | truncated(at: Size)
  | jump_outside(at: Size, target: Size)
  | jump_into_instruction(at: Size, target: Size)

Malformed is Shown {
  fn text(self) -> Text {
    match self {
      :unknown_opcode(at, opcode) => "byte {at} is 0x{opcode.hex(2)}, which isn't an opcode"
      :truncated(at) => "the code is truncated in the instruction at byte {at}"
      :jump_outside(at, target) => "the jump at byte {at} goes to byte {target}, past the end"
      :jump_into_instruction(at, target) =>
        "the jump at byte {at} goes to byte {target}, in the middle of an instruction"
    }
  }
}

// `offsets[i]` is where `instructions[i]` starts.
pub data Decoded { instructions: List<Instruction>, offsets: List<Size> }
  where offsets.size == instructions.size

pub fn Instruction.target(self) -> Size? {
  match self {
    :jump(target) | :jump_if_zero(target) | :jump_unless_zero(target) => target
    else => none
  }
}

// Returns a jump that goes to `target` instead. Any other instruction comes back as it is.
pub fn Instruction.with_target(self, target: Size) -> Instruction {
  match self {
    :jump(_) => :jump(target)
    :jump_if_zero(_) => :jump_if_zero(target)
    :jump_unless_zero(_) => :jump_unless_zero(target)
    else => self
  }
}

pub fn Instruction.falls_through(self) -> Bool { self is not :end | :jump(_) }

// Returns how many values the instruction takes from the stack, and how many it leaves there.
pub fn Instruction.stack_effect(self) -> (Size, Size) {
  match self {
    :end | :jump(_) => (0, 0)
    :jump_if_zero(_) | :jump_unless_zero(_) | :store(_) => (1, 0)
    :push(_) | :load(_) | :sense(_) => (0, 1)
    :shuffle(shuffle) => (shuffle.takes, shuffle.leaves)
    :unary(_) => (1, 1)
    :binary(_) => (2, 1)
    :send(action) => (action.arity, 0)
  }
}

// What each byte means as an opcode, for the instructions that have no operand.
const without_operand: List<Instruction?> = list_without_operand()

fn list_without_operand() -> List<Instruction?> {
  var meanings: List<Instruction?> = List.filled(256, none)
  meanings[0x00] = :end
  for shuffle in Shuffle.all { meanings[shuffle.opcode] = :shuffle(shuffle) }
  for operator in Unary.all { meanings[operator.opcode] = :unary(operator) }
  for operator in Binary.all { meanings[operator.opcode] = :binary(operator) }
  for sensor in Sensor.all { meanings[sensor.opcode] = :sense(sensor) }
  for action in Action.all { meanings[action.opcode] = :send(action) }
  meanings
}

// Returns the instruction that starts at `at`, and its size. A jump still holds an offset.
fn read_instruction(bytes: [u8], at: Size) -> (Instruction, Size) {
  require at < bytes.size
  claim succeeds == (instruction_at(bytes, at) is not none)
  claim if succeeds {
    result.0 == instruction_at(bytes, at) and result.1 == size_of(bytes[at])
  }

  claim if succeeds { at < at + result.1 <= bytes.size }

  match bytes[at] {
    0x01 => (:jump(word_operand(bytes, at)), 5)
    0x02 => (:jump_if_zero(word_operand(bytes, at)), 5)
    0x03 => (:jump_unless_zero(word_operand(bytes, at)), 5)
    0x08 => (:push(i8.wrap(byte_operand(bytes, at))), 2)
    0x09 => (:push(i32.wrap(word_operand(bytes, at))), 5)
    0x0a => (:load(byte_operand(bytes, at)), 2)
    0x0b => (:store(byte_operand(bytes, at)), 2)
    opcode => (without_operand[opcode] else fail Malformed.unknown_opcode(at, opcode), 1)
  }
}

fn byte_operand(bytes: [u8], at: Size) -> u8 { bytes.get(at + 1) else fail Malformed.truncated(at) }

fn word_operand(bytes: [u8], at: Size) -> u32 {
  bytes.le32(at + 1) else fail Malformed.truncated(at)
}

spec fn are_laid_end_to_end(bytes: [u8], offsets: [Size], end: Int) -> Bool {
  (offsets.first() else end) == 0 and every i in 0..offsets.size {
    offsets[i] < bytes.size
      and offsets[i] + size_of(bytes[offsets[i]]) == (offsets.get(i + 1) else end)
  }
}

spec fn is_what_it_says(bytes: [u8], decoded: Instruction, at: Size, offsets: [Size]) -> Bool {
  named = instruction_at(bytes, at) else return false
  match (decoded, named) {
    (:jump(index), :jump(offset))
      | (:jump_if_zero(index), :jump_if_zero(offset))
      | (:jump_unless_zero(index), :jump_unless_zero(offset)) => offsets.get(index) == offset
    (:jump(_) | :jump_if_zero(_) | :jump_unless_zero(_), _) => false
    else => decoded == named
  }
}

// The instructions follow each other with no gap, and the last one ends where the bytes do. Each is
// the one that its bytes name, and each jump goes to the instruction that starts at the very byte
// that its operand names.
pub spec fn spells(bytes: [u8], instructions: [Instruction], offsets: [Size]) -> Bool {
  instructions.size == offsets.size
    and are_laid_end_to_end(bytes, offsets, bytes.size)
    and every i in 0..offsets.size { is_what_it_says(bytes, instructions[i], offsets[i], offsets) }
}

proof fn offsets_rise(bytes: [u8], offsets: [Size], end: Int) {
  require are_laid_end_to_end(bytes, offsets, end)
  claim every j in 0..offsets.size {
    every i in 0..j { offsets[i] < offsets[j] }
  }
}

// Every byte has to be part of an instruction, even where no path leads.
pub fn decode(bytes: [u8]) -> Decoded fails Malformed {
  claim if succeeds { spells(bytes, result.instructions, result.offsets) }

  // Bytes that spell some instructions are never refused, and never read as any others.
  claim every meant: Decoded {
    if spells(bytes, meant.instructions, meant.offsets) { succeeds and result == meant }
  }

  var instructions = List<Instruction>(), offsets = List<Size>(), at: Size = 0
  while at < bytes.size {
    invariant every i in 0..offsets.size { instructions[i] == instruction_at(bytes, offsets[i]) }
    invariant every meant: Decoded {
      if spells(bytes, meant.instructions, meant.offsets) {
        offsets.is_prefix_of(meant.offsets)
          and at == (meant.offsets.get(offsets.size) else bytes.size)
      }
    }

    (instruction, size) = read_instruction(bytes, at)
    instructions.push(instruction)
    offsets.push(at)
    at += size
  }

  proof offsets_rise(bytes, offsets, at)
  prove every meant: Decoded {
    if spells(bytes, meant.instructions, meant.offsets) { meant.offsets == offsets }
  }

  spec with_offsets = instructions
  for i in 0..instructions.size {
    invariant every j in i..offsets.size { instructions[j] == with_offsets[j] }

    target = instructions[i].target() else continue
    if target >= bytes.size { fail Malformed.jump_outside(offsets[i], target) }
    index = offsets.partition_point(offset => offset < target)
    if offsets.get(index) != target { fail Malformed.jump_into_instruction(offsets[i], target) }
    instructions[i] = instructions[i].with_target(index)
  }

  Decoded { instructions, offsets }
}
