import ./encoder { encode }

const sample: List<u8> = [0x08, 0xfe, 0x09, 0x2c, 1, 0, 0, 0x30, 0x0b, 7, 0x01, 2, 0, 0, 0]

test "the format, worked by hand" {
  instructions: List<Instruction> = [:push(-2), :push(300), :binary(:add), :store(7), :jump(1)]
  expect decode(sample) == Decoded { instructions, offsets: [0, 2, 7, 8, 10] }
  expect encode(instructions) == sample
}

test "decoding undoes encoding" (drawn: List<Instruction>) {
  instructions = drawn.map(instruction => match instruction {
    :load(variable) => Instruction.load(variable % variable_count)
    :store(variable) => Instruction.store(variable % variable_count)
    else => instruction.with_target((instruction.target() else 0) % drawn.size)
  })

  expect decode(encode(instructions)).instructions == instructions
}

test "no two instructions share an opcode" {
  expect without_operand.count(meaning => meaning is not none)
    == 1 + Shuffle.all.size + Unary.all.size + Binary.all.size + Sensor.all.size + Action.all.size
}

test "an instruction that's cut short is refused" {
  expect decode(sample[..1]) fails :truncated(0)
  expect decode(sample[..each(3..7)]) fails :truncated(2)
  expect decode(sample[..9]) fails :truncated(8)
  expect decode(sample[..each(11..15)]) fails :truncated(10)
}

test "a jump has to land on the start of an instruction" {
  var bytes = sample
  bytes[10] = each(0x01, 0x02, 0x03)
  for target in 0..20 {
    bytes[11] = u8(target)
    match target {
      0 | 2 | 7 | 8 | 10 => expect decode(bytes).instructions.size == 5
      15..=19 => expect decode(bytes) fails :jump_outside(10, _)
      else => expect decode(bytes) fails :jump_into_instruction(10, _)
    }
  }
}

test "an unknown opcode is refused" { expect decode([0x00, 0xff]) fails :unknown_opcode(1, 0xff) }
