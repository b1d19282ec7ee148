import ./assembler { assemble }
import ./encoder { encode }

const sample: List<u8> = [0x08, 0xfe, 0x09, 0x2c, 1, 0, 0, 0x30, 0x0b, 7, 0x01, 2, 0, 0, 0]

test "the format, worked by hand" {
  instructions: List<Instruction> = [:push(-2), :push(300), :binary(:add), :store(7), :jump(1)]
  expect decode(sample) == Decoded { instructions, offsets: [0, 2, 7, 8, 10] }
  expect encode(instructions) == sample
}

const format: [u8] = embed "../FORMAT.md"

// Reads a cell such as "02, 03" or "20 to 22".
fn opcodes_in(cell: Str) -> List<u8> {
  numbers = cell.replace(",", "").words().filter_map(word => word.parse_digits(16)).map(n => u8(n))
  if not cell.contains(" to ") { return numbers }
  List.filled_by(numbers[1] - numbers[0] + 1, i => u8(numbers[0] + i))
}

// Each opcode in FORMAT.md's table, with its name and its operand's type. A row's one name or type
// is for all of its opcodes.
fn documented() -> Map<u8, (Text, Text)> {
  var rows = Map<u8, (Text, Text)>()
  for line in format.utf8_lossy().lines() {
    ["", numbers, names, operands, _, ""] = line.split('|').list() else continue
    for index, opcode in opcodes_in(numbers) {
      name = names.split(',').get(index) else names
      operand = operands.split(',').get(index) else operands
      rows[opcode] = ("{name.trim_chars(ascii_set(" `"))}", "{operand.trim()}")
    }
  }

  rows
}

test "every byte means what FORMAT.md says, to the decoder and to the assembler" {
  rows = documented()
  for opcode in 0..256 {
    (name, operand) = rows.get(u8(opcode)) else {
      expect decode([u8(opcode), 0, 0, 0, 0]) fails :unknown_opcode(0, _)
      continue
    }

    var bytes: List<u8> = [u8(opcode)]
    (written, encoded): (Str, List<u8>) = match operand {
      "u32" => ("top", [0, 0, 0, 0])
      "i8" => ("-128", [0x80])
      "i32" => ("-129", [0x7f, 0xff, 0xff, 0xff])
      "u8" => ("v255", [0xff])
      else => ("", [])
    }

    bytes.extend(encoded)
    instructions = assemble("routine top: {name} {written}")[0]
    expect decode(bytes).instructions == instructions
    expect encode(instructions) == bytes
  }
}

test "decoding undoes encoding" (drawn: List<Instruction>) {
  instructions = drawn.map(instruction => match instruction {
    :load(variable) => Instruction.load(variable % variable_count)
    :store(variable) => Instruction.store(variable % variable_count)
    else => instruction.with_target((instruction.target() else 0) % drawn.size)
  })

  expect decode(encode(instructions)).instructions == instructions
}

test "no two instructions share an opcode" {
  expect without_operand.count(meaning => meaning is not none)
    == 1 + Shuffle.all.size + Unary.all.size + Binary.all.size + Sensor.all.size + Action.all.size
}

test "an instruction that's cut short is refused" {
  expect decode(sample[..1]) fails :truncated(0)
  expect decode(sample[..each(3..7)]) fails :truncated(2)
  expect decode(sample[..9]) fails :truncated(8)
  expect decode(sample[..each(11..15)]) fails :truncated(10)
}

test "a jump has to land on the start of an instruction" {
  var bytes = sample
  bytes[10] = each(0x01, 0x02, 0x03)
  for target in 0..20 {
    bytes[11] = u8(target)
    match target {
      0 | 2 | 7 | 8 | 10 => expect decode(bytes).instructions.size == 5
      15..=19 => expect decode(bytes) fails :jump_outside(10, _)
      else => expect decode(bytes) fails :jump_into_instruction(10, _)
    }
  }
}

test "an unknown opcode is refused" { expect decode([0x00, 0xff]) fails :unknown_opcode(1, 0xff) }
