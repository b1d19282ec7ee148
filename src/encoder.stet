// Writes instructions as the bytes that bytecode.stet reads.
import ./bytecode { Instruction }

// Each jump has to name one of the instructions, and each variable has to fit in a byte.
pub fn encode(instructions: [Instruction]) -> List<u8> {
  var bytes = List<u8>(), offsets = List<Size>()
  for instruction in instructions {
    offsets.push(bytes.size)
    write(instruction, edit bytes)
  }

  for i, instruction in instructions {
    target = instruction.target() else continue
    bytes.store_le32(offsets[i] + 1, u32(offsets[target]))
  }

  bytes
}

// Leaves a jump's operand blank, since its target may not have an offset yet.
fn write(instruction: Instruction, edit bytes: List<u8>) {
  match instruction {
    :end => bytes.push(0x00)
    :jump(_) => bytes.extend([0x01, 0, 0, 0, 0])
    :jump_if_zero(_) => bytes.extend([0x02, 0, 0, 0, 0])
    :jump_unless_zero(_) => bytes.extend([0x03, 0, 0, 0, 0])
    :push(value) if -128 <= value <= 127 => bytes.extend([0x08, u8.wrap(value)])
    :push(value) => {
      bytes.push(0x09)
      bytes.put_le32(u32.wrap(value))
    }
    :load(variable) => bytes.extend([0x0a, u8(variable)])
    :store(variable) => bytes.extend([0x0b, u8(variable)])
    :shuffle(shuffle) => bytes.push(shuffle.opcode)
    :unary(operator) => bytes.push(operator.opcode)
    :binary(operator) => bytes.push(operator.opcode)
    :sense(sensor) => bytes.push(sensor.opcode)
    :send(action) => bytes.push(action.opcode)
  }
}
