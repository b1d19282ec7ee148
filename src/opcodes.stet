// FORMAT.md's table of opcodes, for claims. It's written out again here, and uses none of the
// code's `opcode` columns, so that a slip in one of those can't change both.
import ./bytecode { Instruction }

pub spec fn size_of(opcode: u8) -> Int {
  match opcode {
    0x01 | 0x02 | 0x03 | 0x09 => 5
    0x08 | 0x0a | 0x0b => 2
    else => 1
  }
}

// Returns the instruction that starts at `at`, or none if it's cut short or has no such opcode.
// A jump holds the offset that it names.
pub spec fn instruction_at(bytes: [u8], at: Int) -> Instruction? {
  match try bytes.get(at) {
    0x01 => :jump(try bytes.le32(at + 1))
    0x02 => :jump_if_zero(try bytes.le32(at + 1))
    0x03 => :jump_unless_zero(try bytes.le32(at + 1))
    0x08 => :push(i8.wrap(try bytes.get(at + 1)))
    0x09 => :push(i32.wrap(try bytes.le32(at + 1)))
    0x0a => :load(try bytes.get(at + 1))
    0x0b => :store(try bytes.get(at + 1))
    opcode => one_byte_instruction(opcode)
  }
}

pub spec fn one_byte_instruction(opcode: u8) -> Instruction? {
  match opcode {
    0x00 => :end
    0x10 => :shuffle(:dup)
    0x11 => :shuffle(:drop)
    0x12 => :shuffle(:swap)
    0x13 => :shuffle(:over)
    0x14 => :shuffle(:rot)
    0x20 => :unary(:negate)
    0x21 => :unary(:abs)
    0x22 => :unary(:is_zero)
    0x30 => :binary(:add)
    0x31 => :binary(:sub)
    0x32 => :binary(:mul)
    0x33 => :binary(:div)
    0x34 => :binary(:rem)
    0x35 => :binary(:min)
    0x36 => :binary(:max)
    0x37 => :binary(:bit_and)
    0x38 => :binary(:bit_or)
    0x39 => :binary(:bit_xor)
    0x3a => :binary(:shl)
    0x3b => :binary(:shr)
    0x40 => :binary(:eq)
    0x41 => :binary(:ne)
    0x42 => :binary(:lt)
    0x43 => :binary(:le)
    0x44 => :binary(:gt)
    0x45 => :binary(:ge)
    0x50 => :sense(:loudness)
    0x51 => :sense(:pedal)
    0x52 => :sense(:beat)
    0x53 => :sense(:lever)
    0x60 => :send(:swell)
    0x61 => :send(:fade)
    0x62 => :send(:sustain)
    0x63 => :send(:soft)
    0x64 => :send(:tempo)
    0x65 => :send(:accent)
    0x66 => :send(:wait)
    else => none
  }
}
