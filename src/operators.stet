// The piano's arithmetic. Values are 32 bits wide and wrap around. No operator fails or has an
// effect, which is what lets the decompiler move a computation, or drop one that's never used.

pub table Unary | opcode: u8 {
  negate        | 0x20
  abs           | 0x21
  is_zero       | 0x22
}

pub table Binary | opcode: u8 {
  add            | 0x30
  sub            | 0x31
  mul            | 0x32
  div            | 0x33
  rem            | 0x34
  min            | 0x35
  max            | 0x36
  bit_and        | 0x37
  bit_or         | 0x38
  bit_xor        | 0x39
  shl            | 0x3a
  shr            | 0x3b
  eq             | 0x40
  ne             | 0x41
  lt             | 0x42
  le             | 0x43
  gt             | 0x44
  ge             | 0x45
}

spec fn wraps_to(exact: Int, value: i32) -> Bool { (exact - value) % (1 << 32) == 0 }

// Each operator as FORMAT.md has it, on numbers with no limit.
spec fn Binary.exactly(self, left: i32, right: i32) -> Int {
  count = Int(right).floor_mod(32)
  match self {
    :add => left + right
    :sub => left - right
    :mul => left * right
    :div => if right == 0 { 0 } else { left / right }
    :rem => if right == 0 { 0 } else { left - left / right * right }
    :min => if left < right { left } else { right }
    :max => if left > right { left } else { right }
    :bit_and => left & right
    :bit_or => left | right
    :bit_xor => left ^ right
    :shl => left * (1 << count)
    :shr => Int(left).floor_div(1 << count)
    :eq => Int(left == right)
    :ne => Int(left != right)
    :lt => Int(left < right)
    :le => Int(left <= right)
    :gt => Int(left > right)
    :ge => Int(left >= right)
  }
}

pub fn Unary.apply(self, value: i32) -> i32 {
  claim never panics
  claim match self {
    :negate => wraps_to(-value, result)
    :abs => wraps_to(max(value, -value), result)
    :is_zero => result == Int(value == 0)
  }

  match self {
    :negate => i32.wrap(-Int(value))
    :abs => i32.wrap(Int(value).abs())
    :is_zero => flag(value == 0)
  }
}

pub fn Binary.apply(self, left: i32, right: i32) -> i32 {
  claim never panics
  claim wraps_to(@exactly(left, right), result)

  match self {
    :add => left +% right
    :sub => left -% right
    :mul => left *% right
    :div => if right == 0 { 0 } else { i32.wrap(Int(left) / Int(right)) }
    :rem => if right == 0 { 0 } else { i32.wrap(Int(left) % Int(right)) }
    :min => min(left, right)
    :max => max(left, right)
    :bit_and => left & right
    :bit_or => left | right
    :bit_xor => left ^ right
    :shl => left <<% Int(right).floor_mod(32)
    :shr => left >> Int(right).floor_mod(32)
    :eq => flag(left == right)
    :ne => flag(left != right)
    :lt => flag(left < right)
    :le => flag(left <= right)
    :gt => flag(left > right)
    :ge => flag(left >= right)
  }
}

fn flag(is_true: Bool) -> i32 {
  if is_true { 1 } else { 0 }
}
