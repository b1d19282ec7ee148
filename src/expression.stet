// The pseudocode's expressions, and how they're written.
import ./operators { Binary, Unary }
import ./piano { Sensor }

// A slot holds a value that's on the stack between blocks, counting from the bottom. A temporary
// names a value inside one block.
pub type Place = variable(Size) | slot(Size) | temporary(Size)

Place is Shown {
  fn text(self) -> Text {
    match self {
      :variable(number) => "v{number}"
      :slot(number) => "s{number}"
      :temporary(number) => "t{number}"
    }
  }
}

pub type Expression =
  | number(i32)
  | read(Place)
  | sense(Sensor)
  | unary(Unary, Expression)
  | binary(Binary, Expression, Expression)

// From the loosest to the tightest.
pub type Level = comparison | bits | sum | product | prefix | atom

// An operator whose level is `atom` is written as a call.
pub table notation(operator: Binary) -> (Str, Level) {
  :add     => ("+", :sum)
  :sub     => ("-", :sum)
  :mul     => ("*", :product)
  :div     => ("/", :product)
  :rem     => ("%", :product)
  :min     => ("min", :atom)
  :max     => ("max", :atom)
  :bit_and => ("&", :bits)
  :bit_or  => ("|", :bits)
  :bit_xor => ("^", :bits)
  :shl     => ("<<", :bits)
  :shr     => (">>", :bits)
  :eq      => ("==", :comparison)
  :ne      => ("!=", :comparison)
  :lt      => ("<", :comparison)
  :le      => ("<=", :comparison)
  :gt      => (">", :comparison)
  :ge      => (">=", :comparison)
}

fn Expression.level(self) -> Level {
  match self {
    :number(value) if value < 0 => :prefix
    :unary(:negate, _) => :prefix
    :binary(operator, _, _) => notation(operator).1
    else => :atom
  }
}

// Readers don't agree on how tightly bit operators bind, so those always get parentheses.
fn needs_parentheses(inner: Level, outer: Level, is_left: Bool) -> Bool {
  match outer {
    :comparison => Int(inner) <= Int(Level.bits)
    :bits => Int(inner) < Int(Level.prefix)
    :sum | :product => Int(inner) < Int(outer) or (inner == outer and not is_left)
    :prefix => inner != :atom
    :atom => false
  }
}

pub fn Expression.write(self, edit out: Text) {
  match self {
    :number(value) => out.add("{value}")
    :read(place) => out.add("{place}")
    :sense(sensor) => out.add("{sensor.name}()")
    :unary(:negate, operand) => {
      out.add("-")
      operand.write_inside(:prefix, false, edit out)
    }
    :unary(operator, operand) => {
      out.add("{operator.name}(")
      operand.write(edit out)
      out.add(")")
    }
    :binary(operator, left, right) => {
      (symbol, level) = notation(operator)
      if level == :atom {
        out.add("{symbol}(")
        left.write(edit out)
        out.add(", ")
        right.write(edit out)
        out.add(")")
      } else {
        left.write_inside(level, true, edit out)
        out.add(" {symbol} ")
        right.write_inside(level, false, edit out)
      }
    }
  }
}

fn Expression.write_inside(self, outer: Level, is_left: Bool, edit out: Text) {
  if not needs_parentheses(@level(), outer, is_left) { return @write(edit out) }
  out.add("(")
  @write(edit out)
  out.add(")")
}

Expression is Shown {
  fn text(self) -> Text {
    var out = ""
    @write(edit out)
    out
  }
}
