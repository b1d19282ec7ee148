// Makes up routines, much as a compiler would write them, to try the decompiler on. They all end.
import random
import ./builder { Builder }
import ./bytecode { Instruction }
import ./operators { Binary, Unary }
import ./piano { Action, Sensor }

// The variables from this one up count a loop's rounds, and nothing else assigns them.
const first_counter = 6
const max_nesting = 4

// `held` counts the values that have been left on the stack since the loop began.
data Loop { again: Size, out: Size, held: Size = 0 }

type Generator { rng: random.Rng, may_tangle: Bool, code: Builder = Builder() }

// The routine has at least `size` instructions. Unless it `may_tangle`, all of its flow comes from
// conditionals, loops, `break`, `continue` and `return`.
pub fn routine(seed: u32, number: Int, size: Int, may_tangle: Bool) -> List<Instruction> {
  var generator = Generator { rng: random.stream(seed, number), may_tangle }
  while generator.code.size() < size { generator.statement(0, none) }
  generator.emit([:end])
  generator.code.finish() catch _ { panic("only named labels can be missing") }
}

fn Generator.emit(edit self, instructions: [Instruction]) {
  for instruction in instructions { @code.add(instruction) }
}

fn Generator.pick<T: Copy>(edit self, choices: [T]) -> T { choices[@rng.below(choices.size)] }

fn Generator.variable(edit self) -> Size { @rng.below(first_counter) }

// Pushes one value, whose expression is at most `levels` operators deep.
fn Generator.value(edit self, levels: Int) {
  match @rng.below(if levels == 0 { 6 } else { 12 }) {
    0 | 1 => @emit([:push(i32(@rng.between(-8, 140)))])
    2..=4 => @emit([:load(@variable())])
    5 => @emit([:sense(@pick(Sensor.all))])
    6 => {
      @value(levels - 1)
      @emit([:unary(@pick(Unary.all))])
    }
    7 => {
      @value(levels - 1)
      @emit([:shuffle(:dup)])
      @value(0)
      @emit([:binary(:sub), :binary(:mul)])
    }
    else => {
      @value(levels - 1)
      @value(levels - 1)
      @emit([:binary(@pick([:add, :sub, :mul, :div, :rem, :min, :max, :bit_and, :shr]))])
    }
  }
}

// Jumps to `label` if a made-up condition comes out as `when`, and otherwise falls through.
fn Generator.jump_if(edit self, when: Bool, label: Size, levels: Int = 2) {
  if levels == 0 or @rng.chance(0.8) {
    @emit([if @rng.chance(0.5) { :sense(:lever) } else { :load(@variable()) }])
    @value(1)
    @emit([:binary(@pick([:eq, :ne, :lt, :le, :gt, :ge]))])
    return @emit([if when { :jump_unless_zero(label) } else { :jump_if_zero(label) }])
  }

  // The first half of an `and` or an `or` can settle it either way.
  skip = @code.new_label()
  if @rng.chance(0.5) {
    @jump_if(when, label, levels - 1)
  } else {
    @jump_if(not when, skip, levels - 1)
  }

  @jump_if(when, label, levels - 1)
  @code.place(skip)
}

fn Generator.statements(edit self, nesting: Size, innermost: Loop?) {
  for _ in 0..@rng.between(1, 3) { @statement(nesting, innermost) }
}

fn Generator.statement(edit self, nesting: Size, innermost: Loop?) {
  match @rng.below(if nesting >= max_nesting { 11 } else { 20 }) {
    0..=6 => @command()
    7..=10 => {
      @value(2)
      @emit([:store(@variable())])
    }
    11..=14 => @conditional(nesting + 1, innermost)
    15 => @counted_loop(nesting + 1)
    16 => @stack_loop(nesting + 1)
    17 => @held_value(nesting + 1, innermost)
    18 if @may_tangle => @tangle(nesting + 1)
    else => if nesting > 0 { @early_exit(innermost) } else { @command() }
  }
}

fn Generator.command(edit self) {
  action = @pick(Action.all)
  for _ in 0..action.arity { @value(2) }
  @emit([:send(action)])
}

fn Generator.conditional(edit self, nesting: Size, innermost: Loop?) {
  (otherwise, after) = (@code.new_label(), @code.new_label())
  has_else = @rng.chance(0.5)
  @jump_if(false, otherwise)
  @statements(nesting, innermost)
  if has_else { @emit([:jump(after)]) }
  @code.place(otherwise)
  if has_else { @statements(nesting, innermost) }
  @code.place(after)
}

// A loop that's tested at the top, and counts in a variable.
fn Generator.counted_loop(edit self, nesting: Size) {
  counter = first_counter + nesting
  labels = Loop { again: @code.new_label(), out: @code.new_label() }
  @emit([:push(0), :store(counter)])
  @code.place(labels.again)
  @emit([:load(counter), :push(i32(@rng.between(2, 5))), :binary(:lt), :jump_if_zero(labels.out)])
  @emit([:load(counter), :push(1), :binary(:add), :store(counter)])
  @statements(nesting, labels)
  @emit([:jump(labels.again)])
  @code.place(labels.out)
}

// A loop that's tested at the bottom, and counts on the stack.
fn Generator.stack_loop(edit self, nesting: Size) {
  top = @code.new_label()
  @emit([:push(i32(@rng.between(2, 5)))])
  @code.place(top)
  @emit([:shuffle(:dup), :send(:wait)])
  @statements(nesting, none)
  @emit([:push(1), :binary(:sub), :shuffle(:dup), :jump_unless_zero(top), :shuffle(:drop)])
}

// Leaves a value on the stack while other statements run, which may overwrite what it came from.
fn Generator.held_value(edit self, nesting: Size, innermost: Loop?) {
  @value(1)
  @statements(nesting, innermost.map(labels => Loop { ..labels, held: labels.held + 1 }))
  @emit([:send(:swell)])
}

fn Generator.early_exit(edit self, innermost: Loop?) {
  stay = @code.new_label()
  @jump_if(false, stay)
  if @rng.chance(0.5) { @command() }
  if innermost is some(labels) and @rng.chance(0.8) {
    for _ in 0..labels.held { @emit([:shuffle(:drop)]) }
    @emit([:jump(@pick([labels.again, labels.out]))])
  } else {
    @emit([:end])
  }

  @code.place(stay)
}

// A few pieces that jump to each other at random, while they shuffle three values on the stack.
fn Generator.tangle(edit self, nesting: Size) {
  counter = first_counter + nesting
  out = @code.new_label()
  pieces = List.filled_by(@rng.between(2, 5), _ => @code.new_label())
  for _ in 0..3 { @value(1) }
  @emit([:push(8), :store(counter)])
  @jump_if(true, @pick(pieces))
  for piece in pieces {
    @code.place(piece)
    @emit([:shuffle(@pick([:swap, :rot])), :shuffle(:over), :send(:wait)])
    @statement(nesting, none)
    @emit([:load(counter), :push(1), :binary(:sub), :shuffle(:dup), :store(counter)])
    @emit([:jump_if_zero(out)])
    @jump_if(true, @pick(pieces))
  }

  @code.place(out)
  @emit([:send(:accent), :send(:swell)])
}
