// Each test here plays a routine's bytecode and the text that it decompiles to, and compares them.
import random
import ./bytecode { Instruction, Shuffle }
import ./comparison { compare }
import ./encoder { encode }
import ./operators { Binary, Unary }
import ./piano { Action, Sensor }
import ./recompiler { recompile }
import ./routine { verify }
import ./samples { generated, routine_of }

// Compares both ways, so that pseudocode can't play on where the bytecode loops in silence.
fn expect_same_commands(original: Routine, pianist: u32, steps: u32) {
  recovered = recompile(decompile(original, 1))[0].instructions
  expect compare(original.instructions, recovered, pianist, steps) != :different
  expect compare(recovered, original.instructions, pianist, steps) != :different
}

test "generated routines" (seed: u32, may_tangle: Bool) {
  expect_same_commands(verify(generated(seed, 100, may_tangle)), seed, 20_000)
}

type Small = Size where it < 3

type Move =
  | push(i32)
  | load(Small)
  | store(Small)
  | shuffle(Shuffle)
  | unary(Unary)
  | binary(Binary)
  | sense(Sensor)
  | send(Action)
  | jump_if_zero(u8)
  | jump_unless_zero(u8)
  | jump(u8)

// Makes a sound routine of any moves. One that the stack is too shallow for is left out, and a jump
// goes to any instruction at the right depth. At the end, all that's left is sent to the piano.
fn routine_from(moves: [Move]) -> Routine {
  var instructions: List<Instruction> = [:sense(:lever), :store(0), :push(5), :sense(:loudness)]
  var depths: List<Int> = [0, 1, 0, 1, 2]
  for move in moves {
    instruction: Instruction = match move {
      :push(value) => :push(value)
      :load(variable) => :load(variable)
      :store(variable) => :store(variable)
      :shuffle(shuffle) => :shuffle(shuffle)
      :unary(operator) => :unary(operator)
      :binary(operator) => :binary(operator)
      :sense(sensor) => :sense(sensor)
      :send(action) => :send(action)
      :jump_if_zero(choice) => :jump_if_zero(choice)
      :jump_unless_zero(choice) => :jump_unless_zero(choice)
      :jump(choice) => :jump(choice)
    }

    (takes, leaves) = instruction.stack_effect()
    if depths[instructions.size] < takes { continue }
    depths.push(depths[instructions.size] - takes + leaves)
    instructions.push(instruction)
  }

  for index, edit instruction in instructions {
    choice = instruction.target() else continue
    targets = List.filled_by(depths.size, i => i).filter(i => depths[i] == depths[index + 1])
    instruction = instruction.with_target(targets[choice % targets.size])
  }

  for _ in 0..depths[depths.size - 1] { instructions.push(:send(:soft)) }
  for variable in 0..3 { instructions.extend([:load(variable), :send(:tempo)]) }
  verify(encode(instructions + [:end]))
}

test "any moves" (moves: List<Move>, pianist: u32) {
  expect_same_commands(routine_from(moves), pianist, 500)
}

test "every three moves, in a loop that keeps five values on the stack" {
  set_time_limit(120s)
  moves = ["dup", "drop", "swap", "over", "rot", "sub", "load v0", "store v0", "beat", "wait"]
  changes = [1, -1, 0, 1, 0, -1, 1, -1, 1, -1]
  for a in 0..moves.size {
    for b in 0..moves.size {
      for c in 0..moves.size {
        // The branch takes one value, and the loop has to get back to five.
        extra = changes[a] + changes[b] + changes[c] - 1
        level = if extra < 0 { "lever ".repeat(-extra) } else { "soft ".repeat(extra) }
        body = "{moves[a]} {moves[b]} {moves[c]} jump_if_zero b lever wait b: {level}"
        start = "push 2 store v0 push 3 push 5 push 7 push 11 push 13"
        source = "{start} a: {body} over over accent rot dup soft jump a"
        expect_same_commands(routine_of(source), 1, 100)
      }
    }
  }
}

// Writes the block `number` of `count`, in one of `2 * (1 + count + count * count)` shapes.
fn block_source(number: Int, count: Int, shape: Int) -> Text {
  work = if shape % 2 == 0 { "" } else { "push {number + 1} wait" }
  way = shape / 2 - 1 - count
  exit = if shape < 2 {
    "end"
  } else if way < 0 {
    "jump b{way + count}"
  } else {
    "lever push {1 << number} bit_and jump_if_zero b{way / count} jump b{way % count}"
  }

  "b{number}: {work} {exit} "
}

test "every flow of three blocks" {
  set_time_limit(120s)
  for shapes in 0..26 * 26 * 26 {
    source = block_source(0, 3, shapes % 26)
      + block_source(1, 3, shapes / 26 % 26)
      + block_source(2, 3, shapes / 676)
    expect_same_commands(routine_of(source), u32(shapes), 100)
  }
}

test "any flow of seven blocks" (shapes: [u16; 7], pianist: u32) {
  source = List.filled_by(7, i => block_source(i, 7, Int(shapes[i]) % 114)).join("")
  expect_same_commands(routine_of(source), pianist, 500)
}

// Some shapes are too rare for a short search to find, such as a loop that's tested at the bottom
// and also has a `continue`. Most of these blocks do some work and then branch.
test "ten thousand busy flows" {
  set_time_limit(120s)
  var rng = random.new(1)
  for round in 0..10_000 {
    count = rng.between(4, 8)
    source = List.filled_by(count, i => {
      shape = rng.below(2 * (1 + count + count * count))
      block_source(i, count, if rng.chance(0.7) { shape | 1 } else { shape })
    })

    expect_same_commands(routine_of(source.join("")), u32(round), 200)
  }
}

test "a damaged routine is refused, or else decompiled faithfully" (seed: u32, at: u16, byte: u8) {
  var bytes = generated(seed, 30, true)
  bytes[Int(at) % bytes.size] = byte
  damaged = verify(bytes) catch _ { return }
  expect_same_commands(damaged, seed, 2000)
}
