// Compares a routine with its printed pseudocode on every path, and not just on those that one
// pianist takes. The routines here branch on variables that they never set, and each variable is
// free to be 0 or 1, and to change at each command.
import random
import ./bytecode { Instruction }
import ./decompiler { decompile }
import ./recompiler
import ./samples { routine_of }

// What code does next. `reads` means that it depends on a variable that hasn't been chosen yet.
type Event = sends(value: i32, then: Size) | ends | spins | reads(Size)

fn next_event(code: [Instruction], from: Size, chosen: Map<Size, i32>) -> Event {
  var stack = List<i32>(), next = from

  // Nothing is stored, so code that comes back to an instruction in silence never stops.
  for _ in 0..=code.size {
    instruction = code[next]
    next += 1
    match instruction {
      :end => return :ends
      :send(_) => return :sends(pop(edit stack), next)
      :jump(target) => next = target
      :jump_if_zero(target) => if pop(edit stack) == 0 { next = target }
      :jump_unless_zero(target) => if pop(edit stack) != 0 { next = target }
      :push(value) => stack.push(value)
      :load(variable) => stack.push(chosen.get(variable) else return :reads(variable))
      :shuffle(shuffle) => shuffle.apply(edit stack)
      :binary(operator) => {
        right = pop(edit stack)
        left = pop(edit stack)
        stack.push(operator.apply(left, right))
      }
      else => panic("these routines only test variables and send numbers")
    }
  }

  :spins
}

fn pop(edit stack: List<i32>) -> i32 { stack.pop() else panic("the code is sound") }

// A place in each version, and the variables that have been chosen since the last command.
data Pair { original: Size, recovered: Size, chosen: Map<Size, i32> = Map() }

fn agrees_on_every_path(source: Str) -> Bool {
  routine = routine_of(source)
  recovered = recompiler.recompile(decompile(routine, 1))[0].instructions

  var unvisited: List<Pair> = [Pair { original: 0, recovered: 0 }]
  var seen = Set<(Size, Size)>()
  while unvisited.pop() is some(pair) {
    expected = next_event(routine.instructions, pair.original, pair.chosen)
    match (expected, next_event(recovered, pair.recovered, pair.chosen)) {
      (:reads(variable), _) | (_, :reads(variable)) => for value in [i32(0), 1] {
        var choice = pair
        choice.chosen[variable] = value
        unvisited.push(choice)
      }
      (:sends(one, then), :sends(other, other_then)) if one == other => {
        if not seen.has((then, other_then)) {
          unvisited.push(Pair { original: then, recovered: other_then })
        }

        seen.add((then, other_then))
      }
      (:ends, :ends) | (:spins, :spins) => {}
      else => return false
    }
  }

  true
}

// Blocks that lead to each other at random, or on to whatever follows them.
fn random_flow(edit rng: random.Rng) -> Text {
  count = rng.between(2, 12)
  var source = ""
  for block in 0..count {
    (near, far) = (min(block + rng.between(1, 2), count), rng.below(count + 1))
    work = if rng.chance(0.6) { "push {block} wait" } else { "" }
    exit = match rng.below(10) {
      0 => "end"
      1 | 2 => "jump b{far}"
      3..=5 => "load v{block} jump_if_zero b{far} jump b{near}"
      6..=8 => "load v{block} jump_unless_zero b{far} jump b{near}"
      else => "load v{block} jump_if_zero b{far} jump b{rng.below(count)}"
    }

    source.add("b{block}: {work} {exit} ")
  }

  "{source} b{count}: push 50 wait"
}

// Puts code inside some levels of conditionals and loops.
fn buried(take source: Text, levels: Int, edit rng: random.Rng) -> Text {
  for level in 0..levels {
    (test, before, after) =
      ("load v{12 + level}", "push {100 + level} wait", "push {200 + level} wait")
    source = match rng.below(3) {
      0 => "{test} jump_if_zero z{level} {before} {source} z{level}: {after}"
      1 =>
        "a{level}: {test} jump_if_zero z{level} {before} {source} jump a{level} z{level}: {after}"
      else => "a{level}: {before} {source} {test} jump_unless_zero a{level} {after}"
    }
  }

  source
}

test "random flows" {
  set_time_limit(120s)
  var rng = random.new(1)
  for _ in 0..5000 {
    source = "{random_flow(edit rng)} end"
    expect agrees_on_every_path(source)
  }
}

test "random flows, on both sides of the limit on nesting" {
  set_time_limit(120s)
  var rng = random.new(2)
  for _ in 0..500 {
    flow = random_flow(edit rng)
    levels = rng.between(28, 34)
    source = "{buried(flow, levels, edit rng)} end"
    expect agrees_on_every_path(source)
  }
}

test "a condition of any length" (skips: [Bool; 40], is_inverted: [Bool; 40]) {
  tests = List.filled_by(40, i => {
    jump = if is_inverted[i] { "jump_if_zero" } else { "jump_unless_zero" }
    "load v{i} {jump} {if skips[i] { "z" } else { "a" }} "
  })

  expect agrees_on_every_path("{tests.join("")} a: push 1 wait z: push 2 wait end")
}
