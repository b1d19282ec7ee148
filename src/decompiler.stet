// The decompiler's stages, in order: `lift` splits a routine into blocks and rebuilds their
// expressions, `simplify` tidies the graph of blocks, and `nest` finds its loops and conditionals.
import ./lift
import ./meaning { Count, State, plays_alike }
import ./nest
import ./routine { Routine }
import ./simplify

pub fn decompile(routine: Routine, number: Int) -> Text {
  // For any pianist, and however long they play, the blocks that are laid out send the same
  // commands as the routine. Laying them out and printing them are only tested.
  claim before nest.nest(simplified) {
    every start: State {
      every count: Count {
        plays_alike(simplified.blocks, routine.instructions, start, count)
      }
    }
  }

  var flow = lift.lift(routine)
  simplify.simplify(edit flow)
  nest.nest(flow).text(number)
}
