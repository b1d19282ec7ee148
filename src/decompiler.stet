// The decompiler's stages, in order: `lift` splits a routine into blocks and rebuilds their
// expressions, `simplify` tidies the graph of blocks, and `nest` finds its loops and conditionals.
import ./lift
import ./nest
import ./routine { Routine }
import ./simplify

pub fn decompile(routine: Routine, number: Int) -> Text {
  var flow = lift.lift(routine)
  simplify.simplify(edit flow)
  nest.nest(flow).text(number)
}
