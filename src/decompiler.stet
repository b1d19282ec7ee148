// The decompiler's stages, in order.
import ./lift
import ./nest
import ./routine { Routine }
import ./simplify

pub fn decompile(routine: Routine, number: Int) -> Text {
  var flow = lift.lift(routine)
  simplify.simplify(edit flow)
  nest.nest(flow).text(number)
}
