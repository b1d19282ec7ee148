// The decompiler's stages, in order.
import ./lift
import ./nest
import ./routine { Routine }

pub fn decompile(routine: Routine, number: Int) -> Text {
  nest.nest(lift.lift(routine)).text(number)
}
