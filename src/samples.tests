// Helpers for the other tests.
import ./assembler { assemble }
import ./encoder { encode }
import ./routine { Routine, verify }

pub fn routine_of(source: Str) -> Routine { verify(encode(assemble("routine {source}")[0])) }
