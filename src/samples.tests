// Helpers for the other tests.
import ./assembler { assemble }
import ./encoder { encode }
import ./flow { Flow }
import ./routine { Routine, verify }

pub fn routine_of(source: Str) -> Routine { verify(encode(assemble("routine {source}")[0])) }

// Describes each block but the finish in a line.
pub fn outline(flow: Flow) -> List<Text> {
  flow.blocks[..flow.finish()].map(block => {
    exit = match block.exit {
      :finish => "finish"
      :jump(target) => "to {target}"
      :branch(condition, if_true, if_false) => "if {condition} to {if_true} else {if_false}"
    }

    "{block.statements.map(statement => "{statement}; ").join("")}{exit}"
  })
}
