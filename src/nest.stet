// Lays a routine's blocks out as pseudocode, with a label and a jump for each edge that doesn't
// just lead to the next block.
import ./flow { Flow }
import ./pseudocode { Arm, Node, Pseudocode }

fn jump(flow: Flow, target: Size, edit used_labels: Set<Size>) -> Node {
  if target == flow.finish() { return :finish }
  used_labels.add(flow.blocks[target].offset)
  :go_to(flow.blocks[target].offset)
}

pub fn nest(flow: Flow) -> Pseudocode {
  var body = List<Node>(), used_labels = Set<Size>()
  for index, block in flow.blocks[..flow.finish()] {
    body.push(:label(block.offset))
    for statement in block.statements { body.push(:statement(statement)) }
    match block.exit {
      :finish => {}
      :jump(target) => if target != index + 1 { body.push(jump(flow, target, edit used_labels)) }
      :branch(condition, _, if_false) => {
        arm = Arm { condition: condition.negated(), body: [jump(flow, if_false, edit used_labels)] }
        body.push(:choice([arm], []))
      }
    }
  }

  Pseudocode { body, used_labels }
}
