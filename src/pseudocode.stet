// A recovered routine as a tree, and how it's written.
import ./condition { Condition }
import ./trace { Statement }

// A label is the offset of its block in the bytecode.
pub type Node =
  | statement(Statement)
  | label(Size)
  | go_to(Size)
  | finish
  | choice(arms: List<Arm>, otherwise: List<Node>)

// An `if` or an `else if`.
pub data Arm { condition: Condition, body: List<Node> }

// Only the labels that some `goto` names are written.
pub data Pseudocode { body: List<Node>, used_labels: Set<Size> }

pub fn Pseudocode.text(self, number: Int) -> Text {
  var out = "routine {number} "
  @write_block(@body, 0, edit out)
  out.add("\n")
  out
}

// Writes the braces too, for a construct that's `depth` levels deep.
fn Pseudocode.write_block(self, nodes: [Node], depth: Size, edit out: Text) {
  out.add("\{\n")
  for node in nodes {
    if node is :label(offset) and not @used_labels.has(offset) { continue }
    indent(if node is :label(_) { depth } else { depth + 1 }, edit out)
    @write_node(node, depth + 1, edit out)
    out.add("\n")
  }

  indent(depth, edit out)
  out.add("}")
}

fn Pseudocode.write_node(self, node: Node, depth: Size, edit out: Text) {
  match node {
    :statement(statement) => out.add("{statement}")
    :label(offset) => out.add("at_{offset}:")
    :go_to(offset) => out.add("goto at_{offset}")
    :finish => out.add("return")
    :choice(arms, otherwise) => {
      for index, arm in arms {
        if index > 0 { out.add(" else ") }
        out.add("if {arm.condition} ")
        @write_block(arm.body, depth, edit out)
      }

      if not otherwise.is_empty() {
        out.add(" else ")
        @write_block(otherwise, depth, edit out)
      }
    }
  }
}

fn indent(depth: Size, edit out: Text) {
  for _ in 0..depth { out.add("  ") }
}
