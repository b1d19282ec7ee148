// A recovered routine as a tree, and how it's written.
import ./condition { Condition }
import ./trace { Statement }

// A label is the offset of its block in the bytecode.
pub type Node =
  | statement(Statement)
  | label(Size)
  | go_to(Size)
  | finish
  | break_loop
  | continue_loop
  | forever(List<Node>)
  | while_loop(Condition, List<Node>)
  | do_while(List<Node>, Condition)
  | choice(arms: List<Arm>, otherwise: List<Node>)

// An `if` or an `else if`.
pub data Arm { condition: Condition, body: List<Node> }

// Returns the plainest loop that repeats `body`. A `continue` in a `do` would go to the test, so
// that form is only for a body that has none yet.
pub fn repeating(take body: List<Node>, has_continue: Bool) -> Node {
  first_test = body.first()?.break_condition()
  if not has_continue and body.last()?.break_condition() is some(last_test) {
    is_skipped_to = body.get(body.size - 2) is some(:label(test)) and use_continue(test, edit body)
    if is_skipped_to or first_test is none {
      body.pop()
      return :do_while(body, last_test.negated())
    }
  }

  condition = first_test else return :forever(body)
  body.remove(0)
  :while_loop(condition.negated(), body)
}

// Turns each `goto` to a `do`'s test into a `continue`, unless it's in an inner loop. Returns
// whether there were any.
fn use_continue(test: Size, edit nodes: [Node]) -> Bool {
  var has_any = false
  for edit node in nodes {
    if node is :go_to(label) and label == test {
      node = :continue_loop
      has_any = true
    } else if edit node is :choice(arms, otherwise) {
      for edit arm in arms { has_any |= use_continue(test, edit arm.body) }
      has_any |= use_continue(test, edit otherwise)
    }
  }

  has_any
}

// If the node is just `if condition { break }`, returns the condition.
fn Node.break_condition(self) -> Condition? {
  if self is :choice([arm], []) and arm.body is [:break_loop] { arm.condition } else { none }
}

// Only the labels that some `goto` names are written.
pub type Pseudocode { body: List<Node>, used_labels: Set<Size> }

pub fn Pseudocode.new(take body: List<Node>) -> Pseudocode {
  var used_labels = Set<Size>()
  note_labels(body, edit used_labels)
  Pseudocode { body, used_labels }
}

fn note_labels(nodes: [Node], edit used: Set<Size>) {
  for node in nodes {
    match node {
      :go_to(label) => used.add(label)
      :forever(body) | :while_loop(_, body) | :do_while(body, _) => note_labels(body, edit used)
      :choice(arms, otherwise) => {
        for arm in arms { note_labels(arm.body, edit used) }
        note_labels(otherwise, edit used)
      }
      :statement(_) | :label(_) | :finish | :break_loop | :continue_loop => {}
    }
  }
}

pub fn Pseudocode.text(self, number: Int) -> Text {
  var out = "routine {number} "
  @write_block(@body, 0, edit out)
  out
}

// Writes the braces too, for a construct that's `depth` levels deep.
fn Pseudocode.write_block(self, nodes: [Node], depth: Size, edit out: Text) {
  out.add("\{\n")
  for node in nodes {
    if node is :label(offset) and not @used_labels.has(offset) { continue }
    indent(if node is :label(_) { depth } else { depth + 1 }, edit out)
    @write_node(node, depth + 1, edit out)
    out.add("\n")
  }

  indent(depth, edit out)
  out.add("}")
}

fn Pseudocode.write_node(self, node: Node, depth: Size, edit out: Text) {
  match node {
    :statement(statement) => out.add("{statement}")
    :label(offset) => out.add("at_{offset}:")
    :go_to(offset) => out.add("goto at_{offset}")
    :finish => out.add("return")
    :break_loop => out.add("break")
    :continue_loop => out.add("continue")
    :forever(body) => {
      out.add("loop ")
      @write_block(body, depth, edit out)
    }
    :while_loop(condition, body) => {
      out.add("while {condition} ")
      @write_block(body, depth, edit out)
    }
    :do_while(body, condition) => {
      out.add("do ")
      @write_block(body, depth, edit out)
      out.add(" while {condition}")
    }
    :choice(arms, otherwise) => {
      for index, arm in arms {
        if index > 0 { out.add(" else ") }
        out.add("if {arm.condition} ")
        @write_block(arm.body, depth, edit out)
      }

      if not otherwise.is_empty() {
        out.add(" else ")
        @write_block(otherwise, depth, edit out)
      }
    }
  }
}

fn indent(depth: Size, edit out: Text) {
  for _ in 0..depth { out.add("  ") }
}
