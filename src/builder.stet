// Collects instructions whose jumps go to labels, which may be placed before or after them.
import ./bytecode { Instruction }

pub type Builder {
  instructions: List<Instruction> = [],
  places: List<Size?> = [],  // For each label, the index of the instruction that it's on.
  named: Map<Text, Size> = Map(),
}

pub type BadLabel = repeated(Text) | missing(Text)

BadLabel is Shown {
  fn text(self) -> Text {
    match self {
      :repeated(name) => "the label {name} is there twice"
      :missing(name) => "no instruction has the label {name}"
    }
  }
}

pub fn Builder.new() -> Builder { Builder {} }

pub fn Builder.size(self) -> Size { @instructions.size }

// A jump that's added here holds a label.
pub fn Builder.add(edit self, instruction: Instruction) { @instructions.push(instruction) }

pub fn Builder.new_label(edit self) -> Size {
  @places.push(none)
  @places.size - 1
}

pub fn Builder.label_named(edit self, name: Str) -> Size {
  if @named.get(name) is some(label) { return label }
  label = @new_label()
  @named[name] = label
  label
}

// Puts the label on the next instruction that's added.
pub fn Builder.place(edit self, label: Size) { @places[label] = @instructions.size }

pub fn Builder.place_all(edit self, labels: [Size]) {
  for label in labels { @place(label) }
}

pub fn Builder.place_named(edit self, name: Str) {
  label = @label_named(name)
  if @places[label] is not none { fail BadLabel.repeated(name) }
  @place(label)
}

// Returns the instructions, with an index in each jump.
pub fn Builder.finish(self) -> List<Instruction> {
  for name, label in @named {
    if not (@places[label] is some(place) and place < @instructions.size) {
      fail BadLabel.missing(name)
    }
  }

  @instructions.map(instruction => {
    label = instruction.target() else return instruction
    instruction.with_target(@places[label] else panic("a label with no name is always placed"))
  })
}
