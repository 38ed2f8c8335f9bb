// Reads a sheet back, even if it or its design has been edited since.
part of sheet

pub type Error =
  | not_a_sheet
  | not_a_step(line: Int)
  | unclear_direction(line: Int)
  | no_steps
  // It lists a step twice, or a foundation after its top stitching.
  | repeated_or_buried_step
  | other_design

pub Error is Shown {
  fn text(self) -> LogLine {
    match self {
      :not_a_sheet => "it isn't a saved sewing order"
      :not_a_step(line) => "line {line} isn't a step, so mend or delete it"
      :unclear_direction(line) => "line {line} could mean either direction, so mend or delete it"
      :no_steps | :repeated_or_buried_step =>
        "it doesn't sew each of this design's shapes once, foundation first"
      :other_design => "fewer than half of its steps are in this design"
    }
  }
}

// A message about one line already says what to do. Otherwise it's the whole file that's in the
// way, and `about_the_file` follows.
pub fn Error.with_advice(self, about_the_file: LogLine) -> LogLine {
  match self {
    :not_a_step(_) | :unclear_direction(_) => "{self}."
    :not_a_sheet | :no_steps | :repeated_or_buried_step | :other_design =>
      "{self}. {about_the_file}"
  }
}

// Only the shape, the layer and the direction of each step are read. The rest follows from the
// design, which may have gained or lost steps since the sheet was saved.
pub fn read(text: Str, source: Frozen<Design>) -> Revised {
  claim every saved: Plan {
    if succeeds and is_sheet_of(text, saved) {
      is_revision_of(labels_of(saved.order), result)
        and 2 * result.dropped <= saved.order.steps.size
    }
  }

  claim every saved: Plan {
    if identical(saved.order.design, source) and is_sheet_of(text, saved) {
      succeeds and result.order.steps == saved.order.steps
    }
  }

  lines = text.trim_prefix("\u{feff}").lines()
  prove every saved: Plan {
    if is_sheet_of(text, saved) {
      lines == text.line_list()
        and lines.find(steps_heading) is some(at)
        and lists_steps(lines[at + 1..], saved)
    }
  } by {
    steps_follow_heading(text, saved)
  }

  heading = lines.find(steps_heading) else fail Error.not_a_sheet
  if not lines[..heading].any(line => line.starts_with(title)) { fail Error.not_a_sheet }
  steps = read_steps(lines[heading + 1..], heading + 2)
  prove every saved: Plan {
    if is_sheet_of(text, saved) {
      steps == saved_steps(saved.order)
        and steps.map(step => step.label) == labels_of(saved.order)
        and steps.size > 0
    }
  } by {
    revision.saved_steps_have_labels(saved.order)
  }

  if steps.is_empty() { fail Error.no_steps }
  revised = revision.revise(steps, source) else fail Error.repeated_or_buried_step
  if 2 * revised.dropped > steps.size { fail Error.other_design }
  revised
}

// `first_number` is the number of the first of these lines in the file.
fn read_steps(lines: [Str], first_number: Int) -> List<SavedStep> {
  claim every saved: Plan {
    if lists_steps(lines, saved) { succeeds and result == saved_steps(saved.order) }
  }

  var steps = List<SavedStep>()
  for index, line in lines {
    invariant every saved: Plan {
      if lists_steps(lines, saved) { steps == saved_steps(saved.order)[..index] }
    }

    prove every saved: Plan {
      if lists_steps(lines, saved) {
        not line.is_blank() and spells(line.words().list(), saved_steps(saved.order)[index])
      }
    } by {
      step_line_spells_its_step(line, saved, index)
    }

    if line.is_blank() { continue }
    steps.push(read_step(line, first_number + index))
  }

  steps
}

// The design has no say in what's a step, or a note such as "add leaf top stitching" would turn
// into one when `leaf` is drawn.
fn read_step(line: Str, line_number: Int) -> SavedStep {
  claim if succeeds { result.is_reversed == says_reversed(line.words().list()) }
  claim every step: SavedStep {
    if spells(line.words().list(), step) { succeeds and result == step }
  }

  words = line.words().list()
  [number, shape, layer_name, ..] = words else fail Error.not_a_step(line_number)
  layer = Layer.from_name(layer_name) else fail Error.not_a_step(line_number)
  if not number[0].is_digit() { fail Error.not_a_step(line_number) }
  label = Label { shape, layer }
  if words.size == 3 { return SavedStep { label, is_reversed: false } }

  // A shape or a thread may be named `reversed`, so the word only counts after the cells.
  rest = words_after_from_to(words[3..]) else fail Error.not_a_step(line_number)
  match rest.find_where(word => word.starts_with("reversed")) {
    none => SavedStep { label, is_reversed: false }
    some(0) => SavedStep { label, is_reversed: true }
    else => fail Error.unclear_direction(line_number)
  }
}

// What reading a step depends on, in the words of the line that a save writes for it.
spec fn spells(words: [Str], step: SavedStep) -> Bool {
  words.size >= 9
    and words[0].size > 0
    and words[0][0].is_digit()
    and words[1] == step.label.shape
    and words[2] == step.label.layer.name
    and not starts_with_from_to(words[3..])
    and not starts_with_from_to(words[4..])
    and starts_with_from_to(words[5..])
    and if step.is_reversed {
      words.size > 9 and words[9] == "reversed"
    } else {
      every word in words[9..] { not word.starts_with("reversed") }
    }
}

// Whether a line has "from CELL to CELL reversed" after its layer, whatever other words it has.
spec fn says_reversed(words: [Str]) -> Bool {
  any at in 3..words.size - 4 {
    starts_with_from_to(words[at..]) and words[at + 4].starts_with("reversed")
  }
}

// The words that follow the first "from CELL to CELL", if there is one.
fn words_after_from_to(words: [Str]) -> [Str]? {
  for at in 0..words.size {
    if starts_with_from_to(words[at..]) { return words[at + 4..] }
  }

  none
}

fn starts_with_from_to(words: [Str]) -> Bool {
  words is ["from", from, "to", to, ..] and is_cell(from) and is_cell(to)
}

fn is_cell(word: Str) -> Bool {
  word.cut(',') is (x, some(y)) and is_number(x) and is_number(y)
}

fn is_number(word: Str) -> Bool { word.parse_digits(10) is not none }
