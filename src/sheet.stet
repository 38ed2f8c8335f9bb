// The saved form of a sewing order: a sheet for whoever runs the machine, which this program can
// also read back.
part proofs/sheet

import ./design { Design, Layer, Step, Thread }
import ./grid { Cell }
import ./layout { is_one_line, is_word, reads_as }
import ./order { Block, Order, loadings }
import ./picture { thread_used }
import ./plan { Plan }
import ./revision { Label, Revised, SavedStep, is_revision_of, labels_of, saved_steps }
import ./travel { Link, needle_after, needle_before }

const title = "Sewing order"
const threads_heading = "Thread list"
const steps_heading = "Steps"

pub type Error =
  | not_a_sheet
  | not_a_step(line: Int)
  | unclear_direction(line: Int)
  | no_steps
  // It lists a step twice, or a foundation after its top stitching.
  | repeated_or_buried_step
  | other_design

pub Error is Shown {
  fn text(self) -> LogLine {
    match self {
      :not_a_sheet => "it isn't a saved sewing order"
      :not_a_step(line) => "line {line} isn't a step, so mend or delete it"
      :unclear_direction(line) => "line {line} could mean either direction, so mend or delete it"
      :no_steps | :repeated_or_buried_step =>
        "it doesn't sew each of this design's shapes once, foundation first"
      :other_design => "fewer than half of its steps are in this design"
    }
  }
}

// A message about one line already says what to do. Otherwise it's the whole file that's in the
// way, and `about_the_file` follows.
pub fn Error.with_advice(self, about_the_file: LogLine) -> LogLine {
  match self {
    :not_a_step(_) | :unclear_direction(_) => "{self}."
    :not_a_sheet | :no_steps | :repeated_or_buried_step | :other_design =>
      "{self}. {about_the_file}"
  }
}

// Whether a text is the sheet for a plan: its counts, each thread as it's loaded, each step as it's
// sewn, and nothing else.
pub spec fn is_sheet_of(text: [u8], saved: Plan) -> Bool {
  lines = text.line_list()
  gap = 4 + loadings(saved.order.design, saved.order.steps).size
  lines.size >= gap + 2
    and lines[0] == title
    and lines[1] == "{saved.counts}"
    and lines[2] == ""
    and lines[3] == threads_heading
    and lists_threads(lines[4..gap], saved.order)
    and lines[gap] == ""
    and lines[gap + 1] == steps_heading
    and lists_steps(lines[gap + 2..], saved)
}

spec fn lists_threads(lines: [[u8]], sewn: Order) -> Bool {
  firsts = loadings(sewn.design, sewn.steps)
  lines.size == firsts.size and every index, line in lines {
    reads_as(
      line,
      loading_entries(sewn, index, firsts[index], firsts.get(index + 1) else sewn.steps.size),
    )
  }
}

// A loading that's used from the step at `first` up to, but not including, `end`.
spec fn loading_entries(sewn: Order, index: Int, first: Int, end: Int) -> [[u8]] {
  step = sewn.steps.get(first) else return []
  thread = thread_for(sewn.design, step) else return []
  span = if first + 1 == end {
    "step " + signed_decimal(end)
  } else {
    "steps " + signed_decimal(first + 1) + "-" + signed_decimal(end)
  }

  [signed_decimal(index + 1), thread.name.bytes, "{thread.color}".bytes, span]
}

spec fn lists_steps(lines: [[u8]], saved: Plan) -> Bool {
  lines.size == saved.order.steps.size
    and every position, line in lines { reads_as(line, step_entries(saved, position)) }
}

spec fn step_entries(saved: Plan, position: Size) -> [[u8]] {
  sewn = saved.order
  arrival = saved.links.get(position) else return []
  step = sewn.steps.get(position) else return []
  thread = thread_for(sewn.design, step) else return []
  [
    signed_decimal(position + 1),
    sewn.design.shapes[step.shape].name.bytes,
    step.layer.name.bytes,
    thread.name.bytes,
    travel.title_of(arrival).bytes,
    needle_entry(
      needle_before(sewn.design, step),
      needle_after(sewn.design, step),
      step.is_reversed,
      arrival,
    ),
  ]
}

// The last entry of a step's line: where the needle starts and ends, the direction and any detour.
spec fn needle_entry(from: Cell, to: Cell, is_reversed: Bool, arrival: Link) -> [u8] {
  direction = if is_reversed { " reversed" } else { "" }
  "from " + cell_text(from) + " to " + cell_text(to) + direction + detour_text(arrival)
}

spec fn detour_text(arrival: Link) -> [u8] {
  :detour(corners) = arrival else return ""
  " by" + corners.flat_map(corner => " " + cell_text(corner))
}

spec fn cell_text(cell: Cell) -> [u8] { signed_decimal(cell.x) + "," + signed_decimal(cell.y) }

spec fn thread_for(source: Design, step: Step) -> Thread? {
  source.threads.get(try thread_used(source, step))
}

pub fn write(saved: Plan) -> Text {
  claim is_sheet_of(result, saved)

  var lines: List<Text> = [title, "{saved.counts}", "", threads_heading]
  lines.append(thread_list(saved.order))
  lines.append(["", steps_heading])
  lines.append(step_list(saved))
  layout.joined(lines)
}

// A thread is listed again each time that it has to be loaded again.
fn thread_list(sewn: Order) -> List<Text> {
  claim lists_threads(result, sewn) and every line in result { is_one_line(line) }

  var rows = List<List<Text>>()
  for index, block in sewn.blocks() { rows.push(thread_row(sewn, index, block)) }
  layout.aligned(rows)
}

fn thread_row(sewn: Order, index: Size, block: Block) -> List<Text> {
  proved require block.first < sewn.steps.size
    and thread_used(sewn.design, sewn.steps[block.first]) == block.thread
  claim result == loading_entries(sewn, index, block.first, block.end)
  claim every entry in result { is_one_line(entry) }

  thread = sewn.design.threads[block.thread]
  steps = if block.end - block.first == 1 {
    "step {block.end}"
  } else {
    "steps {block.first + 1}-{block.end}"
  }

  ["{index + 1}", thread.name, "{thread.color}", steps]
}

fn step_list(saved: Plan) -> List<Text> {
  claim lists_steps(result, saved) and every line in result { is_one_line(line) }

  var rows = List<List<Text>>()
  for position in 0..saved.order.steps.size { rows.push(step_row(saved, position)) }
  layout.aligned(rows)
}

fn step_row(saved: Plan, position: Size) -> List<Text> {
  claim result == step_entries(saved, position)
  claim every entry in result { is_one_line(entry) }

  (source, step) = (saved.order.design, saved.order.steps[position])
  direction = if step.is_reversed { " reversed" } else { "" }
  [
    "{position + 1}",
    source.shapes[step.shape].name,
    step.layer.name,
    source.threads[source.thread_of(step)].name,
    travel.title_of(saved.links[position]),
    "from {source.start_of(step)} to {source.end_of(step)}{direction}{write_detour(saved.links[position])}",
  ]
}

fn write_detour(arrival: Link) -> Text {
  claim result == detour_text(arrival) and is_one_line(result)

  :detour(corners) = arrival else return ""
  var text = " by"
  for corner in corners { text.add(" {corner}") }
  text
}

// Only the shape, the layer and the direction of each step are read. The rest follows from the
// design, which may have gained or lost steps since the sheet was saved.
pub fn read(text: Str, source: Frozen<Design>) -> Revised {
  claim every saved: Plan {
    if succeeds and is_sheet_of(text, saved) {
      is_revision_of(labels_of(saved.order), result)
        and 2 * result.dropped <= saved.order.steps.size
    }
  }

  claim every saved: Plan {
    if identical(saved.order.design, source) and is_sheet_of(text, saved) {
      succeeds and result.order.steps == saved.order.steps
    }
  }

  lines = text.trim_prefix("\u{feff}").lines()
  prove every saved: Plan {
    if is_sheet_of(text, saved) {
      lines == text.line_list()
        and lines.find(steps_heading) is some(at)
        and lists_steps(lines[at + 1..], saved)
    }
  } by {
    steps_follow_heading(text, saved)
  }

  heading = lines.find(steps_heading) else fail Error.not_a_sheet
  if not lines[..heading].any(line => line.starts_with(title)) { fail Error.not_a_sheet }
  steps = read_steps(lines[heading + 1..], heading + 2)
  prove every saved: Plan {
    if is_sheet_of(text, saved) {
      steps == saved_steps(saved.order)
        and steps.map(step => step.label) == labels_of(saved.order)
        and steps.size > 0
    }
  } by {
    revision.saved_steps_have_labels(saved.order)
  }

  if steps.is_empty() { fail Error.no_steps }
  revised = revision.revise(steps, source) else fail Error.repeated_or_buried_step
  if 2 * revised.dropped > steps.size { fail Error.other_design }
  revised
}

// `first_number` is the number of the first of these lines in the file.
fn read_steps(lines: [Str], first_number: Int) -> List<SavedStep> {
  claim every saved: Plan {
    if lists_steps(lines, saved) { succeeds and result == saved_steps(saved.order) }
  }

  var steps = List<SavedStep>()
  for index, line in lines {
    invariant every saved: Plan {
      if lists_steps(lines, saved) { steps == saved_steps(saved.order)[..index] }
    }

    prove every saved: Plan {
      if lists_steps(lines, saved) {
        not line.is_blank() and spells(line.words().list(), saved_steps(saved.order)[index])
      }
    } by {
      step_line_spells_its_step(line, saved, index)
    }

    if line.is_blank() { continue }
    steps.push(read_step(line, first_number + index))
  }

  steps
}

// The design has no say in what's a step, or a note such as "add leaf top stitching" would turn
// into one when `leaf` is drawn.
fn read_step(line: Str, line_number: Int) -> SavedStep {
  claim if succeeds { result.is_reversed == says_reversed(line.words().list()) }
  claim every step: SavedStep {
    if spells(line.words().list(), step) { succeeds and result == step }
  }

  words = line.words().list()
  [number, shape, layer_name, ..] = words else fail Error.not_a_step(line_number)
  layer = Layer.from_name(layer_name) else fail Error.not_a_step(line_number)
  if not number[0].is_digit() { fail Error.not_a_step(line_number) }
  label = Label { shape, layer }
  if words.size == 3 { return SavedStep { label, is_reversed: false } }

  // A shape or a thread may be named `reversed`, so the word only counts after the cells.
  rest = words_after_from_to(words[3..]) else fail Error.not_a_step(line_number)
  match rest.find_where(word => word.starts_with("reversed")) {
    none => SavedStep { label, is_reversed: false }
    some(0) => SavedStep { label, is_reversed: true }
    else => fail Error.unclear_direction(line_number)
  }
}

// Whether a line has "from CELL to CELL reversed" after its layer, whatever other words it has.
spec fn says_reversed(words: [Str]) -> Bool {
  any at in 3..words.size - 4 {
    starts_with_from_to(words[at..]) and words[at + 4].starts_with("reversed")
  }
}

// The words that follow the first "from CELL to CELL", if there is one.
fn words_after_from_to(words: [Str]) -> [Str]? {
  for at in 0..words.size {
    if starts_with_from_to(words[at..]) { return words[at + 4..] }
  }

  none
}

fn starts_with_from_to(words: [Str]) -> Bool {
  words is ["from", from, "to", to, ..] and is_cell(from) and is_cell(to)
}

fn is_cell(word: Str) -> Bool {
  word.cut(',') is (x, some(y)) and is_number(x) and is_number(y)
}

fn is_number(word: Str) -> Bool { word.parse_digits(10) is not none }
