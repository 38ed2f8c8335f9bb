// The saved form of a sewing order: a sheet for whoever runs the machine, which this program can
// also read back.
part proofs/sheet

import ./design { Design, Layer, Step, Thread }
import ./grid { Cell }
import ./layout { is_one_line, is_word, reads_as }
import ./order { Block, Order, loadings }
import ./picture { thread_used }
import ./plan { Plan }
import ./travel { Link, needle_after, needle_before }

const title = "Sewing order"
const threads_heading = "Thread list"
const steps_heading = "Steps"

// Where the word `reversed` is on a step's line. A shape or a thread may have that name too.
const direction_word = 9

pub type Error = not_a_sheet | unknown_step(line: Int) | not_sewable

pub Error is Shown {
  fn text(self) -> LogLine {
    match self {
      :not_a_sheet => "it isn't a saved sewing order"
      :unknown_step(line) => "line {line} isn't a step of this design"
      :not_sewable => "it doesn't sew each of this design's shapes once, foundation first"
    }
  }
}

// Whether a text is the sheet for a plan: its counts, each thread as it's loaded, each step as it's
// sewn, and nothing else.
pub spec fn is_sheet_of(text: [u8], saved: Plan) -> Bool {
  lines = text.line_list()
  gap = 4 + loadings(saved.order.design, saved.order.steps).size
  lines.size >= gap + 2
    and lines[0] == title
    and lines[1] == "{saved.counts}"
    and lines[2] == ""
    and lines[3] == threads_heading
    and lists_threads(lines[4..gap], saved.order)
    and lines[gap] == ""
    and lines[gap + 1] == steps_heading
    and lists_steps(lines[gap + 2..], saved)
}

spec fn lists_threads(lines: [[u8]], sewn: Order) -> Bool {
  firsts = loadings(sewn.design, sewn.steps)
  lines.size == firsts.size and every index, line in lines {
    reads_as(
      line,
      loading_cells(sewn, index, firsts[index], firsts.get(index + 1) else sewn.steps.size),
    )
  }
}

// A loading that's used from the step at `first` up to, but not including, `end`.
spec fn loading_cells(sewn: Order, index: Int, first: Int, end: Int) -> [[u8]] {
  step = sewn.steps.get(first) else return []
  thread = thread_for(sewn.design, step) else return []
  span = if first + 1 == end {
    "step " + signed_decimal(end)
  } else {
    "steps " + signed_decimal(first + 1) + "-" + signed_decimal(end)
  }

  [signed_decimal(index + 1), thread.name.bytes, "{thread.color}".bytes, span]
}

spec fn lists_steps(lines: [[u8]], saved: Plan) -> Bool {
  lines.size == saved.order.steps.size
    and every position, line in lines { reads_as(line, step_cells(saved, position)) }
}

spec fn step_cells(saved: Plan, position: Size) -> [[u8]] {
  sewn = saved.order
  arrival = saved.links.get(position) else return []
  step = sewn.steps.get(position) else return []
  thread = thread_for(sewn.design, step) else return []
  [
    signed_decimal(position + 1),
    sewn.design.shapes[step.shape].name.bytes,
    step.layer.name.bytes,
    thread.name.bytes,
    travel.title_of(arrival).bytes,
    sewing(
      needle_before(sewn.design, step),
      needle_after(sewn.design, step),
      step.is_reversed,
      arrival,
    ),
  ]
}

spec fn sewing(from: Cell, to: Cell, is_reversed: Bool, arrival: Link) -> [u8] {
  direction = if is_reversed { " reversed" } else { "" }
  "from " + place(from) + " to " + place(to) + direction + way_of(arrival)
}

spec fn way_of(arrival: Link) -> [u8] {
  :detour(corners) = arrival else return ""
  " by" + corners.flat_map(corner => " " + place(corner))
}

spec fn place(cell: Cell) -> [u8] { signed_decimal(cell.x) + "," + signed_decimal(cell.y) }

spec fn thread_for(source: Design, step: Step) -> Thread? {
  source.threads.get(try thread_used(source, step))
}

pub fn write(saved: Plan) -> Text {
  claim is_sheet_of(result, saved)

  var lines: List<Text> = [title, "{saved.counts}", "", threads_heading]
  lines.append(thread_list(saved.order))
  lines.append(["", steps_heading])
  lines.append(step_list(saved))
  layout.joined(lines)
}

// A thread is listed again each time that it has to be loaded again.
fn thread_list(sewn: Order) -> List<Text> {
  claim lists_threads(result, sewn) and every line in result { is_one_line(line) }

  var rows = List<List<Text>>()
  for index, block in sewn.blocks() { rows.push(thread_row(sewn, index, block)) }
  layout.aligned(rows)
}

fn thread_row(sewn: Order, index: Size, block: Block) -> List<Text> {
  proved require block.first < sewn.steps.size
    and thread_used(sewn.design, sewn.steps[block.first]) == block.thread
  claim result == loading_cells(sewn, index, block.first, block.end)
  claim every cell in result { is_one_line(cell) }

  thread = sewn.design.threads[block.thread]
  steps = if block.end - block.first == 1 {
    "step {block.end}"
  } else {
    "steps {block.first + 1}-{block.end}"
  }

  ["{index + 1}", thread.name, "{thread.color}", steps]
}

fn step_list(saved: Plan) -> List<Text> {
  claim lists_steps(result, saved) and every line in result { is_one_line(line) }

  var rows = List<List<Text>>()
  for position in 0..saved.order.steps.size { rows.push(step_row(saved, position)) }
  layout.aligned(rows)
}

fn step_row(saved: Plan, position: Size) -> List<Text> {
  claim result == step_cells(saved, position)
  claim every cell in result { is_one_line(cell) }

  (source, step) = (saved.order.design, saved.order.steps[position])
  direction = if step.is_reversed { " reversed" } else { "" }
  [
    "{position + 1}",
    source.shapes[step.shape].name,
    step.layer.name,
    source.threads[source.thread_of(step)].name,
    travel.title_of(saved.links[position]),
    "from {source.start_of(step)} to {source.end_of(step)}{direction}{way_text(saved.links[position])}",
  ]
}

fn way_text(arrival: Link) -> Text {
  claim result == way_of(arrival) and is_one_line(result)

  :detour(corners) = arrival else return ""
  var text = " by"
  for corner in corners { text.add(" {corner}") }
  text
}

// Only the shape, the layer and the direction of each step are read. The rest follows from the
// design.
pub fn read(text: Str, source: Frozen<Design>) -> Order {
  claim every saved: Plan {
    if identical(saved.order.design, source) and is_sheet_of(text, saved) {
      succeeds and result.steps == saved.order.steps
    }
  }

  lines = text.trim_prefix("\u{feff}").lines()
  prove every saved: Plan {
    if is_sheet_of(text, saved) {
      lines == text.line_list()
        and lines.find(steps_heading) is some(at)
        and lists_steps(lines[at + 1..], saved)
    }
  } by {
    steps_follow_heading(text, saved)
  }

  if lines.first() != title { fail Error.not_a_sheet }
  heading = lines.find(steps_heading) else fail Error.not_a_sheet
  steps = read_steps(lines[heading + 1..], heading + 2, source)
  Order.of(source, directed(source, steps)) else fail Error.not_sewable
}

// Gives both layers of a shape the direction of its top stitching, if the design still allows that.
fn directed(source: Design, steps: [Step]) -> List<Step> {
  claim if order.is_sewable(source, steps) { result == steps }

  listed = Set.of(steps)
  steps.map(step => {
    is_asked = listed.has(Step { shape: step.shape, layer: :top, is_reversed: true })
    Step { ..step, is_reversed: is_asked and source.shapes[step.shape].can_reverse() }
  })
}

// `first_number` is the number of the first of these lines in the file.
fn read_steps(lines: [Str], first_number: Int, source: Design) -> List<Step> {
  claim every saved: Plan {
    if identical(saved.order.design, source) and lists_steps(lines, saved) {
      succeeds and result == saved.order.steps
    }
  }

  shapes = shapes_by_name(source)
  var steps = List<Step>()
  for index, line in lines {
    invariant every saved: Plan {
      if identical(saved.order.design, source) and lists_steps(lines, saved) {
        steps == saved.order.steps[..index]
      }
    }

    prove every saved: Plan {
      if identical(saved.order.design, source) and lists_steps(lines, saved) {
        not line.is_blank() and read_step(line, shapes) == saved.order.steps[index]
      }
    } by {
      step_line_names_its_step(line, saved, index)
    }

    if line.is_blank() { continue }
    steps.push(read_step(line, shapes) else fail Error.unknown_step(line: first_number + index))
  }

  steps
}

fn shapes_by_name(source: Design) -> Map<Text, Size> {
  claim every index, shape in source.shapes { result.get(shape.name) == index }

  var shapes = Map<Text, Size>()
  for index, shape in source.shapes { shapes[shape.name] = index }
  shapes
}

fn read_step(line: Str, shapes: Map<Text, Size>) -> Step? {
  words = line.words().list()
  [_number, name, layer, ..] = words else return none
  Step {
    shape: try shapes.get(name),
    layer: try Layer.from_name(layer),
    is_reversed: words.get(direction_word) == "reversed",
  }
}
