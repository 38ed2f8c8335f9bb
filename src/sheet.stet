// The saved form of a sewing order: a sheet for whoever runs the machine, which this program can
// also read back.
import ./design { Design, Layer, Step }
import ./layout { is_one_line }
import ./order { Block, Order }
import ./plan { Plan }

const title = "Sewing order"
const threads_heading = "Thread list"
const steps_heading = "Steps"

pub type Error = not_a_sheet | unknown_step(line: Int) | not_sewable

pub Error is Shown {
  fn text(self) -> LogLine {
    match self {
      :not_a_sheet => "it isn't a saved sewing order"
      :unknown_step(line) => "line {line} isn't a step of this design"
      :not_sewable => "it doesn't sew each of this design's shapes once, foundation first"
    }
  }
}

pub fn write(saved: Plan) -> Text {
  var lines: List<Text> = [title, "{saved.counts}", "", threads_heading]
  lines.append(thread_list(saved.order))
  lines.append(["", steps_heading])
  lines.append(step_list(saved))
  layout.joined(lines)
}

// A thread is listed again each time that it has to be loaded again.
fn thread_list(sewn: Order) -> List<Text> {
  var rows = List<List<Text>>()
  for index, block in sewn.blocks() { rows.push(thread_row(sewn.design, index, block)) }
  layout.aligned(rows)
}

fn thread_row(source: Design, index: Size, block: Block) -> List<Text> {
  claim every cell in result { is_one_line(cell) }

  thread = source.threads[block.thread]
  steps = if block.end - block.first == 1 {
    "step {block.end}"
  } else {
    "steps {block.first + 1}-{block.end}"
  }

  ["{index + 1}", thread.name, "{thread.color}", steps]
}

fn step_list(saved: Plan) -> List<Text> {
  var rows = List<List<Text>>()
  for position in 0..saved.order.steps.size { rows.push(step_row(saved, position)) }
  layout.aligned(rows)
}

fn step_row(saved: Plan, position: Size) -> List<Text> {
  claim every cell in result { is_one_line(cell) }

  (source, step) = (saved.order.design, saved.order.steps[position])
  [
    "{position + 1}",
    source.shapes[step.shape].name,
    step.layer.name,
    source.threads[source.thread_of(step)].name,
    saved.links[position].title,
    "from {source.start_of(step)} to {source.end_of(step)}",
  ]
}

// Only the shape and the layer of each step are read. The rest follows from the design.
pub fn read(text: Str, source: Frozen<Design>) -> Order {
  lines = text.trim_prefix("\u{feff}").lines()
  if lines.first() != title { fail Error.not_a_sheet }
  heading = lines.find(steps_heading) else fail Error.not_a_sheet

  var shapes = Map<Text, Size>(), steps = List<Step>()
  for index, shape in source.shapes { shapes[shape.name] = index }
  for index in heading + 1..lines.size {
    if lines[index].is_blank() { continue }
    step = read_step(lines[index], shapes) else fail Error.unknown_step(line: index + 1)
    steps.push(step)
  }

  Order.of(source, steps) else fail Error.not_sewable
}

fn read_step(line: Str, shapes: Map<Text, Size>) -> Step? {
  [_number, name, layer, ..] = line.words().list() else return none
  Step { shape: try shapes.get(name), layer: try Layer.from_name(layer) }
}
