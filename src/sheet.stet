// The saved form of a sewing order: a sheet for whoever runs the machine, which this program can
// also read back.
import unicode
import ./design { Design, Layer, Step }
import ./order { Order }
import ./plan { Plan }

const title = "Sewing order"
const steps_heading = "Steps"

pub type Error = not_a_sheet | unknown_step(line: Int) | not_sewable

pub Error is Shown {
  fn text(self) -> LogLine {
    match self {
      :not_a_sheet => "it isn't a saved sewing order"
      :unknown_step(line) => "line {line} isn't a step of this design"
      :not_sewable => "it doesn't sew each of this design's shapes once, foundation first"
    }
  }
}

pub fn write(saved: Plan) -> Text {
  "{title}\n{saved.counts}\n\nThread list\n{thread_list(saved.order)}\n{steps_heading}\n{step_list(saved)}"
}

// A thread is listed again each time that it has to be loaded again.
fn thread_list(sewn: Order) -> Text {
  var rows = List<List<Text>>()
  for index, block in sewn.blocks() {
    thread = sewn.design.threads[block.thread]
    steps = if block.end - block.first == 1 {
      "step {block.end}"
    } else {
      "steps {block.first + 1}-{block.end}"
    }

    rows.push(["{index + 1}", thread.name, "{thread.color}", steps])
  }

  aligned(rows)
}

fn step_list(saved: Plan) -> Text {
  source = saved.order.design
  var rows = List<List<Text>>()
  for position, step in saved.order.steps {
    rows.push([
      "{position + 1}",
      source.shapes[step.shape].name,
      step.layer.name,
      source.threads[source.thread_of(step)].name,
      saved.links[position].title,
      "from {source.start_of(step)} to {source.end_of(step)}",
    ])
  }

  aligned(rows)
}

// `unicode.format_table` would drop or replace some characters, and then a name wouldn't read back.
fn aligned(rows: [List<Text>]) -> Text {
  var widths = List<Int>(), text = ""
  for row in rows {
    widths.grow_to(row.size, 0)
    for column, cell in row {
      widths[column] = max(widths[column], unicode.display_width(cell))
    }
  }

  for row in rows {
    for column, cell in row {
      is_last = column + 1 == row.size
      text.add(if is_last { "{cell}\n" } else { unicode.pad_end(cell, widths[column] + 2) })
    }
  }

  text
}

// Only the shape and the layer of each step are read. The rest follows from the design.
pub fn read(text: Str, source: Frozen<Design>) -> Order {
  lines = text.trim_prefix("\u{feff}").lines()
  if lines.first() != title { fail Error.not_a_sheet }
  heading = lines.find(steps_heading) else fail Error.not_a_sheet

  var shapes = Map<Text, Size>(), steps = List<Step>()
  for index, shape in source.shapes { shapes[shape.name] = index }
  for index in heading + 1..lines.size {
    if lines[index].is_blank() { continue }
    step = read_step(lines[index], shapes) else fail Error.unknown_step(line: index + 1)
    steps.push(step)
  }

  Order.of(source, steps) else fail Error.not_sewable
}

fn read_step(line: Str, shapes: Map<Text, Size>) -> Step? {
  [_number, name, layer, ..] = line.words().list() else return none
  Step { shape: try shapes.get(name), layer: try Layer.from_name(layer) }
}
