// Writes the sheet for a plan.
part of sheet

pub fn write(saved: Plan) -> Text {
  claim is_sheet_of(result, saved)

  var lines: List<Text> = [title, "{saved.counts}", "", threads_heading]
  lines.append(thread_list(saved.order))
  lines.append(["", steps_heading])
  lines.append(step_list(saved))
  layout.joined(lines)
}

// A thread is listed again each time that it has to be loaded again.
fn thread_list(sewn: Order) -> List<Text> {
  claim lists_threads(result, sewn) and every line in result { is_one_line(line) }

  var rows = List<List<Text>>()
  for index, block in sewn.blocks() { rows.push(thread_row(sewn, index, block)) }
  layout.aligned(rows)
}

fn thread_row(sewn: Order, index: Size, block: Block) -> List<Text> {
  proved require block.first < sewn.steps.size
    and thread_used(sewn.design, sewn.steps[block.first]) == block.thread
  claim result == loading_entries(sewn, index, block.first, block.end)
  claim every entry in result { is_one_line(entry) }

  thread = sewn.design.threads[block.thread]
  steps = if block.end - block.first == 1 {
    "step {block.end}"
  } else {
    "steps {block.first + 1}-{block.end}"
  }

  ["{index + 1}", thread.name, "{thread.color}", steps]
}

fn step_list(saved: Plan) -> List<Text> {
  claim lists_steps(result, saved) and every line in result { is_one_line(line) }

  var rows = List<List<Text>>()
  for position in 0..saved.order.steps.size { rows.push(step_row(saved, position)) }
  layout.aligned(rows)
}

fn step_row(saved: Plan, position: Size) -> List<Text> {
  claim result == step_entries(saved, position)
  claim every entry in result { is_one_line(entry) }

  (source, step) = (saved.order.design, saved.order.steps[position])
  direction = if step.is_reversed { " reversed" } else { "" }
  [
    "{position + 1}",
    source.shapes[step.shape].name,
    step.layer.name,
    source.threads[source.thread_of(step)].name,
    travel.via_of(saved.links[position]).name,
    "from {source.start_of(step)} to {source.end_of(step)}{direction}{write_detour(saved.links[position])}",
  ]
}

fn write_detour(arrival: Link) -> Text {
  claim result == detour_text(arrival) and is_one_line(result)

  :detour(corners) = arrival else return ""
  var text = " by"
  for corner in corners { text.add(" {corner}") }
  text
}
