// Why a saved sheet reads back.
part of sheet

// The next run carries on from the very order that was saved. The program never calls this.
pub fn saved_order_reads_back(saved: Plan) -> Bool {
  claim succeeds and result

  read(write(saved), saved.order.design).steps == saved.order.steps
}

// No line above the heading of the steps can be taken for it.
proof fn steps_follow_heading(text: Str, saved: Plan) {
  require is_sheet_of(text, saved)
  claim not text.starts_with("\u{feff}")
  claim text.line_list().find(steps_heading) is some(at)
    and lists_steps(text.line_list()[at + 1..], saved)

  lines = text.line_list()
  firsts = loadings(saved.order.design, saved.order.steps)
  prove every index in 0..firsts.size { lines[4 + index] != steps_heading } by {
    cells = loading_cells(
      saved.order,
      index,
      firsts[index],
      firsts.get(index + 1) else saved.order.steps.size,
    )
    layout.word_is_whole(steps_heading)
    layout.first_cells_are_first_words(lines[4 + index], cells, 1)
  }
}

proof fn step_line_names_its_step(line: Str, saved: Plan, position: Size) {
  require position < saved.order.steps.size and reads_as(line, step_cells(saved, position))

  spec step = saved.order.steps[position]
  spec words = line.word_list()
  claim words.size >= 3
    and words[1] == saved.order.design.shapes[step.shape].name
    and words[2] == step.layer.name
  claim not line.is_blank()

  layout.first_cells_are_first_words(line, step_cells(saved, position), 3)
  layout.number_is_not_blank(line)
}
