// Why a saved sheet reads back.
part of sheet

// The next run carries on from the very order that was saved. The program never calls this.
pub fn saved_order_reads_back(saved: Plan) -> Bool {
  claim succeeds and result

  read(write(saved), saved.order.design).order.steps == saved.order.steps
}

// No line above the heading of the steps can be taken for it.
proof fn steps_follow_heading(text: Str, saved: Plan) {
  require is_sheet_of(text, saved)
  claim not text.starts_with("\u{feff}")
  claim text.line_list().find(steps_heading) is some(at)
    and lists_steps(text.line_list()[at + 1..], saved)

  lines = text.line_list()
  firsts = loadings(saved.order.design, saved.order.steps)
  prove every index in 0..firsts.size { lines[4 + index] != steps_heading } by {
    cells = loading_cells(
      saved.order,
      index,
      firsts[index],
      firsts.get(index + 1) else saved.order.steps.size,
    )
    layout.word_is_whole(steps_heading)
    layout.first_cells_are_first_words(lines[4 + index], cells, 1)
  }
}

proof fn step_line_names_its_step(line: Str, saved: Plan, position: Size) {
  require position < saved.order.steps.size and reads_as(line, step_cells(saved, position))

  spec step = saved.order.steps[position]
  spec words = line.word_list()
  claim words.size >= 3
    and words[1] == saved.order.design.shapes[step.shape].name
    and words[2] == step.layer.name
  claim (words.get(direction_word) == "reversed") == step.is_reversed
  claim not line.is_blank()

  cells = step_cells(saved, position)
  (from, to) = (needle_before(saved.order.design, step), needle_after(saved.order.design, step))
  prove words == cells[..5] + cells[5].word_list() by {
    layout.last_cell_has_other_words(line, cells)
  }

  direction_follows_cells(from, to, step.is_reversed, saved.links[position])
  layout.number_is_not_blank(line)
}

proof fn direction_follows_cells(from: Cell, to: Cell, is_reversed: Bool, arrival: Link) {
  claim (sewing(from, to, is_reversed, arrival).word_list().get(4) == "reversed") == is_reversed

  rest = (if is_reversed { " reversed" } else { "" }) + way_of(arrival)
  prove rest.size == 0 or rest[0] == ' '
  prove sewing(from, to, is_reversed, arrival)
    == "from" + (" " + place(from) + (" " + "to" + (" " + place(to) + rest)))
  layout.word_comes_first(place(to), rest)
  layout.word_comes_first("to", " " + place(to) + rest)
  layout.word_comes_first(place(from), " " + "to" + (" " + place(to) + rest))
  layout.word_comes_first("from", " " + place(from) + (" " + "to" + (" " + place(to) + rest)))
  if is_reversed {
    layout.word_comes_first("reversed", way_of(arrival))
  } else if arrival is :detour(corners) {
    places = corners.flat_map(corner => " " + place(corner))
    prove corners.size == 0
      or places == " " + place(corners[0]) + corners[1..].flat_map(corner => " " + place(corner))
    layout.word_comes_first("by", places)
  }
}
