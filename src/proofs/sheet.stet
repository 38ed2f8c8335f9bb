// Why a saved sheet reads back.
part of sheet

// The next run carries on from the very order that was saved. The program never calls this.
pub fn saved_order_reads_back(saved: Plan) -> Bool {
  claim succeeds and result

  read(write(saved), saved.order.design).order.steps == saved.order.steps
}

// No line above the heading of the steps can be taken for it.
proof fn steps_follow_heading(text: Str, saved: Plan) {
  require is_sheet_of(text, saved)
  claim not text.starts_with("\u{feff}")
  claim text.line_list().find(steps_heading) is some(at)
    and lists_steps(text.line_list()[at + 1..], saved)

  lines = text.line_list()
  firsts = loadings(saved.order.design, saved.order.steps)
  prove every index in 0..firsts.size { lines[4 + index] != steps_heading } by {
    entries = loading_entries(
      saved.order,
      index,
      firsts[index],
      firsts.get(index + 1) else saved.order.steps.size,
    )
    layout.word_is_whole(steps_heading)
    layout.first_entries_are_first_words(lines[4 + index], entries, 1)
  }
}

proof fn step_line_spells_its_step(line: Str, saved: Plan, position: Size) {
  require position < saved.order.steps.size and reads_as(line, step_entries(saved, position))

  claim spells(line.words().list(), saved_steps(saved.order)[position])
  claim not line.is_blank()

  (step, words) = (saved.order.steps[position], line.words().list())
  entries = step_entries(saved, position)
  (from, to) = (needle_before(saved.order.design, step), needle_after(saved.order.design, step))
  prove line.word_list() == entries[..5] + entries[5].word_list() by {
    layout.last_entry_has_other_words(line, entries)
  }

  direction_follows_cells(from, to, step.is_reversed, saved.links[position])
  detour_text_has_no_direction(saved.links[position])
  cell_text_is_a_cell(words[6], from)
  cell_text_is_a_cell(words[8], to)
  layout.number_is_not_blank(line)
}

proof fn cell_text_is_a_cell(word: Str, cell: Cell) {
  require word == cell_text(cell)
  claim is_cell(word)
}

proof fn detour_text_has_no_direction(arrival: Link) {
  claim every word in detour_text(arrival).word_list() { not word.starts_with("reversed") }

  prove not detour_text(arrival).has('r')  // It's only "by" and cells.
}

proof fn direction_follows_cells(from: Cell, to: Cell, is_reversed: Bool, arrival: Link) {
  spec words = needle_entry(from, to, is_reversed, arrival).word_list()
  claim words.size >= 4
    and words[0] == "from"
    and words[1] == cell_text(from)
    and words[2] == "to"
    and words[3] == cell_text(to)
  claim if is_reversed {
    words.get(4) == "reversed"
  } else {
    words[4..] == detour_text(arrival).word_list()
  }

  rest = (if is_reversed { " reversed" } else { "" }) + detour_text(arrival)
  prove needle_entry(from, to, is_reversed, arrival)
    == "from" + (" " + cell_text(from) + (" " + "to" + (" " + cell_text(to) + rest)))
  layout.word_comes_first(cell_text(to), rest)
  layout.word_comes_first("to", " " + cell_text(to) + rest)
  layout.word_comes_first(cell_text(from), " " + "to" + (" " + cell_text(to) + rest))
  layout.word_comes_first(
    "from",
    " " + cell_text(from) + (" " + "to" + (" " + cell_text(to) + rest)),
  )
  if is_reversed { layout.word_comes_first("reversed", detour_text(arrival)) }
}
