import ../samples { sheet_of, step_lines }

test "another kind of file isn't read as a sheet" {
  expect read_flag(each("", flag, "Sewing order\n")) fails Error.not_a_sheet
}

test "blank lines are skipped, and a line that's cut short is refused" {
  expect read_flag(flag_sheet.replace("\n3  star", "\n \n3  star")).steps.size == 5
  expect read_flag(flag_sheet + "6 tassel") fails Error.not_a_step(line: 15)
}

test "a sheet for another design is refused" {
  expect read_flag(
    flag_sheet.replace("tassel", "fringe").replace("star", "moon")
  ) fails Error.other_design
  expect read_flag(flag_sheet + "6 tassel foundation") fails Error.repeated_or_buried_step
}

test "a step that a sheet has lost is added again" {
  steps = each(
    "1 field foundation\n2 field top\n3 star foundation\n4 star top",
    "2 field top\n3 star foundation\n4 star top\n5 tassel top",
  )

  opened = read("Sewing order\nSteps\n{steps}", samples.order_of(flag).design)
  expect samples.names(opened.order) == "_field field _star star tassel" and opened.added.size == 1
}

test "a sheet opens if at least half of its steps are in the design, however many are new" {
  (shared, lost) = (each(0..=3), each(0..=4))
  names = ["tassel", "star", "field"][..shared] + ["w", "x", "y", "z"][..lost]
  text = "Sewing order\nSteps\n\n" + names.map(name => "1 {name} top\n").join("")
  if names.is_empty() {
    expect read_flag(text) fails Error.no_steps
  } else if shared < lost {
    expect read_flag(text) fails Error.other_design
  } else {
    expect read(text, samples.order_of(flag).design).dropped == lost
  }
}

test "a step that the design has lost is dropped, but a note that's like one is refused" {
  step = each("6 pole top", "6a pole top red detour from 1,0 to 2,0 reversed by 0,0 0,1 1,1 1,0")
  expect read(flag_sheet + step, samples.order_of(flag).design).dropped == 1

  note = each(
    "check the tension",
    "check the top",
    "check the top tension",
    "2 more top coats",
    "skip tassel foundation",
    "check the top thread tension from left to right",
    "6 pole middle red jump from 1,0 to 2,0",
  )
  expect read_flag(flag_sheet + note) fails Error.not_a_step(line: 15)
}

test "a sheet that was edited to repeat or bury a step is refused" {
  steps = each(
    "1 field top\n2 star top\n3 pole top\n4 pole top",
    "1 field top\n2 star top\n3 pole top\n4 pole foundation",
    "1 field foundation\n2 field top\n3 star foundation\n4 star top\n5 tassel top\n6 tassel top",
    "1 field top\n2 field foundation\n3 star foundation\n4 star top\n5 tassel top",
  )
  expect read_flag("Sewing order\nSteps\n{steps}") fails Error.repeated_or_buried_step
}

test "a shape's direction is read from its top stitching's line" {
  expect samples.names(read_flag(reversed_flag().replace("2,1 reversed", "2,1")))
    == "_field← field← _star star tassel"
  expect samples.names(read_flag(reversed_flag().replace("0,0 reversed", "0,0")))
    == "_field field _star star tassel"
}

test "a line that only has reversed further on is refused, even a foundation's or a dropped one" {
  line = each("6 tassel foundation", "6 pole top")
    + " from 4,1 to 5,1 "
    + each("not reversed", "by 1,0 reversed?", "or from 5,1 to 4,1 reversed")
  expect read_flag(flag_sheet + line) fails Error.unclear_direction(line: 15)
}

test "reversed only counts after the cells, where it may be said twice" {
  edited = reversed_flag()
    .replace("0,0 reversed", "0,0 reversed, yes reversed")
    .replace("red    change", "reversed change")
  expect samples.names(read_flag(edited)) == "_field← field← _star star tassel"
}

test "a shape that can no longer be reversed opens forward" {
  edited =
    each(flag.replace("S##", "one-way\nS##"), flag.replace("S##", "@##").replace("##E", "###"))
  opened = read(reversed_flag(), samples.order_of(edited).design).order
  expect samples.names(opened) == "_field field _star star tassel"
}

test "a saved detour is worked out afresh" {
  sewn = samples.order_of(samples.cup)
  edited = sheet_of(sewn).replace("1,2 5,2", each("", "9,9", "nonsense"))
  expect sheet_of(read(edited, sewn.design).order) == sheet_of(sewn)
}

// What someone may type after a layer. Its `marks` have a letter for each word: f for "from", t for
// "to", c for a cell and w for any other.
table Phrase  | words: Str           | marks: Str {
  ends        | "from 1,0 to 22,30"  | "fctc"
  thread      | "red"                | "w"
  from_cell   | "from 1,0"           | "fc"
  to_cell     | "to 2,0"             | "tc"
  from_word   | "from"               | "f"
  to_word     | "to"                 | "t"
  cell        | "0,7"                | "c"
  sides       | "from left to right" | "fwtw"
  half_cell   | "from 1, to 2,0"     | "fwtc"
  long_cell   | "from 1,0 to 2,0,0"  | "fctw"
  signed_cell | "from -1,0 to 2,0"   | "fwtc"
}

test "one rule tells a step from a note, whether or not the design has that step" (
  phrases: List<Phrase>,
) {
  rest = phrases.first_items(6).map(phrase => phrase.words).join(" ")
  marks = phrases.first_items(6).map(phrase => phrase.marks).join("")
  without_pole = samples.order_of(flag).design
  with_pole = samples.order_of("{flag}\nshape pole red\nSE").design
  for (first, is_number) in [("6", true), ("0a.", true), ("add", false), ("#6", false)] {
    for (layer, is_layer) in [("top", true), ("tops", false)] {
      text = flag_sheet.replace("Steps\n", "Steps\n{first} pole {layer} {rest}\n")
      if is_number and is_layer and (marks.is_empty() or marks.contains("fctc")) {
        expect samples.names(read(text, with_pole).order).starts_with("pole _field")
        expect read(text, without_pole).dropped == 1
      } else {
        for source in [with_pole, without_pole] {
          expect read(text, source) fails Error.not_a_step(line: 10)
        }
      }
    }
  }
}

// Adds the words to a step's line, with `place` of its own words before them. Returns whether the
// sheet opens, in which case it has to open as it was saved.
fn opens_with_words(sewn: Order, position: Size, place: Size, added: Str) -> Bool {
  var lines = step_lines(sheet_of(sewn))
  words = lines[position].words().list()
  lines[position] = "{words[..place].join(" ")} {added} {words[place..].join(" ")}"
  opened = read("Sewing order\nSteps\n{lines.join("\n")}", sewn.design) catch e {
    expect "{e}".starts_with("line {position + 3} ")
    return false
  }

  expect opened.order.steps == sewn.steps and opened.added.is_empty() and opened.dropped == 0
  true
}

test "wherever words are added to a step's line, it's the same step and direction, or is refused" (
  seed: u32,
  phrases: List<Phrase>,
) {
  sewn = samples.crowded_order(seed, shape_count: 4)
  added = phrases.first_items(4).map(phrase => phrase.words).join(" ")
  for position, line in step_lines(sheet_of(sewn)) {
    for place in 0..=line.words().count() {
      _ = opens_with_words(sewn, position, place, added)
      _ = opens_with_words(sewn, position, place, "{added} not reversed")

      // A plain word is only refused if it parts words that belong together.
      last_needed = if sewn.steps[position].is_reversed { 10 } else { 9 }
      expect opens_with_words(sewn, position, place, "dark")
        == (3 <= place <= 5 or place >= last_needed)
    }
  }
}

// Puts each note before one of the first `room` lines, or after the last of those.
fn with_notes(text: Str, room: Size, notes: [(u8, Text)]) -> Text {
  var lines = text.lines().map(line => Text(line))
  for (place, note) in notes {
    lines.insert(Int(place) % (room + 1), note.replace("\n", " "))
  }

  lines.join("\n")
}

test "whatever notes are above Steps, a sheet opens exactly if one of those lines has the title" (
  notes: List<(u8, Text)>,
  ending: Text,
) {
  // The star keeps a note from being a title or a heading itself.
  marked = notes.map(((place, note)) => (place, if note.is_blank() { note } else { "* {note}" }))
  titled = with_notes(flag_sheet.replace(title, title + ending.replace("\n", " ")), 8, marked)
  expect read_flag(titled).steps == samples.order_of(flag).steps

  for other in ["", "sewing order", " Sewing order", "// Sewing order", "Sewing"] {
    untitled = with_notes(flag_sheet.replace(title, other), 8, marked)
    expect read_flag(untitled) fails Error.not_a_sheet
    expect read_flag("{untitled}\nSewing order") fails Error.not_a_sheet
  }
}
