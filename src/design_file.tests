import ./samples

const threads = "thread red #cc2200\nthread white #FFFFFF\n"

test "a shape's marks become its cells, its start and its end" {
  parsed = parse(threads + "shape petal white at 3,4  // a comment\n  S#.\n\n  ..E\n")
  expect parsed.threads.map(thread => "{thread.name} {thread.color}")
    == ["red #cc2200", "white #ffffff"]
  expect parsed.shapes == [
    Shape(
      name: "petal",
      thread: 1,
      foundation: none,
      cells: Set.of([Cell { x: 3, y: 4 }, Cell { x: 4, y: 4 }, Cell { x: 5, y: 5 }]),
      start: Cell { x: 3, y: 4 },
      end: Cell { x: 5, y: 5 },
      is_one_way: false,
    ),
  ]
}

test "a foundation is in the shape's thread unless it names another" {
  parsed =
    parse(threads + "shape a red\nfoundation\n@\nshape b red\n@\nfoundation white\nshape c red\n@")
  expect parsed.shapes.map(shape => shape.foundation) == [0, 1, none]
}

test "a detour has at most 60 moves, unless a line before the first shape says otherwise" {
  shape = "shape a red\n@"
  limit = each(0, 8, 1000)
  expect parse(threads + shape).detour_limit == 60
  expect parse("detour-limit {limit}\n{threads}{shape}").detour_limit == limit
  expect parse("{threads}detour-limit {limit} // moves\n{shape}").detour_limit == limit
}

test "a shape may say that it's one-way before, among or after its rows" {
  rows = each("one-way\nS\nE", "S\none-way\nE", "S\nE\nfoundation\none-way", "one-way\n@")
  parsed = parse(threads + "shape a red\nSE\nshape b red\n{rows}\nshape c red\nSE")
  expect parsed.shapes.map(shape => shape.is_one_way) == [false, true, false]
}

test "a file from Windows is read" {
  expect parse("\u{feff}thread red #cc2200\r\nshape a red\r\n@\r\n").shapes.size == 1
}

fn mistake_in(text: Str) -> Error? {
  _ = parse(text) catch e { return e }
  none
}

test "a mistake is reported with its line" {
  cases: List<(Str, Int, Problem)> = [
    ("", 2, :no_shapes),
    ("circle a red", 3, :unknown_line),
    ("shape a red\nS E", 4, :unknown_line),
    ("thread blue", 3, :bad_thread),
    ("thread blue #12345", 3, :bad_thread),
    ("thread blue #12345g", 3, :bad_thread),
    ("thread red #000000", 3, :name_taken),
    ("shape a", 3, :bad_shape),
    ("shape a red at 3", 3, :bad_shape),
    ("shape a red at x,3", 3, :bad_shape),
    ("shape a red at 3,y", 3, :bad_shape),
    ("shape a red at 0,1000000000\nS\nE", 5, :off_grid),
    ("shape a blue", 3, :unknown_thread),
    ("shape a red\n@\nshape a white\n@", 5, :name_taken),
    ("shape a red at -1,0", 3, :off_grid),
    ("shape a red at 1000000000,0\nSE", 4, :off_grid),
    ("SE", 3, :outside_shape),
    ("foundation", 3, :outside_shape),
    ("shape a red\nfoundation red white", 4, :bad_foundation),
    ("shape a red\nfoundation blue", 4, :unknown_thread),
    ("shape a red\nfoundation\nfoundation", 5, :second_foundation),
    ("shape a red\nS#\n E", 5, :uneven_row),
    ("shape a red", 3, :needs_start_end),
    ("shape a red\nS#", 3, :needs_start_end),
    ("shape a red\n@E", 3, :needs_start_end),
    ("detour-limit 1001", 3, :bad_limit),
    ("detour-limit 99999999999999999999", 3, :bad_limit),
    ("detour-limit -1", 3, :bad_limit),
    ("detour-limit 1.5", 3, :bad_limit),
    ("detour-limit", 3, :bad_limit),
    ("detour-limit 8 moves", 3, :bad_limit),
    ("detour-limit 60\ndetour-limit 60", 4, :second_limit),
    ("shape a red\ndetour-limit 8", 4, :late_limit),
    ("one-way", 3, :outside_shape),
    ("shape a red\none-way yes", 4, :bad_one_way),
    ("shape a red\none-way\nSE\none-way", 6, :second_one_way),
  ]

  for (text, line, problem) in cases {
    expect mistake_in(threads + text) == Error { line, problem }
  }
}

test "no text makes the reader panic" (text: Text) {
  _ = parse(threads + "shape a red " + text) catch _ { return }
}

// Draws a shape as README.md says to, in the smallest rectangle that holds it.
fn drawing(shape: Shape, names: [Text]) -> Text {
  area = grid.bounds(shape.cells.keys()) else panic("it has no cells")
  var text = "shape {shape.name} {names[shape.thread]} at {area.corner}\n"
  if shape.foundation is some(thread) { text.add("foundation {names[thread]}\n") }
  if shape.is_one_way { text.add("one-way\n") }
  for y in area.corner.y..area.corner.y + area.height {
    for x in area.corner.x..area.corner.x + area.width { text.add(mark(shape, Cell { x, y })) }
    text.add("\n")
  }

  text
}

fn mark(shape: Shape, cell: Cell) -> Str {
  match (cell == shape.start, cell == shape.end) {
    (true, true) => "@"
    (true, false) => "S"
    (false, true) => "E"
    (false, false) => if shape.cells.has(cell) { "#" } else { "." }
  }
}

test "any design that's drawn is read back" (sample: samples.Sample) {
  drawn: Design = sample.order().design
  names = drawn.threads.map(thread => thread.name)
  lines = drawn.threads.map(thread => "thread {thread.name} {thread.color}")
    + ["detour-limit {drawn.detour_limit}"]
    + drawn.shapes.map(shape => drawing(shape, names))
  expect parse(lines.join("\n")) == drawn
}
