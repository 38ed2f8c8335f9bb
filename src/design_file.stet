// Reads a design from its text. README.md describes the format.
import ./design { Design, DetourLimit, Rgb, Shape, Thread, ThreadId }
import ./grid { Cell, Coordinate }
import ./layout { is_word }

pub table Problem   | message: LogLine {
  unknown_line      | "expected thread, detour-limit, shape, foundation, one-way, or a row of the marks . # S E @"
  bad_thread        | "expected a line such as: thread red #cc2222"
  bad_shape         | "expected a line such as: shape petal red at 3,4"
  bad_foundation    | "expected foundation, alone or with a thread's name"
  bad_limit         | "expected detour-limit and a number from 0 to 1000"
  bad_one_way       | "expected one-way alone on its line"
  name_taken        | "that name is already used"
  unknown_thread    | "no thread of that name is listed above this line"
  outside_shape     | "this line has to follow a shape line"
  second_foundation | "this shape already has a foundation"
  second_one_way    | "this shape is already one-way"
  second_limit      | "the design already has a detour-limit"
  late_limit        | "detour-limit has to come before the first shape"
  uneven_row        | "this row isn't as wide as the shape's first row"
  off_grid          | "columns and rows go from 0 to 1,000,000,000"
  needs_start_end   | "a shape needs one S and one E, or else one @ for both"
  no_shapes         | "the design has no shapes"
}

pub data Error { line: Int, problem: Problem }

pub Error is Shown {
  fn text(self) -> LogLine { "line {@line}: {@problem.message}" }
}

// A shape whose rows are still being read.
type Draft {
  line: Int,
  name: Text,
  thread: ThreadId,
  corner: Cell,
  foundation: ThreadId? = none,
  is_one_way: Bool = false,
  width: Size = 0,
  height: Size = 0,
  cells: Set<Cell> = Set(),
  starts: List<Cell> = [],
  ends: List<Cell> = [],
}
  claim every cell in @starts { @cells.has(cell) }
  claim every cell in @ends { @cells.has(cell) }

type Reader {
  threads: List<Thread> = [],
  detour_limit: DetourLimit? = none,
  drafts: List<Draft> = [],
  shape_names: Set<Text> = Set(),
}
  claim @threads.all_distinct(thread => thread.name) and @drafts.all_distinct(draft => draft.name)
  claim every thread in @threads { is_word(thread.name) }
  claim every draft in @drafts { is_word(draft.name) and @shape_names.has(draft.name) }
  claim every draft in @drafts {
    draft.thread < @threads.size and (draft.foundation else 0) < @threads.size
  }

pub fn parse(text: Str) -> Design {
  lines = text.trim_prefix("\u{feff}").lines()
  var reader = Reader {}
  for index, line in lines {
    reader.read_line(line, index + 1) catch problem { fail Error { line: index + 1, problem } }
  }

  if reader.drafts.is_empty() { fail Error { line: max(lines.size, 1), problem: :no_shapes } }
  var shapes = List<Shape>()
  Reader { threads, detour_limit, drafts, .. } = take reader
  spec as_read = drafts
  for index, draft in take drafts {
    invariant shapes.size == index
      and every at, shape in shapes { is_made_from(shape, as_read[at]) }

    shapes.push(finish(draft))
  }

  Design(threads, shapes, detour_limit else design.default_detour_limit)
}

fn Reader.read_line(edit self, line: Str, number: Int) {
  (content, _comment) = line.cut_text("//")
  match content.words().list() {
    [] => {}
    ["thread", name, color] => @add_thread(name, color)
    ["thread", ..] => fail Problem.bad_thread
    ["detour-limit", moves] => @set_detour_limit(moves)
    ["detour-limit", ..] => fail Problem.bad_limit
    ["shape", name, thread] => @add_shape(number, name, thread, Cell { x: 0, y: 0 })
    ["shape", name, thread, "at", corner] => @add_shape(number, name, thread, parse_cell(corner))
    ["shape", ..] => fail Problem.bad_shape
    ["foundation"] => @add_foundation(none)
    ["foundation", thread] => @add_foundation(@find_thread(thread))
    ["foundation", ..] => fail Problem.bad_foundation
    ["one-way"] => @make_one_way()
    ["one-way", ..] => fail Problem.bad_one_way
    [row] if row.bytes.all(mark => mark is '.' | '#' | 'S' | 'E' | '@') => @add_row(row)
    else => fail Problem.unknown_line
  }
}

fn Reader.find_thread(self, name: Str) -> ThreadId {
  @threads.find_where(thread => thread.name == name) else fail Problem.unknown_thread
}

fn Reader.add_thread(edit self, name: Str, color: Str) {
  proved require is_word(name)

  if @threads.any(thread => thread.name == name) { fail Problem.name_taken }
  @threads.push(Thread { name, color: parse_color(color) else fail Problem.bad_thread })
}

fn Reader.set_detour_limit(edit self, digits: Str) {
  if not @drafts.is_empty() { fail Problem.late_limit }
  if @detour_limit is not none { fail Problem.second_limit }
  moves = digits.parse_digits(10) else fail Problem.bad_limit
  limit = DetourLimit.of(moves) else fail Problem.bad_limit
  @detour_limit = limit
}

fn Reader.add_shape(edit self, line: Int, name: Str, thread: Str, corner: Cell) {
  proved require is_word(name)

  if @shape_names.has(name) { fail Problem.name_taken }
  @shape_names.add(name)
  @drafts.push(Draft { line, name, thread: @find_thread(thread), corner })
}

fn Reader.add_foundation(edit self, own_thread: ThreadId?) {
  proved require own_thread is none or (own_thread else 0) < @threads.size

  edit draft = @drafts.last() else fail Problem.outside_shape
  if draft.foundation is not none { fail Problem.second_foundation }
  draft.foundation = own_thread else draft.thread
}

fn Reader.make_one_way(edit self) {
  edit draft = @drafts.last() else fail Problem.outside_shape
  if draft.is_one_way { fail Problem.second_one_way }
  draft.is_one_way = true
}

fn Reader.add_row(edit self, row: Str) {
  edit draft = @drafts.last() else fail Problem.outside_shape

  // Indentation is ignored, so a row that used spaces for dots would otherwise slide to the left.
  if draft.height > 0 and row.size != draft.width { fail Problem.uneven_row }
  for column, mark in row.bytes {
    if mark == '.' { continue }
    cell = cell_at(draft.corner.x + column, draft.corner.y + draft.height)
    draft.cells.add(cell)
    if mark is 'S' | '@' { draft.starts.push(cell) }
    if mark is 'E' | '@' { draft.ends.push(cell) }
  }

  draft.width = row.size
  draft.height += 1
}

spec fn is_made_from(shape: Shape, draft: Draft) -> Bool {
  shape.name == draft.name and shape.thread == draft.thread and shape.foundation == draft.foundation
}

fn finish(take draft: Draft) -> Shape {
  Draft { line, name, thread, foundation, is_one_way, cells, starts, ends, .. } = take draft
  [start] = starts else fail Error { line, problem: :needs_start_end }
  [end] = ends else fail Error { line, problem: :needs_start_end }
  Shape(name, thread, foundation, cells, start, end, is_one_way)
}

fn parse_color(text: Str) -> Rgb? {
  digits = try text.strip_prefix("#")
  if digits.size != 6 { return none }
  value = try digits.parse_digits(16)
  Rgb { red: u8(value / 65536), green: u8(value / 256 % 256), blue: u8(value % 256) }
}

fn parse_cell(text: Str) -> Cell {
  (column, some(row)) = text.cut(',') else fail Problem.bad_shape
  x = column.to_int() else fail Problem.bad_shape
  y = row.to_int() else fail Problem.bad_shape
  cell_at(x, y)
}

fn cell_at(x: Int, y: Int) -> Cell {
  Cell {
    x: Coordinate.of(x) else fail Problem.off_grid,
    y: Coordinate.of(y) else fail Problem.off_grid,
  }
}
