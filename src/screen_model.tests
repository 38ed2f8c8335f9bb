// Reads a screen as a digitizer would, and checks it against a plain model of the sewing. The model
// shares no code with the program, and takes the order from the list of steps on the screen.
import extra/term_ui as ui
import extra/tui { Color, Frame }
import ./design { Design, Shape }
import ./detour_model { Point }

// Large enough for all of a Sample's steps and proposals, and for its cloth at full size.
pub const size = (90, 44)
const preview_left = 43
const cloth: Color = :rgb(190, 180, 160)

// A row in the list of steps.
pub data Row { shape: Text, layer: Text, is_reversed: Bool, thread: Text, via: Text }

pub fn Row.step(self) -> Text { "{@shape} {@layer}" }

pub fn rows_on(frame: Frame) -> List<Row> {
  var rows = List<Row>()
  for line in frame.text().lines()[3..] {
    listed = line.split_text("│").get(1) else break
    unmarked = listed.replace("←", " ")
    words = unmarked.words().list()
    [number, shape, .., thread, via] = words else break
    expect number == "{rows.size + 1}"
    rows.push(Row {
      shape,
      layer: if words.has("(fdn)") { "foundation" } else { "top" },
      is_reversed: listed.contains("←"),
      thread,
      via,
    })
  }

  rows
}

// The number and the shape of the step that's highlighted.
pub fn selected_step(frame: Frame) -> Text {
  ui.highlighted_text(frame).words().list().first_items(2).join(" ")
}

// Checks the list, the counts and the preview.
pub fn check_screen(frame: Frame, source: Design) {
  rows = rows_on(frame)
  expect rows == sewn_rows(source, rows)
  for shape in source.shapes {
    layers = rows.filter(row => row.shape == shape.name).map(row => row.layer).join(" ")
    expect layers == if shape.foundation is none { "top" } else { "foundation top" }
    directions = Set.of(rows.filter(row => row.shape == shape.name).map(row => row.is_reversed))
    expect directions.size == 1 and (not directions.has(true) or can_reverse(shape))
  }

  expect frame.text().starts_with(counts_of(rows))

  sewn = picture_of(source, rows)
  expect at_origin(preview_colors(frame)) == at_origin(sewn)

  check_marks(frame, source, rows)

  var designed = Map<Point, Color>()
  for shape in source.shapes {
    for point in points(shape) {
      designed[point] = color_of(source, source.threads[shape.thread].name)
    }
  }

  changed = sewn.count((point, color) => designed.get(point) != color)
  expect frame.text().contains(match changed {
    0 => "Looks as designed"
    1 => "!! 1 cell differs"
    else => "!! {changed} cells differ"
  })
}

fn can_reverse(shape: Shape) -> Bool { not shape.is_one_way and shape.start != shape.end }

// What f should make of the rows on a screen.
pub fn turned_rows(frame: Frame, source: Design) -> List<Row> {
  highlighted = ui.highlighted_text(frame)
  number = highlighted.words().first()?.to_int() else panic("no step is selected")
  var rows = rows_on(frame)
  shape = copy shape_of(source, rows[number - 1])
  for edit row in rows {
    if row.shape == shape.name and can_reverse(shape) { row.is_reversed = not row.is_reversed }
  }

  sewn_rows(source, rows)
}

// S and E have to be on the two points of the step that's described below the list, and ~~ on the
// way there.
fn check_marks(frame: Frame, source: Design, rows: [Row]) {
  text = frame.text()
  position = rows.find_where(each_row => {
    text.contains(
      "{if each_row.layer == "top" { "Top stitching" } else { "Foundation" }} of {each_row.shape}:"
    )
  }) else return

  (start, end) = ends_of(source, rows[position])
  (screen_left, screen_top) = corner_of(preview_colors(frame))
  (left, top) = corner_of(picture_of(source, rows))
  var tiles = Map<Point, (Char, Char)>()
  for point, _ in picture_of(source, rows) {
    line = text.lines()[point.1 - top + screen_top].char_list()
    column = preview_left + 2 * (point.0 - left + screen_left)
    tiles[point] = (line[column], line[column + 1])
  }

  expect tiles.get(start)?.0 == 'S' and tiles.get(end)?.1 == 'E'
  if rows[position].via != "detour" { return }

  // The cells with ~~ are all on a best detour, and only S, E and !! can hide the rest of it.
  waves = Set.of(tiles.filter_map((point, tile) => if tile.0 == '~' { point } else { none }))
  hiding = tiles.filter_map((point, tile) => if tile.0 is 'S' | ' ' | '!' { point } else { none })
  (needle, later) = (ends_of(source, rows[position - 1]).1, covered_from(source, rows, position))
  best =
    detour_model.best_cost(later, needle, start, source.detour_limit) else panic("there's none")
  marked = waves.union(Set.of(hiding)).intersection(later)
  expect later.has_all(waves) and waves.size <= best.moves
  expect detour_model.best_cost(marked, needle, start, source.detour_limit) == best
}

// Where the needle starts and ends.
fn ends_of(source: Design, row: Row) -> (Point, Point) {
  shape = shape_of(source, row)
  var start: Point = (shape.start.x, shape.start.y), end: Point = (shape.end.x, shape.end.y)
  if row.is_reversed { swap(edit start, edit end) }
  (start, if row.layer == "top" { end } else { start })
}

fn covered_from(source: Design, rows: [Row], position: Size) -> Set<Point> {
  Set.of(rows[position..].flat_map(row => points(shape_of(source, row))))
}

// Checks that a sheet says what the rows do, with a thread for each time that one is loaded.
pub fn check_sheet(text: Str, source: Design, rows: [Row]) {
  [heading, threads, steps] = text.split_text("\n\n").map(part => part.lines()) else {
    panic("a sheet has three parts")
  }

  expect heading[1] == counts_of(rows)
  expect threads[1..].map(line => Text(line.words().list()[1]))
    == rows.filter(row => row.via is "start" | "change").map(row => row.thread)
  expect steps[1..].map(line => line.words().list()[1..5].join(" "))
    == rows.map(row => "{row.step()} {row.thread} {row.via}")

  for position, line in steps[1..] {
    (start, end) = ends_of(source, rows[position])
    (sewn, way) = line.cut_text(" by ")
    direction = if rows[position].is_reversed { " reversed" } else { "" }
    expect sewn.ends_with(" from {start.0},{start.1} to {end.0},{end.1}{direction}")
    expect (way is not none) == (rows[position].via == "detour")
    corners = (way else continue).words().map(word => point_from(word))
    (needle, later) = (ends_of(source, rows[position - 1]).1, covered_from(source, rows, position))
    detour_model.check_corners(corners, later, needle, start, source.detour_limit)
  }
}

fn point_from(word: Str) -> Point {
  [x, y] = word.split(',').filter_map(digits => digits.to_int()) else panic("it isn't a cell")
  (x, y)
}

pub fn picture_of(source: Design, rows: [Row]) -> Map<Point, Color> {
  var colors = Map<Point, Color>()
  for row in rows {
    for point in points(shape_of(source, row)) { colors[point] = color_of(source, row.thread) }
  }

  colors
}

// Works out each row's thread and link afresh, from just the shapes, layers and directions.
fn sewn_rows(source: Design, rows: [Row]) -> List<Row> {
  var sewn = List<Row>(), needle: Point = (0, 0)
  for position, row in rows {
    shape = shape_of(source, row)
    spool = if row.layer == "top" {
      shape.thread
    } else {
      shape.foundation else panic("it has none")
    }

    thread = source.threads[spool].name
    (start, end) = ends_of(source, row)
    later = covered_from(source, rows, position)
    via = if position == 0 {
      "start"
    } else if thread != sewn[position - 1].thread {
      "change"
    } else if needle == start {
      "direct"
    } else if path(needle, start).all(point => later.has(point)) {
      "hidden"
    } else if detour_model.best_cost(later, needle, start, source.detour_limit) is not none {
      "detour"
    } else {
      "jump"
    }

    sewn.push(Row { ..row, thread, via })
    needle = end
  }

  sewn
}

// Walks along the line in steps so fine that one lands on each edge that it crosses.
fn path(from: Point, to: Point) -> Set<Point> {
  steps = 2 * max((to.0 - from.0).abs(), 1) * max((to.1 - from.1).abs(), 1)
  var passed = Set<Point>()
  for step in 0..=steps {
    x = from.0 * (steps - step) + to.0 * step
    y = from.1 * (steps - step) + to.1 * step
    for column in (x - steps / 2).ceil_div(steps)..=(x + steps / 2) / steps {
      for row in (y - steps / 2).ceil_div(steps)..=(y + steps / 2) / steps {
        passed.add((column, row))
      }
    }
  }

  passed
}

fn counts_of(rows: [Row]) -> Text {
  changes = rows.count(row => row.via == "change")
  jumps = rows.count(row => row.via == "jump")
  hidden = rows.count(row => row.via is "hidden" | "detour")
  cuts = "{(changes + jumps).with_noun("thread cut")} ({jumps.with_noun("jump")})"
  "{changes.with_noun("color change")}, {cuts}, {hidden.with_noun("hidden travel")}"
}

// The background of each tile of the preview that isn't bare cloth.
fn preview_colors(frame: Frame) -> Map<Point, Color> {
  var colors = Map<Point, Color>()
  for y, runs in frame.runs() {
    var column = -preview_left
    for run in runs {
      color = run.style.background
      for _ in run.text.chars {
        if column >= 0 and color is :rgb(..) and color != cloth { colors[(column / 2, y)] = color }
        column += 1
      }
    }
  }

  colors
}

fn corner_of(colors: Map<Point, Color>) -> Point {
  left = colors.keys().map(point => point.0).min() else panic("nothing is sewn")
  top = colors.keys().map(point => point.1).min() else panic("nothing is sewn")
  (left, top)
}

fn at_origin(colors: Map<Point, Color>) -> Map<Point, Color> {
  (left, top) = corner_of(colors)
  Map.of_pairs(colors.map((point, color) => ((point.0 - left, point.1 - top), color)))
}

fn shape_of(source: Design, row: Row) -> read Shape {
  source.shapes.first_where(shape => shape.name == row.shape) else panic("there's no such shape")
}

fn points(shape: Shape) -> List<Point> {
  shape.cells.keys().map(cell => (Int(cell.x), Int(cell.y)))
}

fn color_of(source: Design, name: Str) -> Color {
  thread =
    source.threads.first_where(each_thread => each_thread.name == name) else panic("no such thread")
  :rgb(thread.color.red, thread.color.green, thread.color.blue)
}
