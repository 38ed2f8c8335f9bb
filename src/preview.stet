// Draws the cloth. A cell is two columns wide, which makes it about square.
import extra/tui { Color, Frame, Style }
import ./design { Design, Rgb, ThreadId }
import ./grid { Area, Cell }
import ./plan { Plan }

const cloth = Rgb { red: 190, green: 180, blue: 160 }

// What the preview takes in: all of an area, or else single cells around a point.
pub type Framing = whole(Area) | around(x: Int, y: Int)

// Which cells are drawn where. A *tile* on the screen stands for `scale` by `scale` cells, and the
// tile at the top left begins at the cell `left`, `top`, which may be off the grid.
data Camera { left: Int, top: Int, scale: Int }

// Shrinks `area` as little as it can to fit it in this many tiles, and centers it. If it has to
// shrink, the top row is left free for the scale, even if that's the only row.
fn Camera.fitting(area: Area, columns: Int, rows: Int) -> Camera {
  free_rows = if area.width <= columns and area.height <= rows { 0 } else { 1 }
  room = max(rows - free_rows, 1)
  scale = max(area.width.ceil_div(columns), area.height.ceil_div(room))
  Camera {
    left: area.corner.x - (columns - area.width.ceil_div(scale)) / 2 * scale,
    top: area.corner.y - (free_rows + (room - area.height.ceil_div(scale)) / 2) * scale,
    scale,
  }
}

fn Camera.centered(x: Int, y: Int, columns: Int, rows: Int) -> Camera {
  Camera { left: x - columns / 2, top: y - rows / 2, scale: 1 }
}

fn Camera.tile_of(self, cell: Cell) -> (Int, Int) {
  ((cell.x - @left).floor_div(@scale), (cell.y - @top).floor_div(@scale))
}

// A frame that's being drawn on, and the thread that each of its tiles shows.
type Canvas { camera: Camera, threads: Map<(Int, Int), ThreadId> }

// Draws the plan's picture, and marks the step at `selected` and the cells in `changed`.
pub fn draw(edit frame: Frame, shown: Plan, framing: Framing, selected: Size, changed: [Cell]) {
  (columns, rows) = (frame.columns / 2, frame.rows)
  if columns == 0 or rows == 0 { return }
  source = shown.order.design
  camera = match framing {
    :whole(area) => Camera.fitting(area, columns, rows)
    :around(x, y) => Camera.centered(x, y, columns, rows)
  }

  var canvas = Canvas { camera, threads: Map() }
  canvas.draw_picture(edit frame, shown)

  step = shown.order.steps[selected]
  for cell in source.shapes[step.shape].cells { canvas.mark(edit frame, source, cell, "::") }
  canvas.mark_travel(edit frame, shown, selected)
  for cell in changed { canvas.mark(edit frame, source, cell, "!!") }
  (start, end) = (source.start_of(step), source.end_of(step))
  is_one_tile = camera.tile_of(start) == camera.tile_of(end)
  canvas.mark(edit frame, source, start, "S ")
  canvas.mark(edit frame, source, end, if is_one_tile { "SE" } else { " E" })
  if camera.scale > 1 { frame.put(0, 0, "1:{camera.scale}", ink_on(cloth)) }
}

// A tile that stands for several cells shows the thread that most of its stitched cells have. A
// tie goes to the thread that's listed last, so that it doesn't depend on the sewing order.
fn Canvas.draw_picture(edit self, edit frame: Frame, shown: Plan) {
  var votes = Map<(Int, Int), Map<ThreadId, Int>>()
  for cell, thread in shown.picture {
    votes.get_or_insert(@camera.tile_of(cell), Map()).increment(thread)
  }

  bare = " ".repeat(frame.columns)
  for row in 0..frame.rows { frame.put(0, row, bare, ink_on(cloth)) }
  for tile, counts in votes {
    commonest =
      counts.entry_list().max_by(entry => (entry.value, entry.key)) else panic("a tile has a cell")
    @threads[tile] = commonest.key
    sample = swatch(shown.order.design, commonest.key)
    frame.put(2 * tile.0, tile.1, sample.text, sample.style)
  }
}

// Marks the path of the travel, the detour or the jump that leads to a step.
fn Canvas.mark_travel(self, edit frame: Frame, shown: Plan, position: Size) {
  if position == 0 { return }
  (source, steps) = (shown.order.design, shown.order.steps)
  (from, to) = (source.end_of(steps[position - 1]), source.start_of(steps[position]))
  match shown.links[position] {
    :hidden => @mark_line(edit frame, source, from, to, "~~")
    :detour(corners) => for leg in 1..corners.size {
      @mark_line(edit frame, source, corners[leg - 1], corners[leg], "~~")
    }
    :jump => @mark_line(edit frame, source, from, to, "xx")
    :first | :color_change | :direct => {}
  }
}

// A line may be very long, so this only looks at where it enters and leaves each column of tiles.
fn Canvas.mark_line(self, edit frame: Frame, source: Design, from: Cell, to: Cell, text: Str) {
  for column in 0..frame.columns / 2 {
    left = max(@camera.left + column * @camera.scale, min(from.x, to.x))
    right = min(@camera.left + (column + 1) * @camera.scale - 1, max(from.x, to.x))
    if left > right { continue }
    (at_left, at_right) = (grid.path_rows(from, to, left), grid.path_rows(from, to, right))
    (_, first) = @camera.tile_of(Cell { x: left, y: min(at_left.0, at_right.0) })
    (_, last) = @camera.tile_of(Cell { x: left, y: max(at_left.1, at_right.1) })
    for row in max(first, 0)..min(last + 1, frame.rows) {
      @mark_tile(edit frame, source, (column, row), text)
    }
  }
}

fn Canvas.mark(self, edit frame: Frame, source: Design, cell: Cell, text: Str) {
  @mark_tile(edit frame, source, @camera.tile_of(cell), text)
}

// Writes on a tile, and keeps its color.
fn Canvas.mark_tile(self, edit frame: Frame, source: Design, tile: (Int, Int), text: Str) {
  color = if @threads.get(tile) is some(thread) { source.threads[thread].color } else { cloth }
  frame.put(2 * tile.0, tile.1, text, ink_on(color))
}

// A tile of a thread's color. Its two letters are in that same color, so they only show where
// there are no colors, and tell the threads apart there.
pub fn swatch(source: Design, thread: ThreadId) -> tui.Run {
  color = terminal_color(source.threads[thread].color)
  tui.Run { text: letters_of(thread), style: Style { color, background: color } }
}

pub const swatch_width = letters_of(0).size

fn letters_of(thread: ThreadId) -> Text { "{letter(thread)}{letter(thread + thread / 26)}" }

fn letter(index: Size) -> Char { Char(u8(index % 26) + 'a') }

// Black or white, whichever is easier to read on this background.
fn ink_on(background: Rgb) -> Style {
  brightness = 3 * Int(background.red) + 6 * Int(background.green) + Int(background.blue)
  Style {
    color: if brightness > 1280 { :rgb(0, 0, 0) } else { :rgb(255, 255, 255) },
    background: terminal_color(background),
  }
}

fn terminal_color(color: Rgb) -> Color { :rgb(color.red, color.green, color.blue) }
