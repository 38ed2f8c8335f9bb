import ./proposals
import ./samples

// Most of these are too small for a Sample's cloth.
type Columns = Int where 2 <= it <= 20
type Rows = Int where 1 <= it <= 10

// Draws the whole design, with its first step selected.
fn drawn(shown: Plan, columns: Size, rows: Size) -> Frame {
  area = grid.bounds(shown.picture.keys()) else panic("nothing is sewn")
  var frame = Frame.new((columns, rows))
  draw(edit frame, shown, :whole(area), 0, [])
  frame
}

// The color in each column of each row, whatever is written on it.
fn colors_of(frame: Frame) -> List<List<Color>> {
  frame.runs().map(runs => {
    runs.flat_map(run => List.filled(run.text.char_count(), run.style.background))
  })
}

test "at any size, no proposal changes a color in the preview" (
  seed: u32,
  columns: Columns,
  rows: Rows,
) {
  current = Plan(samples.crowded_order(seed, shape_count: 8))
  colors = colors_of(drawn(current, columns, rows))
  for proposal in proposals.propose(current) {
    expect colors_of(drawn(proposal.plan, columns, rows)) == colors
  }
}

type Tile = (Int, Int)

// The color of each tile that isn't bare cloth.
fn stitched_tiles(frame: Frame) -> Map<Tile, Color> {
  var tiles = Map<Tile, Color>()
  for row, colors in colors_of(frame) {
    for column, color in colors {
      if color != terminal_color(cloth) { tiles[(column / 2, row)] = color }
    }
  }

  tiles
}

fn corner_of(tiles: [Tile]) -> Tile {
  left = tiles.map(tile => tile.0).min() else panic("nothing is drawn")
  top = tiles.map(tile => tile.1).min() else panic("nothing is drawn")
  (left, top)
}

test "a preview shows the whole picture and its marks, at the scale that it states" (
  sample: samples.Sample,
  columns: Columns,
  rows: Rows,
) {
  shown = Plan(sample.order())

  // One more of each leaves room for the scale and at least one tile.
  frame = drawn(shown, columns + 1, rows + 1)
  scale = if frame.text().strip_prefix("1:") is some(rest) { Int(rest[0] - '0') } else { 1 }

  found = stitched_tiles(frame)
  (first_column, first_row) = corner_of(found.keys())
  (left, top) = corner_of(shown.picture.keys().map(cell => (Int(cell.x), Int(cell.y))))
  var tile_of = Map<Cell, Tile>(), under = Map<Tile, List<ThreadId>>()
  for cell, thread in shown.picture {
    tile = (first_column + (cell.x - left) / scale, first_row + (cell.y - top) / scale)
    tile_of[cell] = tile
    under.get_or_insert(tile, []).push(thread)
  }

  source = shown.order.design
  expect found.size == under.size
  for tile, threads in under {
    ranked = threads.sorted_by(thread => (threads.count(other => other == thread), thread))
    expect found.get(tile) == terminal_color(source.threads[ranked[ranked.size - 1]].color)
  }

  step = shown.order.steps[0]
  for (mark, half, cell) in [('S', 0, source.start_of(step)), ('E', 1, source.end_of(step))] {
    (column, row) = tile_of.get(cell) else panic("it isn't sewn")
    expect frame.text().lines()[row].char_list().get(2 * column + half) == mark
  }
}
