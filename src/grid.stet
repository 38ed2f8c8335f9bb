// The grid that a design is drawn on.

// The spec sets no size for the grid. This one keeps the product of two distances inside an Int.
pub const max_coordinate = 1_000_000_000

pub type Coordinate = Int where 0 <= it <= max_coordinate

// `x` is the column and `y` is the row, counted from 0 at the top left.
pub data Cell { x: Coordinate, y: Coordinate }

pub Cell is Shown {
  fn text(self) -> Text { "{@x},{@y}" }
}

pub fn Cell.squared_distance(self, other: Cell) -> Int {
  (@x - other.x) * (@x - other.x) + (@y - other.y) * (@y - other.y)
}

// How many moves up, down, left or right it takes to get there, if nothing is in the way.
pub fn Cell.moves_to(self, other: Cell) -> Int { (@x - other.x).abs() + (@y - other.y).abs() }

// Returns none if that would be off the grid.
pub fn Cell.moved_by(self, right: Int, down: Int) -> Cell? {
  Cell { x: try Coordinate.of(@x + right), y: try Coordinate.of(@y + down) }
}

// A rectangle of cells.
pub data Area { corner: Cell, width: Int, height: Int }

// The smallest area that has all of the cells, or none if there aren't any.
pub fn bounds(cells: [Cell]) -> Area? {
  columns = cells.map(cell => cell.x)
  rows = cells.map(cell => cell.y)
  corner = Cell { x: try columns.min(), y: try rows.min() }
  Area {
    corner,
    width: (try columns.max()) - corner.x + 1,
    height: (try rows.max()) - corner.y + 1,
  }
}

// A travel runs straight from the middle of one cell to the middle of another. Its path is every
// cell that the line touches, even at a corner, and includes both ends. Those are the cells between
// the ends that have a corner on the line, or corners on both sides of it.
pub spec fn is_on_path(from: Cell, to: Cell, cell: Cell) -> Bool {
  (dx, dy) = (to.x - from.x, to.y - from.y)
  off_line = (cell.x - from.x) * dy - (cell.y - from.y) * dx
  min(from.x, to.x) <= cell.x <= max(from.x, to.x)
    and min(from.y, to.y) <= cell.y <= max(from.y, to.y)
    and 2 * off_line.abs() <= dx.abs() + dy.abs()
}

// The first and last rows that the path has in column `x`.
pub fn path_rows(from: Cell, to: Cell, x: Coordinate) -> (Coordinate, Coordinate) {
  require min(from.x, to.x) <= x <= max(from.x, to.x)
  claim every cell: Cell {
    if cell.x == x {
      is_on_path(from, to, cell) == (result.0 <= cell.y <= result.1)
    }
  }

  (top, bottom) = (min(from.y, to.y), max(from.y, to.y))
  if from.x == to.x { return (top, bottom) }

  run = (to.x - from.x).abs()
  rise = to.y - from.y
  middle = 2 * (x - from.x).abs() * rise
  reach = run + rise.abs()
  first = from.y + (middle - reach).ceil_div(2 * run)
  last = from.y + (middle + reach).floor_div(2 * run)
  prove every cell: Cell {
    (first <= cell.y <= last) == ((middle - 2 * run * (cell.y - from.y)).abs() <= reach)
  } by {
    within_reach(middle, reach, 2 * run, cell.y - from.y)
  }

  (max(first, top), min(last, bottom))
}

proof fn within_reach(middle: Int, reach: Int, stride: Int, n: Int) {
  require stride > 0
  claim ((middle - reach).ceil_div(stride) <= n <= (middle + reach).floor_div(stride))
    == ((middle - stride * n).abs() <= reach)
}
