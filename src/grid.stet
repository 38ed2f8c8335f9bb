// The grid that a design is drawn on.

// The spec sets no size for the grid. This one keeps the product of two distances inside an Int.
pub const max_coordinate = 1_000_000_000

pub type Coordinate = Int where 0 <= it <= max_coordinate

// `x` is the column and `y` is the row, counted from 0 at the top left.
pub data Cell { x: Coordinate, y: Coordinate }

pub Cell is Shown {
  fn text(self) -> Text { "{@x},{@y}" }
}

// A rectangle of cells.
pub data Area { corner: Cell, width: Int, height: Int }

// The smallest area that has all of the cells, or none if there aren't any.
pub fn bounds(cells: [Cell]) -> Area? {
  columns = cells.map(cell => cell.x)
  rows = cells.map(cell => cell.y)
  corner = Cell { x: try columns.min(), y: try rows.min() }
  Area {
    corner,
    width: (try columns.max()) - corner.x + 1,
    height: (try rows.max()) - corner.y + 1,
  }
}
