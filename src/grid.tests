fn path(from: Cell, to: Cell) -> Set<Cell> {
  var cells = Set<Cell>()
  for x in min(from.x, to.x)..=max(from.x, to.x) {
    (first, last) = path_rows(from, to, x)
    for y in first..=last { cells.add(Cell { x, y }) }
  }

  cells
}

// Walks along the line in steps so fine that one lands on each edge that it crosses.
fn walked_path(from: Cell, to: Cell) -> Set<Cell> {
  steps = 120
  var cells = Set<Cell>()
  for step in 0..=steps {
    along_x = from.x * (steps - step) + to.x * step
    along_y = from.y * (steps - step) + to.y * step
    for x in 0..6 {
      for y in 0..6 {
        distance = max((x * steps - along_x).abs(), (y * steps - along_y).abs())
        if distance <= steps / 2 { cells.add(Cell { x, y }) }
      }
    }
  }

  cells
}

test "a path has the cells that a needle would pass over, between any two of 36 cells" {
  cells = List.filled_by(36, i => Cell { x: i % 6, y: i / 6 })
  for from in cells {
    for to in cells { expect path(from, to) == walked_path(from, to) }
  }
}

test "a diagonal touches the cells on both sides of a corner" {
  expect path(Cell { x: 0, y: 0 }, Cell { x: 1, y: 1 }).size == 4
}

test "a path can cross the whole grid" {
  (near, far) = (Cell { x: 0, y: 0 }, Cell { x: max_coordinate, y: max_coordinate })
  expect path_rows(near, far, max_coordinate) == (max_coordinate - 1, max_coordinate)
  expect path_rows(far, near, 0) == (0, 1)
}
