// Numbers the cells that a design stitches, and links each to its neighbors. A search can then keep
// its state in lists, which is many times quicker than looking up each cell.
import ./design { Shape }
import ./grid { Cell }

// A position in a Mesh's `cells`.
pub type Spot = u32

const headings = [(1, 0), (0, 1), (-1, 0), (0, -1)]

pub type Mesh {
  // In reading order, so that neighbors are close together in memory.
  pub readonly cells: List<Cell>,
  spots: Map<Cell, Spot>,
  // The spots to the right of each one, below it, to its left and above it. Where there's bare
  // cloth, a spot is its own neighbor.
  pub readonly neighbors: List<[Spot; 4]>,
  // The spots of each shape.
  pub readonly shapes: List<List<Spot>>,
}

pub fn Mesh.new(shapes: [Shape]) -> Mesh {
  var stitched = Set<Cell>(), spots = Map<Cell, Spot>()
  for shape in shapes { stitched.add_all(shape.cells) }
  var cells = stitched.keys()
  cells.sort_by_int(cell => cell.y * (grid.max_coordinate + 1) + cell.x)
  for spot, cell in cells { spots[cell] = Spot(spot) }

  var mesh = Mesh { cells, spots, neighbors: [], shapes: [] }
  for spot in 0..mesh.cells.size {
    var around = [Spot(spot); 4]
    for side, heading in headings {
      if mesh.beside(Spot(spot), heading) is some(neighbor) { around[side] = neighbor }
    }

    mesh.neighbors.push(around)
  }

  for shape in shapes {
    mesh.shapes.push(
      shape.cells.map(cell => mesh.spot_of(cell) else panic("it's stitched")).sorted()
    )
  }

  mesh
}

pub fn Mesh.spot_of(self, cell: Cell) -> Spot? { @spots.get(cell) }

fn Mesh.beside(self, spot: Spot, heading: (Int, Int)) -> Spot? {
  @spot_of(try @cells[spot].moved_by(heading.0, heading.1))
}
