// The cells under the steps that have been placed so far, working from the end of an order to its
// start. A travel that leads to the last of those steps is hidden if it stays on these cells.
import ./design { Design, Step }
import ./detour { Corners, Search }
import ./grid { Cell }
import ./mesh { Spot }
import ./travel

// Covered spots that are joined side to side make up an island, which is kept as a tree. A root is
// its own parent, and its size is that of its island.
data Branch { parent: Spot, size: u32 }

pub type Cover {
  source: read Design,
  is_covered: List<Bool>,
  branches: List<Branch>,
  search: Search,
  // What `take_back` has to undo: the spots that were covered, and the roots that were put under
  // another.
  added: List<Spot> = [],
  joined: List<Spot> = [],
}

pub fn Cover.new(source: Design) -> Cover {
  spots = source.mesh.cells.size
  Cover {
    source,
    is_covered: List.filled(spots, false),
    branches: List.filled_by(spots, spot => Branch { parent: Spot(spot), size: 1 }),
    search: Search(source.mesh, source.detour_limit),
  }
}

// Covers a step's cells for good, along with any that are being tried.
pub fn Cover.add(edit self, step: Step) {
  @try_adding(step)
  @added.clear()
  @joined.clear()
}

// Covers a step's cells until `take_back` is called.
pub fn Cover.try_adding(edit self, step: Step) {
  for spot in @source.mesh.shapes[step.shape] {
    if @is_covered[spot] { continue }
    for neighbor in @source.mesh.neighbors[spot] {
      if @is_covered[neighbor] { @join(@island_of(spot), @island_of(neighbor)) }
    }

    @is_covered[spot] = true
    @added.push(spot)
  }
}

pub fn Cover.take_back(edit self) {
  while @added.pop() is some(spot) { @is_covered[spot] = false }
  while @joined.pop() is some(small) {
    large = replace(edit @branches[small].parent, small)
    @branches[large].size -= @branches[small].size
  }
}

// The smaller tree goes under the larger, which keeps them all shallow.
fn Cover.join(edit self, a: Spot, b: Spot) {
  if a == b { return }
  (small, large) = if @branches[a].size <= @branches[b].size { (a, b) } else { (b, a) }
  @branches[small].parent = large
  @branches[large].size += @branches[small].size
  @joined.push(small)
}

fn Cover.island_of(self, spot: Spot) -> Spot {
  var root = spot
  while @branches[root].parent != root { root = @branches[root].parent }
  root
}

// The spots of two different cells, if some way leads from one to the other, however long. This
// rules out most travels without a search.
fn Cover.connected(self, from: Cell, to: Cell) -> (Spot, Spot)? {
  (start, end) = (try @source.mesh.spot_of(from), try @source.mesh.spot_of(to))
  if @island_of(start) == @island_of(end) { (start, end) } else { none }
}

// About how many spots the searches for detours have looked at so far.
pub fn Cover.work(self) -> Int { @search.work }

// The best detour between two different cells, if there's one within the design's limit.
pub fn Cover.best_detour(edit self, from: Cell, to: Cell) -> Corners? {
  (start, end) = try @connected(from, to)
  @search.best_detour(@is_covered, start, end)
}

// Whether the needle can get from one cell to another without a jump.
pub fn Cover.hides_travel(edit self, from: Cell, to: Cell) -> Bool {
  if from == to { return true }
  (start, end) = @connected(from, to) else return false

  // A straight path has the cells that it touches at a corner, so within the limit, it holds a
  // detour.
  if from.moves_to(to) <= @source.detour_limit {
    return @search.has_detour(@is_covered, start, end)
  }

  @hides_line(from, to)
}

fn Cover.hides_line(self, from: Cell, to: Cell) -> Bool {
  travel.is_path_within(
    from,
    to,
    cell => @source.mesh.spot_of(cell) is some(spot) and @is_covered[spot],
  )
}

// Finds a near one of `cells` from which the needle can get to `to` without a jump, if there's any.
pub fn Cover.nearest_hidden(edit self, cells: [Cell], to: Cell) -> Size? {
  var straight: Size? = none, moves = Int.max_value(), roundabout = List<(Size, Spot)>()
  for at, from in cells {
    if from == to { return at }

    // Following the path is the slow part, so it's skipped if even a hidden travel wouldn't win.
    if from.moves_to(to) >= moves { continue }
    (start, _) = @connected(from, to) else continue
    if @hides_line(from, to) {
      (straight, moves) = (at, from.moves_to(to))
    } else {
      roundabout.push((at, start))
    }
  }

  // One search serves for all of those that a detour might make nearer.
  most_moves = min(moves - 1, @source.detour_limit)
  roundabout.retain(((at, _)) => cells[at].moves_to(to) <= most_moves)
  if roundabout.is_empty() { return straight }
  end = @source.mesh.spot_of(to) else panic("it's connected to some cell")
  found = @search.nearest(@is_covered, end, roundabout.map(entry => entry.1), most_moves)
    else return straight
  roundabout.first_where(entry => entry.1 == found)?.0
}
