// The search for a detour, which goes over covered cells by moves up, down, left and right.
import ./design { DetourLimit }
import ./grid { Cell }
import ./mesh { Mesh, Spot }

// A detour's first cell, each cell where it turns, and its last cell.
pub type Corners = List<Cell>

const unknown = u16.max_value()

// What a search has found out about a spot.
data Mark {
  // The fewest moves from the start.
  moves: u16 = unknown,
  // The fewest straight legs from here to the end, and where the first of them leads.
  legs: u16 = unknown,
  next_corner: Spot = 0,
  // Whether `nearest` is looking for it.
  is_sought: Bool = false,
}

// One Search serves for many travels, so that each only pays for the spots that it looks at.
pub type Search {
  mesh: read Mesh,
  limit: DetourLimit,
  marks: List<Mark>,
  marked: List<Spot> = [],
  // How many spots were marked for the travels before the latest.
  pub readonly work: Int = 0,
}

pub fn Search.new(spots: Mesh, limit: DetourLimit) -> Search {
  Search { mesh: spots, limit, marks: List.filled(spots.cells.size, Mark {}) }
}

// Whether there's a detour at all, which is much quicker to tell than which is the best.
pub fn Search.has_detour(edit self, is_covered: [Bool], start: Spot, end: Spot) -> Bool {
  @count_moves(is_covered, start, end, stops_at_first: true)
}

// The detour with the fewest moves, and then the fewest turns. `start` has to be covered.
pub fn Search.best_detour(edit self, is_covered: [Bool], start: Spot, end: Spot) -> Corners? {
  if not @count_moves(is_covered, start, end, stops_at_first: false) { return none }
  @count_legs(start, end)
  var corner = start, corners: Corners = [@mesh.cells[start]]
  while corner != end {
    corner = @marks[corner].next_corner
    corners.push(@mesh.cells[corner])
  }

  corners
}

// Which of `ends` has the shortest detour from `start`, of at most `most_moves`.
pub fn Search.nearest(
  edit self,
  is_covered: [Bool],
  start: Spot,
  ends: [Spot],
  most_moves: Int,
) -> Spot? {
  @begin_at(start)
  for end in ends { @marks[end].is_sought = true }
  @marked.extend(ends)

  var queue: List<Spot> = [start], done = 0
  while queue.get(done) is some(spot) and @marks[spot].moves < most_moves {
    moves = @marks[spot].moves + 1
    for next in @mesh.neighbors[spot] {
      if not is_covered[next] or @marks[next].moves != unknown { continue }
      if @marks[next].is_sought { return next }
      @marks[next].moves = moves
      @marked.push(next)
      queue.push(next)
    }

    done += 1
  }

  none
}

fn Search.begin_at(edit self, start: Spot) {
  @work += @marked.size
  while @marked.pop() is some(spot) { @marks[spot] = Mark {} }
  @marks[start].moves = 0
  @marked.push(start)
}

// Returns whether `end` is within the limit. Unless it stops at the first way there, each spot on
// any of the shortest then has its moves.
//
// A move goes either toward the end or away from it, and each that goes away makes the way two
// longer. So this follows the ways with no such move, then those with one, and so on.
fn Search.count_moves(
  edit self,
  is_covered: [Bool],
  start: Spot,
  end: Spot,
  stops_at_first: Bool,
) -> Bool {
  @begin_at(start)
  goal = @mesh.cells[end]
  var length = @mesh.cells[start].moves_to(goal), ways: List<Spot> = [start], longer = List<Spot>()
  while length <= @limit and not ways.is_empty() {
    while ways.pop() is some(spot) {
      if stops_at_first and spot == end { return true }
      moves = @marks[spot].moves + 1
      for next in @mesh.neighbors[spot] {
        if not is_covered[next] or @marks[next].moves <= moves { continue }
        @marks[next].moves = moves
        @marked.push(next)
        if moves + @mesh.cells[next].moves_to(goal) == length {
          ways.push(next)
        } else {
          longer.push(next)
        }
      }
    }

    if @marks[end].moves != unknown { return true }
    swap(edit ways, edit longer)
    length += 2
  }

  false
}

// Goes back from `end` along the shortest ways, a whole straight leg at a time, until it's at
// `start`.
fn Search.count_legs(edit self, start: Spot, end: Spot) {
  @marks[end].legs = 0
  var corners: List<Spot> = [end], done = 0
  while @marks[start].legs == unknown {
    corner = corners[done]
    legs = @marks[corner].legs + 1
    for heading in 0..4 {
      var spot = corner
      loop {
        before = @mesh.neighbors[spot][heading]
        moves = @marks[spot].moves
        edit mark = @marks[before]

        // A spot with fewer legs gets its own turn as a corner, and carries on from there.
        if Int(mark.moves) + 1 != moves or mark.legs < legs { break }
        if mark.legs == unknown {
          (mark.legs, mark.next_corner) = (legs, corner)
          corners.push(before)
        }

        spot = before
      }
    }

    done += 1
  }
}
