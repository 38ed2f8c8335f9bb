// A slow and plain account of detours, which shares no code with the program.

pub type Point = (Int, Int)

pub data Cost { moves: Int, turns: Int }

// What the best detour costs, or none if there isn't one. After each number of moves, this has the
// fewest turns with which each cell can be entered from each side.
pub fn best_cost(covered: Set<Point>, from: Point, to: Point, limit: Int) -> Cost? {
  if not covered.has(from) { return none }
  headings: List<Point> = [(0, -1), (0, 1), (-1, 0), (1, 0)]
  var needles = Map.of_pairs(headings.map(heading => ((from, heading), 0)))
  var visited = Set.of([from])
  for moves in 1..=limit {
    var moved = Map<(Point, Point), Int>()
    for (point, facing), turns in needles {
      for heading in headings {
        next = (point.0 + heading.0, point.1 + heading.1)
        if not covered.has(next) or visited.has(next) { continue }
        edit fewest = moved.get_or_insert((next, heading), Int.max_value())
        fewest = min(fewest, turns + Int(heading != facing))
      }
    }

    arrivals = headings.filter_map(heading => moved.get((to, heading)))
    if arrivals.min() is some(turns) { return Cost { moves, turns } }
    if moved.is_empty() { break }
    for (point, _), _ in moved { visited.add(point) }
    needles = moved
  }

  none
}

// Each cell of a detour in turn.
pub fn walk(corners: [Point]) -> List<Point> {
  var needle = corners[0], points: List<Point> = [corners[0]]
  for corner in corners[1..] {
    expect (corner.0 == needle.0) != (corner.1 == needle.1)
    while needle != corner {
      needle = (needle.0 + (corner.0 - needle.0).sign(), needle.1 + (corner.1 - needle.1).sign())
      points.push(needle)
    }
  }

  points
}

// Checks that the corners are those of a best detour.
pub fn check_corners(corners: [Point], covered: Set<Point>, from: Point, to: Point, limit: Int) {
  points = walk(corners)
  expect points.first() == from and points.last() == to and points.all(point => covered.has(point))
  expect best_cost(covered, from, to, limit)
    == Cost { moves: points.size - 1, turns: corners.size - 2 }
}
