// How the needle gets from each step to the next, and what that costs.
import ./design { Design, Step }
import ./detour { Corners }
import ./detour_finder { DetourFinder }
import ./grid { Cell, is_on_path }
import ./order { Order }
import ./picture { covers, thread_used, visible_thread }

// How the needle arrives at a step.
pub type Link =
  | first
  | color_change
  // The step begins where the one before it ended.
  | direct
  // A straight travel stitch leads there, and later shapes cover all of it.
  | hidden
  // A straight travel would show, so it goes round by these corners, under later shapes.
  | detour(Corners)
  // A straight travel would show and there's no detour, so the thread is cut.
  | jump

pub fn Link.corners(self) -> Corners? {
  if self is :detour(corners) { corners } else { none }
}

// The list and the sheet give a link by the name of one of these.
pub type Via = start | change | direct | hidden | detour | jump

pub table via_of(arrival: Link) -> Via {
  :first        => :start
  :color_change => :change
  :direct       => :direct
  :hidden       => :hidden
  :detour(_)    => :detour
  :jump         => :jump
}

pub data Counts { color_changes: Size, jumps: Size, hidden_travels: Size }

// The thread is cut for a color change as well as for a jump.
pub fn Counts.cuts(self) -> Int { @color_changes + @jumps }

pub Counts is Shown {
  fn text(self) -> Text {
    changes = @color_changes.with_noun("color change", "color changes")
    cuts = @cuts().with_noun("thread cut", "thread cuts")
    jumps = @jumps.with_noun("jump", "jumps")
    "{changes}, {cuts} ({jumps}), {@hidden_travels.with_noun("hidden travel", "hidden travels")}"
  }
}

// Whether the step at `position`, or one after it, covers the cell.
spec fn is_covered_from(source: Design, steps: [Step], position: Size, cell: Cell) -> Bool {
  any later in position..steps.size { covers(source, steps[later], cell) }
}

// Where the needle is as a step begins, and as it ends. The claims use these, and not the code's
// `start_of` and `end_of`, so that a slip in those can't change both.
pub spec fn needle_before(source: Design, step: Step) -> Cell {
  if step.is_reversed { source.shapes[step.shape].end } else { source.shapes[step.shape].start }
}

pub spec fn needle_after(source: Design, step: Step) -> Cell {
  if step.layer is :foundation { return needle_before(source, step) }
  if step.is_reversed { source.shapes[step.shape].start } else { source.shapes[step.shape].end }
}

// Whether the cell is on the way from the end of the step before `position` to the start of that
// step.
spec fn is_on_way_to(source: Design, steps: [Step], position: Size, cell: Cell) -> Bool {
  is_on_path(
    needle_after(source, steps[position - 1]),
    needle_before(source, steps[position]),
    cell,
  )
}

// Whether a straight travel to the step at `position` would be covered, along its whole path, by
// what's sewn after it.
pub spec fn is_hidden_later(source: Design, steps: [Step], position: Size) -> Bool {
  every cell: Cell {
    if is_on_way_to(source, steps, position, cell) {
      is_covered_from(source, steps, position, cell)
    }
  }
}

// How the needle would arrive if there were no detours.
spec fn straight_link_at(source: Design, steps: [Step], position: Size) -> Link {
  if position == 0 { return :first }
  (before, step) = (steps[position - 1], steps[position])
  if thread_used(source, before) != thread_used(source, step) { return :color_change }
  if needle_after(source, before) == needle_before(source, step) { return :direct }
  if is_hidden_later(source, steps, position) { :hidden } else { :jump }
}

// Whether the corners make an unbroken way to the step at `position`, along rows and columns,
// that's within the limit and is covered all along by what's sewn after it.
pub spec fn is_detour_to(source: Design, steps: [Step], position: Size, corners: [Cell]) -> Bool {
  (from, to) = (needle_after(source, steps[position - 1]), needle_before(source, steps[position]))
  is_unbroken(corners, from, to)
    and moves_along(corners) <= source.detour_limit
    and every cell: Cell {
      if is_on_legs(corners, cell) { is_covered_from(source, steps, position, cell) }
    }
}

spec fn is_unbroken(corners: [Cell], from: Cell, to: Cell) -> Bool {
  corners.first() == from and corners.last() == to and every leg in 1..corners.size {
    corners[leg - 1].x == corners[leg].x or corners[leg - 1].y == corners[leg].y
  }
}

spec fn is_on_legs(corners: [Cell], cell: Cell) -> Bool {
  any leg in 1..corners.size { is_on_path(corners[leg - 1], corners[leg], cell) }
}

spec fn moves_along(corners: [Cell]) -> Int {
  if corners.size < 2 { return 0 }
  (from, to) = (corners[corners.size - 2], corners[corners.size - 1])
  moves_along(corners[..corners.size - 1]) + (to.x - from.x).abs() + (to.y - from.y).abs()
}

// A detour only ever stands in for a jump. This doesn't say that one is taken whenever it could be,
// or that it's the best.
pub spec fn is_link_at(source: Design, steps: [Step], position: Size, arrival: Link) -> Bool {
  straight = straight_link_at(source, steps, position)
  :detour(corners) = arrival else return arrival == straight
  straight is :jump and is_detour_to(source, steps, position, corners)
}

// Returns the link that leads to each step.
pub fn links(sewn: Order) -> List<Link> {
  claim result.size == sewn.steps.size
  claim every position, link in result { is_link_at(sewn.design, sewn.steps, position, link) }

  var finder = DetourFinder(sewn)
  links_with(sewn, position => finder.detour_to(position))
}

// The same, with the detours that `detour_to` gives. It's asked about each step to which a straight
// travel would show, from the last to the first.
pub fn links_with(sewn: Order, detour_to: fn(Size) -> Corners?) -> List<Link> {
  claim result.size == sewn.steps.size
  claim every position, link in result { is_link_at(sewn.design, sewn.steps, position, link) }

  // `covered` is all that's sewn from here on. A search keeps the same cells in a Cover, but that
  // isn't proved, so this plain set is there to check its answers.
  var found = List.filled(sewn.steps.size, Link.first), covered = Set<Cell>()
  for position in reverse 1..sewn.steps.size {
    invariant every cell: Cell {
      covered.has(cell) == is_covered_from(sewn.design, sewn.steps, position, cell)
    }

    invariant every done in position..found.size {
      is_link_at(sewn.design, sewn.steps, done, found[done])
    }

    (before, step) = (sewn.steps[position - 1], sewn.steps[position])
    covered.add_all(sewn.design.shapes[step.shape].cells)
    var arrival = straight_link(sewn.design, before, step, covered)
    prove arrival == straight_link_at(sewn.design, sewn.steps, position)
    if arrival is :jump and detour_to(position) is some(corners) {
      (from, to) = (sewn.design.end_of(before), sewn.design.start_of(step))
      check_detour(corners, from, to, sewn.design.detour_limit, covered)
      arrival = :detour(corners)
    }

    prove is_link_at(sewn.design, sewn.steps, position, arrival)
    found[position] = arrival
  }

  found
}

// `covered` has the cells of `step` and of all that's sewn after it.
fn straight_link(source: Design, before: Step, step: Step, covered: Set<Cell>) -> Link {
  if source.thread_of(before) != source.thread_of(step) { return :color_change }
  (from, to) = (source.end_of(before), source.start_of(step))
  if from == to { return :direct }
  if is_path_within(from, to, cell => covered.has(cell)) { :hidden } else { :jump }
}

// The search for a detour isn't trusted, so each one that it finds is followed here, cell by cell.
fn check_detour(corners: [Cell], from: Cell, to: Cell, limit: Int, covered: Set<Cell>) {
  claim is_unbroken(corners, from, to) and moves_along(corners) <= limit
  claim every cell: Cell {
    if is_on_legs(corners, cell) { covered.has(cell) }
  }

  if corners.first() != from or corners.last() != to { panic("a detour misses one of its ends") }
  var moves = 0
  for leg in 1..corners.size {
    (start, end) = (corners[leg - 1], corners[leg])
    if start.x != end.x and start.y != end.y { panic("a detour is broken") }
    if not is_path_within(start, end, cell => covered.has(cell)) { panic("a detour would show") }
    moves += start.moves_to(end)
  }

  if moves > limit { panic("a detour is too long") }
}

pub fn is_path_within(from: Cell, to: Cell, is_covered: fn(Cell) -> Bool) -> Bool {
  claim result == every cell: Cell {
    if is_on_path(from, to, cell) { is_covered(cell) }
  }

  for x in min(from.x, to.x)..max(from.x, to.x) + 1 {
    (first, last) = grid.path_rows(from, to, x)
    for y in first..last + 1 {
      invariant every cell: Cell {
        if cell.x == x and first <= cell.y < y { is_covered(cell) }
      }

      if not is_covered(Cell { x, y }) { return false }
    }
  }

  true
}

pub fn count(all_links: [Link]) -> Counts {
  Counts {
    color_changes: all_links.count(each_link => each_link is :color_change),
    jumps: all_links.count(each_link => each_link is :jump),
    hidden_travels: all_links.count(each_link => each_link is :hidden | :detour(_)),
  }
}

// The needle begins and ends each step on a cell that the step sews.
pub proof fn needle_stays_on_shape(source: Design, step: Step) {
  require step.shape < source.shapes.size
  claim covers(source, step, needle_before(source, step))
  claim covers(source, step, needle_after(source, step))
}

// A hidden travel never shows: each cell that it crosses looks the same as if sewing had only begun
// after the travel.
pub proof fn hidden_travel_never_shows(sewn: Order, position: Size, cell: Cell) {
  require 0 < position < sewn.steps.size and is_link_at(sewn.design, sewn.steps, position, :hidden)
  require is_on_way_to(sewn.design, sewn.steps, position, cell)
  claim visible_thread(sewn.design, sewn.steps, cell)
    == visible_thread(sewn.design, sewn.steps[position..], cell)

  only_later_steps_show(sewn.design, sewn.steps, position, cell)
}

// Nor does a detour.
pub proof fn detour_never_shows(sewn: Order, position: Size, corners: List<Cell>, cell: Cell) {
  require 0 < position < sewn.steps.size
  require is_link_at(sewn.design, sewn.steps, position, :detour(corners))
    and is_on_legs(corners, cell)
  claim visible_thread(sewn.design, sewn.steps, cell)
    == visible_thread(sewn.design, sewn.steps[position..], cell)

  only_later_steps_show(sewn.design, sewn.steps, position, cell)
}

proof fn only_later_steps_show(source: Design, steps: [Step], position: Size, cell: Cell) {
  require position < steps.size and is_covered_from(source, steps, position, cell)
  claim visible_thread(source, steps, cell) == visible_thread(source, steps[position..], cell)

  if not covers(source, steps[steps.size - 1], cell) {
    only_later_steps_show(source, steps[..steps.size - 1], position, cell)
  }
}
