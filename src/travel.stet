// How the needle gets from each step to the next, and what that costs.
import ./design { Design, Step }
import ./grid { Cell, is_on_path }
import ./order { Order }
import ./picture { covers, thread_used, visible_thread }

// How the needle arrives at a step.
pub table Link | title: Str {
  first        | "start"
  color_change | "change"
  // The step begins where the one before it ended.
  direct       | "direct"
  // A travel stitch leads there, and later shapes cover all of it.
  hidden       | "hidden"
  // A travel stitch would show, so the thread is cut.
  jump         | "jump"
}

pub data Counts { color_changes: Size, jumps: Size, hidden_travels: Size }

// The thread is cut for a color change as well as for a jump.
pub fn Counts.cuts(self) -> Int { @color_changes + @jumps }

pub Counts is Shown {
  fn text(self) -> Text {
    changes = @color_changes.with_noun("color change", "color changes")
    cuts = @cuts().with_noun("thread cut", "thread cuts")
    jumps = @jumps.with_noun("jump", "jumps")
    "{changes}, {cuts} ({jumps}), {@hidden_travels.with_noun("hidden travel", "hidden travels")}"
  }
}

// Whether the step at `position`, or one after it, covers the cell.
spec fn is_covered_from(source: Design, steps: [Step], position: Size, cell: Cell) -> Bool {
  any later in position..steps.size { covers(source, steps[later], cell) }
}

// Where the needle is as a step begins, and as it ends. The claims use these, and not the code's
// `start_of` and `end_of`, so that a slip in those can't change both.
pub spec fn needle_before(source: Design, step: Step) -> Cell { source.shapes[step.shape].start }

pub spec fn needle_after(source: Design, step: Step) -> Cell {
  if step.layer is :top { source.shapes[step.shape].end } else { source.shapes[step.shape].start }
}

// Whether the cell is on the way from the end of the step before `position` to the start of that
// step.
spec fn is_on_way_to(source: Design, steps: [Step], position: Size, cell: Cell) -> Bool {
  is_on_path(
    needle_after(source, steps[position - 1]),
    needle_before(source, steps[position]),
    cell,
  )
}

// Whether a travel to the step at `position` would be covered, along its whole path, by what's sewn
// after it.
pub spec fn is_hidden_later(source: Design, steps: [Step], position: Size) -> Bool {
  every cell: Cell {
    if is_on_way_to(source, steps, position, cell) {
      is_covered_from(source, steps, position, cell)
    }
  }
}

pub spec fn link_at(source: Design, steps: [Step], position: Size) -> Link {
  if position == 0 { return :first }
  (before, step) = (steps[position - 1], steps[position])
  if thread_used(source, before) != thread_used(source, step) { return :color_change }
  if needle_after(source, before) == needle_before(source, step) { return :direct }
  if is_hidden_later(source, steps, position) { :hidden } else { :jump }
}

// Returns the link that leads to each step.
pub fn links(sewn: Order) -> List<Link> {
  claim result.size == sewn.steps.size
  claim every position, link in result { link == link_at(sewn.design, sewn.steps, position) }

  // Working from the last step to the first, `covered` is all that's sewn from here on.
  var found = List.filled(sewn.steps.size, Link.first), covered = Set<Cell>()
  for position in reverse 1..sewn.steps.size {
    invariant every cell: Cell {
      covered.has(cell) == is_covered_from(sewn.design, sewn.steps, position, cell)
    }

    invariant every done in position..found.size {
      found[done] == link_at(sewn.design, sewn.steps, done)
    }

    step = sewn.steps[position]
    covered.add_all(sewn.design.shapes[step.shape].cells)
    found[position] = link(sewn.design, sewn.steps[position - 1], step, covered)
  }

  found
}

// `covered` has the cells of `step` and of all that's sewn after it.
pub fn link(source: Design, before: Step, step: Step, covered: Set<Cell>) -> Link {
  if source.thread_of(before) != source.thread_of(step) { return :color_change }
  (from, to) = (source.end_of(before), source.start_of(step))
  if from == to { return :direct }
  if is_path_within(from, to, covered) { :hidden } else { :jump }
}

pub fn is_path_within(from: Cell, to: Cell, covered: Set<Cell>) -> Bool {
  claim result == every cell: Cell {
    if is_on_path(from, to, cell) { covered.has(cell) }
  }

  for x in min(from.x, to.x)..max(from.x, to.x) + 1 {
    (first, last) = grid.path_rows(from, to, x)
    for y in first..last + 1 {
      invariant every cell: Cell {
        if cell.x == x and first <= cell.y < y { covered.has(cell) }
      }

      if not covered.has(Cell { x, y }) { return false }
    }
  }

  true
}

pub fn count(all_links: [Link]) -> Counts {
  Counts {
    color_changes: all_links.count(each_link => each_link is :color_change),
    jumps: all_links.count(each_link => each_link is :jump),
    hidden_travels: all_links.count(each_link => each_link is :hidden),
  }
}

// The needle begins and ends each step on a cell that the step sews.
pub proof fn needle_stays_on_shape(source: Design, step: Step) {
  require step.shape < source.shapes.size
  claim covers(source, step, needle_before(source, step))
  claim covers(source, step, needle_after(source, step))
}

// A hidden travel never shows: each cell that it crosses looks the same as if sewing had only begun
// after the travel.
pub proof fn hidden_travel_never_shows(sewn: Order, position: Size, cell: Cell) {
  require 0 < position < sewn.steps.size and link_at(sewn.design, sewn.steps, position) is :hidden
  require is_on_way_to(sewn.design, sewn.steps, position, cell)
  claim visible_thread(sewn.design, sewn.steps, cell)
    == visible_thread(sewn.design, sewn.steps[position..], cell)

  only_later_steps_show(sewn.design, sewn.steps, position, cell)
}

proof fn only_later_steps_show(source: Design, steps: [Step], position: Size, cell: Cell) {
  require position < steps.size and is_covered_from(source, steps, position, cell)
  claim visible_thread(source, steps, cell) == visible_thread(source, steps[position..], cell)

  if not covers(source, steps[steps.size - 1], cell) {
    only_later_steps_show(source, steps[..steps.size - 1], position, cell)
  }
}
