// Rearranges the steps within each block, so that the thread is cut less often.
//
// A block has one color, so its inner order can't change the picture. Nor can it change which
// travels are hidden in any other block, since those have all of it or none of it sewn after them.
import ./design { Design, Step, ThreadId }
import ./grid { Cell }
import ./order
import ./travel

// About how many travels may be tried for each block. A small block is tried with each of its steps
// as the last, and a large one with only a few.
const effort = 200_000

// The cells under what's been placed so far, working from the end of the order to its start.
type Cover {
  cells: Set<Cell> = Set(),
  // The cells that the current attempt at a block has added.
  tentative: List<Cell> = [],
}

fn Cover.add(edit self, source: Design, step: Step) {
  for cell in source.shapes[step.shape].cells {
    if @cells.has(cell) { continue }
    @cells.add(cell)
    @tentative.push(cell)
  }
}

fn Cover.take_back(edit self) {
  while @tentative.pop() is some(cell) { _ = @cells.swap_remove(cell) }
}

// Rearranges the blocks of `only_thread`, or else all of them.
pub fn route(source: Design, steps: [Step], only_thread: ThreadId? = none) -> List<Step> {
  var backward = List<Step>(), cover = Cover {}
  for block in reverse order.blocks_of(source, steps) {
    present = steps[block.first..block.end].reversed()
    is_wanted = only_thread is none or only_thread == block.thread
    backward.extend(if is_wanted { best_route(source, present, edit cover) } else { present })
    for step in present { cover.cells.add_all(source.shapes[step.shape].cells) }
  }

  backward.reversed()
}

// Here and below, a block's steps are listed from the last one back. The present route is kept
// unless another has fewer jumps.
fn best_route(source: Design, present: [Step], edit cover: Cover) -> List<Step> {
  var best = copy present, fewest = jumps_in(source, present, edit cover)

  // A foundation that's in the block of its top stitching ends where that starts. So it's always
  // put just before that, and isn't a choice.
  in_block = Set.of(present)
  choices =
    present.filter(step => step.layer is :top or not in_block.has(Step { ..step, layer: :top }))
  for last in 0..min(choices.size, max(effort / (choices.size * choices.size), 2)) {
    if fewest == 0 { break }
    tried = route_back(source, choices, last, in_block, edit cover)
    jumps = jumps_in(source, tried, edit cover)
    if jumps < fewest { (best, fewest) = (tried, jumps) }
  }

  best
}

// Ends the block with `choices[last]`, and keeps choosing the step to sew before the rest.
fn route_back(
  source: Design,
  choices: [Step],
  last: Size,
  in_block: Set<Step>,
  edit cover: Cover,
) -> List<Step> {
  var left = copy choices, chosen = List<Step>(), next: Size? = last
  while next is some(at) {
    step = left.remove(at)
    chosen.push(step)
    foundation = Step { ..step, layer: :foundation }
    if step.layer is :top and in_block.has(foundation) { chosen.push(foundation) }

    cover.add(source, step)
    next = best_before(source, step, left, cover.cells)
  }

  cover.take_back()
  chosen
}

// Finds the nearest of `left` from which `step` is reached with no jump, or else just the nearest.
fn best_before(source: Design, step: Step, left: [Step], covered: Set<Cell>) -> Size? {
  var best: Size? = none, best_cost = (true, Int.max_value())
  for at, before in left {
    distance = source.end_of(before).squared_distance(source.start_of(step))

    // Following the path is the slow part, so it's skipped if even a hidden travel wouldn't win.
    if (false, distance) >= best_cost { continue }
    cost = (travel.link(source, before, step, covered) is :jump, distance)
    if cost < best_cost { (best, best_cost) = (at, cost) }
  }

  best
}

fn jumps_in(source: Design, backward: [Step], edit cover: Cover) -> Int {
  var jumps = 0
  for at in 1..backward.size {
    cover.add(source, backward[at - 1])
    if travel.link(source, backward[at], backward[at - 1], cover.cells) is :jump { jumps += 1 }
  }

  cover.take_back()
  jumps
}
