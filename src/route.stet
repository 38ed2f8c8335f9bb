// Rearranges the steps within each block, so that the thread is cut less often.
//
// A block has one color, so its inner order can't change the picture. Nor can it change what
// covers the travels of any other block, since those have all of it or none of it sewn after them.
import ./cover { Cover }
import ./design { Design, Step, ThreadId }
import ./order
import ./turning

// About how many travels may be tried for each block. A small block is tried with each of its steps
// as the last, and a large one with only a few.
const effort = 200_000

// A search for a long detour looks at many cells. So blocks share this many among them, by their
// sizes, and one that has used up its share isn't tried again.
const search_effort = 30_000_000

// Rearranges the blocks of `only_thread`, or else all of them, and turns shapes in any block.
//
// Turning a shape while its block is rearranged can add a jump in its foundation's block. So that's
// a second round, which is only kept if it does better over the whole order.
pub fn route(source: Design, steps: [Step], only_thread: ThreadId? = none) -> List<Step> {
  first = rearranged(source, steps, only_thread, may_turn: false)
  (settled, jumps) = turning.settle(source, first, original: steps)
  second = rearranged(source, settled, only_thread, may_turn: true)
  if second == settled { return settled }
  (resettled, jumps_left) = turning.settle(source, second, original: steps)
  if jumps_left < jumps { resettled } else { settled }
}

fn rearranged(source: Design, steps: [Step], only_thread: ThreadId?, may_turn: Bool) -> List<Step> {
  var backward = List<Step>(), cover = Cover(source)

  // The direction of each shape whose top stitching has been placed, which its foundation follows.
  var directions = Map<Size, Bool>()
  for block in reverse order.blocks_of(source, steps) {
    var placed = steps[block.first..block.end].reversed()
    for edit step in placed {
      step.is_reversed = directions.get(step.shape) else step.is_reversed
    }

    if only_thread is none or only_thread == block.thread {
      share = search_effort * placed.size / steps.size
      placed = best_route(source, placed, may_turn, share, edit cover)
    }

    for step in placed {
      cover.add(step)
      directions[step.shape] = step.is_reversed
    }

    backward.append(placed)
  }

  backward.reversed()
}

// Here and below, a block's steps are listed from the last one back. The present route is kept
// unless another has fewer jumps.
fn best_route(
  source: Design,
  present: [Step],
  may_turn: Bool,
  share: Int,
  edit cover: Cover,
) -> List<Step> {
  var best = copy present, fewest = jumps_in(source, present, edit cover)

  // A foundation that's in the block of its top stitching ends where that starts. So it's always
  // put just before that, and isn't a choice.
  in_block = Set.of(present)
  var choices = List<Step>()
  for step in present {
    if step.layer is :top and may_turn {
      choices.append(turning.either_way(source, step))
    } else if step.layer is :top or not in_block.has(Step { ..step, layer: :top }) {
      choices.push(step)
    }
  }

  work_before = cover.work()
  for last in 0..min(choices.size, max(effort / (choices.size * choices.size), 2)) {
    if fewest == 0 or cover.work() - work_before > share { break }
    (tried, jumps) = route_back(source, choices, last, in_block, edit cover)
    if jumps < fewest { (best, fewest) = (tried, jumps) }
  }

  best
}

// Ends the block with `choices[last]`, and keeps choosing the step to sew before the rest. That's a
// near one from which there's no jump, or else just the nearest. Returns the jumps too.
fn route_back(
  source: Design,
  choices: [Step],
  last: Size,
  in_block: Set<Step>,
  edit cover: Cover,
) -> (List<Step>, Int) {
  var left = copy choices, ends = choices.map(step => source.end_of(step))
  var chosen = List<Step>(), jumps = 0, at = last
  loop {
    step = left[at]
    chosen.push(step)
    foundation = Step { ..step, layer: :foundation }
    if step.layer is :top and order.has_either_way(in_block, foundation) { chosen.push(foundation) }

    // A step's two directions are side by side.
    for other in reverse max(at - 1, 0)..min(at + 2, left.size) {
      if left[other].shape != step.shape { continue }
      _ = left.remove(other)
      _ = ends.remove(other)
    }

    cover.try_adding(step)
    start = source.start_of(step)
    if cover.nearest_hidden(ends, start) is some(hidden) {
      at = hidden
    } else {
      at = ends.find_min_by(end => end.squared_distance(start)) else break
      jumps += 1
    }
  }

  cover.take_back()
  (chosen, jumps)
}

fn jumps_in(source: Design, backward: [Step], edit cover: Cover) -> Int {
  var jumps = 0
  for at in 1..backward.size {
    cover.try_adding(backward[at - 1])
    (from, to) = (source.end_of(backward[at]), source.start_of(backward[at - 1]))
    if not cover.hides_travel(from, to) { jumps += 1 }
  }

  cover.take_back()
  jumps
}
