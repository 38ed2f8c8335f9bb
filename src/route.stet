// Rearranges the steps within each block, so that the thread is cut less often.
//
// A block has one color, so its inner order can't change the picture. Nor can it change which
// travels are hidden in any other block, since those have all of it or none of it sewn after them.
import ./cover { Cover }
import ./design { Design, Step, ThreadId }
import ./order
import ./turning

// About how many travels may be tried for each block. A small block is tried with each of its steps
// as the last, and a large one with only a few.
const effort = 200_000

// Rearranges the blocks of `only_thread`, or else all of them, and then turns shapes in any block.
pub fn route(source: Design, steps: [Step], only_thread: ThreadId? = none) -> List<Step> {
  turning.settle(source, rearranged(source, steps, only_thread), original: steps)
}

fn rearranged(source: Design, steps: [Step], only_thread: ThreadId?) -> List<Step> {
  var backward = List<Step>(), cover = Cover(source)
  for block in reverse order.blocks_of(source, steps) {
    present = steps[block.first..block.end].reversed()
    is_wanted = only_thread is none or only_thread == block.thread
    backward.extend(if is_wanted { best_route(source, present, edit cover) } else { present })
    for step in present { cover.add(step) }
  }

  backward.reversed()
}

// Here and below, a block's steps are listed from the last one back. The present route is kept
// unless another has fewer jumps.
fn best_route(source: Design, present: [Step], edit cover: Cover) -> List<Step> {
  var best = copy present, fewest = jumps_in(source, present, edit cover)

  // A foundation that's in the block of its top stitching ends where that starts. So it's always
  // put just before that, and isn't a choice.
  in_block = Set.of(present)
  choices =
    present.filter(step => step.layer is :top or not in_block.has(Step { ..step, layer: :top }))
  for last in 0..min(choices.size, max(effort / (choices.size * choices.size), 2)) {
    if fewest == 0 { break }
    (tried, jumps) = route_back(source, choices, last, in_block, edit cover)
    if jumps < fewest { (best, fewest) = (tried, jumps) }
  }

  best
}

// Ends the block with `choices[last]`, and keeps choosing the step to sew before the rest. That's a
// near one from which there's no jump, or else just the nearest. Returns the jumps too.
fn route_back(
  source: Design,
  choices: [Step],
  last: Size,
  in_block: Set<Step>,
  edit cover: Cover,
) -> (List<Step>, Int) {
  var left = copy choices, ends = choices.map(step => source.end_of(step))
  var chosen = List<Step>(), jumps = 0, at = last
  loop {
    step = left.remove(at)
    _ = ends.remove(at)
    chosen.push(step)
    foundation = Step { ..step, layer: :foundation }
    if step.layer is :top and in_block.has(foundation) { chosen.push(foundation) }

    cover.try_adding(step)
    start = source.start_of(step)
    if cover.nearest_hidden(ends, start) is some(hidden) {
      at = hidden
    } else {
      at = ends.find_min_by(end => end.squared_distance(start)) else break
      jumps += 1
    }
  }

  cover.take_back()
  (chosen, jumps)
}

fn jumps_in(source: Design, backward: [Step], edit cover: Cover) -> Int {
  var jumps = 0
  for at in 1..backward.size {
    cover.try_adding(backward[at - 1])
    (from, to) = (source.end_of(backward[at]), source.start_of(backward[at - 1]))
    if not cover.hides_travel(from, to) { jumps += 1 }
  }

  cover.take_back()
  jumps
}
