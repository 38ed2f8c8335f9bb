// Rearranges the steps within each block and turns shapes, so that the thread is cut less often.
//
// A block has one color, so its inner order can't change the picture. Nor can it change what
// covers the travels of any other block, since those have all of it or none of it sewn after them.
import ./choices { Choice, Choices }
import ./cover { Cover }
import ./design { Design, Step, ThreadId }
import ./order
import ./turning

// About how many travels may be tried for each block. A small block is tried with each of its steps
// as the last, and a large one with only a few.
const travels_per_block = 200_000

// How many spots the searches for detours may look at in all. Blocks share them by their sizes, and
// one that has used up its share isn't tried again.
const searched_spots_per_order = 30_000_000

// Rearranges the blocks of `only_thread`, or else all of them, and turns shapes in any block.
//
// Turning a shape while its block is rearranged can add a jump in its foundation's block. So that's
// a second round, which is only kept if it does better over the whole order.
pub fn route(source: Design, steps: [Step], only_thread: ThreadId? = none) -> List<Step> {
  first = rearranged(source, steps, only_thread, step => [step])
  (settled, jumps) = turning.settle(source, first, original: steps)
  second = rearranged(source, settled, only_thread, step => ways_to_turn(source, step))
  if second == settled { return settled }
  (resettled, jumps_left) = turning.settle(source, second, original: steps)
  if jumps_left < jumps { resettled } else { settled }
}

// A foundation has no say in its direction, and follows its top stitching.
fn ways_to_turn(source: Design, step: Step) -> List<Step> {
  if step.layer is :top { turning.either_way(source, step) } else { [step] }
}

// `ways_of` gives the directions in which a step may be tried.
fn rearranged(
  source: Design,
  steps: [Step],
  only_thread: ThreadId?,
  ways_of: fn(Step) -> List<Step>,
) -> List<Step> {
  var backward = List<Step>(), cover = Cover(source)

  // The direction of each shape whose top stitching has been placed, which its foundation follows.
  var directions = Map<Size, Bool>()
  for block in reverse order.blocks_of(source, steps) {
    var placed = steps[block.first..block.end].reversed()
    for edit step in placed {
      step.is_reversed = directions.get(step.shape) else step.is_reversed
    }

    if only_thread is none or only_thread == block.thread {
      most_spots = searched_spots_per_order * placed.size / steps.size
      placed = best_route(source, placed, Choices(source, placed, ways_of), most_spots, edit cover)
    }

    for step in placed {
      cover.add(step)
      directions[step.shape] = step.is_reversed
    }

    backward.append(placed)
  }

  backward.reversed()
}

// Here and below, a block's steps are listed from the last one back. The present route is kept
// unless another has fewer jumps.
fn best_route(
  source: Design,
  present: [Step],
  options: Choices,
  most_spots: Int,
  edit cover: Cover,
) -> List<Step> {
  var best = copy present, fewest = jumps_in(source, present, edit cover)
  (count, work_before) = (options.count(), cover.work())
  for last in 0..min(count, max(travels_per_block / (count * count), 2)) {
    if fewest == 0 or cover.work() - work_before > most_spots { break }
    (tried, jumps) = route_back(source, options, last, edit cover)
    if jumps < fewest { (best, fewest) = (tried, jumps) }
  }

  best
}

// Ends the block with the choice at `last`, and keeps choosing the step to sew before the rest.
// That's a near one from which there's no jump, or else just the nearest. Returns the jumps too.
fn route_back(
  source: Design,
  take left: Choices,
  last: Size,
  edit cover: Cover,
) -> (List<Step>, Int) {
  var chosen = List<Step>(), jumps = 0, at = last
  loop {
    Choice { step, has_foundation, .. } = left.choose(at)
    chosen.push(step)
    if has_foundation { chosen.push(Step { ..step, layer: :foundation }) }
    cover.try_adding(step)
    start = source.start_of(step)
    if cover.nearest_hidden(left.ends, start) is some(hidden) {
      at = hidden
    } else {
      at = left.ends.find_min_by(end => end.squared_distance(start)) else break
      jumps += 1
    }
  }

  cover.take_back()
  (chosen, jumps)
}

fn jumps_in(source: Design, backward: [Step], edit cover: Cover) -> Int {
  var jumps = 0
  for at in 1..backward.size {
    cover.try_adding(backward[at - 1])
    (from, to) = (source.end_of(backward[at]), source.start_of(backward[at - 1]))
    if not cover.hides_travel(from, to) { jumps += 1 }
  }

  cover.take_back()
  jumps
}
