// A sewing order. Only this module can make one, so no order anywhere in the program leaves out a
// shape, puts a foundation over its top stitching or reverses a one-way shape.
import ./design { Design, Layer, Step, ThreadId }
import ./grid { Cell }
import ./picture { designed_thread, thread_used, visible_thread }

pub type Order { pub readonly design: Frozen<Design>, pub readonly steps: List<Step> }
  claim is_sewable(@design, @steps)

pub spec fn is_sewable(source: Design, steps: [Step]) -> Bool {
  has_only_real_steps(source, steps)
    and has_every_step(source, steps)
    and has_foundations_first(steps)
}

spec fn has_only_real_steps(source: Design, steps: [Step]) -> Bool {
  every step in steps {
    step.shape < source.shapes.size
      and (step.layer is :top or source.shapes[step.shape].foundation is not none)
      and (not step.is_reversed or is_reversible(source, step.shape))
  }
}

// The claims use this, and not the code's `can_reverse`, so that a slip in that can't change both.
pub spec fn is_reversible(source: Design, shape: Size) -> Bool {
  shape < source.shapes.size
    and not source.shapes[shape].is_one_way
    and source.shapes[shape].start != source.shapes[shape].end
}

spec fn has_every_step(source: Design, steps: [Step]) -> Bool {
  every shape in 0..source.shapes.size {
    has_layer(steps, shape, :top)
      and (source.shapes[shape].foundation is none or has_layer(steps, shape, :foundation))
  }
}

spec fn has_layer(steps: [Step], shape: Size, layer: Layer) -> Bool {
  steps.has(Step { shape, layer }) or steps.has(Step { shape, layer, is_reversed: true })
}

// If a shape comes up twice, it's for its foundation and then its top, both in one direction. So no
// step is repeated.
spec fn has_foundations_first(steps: [Step]) -> Bool {
  every later in 0..steps.size {
    every earlier in 0..later {
      if steps[earlier].shape == steps[later].shape {
        steps[earlier].layer is :foundation
          and steps[later].layer is :top
          and steps[earlier].is_reversed == steps[later].is_reversed
      }
    }
  }
}

// The order that the design is written in, with each foundation just before its top stitching.
pub fn Order.as_designed(take source: Frozen<Design>) -> Order {
  claim identical(result.design, source)
  claim every cell: Cell {
    visible_thread(source, result.steps, cell) == designed_thread(source.shapes, cell)
  }

  var steps = List<Step>()
  for shape, details in source.shapes {
    if details.foundation is not none { steps.push(Step { shape, layer: :foundation }) }
    steps.push(Step { shape, layer: :top })
  }

  Order { design: source, steps }
}

// Returns none unless these steps are a way to sew the design.
pub fn Order.of(take source: Frozen<Design>, take steps: List<Step>) -> Order? {
  claim (result is not none) == is_sewable(source, steps)
  claim if result is some(made) { identical(made.design, source) and made.steps == steps }

  var sewn = Set<Step>()
  for position, step in steps {
    invariant has_only_real_steps(source, steps[..position])
      and has_foundations_first(steps[..position])
    invariant every other: Step { sewn.has(other) == steps[..position].has(other) }

    if not source.has_step(step) { return none }
    if has_either_way(sewn, step) or has_either_way(sewn, Step { ..step, layer: :top }) {
      return none
    }

    if sewn.has(Step { ..step.turned(), layer: :foundation }) { return none }
    sewn.add(step)
  }

  for shape, details in source.shapes {
    if not has_either_way(sewn, Step { shape, layer: :top }) { return none }
    if details.foundation is not none
        and not has_either_way(sewn, Step { shape, layer: :foundation }) {
      return none
    }
  }

  Order { design: source, steps }
}

fn has_either_way(sewn: Set<Step>, step: Step) -> Bool { sewn.has(step) or sewn.has(step.turned()) }

// Whether `after` is `before` with both layers of this shape turned, and nothing else changed.
pub spec fn is_turned(before: [Step], shape: Size, after: [Step]) -> Bool {
  after.size == before.size and every position, step in before {
    after[position] == Step { ..step, is_reversed: step.is_reversed != (step.shape == shape) }
  }
}

// Reverses a shape, or turns it forward again.
pub fn Order.turn(edit self, shape: Size) {
  proved require is_reversible(@design, shape)
  claim identical(@design, old @design) and is_turned(old @steps, shape, @steps)

  @steps = @steps.map(step => if step.shape == shape { step.turned() } else { step })
}

// The steps from `first` up to, but not including, `end`, which are sewn with one loading of a
// thread.
pub data Block { thread: ThreadId, first: Size, end: Size }

// The positions of the steps for which a thread has to be loaded.
pub spec fn loadings(source: Design, steps: [Step]) -> [Int] {
  range_list(0, steps.size).filter(position => is_loading(source, steps, position))
}

spec fn is_loading(source: Design, steps: [Step], position: Int) -> Bool {
  position == 0
    or (0 < position < steps.size
      and thread_used(source, steps[position - 1]) != thread_used(source, steps[position]))
}

pub fn Order.blocks(self) -> List<Block> {
  claim are_blocks_of(@design, @steps, result)
  claim result.map(block => Int(block.first)) == loadings(@design, @steps)

  blocks_of(@design, @steps)
}

pub fn blocks_of(source: Design, steps: [Step]) -> List<Block> {
  claim if has_only_real_steps(source, steps) { are_blocks_of(source, steps, result) }
  claim if has_only_real_steps(source, steps) {
    result.map(block => Int(block.first)) == loadings(source, steps)
  }

  var blocks = List<Block>()
  for position, step in steps {
    invariant if has_only_real_steps(source, steps) {
      are_blocks_of(source, steps[..position], blocks)
        and blocks.map(block => Int(block.first))
          == range_list(0, position).filter(at => is_loading(source, steps, at))
    }

    thread = source.thread_of(step)
    if edit blocks.last() is some(block) and block.thread == thread {
      block.end = position + 1
    } else {
      blocks.push(Block { thread, first: position, end: position + 1 })
    }
  }

  blocks
}

// Whether `blocks` divides the steps wherever the thread changes, and nowhere else.
spec fn are_blocks_of(source: Design, steps: [Step], blocks: [Block]) -> Bool {
  (blocks.last()?.end else 0) == steps.size and every index, block in blocks {
    block.first == (if index == 0 { 0 } else { blocks[index - 1].end })
      and block.first < block.end <= steps.size
      and (index == 0 or blocks[index - 1].thread != block.thread)
      and every position in block.first..block.end {
        thread_used(source, steps[position]) == block.thread
      }
  }
}

// Whether `after` is what a move by hand makes of `before`, if the step at `from` is sent to `to`
// and lands at `landed`. Every other shape's steps keep their order. Its own shape's other layer
// keeps its place among them too, unless it was in the way, and then it's right beside the step.
pub spec fn is_moved(before: [Step], from: Size, to: Size, after: [Step], landed: Size) -> Bool {
  if from >= before.size or to >= before.size or landed >= after.size { return false }
  shape = before[from].shape
  after[landed] == before[from]
    and without_shape(after, shape) == without_shape(before, shape)
    and if is_blocked(before, from, to) {
      after.get(if from < to { landed + 1 } else { landed - 1 })?.shape == shape
    } else {
      landed == to and after.without(to) == before.without(from)
    }
}

// Whether the step at `from` would meet its shape's other layer on the way to `to`.
spec fn is_blocked(steps: [Step], from: Size, to: Size) -> Bool {
  any other in min(from, to)..=max(from, to) {
    other != from and steps[other].shape == steps[from].shape
  }
}

spec fn without_shape(steps: [Step], shape: Size) -> [Step] {
  steps.filter(step => step.shape != shape)
}

// Moves the step at `from` to `to`, and returns where it ends up. If that would take it past its
// shape's other layer, it pushes that layer along ahead of it, and so stops one short of either
// end.
pub fn Order.move_step(edit self, from: Size, to: Size) -> Size {
  require from < @steps.size and to < @steps.size
  claim identical(@design, old @design) and @steps.size == old @steps.size
  claim result < @steps.size and @steps[result] == (old @steps)[from]
  claim result == to or (to == 0 and result == 1) or (to == @steps.size - 1 and result == to - 1)
  claim is_moved(old @steps, from, to, @steps, result)

  spec before = @steps
  var at = from
  while at < to {
    invariant from <= at and is_moved(before, from, at, @steps, at)

    if @steps[at + 1].shape == @steps[at].shape {
      if at + 2 == @steps.size { return at }
      @swap_with_next(at + 1)
    }

    @swap_with_next(at)
    at += 1
  }

  while at > to {
    invariant is_moved(before, from, at, @steps, at)
    invariant at == to
      or (at <= from and every earlier in 0..at - 1 { @steps[earlier] == before[earlier] })

    if @steps[at - 1].shape == @steps[at].shape {
      if at == 1 { return at }
      @swap_with_next(at - 2)
    }

    @swap_with_next(at - 1)
    at -= 1
  }

  at
}

fn Order.swap_with_next(edit self, at: Size) {
  proved require at + 1 < @steps.size and @steps[at].shape != @steps[at + 1].shape
  claim identical(@design, old @design) and @steps == (old @steps).swapped(at, at + 1)
  claim every shape: Size {
    if shape == @steps[at].shape or shape == @steps[at + 1].shape {
      without_shape(@steps, shape) == without_shape(old @steps, shape)
    }
  }

  @steps.swap(at, at + 1)
}
