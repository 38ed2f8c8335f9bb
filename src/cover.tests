import ./samples

fn cover_of(source: Design, steps: [Step]) -> Cover {
  var cover = Cover(source)
  for step in steps { cover.add(step) }
  cover
}

fn connects(shapes: Str, from: Cell, to: Cell) -> Bool {
  sewn = samples.order_of("thread red #cc2200\n{shapes}")
  cover_of(sewn.design, sewn.steps[1..]).connected(from, to) is not none
}

test "cells are connected through the sides of covered cells, and not through corners" {
  shapes = "shape under red\nS##\n###\n##E\nshape a red\nS#.\n.#.\n..E"
  corner = Cell { x: 0, y: 0 }
  expect connects(shapes, corner, Cell { x: 1, y: 1 })
  expect not connects(
    shapes,
    corner,
    each(Cell { x: 2, y: 2 }, Cell { x: 2, y: 0 }, Cell { x: 3, y: 0 }),
  )
}

test "cells in the far corner of the grid are connected too" {
  far = grid.max_coordinate
  shapes = "shape under red\n@\nshape a red at {far - 1},{far}\nSE"
  expect connects(shapes, Cell { x: far - 1, y: far }, Cell { x: far, y: far })
}

test "steps that are taken back leave no trace" (sample: samples.Sample, kept: u8) {
  sewn = sample.order()
  split = kept % sewn.steps.size
  before = cover_of(sewn.design, sewn.steps[..split])
  var cover = copy before
  for step in sewn.steps[split..] { cover.try_adding(step) }
  cover.take_back()
  expect cover.is_covered == before.is_covered and cover.branches == before.branches
}
