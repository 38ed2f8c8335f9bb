import random
import ./detour_model { Point }
import ./samples

fn cover_of(source: Design, steps: [Step]) -> Cover {
  var cover = Cover(source)
  for step in steps { cover.add(step) }
  cover
}

fn connects(shapes: Str, from: Cell, to: Cell) -> Bool {
  sewn = samples.order_of("thread red #cc2200\n{shapes}")
  cover_of(sewn.design, sewn.steps[1..]).connected(from, to) is not none
}

test "cells are connected through the sides of covered cells, and not through corners" {
  shapes = "shape under red\nS##\n###\n##E\nshape a red\nS#.\n.#.\n..E"
  corner = Cell { x: 0, y: 0 }
  expect connects(shapes, corner, Cell { x: 1, y: 1 })
  expect not connects(
    shapes,
    corner,
    each(Cell { x: 2, y: 2 }, Cell { x: 2, y: 0 }, Cell { x: 3, y: 0 }),
  )
}

test "cells in the far corner of the grid are connected too" {
  far = grid.max_coordinate
  shapes = "shape under red\n@\nshape a red at {far - 1},{far}\nSE"
  expect connects(shapes, Cell { x: far - 1, y: far }, Cell { x: far, y: far })
}

test "steps that are taken back leave no trace" (sample: samples.Sample, kept: u8) {
  sewn = sample.order()
  split = kept % sewn.steps.size
  before = cover_of(sewn.design, sewn.steps[..split])
  var cover = copy before
  for step in sewn.steps[split..] { cover.try_adding(step) }
  cover.take_back()
  expect cover.is_covered == before.is_covered and cover.branches == before.branches
}

const field_side = 14

// Covers about this many tenths of a square, and tries travels between any of its cells.
fn check_detours(seed: u32, tenths: Int, limit: Int) {
  var rng = random.new(seed), covered = Set<Point>()
  var text = "thread red #cc2200\ndetour-limit {limit}\n"
  for y in 0..field_side {
    for x in 0..field_side {
      if x + y > 0 and rng.below(10) >= tenths { continue }
      covered.add((x, y))
      text.add("shape {x},{y} red at {x},{y}\n@\n")
    }
  }

  sewn = samples.order_of(text)
  var cover = cover_of(sewn.design, sewn.steps)
  for _ in 0..20 {
    from = Cell { x: rng.below(field_side), y: rng.below(field_side) }
    to = Cell { x: rng.below(field_side), y: rng.below(field_side) }
    if from == to { continue }
    (start, end) = (point_of(from), point_of(to))
    found = cover.best_detour(from, to)
    if found is some(corners) {
      detour_model.check_corners(corners.map(cell => point_of(cell)), covered, start, end, limit)
    } else {
      expect detour_model.best_cost(covered, start, end, limit) is none
    }

    is_straight = travel.is_path_within(from, to, cell => covered.has(point_of(cell)))
    expect cover.hides_travel(from, to) == (is_straight or found is not none)

    others = List.filled_by(rng.below(4), _ => Cell { x: rng.below(field_side), y: from.y })
    if cover.nearest_hidden(others, to) is some(at) {
      expect cover.hides_travel(others[at], to)
    } else {
      for other in others { expect not cover.hides_travel(other, to) }
    }

    // Earlier searches have no say in a tie.
    var fresh = cover_of(sewn.design, sewn.steps)
    expect fresh.best_detour(from, to) == found
  }
}

fn point_of(cell: Cell) -> Point { (cell.x, cell.y) }

test "a detour is found if there's one within the limit, with the fewest moves and then turns" (
  seed: u32,
  limit: u8,
) {
  for tenths in 6..=9 { check_detours(seed, tenths, each(limit % 24, 60)) }
}

test "a detour may use the whole of the largest limit, and no more" {
  depth = each(499, 500)
  sewn = samples.order_of(
    "thread red #cc2200\ndetour-limit 1000\nshape cup red\nS.E\n{"#.#\n".repeat(depth - 1)}###"
  )
  var cover = cover_of(sewn.design, sewn.steps)
  corners = cover.best_detour(Cell { x: 0, y: 0 }, Cell { x: 2, y: 0 }) else []
  expect corners.map(cell => "{cell}").join(" ")
    == if depth == 499 { "0,0 0,499 2,499 2,0" } else { "" }
}
