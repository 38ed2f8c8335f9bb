// What the cloth looks like once an order has been sewn.
import ./design { Design, Shape, Step, ThreadId }
import ./grid { Cell }
import ./order { Order }

// The thread that shows in each cell. Bare cloth has no entry.
pub type Picture = Map<Cell, ThreadId>

pub spec fn covers(source: Design, step: Step, cell: Cell) -> Bool {
  step.shape < source.shapes.size and source.shapes[step.shape].cells.has(cell)
}

pub spec fn thread_used(source: Design, step: Step) -> ThreadId? {
  shape = try source.shapes.get(step.shape)
  match step.layer {
    :foundation => shape.foundation
    :top => shape.thread
  }
}

// Later steps cover earlier ones.
pub spec fn visible_thread(source: Design, steps: [Step], cell: Cell) -> ThreadId? {
  last = try steps.last()
  if covers(source, last, cell) { return thread_used(source, last) }
  visible_thread(source, steps[..steps.size - 1], cell)
}

// The color that the design gives a cell, which is that of the last shape there.
pub spec fn designed_thread(shapes: [Shape], cell: Cell) -> ThreadId? {
  claim (result is not none) == any shape in shapes { shape.cells.has(cell) }

  last = try shapes.last()
  if last.cells.has(cell) { return last.thread }
  designed_thread(shapes[..shapes.size - 1], cell)
}

pub fn paint_design(source: Design) -> Picture {
  claim every cell: Cell { result.get(cell) == designed_thread(source.shapes, cell) }

  var cloth = Picture()
  for shape in source.shapes { fill(edit cloth, shape.cells, shape.thread) }
  cloth
}

pub fn paint(sewn: Order) -> Picture {
  claim every cell: Cell {
    result.get(cell) == visible_thread(sewn.design, sewn.steps, cell)
  }

  var cloth = Picture()
  for step in sewn.steps {
    fill(edit cloth, sewn.design.shapes[step.shape].cells, sewn.design.thread_of(step))
  }

  cloth
}

pub fn fill(edit values: Map<Cell, Size>, cells: Set<Cell>, value: Size) {
  claim every cell: Cell {
    values.get(cell) == if cells.has(cell) { some(value) } else { (old values).get(cell) }
  }

  for cell in cells { values[cell] = value }
}

// Whatever the order, a cell is bare only if the design has no shape there.
pub proof fn is_bare_only_by_design(sewn: Order, cell: Cell) {
  claim if visible_thread(sewn.design, sewn.steps, cell) is none {
    designed_thread(sewn.design.shapes, cell) is none
  }

  covered_cell_shows(sewn.design, sewn.steps, cell)
}

proof fn covered_cell_shows(source: Design, steps: [Step], cell: Cell) {
  require every step in steps { thread_used(source, step) is not none }
  claim if visible_thread(source, steps, cell) is none {
    every step in steps { not covers(source, step, cell) }
  }
}

// Foundation stitching never shows: whatever cell it's in, some top stitching is sewn there later.
pub proof fn foundation_is_buried(sewn: Order, position: Size, cell: Cell) {
  require position < sewn.steps.size and sewn.steps[position].layer is :foundation
  require covers(sewn.design, sewn.steps[position], cell)
  claim any later in position + 1..sewn.steps.size {
    sewn.steps[later].layer is :top and covers(sewn.design, sewn.steps[later], cell)
  }
}
