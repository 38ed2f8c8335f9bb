// Designs and orders for the tests of other modules.
import ./design { Design, Rgb, Shape, Thread }
import ./design_file
import ./grid { Cell }
import ./order { Order }

pub fn order_of(text: Str) -> Order { Order.as_designed(Frozen.of(design_file.parse(text))) }

// Lists the steps by name, and marks a foundation with an underscore.
pub fn names(listed: Order) -> Text {
  step_names = listed.steps.map(step => {
    name = listed.design.shapes[step.shape].name
    if step.layer is :top { name } else { "_{name}" }
  })

  step_names.join(" ")
}

// The grid and the threads are few, so that shapes often overlap and share a thread.
pub const side = 4
pub type Place = Int where 0 <= it < side
pub type Spool = Int where 0 <= it < 3

// A rectangle that's sewn from one corner to the opposite one.
pub data Patch { start: (Place, Place), end: (Place, Place), thread: Spool, foundation: Spool? }

pub type Patches = List<Patch> where 1 <= it.size <= 12

// A design, and the moves by hand that have been made in its order.
pub data Sample { patches: Patches, moves: List<(u8, u8)> }

pub fn Sample.order(self) -> Order {
  threads =
    List.filled_by(3, i => Thread { name: "t{i}", color: Rgb { red: u8(i), green: 0, blue: 0 } })
  shapes = List.filled_by(@patches.size, i => @patches[i].shape("s{i}"))
  var moved = Order.as_designed(Frozen.of(Design { threads, shapes }))
  for (from, to) in @moves {
    _ = moved.move_step(Int(from) % moved.steps.size, Int(to) % moved.steps.size)
  }

  moved
}

fn Patch.shape(self, name: Str) -> Shape {
  start = Cell { x: @start.0, y: @start.1 }
  end = Cell { x: @end.0, y: @end.1 }
  var cells = Set<Cell>()
  for x in min(start.x, end.x)..=max(start.x, end.x) {
    for y in min(start.y, end.y)..=max(start.y, end.y) { cells.add(Cell { x, y }) }
  }

  Shape { name, thread: @thread, foundation: @foundation, cells, start, end }
}
