// An order, together with what comes of sewing it. The screen reads this many times for each key,
// so it's worked out once.
import ./grid { Cell }
import ./order { Order }
import ./picture { Picture }

pub type Plan { pub readonly order: Frozen<Order>, pub readonly picture: Picture }
  claim every cell: Cell {
    @picture.get(cell) == picture.visible_thread(@order.design, @order.steps, cell)
  }

pub fn Plan.new(take sewn: Frozen<Order>) -> Plan {
  claim identical(result.order, sewn)

  Plan { picture: picture.paint(sewn), order: sewn }
}

// The cells whose color isn't what it is in `original`.
pub fn Plan.changed_cells(self, original: Picture) -> List<Cell> {
  @picture.filter_map((cell, thread) => if original.get(cell) == thread { none } else { cell })
}
