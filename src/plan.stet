// An order, together with what comes of sewing it. The screen reads this many times for each key,
// so it's worked out once.
import ./design { Step }
import ./detour_finder { DetourFinder }
import ./grid { Cell }
import ./order { Order }
import ./picture { Picture }
import ./travel { Counts, Link }

pub type Plan {
  pub readonly order: Frozen<Order>,
  pub readonly picture: Picture,
  // How the needle arrives at each step.
  pub readonly links: List<Link>,
  pub readonly counts: Counts,
}
  claim every cell: Cell {
    @picture.get(cell) == picture.visible_thread(@order.design, @order.steps, cell)
  }
  claim @links.size == @order.steps.size
  claim every position, link in @links {
    travel.is_link_at(@order.design, @order.steps, position, link)
  }
  claim @counts.color_changes == @links.count(link => link is :color_change)
  claim @counts.jumps == @links.count(link => link is :jump)
  claim @counts.hidden_travels == @links.count(link => link is :hidden | :detour(_))

pub fn Plan.new(take sewn: Order) -> Plan {
  claim identical(result.order, sewn)

  links = travel.links(sewn)
  Plan.with_links(Frozen.of(sewn), links)
}

// The same as `Plan(sewn)`, and quicker if that's much like this plan's order.
pub fn Plan.changed_to(self, take sewn: Frozen<Order>) -> Plan {
  proved require identical(sewn.design, @order.design)
  claim identical(result.order, sewn)

  // Outside the change, a travel has the ends that it had and the same steps follow it, so its
  // detour is as before.
  (first, last) = changed_span(@order.steps, sewn.steps)
  var finder = DetourFinder(sewn)
  links = travel.links_with(sewn, position => {
    if first <= position <= last + 1 {
      finder.detour_to(position)
    } else {
      @links[position].corners()
    }
  })

  Plan.with_links(sewn, links)
}

// The first and the last position at which `after` doesn't have the step that `before` has.
fn changed_span(before: [Step], after: [Step]) -> (Int, Int) {
  var first = after.size, last = -1
  for position, step in after {
    if before.get(position) != step { (first, last) = (min(first, position), position) }
  }

  (first, last)
}

fn Plan.with_links(take sewn: Frozen<Order>, take links: List<Link>) -> Plan {
  proved require links.size == sewn.steps.size
  proved require every position, link in links {
    travel.is_link_at(sewn.design, sewn.steps, position, link)
  }

  Plan { picture: picture.paint(sewn), counts: travel.count(links), links, order: sewn }
}

// The stitched cells whose color isn't what it is in `original`, each once.
pub fn Plan.changed_cells(self, original: Picture) -> List<Cell> {
  claim every cell: Cell {
    result.has(cell) == (@picture.has(cell) and @picture.get(cell) != original.get(cell))
  }

  claim result.all_distinct(cell => cell)

  @picture.filter_map((cell, thread) => if original.get(cell) == thread { none } else { cell })
}
