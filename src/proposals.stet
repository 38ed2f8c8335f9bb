// The regroupings that the digitizer is offered. The searches that find them aren't trusted: each
// answer is sewn again here, cell by cell, before it's offered.
import ./gather
import ./grid { Cell }
import ./layering { Layering, StepId }
import ./order { Order }
import ./picture { visible_thread }
import ./plan { Plan }
import ./travel { Counts }

pub data Proposal { title: Text, plan: Frozen<Plan> }

// Whether two orders are for one design, and show the same thread, or bare cloth, in every cell.
pub spec fn looks_the_same(a: Order, b: Order) -> Bool {
  identical(a.design, b.design) and every cell: Cell {
    visible_thread(a.design, a.steps, cell) == visible_thread(b.design, b.steps, cell)
  }
}

// A color change costs far more time than a jump, so it counts first.
pub fn is_better(new: Counts, than: Counts) -> Bool {
  (new.color_changes, new.jumps) < (than.color_changes, than.jumps)
}

// Returns the best first.
pub fn propose(current: Plan) -> List<Proposal> {
  claim every proposal in result { looks_the_same(proposal.plan.order, current.order) }
  claim every proposal in result { is_better(proposal.plan.counts, current.counts) }

  rules = Layering(current)
  var found = List<Proposal>()
  for thread, details in current.order.design.threads {
    offer(edit found, current, "Gather {details.name}", gather.gather(rules, thread))
  }

  found.sort_by(proposal => (proposal.plan.counts.color_changes, proposal.plan.counts.jumps))
  found
}

// Adds an arrangement to `found`, if it's an improvement that isn't there yet.
fn offer(edit found: List<Proposal>, current: Plan, title: Str, arrangement: [StepId]) {
  steps = arrangement.map(id => current.order.steps[id])
  if steps == current.order.steps or found.any(other => other.plan.order.steps == steps) { return }

  reordered = Order.of(current.order.design, steps) else panic("a search broke the sewing order")
  proposed = Plan(Frozen.of(reordered))
  if proposed.picture != current.picture { panic("a search changed the picture") }
  if is_better(proposed.counts, current.counts) {
    found.push(Proposal { title, plan: Frozen.of(proposed) })
  }
}
