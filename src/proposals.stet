// The regroupings that the digitizer is offered. The searches that find them aren't trusted: each
// answer is sewn again here, cell by cell, before it's offered.
import ./design { Step }
import ./gather
import ./grid { Cell }
import ./layering { Layering }
import ./order { Order }
import ./picture { visible_thread }
import ./plan { Plan }
import ./regroup
import ./route { route }
import ./travel { Counts }

pub data Proposal { title: Text, plan: Frozen<Plan> }

// Whether two orders are for one design, and show the same thread, or bare cloth, in every cell.
pub spec fn looks_the_same(a: Order, b: Order) -> Bool {
  identical(a.design, b.design) and every cell: Cell {
    visible_thread(a.design, a.steps, cell) == visible_thread(b.design, b.steps, cell)
  }
}

// A color change costs far more time than a jump, so it counts first.
fn is_better(new: Counts, than: Counts) -> Bool {
  (new.color_changes, new.jumps) < (than.color_changes, than.jumps)
}

// Returns the best first.
pub fn propose(current: Plan) -> List<Proposal> {
  claim every proposal in result { looks_the_same(proposal.plan.order, current.order) }
  claim every proposal in result {
    proposal.plan.counts.color_changes <= current.counts.color_changes
      and (proposal.plan.counts.color_changes < current.counts.color_changes
        or proposal.plan.counts.jumps < current.counts.jumps)
  }

  (source, steps) = (current.order.design, current.order.steps)
  rules = Layering(current)

  var found = List<Proposal>()
  rerouted = checked(current, "Reroute only", route(source, steps))
  if is_better(rerouted.plan.counts, current.counts) { found.push(rerouted) }

  for thread, details in source.threads {
    joined = gather.gather(rules, thread).map(id => steps[id])
    if joined == steps { continue }
    gathered = checked(current, "Gather {details.name}", route(source, joined, only_thread: thread))
    is_new = found.all(other => other.plan.order.steps != gathered.plan.order.steps)
    if is_new and is_better(gathered.plan.counts, current.counts) { found.push(gathered) }
  }

  // This one may move every step, so it's only worth offering if no smaller change does as well.
  whole = regroup.regroup(rules).map(id => steps[id])
  regrouped = checked(current, "Regroup all", route(source, whole))
  is_best = found.all(other => is_better(regrouped.plan.counts, other.plan.counts))
  if is_best and is_better(regrouped.plan.counts, current.counts) { found.push(regrouped) }

  found.sort_by(proposal => (proposal.plan.counts.color_changes, proposal.plan.counts.jumps))
  found
}

fn checked(current: Plan, title: Str, take steps: List<Step>) -> Proposal {
  claim looks_the_same(result.plan.order, current.order)

  reordered = Order.of(current.order.design, steps) else panic("a search broke the sewing order")
  proposed = Plan(reordered)
  if proposed.picture != current.picture { panic("a search changed the picture") }
  Proposal { title, plan: Frozen.of(proposed) }
}
