// Which steps have to come after which, for a picture to stay as it is.
//
// It would be too strict to keep every two shapes that overlap in their order, since it doesn't
// matter which is on top where a third covers both. All that a cell needs is that each step of the
// wrong color there is followed by some step of the right one.
import ./design { Step, ThreadId }
import ./grid { Cell }
import ./plan { Plan }

// A step, named by its position in the plan that the Layering was made from.
pub type StepId = Size

// Every StepId once, in a new order.
pub type Arrangement = List<StepId>

pub type Layering {
  // The thread of each step.
  pub readonly threads: List<ThreadId>,
  // Cells that lie under the same steps share a group, so there are far fewer groups than cells.
  groups: List<List<StepId>>,
  // For each step, the groups from each of which some step has to be sewn after it.
  needs: List<List<Size>>,
}

pub fn Layering.new(current: Plan) -> Layering {
  (source, steps) = (current.order.design, current.order.steps)
  var group_ids = Map<List<StepId>, Size>(), group_at = Map<Cell, Size>()
  for cell, group in steps_of_visible_color(current) {
    next_id = group_ids.size
    group_at[cell] = group_ids.get_or_insert(group, next_id)
  }

  var ids = Map<Step, StepId>(), needs = List<List<Size>>()
  for id, step in steps { ids[step] = id }
  for step in steps {
    shape = source.shapes[step.shape]
    var needed = Set<Size>()
    match step.layer {
      // Its top stitching covers all of it.
      :foundation => {
        top = ids.get(Step { ..step, layer: :top }) else panic("an order has each shape's top")
        next_id = group_ids.size
        needed.add(group_ids.get_or_insert([top], next_id))
      }
      :top => for cell in shape.cells {
        if current.picture.get(cell) != shape.thread {
          needed.add(group_at.get(cell) else panic("some step gives each cell its color"))
        }
      }
    }

    needs.push(needed.keys())
  }

  Layering { threads: steps.map(step => source.thread_of(step)), groups: group_ids.keys(), needs }
}

// For each cell, the top stitching there whose thread is the one that shows. The latest comes
// first, since it's the likeliest to end a search for one that's sewn after some other step.
fn steps_of_visible_color(current: Plan) -> Map<Cell, List<StepId>> {
  var found = Map<Cell, List<StepId>>()
  for id, step in reverse current.order.steps {
    if step.layer is :foundation { continue }
    shape = current.order.design.shapes[step.shape]
    for cell in shape.cells {
      if current.picture.get(cell) == shape.thread { found.get_or_insert(cell, []).push(id) }
    }
  }

  found
}

// Whether a step may be sewn ahead of just those for which `is_later` is true.
pub fn Layering.allows_before(self, id: StepId, is_later: fn(StepId) -> Bool) -> Bool {
  @needs[id].all(group => @groups[group].any(other => is_later(other)))
}

// Whether an arrangement keeps the picture, and keeps each foundation before its top stitching.
pub fn Layering.allows(self, arrangement: [StepId]) -> Bool {
  var places = List.filled(arrangement.size, 0)
  for place, id in arrangement { places[id] = place }
  arrangement.all(id => @allows_before(id, other => places[other] > places[id]))
}

// The arrangement that changes nothing.
pub fn Layering.unchanged(self) -> Arrangement { List.filled_by(@threads.size, id => id) }
