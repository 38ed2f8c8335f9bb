// What Esc, undo and redo bring back. Each function here plays out a story from any state, and is
// proved to end well. The program never calls them.
part of app

// Whether the order, the selected step and the orders that undo leads to are all the same.
spec fn is_back_at(now: App, start: App) -> Bool {
  identical(now.plan.order, start.plan.order)
    and now.selected == start.selected
    and identical(now.past, start.past)
}

// Picks up the selected step, and carries it to each of the positions in turn.
fn carried(start: App, positions: [Size]) -> App {
  claim identical(result.mode, :carrying(before: start.plan.order, from: start.selected))
  claim has_same_history(result, start)

  var now = copy start
  now.pick_up()
  for position in positions { now.select(position) }
  now
}

pub fn escape_takes_back_a_move(start: App, positions: [Size]) -> ProofOnly<Bool> {
  claim result

  var now = carried(start, positions)
  now.put_back()
  proof_only(is_back_at(now, start) and now.mode is :browsing)
}

// A step that's put down where it was leaves nothing to undo.
pub fn undo_takes_back_a_move(start: App, positions: [Size]) -> ProofOnly<Bool> {
  claim result

  var now = carried(start, positions)
  now.put_down()
  if now.plan.order.steps == start.plan.order.steps {
    return proof_only(has_same_history(now, start))
  }

  now.undo()
  proof_only(is_back_at(now, start))
}

// An f that's refused leaves nothing to undo.
pub fn undo_takes_back_a_turn(start: App) -> ProofOnly<Bool> {
  require start.mode is :browsing and start.selected < start.plan.order.steps.size
  claim result

  var now = copy start
  now.turn()
  if now.plan.order.steps == start.plan.order.steps {
    return proof_only(has_same_history(now, start))
  }

  now.undo()
  proof_only(is_back_at(now, start))
}

pub fn undo_takes_back_a_proposal(start: App) -> ProofOnly<Bool> {
  require start.mode is :choosing(..)
  claim result

  var now = copy start
  now.accept()
  now.undo()
  proof_only(is_back_at(now, start))
}

pub fn redo_takes_back_an_undo(start: App) -> ProofOnly<Bool> {
  require not start.past.is_empty()
  claim result

  var now = copy start
  now.undo()
  now.redo()
  proof_only(is_back_at(now, start) and has_same_history(now, start))
}
