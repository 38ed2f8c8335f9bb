// The state of the interface, and what the digitizer can do to it. There are no ports here.
import ./grid { Area, Cell }
import ./order { Order }
import ./picture { Picture }
import ./plan { Plan }

pub type Mode =
  | browsing
  // The selected step has been picked up from position `from` of the order `before`.
  | carrying(before: Frozen<Order>, from: Size)

// An order that undo or redo can return to, and the step that was selected in it.
data Version { order: Frozen<Order>, selected: Size }

// The state is copied for each key, so whatever is large is Frozen.
pub type App {
  pub readonly plan: Frozen<Plan>,
  // The part of the grid that has shapes on it.
  pub readonly area: Area,
  as_designed: Frozen<Picture>,
  pub readonly selected: Size = 0,
  pub readonly mode: Mode = :browsing,
  // What the last action had to say.
  pub readonly notice: Text = "",
  past: List<Version> = [],
  future: List<Version> = [],
}

pub fn App.new(take first: Order) -> App {
  as_designed = picture.paint(Order.as_designed(first.design))
  App {
    plan: Frozen.of(Plan(Frozen.of(first))),
    area: grid.bounds(as_designed.keys()) else panic("a design has a shape, and that has a cell"),
    as_designed: Frozen.of(as_designed),
  }
}

// The cells whose color isn't what the design gives them.
pub fn App.changed_cells(self) -> List<Cell> { @plan.changed_cells(@as_designed) }

// Moves the selection, and with it the step that's being carried.
pub fn App.select(edit self, position: Size) {
  if position == @selected { return }
  @notice.clear()
  :carrying(before, from) = @mode else {
    @selected = position
    return
  }

  // Starting from `before` each time lets a layer that was pushed along fall back again.
  var moved: Order = before
  @selected = moved.move_step(from, position)
  @plan = Frozen.of(Plan(Frozen.of(moved)))
  if @selected != position {
    @notice = "A foundation has to come before its top stitching."
  }
}

pub fn App.pick_up(edit self) {
  @notice.clear()
  @mode = :carrying(before: @plan.order, from: @selected)
}

pub fn App.put_down(edit self) {
  if @mode is :carrying(before, from) and before.steps != @plan.order.steps {
    @remember(Version { order: before, selected: from })
  }

  @browse()
}

pub fn App.put_back(edit self) {
  if @mode is :carrying(before, from) { @restore(Version { order: before, selected: from }) }
}

pub fn App.undo(edit self) {
  version = @past.pop() else {
    @notice = "There's nothing to undo."
    return
  }

  @future.push(@version())
  @restore(version)
}

pub fn App.redo(edit self) {
  version = @future.pop() else {
    @notice = "There's nothing to redo."
    return
  }

  @past.push(@version())
  @restore(version)
}

fn App.browse(edit self) {
  @mode = :browsing
  @notice.clear()
}

fn App.version(self) -> Version { Version { order: @plan.order, selected: @selected } }

fn App.remember(edit self, take version: Version) {
  @past.push(version)
  @future.clear()
}

fn App.restore(edit self, take version: Version) {
  @browse()
  @selected = version.selected
  @plan = Frozen.of(Plan(version.order))
}
