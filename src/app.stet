// The state of the interface, and what the digitizer can do to it. There are no ports here.
import ./order { Order }

pub type Mode =
  | browsing
  // The selected step has been picked up from position `from` of the order `before`.
  | carrying(before: Frozen<Order>, from: Size)

// An order that undo or redo can return to, and the step that was selected in it.
data Version { order: Frozen<Order>, selected: Size }

// The state is copied for each key, so whatever is large is Frozen.
pub type App {
  pub readonly order: Frozen<Order>,
  pub readonly selected: Size = 0,
  pub readonly mode: Mode = :browsing,
  // What the last action had to say.
  pub readonly notice: Text = "",
  past: List<Version> = [],
  future: List<Version> = [],
}

pub fn App.new(take first: Order) -> App { App { order: Frozen.of(first) } }

// Moves the selection, and with it the step that's being carried.
pub fn App.select(edit self, position: Size) {
  if position == @selected { return }
  @notice.clear()
  :carrying(before, from) = @mode else {
    @selected = position
    return
  }

  // Starting from `before` each time lets a layer that was pushed along fall back again.
  var moved: Order = before
  @selected = moved.move_step(from, position)
  @order = Frozen.of(moved)
  if @selected != position {
    @notice = "A foundation has to come before its top stitching."
  }
}

pub fn App.pick_up(edit self) {
  @notice.clear()
  @mode = :carrying(before: @order, from: @selected)
}

pub fn App.put_down(edit self) {
  if @mode is :carrying(before, from) and before.steps != @order.steps {
    @remember(Version { order: before, selected: from })
  }

  @browse()
}

pub fn App.put_back(edit self) {
  if @mode is :carrying(before, from) { @restore(Version { order: before, selected: from }) }
}

pub fn App.undo(edit self) {
  version = @past.pop() else {
    @notice = "There's nothing to undo."
    return
  }

  @future.push(@version())
  @restore(version)
}

pub fn App.redo(edit self) {
  version = @future.pop() else {
    @notice = "There's nothing to redo."
    return
  }

  @past.push(@version())
  @restore(version)
}

fn App.browse(edit self) {
  @mode = :browsing
  @notice.clear()
}

fn App.version(self) -> Version { Version { order: @order, selected: @selected } }

fn App.remember(edit self, take version: Version) {
  @past.push(version)
  @future.clear()
}

fn App.restore(edit self, take version: Version) {
  @browse()
  @selected = version.selected
  @order = version.order
}
