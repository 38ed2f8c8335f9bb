// The state of the interface, and what the digitizer can do to it. There are no ports here.
part proofs/undo

import ./design { Design }
import ./grid { Area, Cell }
import ./order { Order, is_moved, is_reversible, is_turned }
import ./picture { Picture, designed_thread, visible_thread }
import ./plan { Plan }
import ./proposals { Proposal, looks_the_same }
import ./quitting { Risk, Saves }
import ./revision { Label, Revised, count_missing, keeps_order, labels_of }
import ./saving { Outcome, Store, pass_on }
import ./sheet { is_sheet_of }
import ./step_list

pub type Mode =
  | browsing
  // The selected step has been picked up from position `from` of the order `before`.
  | carrying(before: Frozen<Order>, from: Size)
  // The proposal at `chosen` is on the screen, and hasn't been accepted yet.
  | choosing(offered: List<Proposal>, chosen: Size)
  // The digitizer has asked to quit, and it isn't safe to.
  | leaving(Risk)

// An order that undo or redo can return to, and the step that was selected in it.
data Version { order: Frozen<Order>, selected: Size }

// The state is copied for each key, so whatever is large is Frozen.
pub type App {
  pub readonly plan: Frozen<Plan>,
  // The part of the grid that has shapes on it.
  pub readonly area: Area,
  pub readonly list_needs: step_list.Needs,
  // While the preview is zoomed in, how far it's been panned from the selected step's start.
  pub readonly pan: (Int, Int)? = none,
  as_designed: Frozen<Picture>,
  pub readonly selected: Size = 0,
  pub readonly mode: Mode = :browsing,
  // What the last action had to say.
  pub readonly notice: Text = "",
  // What to print once the screen has gone.
  pub readonly parting_warning: Text? = none,
  saves: Saves,
  past: List<Version> = [],
  future: List<Version> = [],
}
  // A proposal is never left on offer once the order that it was made for has changed.
  claim if @mode is :choosing(offered, chosen) {
    chosen < offered.size
      and every proposal in offered { looks_the_same(proposal.plan.order, @plan.order) }
  }
  claim every cell: Cell {
    @as_designed.get(cell) == designed_thread(@plan.order.design.shapes, cell)
  }
  // Every order that can come back is for the same design.
  claim every version in @past + @future { identical(version.order.design, @plan.order.design) }
  claim if @mode is :carrying(before, _) { identical(before.design, @plan.order.design) }
  // Nothing else changes the order, or what undo and redo lead to.
  claim every method except [
    select,
    put_down,
    put_back,
    turn,
    accept,
    undo,
    redo,
    ask_to_leave,
    remember,
    restore,
  ] {
    identical(@plan, old @plan) and has_same_history(self, old self)
  }
  // Only saving makes an order count as saved.
  claim every method except [save] { identical(@saves, old @saves) }

spec fn has_same_history(a: App, b: App) -> Bool {
  identical(a.past, b.past) and identical(a.future, b.future)
}

// `saved_sheet` is the text that `opening` was read from, if there is one.
pub fn App.new(take opening: Order, saved_sheet: Str? = none) -> App {
  claim result.plan.order.steps == opening.steps and result.mode is :browsing
  claim if result.is_saved() { saved_sheet is some(text) and is_sheet_of(text, result.plan) }
  claim (result.risk_in_quitting() is none) == (saved_sheet is none or result.is_saved())
  claim (result.saves.on_file is :outdated_sheet) == (result.risk_in_quitting() is not none)

  as_designed = picture.paint_design(opening.design)
  first = Plan(opening)
  App {
    saves: Saves(first, saved_sheet),
    list_needs: step_list.Needs(first.order),
    plan: Frozen.of(first),
    area: grid.bounds(as_designed.keys()) else panic("a design has a shape, and that has a cell"),
    as_designed: Frozen.of(as_designed),
  }
}

// Carries on from a saved sheet, and says so if the design has gained or lost steps since.
pub fn App.resume(saved_sheet: Str, source: Frozen<Design>) -> App {
  claim every saved: Plan {
    if succeeds and is_sheet_of(saved_sheet, saved) {
      keeps_order(labels_of(saved.order), labels_of(result.plan.order))
        and result.notice == news(labels_of(saved.order), labels_of(result.plan.order))
    }
  }

  claim if succeeds { result.past.is_empty() and result.future.is_empty() }
  claim if succeeds and result.risk_in_quitting() is none {
    is_sheet_of(saved_sheet, result.plan) and result.notice == ""
  }

  Revised { order: opening, added, dropped } = sheet.read(saved_sheet, source)
  var app = App.new(opening, saved_sheet)
  if added.first() is some(position) { app.selected = position }
  if added.size > 0 or dropped > 0 {
    changes = "{added.size.with_noun("step")} added, {dropped.with_noun("step")} dropped"
    app.notice = "The design has changed: {changes}."
  }

  app
}

// What a run has to open with, if a sheet has the steps `before` and the run has `after`.
spec fn news(before: [Label], after: [Label]) -> [u8] {
  (added, dropped) = (count_missing(after, before), count_missing(before, after))
  if added == 0 and dropped == 0 { return "" }
  "The design has changed: "
    + (steps_text(added) + " added, " + steps_text(dropped) + " dropped")
    + "."
}

spec fn steps_text(count: Int) -> [u8] {
  decimal_with_commas(count) + " " + if count == 1 { "step" } else { "steps" }
}

// The plan that's on the screen.
pub fn App.shown(self) -> Frozen<Plan> {
  claim looks_the_same(result.order, @plan.order)

  if @mode is :choosing(offered, chosen) { offered[chosen].plan } else { @plan }
}

// The cells whose color isn't what the design gives them.
pub fn App.changed_cells(self) -> List<Cell> {
  spec sewn = @shown().order
  claim every cell: Cell {
    result.has(cell)
      == (visible_thread(sewn.design, sewn.steps, cell)
        != designed_thread(sewn.design.shapes, cell))
  } by {
    picture.is_bare_only_by_design(@plan.order, cell)
  }

  claim result.all_distinct(cell => cell)

  @plan.changed_cells(@as_designed)
}

// Moves the selection, and with it the step that's being carried.
pub fn App.select(edit self, position: Size) {
  claim identical(@mode, old @mode) and has_same_history(self, old self)
  claim if position != old @selected and @mode is :carrying(before, from) {
    is_moved(before.steps, from, position, @plan.order.steps, @selected)
  } else {
    identical(@plan, old @plan) and @selected == position
  }

  if position == @selected { return }
  if @pan is not none { @pan = (0, 0) }
  @notice.clear()
  :carrying(before, from) = @mode else {
    @selected = position
    return
  }

  // Starting from `before` each time lets a layer that was pushed along fall back again.
  var moved: Order = before
  @selected = moved.move_step(from, position)
  @plan = Frozen.of(@plan.changed_to(Frozen.of(moved)))
  if @selected != position {
    @notice = "A foundation has to come before its top stitching."
  }
}

pub fn App.toggle_zoom(edit self) {
  @pan = if @pan is none { (0, 0) } else { none }
}

pub fn App.pan_by(edit self, columns: Int, rows: Int) {
  if @pan is some((x, y)) { @pan = (x + columns, y + rows) }
}

pub fn App.pick_up(edit self) {
  @notice.clear()
  @mode = :carrying(before: @plan.order, from: @selected)
}

pub fn App.put_down(edit self) {
  claim identical(@plan, old @plan)
  claim (old @mode) is :carrying(..) or has_same_history(self, old self)

  if @mode is :carrying(before, from) and before.steps != @plan.order.steps {
    @remember(Version { order: before, selected: from })
  }

  @browse()
}

pub fn App.put_back(edit self) {
  claim has_same_history(self, old self)

  if @mode is :carrying(before, from) { @restore(Version { order: before, selected: from }) }
}

// Reverses the selected step's shape, or turns it forward again.
pub fn App.turn(edit self) {
  require @mode is :browsing and @selected < @plan.order.steps.size

  spec before = (old @plan).order
  claim if is_reversible(before.design, before.steps[old @selected].shape) {
    is_turned(before.steps, before.steps[old @selected].shape, @plan.order.steps)
      and identical(@past, old @past + [(old self).version()])
      and @future.is_empty()
  } else {
    identical(@plan, old @plan) and has_same_history(self, old self)
  }

  index = @plan.order.steps[@selected].shape
  shape = @plan.order.design.shapes[index]
  if not shape.can_reverse() {
    reason = if shape.is_one_way { "it's one-way" } else { "it starts and ends in one cell (@)" }
    @notice = "This shape can't be reversed: {reason}."
    return
  }

  var turned: Order = @plan.order
  turned.turn(index)
  @remember(@version())
  @notice.clear()
  @plan = Frozen.of(@plan.changed_to(Frozen.of(turned)))
}

pub fn App.propose(edit self) {
  @browse()
  offered = proposals.propose(@plan)
  if offered.is_empty() {
    @notice = "No better order was found that keeps this picture."
  } else {
    @mode = :choosing(offered, chosen: 0)
  }
}

pub fn App.choose(edit self, index: Size) {
  if @mode is :choosing(offered, chosen) and index != chosen and index < offered.size {
    @mode = :choosing(offered, chosen: index)
  }
}

pub fn App.accept(edit self) {
  claim looks_the_same(@plan.order, (old @plan).order)
  claim identical(@plan, (old self).shown())
  claim (old @mode) is :choosing(..) or has_same_history(self, old self)

  :choosing(offered, chosen) = @mode else return
  accepted = offered[chosen]
  @remember(@version())
  @browse()
  @plan = accepted.plan
  @notice = "{accepted.title}: done. Press u to undo it."
}

pub fn App.undo(edit self) {
  claim if (old @past).is_empty() {
    identical(@plan, old @plan) and has_same_history(self, old self)
  } else {
    identical(@past + [@version()], old @past)
      and identical(@future, old @future + [(old self).version()])
  }

  version = @past.pop() else {
    @notice = "There's nothing to undo."
    return
  }

  @future.push(@version())
  @restore(version)
}

pub fn App.redo(edit self) {
  claim if (old @future).is_empty() {
    identical(@plan, old @plan) and has_same_history(self, old self)
  } else {
    identical(@future + [@version()], old @future)
      and identical(@past, old @past + [(old self).version()])
  }

  version = @future.pop() else {
    @notice = "There's nothing to redo."
    return
  }

  @past.push(@version())
  @restore(version)
}

// Why q would ask, or none if it wouldn't.
pub fn App.risk_in_quitting(self) -> Risk? { @saves.risk(@plan.order) }

pub fn App.is_saved(self) -> Bool {
  @saves.on_file is :right_sheet and @risk_in_quitting() is none
}

// Passes the sheet to `store`, and says what came of that.
pub fn App.save(edit self, store: Store) -> Outcome {
  require @mode is not :choosing(..)  // A proposal is on the screen, and isn't the order yet.
  claim before pass_on(text, _) { is_sheet_of(text, (old self).shown()) }
  claim (result is :saved(_)) == (pass_on returned _) and (result is :saved(_)) == @is_saved()

  // After a save that fails, no order is safe to quit from. Only the next save can change that.
  claim (result is :saved(_)) == (@saves.on_file is :right_sheet | :no_sheet)
  claim (result is :saved(_)) == (@risk_in_quitting() is none)
  claim (@saves.on_file is :outdated_sheet)
    == ((old @saves.on_file) is :outdated_sheet and result is :failed(_))

  @browse()
  outcome = saving.attempt(sheet.write(@plan), store)
  if outcome is :saved(_) { @saves.note_success(@plan.order) } else { @saves.note_failure() }
  @notice = saving.message_for(outcome)
  outcome
}

// The screen goes when the run ends, so a warning from its last save is kept for main to print.
pub fn App.leave_after(edit self, last_save: Outcome) {
  if last_save is :saved(:changed) { @parting_warning = saving.message_for(last_save) }
}

// Returns true if it's safe to quit, and otherwise asks what to do.
pub fn App.ask_to_leave(edit self) -> Bool {
  claim result
    == (@saves.on_file is :right_sheet | :no_sheet and @saves.kept.steps == @plan.order.steps)
  claim result == (@mode is not :leaving(_))
  claim identical(@plan, old @plan)
  claim (old @mode) is :carrying(..) or has_same_history(self, old self)

  @put_down()
  risk = @risk_in_quitting() else return true
  @mode = :leaving(risk)
  false
}

pub fn App.browse(edit self) {
  @mode = :browsing
  @notice.clear()
}

fn App.version(self) -> Version { Version { order: @plan.order, selected: @selected } }

fn App.remember(edit self, take version: Version) {
  proved require identical(version.order.design, @plan.order.design)

  @past.push(version)
  @future.clear()
}

fn App.restore(edit self, take version: Version) {
  proved require identical(version.order.design, @plan.order.design)

  @browse()
  @selected = version.selected
  @plan = Frozen.of(@plan.changed_to(version.order))
}
