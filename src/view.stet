// What the screen shows, and what each key does.
import extra/term_ui as ui
import extra/tui { Run, Style }
import ./app { App }
import ./plan { Plan }
import ./preview
import ./proposals { Proposal }
import ./quitting { Risk }
import ./saving { Store }
import ./shortening { shortened }
import ./step_list { Widths }
import ./travel { Counts, Link }

const pan_cells = 4
const muted = Style { dim: true }
const warning = Style { color: :yellow, bold: true }

const proposal_columns = [
  ui.TableColumn { title: "Regrouping" },
  ui.TableColumn { title: "Changes", width: :fit },
  ui.TableColumn { title: "Cuts", width: :fit },
]

table how_reached(arrival: Link) -> Str {
  :first        => "the design starts here"
  :color_change => "the thread is changed first"
  :direct       => "carries straight on from the step before"
  :hidden       => "reached by a travel (~~) that's hidden later"
  :detour(_)    => "reached by a detour (~~) that's hidden later"
  :jump         => "reached by a jump (xx), as a travel would show"
}

// This runs again after every key, so the state only changes inside a handler. `announce` puts a
// message straight on the terminal, since a frame is only drawn once a key's work is over.
pub fn show(edit app: App, store: Store, announce: fn(Run)) {
  claim before ui.quit() {
    last App.ask_to_leave returned true
      or last App.save returned :saved(_)
      or ((old app).mode is :leaving(_) and last ui.is_pressed(key: :char('n')) returned true)
  }

  claim before App.save(_, _) {
    last ui.is_pressed(key: :char('s')) returned true
      or ((old app).mode is :leaving(_) and last ui.is_pressed(key: :char('y')) returned true)
  }

  ui.row(gap: 1, () => {
    ui.label("{app.shown().counts}", style: Style { bold: true }, width: :fill)
    ui.label(status(app), style: muted)
  })

  ui.with_size((screen_width, _) => ui.row(height: :fill, () => {
    room = app.list_needs.on_screen(screen_width)
    ui.column(width: :fixed(room.list), () => {
      list_panel(edit app, room)
      if app.mode is :choosing(offered, chosen) {
        app.choose(proposal_list(app.plan.counts, offered, chosen))
      }
    })

    preview_panel(app)
  }))

  if app.notice.is_empty() {
    with_width(width => ui.label(step_details(app.shown(), app.selected, width)))
  } else {
    ui.text(app.notice, style: warning)
  }

  match app.mode {
    :browsing => browsing_keys(edit app, store, announce)
    :carrying(..) => carrying_keys(edit app)
    :choosing(..) => choosing_keys(edit app)
    :leaving(risk) => leaving_dialog(edit app, risk, store)
  }

  zoom_keys(edit app)

  // If there's nothing to ask about, Ctrl-C interrupts the program as usual.
  if app.risk_in_quitting() is not none and ui.is_pressed(:char('c'), mods: :ctrl) {
    _ = app.ask_to_leave()
  }

  ui.key_help()
}

// One row, whose contents depend on how wide it is.
fn with_width(contents: fn(Size)) {
  ui.with_size(height: :fixed(1), (width, _) => contents(width))
}

fn status(app: App) -> Str {
  if app.mode is :choosing(..) {
    "proposed"
  } else if app.is_saved() {
    "saved"
  } else {
    "not saved"
  }
}

fn browsing_keys(edit app: App, store: Store, announce: fn(Run)) {
  if ui.is_pressed(:char(' '), help: "pick up") { app.pick_up() }
  if ui.is_pressed(:char('f'), help: "reverse") { app.turn() }
  if ui.is_pressed(:char('p'), help: "propose") {
    announce(Run { text: "Working out proposals…", style: warning })
    app.propose()
    ui.repaint()
  }

  if ui.is_pressed(:char('u'), help: "undo") { app.undo() }
  if ui.is_pressed(:char('r'), help: "redo") { app.redo() }
  if ui.is_pressed(:char('s'), help: "save") { _ = app.save(store) }
  if ui.is_pressed(:char('q'), help: "quit") and app.ask_to_leave() { ui.quit() }
}

fn carrying_keys(edit app: App) {
  if ui.is_pressed(:char(' '), help: "put down") or ui.is_pressed(:enter) { app.put_down() }
  if ui.is_pressed(:escape, help: "put back") { app.put_back() }
}

fn choosing_keys(edit app: App) {
  if ui.is_pressed(:enter, help: "accept") { app.accept() }
  if ui.is_pressed(:escape, help: "keep my order") { app.browse() }
}

// Returns the proposal that's selected.
fn proposal_list(now: Counts, offered: [Proposal], chosen: Size) -> Size {
  var selected = chosen
  ui.panel("Proposals (Tab switches lists)", height: :fixed(min(offered.size, 5) + 3), () => {
    ui.autofocus("proposals")
    selected = ui.table_list("proposals", proposal_columns, offered.size, chosen, (row, column) => {
      counts = offered[row].plan.counts
      match column {
        0 => with_width(width => ui.label(shortened(offered[row].title, width)))
        1 => ui.label("{now.color_changes}→{counts.color_changes}")
        else => ui.label("{now.cuts()}→{counts.cuts()}")
      }
    })
  })

  selected
}

fn zoom_keys(edit app: App) {
  if ui.is_pressed(:char('z'), help: "zoom") { app.toggle_zoom() }
  if ui.is_pressed(:char('h')) { app.pan_by(-pan_cells, 0) }
  if ui.is_pressed(:char('j')) { app.pan_by(0, pan_cells) }
  if ui.is_pressed(:char('k')) { app.pan_by(0, -pan_cells) }
  if ui.is_pressed(:char('l')) { app.pan_by(pan_cells, 0) }
}

// What the question says, and what it calls n.
table question_about(risk: Risk) -> (Str, Str) {
  :unsaved_changes => ("Your changes to the order aren't saved.", "discard them")
  :outdated_sheet  => ("The saved sheet differs from this one.\nSaving replaces it.", "leave it")
  :failed_save     => ("The last save failed.", "quit anyway")
}

fn leaving_dialog(edit app: App, risk: Risk, store: Store) {
  ui.dialog("leaving", "Save before quitting?", width: :fixed(44), () => {
    (reason, refusal) = question_about(risk)
    ui.text(reason)
    if ui.is_pressed(:char('y'), help: "save") {
      outcome = app.save(store)
      if outcome is :saved(_) {
        app.leave_after(outcome)
        ui.quit()
      }
    }

    if ui.is_pressed(:char('n'), help: refusal) { ui.quit() }
    if ui.is_pressed(:escape, help: "stay") { app.browse() }

    // A dialog only has the keys that it checks for, and Ctrl-C would otherwise end the program.
    _ = ui.is_pressed(:char('c'), mods: :ctrl)
    ui.key_help()
  })
}

fn list_panel(edit app: App, room: Widths) {
  title = match app.mode {
    :browsing | :leaving(_) => "Sewing order"
    :carrying(..) => "Move the step with ↑ and ↓"
    :choosing(..) => "Proposed order"
  }

  ui.panel(title, () => app.select(step_list.show(app.shown(), app.selected, room)))
}

// This is the widest place for a name, so the words after it are cut before it is.
fn step_details(shown: Plan, position: Size, width: Size) -> Text {
  step = shown.order.steps[position]
  layer = if step.layer is :foundation { "Foundation" } else { "Top stitching" }
  room = width - tui.display_width("{layer} of :…")
  name = shortened(shown.order.design.shapes[step.shape].name, room)
  "{layer} of {name}: {how_reached(shown.links[position])}."
}

fn framing(app: App) -> preview.Framing {
  (x, y) = app.pan else return :whole(app.area)
  sewn = app.shown().order
  start = sewn.design.start_of(sewn.steps[app.selected])
  :around(x: start.x + x, y: start.y + y)
}

fn preview_panel(app: App) {
  changed = app.changed_cells()
  title = if app.pan is none { "Preview" } else { "Preview, 1:1 (h j k l to pan)" }
  ui.panel(title, width: :fill, () => {
    ui.canvas(
      (edit frame) => preview.draw(edit frame, app.shown(), framing(app), app.selected, changed)
    )
    if changed.is_empty() {
      ui.label("Looks as designed", style: muted)
    } else {
      ui.label(
        "!! {changed.size.with_noun("cell differs", "cells differ")} from the design",
        style: warning,
      )
    }
  })
}
