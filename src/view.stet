// What the screen shows, and what each key does.
import extra/term_ui as ui
import ./app { App }

pub fn show(edit app: App) {
  ui.panel("Sewing order", () => shape_list(edit app))
  if ui.is_pressed(:char('q'), help: "quit") { ui.quit() }
  ui.key_help()
}

fn shape_list(edit app: App) {
  selected = ui.list("shapes", app.design.shapes.size, app.selected, position => {
    shape = app.design.shapes[position]
    ui.label("{position + 1} {shape.name} {app.design.threads[shape.thread].name}")
  })

  app.select(selected)
}
