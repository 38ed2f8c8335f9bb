// A Session runs the view with no terminal.
import ./design_file

test "the screen lists the shapes" {
  var app = App.new(design_file.parse("thread red #cc2200\nshape dot red\n@\nshape dash red\nSE"))
  var session = ui.Session.new((80, 24))
  session.send_keys("\x1b[B")
  frame = session.render((edit provider) => with ui.View = edit provider { show(edit app) })
  expect frame.text().contains("1 dot red")
  expect ui.highlighted_text(frame).contains("2 dash red")
}
