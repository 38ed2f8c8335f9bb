// A Session runs the view with no terminal.
import ./design_file

const up = "\x1b[A"
const down = "\x1b[B"
const escape = "\x1b"

// The spot lies on the left patch, and the right patch lies apart.
const patches = """
  thread red #cc2200
  thread blue #2244cc
  shape left red
    S##
    ##E
  shape spot blue at 1,0
    foundation
    @
  shape right red at 4,0
    SE
  """

type Bench { app: App, session: ui.Session }

fn Bench.new(text: Str = patches, size: (Int, Int) = (80, 24)) -> Bench {
  first = Order.as_designed(Frozen.of(design_file.parse(text)))
  Bench { app: App.new(first), session: ui.Session.new(size) }
}

// Types the keys, and returns the text on the screen.
fn Bench.press(edit self, keys: Str) -> Text {
  @session.send_keys(keys)
  @frame().text()
}

fn Bench.frame(edit self) -> tui.Frame {
  @session.render((edit provider) => with ui.View = edit provider { show(edit @app) })
}

// Types the keys, and returns the order, in which a foundation is marked with an underscore.
fn Bench.order_after(edit self, keys: Str) -> Text {
  _ = @press(keys)
  names = @app.order.steps.map(step => {
    name = @app.order.design.shapes[step.shape].name
    if step.layer is :top { name } else { "_{name}" }
  })

  names.join(" ")
}

test "the screen lists each layer of each shape" {
  var bench = Bench()
  expect bench.press(down).contains("1 left")
  expect ui.highlighted_text(bench.frame()).contains("2 spot (foundation)")
}

test "a step is carried, and one undo takes back the whole move" {
  var bench = Bench()
  expect bench.order_after(" {down}{down} ") == "_spot spot left right"
  expect bench.order_after(up) == "_spot spot left right"
  expect bench.order_after("u") == "left _spot spot right"
  expect bench.press("u").contains("nothing to undo")
  expect bench.order_after("r") == "_spot spot left right"
}

test "a new move leaves nothing to redo" {
  var bench = Bench()
  expect bench.press(" {down} u {down}{down} r").contains("nothing to redo")
}

test "Esc puts a step back" {
  var bench = Bench()
  expect bench.order_after(" {down}{escape}") == "left _spot spot right"
  expect bench.press("u").contains("nothing to undo")
}

test "top stitching pushes its foundation along, and can't pass it" {
  var bench = Bench()
  expect bench.order_after("{down}{down} {up}") == "_spot spot left right"
  expect bench.press(up).contains("A foundation has to come before its top stitching.")
  expect bench.order_after(down) == "left _spot spot right"
}
