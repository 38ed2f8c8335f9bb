// Runs the view with no terminal and no files.
import io
import extra/term_ui as ui
import extra/tui
import ../app { App }
import ../order { Order }
import ../samples
import ../screen_model
import ../view

pub const up = "\x1b[A"
pub const down = "\x1b[B"
pub const escape = "\x1b"

// The spot lies on the left patch, and the right patch lies apart.
pub const patches = """
  thread red #cc2200
  thread blue #2244cc
  shape left red
    S##
    ##E
  shape spot blue at 1,0
    foundation
    @
  shape right red at 4,0
    SE
  """

// `sheets` has each sheet that was saved. While `is_read_only`, saves fail.
pub data Bench {
  app: App,
  session: ui.Session,
  sheets: List<Text> = [],
  is_read_only: Bool = false,
}

pub fn Bench.new(text: Str = patches, size: (Int, Int) = (80, 24)) -> Bench {
  Bench.of(samples.order_of(text), size: size)
}

// `found` is what the run finds at ORDER.
pub fn Bench.of(opening: Order, found: Str? = none, size: (Int, Int) = (80, 24)) -> Bench {
  Bench { app: App.new(opening, found), session: ui.Session.new(size) }
}

// Types the keys, and returns the text on the screen.
pub fn Bench.press(edit self, keys: Str) -> Text {
  @session.send_keys(keys, uses_alt: false)
  @frame().text()
}

pub fn Bench.frame(edit self) -> tui.Frame {
  @session.render((edit provider) => with ui.View = edit provider {
    view.show(
      edit @app,
      text => {
        if @is_read_only {
          fail io.error(
            "a/long/way/down/in/the/folders/of/a/busy/embroidery/workshop/patches.order",
            :denied,
          )
        }

        @sheets.push(text)
        :as_loaded
      },
      _ => {},
    )
  })
}

// Types the keys, and returns the order, in which a foundation is marked with an underscore.
pub fn Bench.order_after(edit self, keys: Str) -> Text {
  _ = @press(keys)
  samples.names(@app.plan.order)
}

pub fn Bench.selected_after(edit self, keys: Str) -> Text {
  _ = @press(keys)
  screen_model.selected_step(@frame())
}

// The rows of the preview that have something on them, without the cloth to their left.
pub fn drawing_on(screen: Str) -> List<Text> {
  screen.lines()[2..20].filter_map(line => {
    row = (try line.cut_text("││").1).trim_suffix("│").trim()
    if row.is_empty() { none } else { Text(row) }
  })
}
