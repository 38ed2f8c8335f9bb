// sewing_order DESIGN
//
// Loads an embroidery design, and shows its sewing order on the terminal until the user quits.
import cli
import io
import screen_io { ScreenIo }
import terminal
import extra/term_ui as ui
import ./app { App }
import ./design { Design }
import ./design_file
import ./order { Order }
import ./view

// Arranges the order in which the shapes of the embroidery design in DESIGN are sewn.
data Options { design: cli.File }

Options is cli.Cli { design as "DESIGN" }

type Failure { message: LogLine }

// How long the program has to finish after a signal such as SIGTERM.
const time_to_stop = 5s

// Takes over the terminal, runs the view until it ends, and then puts the terminal back.
fn run_on_screen(edit app: App) -> ui.Ending {
  (ending, received) = terminal.full_screen(time_to_stop, screen => with ScreenIo = screen.io() {
    ui.run(edit app, (edit draft, edit provider) => with ui.View = edit provider {
      view.show(edit draft)
    })
  })

  // If a signal stopped the program, it exits by that signal once main has returned.
  if received is some(signal) { Signals.exit_with_signal(signal) }
  ending
}

fn load_design(file: cli.File) -> Design {
  text = io.read_text(file.path()) catch e { fail Failure { message: "can't read {e}" } }
  design_file.parse(text) catch e { fail Failure { message: "{file}: {e}" } }
}

fn run(options: Options) -> ui.Ending {
  var app = App.new(Order.as_designed(Frozen.of(load_design(options.design))))
  run_on_screen(edit app) catch e { fail Failure { message: "can't use the terminal: {e}" } }
}

fn main() -> u8 {
  options = cli.read<Options>("sewing_order") catch e { return cli.report(e) }
  ending = run(options) catch failure { return io.report(1, "sewing_order: {failure.message}") }
  match ending {
    :quit => 0
    :interrupted => 130  // as a shell reports Ctrl-C
  }
}
