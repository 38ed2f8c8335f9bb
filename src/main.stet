// sewing_order DESIGN ORDER
//
// Loads an embroidery design, and shows its sewing order on the terminal until the user quits.
import cli
import io
import screen_io { ScreenIo }
import terminal
import unix { FileInfo }
import extra/term_ui as ui
import extra/tui
import ./app { App }
import ./design { Design }
import ./design_file
import ./order { Order }
import ./saving { DesignState, Store }
import ./sheet
import ./view

// Arranges the order in which the shapes of the embroidery design in DESIGN are sewn, and saves it
// in ORDER. If ORDER was saved before, it carries on from there.
data Options { design: cli.File, order: cli.File }

Options is cli.Cli { design as "DESIGN", order as "ORDER" }

// Nothing is written but a whole sheet, and only by `store_sheet`.
claim never uses files except [files.read, store_sheet]

claim before store_sheet(_, _, text) {
  any sheet.write(_) returned written { text == written }
}

// That only happens as part of a save, and the view only saves when it's asked to.
claim before store_sheet(_, _, _) inside App.save { true }

type Failure { message: LogLine }

// How long the program has to finish after a signal such as SIGTERM.
const time_to_stop = 5s

// How long a save waits for another run's save of the same file.
const time_to_wait = 5s

// No key here uses Alt, so Esc and a quick second key are two keys.
const screen_options = ui.Options { uses_alt: false }

// Takes over the terminal, runs the view until it ends, and then puts the terminal back. If a key
// leads to a panic, as a search that slips does, `ui.run` takes back that key and carries on.
fn run_on_screen(edit app: App, store: Store) -> ui.Ending {
  (ending, received) = terminal.full_screen(time_to_stop, screen => with ScreenIo = screen.io() {
    ui.run(edit app, screen_options, (edit draft, edit provider) => with ui.View = edit provider {
      view.show(edit draft, store, message => draw_on_last_row(message))
    })
  })

  // If a signal stopped the program, it exits by that signal once main has returned.
  if received is some(signal) { Signals.exit_with_signal(signal) }
  ending
}

// This covers the list of keys, until the view next repaints the screen.
fn draw_on_last_row(message: tui.Run) {
  (_, rows) = ScreenIo.size()
  go_to_last_row_and_erase = "\x1b[{rows};1H\x1b[0m\x1b[2K"
  _ = ScreenIo.draw(go_to_last_row_and_erase + tui.format_runs([message], ScreenIo.palette()))
}

// Returns the design, and the text that it was read from.
fn load_design(options: Options) -> (Frozen<Design>, Text) {
  text = io.read_text(options.design.path()) catch e { fail Failure { message: "can't read {e}" } }
  source = design_file.parse(text) catch e { fail Failure { message: "{options.design}: {e}" } }
  (Frozen.of(source), text)
}

fn compare_design(path: Path, loaded: Str) -> DesignState {
  is_same = {
    // Reading a named pipe could wait forever.
    io.stat(path)?.kind == :file and io.read(path, max_bytes: loaded.size) == loaded.bytes
  } catch _ {
    false
  }

  if is_same { :as_loaded } else { :changed }
}

// Refuses a name that no save could work with. Any other trouble is left for a save to report.
fn check_order_name(options: Options) {
  if options.order.text().ends_with("/") {
    fail Failure { message: "{options.order}: ORDER has to name a file, and can't end in a slash" }
  }

  // Unlike `io.stat` of the folder, this is within limits that list only the file.
  if FileInfo.open_parent(options.order.path(), :read) is :failed(:missing | :not_folder) {
    fail Failure { message: "{options.order}: ORDER is in a folder that doesn't exist" }
  }
}

// Whatever ORDER already holds has to be a sewing order for this design, or for a version of it. So
// a slip on the command line, such as naming the design twice, can't lead to another file being
// overwritten.
fn load_app(options: Options, source: Frozen<Design>) -> App {
  check_order_name(options)
  saved_sheet = io.read_text(options.order.path()) catch e {
    if e.reason is :missing { return App.new(Order.as_designed(source)) }
    fail Failure { message: "can't read {e}" }
  }

  App.resume(saved_sheet, source) catch e {
    fail Failure {
      message: "{options.order}: {e.with_advice("To start afresh, name a new file.")}",
    }
  }
}

// Leaves either the old file or the new one. Anything may have been put at `path` since the program
// started, so this too only replaces a file that would open with `source`.
fn store_sheet(path: Path, source: Frozen<Design>, text: Str) {
  claim never uses files except [io.update]
  claim io.update.calls.size <= 1
  claim if succeeds { io.update returned _ }

  io.update(path, wait: time_to_wait, had => {
    claim if succeeds { result == text.bytes }
    claim if succeeds and had is some(bytes) {
      any sheet.read(old_text, read_for) returned _ {
        old_text.bytes == bytes and identical(read_for, source)
      }
    }

    if had is some(bytes) {
      _ = sheet.read(bytes.utf8() else fail sheet.Error.not_a_sheet, source)
    }

    copy text.bytes
  })
}

fn run(options: Options) -> ui.Ending {
  (source, design_text) = load_design(options)
  var app = load_app(options, source)
  (design_path, sheet_path) = (options.design.path(), options.order.path())
  ending = run_on_screen(edit app, text => {
    store_sheet(sheet_path, source, text)
    compare_design(design_path, design_text)
  }) catch e {
    fail Failure { message: "can't use the terminal: {e}" }
  }

  if app.parting_warning is some(warning) { io.print_error(warning) }
  ending
}

fn main() -> u8 {
  options = cli.read<Options>("sewing_order") catch e { return cli.report(e) }
  ending = run(options) catch failure { return io.report(1, "sewing_order: {failure.message}") }
  match ending {
    :quit => 0
    :interrupted => 130  // as a shell reports Ctrl-C
  }
}
