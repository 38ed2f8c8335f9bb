// Runs the real main on a simulated machine, where DESIGN is a.design and ORDER is a.order.
import extra/tui
import server/scenarios { HostProcess, becomes_true, start_command }
import ../main
import ../samples
import ../screen_model

pub const question = "Save before quitting?"
pub const design_changed = "The design has changed"
pub const move_down = " \x1b[B "

pub fn with_design(text: Str, story: fn()) {
  scenarios.run(main.main, autostart: false, files: [("a.design", text)], story)
}

// Starts a run, which may be refused.
pub fn start_run(design: Str = "a.design", order: Str = "a.order") -> HostProcess {
  start_command("{design} {order}", has_terminal: true)
}

// Starts a run, and waits for its first screen.
pub fn open(design: Str = "a.design", order: Str = "a.order") -> HostProcess {
  process = start_run(design, order)
  press(process, "", "Preview")
  process
}

// Types the keys, and waits for the screen to show the text.
pub fn press(process: HostProcess, keys: Str, expected: Str) {
  process.type_text(keys)
  expect becomes_true(5s, () => screen(process).contains(expected))
}

pub fn escape_from_question(process: HostProcess) {
  process.type_text("\x1b")
  expect becomes_true(5s, () => not screen(process).contains(question))
}

// Returns none if the run carries on.
pub fn exit_code_after(process: HostProcess, keys: Str) -> Int? {
  process.type_text(keys)
  process.wait_for_exit(1s)
}

pub fn screen(process: HostProcess) -> Text { frame_after(process.terminal_output()).text() }

pub fn frame_after(output: Str) -> tui.Frame {
  var pane = tui.Pane.new(80, 24, 0)
  _ = pane.push(output.bytes)
  pane.frame(0)
}

pub fn selected_step(process: HostProcess) -> Text {
  screen_model.selected_step(frame_after(process.terminal_output()))
}

// The steps in the list, as `samples.names` writes them.
pub fn listed_steps(process: HostProcess) -> Text {
  rows = screen_model.rows_on(frame_after(process.terminal_output()))
  names = rows.map(row => samples.step_name(row.shape, row.layer == "foundation", row.is_reversed))
  names.join(" ")
}

pub fn saved_sheet() -> Text {
  scenarios.read_file("a.order") else panic("nothing was saved")
}

// Types the keys in a new run, saves and quits, and returns the sheet.
pub fn saved_after(keys: Str) -> Text {
  process = open()
  press(process, "{keys}s", "Saved")
  expect exit_code_after(process, "q") == 0
  saved_sheet()
}

// Opens ORDER, which has to be refused and left alone, and returns the message.
pub fn refusal_of(edited: Str) -> Text {
  scenarios.write_file("a.order", edited)
  process = start_run()
  expect process.wait_for_exit(1s) == 1 and saved_sheet() == edited
  process.terminal_output().trim()
}

pub fn changes_to_disk() -> Int { scenarios.main_host().edit_disk(disk => disk.changes_tried) }

// In `samples.founded_bars`, these keys reverse c, move it to the top and save `own_order`.
pub const save_own_order = "\x1b[Ff \x1b[H s"

pub const own_order: List<Text> = [
  "1 c top red start from 7,0 to 6,0 reversed",
  "2 a top red jump from 0,0 to 1,0",
  "3 b foundation blue change from 3,0 to 3,0",
  "4 b top blue direct from 3,0 to 4,0",
]

// `story` begins once an earlier run has saved `own_order`, and is given the sheet.
pub fn with_own_order(story: fn(Str)) {
  with_design(samples.founded_bars, () => {
    expect exit_code_after(open(), "{save_own_order}q") == 0
    expect samples.step_lines(saved_sheet()) == own_order
    story(saved_sheet())
  })
}

// The same, once the design's file has also been replaced with `redrawn`.
pub fn after_redrawing(redrawn: Str, story: fn(Str)) {
  with_own_order(saved => {
    scenarios.write_file("a.design", redrawn)
    story(saved)
  })
}
