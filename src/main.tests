// These tests run the real main on a simulated machine.
import sim
import tasks
import extra/tui
import server/scenarios { CommandResult, HostProcess, becomes_true, run_command, start_command }
import ./samples { sheet_of, step_lines }
import ./screen_model

const dots = """
  thread red #cc2200
  thread blue #2244cc
  shape left red
    @
  shape middle blue at 2,0
    @
  shape right red at 4,0
    @
  """

fn with_dots(story: fn()) {
  scenarios.run(main, autostart: false, files: [("dots.design", dots)], story)
}

fn screen(process: HostProcess) -> Text { screen_after(process.terminal_output()) }

fn screen_after(output: Str) -> Text { frame_after(output).text() }

fn frame_after(output: Str) -> tui.Frame {
  var pane = tui.Pane.new(80, 24, 0)
  _ = pane.push(output.bytes)
  pane.frame(0)
}

// The number and the shape of the step that's highlighted.
fn selected_step(process: HostProcess) -> Text {
  highlighted = ui.highlighted_text(frame_after(process.terminal_output()))
  highlighted.words().list().first_items(2).join(" ")
}

// Types the keys, and waits for the screen to show the text.
fn press(process: HostProcess, keys: Str, expected: Str) {
  process.type_text(keys)
  expect becomes_true(5s, () => screen(process).contains(expected))
}

fn open_dots() -> HostProcess {
  process = start_command("dots.design dots.order", has_terminal: true)
  press(process, "", "middle")
  process
}

test "the design is shown until q is pressed" with scenarios {
  with_dots(() => {
    process = open_dots()
    process.type_text("q")
    expect process.wait_for_exit(1s) == 0
  })
}

test "Ctrl-C isn't a success" with scenarios {
  with_dots(() => {
    process = open_dots()
    process.type_text("\x03")
    expect process.wait_for_exit(1s) == 130
  })
}

test "a design that's missing or has a mistake is refused" with scenarios {
  with_dots(() => {
    expect run_command("other.design dots.order") == CommandResult {
      exit_code: 1,
      stderr: "sewing_order: can't read \"other.design\": no such file or folder\n",
    }

    scenarios.write_file("other.design", "\nshape a red")
    expect run_command("other.design dots.order") == CommandResult {
      exit_code: 1,
      stderr: "sewing_order: other.design: line 2: no thread of that name is listed above this line\n",
    }
  })
}

test "it says so if there's no terminal" with scenarios {
  with_dots(() => {
    outcome = run_command("dots.design dots.order")
    expect outcome.exit_code == 1 and outcome.stderr.contains("can't use the terminal")
  })
}

const move_down = " \x1b[B "

// Makes these moves, saves and quits, and returns the sheet.
fn saved_after(keys: Str) -> Text {
  process = open_dots()
  press(process, "{keys}s", "Saved")
  process.type_text("q")
  expect process.wait_for_exit(1s) == 0
  scenarios.read_file("dots.order") else panic("nothing was saved")
}

test "the next run carries on from the saved order" with scenarios {
  with_dots(() => {
    expect saved_after(move_down)
      .contains("1  blue  #2244cc  step 1\n2  red   #cc2200  steps 2-3\n")
    shown = screen(open_dots())
    expect shown.contains("1 middle") and not shown.contains("not saved")
    expect scenarios.read_file("dots.design") == dots
  })
}

test "a sheet isn't shown as saved once the design's colors have been edited" with scenarios {
  with_dots(() => {
    _ = saved_after(move_down)
    scenarios.write_file("dots.design", dots.replace("#2244cc", "#000088"))
    shown = screen(open_dots())
    expect shown.contains("1 middle") and shown.contains("not saved")
  })
}

test "the design can't be named as the file to save in" with scenarios {
  with_dots(() => {
    expect run_command("dots.design dots.design") == CommandResult {
      exit_code: 1,
      stderr: "sewing_order: dots.design: it isn't a saved sewing order. To start afresh, name a new file.\n",
    }
  })
}

test "whatever fails during a save, the file has the old order or the new one" with scenarios {
  with_dots(() => {
    before = saved_after("")
    after = saved_after(move_down)
    scenarios.write_file("dots.order", before)

    process = open_dots()
    simulate(() => {
      process.type_text("{move_down}s")
      scenarios.wait(2s)
    })

    was_told_saved = screen(process).contains("Saved")
    scenarios.power_loss()
    found = scenarios.read_file("dots.order")
    expect found == after or (found == before and not was_told_saved)
  })
}

test "two runs that save at once leave one whole order" with scenarios {
  with_dots(() => {
    sheets = [saved_after(""), saved_after(move_down)]
    scenarios.remove_file("dots.order")
    runs = [open_dots(), open_dots()]

    // Otherwise the simulator may hold up a save for longer than `press` waits.
    sim.set_max_delay(100ms)
    _ = simulate(
      only: [],
      () => tasks.map_index(2, i => press(runs[i], ["s", "{move_down}s"][i], "Saved")),
    )
    expect sheets.has(scenarios.read_file("dots.order") else "")
  })
}

test "a signal ends the program, and saves nothing" with scenarios {
  with_dots(() => {
    process = open_dots()
    press(process, move_down, "1 middle")
    if each(false, true) { press(process, "\x03\x03", question) }
    process.signal(:term)
    expect process.wait_for_exit(6s) == 143 and scenarios.read_file("dots.order") is none
  })
}

test "a key that's typed right behind Esc isn't lost" with scenarios {
  with_dots(() => press(open_dots(), " \x1b[B\x1bu", "nothing to undo"))
}

// No known design makes a search slip, so this has a bug of its own: it can't save blue first.
fn main_with_a_bug() -> u8 {
  var app = App.new(samples.order_of(dots) catch _ { return 1 })
  _ = run_on_screen(edit app, text => {
    if text.contains("1  blue") { panic("a planted bug") }
    io.save("dots.order", text)
    :as_loaded
  }) catch _ {
    return 1
  }

  0
}

test "a panic doesn't end the program, or lose the unsaved order" with scenarios {
  sim.allow_panics(1)
  scenarios.run(main_with_a_bug, autostart: false, () => {
    process = open_dots()
    press(process, "{move_down}s", "A bug stopped the last change")
    expect screen(process).contains("1 middle") and screen(process).contains("not saved")

    press(process, " \x1b[B\x1b[B \x1b[H \x1b[B s", "Saved")
    saved = scenarios.read_file("dots.order") else panic("nothing was saved")
    expect saved.contains("1  right") and saved.contains("2  middle") and saved.contains("3  left")
  })
}

test "Ctrl-Cs that are typed behind a key that panics still only ask" with scenarios {
  sim.allow_panics(1)
  scenarios.run(main_with_a_bug, autostart: false, () => {
    process = open_dots()
    expect exit_code_after(process, "{move_down}s\x03\x03") is none
    expect screen(process).contains(question)
  })
}

// Only one of its three steps is one of the dots'.
fn other_dots() -> Text { dots.replace("left", "west").replace("right", "east") }

test "a saved order that doesn't fit the design is refused, and left alone" with scenarios {
  with_dots(() => {
    saved = saved_after("")
    scenarios.write_file("dots.design", other_dots())
    expect run_command("dots.design dots.order") == CommandResult {
      exit_code: 1,
      stderr: "sewing_order: dots.order: fewer than half of its steps are in this design. To start afresh, name a new file.\n",
    }

    expect scenarios.read_file("dots.order") == saved
  })
}

test "an order's file that can't be read isn't taken for a missing one" with scenarios {
  with_dots(() => {
    scenarios.write_file("dots.order", [u8(0xff)])
    outcome = run_command("dots.design dots.order")
    expect outcome.exit_code == 1 and outcome.stderr.contains("can't read \"dots.order\"")
  })
}

test "a wrong command line exits with 2" with scenarios {
  with_dots(() => expect run_command("dots.design").exit_code == 2)
}

test "a save leaves the design alone, if it's been moved to ORDER since the start" with scenarios {
  with_dots(() => {
    process = open_dots()
    scenarios.remove_file("dots.design")
    scenarios.write_file("dots.order", dots)
    process.type_text("s")
    scenarios.wait(1s)
    expect scenarios.read_file("dots.order") == dots
    expect screen(process).contains("Couldn't save") and screen(process).contains("not saved")
  })
}

type LostLines = Int where 1 <= it <= 3

// What someone else may leave at ORDER.
type Stray =
  | bytes(List<u8>)
  | the_design
  | other_designs_order(samples.Sample)
  | order_cut_short(lost_lines: LostLines)
  | order_of_the_dots

// A sheet that still has a step is like one from before the others were drawn.
fn Stray.would_open(self) -> Bool { self is :order_of_the_dots | :order_cut_short(1 | 2) }

fn Stray.contents(self) -> List<u8> {
  sheet_of_dots = sheet_of(samples.order_of(dots))
  match self {
    :bytes(any_bytes) => any_bytes
    :the_design => dots.bytes
    :other_designs_order(sample) => sheet_of(sample.order()).into_bytes()
    :order_cut_short(lost_lines) => {
      lines = sheet_of_dots.lines()
      lines[..lines.size - lost_lines].join("\n").into_bytes()
    }
    :order_of_the_dots => sheet_of_dots.into_bytes()
  }
}

test "whenever a file turns up at ORDER, it's only replaced if it would open" (
  stray: Stray,
  opens_saved: Bool,
  saves_first: Bool,
  is_quitting: Bool,
) with scenarios {
  contents = stray.contents()
  with_dots(() => {
    if opens_saved { _ = saved_after("") }
    process = open_dots()
    if saves_first { press(process, "s", "Saved") }
    press(process, move_down, "1 middle")
    scenarios.write_file("dots.order", contents)
    process.type_text(if is_quitting { "qy" } else { "s" })
    scenarios.wait(1s)

    if not stray.would_open() {
      expect scenarios.read_file_bytes("dots.order") == contents
      expect screen(process).contains("Couldn't save") and screen(process).contains("not saved")

      // The order is still there to be saved, once the file is out of the way.
      scenarios.remove_file("dots.order")
      press(process, "s", "Saved")
    }

    expect (scenarios.read_file("dots.order") else "").contains("1  middle")
  })
}

fn has_answered_save(process: HostProcess) -> Bool {
  screen(process).contains("Saved") or screen(process).contains("Couldn't save")
}

test "of two designs that are saved in one new file at once, one is refused" with scenarios {
  with_dots(() => {
    scenarios.write_file("other.design", other_dots())
    other = start_command("other.design dots.order", has_terminal: true)
    press(other, "", "west")
    runs = [open_dots(), other]
    simulate(only: [], () => {
      for process in runs { process.type_text("s") }
      expect becomes_true(30s, () => runs.all(process => has_answered_save(process)))
    })

    saved = scenarios.read_file("dots.order") else panic("nothing was saved")
    expect screen(runs[0]).contains("Saved") == saved.contains("left")
    expect screen(runs[1]).contains("Saved") == saved.contains("west")
  })
}

const bars = """
  thread red #ff0000
  thread blue #0000ff
  shape a red
  SE
  shape b blue at 3,0
  SE
  shape c red at 6,0
  SE
  """

const question = "Save before quitting?"
const regrouped_counts = "1 color change, 2 thread cuts (1 jump), 0 hidden travels"

fn with_bars(story: fn()) {
  scenarios.run(main, autostart: false, files: [("a.design", bars)], story)
}

fn open_bars() -> HostProcess {
  process = start_command("a.design a.order", has_terminal: true)
  press(process, "", "Preview")
  process
}

fn exit_code_after(process: HostProcess, keys: Str) -> Int? {
  process.type_text(keys)
  process.wait_for_exit(1s)
}

fn sheet_of_bars() -> Text {
  scenarios.read_file("a.order") else panic("nothing was saved")
}

test "q and Ctrl-C ask about a sheet that has a shape's old thread, and y replaces it"
    with scenarios {
  with_bars(() => {
    expect exit_code_after(open_bars(), "sq") == 0
    scenarios.write_file("a.design", bars.replace("c red", "c blue"))
    process = open_bars()
    press(process, "q", "saved sheet differs")
    expect screen(process).contains("Saving replaces it")

    process.type_text("\x1b")
    expect becomes_true(5s, () => not screen(process).contains(question))
    press(process, "\x03", "saved sheet differs")
    expect exit_code_after(process, "y") == 0
    expect sheet_of_bars().contains(regrouped_counts)
    expect sheet_of_bars().contains("1  red   #ff0000  step 1\n2  blue  #0000ff  steps 2-3\n")
    expect exit_code_after(open_bars(), "q") == 0
  })
}

test "q asks about an out-of-date sheet after a move is undone, and n leaves it" with scenarios {
  with_bars(() => {
    expect exit_code_after(open_bars(), "sq") == 0
    before = sheet_of_bars()
    scenarios.write_file("a.design", bars.replace("#ff0000", "#cc0000"))
    process = open_bars()
    press(process, "{move_down}uq", "saved sheet differs")
    expect exit_code_after(process, "n") == 0 and sheet_of_bars() == before
  })
}

test "with no sheet yet and no change, q and Ctrl-C end the run and make no file" with scenarios {
  with_bars(() => {
    expect exit_code_after(open_bars(), "q") == 0 and exit_code_after(open_bars(), "\x03") == 130
    expect scenarios.read_file("a.order") is none
  })
}

test "Ctrl-Cs that are typed behind p leave the question up, and y saves the move" with scenarios {
  with_bars(() => {
    process = open_bars()
    press(process, move_down, "1 b")
    expect exit_code_after(process, "p\x03\x03\x03") is none and screen(process).contains(question)
    expect exit_code_after(process, "y") == 0
    expect ["1  b  top", "2  a  top", "3  c  top"].all(step => sheet_of_bars().contains(step))
  })
}

const working = "Working out proposals…"

test "the screen says that proposals are being worked out, until they're there" with scenarios {
  with_bars(() => {
    process = open_bars()
    press(process, "p", "Proposed order")
    output = process.terminal_output()
    (before, after) = output.cut_text(working)
    expect after is not none and screen_after(before + working).contains(working)
    expect not before.contains("Proposed order") and not screen(process).contains("Working")
  })
}

test "keys that are typed behind p take effect afterwards" with scenarios {
  with_bars(() => {
    press(open_bars(), "p\rs", "Saved")
    expect sheet_of_bars().contains(regrouped_counts)
  })
}

const burst_keys: List<Text> = ["p", "p", "\r", "\x1b", "\t", " ", "\x1b[B", "u", "s", "\x03", "z"]

test "each search is announced, and a burst of keys ends as if each had waited its turn" (
  choices: List<u8>,
) with scenarios {
  keys = choices.first_items(8).map(choice => burst_keys[choice % burst_keys.size])
  with_bars(() => {
    patient = start_command("a.design patient.order", has_terminal: true)
    press(patient, "", "Preview")
    var searches = 0
    for key in ["p"] + keys {
      if key == "p" and screen(patient).contains("p propose") { searches += 1 }
      patient.type_text(key)
      scenarios.wait(1s)
      expect not screen(patient).contains("Working")
    }

    hasty = open_bars()
    hasty.type_text("p{keys.join("")}")
    scenarios.wait(5s)
    expect screen(hasty) == screen(patient) and hasty.exit_code() == patient.exit_code()
    expect scenarios.read_file("a.order") == scenarios.read_file("patient.order")
    expect [patient, hasty].all(process => process.terminal_output().count(working) == searches)
  })
}

test "an ORDER that ends in a slash or has no folder is refused" with scenarios {
  with_bars(() => {
    for (name, reason) in [
      ("new/", "ORDER has to name a file, and can't end in a slash"),
      ("missing/a.order", "ORDER is in a folder that doesn't exist"),
    ] {
      process = start_command("a.design {name}", has_terminal: true)
      expect process.wait_for_exit(1s) == 1
      expect process.terminal_output().trim() == "sewing_order: {name}: {reason}"
    }
  })
}

fn changes_to_disk() -> Int { scenarios.main_host().edit_disk(disk => disk.changes_tried) }

test "however ORDER is spelled, a run only starts if it can save, and writes nothing till then"
    with scenarios {
  good_folders = ["", "./", "work/", "work//", "work/../", "/tmp/"]
  bad_folders = ["missing/", "work/missing/", "missing/../", "a.design/", "/missing/"]
  folder = each(good_folders[..] + bad_folders[..])
  name = each("a.order", "new/", "new//", "new/.", "new/..", "./")
  with_bars(() => {
    scenarios.write_file("work/other", "")
    changes = changes_to_disk()
    process = start_command("a.design {folder}{name}", has_terminal: true)
    exit_code = process.wait_for_exit(1s)
    expect changes_to_disk() == changes

    if good_folders.has(folder) and name == "a.order" {
      press(process, "p\ru{move_down}q", question)
      expect changes_to_disk() == changes
      expect exit_code_after(process, "y") == 0 and changes_to_disk() > changes
    } else {
      output = process.terminal_output()
      expect exit_code == 1 and output.contains("{folder}{name}") and not output.contains("\x1b")
    }
  })
}

test "a note in the sheet makes it out of date, and the next save drops it" with scenarios {
  with_bars(() => {
    expect exit_code_after(open_bars(), "sq") == 0
    plain = sheet_of_bars()
    scenarios.write_file("a.order", plain.replace("Steps\n", "Hoop it twice\nSteps\n"))
    process = open_bars()
    press(process, "q", "saved sheet differs")
    expect exit_code_after(process, "y") == 0 and sheet_of_bars() == plain
  })
}

test "a bad detour-limit or one-way is refused with its line's number" with scenarios {
  with_bars(() => {
    cases: List<(Text, Int)> = [
      ("detour-limit 1001\n{bars}", 1),
      ("detour-limit -1\n{bars}", 1),
      ("detour-limit\n{bars}", 1),
      ("detour-limit 8\ndetour-limit 9\n{bars}", 2),
      ("{bars}\ndetour-limit 8", 9),
      ("one-way\n{bars}", 1),
      ("{bars}\none-way yes", 9),
      ("{bars}\none-way\none-way", 10),
    ]

    for (text, line) in cases {
      scenarios.write_file("a.design", text)
      outcome = run_command("a.design a.order")
      expect outcome.exit_code == 1 and outcome.stderr.contains("a.design: line {line}: ")
    }
  })
}

const no_jump = "1 color change, 1 thread cut (0 jumps), 1 hidden travel"

fn with_design(text: Str, story: fn()) {
  scenarios.run(main, autostart: false, files: [("a.design", text)], story)
}

test "a shape that's reversed by hand is saved, and the next run opens with it" with scenarios {
  with_design(samples.cup, () => {
    process = open_bars()
    press(process, "\x1b[Bf", "2 b ←")
    expect screen(process).contains(no_jump)
    press(process, "q", question)
    press(process, "\x1bu", "2 b  ")
    expect not screen(process).contains("←")
    expect exit_code_after(process, "rsq") == 0
    expect step_lines(sheet_of_bars())[1]
      == "2 b top red detour from 6,0 to 5,0 reversed by 1,0 1,2 5,2 5,0 6,0"

    next = open_bars()
    expect screen(next).contains("2 b ←") and exit_code_after(next, "q") == 0
  })
}

test "a sheet from before there were detours opens, and is out of date" with scenarios {
  with_design("detour-limit 0\n{samples.cup}", () => {
    expect exit_code_after(open_bars(), "sq") == 0
    expect step_lines(sheet_of_bars())[1] == "2 b top red jump from 5,0 to 6,0"
    scenarios.write_file("a.design", samples.cup)
    process = open_bars()
    expect screen(process).contains(no_jump)
    press(process, "q", "saved sheet differs")
  })
}

fn cup_with(rows_of_a: Str) -> Text {
  samples.cup.replace("a red\nSE", "a red\n{rows_of_a}").replace("at 5,0", "at 5,0\none-way")
}

const one_jump = "1 color change, 2 thread cuts (1 jump), 0 hidden travels"

test "a proposal turns a shape with its foundation, and one undo turns it back" with scenarios {
  with_design(cup_with("foundation\nES"), () => {
    process = open_bars()
    expect screen(process).contains(one_jump)
    press(process, "p\rs", "Saved")
    expect screen(process).contains(no_jump)
      and step_lines(sheet_of_bars()) == [
        "1 a foundation red start from 0,0 to 0,0 reversed",
        "2 a top red direct from 0,0 to 1,0 reversed",
        "3 b top red detour from 5,0 to 6,0 by 1,0 1,2 5,2 5,0",
        "4 cup top blue change from 1,0 to 5,0",
      ]

    press(process, "u", one_jump)
    expect not screen(process).contains("←")
  })
}

test "a shape that has become one-way opens forward, and stays so" with scenarios {
  with_design(cup_with("foundation\nES"), () => {
    expect exit_code_after(open_bars(), "p\rsq") == 0
    before = sheet_of_bars()
    scenarios.write_file("a.design", cup_with("foundation\none-way\nES"))
    process = open_bars()
    expect screen(process).contains(one_jump) and not screen(process).contains("←")
    press(process, "f", "one-way")
    press(process, "p", "No better order")
    press(process, "q", "saved sheet differs")
    expect exit_code_after(process, "n") == 0 and sheet_of_bars() == before
  })
}

const founded_bars = """
  thread red #ff0000
  thread blue #0000ff
  shape a red
  SE
  shape b blue at 3,0
  foundation
  SE
  shape c red at 6,0
  SE
  """

const save_own_order = "\x1b[Ff \x1b[H s"

const own_order: List<Text> = [
  "1 c top red start from 7,0 to 6,0 reversed",
  "2 a top red jump from 0,0 to 1,0",
  "3 b foundation blue change from 3,0 to 3,0",
  "4 b top blue direct from 3,0 to 4,0",
]

const with_d = founded_bars + "\nshape d blue at 4,0\nfoundation\nSE"
const changed = "The design has changed"

// Saves an order with c reversed and first, and then edits the design. `story` is given the sheet.
fn after_redrawing(redrawn: Str, story: fn(Str)) {
  with_design(founded_bars, () => {
    expect exit_code_after(open_bars(), "{save_own_order}q") == 0
      and step_lines(sheet_of_bars()) == own_order
    scenarios.write_file("a.design", redrawn)
    story(sheet_of_bars())
  })
}

test "added steps go last, the first is selected, and the sheet is left alone" with scenarios {
  after_redrawing(with_d, saved => {
    changes = changes_to_disk()
    process = open_bars()
    expect screen(process).contains("{changed}: 2 steps added, 0 steps dropped.")
    expect screen(process).contains(one_jump) and screen(process).contains("not saved")
    expect selected_step(process) == "5 d"
    press(process, "q", "saved sheet differs")
    expect exit_code_after(process, "n") == 0
    expect sheet_of_bars() == saved and changes_to_disk() == changes
  })
}

test "once an order that was brought up to date is saved, it opens as any other" with scenarios {
  after_redrawing(with_d, _ => {
    expect exit_code_after(open_bars(), "sq") == 0
    expect step_lines(sheet_of_bars())
      == own_order
        + ["5 d foundation blue direct from 4,0 to 4,0", "6 d top blue direct from 4,0 to 5,0"]

    next = open_bars()
    expect not screen(next).contains(changed) and exit_code_after(next, "q") == 0
  })
}

// The steps in the list, as `samples.names` writes them.
fn listed_steps(process: HostProcess) -> Text {
  rows = screen_model.rows_on(frame_after(process.terminal_output()))
  rows
    .map(row => samples.step_name(row.shape, row.layer == "foundation", row.is_reversed))
    .join(" ")
}

const shape_a = "shape a red\nSE\n"
const shape_b = "shape b blue at 3,0\nfoundation\nSE\n"

test "a sheet opens with exactly half of its steps left, and step 1 selected" with scenarios {
  after_redrawing(founded_bars.replace(shape_a, "").replace("foundation\n", ""), _ => {
    process = open_bars()
    expect screen(process).contains("{changed}: 0 steps added, 2 steps dropped.")
    expect selected_step(process) == "1 c" and listed_steps(process) == "c← b"
  })
}

test "a renamed shape opens last and forward, with nothing to undo" with scenarios {
  after_redrawing(founded_bars.replace("shape c", "shape e"), _ => {
    process = open_bars()
    expect screen(process).contains("{changed}: 1 step added, 1 step dropped.")
    expect screen(process).contains("2 color changes, 2 thread cuts (0 jumps), 0 hidden travels")
    press(process, "u", "nothing to undo")
    expect listed_steps(process) == "a _b b e"
  })
}

test "a new bottom shape opens on top, and the preview says so until it's moved" with scenarios {
  after_redrawing(founded_bars.replace(shape_a, "shape ground blue\nS#E\n{shape_a}"), _ => {
    process = open_bars()
    expect selected_step(process) == "5 ground"
    expect screen(process).contains("2 cells differ from the design")
    press(process, " \x1b[H ", "Looks as designed")
  })
}

test "a new foundation is selected before a new shape, and the message goes with the selection"
    with scenarios {
  after_redrawing(with_d.replace("a red\n", "a red\nfoundation\n"), _ => {
    process = open_bars()
    expect listed_steps(process) == "c← _a a _b b _d d" and selected_step(process) == "2 a"
    press(process, "z", "1:1")
    expect screen(process).contains("{changed}: 3 steps added, 0 steps dropped.")
    press(process, "\x1b[B", "Top stitching of a")
    expect not screen(process).contains(changed)
  })
}

test "a long list opens scrolled to the added step" with scenarios {
  many = bars + List.filled_by(60, i => "\nshape s{i} red\n@").join("")
  with_design(many, () => {
    expect exit_code_after(open_bars(), "sq") == 0
    scenarios.write_file("a.design", many + "\nshape new red\n@")
    expect selected_step(open_bars()) == "64 new"
  })
}

fn without_a_and_b() -> Text { founded_bars.replace(shape_a, "").replace(shape_b, "") }

test "a sheet with too few of the design's steps, a repeat or a stray line is refused"
    with scenarios {
  after_redrawing(with_d, saved => {
    heading = "{saved.cut_text("Steps\n").0}Steps\n"
    cases: List<(Text, Text, Text)> = [
      (without_a_and_b(), saved, "fewer than half of its steps"),
      (founded_bars, heading, "doesn't sew each"),
      (with_d, "{saved}{own_order[1]}\n", "doesn't sew each"),
      (with_d, "{saved}check the tension\n", "line 13 isn't a step"),
    ]

    for (redrawn, edited, reason) in cases {
      scenarios.write_file("a.design", redrawn)
      expect refusal_of(edited).contains(reason)
    }
  })
}

test "an earlier version's sheet that turns up during a run is only replaced if it would open"
    with scenarios {
  would_open = each(true, false)
  after_redrawing(if would_open { with_d } else { without_a_and_b() }, saved => {
    scenarios.remove_file("a.order")
    process = open_bars()
    scenarios.write_file("a.order", saved)
    press(process, "s", if would_open { "Saved" } else { "Couldn't save" })
    expect if would_open { step_lines(sheet_of_bars()).size == 6 } else { sheet_of_bars() == saved }
  })
}

test "a change of color alone opens with no message, and is out of date" with scenarios {
  after_redrawing(founded_bars.replace("#ff0000", "#cc0000"), _ => {
    process = open_bars()
    expect listed_steps(process) == "c← a _b b" and not screen(process).contains(changed)
    press(process, "q", "saved sheet differs")
  })
}

const last_save_failed = "The last save failed."

test "q and Ctrl-C ask once a save has failed, though the order was saved before" with scenarios {
  with_design(founded_bars, () => {
    process = open_bars()
    press(process, save_own_order, "Saved")
    scenarios.write_file("a.order", "other text")
    press(process, "s", "Couldn't save")
    press(process, "q", last_save_failed)

    process.type_text("\x1b")
    expect becomes_true(5s, () => not screen(process).contains(question))
    press(process, "\x03", last_save_failed)
    press(process, "y", "Couldn't save")
    expect process.exit_code() is none and sheet_of_bars() == "other text"

    scenarios.remove_file("a.order")
    press(process, "s", "Saved")
    expect step_lines(sheet_of_bars()) == own_order and exit_code_after(process, "q") == 0
  })
}

type SheetOrigin = this_run | earlier_run | no_sheet

test "q and Ctrl-C ask once a save has failed because ORDER's folder is gone" with scenarios {
  (origin, key) = (each(SheetOrigin.all), each("q", "\x03"))
  with_design(founded_bars, () => {
    scenarios.write_file("work/other", "")
    if origin is :earlier_run {
      earlier = start_command("a.design work/a.order", has_terminal: true)
      press(earlier, "", "Preview")
      expect exit_code_after(earlier, "{save_own_order}q") == 0
    }

    process = start_command("a.design work/a.order", has_terminal: true)
    press(process, "", "Preview")
    if origin is :this_run { press(process, save_own_order, "Saved") }
    scenarios.main_host().edit_disk(disk => {
      disk.files.retain((path, _) => not path.starts_with("work/"))
      disk.folders.retain((path, _) => path != "work")
    })

    press(process, "s{key}", last_save_failed)
    expect exit_code_after(process, "n") == 0
  })
}

const usual_message = "Saved the sewing order and its thread list."

const design_warning =
  "Saved, but the design's file has changed. Open it again to update the sheet."

fn with_blue_c() -> Text { founded_bars.replace("c red", "c blue") }

// What was printed once the screen had been put back.
fn parting_words(process: HostProcess) -> Text {
  output = process.terminal_output()
  (output.cut_text("\x1b[?1049l").1 else panic("the screen wasn't put back")).trim()
}

test "s warns that the design's file has changed, unless it's been changed back" with scenarios {
  after_redrawing(founded_bars, saved => {
    process = open_bars()
    scenarios.write_file("a.design", with_blue_c())
    press(process, "s", design_warning)
    if each(false, true) {
      scenarios.write_file("a.design", founded_bars)
      press(process, "s", usual_message)
    }

    expect sheet_of_bars() == saved and exit_code_after(process, "q") == 0
  })
}

test "after y, the warning that the design's file has changed is printed" with scenarios {
  after_redrawing(founded_bars, _ => {
    process = open_bars()
    scenarios.write_file("a.design", with_blue_c())
    if each(false, true) { scenarios.remove_file("a.design") }
    expect exit_code_after(process, "fqy") == 0 and parting_words(process) == design_warning
    expect step_lines(sheet_of_bars())[0] == "1 c top red start from 6,0 to 7,0"
  })
}

// What may have become of the design's file. Each starts from the file as it was loaded.
type DesignEdit =
  | rewritten
  | removed
  | byte_changed(place: u8, byte: u8)
  | byte_added(place: u8, byte: u8)
  | cut_short(place: u8)

fn DesignEdit.contents(self) -> List<u8>? {
  var bytes = copy founded_bars.bytes
  match self {
    :rewritten => {}
    :removed => return none
    :byte_changed(place, byte) => bytes[Int(place) % bytes.size] = byte
    :byte_added(place, byte) => bytes.insert(min(Int(place), bytes.size), byte)
    :cut_short(place) => bytes.truncate(Int(place))
  }

  bytes
}

// Returns whether the design's file now differs from the one that was loaded.
fn DesignEdit.carry_out(self) -> Bool {
  contents = @contents()
  scenarios.remove_file("a.design")
  if contents is some(bytes) { scenarios.write_file("a.design", bytes) }
  contents != some(copy founded_bars.bytes)
}

table Exit     | keys: Str | code: Int {
  q            | "q"       | 0
  ctrl_c       | "\x03"    | 130
  q_and_n      | "fqn"     | 0
  q_and_y      | "fqy"     | 0
  ctrl_c_and_y | "f\x03y"  | 0
}

test "each save writes the order on the screen, and warns exactly if the design's file then differs" (
  edits: List<DesignEdit>,
  last_edit: DesignEdit,
  exit: Exit,
) with scenarios {
  after_redrawing(founded_bars, saved => {
    process = open_bars()
    for design_edit in edits.first_items(4) {
      differs = design_edit.carry_out()
      scenarios.remove_file("a.order")
      process.type_text("s")
      scenarios.wait(1s)
      expect screen(process).contains(if differs { design_warning } else { usual_message })
      expect sheet_of_bars() == saved
    }

    is_warned = last_edit.carry_out() and exit.keys.ends_with("y")
    expect exit_code_after(process, exit.keys) == exit.code
    expect parting_words(process) == if is_warned { design_warning } else { "" }
    expect scenarios.read_file_bytes("a.design") == last_edit.contents()
  })
}

// Opens ORDER, which has to be refused and left alone, and returns the message.
fn refusal_of(edited: Str) -> Text {
  scenarios.write_file("a.order", edited)
  process = start_command("a.design a.order", has_terminal: true)
  expect process.wait_for_exit(1s) == 1 and sheet_of_bars() == edited
  process.terminal_output().trim()
}

// Lines are numbered from 1.
fn with_line(text: Str, number: Int, line: Str) -> Text {
  var lines = text.lines()
  lines[number - 1] = line
  lines.join("\n") + "\n"
}

test "a note under Steps is refused, even if it names a step that the design has gained"
    with scenarios {
  after_redrawing(founded_bars + "\nshape leaf blue at 4,0\nSE", saved => {
    expect refusal_of(saved.replace("Steps\n", "Steps\nadd leaf top stitching\n"))
      == "sewing_order: a.order: line 9 isn't a step, so mend or delete it."

    for note in ["check leaf top tension", "2 leaf top coats", "move leaf top from 4,0 to 5,0"] {
      expect refusal_of("{saved}{note}\n")
        == "sewing_order: a.order: line 13 isn't a step, so mend or delete it."
    }
  })
}

test "a step that's written by hand opens, and is dropped like any other" with scenarios {
  after_redrawing(founded_bars, saved => {
    scenarios.write_file("a.order", with_line(saved, 10, "2. a top"))
    process = open_bars()
    expect listed_steps(process) == "c← a _b b" and not screen(process).contains(changed)

    scenarios.write_file("a.design", founded_bars.replace(shape_a, ""))
    expect screen(open_bars()).contains("{changed}: 0 steps added, 1 step dropped.")
  })
}

test "a save that's refused for a stray line says to mend or delete that line" with scenarios {
  after_redrawing(founded_bars, saved => {
    process = open_bars()
    edited = "{saved}check a top tension\n"
    scenarios.write_file("a.order", edited)
    press(process, "s", "Couldn't save over the file: line 13 isn't a step, so mend or delete it.")
    expect sheet_of_bars() == edited and not screen(process).contains("Move that file")
  })
}

test "a step keeps its direction when its line is reworded" with scenarios {
  (number, line) = each(
    (9, "1 c top dark red start from 7,0 to 6,0 reversed"),
    (9, "1 c top from 7,0 to 6,0 reversed"),
    (9, "1 c top red start from 7,0 to 6,0 reversed, go slowly"),
    (10, "2 a top red jump from 0,0 to 1,0 go slowly"),
  )

  after_redrawing(founded_bars, saved => {
    scenarios.write_file("a.order", with_line(saved, number, line))
    process = open_bars()
    expect listed_steps(process) == "c← a _b b"
    expect exit_code_after(process, "sq") == 0 and sheet_of_bars() == saved
  })
}

test "a line that could mean either direction is refused" with scenarios {
  after_redrawing(founded_bars, saved => {
    expect refusal_of(saved.replace("reversed", "slowly reversed"))
      == "sewing_order: a.order: line 9 could mean either direction, so mend or delete it."
  })
}

test "a thread named reversed and a shape named from open as they were saved" with scenarios {
  (keys, listed) = each(("", "from"), ("f", "from←"))
  with_design("thread reversed #ff0000\nshape from reversed\nSE", () => {
    expect exit_code_after(open_bars(), "{keys}sq") == 0
    process = open_bars()
    expect listed_steps(process) == listed and exit_code_after(process, "q") == 0
  })
}

test "a sheet opens with a note above its title or after it, which a save drops" with scenarios {
  top = each("Order for Mrs Smith\nSewing order", "\nSewing order", "Sewing order for Mrs Smith")
  after_redrawing(founded_bars, saved => {
    scenarios.write_file("a.order", with_line(saved, 1, top))
    process = open_bars()
    press(process, "q", "saved sheet differs")
    expect exit_code_after(process, "y") == 0 and sheet_of_bars() == saved
  })
}

test "a sheet with no title is refused, and so is a design that has one in a comment"
    with scenarios {
  commented = "// Sewing order\n// Steps\n{founded_bars}"
  after_redrawing(commented, saved => {
    expect refusal_of(saved.trim_prefix("Sewing order\n")).contains("isn't a saved sewing order")

    outcome = run_command("a.design a.design")
    expect outcome.exit_code == 1 and outcome.stderr.contains("isn't a saved sewing order")
    expect scenarios.read_file("a.design") == commented
  })
}
