// These tests run the real main on a simulated machine.
import sim
import server/scenarios { CommandResult, run_command }
import ./samples {
  bars, dots, founded_bars, no_jump, one_jump, other_dots, shape_a, step_lines, with_d,
  without_a_and_b,
}
import ./tests/program {
  after_redrawing, changes_to_disk, exit_code_after, frame_after, listed_steps, move_down, open,
  own_order, press, question, refusal_of, saved_after, saved_sheet, screen, selected_step,
  start_run, with_design, with_own_order,
}

test "a design that's missing or has a mistake is refused" with scenarios {
  with_design(dots, () => {
    expect run_command("other.design a.order") == CommandResult {
      exit_code: 1,
      stderr: "sewing_order: can't read \"other.design\": no such file or folder\n",
    }

    scenarios.write_file("other.design", "\nshape a red")
    expect run_command("other.design a.order") == CommandResult {
      exit_code: 1,
      stderr: "sewing_order: other.design: line 2: no thread of that name is listed above this line\n",
    }
  })
}

test "it says so if there's no terminal" with scenarios {
  with_design(dots, () => {
    outcome = run_command("a.design a.order")
    expect outcome.exit_code == 1 and outcome.stderr.contains("can't use the terminal")
  })
}

test "the next run carries on from the saved order" with scenarios {
  with_design(dots, () => {
    expect saved_after(move_down)
      .contains("1  blue  #2244cc  step 1\n2  red   #cc2200  steps 2-3\n")
    shown = screen(open())
    expect shown.contains("1 middle") and not shown.contains("not saved")
    expect scenarios.read_file("a.design") == dots
  })
}

test "a sheet isn't shown as saved once the design's colors have been edited" with scenarios {
  with_design(dots, () => {
    _ = saved_after(move_down)
    scenarios.write_file("a.design", dots.replace("#2244cc", "#000088"))
    shown = screen(open())
    expect shown.contains("1 middle") and shown.contains("not saved")
  })
}

test "the design can't be named as the file to save in" with scenarios {
  with_design(dots, () => {
    expect run_command("a.design a.design") == CommandResult {
      exit_code: 1,
      stderr: "sewing_order: a.design: it isn't a saved sewing order. To start afresh, name a new file.\n",
    }
  })
}

test "a key that's typed right behind Esc isn't lost" with scenarios {
  with_design(dots, () => press(open(), " \x1b[B\x1bu", "nothing to undo"))
}

// No known design makes a search slip, so this has a bug of its own: it can't save blue first.
fn main_with_a_bug() -> u8 {
  var app = App.new(samples.order_of(dots) catch _ { return 1 })
  _ = run_on_screen(edit app, text => {
    if text.contains("1  blue") { panic("a planted bug") }
    io.save("a.order", text)
    :as_loaded
  }) catch _ {
    return 1
  }

  0
}

test "a panic doesn't end the program, or lose the unsaved order" with scenarios {
  sim.allow_panics(1)
  scenarios.run(main_with_a_bug, autostart: false, () => {
    process = open()
    press(process, "{move_down}s", "A bug stopped the last change")
    expect screen(process).contains("1 middle") and screen(process).contains("not saved")

    press(process, " \x1b[B\x1b[B \x1b[H \x1b[B s", "Saved")
    saved = saved_sheet()
    expect saved.contains("1  right") and saved.contains("2  middle") and saved.contains("3  left")
  })
}

test "Ctrl-Cs that are typed behind a key that panics still only ask" with scenarios {
  sim.allow_panics(1)
  scenarios.run(main_with_a_bug, autostart: false, () => {
    process = open()
    expect exit_code_after(process, "{move_down}s\x03\x03") is none
    expect screen(process).contains(question)
  })
}

test "a saved order that doesn't fit the design is refused, and left alone" with scenarios {
  with_design(dots, () => {
    saved = saved_after("")
    scenarios.write_file("a.design", other_dots)
    expect run_command("a.design a.order") == CommandResult {
      exit_code: 1,
      stderr: "sewing_order: a.order: fewer than half of its steps are in this design. To start afresh, name a new file.\n",
    }

    expect scenarios.read_file("a.order") == saved
  })
}

test "an order's file that can't be read isn't taken for a missing one" with scenarios {
  with_design(dots, () => {
    scenarios.write_file("a.order", [u8(0xff)])
    outcome = run_command("a.design a.order")
    expect outcome.exit_code == 1 and outcome.stderr.contains("can't read \"a.order\"")
  })
}

test "a wrong command line exits with 2" with scenarios {
  with_design(dots, () => expect run_command("a.design").exit_code == 2)
}

const working = "Working out proposals…"

test "the screen says that proposals are being worked out, until they're there" with scenarios {
  with_design(bars, () => {
    process = open()
    press(process, "p", "Proposed order")
    output = process.terminal_output()
    (before, after) = output.cut_text(working)
    expect after is not none and frame_after(before + working).text().contains(working)
    expect not before.contains("Proposed order") and not screen(process).contains("Working")
  })
}

test "keys that are typed behind p take effect afterwards" with scenarios {
  with_design(bars, () => {
    press(open(), "p\rs", "Saved")
    expect saved_sheet().contains(one_jump)
  })
}

const burst_keys: List<Text> = ["p", "p", "\r", "\x1b", "\t", " ", "\x1b[B", "u", "s", "\x03", "z"]

test "each search is announced, and a burst of keys ends as if each had waited its turn" (
  choices: List<u8>,
) with scenarios {
  keys = choices.first_items(8).map(choice => burst_keys[choice % burst_keys.size])
  with_design(bars, () => {
    patient = open(order: "patient.order")
    var searches = 0
    for key in ["p"] + keys {
      if key == "p" and screen(patient).contains("p propose") { searches += 1 }
      patient.type_text(key)
      scenarios.wait(1s)
      expect not screen(patient).contains("Working")
    }

    hasty = open()
    hasty.type_text("p{keys.join("")}")
    scenarios.wait(5s)
    expect screen(hasty) == screen(patient) and hasty.exit_code() == patient.exit_code()
    expect scenarios.read_file("a.order") == scenarios.read_file("patient.order")
    expect [patient, hasty].all(process => process.terminal_output().count(working) == searches)
  })
}

test "an ORDER that ends in a slash or has no folder is refused" with scenarios {
  with_design(bars, () => {
    for (name, reason) in [
      ("new/", "ORDER has to name a file, and can't end in a slash"),
      ("missing/a.order", "ORDER is in a folder that doesn't exist"),
    ] {
      process = start_run(order: name)
      expect process.wait_for_exit(1s) == 1
      expect process.terminal_output().trim() == "sewing_order: {name}: {reason}"
    }
  })
}

test "however ORDER is spelled, a run only starts if it can save, and writes nothing till then"
    with scenarios {
  good_folders = ["", "./", "work/", "work//", "work/../", "/tmp/"]
  bad_folders = ["missing/", "work/missing/", "missing/../", "a.design/", "/missing/"]
  folder = each(good_folders[..] + bad_folders[..])
  name = each("a.order", "new/", "new//", "new/.", "new/..", "./")
  with_design(bars, () => {
    scenarios.write_file("work/other", "")
    changes = changes_to_disk()
    process = start_run(order: "{folder}{name}")
    exit_code = process.wait_for_exit(1s)
    expect changes_to_disk() == changes

    if good_folders.has(folder) and name == "a.order" {
      press(process, "p\ru{move_down}q", question)
      expect changes_to_disk() == changes
      expect exit_code_after(process, "y") == 0 and changes_to_disk() > changes
    } else {
      output = process.terminal_output()
      expect exit_code == 1 and output.contains("{folder}{name}") and not output.contains("\x1b")
    }
  })
}

test "a note in the sheet makes it out of date, and the next save drops it" with scenarios {
  with_design(bars, () => {
    expect exit_code_after(open(), "sq") == 0
    plain = saved_sheet()
    scenarios.write_file("a.order", plain.replace("Steps\n", "Hoop it twice\nSteps\n"))
    process = open()
    press(process, "q", "saved sheet differs")
    expect exit_code_after(process, "y") == 0 and saved_sheet() == plain
  })
}

test "a bad detour-limit or one-way is refused with its line's number" with scenarios {
  with_design(bars, () => {
    cases: List<(Text, Int)> = [
      ("detour-limit 1001\n{bars}", 1),
      ("detour-limit -1\n{bars}", 1),
      ("detour-limit\n{bars}", 1),
      ("detour-limit 8\ndetour-limit 9\n{bars}", 2),
      ("{bars}\ndetour-limit 8", 9),
      ("one-way\n{bars}", 1),
      ("{bars}\none-way yes", 9),
      ("{bars}\none-way\none-way", 10),
    ]

    for (text, line) in cases {
      scenarios.write_file("a.design", text)
      outcome = run_command("a.design a.order")
      expect outcome.exit_code == 1 and outcome.stderr.contains("a.design: line {line}: ")
    }
  })
}

test "a shape that's reversed by hand is saved, and the next run opens with it" with scenarios {
  with_design(samples.cup, () => {
    process = open()
    press(process, "\x1b[Bf", "2 b ←")
    expect screen(process).contains(no_jump)
    press(process, "q", question)
    press(process, "\x1bu", "2 b  ")
    expect not screen(process).contains("←")
    expect exit_code_after(process, "rsq") == 0
    expect step_lines(saved_sheet())[1]
      == "2 b top red detour from 6,0 to 5,0 reversed by 1,0 1,2 5,2 5,0 6,0"

    next = open()
    expect screen(next).contains("2 b ←") and exit_code_after(next, "q") == 0
  })
}

test "a sheet from before there were detours opens, and is out of date" with scenarios {
  with_design("detour-limit 0\n{samples.cup}", () => {
    expect exit_code_after(open(), "sq") == 0
    expect step_lines(saved_sheet())[1] == "2 b top red jump from 5,0 to 6,0"
    scenarios.write_file("a.design", samples.cup)
    process = open()
    expect screen(process).contains(no_jump)
    press(process, "q", "saved sheet differs")
  })
}

fn cup_with(rows_of_a: Str) -> Text {
  samples.cup.replace("a red\nSE", "a red\n{rows_of_a}").replace("at 5,0", "at 5,0\none-way")
}

test "a proposal turns a shape with its foundation, and one undo turns it back" with scenarios {
  with_design(cup_with("foundation\nES"), () => {
    process = open()
    expect screen(process).contains(one_jump)
    press(process, "p\rs", "Saved")
    expect screen(process).contains(no_jump)
      and step_lines(saved_sheet()) == [
        "1 a foundation red start from 0,0 to 0,0 reversed",
        "2 a top red direct from 0,0 to 1,0 reversed",
        "3 b top red detour from 5,0 to 6,0 by 1,0 1,2 5,2 5,0",
        "4 cup top blue change from 1,0 to 5,0",
      ]

    press(process, "u", one_jump)
    expect not screen(process).contains("←")
  })
}

test "a shape that has become one-way opens forward, and stays so" with scenarios {
  with_design(cup_with("foundation\nES"), () => {
    expect exit_code_after(open(), "p\rsq") == 0
    before = saved_sheet()
    scenarios.write_file("a.design", cup_with("foundation\none-way\nES"))
    process = open()
    expect screen(process).contains(one_jump) and not screen(process).contains("←")
    press(process, "f", "one-way")
    press(process, "p", "No better order")
    press(process, "q", "saved sheet differs")
    expect exit_code_after(process, "n") == 0 and saved_sheet() == before
  })
}

const changed = "The design has changed"

test "added steps go last, the first is selected, and the sheet is left alone" with scenarios {
  after_redrawing(with_d, saved => {
    changes = changes_to_disk()
    process = open()
    expect screen(process).contains("{changed}: 2 steps added, 0 steps dropped.")
    expect screen(process).contains(one_jump) and screen(process).contains("not saved")
    expect selected_step(process) == "5 d"
    press(process, "q", "saved sheet differs")
    expect exit_code_after(process, "n") == 0
    expect saved_sheet() == saved and changes_to_disk() == changes
  })
}

test "once an order that was brought up to date is saved, it opens as any other" with scenarios {
  after_redrawing(with_d, _ => {
    expect exit_code_after(open(), "sq") == 0
    expect step_lines(saved_sheet())
      == own_order
        + ["5 d foundation blue direct from 4,0 to 4,0", "6 d top blue direct from 4,0 to 5,0"]

    next = open()
    expect not screen(next).contains(changed) and exit_code_after(next, "q") == 0
  })
}

test "a sheet opens with exactly half of its steps left, and step 1 selected" with scenarios {
  after_redrawing(founded_bars.replace(shape_a, "").replace("foundation\n", ""), _ => {
    process = open()
    expect screen(process).contains("{changed}: 0 steps added, 2 steps dropped.")
    expect selected_step(process) == "1 c" and listed_steps(process) == "c← b"
  })
}

test "a renamed shape opens last and forward, with nothing to undo" with scenarios {
  after_redrawing(founded_bars.replace("shape c", "shape e"), _ => {
    process = open()
    expect screen(process).contains("{changed}: 1 step added, 1 step dropped.")
    expect screen(process).contains("2 color changes, 2 thread cuts (0 jumps), 0 hidden travels")
    press(process, "u", "nothing to undo")
    expect listed_steps(process) == "a _b b e"
  })
}

test "a new bottom shape opens on top, and the preview says so until it's moved" with scenarios {
  after_redrawing(founded_bars.replace(shape_a, "shape ground blue\nS#E\n{shape_a}"), _ => {
    process = open()
    expect selected_step(process) == "5 ground"
    expect screen(process).contains("2 cells differ from the design")
    press(process, " \x1b[H ", "Looks as designed")
  })
}

test "a new foundation is selected before a new shape, and the message goes with the selection"
    with scenarios {
  after_redrawing(with_d.replace("a red\n", "a red\nfoundation\n"), _ => {
    process = open()
    expect listed_steps(process) == "c← _a a _b b _d d" and selected_step(process) == "2 a"
    press(process, "z", "1:1")
    expect screen(process).contains("{changed}: 3 steps added, 0 steps dropped.")
    press(process, "\x1b[B", "Top stitching of a")
    expect not screen(process).contains(changed)
  })
}

test "a long list opens scrolled to the added step" with scenarios {
  many = bars + List.filled_by(60, i => "\nshape s{i} red\n@").join("")
  with_design(many, () => {
    expect exit_code_after(open(), "sq") == 0
    scenarios.write_file("a.design", many + "\nshape new red\n@")
    expect selected_step(open()) == "64 new"
  })
}

test "a sheet with too few of the design's steps, a repeat or a stray line is refused"
    with scenarios {
  after_redrawing(with_d, saved => {
    heading = "{saved.cut_text("Steps\n").0}Steps\n"
    cases: List<(Text, Text, Text)> = [
      (without_a_and_b, saved, "fewer than half of its steps"),
      (founded_bars, heading, "doesn't sew each"),
      (with_d, "{saved}{own_order[1]}\n", "doesn't sew each"),
      (with_d, "{saved}check the tension\n", "line 13 isn't a step"),
    ]

    for (redrawn, edited, reason) in cases {
      scenarios.write_file("a.design", redrawn)
      expect refusal_of(edited).contains(reason)
    }
  })
}

test "a change of color alone opens with no message, and is out of date" with scenarios {
  after_redrawing(founded_bars.replace("#ff0000", "#cc0000"), _ => {
    process = open()
    expect listed_steps(process) == "c← a _b b" and not screen(process).contains(changed)
    press(process, "q", "saved sheet differs")
  })
}

// Lines are numbered from 1.
fn with_line(text: Str, number: Int, line: Str) -> Text {
  var lines = text.lines()
  lines[number - 1] = line
  lines.join("\n") + "\n"
}

test "a note under Steps is refused, even if it names a step that the design has gained"
    with scenarios {
  after_redrawing(founded_bars + "\nshape leaf blue at 4,0\nSE", saved => {
    expect refusal_of(saved.replace("Steps\n", "Steps\nadd leaf top stitching\n"))
      == "sewing_order: a.order: line 9 isn't a step, so mend or delete it."

    for note in ["check leaf top tension", "2 leaf top coats", "move leaf top from 4,0 to 5,0"] {
      expect refusal_of("{saved}{note}\n")
        == "sewing_order: a.order: line 13 isn't a step, so mend or delete it."
    }
  })
}

test "a step that's written by hand opens, and is dropped like any other" with scenarios {
  with_own_order(saved => {
    scenarios.write_file("a.order", with_line(saved, 10, "2. a top"))
    process = open()
    expect listed_steps(process) == "c← a _b b" and not screen(process).contains(changed)

    scenarios.write_file("a.design", founded_bars.replace(shape_a, ""))
    expect screen(open()).contains("{changed}: 0 steps added, 1 step dropped.")
  })
}

test "a step keeps its direction when its line is reworded" with scenarios {
  (number, line) = each(
    (9, "1 c top dark red start from 7,0 to 6,0 reversed"),
    (9, "1 c top from 7,0 to 6,0 reversed"),
    (9, "1 c top red start from 7,0 to 6,0 reversed, go slowly"),
    (10, "2 a top red jump from 0,0 to 1,0 go slowly"),
  )

  with_own_order(saved => {
    scenarios.write_file("a.order", with_line(saved, number, line))
    process = open()
    expect listed_steps(process) == "c← a _b b"
    expect exit_code_after(process, "sq") == 0 and saved_sheet() == saved
  })
}

test "a line that could mean either direction is refused" with scenarios {
  with_own_order(saved => {
    expect refusal_of(saved.replace("reversed", "slowly reversed"))
      == "sewing_order: a.order: line 9 could mean either direction, so mend or delete it."
  })
}

test "a thread named reversed and a shape named from open as they were saved" with scenarios {
  (keys, listed) = each(("", "from"), ("f", "from←"))
  with_design("thread reversed #ff0000\nshape from reversed\nSE", () => {
    expect exit_code_after(open(), "{keys}sq") == 0
    process = open()
    expect listed_steps(process) == listed and exit_code_after(process, "q") == 0
  })
}

test "a sheet opens with a note above its title or after it, which a save drops" with scenarios {
  top = each("Order for Mrs Smith\nSewing order", "\nSewing order", "Sewing order for Mrs Smith")
  with_own_order(saved => {
    scenarios.write_file("a.order", with_line(saved, 1, top))
    process = open()
    press(process, "q", "saved sheet differs")
    expect exit_code_after(process, "y") == 0 and saved_sheet() == saved
  })
}

test "a sheet with no title is refused, and so is a design that has one in a comment"
    with scenarios {
  commented = "// Sewing order\n// Steps\n{founded_bars}"
  with_own_order(saved => {
    scenarios.write_file("a.design", commented)
    expect refusal_of(saved.trim_prefix("Sewing order\n")).contains("isn't a saved sewing order")

    outcome = run_command("a.design a.design")
    expect outcome.exit_code == 1 and outcome.stderr.contains("isn't a saved sewing order")
    expect scenarios.read_file("a.design") == commented
  })
}
