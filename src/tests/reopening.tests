// Carrying on from a saved order, whether or not the design has changed since.
import server/scenarios { CommandResult, run_command }
import ../samples {
  bars, dots, founded_bars, no_jump, one_jump, other_dots, shape_a, step_lines, with_d,
  without_a_and_b,
}
import ./program {
  after_redrawing, changes_to_disk, design_changed, exit_code_after, listed_steps, move_down, open,
  own_order, press, refusal_of, saved_after, saved_sheet, screen, selected_step, with_design,
}

test "the next run carries on from the saved order" with scenarios {
  with_design(dots, () => {
    expect saved_after(move_down)
      .contains("1  blue  #2244cc  step 1\n2  red   #cc2200  steps 2-3\n")
    shown = screen(open())
    expect shown.contains("1 middle") and not shown.contains("not saved")
    expect scenarios.read_file("a.design") == dots
  })
}

test "a sheet isn't shown as saved once the design's colors have been edited" with scenarios {
  with_design(dots, () => {
    _ = saved_after(move_down)
    scenarios.write_file("a.design", dots.replace("#2244cc", "#000088"))
    shown = screen(open())
    expect shown.contains("1 middle") and shown.contains("not saved")
  })
}

test "a change of color alone opens with no message, and is out of date" with scenarios {
  after_redrawing(founded_bars.replace("#ff0000", "#cc0000"), _ => {
    process = open()
    expect listed_steps(process) == "c← a _b b" and not screen(process).contains(design_changed)
    press(process, "q", "saved sheet differs")
  })
}

test "a sheet from before there were detours opens, and is out of date" with scenarios {
  with_design("detour-limit 0\n{samples.cup}", () => {
    expect exit_code_after(open(), "sq") == 0
    expect step_lines(saved_sheet())[1] == "2 b top red jump from 5,0 to 6,0"
    scenarios.write_file("a.design", samples.cup)
    process = open()
    expect screen(process).contains(no_jump)
    press(process, "q", "saved sheet differs")
  })
}

test "added steps go last, the first is selected, and the sheet is left alone" with scenarios {
  after_redrawing(with_d, saved => {
    changes = changes_to_disk()
    process = open()
    expect screen(process).contains("{design_changed}: 2 steps added, 0 steps dropped.")
    expect screen(process).contains(one_jump) and screen(process).contains("not saved")
    expect selected_step(process) == "5 d"
    press(process, "q", "saved sheet differs")
    expect exit_code_after(process, "n") == 0
    expect saved_sheet() == saved and changes_to_disk() == changes
  })
}

test "once an order that was brought up to date is saved, it opens as any other" with scenarios {
  after_redrawing(with_d, _ => {
    expect exit_code_after(open(), "sq") == 0
    expect step_lines(saved_sheet())
      == own_order
        + ["5 d foundation blue direct from 4,0 to 4,0", "6 d top blue direct from 4,0 to 5,0"]

    next = open()
    expect not screen(next).contains(design_changed) and exit_code_after(next, "q") == 0
  })
}

test "a sheet opens with exactly half of its steps left, and step 1 selected" with scenarios {
  after_redrawing(founded_bars.replace(shape_a, "").replace("foundation\n", ""), _ => {
    process = open()
    expect screen(process).contains("{design_changed}: 0 steps added, 2 steps dropped.")
    expect selected_step(process) == "1 c" and listed_steps(process) == "c← b"
  })
}

test "a renamed shape opens last and forward, with nothing to undo" with scenarios {
  after_redrawing(founded_bars.replace("shape c", "shape e"), _ => {
    process = open()
    expect screen(process).contains("{design_changed}: 1 step added, 1 step dropped.")
    expect screen(process).contains("2 color changes, 2 thread cuts (0 jumps), 0 hidden travels")
    press(process, "u", "nothing to undo")
    expect listed_steps(process) == "a _b b e"
  })
}

test "a new bottom shape opens on top, and the preview says so until it's moved" with scenarios {
  after_redrawing(founded_bars.replace(shape_a, "shape ground blue\nS#E\n{shape_a}"), _ => {
    process = open()
    expect selected_step(process) == "5 ground"
    expect screen(process).contains("2 cells differ from the design")
    press(process, " \x1b[H ", "Looks as designed")
  })
}

test "a new foundation is selected before a new shape, and the message goes with the selection"
    with scenarios {
  after_redrawing(with_d.replace("a red\n", "a red\nfoundation\n"), _ => {
    process = open()
    expect listed_steps(process) == "c← _a a _b b _d d" and selected_step(process) == "2 a"
    press(process, "z", "1:1")
    expect screen(process).contains("{design_changed}: 3 steps added, 0 steps dropped.")
    press(process, "\x1b[B", "Top stitching of a")
    expect not screen(process).contains(design_changed)
  })
}

test "a long list opens scrolled to the added step" with scenarios {
  many = bars + List.filled_by(60, i => "\nshape s{i} red\n@").join("")
  with_design(many, () => {
    expect exit_code_after(open(), "sq") == 0
    scenarios.write_file("a.design", many + "\nshape new red\n@")
    expect selected_step(open()) == "64 new"
  })
}

test "a saved order that doesn't fit the design is refused, and left alone" with scenarios {
  with_design(dots, () => {
    saved = saved_after("")
    scenarios.write_file("a.design", other_dots)
    expect run_command("a.design a.order") == CommandResult {
      exit_code: 1,
      stderr: "sewing_order: a.order: fewer than half of its steps are in this design. To start afresh, name a new file.\n",
    }

    expect scenarios.read_file("a.order") == saved
  })
}

test "a sheet with too few of the design's steps, a repeat or a stray line is refused"
    with scenarios {
  after_redrawing(with_d, saved => {
    heading = "{saved.cut_text("Steps\n").0}Steps\n"
    cases: List<(Text, Text, Text)> = [
      (without_a_and_b, saved, "fewer than half of its steps"),
      (founded_bars, heading, "doesn't sew each"),
      (with_d, "{saved}{own_order[1]}\n", "doesn't sew each"),
      (with_d, "{saved}check the tension\n", "line 13 isn't a step"),
    ]

    for (redrawn, edited, reason) in cases {
      scenarios.write_file("a.design", redrawn)
      expect refusal_of(edited).contains(reason)
    }
  })
}
