// Opening a sheet that was edited by hand. src/sheet/reader.tests tries many more lines on the
// reader alone.
import server/scenarios { run_command }
import ../samples { bars, founded_bars, shape_a }
import ./program {
  after_redrawing, design_changed, exit_code_after, listed_steps, open, press, refusal_of,
  saved_sheet, screen, with_design, with_own_order,
}

// Lines are numbered from 1.
fn with_line(text: Str, number: Int, line: Str) -> Text {
  var lines = text.lines()
  lines[number - 1] = line
  lines.join("\n") + "\n"
}

test "a note in the sheet makes it out of date, and the next save drops it" with scenarios {
  with_design(bars, () => {
    expect exit_code_after(open(), "sq") == 0
    plain = saved_sheet()
    scenarios.write_file("a.order", plain.replace("Steps\n", "Hoop it twice\nSteps\n"))
    process = open()
    press(process, "q", "saved sheet differs")
    expect exit_code_after(process, "y") == 0 and saved_sheet() == plain
  })
}

test "a sheet with a byte order mark and CRLF line ends opens, and is out of date" with scenarios {
  with_own_order(saved => {
    scenarios.write_file("a.order", "\u{feff}" + saved.replace("\n", "\r\n"))
    process = open()
    expect not screen(process).contains(design_changed)
    press(process, "q", "n leave it")
    expect exit_code_after(process, "y") == 0 and saved_sheet() == saved
  })
}

test "a sheet opens with a note above its title or after it, which a save drops" with scenarios {
  top = each("Order for Mrs Smith\nSewing order", "\nSewing order", "Sewing order for Mrs Smith")
  with_own_order(saved => {
    scenarios.write_file("a.order", with_line(saved, 1, top))
    process = open()
    press(process, "q", "saved sheet differs")
    expect exit_code_after(process, "y") == 0 and saved_sheet() == saved
  })
}

test "a sheet with no title is refused, and so is a design that has one in a comment"
    with scenarios {
  commented = "// Sewing order\n// Steps\n{founded_bars}"
  with_own_order(saved => {
    scenarios.write_file("a.design", commented)
    expect refusal_of(saved.trim_prefix("Sewing order\n")).contains("isn't a saved sewing order")

    outcome = run_command("a.design a.design")
    expect outcome.exit_code == 1 and outcome.stderr.contains("isn't a saved sewing order")
    expect scenarios.read_file("a.design") == commented
  })
}

test "a note under Steps is refused, even if it names a step that the design has gained"
    with scenarios {
  after_redrawing(founded_bars + "\nshape leaf blue at 4,0\nSE", saved => {
    expect refusal_of(saved.replace("Steps\n", "Steps\nadd leaf top stitching\n"))
      == "sewing_order: a.order: line 9 isn't a step, so mend or delete it."

    for note in ["check leaf top tension", "2 leaf top coats", "move leaf top from 4,0 to 5,0"] {
      expect refusal_of("{saved}{note}\n")
        == "sewing_order: a.order: line 13 isn't a step, so mend or delete it."
    }
  })
}

test "a step that's written by hand opens, and is dropped like any other" with scenarios {
  with_own_order(saved => {
    scenarios.write_file("a.order", with_line(saved, 10, "2. a top"))
    process = open()
    expect listed_steps(process) == "c← a _b b" and not screen(process).contains(design_changed)

    scenarios.write_file("a.design", founded_bars.replace(shape_a, ""))
    expect screen(open()).contains("{design_changed}: 0 steps added, 1 step dropped.")
  })
}

test "a step keeps its direction when its line is reworded" with scenarios {
  (number, line) = each(
    (9, "1 c top dark red start from 7,0 to 6,0 reversed"),
    (9, "1 c top from 7,0 to 6,0 reversed"),
    (9, "1 c top red start from 7,0 to 6,0 reversed, go slowly"),
    (10, "2 a top red jump from 0,0 to 1,0 go slowly"),
  )

  with_own_order(saved => {
    scenarios.write_file("a.order", with_line(saved, number, line))
    process = open()
    expect listed_steps(process) == "c← a _b b"
    expect exit_code_after(process, "sq") == 0 and saved_sheet() == saved
  })
}

test "neither a second pair of cells nor swapping the two changes a direction" with scenarios {
  (number, line) =
    each((9, "1 c top from 7,0 to 6,0 reversed from 6,0 to 7,0"), (10, "2 a top from 1,0 to 0,0"))

  with_own_order(saved => {
    scenarios.write_file("a.order", with_line(saved, number, line))
    process = open()
    expect listed_steps(process) == "c← a _b b"
    expect exit_code_after(process, "qy") == 0 and saved_sheet() == saved
  })
}

test "a line that could mean either direction is refused" with scenarios {
  with_own_order(saved => {
    expect refusal_of(saved.replace("reversed", "slowly reversed"))
      == "sewing_order: a.order: line 9 could mean either direction, so mend or delete it."
  })
}

test "a thread named reversed and a shape named from open as they were saved" with scenarios {
  (keys, listed) = each(("", "from"), ("f", "from←"))
  with_design("thread reversed #ff0000\nshape from reversed\nSE", () => {
    expect exit_code_after(open(), "{keys}sq") == 0
    process = open()
    expect listed_steps(process) == listed and exit_code_after(process, "q") == 0
  })
}
