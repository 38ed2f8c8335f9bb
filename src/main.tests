// What a run needs in order to start, and what comes of a panic. The other tests of the whole
// program are in src/tests/, by subject.
import sim
import server/scenarios { CommandResult, run_command }
import ./samples { bars, dots, founded_bars }
import ./tests/program {
  changes_to_disk, exit_code_after, move_down, open, press, question, saved_sheet, screen,
  start_run, with_design,
}

test "a wrong command line exits with 2" with scenarios {
  with_design(dots, () => expect run_command("a.design").exit_code == 2)
}

test "it says so if there's no terminal" with scenarios {
  with_design(dots, () => {
    outcome = run_command("a.design a.order")
    expect outcome.exit_code == 1 and outcome.stderr.contains("can't use the terminal")
  })
}

test "a design that's missing or has a mistake is refused" with scenarios {
  with_design(dots, () => {
    expect run_command("other.design a.order") == CommandResult {
      exit_code: 1,
      stderr: "sewing_order: can't read \"other.design\": no such file or folder\n",
    }

    scenarios.write_file("other.design", "\nshape a red")
    expect run_command("other.design a.order") == CommandResult {
      exit_code: 1,
      stderr: "sewing_order: other.design: line 2: no thread of that name is listed above this line\n",
    }
  })
}

test "a design that isn't UTF-8 is refused, even for a byte in a comment" with scenarios {
  with_design(founded_bars, () => {
    scenarios.write_file("d", concat(["// caf", [u8(0xe9)], "\n", founded_bars]))
    expect run_command("d a.order") == CommandResult {
      exit_code: 1,
      stderr: "sewing_order: can't read \"d\": it isn't UTF-8 text\n",
    }

    expect scenarios.read_file("a.order") is none
  })
}

test "a bad detour-limit or one-way is refused with its line's number" with scenarios {
  with_design(bars, () => {
    cases: List<(Text, Int)> = [
      ("detour-limit 1001\n{bars}", 1),
      ("detour-limit -1\n{bars}", 1),
      ("detour-limit\n{bars}", 1),
      ("detour-limit 8\ndetour-limit 9\n{bars}", 2),
      ("{bars}\ndetour-limit 8", 9),
      ("one-way\n{bars}", 1),
      ("{bars}\none-way yes", 9),
      ("{bars}\none-way\none-way", 10),
    ]

    for (text, line) in cases {
      scenarios.write_file("a.design", text)
      outcome = run_command("a.design a.order")
      expect outcome.exit_code == 1 and outcome.stderr.contains("a.design: line {line}: ")
    }
  })
}

test "the design can't be named as the file to save in" with scenarios {
  with_design(dots, () => {
    expect run_command("a.design a.design") == CommandResult {
      exit_code: 1,
      stderr: "sewing_order: a.design: it isn't a saved sewing order. To start afresh, name a new file.\n",
    }
  })
}

test "an order's file that can't be read isn't taken for a missing one" with scenarios {
  with_design(dots, () => {
    scenarios.write_file("a.order", [u8(0xff)])
    outcome = run_command("a.design a.order")
    expect outcome.exit_code == 1 and outcome.stderr.contains("can't read \"a.order\"")
  })
}

test "an ORDER that ends in a slash or has no folder is refused" with scenarios {
  with_design(bars, () => {
    for (name, reason) in [
      ("new/", "ORDER has to name a file, and can't end in a slash"),
      ("missing/a.order", "ORDER is in a folder that doesn't exist"),
    ] {
      process = start_run(order: name)
      expect process.wait_for_exit(1s) == 1
      expect process.terminal_output().trim() == "sewing_order: {name}: {reason}"
    }
  })
}

test "however ORDER is spelled, a run only starts if it can save, and writes nothing till then"
    with scenarios {
  good_folders = ["", "./", "work/", "work//", "work/../", "/tmp/"]
  bad_folders = ["missing/", "work/missing/", "missing/../", "a.design/", "/missing/"]
  folder = each(good_folders[..] + bad_folders[..])
  name = each("a.order", "new/", "new//", "new/.", "new/..", "./")
  with_design(bars, () => {
    scenarios.write_file("work/other", "")
    changes = changes_to_disk()
    process = start_run(order: "{folder}{name}")
    exit_code = process.wait_for_exit(1s)
    expect changes_to_disk() == changes

    if good_folders.has(folder) and name == "a.order" {
      press(process, "p\ru{move_down}q", question)
      expect changes_to_disk() == changes
      expect exit_code_after(process, "y") == 0 and changes_to_disk() > changes
    } else {
      output = process.terminal_output()
      expect exit_code == 1 and output.contains("{folder}{name}") and not output.contains("\x1b")
    }
  })
}

// No known design makes a search slip, so this has a bug of its own: it can't save blue first.
fn main_with_a_bug() -> u8 {
  var app = App.new(samples.order_of(dots) catch _ { return 1 })
  _ = run_on_screen(edit app, text => {
    if text.contains("1  blue") { panic("a planted bug") }
    io.save("a.order", text)
    :as_loaded
  }) catch _ {
    return 1
  }

  0
}

test "a panic doesn't end the program, or lose the unsaved order" with scenarios {
  sim.allow_panics(1)
  scenarios.run(main_with_a_bug, autostart: false, () => {
    process = open()
    press(process, "{move_down}s", "A bug stopped the last change")
    expect screen(process).contains("1 middle") and screen(process).contains("not saved")

    press(process, " \x1b[B\x1b[B \x1b[H \x1b[B s", "Saved")
    saved = saved_sheet()
    expect saved.contains("1  right") and saved.contains("2  middle") and saved.contains("3  left")
  })
}

test "Ctrl-Cs that are typed behind a key that panics still only ask" with scenarios {
  sim.allow_panics(1)
  scenarios.run(main_with_a_bug, autostart: false, () => {
    process = open()
    expect exit_code_after(process, "{move_down}s\x03\x03") is none
    expect screen(process).contains(question)
  })
}
