// These tests run the real main on a simulated machine.
import extra/tui
import server/scenarios { CommandResult, HostProcess, becomes_true, run_command, start_command }

const dots = """
  thread red #cc2200
  thread blue #2244cc
  shape left red
    @
  shape middle blue at 2,0
    @
  shape right red at 4,0
    @
  """

fn with_dots(story: fn()) {
  scenarios.run(main, autostart: false, files: [("dots.design", dots)], story)
}

fn screen(process: HostProcess) -> Text {
  var pane = tui.Pane.new(80, 24, 0)
  _ = pane.push(process.terminal_output().bytes)
  pane.frame(0).text()
}

// Types the keys, and waits for the screen to show the text.
fn press(process: HostProcess, keys: Str, expected: Str) {
  process.type_text(keys)
  expect becomes_true(5s, () => screen(process).contains(expected))
}

fn open_dots() -> HostProcess {
  process = start_command("dots.design", has_terminal: true)
  press(process, "", "middle")
  process
}

test "the design is shown until q is pressed" with scenarios {
  with_dots(() => {
    process = open_dots()
    process.type_text("q")
    expect process.wait_for_exit(1s) == 0
  })
}

test "Ctrl-C isn't a success" with scenarios {
  with_dots(() => {
    process = open_dots()
    process.type_text("\x03")
    expect process.wait_for_exit(1s) == 130
  })
}

test "a design that's missing or has a mistake is refused" with scenarios {
  with_dots(() => {
    expect run_command("other.design") == CommandResult {
      exit_code: 1,
      stderr: "sewing_order: can't read \"other.design\": no such file or folder\n",
    }

    scenarios.write_file("other.design", "\nshape a red")
    expect run_command("other.design") == CommandResult {
      exit_code: 1,
      stderr: "sewing_order: other.design: line 2: no thread of that name is listed above this line\n",
    }
  })
}

test "it says so if there's no terminal" with scenarios {
  with_dots(() => {
    outcome = run_command("dots.design")
    expect outcome.exit_code == 1 and outcome.stderr.contains("can't use the terminal")
  })
}
