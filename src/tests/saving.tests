// What a save writes, and which files it may replace.
import sim
import tasks
import server/scenarios { HostProcess, becomes_true }
import ../samples { dots, other_dots, sheet_of, step_lines, with_d, without_a_and_b }
import ../sheet
import ./bench { Bench, down }
import ./program {
  after_redrawing, move_down, open, press, saved_after, saved_sheet, screen, with_design,
  with_own_order,
}

test "s saves the order on the screen, which is then shown as saved until it changes" {
  var bench = Bench()
  expect bench.press(" {down} ").contains("not saved")
  expect not bench.press("s").contains("not saved")
  [saved] = bench.sheets else panic("it should be saved once")
  expect saved.contains("1  spot   foundation") and saved.contains("2  left   top")
  expect bench.press("u").contains("not saved")
  expect not bench.press("r").contains("not saved")
}

test "whatever is pressed, what's saved is what was on the screen" (
  sample: samples.Sample,
  choices: List<u8>,
) {
  var bench = Bench.of(sample.order())
  _ = bench.frame()
  for choice in choices.first_items(60) {
    (before, sheet_count) = (bench.app.shown(), bench.sheets.size)
    events = bench.session.active_events()
    bench.session.send_event(events[choice % events.size])
    _ = bench.frame()
    if bench.sheets.size > sheet_count {
      expect sheet.read(bench.sheets[sheet_count], before.order.design).order.steps
        == before.order.steps
    }

    if bench.session.has_quit() { return }
  }
}

test "whatever fails during a save, the file has the old order or the new one" with scenarios {
  with_design(dots, () => {
    before = saved_after("")
    after = saved_after(move_down)
    scenarios.write_file("a.order", before)

    process = open()
    simulate(() => {
      process.type_text("{move_down}s")
      scenarios.wait(2s)
    })

    was_told_saved = screen(process).contains("Saved")
    scenarios.power_loss()
    found = scenarios.read_file("a.order")
    expect found == after or (found == before and not was_told_saved)
  })
}

test "two runs that save at once leave one whole order" with scenarios {
  with_design(dots, () => {
    sheets = [saved_after(""), saved_after(move_down)]
    scenarios.remove_file("a.order")
    runs = [open(), open()]

    // Otherwise the simulator may hold up a save for longer than `press` waits.
    sim.set_max_delay(100ms)
    _ = simulate(
      only: [],
      () => tasks.map_index(2, i => press(runs[i], ["s", "{move_down}s"][i], "Saved")),
    )
    expect sheets.has(scenarios.read_file("a.order") else "")
  })
}

test "a save leaves the design alone, if it's been moved to ORDER since the start" with scenarios {
  with_design(dots, () => {
    process = open()
    scenarios.remove_file("a.design")
    scenarios.write_file("a.order", dots)
    process.type_text("s")
    scenarios.wait(1s)
    expect scenarios.read_file("a.order") == dots
    expect screen(process).contains("Couldn't save") and screen(process).contains("not saved")
  })
}

type LostLines = Int where 1 <= it <= 3

// What someone else may leave at ORDER.
type Stray =
  | bytes(List<u8>)
  | the_design
  | other_designs_order(samples.Sample)
  | order_cut_short(lost_lines: LostLines)
  | order_of_the_dots

// A sheet that still has a step is like one from before the others were drawn.
fn Stray.would_open(self) -> Bool { self is :order_of_the_dots | :order_cut_short(1 | 2) }

fn Stray.contents(self) -> List<u8> {
  sheet_of_dots = sheet_of(samples.order_of(dots))
  match self {
    :bytes(any_bytes) => any_bytes
    :the_design => dots.bytes
    :other_designs_order(sample) => sheet_of(sample.order()).into_bytes()
    :order_cut_short(lost_lines) => {
      lines = sheet_of_dots.lines()
      lines[..lines.size - lost_lines].join("\n").into_bytes()
    }
    :order_of_the_dots => sheet_of_dots.into_bytes()
  }
}

test "whenever a file turns up at ORDER, it's only replaced if it would open" (
  stray: Stray,
  opens_saved: Bool,
  saves_first: Bool,
  is_quitting: Bool,
) with scenarios {
  contents = stray.contents()
  with_design(dots, () => {
    if opens_saved { _ = saved_after("") }
    process = open()
    if saves_first { press(process, "s", "Saved") }
    press(process, move_down, "1 middle")
    scenarios.write_file("a.order", contents)
    process.type_text(if is_quitting { "qy" } else { "s" })
    scenarios.wait(1s)

    if not stray.would_open() {
      expect scenarios.read_file_bytes("a.order") == contents
      expect screen(process).contains("Couldn't save") and screen(process).contains("not saved")

      // The order is still there to be saved, once the file is out of the way.
      scenarios.remove_file("a.order")
      press(process, "s", "Saved")
    }

    expect (scenarios.read_file("a.order") else "").contains("1  middle")
  })
}

test "an earlier version's sheet that turns up during a run is only replaced if it would open"
    with scenarios {
  would_open = each(true, false)
  after_redrawing(if would_open { with_d } else { without_a_and_b }, saved => {
    scenarios.remove_file("a.order")
    process = open()
    scenarios.write_file("a.order", saved)
    press(process, "s", if would_open { "Saved" } else { "Couldn't save" })
    expect if would_open { step_lines(saved_sheet()).size == 6 } else { saved_sheet() == saved }
  })
}

test "a save that's refused for a stray line says to mend or delete that line" with scenarios {
  with_own_order(saved => {
    process = open()
    edited = "{saved}check a top tension\n"
    scenarios.write_file("a.order", edited)
    press(process, "s", "Couldn't save over the file: line 13 isn't a step, so mend or delete it.")
    expect saved_sheet() == edited and not screen(process).contains("Move that file")
  })
}

fn has_answered_save(process: HostProcess) -> Bool {
  screen(process).contains("Saved") or screen(process).contains("Couldn't save")
}

test "of two designs that are saved in one new file at once, one is refused" with scenarios {
  with_design(dots, () => {
    scenarios.write_file("other.design", other_dots)
    other = open("other.design")
    expect screen(other).contains("west")
    runs = [open(), other]
    simulate(only: [], () => {
      for process in runs { process.type_text("s") }
      expect becomes_true(30s, () => runs.all(process => has_answered_save(process)))
    })

    saved = saved_sheet()
    expect screen(runs[0]).contains("Saved") == saved.contains("left")
    expect screen(runs[1]).contains("Saved") == saved.contains("west")
  })
}
