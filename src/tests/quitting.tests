// When q and Ctrl-C end the run, and when and why they ask first.
import server/scenarios
import ../samples { bars, dots, founded_bars, one_jump, step_lines }
import ./bench { Bench, down, escape, patches }
import ./program {
  escape_from_question, exit_code_after, move_down, open, own_order, press, question,
  save_own_order, saved_sheet, screen, with_design,
}

test "the design is shown until q is pressed" with scenarios {
  with_design(dots, () => {
    process = open()
    expect screen(process).contains("middle") and exit_code_after(process, "q") == 0
  })
}

test "Ctrl-C isn't a success" with scenarios {
  with_design(dots, () => expect exit_code_after(open(), "\x03") == 130)
}

test "with no sheet yet and no change, q and Ctrl-C end the run and make no file" with scenarios {
  with_design(bars, () => {
    expect exit_code_after(open(), "q") == 0 and exit_code_after(open(), "\x03") == 130
    expect scenarios.read_file("a.order") is none
  })
}

test "a signal ends the program, and saves nothing" with scenarios {
  with_design(dots, () => {
    process = open()
    press(process, move_down, "1 middle")
    if each(false, true) { press(process, "\x03\x03", question) }
    process.signal(:term)
    expect process.wait_for_exit(6s) == 143 and scenarios.read_file("a.order") is none
  })
}

test "q and Ctrl-C ask before changes are lost" {
  var bench = Bench()
  expect bench.press(" {down}" + each(" q", " \x03", "\x03")).contains("Save before quitting?")
  expect not bench.press(escape).contains("Save before quitting?") and not bench.session.has_quit()
  expect bench.order_after("") == "_spot left spot right"

  answer = each("y", "n")
  _ = bench.press("q{answer}")
  expect bench.session.has_quit() and bench.sheets.size == if answer == "y" { 1 } else { 0 }
}

test "q and Ctrl-C ask about a sheet that has a shape's old thread, and y replaces it"
    with scenarios {
  with_design(bars, () => {
    expect exit_code_after(open(), "sq") == 0
    scenarios.write_file("a.design", bars.replace("c red", "c blue"))
    process = open()
    press(process, "q", "saved sheet differs")
    expect screen(process).contains("Saving replaces it")

    escape_from_question(process)
    press(process, "\x03", "saved sheet differs")
    expect exit_code_after(process, "y") == 0
    expect saved_sheet().contains(one_jump)
    expect saved_sheet().contains("1  red   #ff0000  step 1\n2  blue  #0000ff  steps 2-3\n")
    expect exit_code_after(open(), "q") == 0
  })
}

test "q asks about an out-of-date sheet after a move is undone, and n leaves it" with scenarios {
  with_design(bars, () => {
    expect exit_code_after(open(), "sq") == 0
    before = saved_sheet()
    scenarios.write_file("a.design", bars.replace("#ff0000", "#cc0000"))
    process = open()
    press(process, "{move_down}uq", "saved sheet differs")
    expect exit_code_after(process, "n") == 0 and saved_sheet() == before
  })
}

const last_save_failed = "The last save failed."

test "q and Ctrl-C ask once a save has failed, though the order was saved before" with scenarios {
  with_design(founded_bars, () => {
    process = open()
    press(process, save_own_order, "Saved")
    scenarios.write_file("a.order", "other text")
    press(process, "s", "Couldn't save")
    press(process, "q", last_save_failed)

    escape_from_question(process)
    press(process, "\x03", last_save_failed)
    press(process, "y", "Couldn't save")
    expect process.exit_code() is none and saved_sheet() == "other text"

    scenarios.remove_file("a.order")
    press(process, "s", "Saved")
    expect step_lines(saved_sheet()) == own_order and exit_code_after(process, "q") == 0
  })
}

test "after a failed save, n quits anyway, or discards any changes since" with scenarios {
  with_design(founded_bars, () => {
    process = open()
    press(process, save_own_order, "Saved")
    scenarios.write_file("a.order", "other text")
    press(process, "s", "Couldn't save")
    expect screen(process).lines()[21..23].join(" ")
      == "Couldn't save over the file: it isn't a saved sewing order. Move that file away first."
    press(process, "q", "n quit anyway")
    escape_from_question(process)
    press(process, "fq", "n discard them")
    expect exit_code_after(process, "n") == 0 and saved_sheet() == "other text"
  })
}

type SheetOrigin = this_run | earlier_run | no_sheet

test "q and Ctrl-C ask once a save has failed because ORDER's folder is gone" with scenarios {
  (origin, key) = (each(SheetOrigin.all), each("q", "\x03"))
  with_design(founded_bars, () => {
    scenarios.write_file("work/other", "")
    if origin is :earlier_run {
      expect exit_code_after(open(order: "work/a.order"), "{save_own_order}q") == 0
    }

    process = open(order: "work/a.order")
    if origin is :this_run { press(process, save_own_order, "Saved") }
    scenarios.main_host().edit_disk(disk => {
      disk.files.retain((path, _) => not path.starts_with("work/"))
      disk.folders.retain((path, _) => path != "work")
    })

    press(process, "s{key}", last_save_failed)
    expect exit_code_after(process, "n") == 0
  })
}

test "a save that fails is reported, and doesn't quit" {
  var bench = Bench()
  bench.is_read_only = true
  screen = bench.press(" {down} " + each("s", "qy"))
  expect screen.contains("Couldn't save")
    and screen.contains("denied")
    and screen.contains("not saved")
  expect not bench.session.has_quit()
}

test "q asks after a failed save is undone, since the file may have the order that was undone" {
  var bench = Bench()
  _ = bench.press("s {down} ")
  bench.is_read_only = true
  expect bench.press("suq").contains("Save before quitting?") and not bench.session.has_quit()
}

test "after a failed save of an order that never changed, no key ends the run" {
  var bench = Bench()
  bench.is_read_only = true
  _ = bench.press("s{Char(u8(each(0..128)))}")
  expect not bench.session.has_quit()
}

table Deed    | keys: Str {
  move_down   | " \x1b[B "
  move_up     | " \x1b[A "
  turn        | "f"
  regroup     | "p\r"
  undo        | "u"
  redo        | "r"
  save        | "s"
  failed_save | "s"
}

fn Bench.carry_out(edit self, deeds: [Deed]) {
  for deed in deeds {
    @is_read_only = deed is :failed_save
    _ = @press(deed.keys)
  }
}

fn sheet_of_patches() -> Text { samples.sheet_of(samples.order_of(patches)) }

// `found` is what the run finds at ORDER.
fn check_quitting(found: Str?, deeds: [Deed], key: Str) {
  opening = samples.order_of(patches)
  var bench = Bench.of(opening, found)
  var kept = opening.steps, has_failed = false
  for deed in deeds {
    bench.carry_out([deed])
    if deed is :save { kept = bench.app.plan.order.steps }
    if deed is :save | :failed_save { has_failed = deed is :failed_save }
  }

  screen = bench.press(key)
  reason = if bench.app.plan.order.steps != kept {
    "Your changes to the order aren't saved."
  } else if found is some(text) and text != sheet_of_patches() and not deeds.has(:save) {
    "The saved sheet differs"
  } else if has_failed {
    "The last save failed."
  } else {
    expect bench.session.has_quit()
    return
  }

  expect screen.contains("Save before quitting?") and not bench.session.has_quit()
  expect screen.contains(reason)
}

// An edited design, a note and another editor's line ends all come to a difference in some byte.
test "q and Ctrl-C never leave a wrong sheet unasked, and don't ask about the right one" (
  deeds: List<Deed>,
  place: u16,
) {
  right = sheet_of_patches()
  at = Int(place) % right.size
  (added, changed) = ("{right[..at]} {right[at..]}", "{right[..at]}?{right[at + 1..]}")
  sheets: List<Text?> = [none, right, added, changed]
  for found in sheets {
    for key in ["q", "\x03"] { check_quitting(found, deeds.first_items(8), key) }
  }
}

test "q asks about an out-of-date sheet until a save succeeds, whichever two things are done" {
  deeds = [each(Deed.all), each(Deed.all)]
  check_quitting(sheet_of_patches().replace("\n", "\r\n"), deeds, "q")
}

test "q and Ctrl-C ask after a failed save until one succeeds, whatever is done before and after" {
  deeds = [each(Deed.all), :failed_save, each(Deed.all)]
  sheets: List<Text?> = [none, sheet_of_patches(), sheet_of_patches() + "\n"]
  for found in sheets {
    for key in ["q", "\x03"] { check_quitting(found, deeds, key) }
  }
}

test "q still says that the sheet differs, once a move that couldn't be saved is undone" {
  check_quitting(sheet_of_patches() + "\n", [:move_down, :failed_save, :undo], "q")
}

// Each has something to lose, whichever keys come next, as long as they don't undo or save.
fn bench_at_risk(is_outdated: Bool, size: (Int, Int) = (80, 24)) -> Bench {
  found: Text? = if is_outdated { sheet_of_patches() + "\n" } else { none }
  var bench = Bench.of(samples.order_of(patches), found, size)
  if not is_outdated { bench.carry_out([:move_down]) }
  bench.is_read_only = true
  bench
}

test "at the question, no key but n ends the run unsaved" {
  var bench = bench_at_risk(is_outdated: each(false, true))
  key = u8(each(0..128))
  _ = bench.press("q{Char(key)}")
  expect bench.session.has_quit() == (key == 'n')
}

test "Ctrl-C does nothing at the question, wherever it was raised and on a screen of any size" {
  var bench = bench_at_risk(is_outdated: each(false, true), size: each((80, 24), (10, 3), (0, 0)))
  asked = bench.press(each("", " ", "p", "p\t", "z", "s") + "\x03")
  expect bench.press("\x03\x03") == asked and not bench.session.has_quit()
  _ = bench.press("n")
  expect bench.session.has_quit()
}

test "Ctrl-Cs that are typed behind p leave the question up, and y saves the move" with scenarios {
  with_design(bars, () => {
    process = open()
    press(process, move_down, "1 b")
    expect exit_code_after(process, "p\x03\x03\x03") is none and screen(process).contains(question)
    expect exit_code_after(process, "y") == 0
    expect ["1  b  top", "2  a  top", "3  c  top"].all(step => saved_sheet().contains(step))
  })
}

const leaving_keys: List<Text> = ["\x03", "\x03", "q", "y", "p", " ", down, "\r", "\t", escape, "s"]

test "no burst of keys without an n ends a run that has something to lose" (choices: List<u8>) {
  burst = choices.first_items(30).map(choice => leaving_keys[choice % leaving_keys.size]).join("")
  var bench = bench_at_risk(is_outdated: true)
  _ = bench.press(burst)
  expect not bench.session.has_quit()
}
