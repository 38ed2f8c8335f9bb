// Showing and accepting proposals, and the keys that are typed during the search.
import extra/term_ui as ui
import server/scenarios
import ../samples { bars, one_jump }
import ./bench { Bench, down, escape, patches }
import ./program { exit_code_after, frame_after, open, press, saved_sheet, screen, with_design }

const more_patches = patches + "\nshape dot blue at 7,0\n@"

test "a proposal is shown first, and only changes the order once it's accepted" {
  var bench = Bench()
  screen = bench.press("p")
  expect screen.contains("2→1")
    and screen.contains("1 color change,")
    and screen.contains("2 right")
  expect bench.order_after(escape) == "left _spot spot right"
  expect bench.press("").contains("2 color changes,")
  expect bench.order_after("p\r") == "left right _spot spot"
  expect bench.order_after("u") == "left _spot spot right"
}

test "the arrows choose a proposal, and afterwards go back to the steps" {
  var bench = Bench(more_patches)
  expect bench.press("p{down}\r").contains("Gather blue: done")
  expect bench.order_after("") == "left _spot spot dot right"
  _ = bench.press(down)
  expect bench.app.selected == 1
}

test "a proposed order can be looked through, but not moved or saved" {
  var bench = Bench()
  expect bench.order_after("p\t {down}s") == "left _spot spot right" and bench.sheets.is_empty()
  expect ui.highlighted_text(bench.frame()).contains("2 right")
}

test "a proposal keeps a picture that was changed by hand" {
  var bench = Bench(more_patches)
  screen = bench.press(" {down}{down} p\r")
  expect screen.contains("done") and screen.contains("1 cell differs")
}

test "a proposal doesn't recolor a shrunk preview where two threads share a tile evenly" {
  var bench = Bench("""
    thread red #cc2200
    thread blue #2244cc
    shape far red at 30,0
      @
    shape left blue at 10,0
      @
    shape right red at 11,0
      @
    shape corner blue
      @
    """)
  before = bench.press("")
  expect bench.order_after("p\r") == "far right left corner" and before.contains("1:2")
  expect bench.press("").contains("bb        aa") == before.contains("bb        aa")
}

test "it says so when there's nothing to propose" {
  var bench = Bench()
  expect bench.press("p\rp").contains("No better order was found")
}

const tulips: [u8] = embed "../../examples/tulips.design"

test "the README's example goes from 13 color changes to 6, and looks the same" with scenarios {
  with_design(tulips.utf8() else panic("it isn't text"), () => {
    process = open()
    expect screen(process).contains("13 color changes, 13 thread cuts (0 jumps), 0 hidden travels")
    press(process, "p\rs", "Saved")
    counts = "6 color changes, 11 thread cuts (5 jumps), 2 hidden travels"
    expect screen(process).starts_with(counts) and saved_sheet().lines()[1] == counts
    expect screen(process).contains("Looks as designed") and exit_code_after(process, "q") == 0
  })
}

const working = "Working out proposals…"

test "the screen says that proposals are being worked out, until they're there" with scenarios {
  with_design(bars, () => {
    process = open()
    press(process, "p", "Proposed order")
    output = process.terminal_output()
    (before, after) = output.cut_text(working)
    expect after is not none and frame_after(before + working).text().contains(working)
    expect not before.contains("Proposed order") and not screen(process).contains("Working")
  })
}

test "keys that are typed behind p take effect afterwards" with scenarios {
  with_design(bars, () => {
    press(open(), "p\rs", "Saved")
    expect saved_sheet().contains(one_jump)
  })
}

const burst_keys: List<Text> = ["p", "p", "\r", "\x1b", "\t", " ", "\x1b[B", "u", "s", "\x03", "z"]

test "each search is announced, and a burst of keys ends as if each had waited its turn" (
  choices: List<u8>,
) with scenarios {
  keys = choices.first_items(8).map(choice => burst_keys[choice % burst_keys.size])
  with_design(bars, () => {
    patient = open(order: "patient.order")
    var searches = 0
    for key in ["p"] + keys {
      if key == "p" and screen(patient).contains("p propose") { searches += 1 }
      patient.type_text(key)
      scenarios.wait(1s)
      expect not screen(patient).contains("Working")
    }

    hasty = open()
    hasty.type_text("p{keys.join("")}")
    scenarios.wait(5s)
    expect screen(hasty) == screen(patient) and hasty.exit_code() == patient.exit_code()
    expect scenarios.read_file("a.order") == scenarios.read_file("patient.order")
    expect [patient, hasty].all(process => process.terminal_output().count(working) == searches)
  })
}
