// A Session runs the view with no terminal.
import random
import ./order { Order }
import ./samples
import ./screen_model { Row, check_screen, check_sheet, picture_of, rows_on, turned_rows }
import ./tests/bench { Bench, down, drawing_on, escape, patches, up }

test "the screen lists each layer of each shape" {
  var bench = Bench()
  expect bench.press(down).contains("1 left")
  expect ui.highlighted_text(bench.frame()).words().list().first_items(3) == ["2", "spot", "(fdn)"]
  expect bench.press("").contains("Foundation of spot: the thread is changed first.")
}

test "the preview follows a move, and marks the cells that it changes" {
  var bench = Bench()
  before = bench.press("{down}{down}{down}")
  expect before.contains("aabbaa  S  E") and before.contains("Looks as designed")

  after = bench.press("{up}{up}{up} {down}{down}")
  expect after.contains("S !!::  aaaa") and after.contains(":::: E")
  expect after.contains("1 cell differs from the design")
}

test "a design that's larger than the preview is shrunk to fit" {
  var bench = Bench(patches + "\nshape far blue at 67,0\n@")
  screen = bench.press("")
  expect screen.contains("1:4") and screen.contains("SEaa{" ".repeat(28)}bb")
}

test "the scale of a shrunk preview doesn't cover a start in its top left corner" {
  var bench = Bench("thread red #cc2200\nshape near red\n@\nshape far red at 35,35\n@")
  screen = bench.press("")
  expect screen.contains("│1:") and screen.contains("SE")
}

test "z shows single cells around the selected step, and h, j, k and l pan" {
  var bench = Bench(patches + "\nshape far blue at 67,0\n@")
  expect bench.press("z").contains("│{" ".repeat(18)}S ::::  aaaa")
  expect bench.press("ll").contains("│  S ::::  aaaa")
  expect not bench.press("jjj").contains("S ::")
  expect bench.press("kkkh").contains("│{" ".repeat(10)}S ::::  aaaa")
  expect bench.press(down).contains("│{" ".repeat(16)}aaSEaa")
  expect bench.press("z").contains("1:4")
}

test "a jump across the whole grid can be drawn" {
  var bench = Bench(patches + "\nshape far red at 1000000000,1000000000\n@")
  screen = bench.press(down.repeat(4) + each("", "z"))
  expect screen.contains("reached by a jump")

  // The line is a little steeper than a diagonal, so it comes into its last tile from above.
  rows = screen.lines().map(line => line.cut_text("││").1 else "")
  last = rows.find_where(row => row.contains("SE")) else panic("the step isn't marked")
  expect rows[last - 1] == rows[last].replace("  SE", "xxxx")
}

test "a screen of any size can be drawn" {
  var bench = Bench(size: (each(0, 1, 44, 45, 46, 300), each(0, 1, 5, 6, 100)))
  expect bench.order_after(" {down} ") == "_spot left spot right"
}

test "the counts follow a move, and the preview shows the jump that it makes" {
  var bench = Bench()
  expect bench.press("").contains("2 color changes, 2 thread cuts (0 jumps), 0 hidden travels")

  screen = bench.press("{down}{down}{down} {up}{up}")
  expect screen.contains("1 color change, 2 thread cuts (1 jump), 0 hidden travels")
  expect screen.contains("aabbaaxxS  E") and screen.contains("aaaaxxxx")
  expect ui.highlighted_text(bench.frame()).contains("jump")
}

test "the preview shows a hidden travel" {
  var bench = Bench(patches + "\nshape lid blue at 2,0\nS##\n##E")
  screen = bench.press("{down}{down}{down} {up}{up}")
  expect screen.contains("1 hidden travel") and screen.contains("aabbbb~~S  E")
}

test "the preview shows a detour down, along and up the cup, and not across its mouth" {
  var bench = Bench(samples.cup)
  screen = bench.press(down)
  expect screen.contains("1 color change, 1 thread cut (0 jumps), 1 hidden travel")
  expect screen.contains("reached by a detour")
    and ui.highlighted_text(bench.frame()).contains("detour")
  expect drawing_on(screen) == ["aa~~      S  E", "~~      ~~", "~~~~~~~~~~"]
}

test "every key is listed on a screen of 80 columns" {
  var bench = Bench()
  help = bench.press("").lines()[23]
  expect help.contains("f reverse") and help.contains("z zoom")
}

const more_patches = patches + "\nshape dot blue at 7,0\n@"

test "a proposal is shown first, and only changes the order once it's accepted" {
  var bench = Bench()
  screen = bench.press("p")
  expect screen.contains("2→1")
    and screen.contains("1 color change,")
    and screen.contains("2 right")
  expect bench.order_after(escape) == "left _spot spot right"
  expect bench.press("").contains("2 color changes,")
  expect bench.order_after("p\r") == "left right _spot spot"
  expect bench.order_after("u") == "left _spot spot right"
}

test "the arrows choose a proposal, and afterwards go back to the steps" {
  var bench = Bench(more_patches)
  expect bench.press("p{down}\r").contains("Gather blue: done")
  expect bench.order_after("") == "left _spot spot dot right"
  _ = bench.press(down)
  expect bench.app.selected == 1
}

test "a proposed order can be looked through, but not moved or saved" {
  var bench = Bench()
  expect bench.order_after("p\t {down}s") == "left _spot spot right" and bench.sheets.is_empty()
  expect ui.highlighted_text(bench.frame()).contains("2 right")
}

test "a proposal keeps a picture that was changed by hand" {
  var bench = Bench(more_patches)
  screen = bench.press(" {down}{down} p\r")
  expect screen.contains("done") and screen.contains("1 cell differs")
}

test "a proposal doesn't recolor a shrunk preview where two threads share a tile evenly" {
  var bench = Bench("""
    thread red #cc2200
    thread blue #2244cc
    shape far red at 30,0
      @
    shape left blue at 10,0
      @
    shape right red at 11,0
      @
    shape corner blue
      @
    """)
  before = bench.press("")
  expect bench.order_after("p\r") == "far right left corner" and before.contains("1:2")
  expect bench.press("").contains("bb        aa") == before.contains("bb        aa")
}

test "it says so when there's nothing to propose" {
  var bench = Bench()
  expect bench.press("p\rp").contains("No better order was found")
}

// What a digitizer expects of the keys, in terms of the rows on the screen.
type Expectations {
  // The order that was last put down, accepted or returned to.
  settled: List<Row>,
  past: List<List<Row>> = [],
  future: List<List<Row>> = [],
}

fn Expectations.settle(edit self, rows: [Row]) {
  if rows == @settled { return }
  @past.push(replace(edit @settled, rows))
  @future.clear()
}

fn Expectations.follow(edit self, before: tui.Frame, source: Design, key: Str) {
  is_browsing = before.text().contains("Sewing order")
  is_carrying = before.text().contains("Move the step")
  match key {
    "u" if is_browsing => if @past.pop() is some(rows) {
      @future.push(replace(edit @settled, rows))
    }
    "r" if is_browsing => if @future.pop() is some(rows) {
      @past.push(replace(edit @settled, rows))
    }
    "f" if is_browsing => @settle(turned_rows(before, source))
    " " if is_carrying => @settle(rows_on(before))
    "\r" => @settle(rows_on(before))
    else => {}
  }
}

// Arrows and Space come up most often, so that steps get carried some way.
const story_keys: List<Text> = [
  up,
  up,
  down,
  down,
  down,
  "\x1b[H",
  "\x1b[F",
  " ",
  " ",
  " ",
  "\r",
  escape,
  "\t",
  "f",
  "f",
  "p",
  "u",
  "u",
  "r",
  "s",
  "z",
]

fn check_story(opening: Order, seed: u32) {
  source = opening.design
  var bench = Bench.of(opening, size: screen_model.size)
  var rng = random.new(seed), before = bench.frame()
  var expected = Expectations { settled: rows_on(before) }
  for _ in 0..40 {
    key = story_keys[rng.below(story_keys.size)]
    _ = bench.press(key)
    after = bench.frame()
    check_screen(after, source)
    expect bench.sheets.size == Int(key == "s" and before.text().contains("Sewing order"))
    if bench.sheets.pop() is some(saved) { check_sheet(saved, source, rows_on(before)) }

    expected.follow(before, source, key)
    if after.text().contains("Sewing order") { expect rows_on(after) == expected.settled }
    if after.text().contains("Proposed order") {
      expect picture_of(source, rows_on(after)) == picture_of(source, expected.settled)
    }

    before = after
  }
}

test "whatever is pressed, the screen and the sheet agree with a plain model" (
  sample: samples.Sample,
  seed: u32,
) {
  check_story(sample.order(), seed)
}

test "they agree on busy designs too" {
  seed = u32(each(0..24))
  check_story(samples.crowded_order(seed, shape_count: 8), seed)
}
