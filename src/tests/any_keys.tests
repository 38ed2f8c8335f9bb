// Presses random keys on random designs, and checks each screen and sheet against a plain model.
import random
import extra/tui
import ../design { Design }
import ../order { Order }
import ../samples
import ../screen_model { Row, check_screen, check_sheet, picture_of, rows_on, turned_rows }
import ./bench { Bench, down, escape, up }

// What a digitizer expects of the keys, in terms of the rows on the screen.
type Expectations {
  // The order that was last put down, accepted or returned to.
  settled: List<Row>,
  past: List<List<Row>> = [],
  future: List<List<Row>> = [],
}

fn Expectations.settle(edit self, rows: [Row]) {
  if rows == @settled { return }
  @past.push(replace(edit @settled, rows))
  @future.clear()
}

fn Expectations.follow(edit self, before: tui.Frame, source: Design, key: Str) {
  is_browsing = before.text().contains("Sewing order")
  is_carrying = before.text().contains("Move the step")
  match key {
    "u" if is_browsing => if @past.pop() is some(rows) {
      @future.push(replace(edit @settled, rows))
    }
    "r" if is_browsing => if @future.pop() is some(rows) {
      @past.push(replace(edit @settled, rows))
    }
    "f" if is_browsing => @settle(turned_rows(before, source))
    " " if is_carrying => @settle(rows_on(before))
    "\r" => @settle(rows_on(before))
    else => {}
  }
}

// Arrows and Space come up most often, so that steps get carried some way.
const story_keys: List<Text> = [
  up,
  up,
  down,
  down,
  down,
  "\x1b[H",
  "\x1b[F",
  " ",
  " ",
  " ",
  "\r",
  escape,
  "\t",
  "f",
  "f",
  "p",
  "u",
  "u",
  "r",
  "s",
  "z",
]

fn check_story(opening: Order, seed: u32) {
  source = opening.design
  var bench = Bench.of(opening, size: screen_model.size)
  var rng = random.new(seed), before = bench.frame()
  var expected = Expectations { settled: rows_on(before) }
  for _ in 0..40 {
    key = story_keys[rng.below(story_keys.size)]
    _ = bench.press(key)
    after = bench.frame()
    check_screen(after, source)
    expect bench.sheets.size == Int(key == "s" and before.text().contains("Sewing order"))
    if bench.sheets.pop() is some(saved) { check_sheet(saved, source, rows_on(before)) }

    expected.follow(before, source, key)
    if after.text().contains("Sewing order") { expect rows_on(after) == expected.settled }
    if after.text().contains("Proposed order") {
      expect picture_of(source, rows_on(after)) == picture_of(source, expected.settled)
    }

    before = after
  }
}

test "whatever is pressed, the screen and the sheet agree with a plain model" (
  sample: samples.Sample,
  seed: u32,
) {
  check_story(sample.order(), seed)
}

test "they agree on busy designs too" {
  seed = u32(each(0..24))
  check_story(samples.crowded_order(seed, shape_count: 8), seed)
}
