// How wide the list is, and how a name that doesn't fit is cut.
import unicode
import extra/tui
import ../screen_model { rows_on }
import ./bench { Bench }

const sleeve = """
  thread Madeira-Rayon-1147 #cc2200
  thread Madeira-Rayon-1148 #cc2211
  shape left-sleeve-rose-petal-outer-1 Madeira-Rayon-1147
    foundation
    SE
  shape left-sleeve-rose-petal-outer-2 Madeira-Rayon-1148 at 3,0
    SE
  """

// With its borders.
fn width_of_list(screen: Str) -> Int { tui.display_width(screen.lines()[1].cut_text("╮").0) + 1 }

test "on a wide screen, the list widens to show long names whole" {
  var bench = Bench(sleeve, size: (160, 24))
  expect rows_on(bench.frame()).map(row => "{row.step()} {row.thread}") == [
    "left-sleeve-rose-petal-outer-1 foundation Madeira-Rayon-1147",
    "left-sleeve-rose-petal-outer-1 top Madeira-Rayon-1147",
    "left-sleeve-rose-petal-outer-2 top Madeira-Rayon-1148",
  ]
}

test "at 80 columns, the list is no wider, and long names keep their ends" {
  var bench = Bench(sleeve)
  expect width_of_list(bench.press("")) == 42
  ends = rows_on(bench.frame()).map(row => {
    "{row.shape.last_bytes(4)} {row.layer} {row.thread.last_bytes(4)} {row.via}"
  })

  expect ends == ["er-1 foundation 1147 start", "er-1 top 1147 direct", "er-2 top 1148 change"]
}

test "the list follows a screen that's resized, and keeps its width while proposals are shown" {
  var bench = Bench(sleeve + "\nshape leaf Madeira-Rayon-1147 at 6,0\n@")
  _ = bench.frame()
  bench.session.resize((160, 24))
  expect width_of_list(bench.press("")) == 70 and width_of_list(bench.press("p")) == 70
}

test "a proposal's title keeps the end of its thread's name" {
  var bench = Bench(
    sleeve.replace("Rayon", "Classic-Rayon") + "\nshape leaf Madeira-Classic-Rayon-1147 at 6,0\n@"
  )
  title = bench.press("p").lines().first_where(line => line.starts_with("│Gather")) else ""
  expect title.contains("…") and title.contains("-1147 ")
}

test "the line that describes a step keeps the end of a very long name" {
  var bench = Bench(sleeve.replace("rose", "rose".repeat(20)))
  details = bench.press("").lines()[22]
  expect details.starts_with("Foundation of left-sleeve") and details.contains("outer-1:")
}

table Script | letters: Str                            | columns: Int {
  latin      | "abcdefghijklmnopqrstuvwxyz-0123456789" | 1
  accented   | "a\u{301}e\u{300}i\u{302}o\u{308}u\u{303}n\u{303}c\u{327}" | 1
  wide       | "左袖薔薇花弁外側赤青糸"                | 2
}

type NameLength = Int where 3 <= it <= 70
type ScreenWidth = Int where 80 <= it <= 240
data Name { script: Script, length: NameLength }

fn Name.characters(self) -> List<Text> {
  letters = unicode.graphemes(@script.letters).list()
  List.filled_by(@length, i => Text(letters[i % letters.size]))
}

fn Name.text(self) -> Text { @characters().join("") }

fn Name.width(self) -> Int { @length * @script.columns }

// A name is whole, or else it's its beginning, an ellipsis and at least its last four characters.
fn Name.check_shown(self, shown: Str, has_room: Bool) {
  if shown == @text() { return }
  (start, end) = shown.cut_text("…")
  expect not has_room
    and end is some(kept)
    and @text().starts_with(start)
    and @text().ends_with(kept)
  expect shown.ends_with(@characters().last_items(4).join(""))
  expect not start.is_empty() or @script is :wide
}

// The shape with these names comes last, so that it starts out of sight in a long list.
fn check_names(shape: Name, thread: Name, has_foundation: Bool, others: Size, columns: Int) {
  var text =
    "thread t #000000\nthread {thread.text()} #ffffff\nthread {"unused".repeat(20)} #ff0000\n"
  for n in 0..others { text.add("shape {n} t\n@\n") }
  text.add(
    "shape {shape.text()} {thread.text()}\n{if has_foundation { "foundation" } else { "" }}\nSE"
  )
  layers = if has_foundation { 2 } else { 1 }
  shape_cell = shape.width() + if has_foundation { " (fdn)".size } else { 0 }
  longest = "{others + layers}".size + max(shape_cell, "Shape".size) + "aa ".size + thread.width()
  needed = longest + "│   change┃│".char_count()
  width = max(42, min(needed, columns / 2))

  var bench = Bench(text, size: (columns, 12))
  for keys in ["", "\x1b[F", " \x1b[H ", "u"] { expect width_of_list(bench.press(keys)) == width }
  check_named_rows(
    bench.press(""),
    shape,
    thread,
    has_foundation,
    others,
    has_room: needed <= width,
  )

  // The arrow of a reversed shape takes no room from either name.
  reversed = bench.press("f")
  expect width_of_list(reversed) == width and reversed.count("←") == layers
  check_named_rows(
    reversed.replace("←", " "),
    shape,
    thread,
    has_foundation,
    others,
    has_room: needed <= width,
  )
}

fn check_named_rows(
  screen: Str,
  shape: Name,
  thread: Name,
  has_foundation: Bool,
  others: Size,
  has_room: Bool,
) {
  rows = screen.lines()[3..9].filter_map(line => {
    words = (try line.split_text("│").get(1)).replace("(fdn)", " (fdn)").replace("┃", "")
    if (try words.words().first()?.to_int()) > others { words } else { none }
  })

  expect rows.size == 1 + Int(has_foundation) and rows[0].contains("(fdn)") == has_foundation
  for row in rows {
    [_, shown_shape, .., _swatch, shown_thread, via] =
      row.words().list() else panic("it's cut short")
    shape.check_shown(shown_shape, has_room)
    thread.check_shown(shown_thread, has_room)
    expect via is "start" | "change" | "direct"
  }
}

test "the list is as wide as any names need and may have, and they're whole or keep their ends" (
  shape: Name,
  thread: Name,
  has_foundation: Bool,
  others: u8,
  columns: ScreenWidth,
) {
  check_names(shape, thread, has_foundation, others % 16, columns)
}

test "names keep their ends at 80 columns, in any script and beside any step number" {
  long = Name { script: each(Script.all), length: 30 }
  check_names(long, long, has_foundation: true, others: each(0, 20, 1200), columns: 80)
}

test "the list grows with the screen, a column at a time, until the names fit" {
  name = Name { script: :latin, length: 12 }
  check_names(name, name, has_foundation: each(false, true), others: 9, columns: each(80..98))
}
