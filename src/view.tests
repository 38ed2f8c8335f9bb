// What the screen shows. The tests of what each key does are in src/tests/, by subject.
import ./samples
import ./tests/bench { Bench, down, drawing_on, patches, up }

test "the screen lists each layer of each shape" {
  var bench = Bench()
  expect bench.press(down).contains("1 left")
  expect ui.highlighted_text(bench.frame()).words().list().first_items(3) == ["2", "spot", "(fdn)"]
  expect bench.press("").contains("Foundation of spot: the thread is changed first.")
}

test "every key is listed on a screen of 80 columns" {
  var bench = Bench()
  help = bench.press("").lines()[23]
  expect help.contains("f reverse") and help.contains("z zoom")
}

test "a screen of any size can be drawn" {
  var bench = Bench(size: (each(0, 1, 44, 45, 46, 300), each(0, 1, 5, 6, 100)))
  expect bench.order_after(" {down} ") == "_spot left spot right"
}

test "the counts follow a move, and the preview shows the jump that it makes" {
  var bench = Bench()
  expect bench.press("").contains("2 color changes, 2 thread cuts (0 jumps), 0 hidden travels")

  screen = bench.press("{down}{down}{down} {up}{up}")
  expect screen.contains("1 color change, 2 thread cuts (1 jump), 0 hidden travels")
  expect screen.contains("aabbaaxxS  E") and screen.contains("aaaaxxxx")
  expect ui.highlighted_text(bench.frame()).contains("jump")
}

test "the preview follows a move, and marks the cells that it changes" {
  var bench = Bench()
  before = bench.press("{down}{down}{down}")
  expect before.contains("aabbaa  S  E") and before.contains("Looks as designed")

  after = bench.press("{up}{up}{up} {down}{down}")
  expect after.contains("S !!::  aaaa") and after.contains(":::: E")
  expect after.contains("1 cell differs from the design")
}

test "two threads of one color count as different colors" {
  var bench =
    Bench("thread red #ff0000\nthread scarlet #ff0000\nshape a red\nSE\nshape b scarlet at 1,0\nSE")
  expect bench.press("").contains("1 color change, 1 thread cut (0 jumps), 0 hidden travels")
  expect bench.press(" {down} ").contains("1 cell differs from the design")
}

test "the preview shows a hidden travel" {
  var bench = Bench(patches + "\nshape lid blue at 2,0\nS##\n##E")
  screen = bench.press("{down}{down}{down} {up}{up}")
  expect screen.contains("1 hidden travel") and screen.contains("aabbbb~~S  E")
}

test "the preview shows a detour down, along and up the cup, and not across its mouth" {
  var bench = Bench(samples.cup)
  screen = bench.press(down)
  expect screen.contains("1 color change, 1 thread cut (0 jumps), 1 hidden travel")
  expect screen.contains("reached by a detour")
    and ui.highlighted_text(bench.frame()).contains("detour")
  expect drawing_on(screen) == ["aa~~      S  E", "~~      ~~", "~~~~~~~~~~"]
}

test "a design that's larger than the preview is shrunk to fit" {
  var bench = Bench(patches + "\nshape far blue at 67,0\n@")
  screen = bench.press("")
  expect screen.contains("1:4") and screen.contains("SEaa{" ".repeat(28)}bb")
}

test "the scale of a shrunk preview doesn't cover a start in its top left corner" {
  var bench = Bench("thread red #cc2200\nshape near red\n@\nshape far red at 35,35\n@")
  screen = bench.press("")
  expect screen.contains("│1:") and screen.contains("SE")
}

test "z shows single cells around the selected step, and h, j, k and l pan" {
  var bench = Bench(patches + "\nshape far blue at 67,0\n@")
  expect bench.press("z").contains("│{" ".repeat(18)}S ::::  aaaa")
  expect bench.press("ll").contains("│  S ::::  aaaa")
  expect not bench.press("jjj").contains("S ::")
  expect bench.press("kkkh").contains("│{" ".repeat(10)}S ::::  aaaa")
  expect bench.press(down).contains("│{" ".repeat(16)}aaSEaa")
  expect bench.press("z").contains("1:4")
}

test "a jump across the whole grid can be drawn" {
  var bench = Bench(patches + "\nshape far red at 1000000000,1000000000\n@")
  screen = bench.press(down.repeat(4) + each("", "z"))
  expect screen.contains("reached by a jump")

  // The line is a little steeper than a diagonal, so it comes into its last tile from above.
  rows = screen.lines().map(line => line.cut_text("││").1 else "")
  last = rows.find_where(row => row.contains("SE")) else panic("the step isn't marked")
  expect rows[last - 1] == rows[last].replace("  SE", "xxxx")
}
