// Moving a step by hand, and undo and redo.
import server/scenarios
import ../samples { dots }
import ./bench { Bench, down, escape, patches, up }
import ./program { open, press, with_design }

test "a step is carried, and one undo takes back the whole move" {
  var bench = Bench()
  expect bench.order_after(" {down}{down} ") == "_spot spot left right"
  expect bench.order_after(up) == "_spot spot left right"
  expect bench.order_after("u") == "left _spot spot right"
  expect bench.press("u").contains("nothing to undo")
  expect bench.order_after("r") == "_spot spot left right"
}

test "Page Down and Page Up select a page away, or carry a step there" {
  (page_up, page_down) = ("\x1b[5~", "\x1b[6~")
  shapes = List.filled_by(60, i => "\nshape s{i + 1} red at {i + 1},0\n@")
  var bench = Bench("thread red #ff0000" + shapes.join(""))
  opening = bench.order_after("")
  for (key, number) in [(page_down, 18), (page_down, 35), (page_up, 18), (page_up, 1)] {
    expect bench.selected_after(key) == "{number} s{number}"
  }

  expect bench.selected_after(" {page_down}\r") == "18 s1" and bench.app.mode is :browsing
  expect bench.selected_after("u") == "1 s1" and bench.order_after("") == opening
}

test "a new move leaves nothing to redo" {
  var bench = Bench()
  expect bench.press(" {down} u {down}{down} r").contains("nothing to redo")
}

test "Esc puts a step back" {
  var bench = Bench()
  expect bench.order_after(" {down}{escape}") == "left _spot spot right"
  expect bench.press("u").contains("nothing to undo")
}

test "a key that's typed right behind Esc isn't lost" with scenarios {
  with_design(dots, () => press(open(), " \x1b[B\x1bu", "nothing to undo"))
}

test "top stitching pushes its foundation along, and can't pass it" {
  var bench = Bench()
  expect bench.order_after("{down}{down} {up}") == "_spot spot left right"
  expect bench.press(up).contains("A foundation has to come before its top stitching.")
  expect bench.order_after(down) == "left _spot spot right"
}

test "undo and redo can go back and forth, and a resumed order is compared with the design" {
  var moved = samples.order_of(patches)
  _ = moved.move_step(0, 2)
  var bench = Bench.of(moved)
  expect bench.press("").contains("1 cell differs")
  expect bench.order_after("{down}{down}{down} {up} urur") == "_spot spot right left"
  expect bench.order_after("u") == "_spot spot left right"
}
