// Reversing a shape, by hand or in a proposal, and the shapes that can't be reversed.
import server/scenarios
import ../samples { no_jump, one_jump, step_lines }
import ./bench { Bench, down, drawing_on, escape }
import ./program { exit_code_after, open, press, question, saved_sheet, screen, with_design }

test "f reverses a shape, and the preview marks where sewing really starts and ends" {
  var bench = Bench(samples.cup)
  screen = bench.press("f")
  expect screen.contains(one_jump) and screen.contains("│1 a ← ")
  expect drawing_on(screen)[0] == "ES       bbaa"
  expect bench.order_after("f") == "a b cup"
  _ = bench.press("q")
  expect bench.session.has_quit()
}

test "f on either layer turns both, and is a change like a move" {
  var bench = Bench(samples.cup.replace("b red at 5,0", "b red at 5,0\nfoundation"))
  expect bench.order_after(down.repeat(each(1, 2)) + "f") == "a _b← b← cup"
  expect bench.press("").contains("not saved")
    and bench.press("q").contains("Save before quitting?")
  expect bench.order_after("{escape}u") == "a _b b cup"
  expect bench.order_after("r") == "a _b← b← cup"
  expect bench.press("u\x1b[Hfr").contains("nothing to redo")
}

test "f does nothing while a step is picked up, a proposal is shown or the question is up" {
  var bench = Bench()
  before = bench.press(each(" ", "p", "p\t", "fq"))
  expect bench.press("f") == before
}

test "f says why a shape can't be reversed, and leaves nothing to undo" {
  (rows, reason) = each(("one-way\nSE", "it's one-way"), ("@", "starts and ends in one cell"))
  var bench = Bench("thread red #cc2200\nshape a red\n{rows}")
  expect bench.press("f").contains(reason) and bench.order_after("") == "a"
  expect bench.press("u").contains("nothing to undo")
}

test "a shape that's reversed by hand is saved, and the next run opens with it" with scenarios {
  with_design(samples.cup, () => {
    process = open()
    press(process, "\x1b[Bf", "2 b ←")
    expect screen(process).contains(no_jump)
    press(process, "q", question)
    press(process, "\x1bu", "2 b  ")
    expect not screen(process).contains("←")
    expect exit_code_after(process, "rsq") == 0
    expect step_lines(saved_sheet())[1]
      == "2 b top red detour from 6,0 to 5,0 reversed by 1,0 1,2 5,2 5,0 6,0"

    next = open()
    expect screen(next).contains("2 b ←") and exit_code_after(next, "q") == 0
  })
}

fn cup_with(rows_of_a: Str) -> Text {
  samples.cup.replace("a red\nSE", "a red\n{rows_of_a}").replace("at 5,0", "at 5,0\none-way")
}

test "a proposal turns a shape with its foundation, and one undo turns it back" with scenarios {
  with_design(cup_with("foundation\nES"), () => {
    process = open()
    expect screen(process).contains(one_jump)
    press(process, "p\rs", "Saved")
    expect screen(process).contains(no_jump)
      and step_lines(saved_sheet()) == [
        "1 a foundation red start from 0,0 to 0,0 reversed",
        "2 a top red direct from 0,0 to 1,0 reversed",
        "3 b top red detour from 5,0 to 6,0 by 1,0 1,2 5,2 5,0",
        "4 cup top blue change from 1,0 to 5,0",
      ]

    press(process, "u", one_jump)
    expect not screen(process).contains("←")
  })
}

test "a shape that has become one-way opens forward, and stays so" with scenarios {
  with_design(cup_with("foundation\nES"), () => {
    expect exit_code_after(open(), "p\rsq") == 0
    before = saved_sheet()
    scenarios.write_file("a.design", cup_with("foundation\none-way\nES"))
    process = open()
    expect screen(process).contains(one_jump) and not screen(process).contains("←")
    press(process, "f", "one-way")
    press(process, "p", "No better order")
    press(process, "q", "saved sheet differs")
    expect exit_code_after(process, "n") == 0 and saved_sheet() == before
  })
}
