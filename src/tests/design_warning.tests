// A save warns if the design's file has changed since it was loaded.
import server/scenarios { HostProcess }
import ../samples { founded_bars, step_lines }
import ./program { exit_code_after, open, press, saved_sheet, screen, with_own_order }

const usual_message = "Saved the sewing order and its thread list."

const design_warning =
  "Saved, but the design's file has changed. Open it again to update the sheet."

fn with_blue_c() -> Text { founded_bars.replace("c red", "c blue") }

// What was printed once the screen had been put back.
fn parting_words(process: HostProcess) -> Text {
  output = process.terminal_output()
  (output.cut_text("\x1b[?1049l").1 else panic("the screen wasn't put back")).trim()
}

test "s warns that the design's file has changed, unless it's been changed back" with scenarios {
  with_own_order(saved => {
    process = open()
    scenarios.write_file("a.design", with_blue_c())
    press(process, "s", design_warning)
    if each(false, true) {
      scenarios.write_file("a.design", founded_bars)
      press(process, "s", usual_message)
    }

    expect saved_sheet() == saved and exit_code_after(process, "q") == 0
  })
}

// test/named_pipe.py does the same with a pipe, which the simulated disk doesn't have.
test "s warns if a folder has taken the place of the design's file" with scenarios {
  with_own_order(saved => {
    process = open()
    scenarios.remove_file("a.design")
    scenarios.write_file("a.design/other", "")
    press(process, "s", design_warning)
    expect saved_sheet() == saved and exit_code_after(process, "q") == 0
  })
}

test "after y, the warning that the design's file has changed is printed" with scenarios {
  with_own_order(_ => {
    process = open()
    scenarios.write_file("a.design", with_blue_c())
    if each(false, true) { scenarios.remove_file("a.design") }
    expect exit_code_after(process, "fqy") == 0 and parting_words(process) == design_warning
    expect step_lines(saved_sheet())[0] == "1 c top red start from 6,0 to 7,0"
  })
}

// What may have become of the design's file. Each starts from the file as it was loaded.
type DesignEdit =
  | rewritten
  | removed
  | byte_changed(place: u8, byte: u8)
  | byte_added(place: u8, byte: u8)
  | cut_short(place: u8)

fn DesignEdit.contents(self) -> List<u8>? {
  var bytes = copy founded_bars.bytes
  match self {
    :rewritten => {}
    :removed => return none
    :byte_changed(place, byte) => bytes[Int(place) % bytes.size] = byte
    :byte_added(place, byte) => bytes.insert(min(Int(place), bytes.size), byte)
    :cut_short(place) => bytes.truncate(Int(place))
  }

  bytes
}

// Returns whether the design's file now differs from the one that was loaded.
fn DesignEdit.carry_out(self) -> Bool {
  contents = @contents()
  scenarios.remove_file("a.design")
  if contents is some(bytes) { scenarios.write_file("a.design", bytes) }
  contents != some(copy founded_bars.bytes)
}

table Exit     | keys: Str | code: Int {
  q            | "q"       | 0
  ctrl_c       | "\x03"    | 130
  q_and_n      | "fqn"     | 0
  q_and_y      | "fqy"     | 0
  ctrl_c_and_y | "f\x03y"  | 0
}

test "each save writes the order on the screen, and warns exactly if the design's file then differs" (
  edits: List<DesignEdit>,
  last_edit: DesignEdit,
  exit: Exit,
) with scenarios {
  with_own_order(saved => {
    process = open()
    for design_edit in edits.first_items(4) {
      differs = design_edit.carry_out()
      scenarios.remove_file("a.order")
      process.type_text("s")
      scenarios.wait(1s)
      expect screen(process).contains(if differs { design_warning } else { usual_message })
      expect saved_sheet() == saved
    }

    is_warned = last_edit.carry_out() and exit.keys.ends_with("y")
    expect exit_code_after(process, exit.keys) == exit.code
    expect parting_words(process) == if is_warned { design_warning } else { "" }
    expect scenarios.read_file_bytes("a.design") == last_edit.contents()
  })
}
