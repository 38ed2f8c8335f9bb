// How wide the list of steps is, and how a name is cut to fit. Widths are in columns of the screen.
import unicode
import extra/tui { display_width }
import ./order { Order }

pub const via = 6

// The swatch before a thread's name, and the mark after a foundation's, each with its space.
pub const swatch = 3
pub const foundation_mark = 6

// Two borders, a scrollbar, three gaps and the Via column.
const trim = 6 + via
const narrowest_list = 42

// A name that's cut keeps this many of its last characters, which may each be two columns wide.
const kept_characters = 4
const kept_columns = 2 * kept_characters

// What each column needs in order to show its heading and all of a design's steps whole.
pub type Needs { number: Size, shape: Size, thread: Size }

pub fn Needs.new(listed: Order) -> Needs {
  source = listed.design
  var shape = "Shape".size, thread = "Thread".size
  for step in listed.steps {
    mark = if step.layer is :foundation { foundation_mark } else { 0 }
    shape = max(shape, display_width(source.shapes[step.shape].name) + mark)
    thread = max(thread, swatch + display_width(source.threads[source.thread_of(step)].name))
  }

  Needs { number: "{listed.steps.size}".size, shape, thread }
}

// The width of the list, and those of its columns.
pub data Widths { list: Size, number: Size, shape: Size, thread: Size }

// If neither shapes nor threads have all that they need, their names get equal room.
pub fn Needs.on_screen(self, screen_width: Size) -> Widths {
  list = max(narrowest_list, min(trim + @number + @shape + @thread, screen_width / 2))
  room = min(list, screen_width) - trim - @number
  equal_share = max(swatch + (room - swatch - foundation_mark) / 2, swatch + 1 + kept_columns)
  thread = min(@thread, max(room - @shape, equal_share))
  Widths { list, number: @number, shape: max(room - thread, 0), thread }
}

// Cuts a name in the middle if it's wider than `room`. If there isn't even room for the ellipsis
// and its last four characters, the result is too wide.
pub fn shortened(name: Str, room: Int) -> Text {
  if display_width(name) <= room { return name }
  characters = unicode.graphemes(name).list()
  last_few = display_width(characters.last_items(kept_characters).join(""))
  end_room = max(room / 2, min(last_few, max(room - 1, kept_columns)))
  end = characters.last_items(count_fitting(characters.reversed(), end_room)).join("")
  if end == name { return name }
  start = characters.first_items(count_fitting(characters, room - 1 - display_width(end))).join("")
  "{start}…{end}"
}

// How many characters fit, from the first on.
fn count_fitting(characters: [Str], room: Int) -> Size {
  var used = 0
  for count, character in characters {
    used += display_width(character)
    if used > room { return count }
  }

  characters.size
}
