// How a name is cut to fit. Widths are in columns of the screen.
import unicode
import extra/tui { display_width }

// A name that's cut keeps this many of its last characters, which may each be two columns wide.
const kept_characters = 4
const kept_columns = 2 * kept_characters

// Room for the ellipsis and those characters.
pub const narrowest_name = 1 + kept_columns

// Cuts a name in the middle if it's wider than `room`. If there isn't even room for the ellipsis
// and its last four characters, the result is too wide.
pub fn shortened(name: Str, room: Int) -> Text {
  if display_width(name) <= room { return name }
  characters = unicode.graphemes(name).list()
  last_few = display_width(characters.last_items(kept_characters).join(""))
  end_room = max(room / 2, min(last_few, max(room - 1, kept_columns)))
  end = characters.last_items(count_fitting(characters.reversed(), end_room)).join("")
  if end == name { return name }
  start = characters.first_items(count_fitting(characters, room - 1 - display_width(end))).join("")
  "{start}…{end}"
}

// How many characters fit, from the first on.
fn count_fitting(characters: [Str], room: Int) -> Size {
  var used = 0
  for count, character in characters {
    used += display_width(character)
    if used > room { return count }
  }

  characters.size
}
