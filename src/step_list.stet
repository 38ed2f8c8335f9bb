// The list of steps: what a row says, and how wide each part of it is. Widths are in columns of the
// screen.
import extra/term_ui as ui
import extra/tui { Run, Style, display_width }
import ./design { Design, Step, ThreadId }
import ./order { Order }
import ./plan { Plan }
import ./preview
import ./shortening { narrowest_name, shortened }
import ./travel { Via }

const shape_heading = "Shape"
const thread_heading = "Thread"
const foundation_mark = "(fdn)"
const arrow = "←"
const spaced_arrow = " {arrow}"
const muted = Style { dim: true }

// A space parts a name from its mark or its swatch.
const mark_width = " {foundation_mark}".size
const swatch_width = preview.swatch_width + " ".size
const via_width = Via.all.map(via => via.name.size).max() else panic("there are Via words")

// All that's in the list besides a step's number and its two names.
const borders = 2
const scrollbar = 1
const gaps = 3
const trim = borders + scrollbar + gaps + via_width

const narrowest_list = 42

// What each column needs in order to show its heading and all of a design's steps whole.
pub type Needs { number: Size, shape: Size, thread: Size }

pub fn Needs.new(listed: Order) -> Needs {
  source = listed.design
  var shape = shape_heading.size, thread = thread_heading.size
  for step in listed.steps {
    mark = if step.layer is :foundation { mark_width } else { 0 }
    shape = max(shape, display_width(source.shapes[step.shape].name) + mark)
    thread = max(thread, swatch_width + display_width(source.threads[source.thread_of(step)].name))
  }

  Needs { number: "{listed.steps.size}".size, shape, thread }
}

// The width of the list, and those of its columns.
pub data Widths { list: Size, number: Size, shape: Size, thread: Size }

// If neither shapes nor threads have all that they need, their names get equal room.
pub fn Needs.on_screen(self, screen_width: Size) -> Widths {
  list = max(narrowest_list, min(trim + @number + @shape + @thread, screen_width / 2))
  room = min(list, screen_width) - trim - @number
  equal_share =
    max(swatch_width + (room - swatch_width - mark_width) / 2, swatch_width + narrowest_name)
  thread = min(@thread, max(room - @shape, equal_share))
  Widths { list, number: @number, shape: max(room - thread, 0), thread }
}

// Shows the list, and returns the position that's selected once it has had its keys.
pub fn show(shown: Plan, selected: Size, room: Widths) -> Size {
  // The two names share a column of the table, so that a shape's can use the gap between them.
  names = "{shape_heading.pad_end(room.shape)} {thread_heading}"
  columns = [
    ui.TableColumn { title: "#", width: :fixed(room.number), align: :right },
    ui.TableColumn { title: names, width: :fixed(room.shape + 1 + room.thread) },
    ui.TableColumn { title: "Via", width: :fixed(via_width) },
  ]

  ui.table_list("steps", columns, shown.order.steps.size, selected, (position, column) => {
    show_entry(shown, position, column, room)
  })
}

fn show_entry(shown: Plan, position: Size, column: Size, room: Widths) {
  (source, step) = (shown.order.design, shown.order.steps[position])
  match column {
    0 => ui.label("{position + 1}", align: :right)
    1 => ui.row(() => {
      shape_label(source.shapes[step.shape].name, step, room.shape)
      thread_label(source, source.thread_of(step), room.thread)
    })
    else => via_label(travel.via_of(shown.links[position]))
  }
}

// If the end of a foundation's name needs more room, it takes the space before the mark. The arrow
// takes none from the name, and if need be runs into the gap after this column.
fn shape_label(name: Str, step: Step, width: Size) {
  (shown, mark, style) = match step.layer {
    :foundation => (shortened(name, width - mark_width), foundation_mark, muted)
    :top => (shortened(name, width), "", Style {})
  }

  direction = if step.is_reversed { arrow_within(room_left(width, [shown, mark])) } else { "" }
  padding = " ".repeat(max(room_left(width, [shown, direction, mark]), 0))
  ui.label("{shown}{direction}{padding}{mark}", style, width: :fixed(width + 1))
}

// It has a space before it, if that fits.
fn arrow_within(room: Int) -> Str {
  if display_width(spaced_arrow) <= room { spaced_arrow } else { arrow }
}

fn room_left(width: Size, texts: [Str]) -> Int { width - texts.sum(text => display_width(text)) }

fn thread_label(source: Design, thread: ThreadId, width: Size) {
  name = Run { text: " {shortened(source.threads[thread].name, width - swatch_width)}" }
  ui.styled_text([preview.swatch(source, thread), name], wraps: false)
}

fn via_label(via: Via) { ui.label(via.name, style: style_of(via)) }

table style_of(via: Via) -> Style {
  :start or :direct  => muted
  :change            => Style { color: :yellow }
  :hidden or :detour => Style { color: :green }
  :jump              => Style { color: :red }
}
