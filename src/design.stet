// An embroidery design: its threads, and its shapes from the bottom one to the top one.
import ./grid { Cell }

pub data Rgb { red: u8, green: u8, blue: u8 }

pub Rgb is Shown {
  fn text(self) -> Text { "#{@red.hex(2)}{@green.hex(2)}{@blue.hex(2)}" }
}

pub data Thread { name: Text, color: Rgb }

// A position in a design's `threads`.
pub type ThreadId = Size

pub data Shape {
  name: Text,
  thread: ThreadId,
  // The thread of the foundation stitching, if the shape has any.
  foundation: ThreadId? = none,
  cells: Set<Cell>,
  start: Cell,
  end: Cell,
}

pub data Design { threads: List<Thread>, shapes: List<Shape> }
