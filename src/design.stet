// An embroidery design: its threads, and its shapes from the bottom one to the top one.
import ./grid { Cell }
import ./layout { is_word }
import ./mesh { Mesh }

pub data Rgb { red: u8, green: u8, blue: u8 }

pub Rgb is Shown {
  fn text(self) -> Text { "#{@red.hex(2)}{@green.hex(2)}{@blue.hex(2)}" }
}

pub data Thread { name: Text, color: Rgb }

// A position in a design's `threads`.
pub type ThreadId = Size

pub type Shape {
  pub readonly name: Text,
  pub readonly thread: ThreadId,
  // The thread of the foundation stitching, if the shape has any.
  pub readonly foundation: ThreadId?,
  pub readonly cells: Set<Cell>,
  pub readonly start: Cell,
  pub readonly end: Cell,
  // Whether its stitching only works from its start to its end.
  pub readonly is_one_way: Bool,
}
  // Sewing starts and ends on the shape, so no shape is empty.
  claim @cells.has(@start) and @cells.has(@end)

pub fn Shape.new(
  take name: Text,
  thread: ThreadId,
  foundation: ThreadId?,
  take cells: Set<Cell>,
  start: Cell,
  end: Cell,
  is_one_way: Bool,
) -> Shape {
  proved require cells.has(start) and cells.has(end)

  Shape { name, thread, foundation, cells, start, end, is_one_way }
}

pub fn Shape.can_reverse(self) -> Bool { not @is_one_way and @start != @end }

// The most moves that a detour may have.
pub type DetourLimit = Int where 0 <= it <= 1000

pub const default_detour_limit = 60

pub type Design {
  pub readonly threads: List<Thread>,
  pub readonly shapes: List<Shape>,
  pub readonly detour_limit: DetourLimit,
  pub readonly mesh: Mesh,
}
  claim is_well_formed(@threads, @shapes)

// There's a shape, each name is one word, no two shapes or threads share one, and each shape's
// threads are listed. A saved sheet refers to them by name.
pub spec fn is_well_formed(threads: [Thread], shapes: [Shape]) -> Bool {
  shapes.size > 0
    and threads.all_distinct(thread => thread.name)
    and shapes.all_distinct(shape => shape.name)
    and (every thread in threads { is_word(thread.name) })
    and every shape in shapes {
      is_word(shape.name)
        and shape.thread < threads.size
        and (shape.foundation else 0) < threads.size
    }
}

pub fn Design.new(
  take threads: List<Thread>,
  take shapes: List<Shape>,
  detour_limit: DetourLimit,
) -> Design {
  proved require is_well_formed(threads, shapes)

  Design { mesh: Mesh(shapes), threads, shapes, detour_limit }
}

pub type Layer = foundation | top

// One layer of one shape, which the machine sews without stopping. `shape` is a position in a
// design's `shapes`. A shape that's reversed is sewn from its end to its start.
pub data Step { shape: Size, layer: Layer, is_reversed: Bool = false }

pub fn Step.turned(self) -> Step { Step { ..self, is_reversed: not @is_reversed } }

pub fn Design.has_step(self, step: Step) -> Bool {
  step.shape < @shapes.size
    and (step.layer is :top or @shapes[step.shape].foundation is not none)
    and (not step.is_reversed or @shapes[step.shape].can_reverse())
}

pub fn Design.thread_of(self, step: Step) -> ThreadId {
  shape = @shapes[step.shape]
  if step.layer is :foundation and shape.foundation is some(thread) { thread } else { shape.thread }
}

pub fn Design.start_of(self, step: Step) -> Cell {
  shape = @shapes[step.shape]
  if step.is_reversed { shape.end } else { shape.start }
}

// A foundation comes back to where it began, so that its top stitching can carry straight on.
pub fn Design.end_of(self, step: Step) -> Cell {
  match step.layer {
    :foundation => @start_of(step)
    :top => @start_of(step.turned())
  }
}
