// Designs and orders for the tests of other modules.
import random
import ./design { Design, DetourLimit, Rgb, Shape, Thread, ThreadId }
import ./design_file
import ./grid { Cell }
import ./order { Order }
import ./plan { Plan }
import ./sheet

pub fn order_of(text: Str) -> Order { Order.as_designed(Frozen.of(design_file.parse(text))) }

// In each of these three, a blue shape is sewn between two red ones, and none of them overlap.
pub const dots = """
  thread red #cc2200
  thread blue #2244cc
  shape left red
    @
  shape middle blue at 2,0
    @
  shape right red at 4,0
    @
  """

pub const bars = """
  thread red #ff0000
  thread blue #0000ff
  shape a red
  SE
  shape b blue at 3,0
  SE
  shape c red at 6,0
  SE
  """

pub const founded_bars = """
  thread red #ff0000
  thread blue #0000ff
  shape a red
  SE
  shape b blue at 3,0
  foundation
  SE
  shape c red at 6,0
  SE
  """

// Only one of its three steps is one of the dots'.
pub const other_dots = dots.replace("left", "west").replace("right", "east")

// Pieces of `founded_bars`, and later versions of it.
pub const shape_a = "shape a red\nSE\n"
const shape_b = "shape b blue at 3,0\nfoundation\nSE\n"
pub const with_d = founded_bars + "\nshape d blue at 4,0\nfoundation\nSE"
pub const without_a_and_b = founded_bars.replace(shape_a, "").replace(shape_b, "")

// The travel from a to b can go round under the cup, and not across its mouth.
pub const cup = """
  thread red #ff0000
  thread blue #0000ff
  shape a red
  SE
  shape b red at 5,0
  SE
  shape cup blue at 1,0
  S...E
  #...#
  #####
  """

// The counts that these small designs most often come to.
pub const one_jump = "1 color change, 2 thread cuts (1 jump), 0 hidden travels"
pub const no_jump = "1 color change, 1 thread cut (0 jumps), 1 hidden travel"

// Lists the steps by name, and marks a foundation with an underscore and a reversed step with ←.
pub fn names(listed: Order) -> Text {
  step_names = listed.steps.map(step => {
    step_name(listed.design.shapes[step.shape].name, step.layer is :foundation, step.is_reversed)
  })

  step_names.join(" ")
}

pub fn step_name(shape: Str, is_foundation: Bool, is_reversed: Bool) -> Text {
  "{if is_foundation { "_" } else { "" }}{shape}{if is_reversed { "←" } else { "" }}"
}

pub fn sheet_of(sewn: Order) -> Text { sheet.write(Plan(sewn)) }

// The lines of a sheet's steps, without their padding.
pub fn step_lines(saved: Str) -> List<Text> {
  steps = saved.cut_text("Steps\n").1 else panic("it has no steps")
  steps.lines().map(line => line.words().list().join(" "))
}

// A sample has few cells and threads, so that shapes often overlap and share a thread.
pub const max_side = 8
const max_threads = 6
pub type Side = Int where 2 <= it <= max_side
pub type ThreadCount = Int where 1 <= it <= max_threads
pub type Place = Int where 0 <= it < max_side
pub type Spool = Int where 0 <= it < max_threads

// The cells that a shape has, besides its start and its end. Those may lie anywhere: at an edge,
// inside, in a hole or apart from the rest.
pub type Form =
  // A rectangle that's sewn from one corner to the opposite one.
  | corner_to_corner
  | rectangle((Place, Place), (Place, Place))
  // Just the edge of a rectangle.
  | ring((Place, Place), (Place, Place))
  // Cells chosen at random, which leave holes and gaps.
  | speckled(seed: u32)

pub data Patch {
  form: Form,
  start: (Place, Place),
  end: (Place, Place),
  thread: Spool,
  foundation: Spool?,
  is_one_way: Bool,
  // This only counts if the shape can be reversed.
  is_reversed: Bool,
}

pub type Patches = List<Patch> where 1 <= it.size <= 12

// A design, and the moves by hand that have been made in its order. Places wrap around at `side`,
// and spools at `thread_count`.
pub data Sample {
  side: Side,
  thread_count: ThreadCount,
  patches: Patches,
  detour_limit: DetourLimit,
  moves: List<(u8, u8)>,
}

pub fn Sample.order(self) -> Order {
  order_from(@side, @thread_count, @patches, @detour_limit, @moves)
}

// A generated Sample leans toward small numbers, and this is drawn evenly. Unless told how many
// shapes to have, it has more than a Sample can.
pub fn crowded_order(seed: u32, shape_count: Size? = none) -> Order {
  var rng = random.new(seed)
  patches = List.filled_by(shape_count else (13 + rng.below(28)), _ => random_patch(edit rng))
  moves = List.filled_by(rng.below(10), _ => (u8(rng.below(256)), u8(rng.below(256))))
  limit = if rng.below(2) == 0 { rng.below(2 * max_side) } else { design.default_detour_limit }
  order_from(4 + rng.below(max_side - 3), 1 + rng.below(max_threads), patches, limit, moves)
}

fn random_patch(edit rng: random.Rng) -> Patch {
  Patch {
    form: match rng.below(4) {
      0 => :corner_to_corner
      1 => :rectangle(random_place(edit rng), random_place(edit rng))
      2 => :ring(random_place(edit rng), random_place(edit rng))
      else => :speckled(seed: u32(rng.below(1 << 32)))
    },
    start: random_place(edit rng),
    end: random_place(edit rng),
    thread: rng.below(max_threads),
    foundation: if rng.below(2) == 0 { rng.below(max_threads) } else { none },
    is_one_way: rng.below(4) == 0,
    is_reversed: rng.below(4) == 0,
  }
}

fn random_place(edit rng: random.Rng) -> (Place, Place) {
  (rng.below(max_side), rng.below(max_side))
}

fn order_from(
  side: Side,
  thread_count: ThreadCount,
  patches: [Patch],
  detour_limit: DetourLimit,
  moves: [(u8, u8)],
) -> Order {
  threads = List.filled_by(thread_count, i => Thread {
    name: "t{i}",
    color: Rgb { red: u8(i), green: 0, blue: 0 },
  })

  shapes = List.filled_by(patches.size, i => patches[i].shape("s{i}", side, thread_count))
  var moved = Order.as_designed(Frozen.of(Design(threads, shapes, detour_limit)))
  for shape, patch in patches {
    if patch.is_reversed and moved.design.shapes[shape].can_reverse() { moved.turn(shape) }
  }

  for (from, to) in moves {
    _ = moved.move_step(Int(from) % moved.steps.size, Int(to) % moved.steps.size)
  }

  moved
}

fn Patch.shape(self, name: Str, side: Side, thread_count: ThreadCount) -> Shape {
  (start, end) = (cell_at(@start, side), cell_at(@end, side))
  var cells = Set.of(match @form {
    :corner_to_corner => cells_between(start, end)
    :rectangle(a, b) => cells_between(cell_at(a, side), cell_at(b, side))
    :ring(a, b) => ring_between(cell_at(a, side), cell_at(b, side))
    :speckled(seed) => speckles(seed, side)
  })

  cells.extend([start, end])
  foundation: ThreadId? = if @foundation is some(spool) { spool % thread_count } else { none }
  Shape(name, @thread % thread_count, foundation, cells, start, end, @is_one_way)
}

fn cell_at(place: (Place, Place), side: Side) -> Cell {
  Cell { x: place.0 % side, y: place.1 % side }
}

fn cells_between(a: Cell, b: Cell) -> List<Cell> {
  var cells = List<Cell>()
  for x in min(a.x, b.x)..=max(a.x, b.x) {
    for y in min(a.y, b.y)..=max(a.y, b.y) { cells.push(Cell { x, y }) }
  }

  cells
}

fn ring_between(a: Cell, b: Cell) -> List<Cell> {
  cells_between(a, b).filter(cell => [a.x, b.x].has(cell.x) or [a.y, b.y].has(cell.y))
}

fn speckles(seed: u32, side: Side) -> List<Cell> {
  var rng = random.new(seed)
  eighths = 1 + rng.below(7)
  whole_grid = cells_between(Cell { x: 0, y: 0 }, Cell { x: side - 1, y: side - 1 })
  whole_grid.filter(_ => rng.below(8) < eighths)
}
