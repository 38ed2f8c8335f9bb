// The saved form of a sewing order: a sheet for whoever runs the machine, which this program can
// also read back. This file defines what a sheet is, for the claims of the writer and the reader.
part sheet/writer, sheet/reader, proofs/sheet

import ./design { Design, Layer, Step, Thread }
import ./grid { Cell }
import ./layout { is_one_line, is_word, reads_as }
import ./order { Block, Order, loadings }
import ./picture { thread_used }
import ./plan { Plan }
import ./revision { Label, Revised, SavedStep, is_revision_of, labels_of, saved_steps }
import ./travel { Link, needle_after, needle_before }

const title = "Sewing order"
const threads_heading = "Thread list"
const steps_heading = "Steps"

// Whether a text is the sheet for a plan: its counts, each thread as it's loaded, each step as it's
// sewn, and nothing else.
pub spec fn is_sheet_of(text: [u8], saved: Plan) -> Bool {
  lines = text.line_list()
  gap = 4 + loadings(saved.order.design, saved.order.steps).size
  lines.size >= gap + 2
    and lines[0] == title
    and lines[1] == "{saved.counts}"
    and lines[2] == ""
    and lines[3] == threads_heading
    and lists_threads(lines[4..gap], saved.order)
    and lines[gap] == ""
    and lines[gap + 1] == steps_heading
    and lists_steps(lines[gap + 2..], saved)
}

spec fn lists_threads(lines: [[u8]], sewn: Order) -> Bool {
  firsts = loadings(sewn.design, sewn.steps)
  lines.size == firsts.size and every index, line in lines {
    reads_as(
      line,
      loading_entries(sewn, index, firsts[index], firsts.get(index + 1) else sewn.steps.size),
    )
  }
}

// A loading that's used from the step at `first` up to, but not including, `end`.
spec fn loading_entries(sewn: Order, index: Int, first: Int, end: Int) -> [[u8]] {
  step = sewn.steps.get(first) else return []
  thread = thread_for(sewn.design, step) else return []
  span = if first + 1 == end {
    "step " + signed_decimal(end)
  } else {
    "steps " + signed_decimal(first + 1) + "-" + signed_decimal(end)
  }

  [signed_decimal(index + 1), thread.name.bytes, "{thread.color}".bytes, span]
}

spec fn lists_steps(lines: [[u8]], saved: Plan) -> Bool {
  lines.size == saved.order.steps.size
    and every position, line in lines { reads_as(line, step_entries(saved, position)) }
}

spec fn step_entries(saved: Plan, position: Size) -> [[u8]] {
  sewn = saved.order
  arrival = saved.links.get(position) else return []
  step = sewn.steps.get(position) else return []
  thread = thread_for(sewn.design, step) else return []
  [
    signed_decimal(position + 1),
    sewn.design.shapes[step.shape].name.bytes,
    step.layer.name.bytes,
    thread.name.bytes,
    travel.via_of(arrival).name.bytes,
    needle_entry(
      needle_before(sewn.design, step),
      needle_after(sewn.design, step),
      step.is_reversed,
      arrival,
    ),
  ]
}

// The last entry of a step's line: where the needle starts and ends, the direction and any detour.
spec fn needle_entry(from: Cell, to: Cell, is_reversed: Bool, arrival: Link) -> [u8] {
  direction = if is_reversed { " reversed" } else { "" }
  "from " + cell_text(from) + " to " + cell_text(to) + direction + detour_text(arrival)
}

spec fn detour_text(arrival: Link) -> [u8] {
  :detour(corners) = arrival else return ""
  " by" + corners.flat_map(corner => " " + cell_text(corner))
}

spec fn cell_text(cell: Cell) -> [u8] { signed_decimal(cell.x) + "," + signed_decimal(cell.y) }

spec fn thread_for(source: Design, step: Step) -> Thread? {
  source.threads.get(try thread_used(source, step))
}
