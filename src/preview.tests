import ./proposals
import ./samples

// Most of these are too small for a Sample's cloth.
type Columns = Int where 2 <= it <= 20
type Rows = Int where 1 <= it <= 10

// Draws the whole design, with its first step selected.
fn drawn(shown: Plan, columns: Columns, rows: Rows) -> Frame {
  area = grid.bounds(shown.picture.keys()) else panic("nothing is sewn")
  var frame = Frame.new((columns, rows))
  draw(edit frame, shown, :whole(area), 0, [])
  frame
}

// The color in each column of each row, whatever is written on it.
fn colors_of(frame: Frame) -> List<List<Color>> {
  frame.runs().map(runs => {
    runs.flat_map(run => List.filled(run.text.char_count(), run.style.background))
  })
}

test "at any size, no proposal changes a color in the preview" (
  seed: u32,
  columns: Columns,
  rows: Rows,
) {
  current = Plan(Frozen.of(samples.crowded_order(seed, shape_count: 8)))
  colors = colors_of(drawn(current, columns, rows))
  for proposal in proposals.propose(current) {
    expect colors_of(drawn(proposal.plan, columns, rows)) == colors
  }
}
