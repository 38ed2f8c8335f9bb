import sim
import tasks
import ./samples

const two_dots = """
  thread red #cc2200
  thread blue #2244cc
  shape left red
    @
  shape right red at 4,0
    @

  """

fn links_in(text: Str) -> List<Link> { links(samples.order_of(text)) }

test "a travel over bare cloth is a jump" { expect links_in(two_dots) == [:first, :jump] }

test "a travel is hidden if later shapes cover all of it between them" {
  expect links_in(two_dots + "shape a blue\nS###E") == [:first, :hidden, :color_change]
  expect links_in(two_dots + "shape a blue\nSE\nshape b blue at 2,0\nSE")[1] == :hidden
}

test "one bare cell is enough to make it a jump, even the one where it starts" {
  row = each(".S##E", "S.##E", "S#.#E", "S##.E")
  expect links_in(two_dots + "shape a blue\n{row}")[1] == :jump
}

test "an earlier shape hides nothing" {
  var sewn = samples.order_of(two_dots + "shape a blue\nS###E")
  _ = sewn.move_step(2, 0)
  expect links(sewn) == [:first, :color_change, :jump]
}

test "the shape that a travel leads to can hide it, and the one that it leaves can't" {
  expect links_in("thread red #cc2200\nshape a red\n@\nshape b red\nE#S") == [:first, :hidden]
  expect links_in("thread red #cc2200\nshape a red\nE#S\nshape b red at 2,0\n@") == [:first, :jump]
}

test "top stitching carries straight on from its foundation, unless the threads differ" {
  expect links_in(two_dots + "shape a red at 4,0\nfoundation\nS#E")[2..] == [:direct, :direct]
  expect links_in(two_dots + "shape a red\nfoundation blue\nS#E")[3] == :color_change
}

test "a color change is a cut, and a hidden travel isn't" {
  counts = count(links_in(two_dots + "shape a blue\nS###E\nshape b blue at 9,9\n@"))
  expect counts == Counts { color_changes: 1, jumps: 1, hidden_travels: 1 }
  expect counts.cuts() == 2
}

test "taking away the shapes before a hidden travel leaves its path covered" (
  sample: samples.Sample,
) {
  sewn = sample.order()
  for position, arrival in links(sewn) {
    if arrival is not :hidden { continue }
    later = sewn.steps[position..].flat_map(step => sewn.design.shapes[step.shape].cells.keys())
    (from, to) =
      (sewn.design.end_of(sewn.steps[position - 1]), sewn.design.start_of(sewn.steps[position]))
    for tenth in 0..=10 {
      x = (from.x * (10 - tenth) + to.x * tenth + 5) / 10
      y = (from.y * (10 - tenth) + to.y * tenth + 5) / 10
      expect later.has(Cell { x, y })
    }
  }
}

fn cells(pairs: [(Int, Int)]) -> List<Cell> { pairs.map(((x, y)) => Cell { x, y }) }

const round_the_cup = cells([(1, 0), (1, 2), (5, 2), (5, 0)])

test "a travel that would show takes a detour, which counts as hidden and not as a cut" {
  found = links_in(each("", "detour-limit 8\n") + samples.cup)
  expect found == [:first, :detour(round_the_cup), :color_change]
  expect count(found) == Counts { color_changes: 1, jumps: 0, hidden_travels: 1 }
}

test "there's no detour that's too long, passes a corner or leaves a bare cell" {
  text = each(
    "detour-limit 7\n" + samples.cup,
    samples.cup.replace("#####", ".####"),
    samples.cup.replace("S...E\n#", "....E\nS"),
  )
  expect links_in(text)[1] == :jump
}

test "an earlier shape hides no detour" {
  var sewn = samples.order_of(samples.cup)
  _ = sewn.move_step(2, 0)
  expect links(sewn) == [:first, :color_change, :jump]
}

test "a straight travel has no limit" {
  expect links_in("detour-limit 0\n{two_dots}shape a blue\nS###E")[1] == :hidden
}

test "a search's detour is stopped if it misses an end, is broken, shows or is too long" {
  covered = copy samples.order_of(samples.cup).design.shapes[2].cells
  (from, to) = (round_the_cup[0], round_the_cup[3])
  check_detour(round_the_cup, from, to, 8, covered)
  (corners, limit) = each(
    (cells([]), 60),
    (cells([(1, 1), (1, 2), (5, 2), (5, 0)]), 60),
    (cells([(1, 0), (1, 2), (5, 2)]), 60),
    (cells([(1, 0), (1, 2), (5, 0)]), 60),
    (cells([(1, 0), (5, 0)]), 60),
    (round_the_cup, 7),
  )
  sim.allow_panics(1)
  expect tasks.isolated(
    () => check_detour(corners, from, to, limit, covered)
  ) fails tasks.StopReport { .. }
}
