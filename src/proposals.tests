import sim
import tasks
import ./samples
import ./travel

const threads = "thread red #cc2200\nthread blue #2244cc\nthread white #ffffff\n"

fn proposals_for(shapes: Str) -> List<Proposal> {
  propose(Plan(samples.order_of(threads + shapes)))
}

fn offered(shapes: Str) -> List<Text> {
  proposals_for(shapes).map(proposal => "{proposal.title}: {samples.names(proposal.plan.order)}")
}

test "a shape moves earlier to join its thread" {
  expect offered("shape a red\nSE\nshape b blue\n@\nshape c red at 5,0\n@") == ["Gather red: a c b"]
}

test "a shape moves later if the other can't move earlier" {
  expect offered("shape a red at 5,0\n@\nshape b blue\nSE\nshape c red\n@") == ["Gather red: b a c"]
}

test "nothing is proposed if the picture needs every color change" {
  expect offered("shape a red\nS#E\nshape b blue\nSE\nshape c red\n@").is_empty()
}

test "shapes may trade places where a third covers their overlap" {
  shapes =
    "shape a red\nSE\nshape b blue at 1,0\nS#E\nshape c red at 3,0\nSE\nshape lid white at 1,0\n@"
  expect offered(shapes) == ["Gather red: b a c lid"]
}

test "foundations are gathered ahead of their top stitching, and never behind it" {
  shapes = "shape a red\nfoundation white\n@\nshape b blue at 5,0\nfoundation white\n@"
  expect offered(shapes) == ["Gather white: _a _b a b"]
}

test "regrouping every thread comes first when it saves the most" {
  pair = "shape a1 red\nSE\nshape b1 blue\n@\nshape c1 white at 1,0\n@\n"
  apart = "shape a2 red at 5,0\nS#E\nshape b2 blue at 5,0\nSE\nshape c2 white at 5,0\n@"
  best = proposals_for(pair + apart)[0]
  expect best.title == "Regroup all" and best.plan.counts.color_changes == 2
}

test "rerouting is proposed where it saves a cut" {
  expect offered("shape b red at 1,0\nSE\nshape a red\nSE") == ["Reroute only: a b"]
}

// Sews the steps onto a grid of thread names, and checks that each shape is sewn once, from the
// bottom up.
fn sewn_cloth(sewn: Order) -> List<Text> {
  shapes = sewn.design.shapes
  var cloth = List.filled(samples.max_side * samples.max_side, Text())
  var layers = List.filled(shapes.size, Text())
  for step in sewn.steps {
    shape = shapes[step.shape]
    layers[step.shape].add(step.layer.name)
    thread = if step.layer is :top {
      shape.thread
    } else {
      shape.foundation else panic("it has none")
    }

    for cell in shape.cells {
      cloth[cell.y * samples.max_side + cell.x] = sewn.design.threads[thread].name
    }
  }

  expect layers
    == shapes.map(shape => Text(if shape.foundation is none { "top" } else { "foundationtop" }))
  cloth
}

fn check_proposals(sewn: Order) {
  proposals = propose(Plan(sewn))
  for proposal in proposals {
    expect sewn_cloth(proposal.plan.order) == sewn_cloth(sewn)
    expect proposal.plan.order.blocks().size <= sewn.blocks().size
    check_directions(proposal.plan, sewn)
  }

  // If f could save a jump, so can rerouting.
  jumps = jumps_in(sewn)
  if jumps_if_turned(sewn).any((_, turned) => turned < jumps) {
    expect proposals.any(proposal => proposal.title == "Reroute only")
  }
}

fn jumps_in(sewn: Order) -> Int { travel.count(travel.links(sewn)).jumps }

// The jumps that f would leave, for each shape that it can turn.
fn jumps_if_turned(sewn: Order) -> Map<Size, Int> {
  var found = Map<Size, Int>()
  for index, shape in sewn.design.shapes {
    if shape.is_one_way or shape.start == shape.end { continue }
    var turned = copy sewn
    turned.turn(index)
    found[index] = jumps_in(turned)
  }

  found
}

fn is_reversed_in(sewn: Order, shape: Size) -> Bool {
  sewn.steps.any(step => step.shape == shape and step.is_reversed)
}

// No single f would save a jump, and turning back any one shape would add one.
fn check_directions(proposed: Plan, current: Order) {
  if_turned = jumps_if_turned(proposed.order)
  for shape in 0..current.design.shapes.size {
    was_turned = is_reversed_in(proposed.order, shape) != is_reversed_in(current, shape)
    if if_turned.get(shape) is some(jumps) {
      expect jumps >= proposed.counts.jumps + Int(was_turned)
    } else {
      expect not is_reversed_in(proposed.order, shape)
    }
  }
}

test "every proposal sews the same cloth, with no more color changes" (sample: samples.Sample) {
  check_proposals(sample.order())
}

test "no search slips on a crowded design" (seed: u32) {
  check_proposals(samples.crowded_order(seed))
}

test "a shape that shows through a hole may be sewn before or after the ring around it" {
  ring = "shape ring blue\nS##\n#.#\n##E\n"
  expect offered("shape a red\n@\n{ring}shape eye red at 1,1\n@") == ["Gather red: a eye ring"]
  expect offered("shape a red\n@\n{ring}shape eye red at 1,1\nSE").is_empty()
}

test "a search's answer is stopped if it changes the picture or loses a step" {
  current = Plan(samples.order_of(threads + "shape a red\n@\nshape b blue\n@"))
  steps = each(current.order.steps.reversed(), copy current.order.steps[1..])
  sim.allow_panics(1)
  expect tasks.isolated(() => checked(current, "Slip", steps).title) fails tasks.StopReport { .. }
}

test "rerouting brings together the shapes that a detour joins" {
  dots = List.filled_by(4, i => "shape d{i} red at {2 * i},0\n@\n").join("")
  lid = "shape lid blue\nS.#.#.#\n#.###.#\n#.....#\n######E"
  opening = Plan(samples.order_of(threads + dots + lid))
  expect "{opening.counts}" == "1 color change, 3 thread cuts (2 jumps), 1 hidden travel"
  [proposal] = propose(opening) else panic("there should be one")
  expect proposal.title == "Reroute only"
  expect "{proposal.plan.counts}" == "1 color change, 2 thread cuts (1 jump), 2 hidden travels"
  expect not samples.names(proposal.plan.order).contains("←")
}

test "rerouting is proposed even if it only turns a shape, whichever way that is" {
  expect offered("shape a red\nES\nshape b red at 1,0\none-way\nS#E") == ["Reroute only: a← b"]

  var sewn = samples.order_of(threads + "shape a red\nSE\nshape b red at 1,0\none-way\nS#E")
  sewn.turn(0)
  expect propose(Plan(sewn)).map(proposal => samples.names(proposal.plan.order)) == ["a b"]
}

test "gathering one thread turns a shape of another, if that saves a jump" {
  blues = "shape b blue at 0,2\nES\nshape c blue at 1,2\nS#E\n"
  expect offered("shape a red\n@\n{blues}shape d red\n@")
    == ["Gather red: a d b← c", "Reroute only: a b← c d"]
}

test "a search's answer is stopped if it reverses a one-way shape" {
  current = Plan(samples.order_of(threads + "shape a red\none-way\nSE"))
  steps = current.order.steps.map(step => step.turned())
  sim.allow_panics(1)
  expect tasks.isolated(() => checked(current, "Slip", steps).title) fails tasks.StopReport { .. }
}
