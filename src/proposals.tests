import sim
import tasks
import ./samples

const threads = "thread red #cc2200\nthread blue #2244cc\nthread white #ffffff\n"

fn proposals_for(shapes: Str) -> List<Proposal> {
  propose(Plan(Frozen.of(samples.order_of(threads + shapes))))
}

fn offered(shapes: Str) -> List<Text> {
  proposals_for(shapes).map(proposal => "{proposal.title}: {samples.names(proposal.plan.order)}")
}

test "a shape moves earlier to join its thread" {
  expect offered("shape a red\nSE\nshape b blue\n@\nshape c red at 5,0\n@") == ["Gather red: a c b"]
}

test "a shape moves later if the other can't move earlier" {
  expect offered("shape a red at 5,0\n@\nshape b blue\nSE\nshape c red\n@") == ["Gather red: b a c"]
}

test "nothing is proposed if the picture needs every color change" {
  expect offered("shape a red\nS#E\nshape b blue\nSE\nshape c red\n@").is_empty()
}

test "shapes may trade places where a third covers their overlap" {
  shapes =
    "shape a red\nSE\nshape b blue at 1,0\nS#E\nshape c red at 3,0\nSE\nshape lid white at 1,0\n@"
  expect offered(shapes) == ["Gather red: b a c lid"]
}

test "foundations are gathered ahead of their top stitching, and never behind it" {
  shapes = "shape a red\nfoundation white\n@\nshape b blue at 5,0\nfoundation white\n@"
  expect offered(shapes) == ["Gather white: _a _b a b"]
}

test "regrouping every thread comes first when it saves the most" {
  pair = "shape a1 red\nSE\nshape b1 blue\n@\nshape c1 white at 1,0\n@\n"
  apart = "shape a2 red at 5,0\nS#E\nshape b2 blue at 5,0\nSE\nshape c2 white at 5,0\n@"
  best = proposals_for(pair + apart)[0]
  expect best.title == "Regroup all" and best.plan.counts.color_changes == 2
}

test "rerouting is proposed where it saves a cut" {
  expect offered("shape b red at 1,0\nSE\nshape a red\nSE") == ["Reroute only: a b"]
}

// Sews the steps onto a grid of thread names, and checks that each shape is sewn once, from the
// bottom up.
fn sewn_cloth(sewn: Order) -> List<Text> {
  shapes = sewn.design.shapes
  var cloth = List.filled(samples.max_side * samples.max_side, Text())
  var layers = List.filled(shapes.size, Text())
  for step in sewn.steps {
    shape = shapes[step.shape]
    layers[step.shape].add(step.layer.name)
    thread = if step.layer is :top {
      shape.thread
    } else {
      shape.foundation else panic("it has none")
    }

    for cell in shape.cells {
      cloth[cell.y * samples.max_side + cell.x] = sewn.design.threads[thread].name
    }
  }

  expect layers
    == shapes.map(shape => Text(if shape.foundation is none { "top" } else { "foundationtop" }))
  cloth
}

fn check_proposals(sewn: Order) {
  for proposal in propose(Plan(Frozen.of(sewn))) {
    expect sewn_cloth(proposal.plan.order) == sewn_cloth(sewn)
    expect proposal.plan.order.blocks().size <= sewn.blocks().size
  }
}

test "every proposal sews the same cloth, with no more color changes" (sample: samples.Sample) {
  check_proposals(sample.order())
}

test "no search slips on a crowded design" (seed: u32) {
  check_proposals(samples.crowded_order(seed))
}

test "a shape that shows through a hole may be sewn before or after the ring around it" {
  ring = "shape ring blue\nS##\n#.#\n##E\n"
  expect offered("shape a red\n@\n{ring}shape eye red at 1,1\n@") == ["Gather red: a eye ring"]
  expect offered("shape a red\n@\n{ring}shape eye red at 1,1\nSE").is_empty()
}

test "a search's answer is stopped if it changes the picture or loses a step" {
  current = Plan(Frozen.of(samples.order_of(threads + "shape a red\n@\nshape b blue\n@")))
  steps = each(current.order.steps.reversed(), copy current.order.steps[1..])
  sim.allow_panics(1)
  expect tasks.isolated(() => checked(current, "Slip", steps).title) fails tasks.StopReport { .. }
}

test "rerouting brings together the shapes that a detour joins" {
  dots = List.filled_by(4, i => "shape d{i} red at {2 * i},0\n@\n").join("")
  lid = "shape lid blue\nS.#.#.#\n#.###.#\n#.....#\n######E"
  opening = Plan(Frozen.of(samples.order_of(threads + dots + lid)))
  expect "{opening.counts}" == "1 color change, 3 thread cuts (2 jumps), 1 hidden travel"
  [proposal] = propose(opening) else panic("there should be one")
  expect proposal.title == "Reroute only"
  expect "{proposal.plan.counts}" == "1 color change, 2 thread cuts (1 jump), 2 hidden travels"
}
