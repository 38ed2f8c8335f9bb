import ./order { Order }
import ./picture
import ./plan { Plan }
import ./samples

fn regrouped(current: Order) -> Order {
  arrangement = regroup(Layering(Plan(current)))
  Order.of(current.design, arrangement.map(id => current.steps[id])) else panic("it can't be sewn")
}

// Tries every way of arranging the steps from `at` on.
fn fewest_blocks(current: Order, edit steps: List<design.Step>, at: Int) -> Int {
  var fewest = current.blocks().size
  if at == steps.size {
    if order.blocks_of(current.design, steps).size >= fewest { return fewest }
    tried = Order.of(current.design, steps) else return fewest
    return if picture.paint(tried) == picture.paint(current) { tried.blocks().size } else { fewest }
  }

  for other in at..steps.size {
    steps.swap(at, other)
    fewest = min(fewest, fewest_blocks(current, edit steps, at + 1))
    steps.swap(at, other)
  }

  fewest
}

test "on a small design, no order of that picture has fewer color changes" (
  sample: samples.Sample,
) {
  // Six steps have 720 orders, so this takes as many of the shapes as make up six.
  var kept = copy sample.patches[..]
  while kept.size + kept.count(patch => patch.foundation is not none) > 6 { _ = kept.pop() }
  current = samples.Sample { ..sample, patches: kept }.order()
  var steps = copy current.steps
  expect regrouped(current).blocks().size == fewest_blocks(current, edit steps, 0)
}

test "a regrouping keeps the picture, and never adds a color change" (sample: samples.Sample) {
  current = sample.order()
  expect picture.paint(regrouped(current)) == picture.paint(current)
  expect regrouped(current).blocks().size <= current.blocks().size
}

test "a row of three-layer flowers is sewn in three blocks" {
  var text = "thread green #008800\nthread red #cc2200\nthread gold #ddaa00\n"
  for n in 0..50 {
    text.add("shape leaf{n} green at {4 * n},0\nfoundation\nS#E\n")
    text.add("shape petal{n} red at {4 * n},0\nSE\nshape eye{n} gold at {4 * n},0\n@\n")
  }

  expect regrouped(samples.order_of(text)).blocks().map(block => block.thread) == [0, 1, 2]
}
