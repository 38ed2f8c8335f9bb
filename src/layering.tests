import random
import ./order { Order }
import ./picture
import ./samples

test "an arrangement is allowed exactly if it can be sewn and looks the same" (
  sample: samples.Sample,
  seed: u32,
) {
  current = Plan(sample.order())
  rules = Layering(current)
  var rng = random.new(seed), arrangement = rules.unchanged()
  for _ in 0..30 {
    var tried = copy arrangement
    tried.swap(rng.below(tried.size), rng.below(tried.size))
    reordered = Order.of(current.order.design, tried.map(id => current.order.steps[id]))
    is_fine = reordered is some(sewable) and picture.paint(sewable) == current.picture
    expect rules.allows(tried) == is_fine
    if is_fine { arrangement = tried }
  }
}
