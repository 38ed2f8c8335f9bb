import random
import ./samples

test "an order has the same detours, however it was come to" (seed: u32) {
  var rng = random.new(seed), current = Plan(samples.crowded_order(seed))
  for _ in 0..10 {
    var changed: Order = current.order
    for _ in 0..rng.below(3) {
      (from, to) = (rng.below(changed.steps.size), rng.below(changed.steps.size))
      shape = changed.steps[from].shape
      if rng.below(2) == 0 and changed.design.shapes[shape].can_reverse() {
        changed.turn(shape)
      } else {
        _ = changed.move_step(from, to)
      }
    }

    current = current.changed_to(Frozen.of(changed))
    expect current.links == Plan(current.order).links
  }
}
