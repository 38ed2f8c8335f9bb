import ./samples

// Only b has a foundation.
fn three_shapes() -> Order {
  samples.order_of("thread red #cc2200\nshape a red\n@\nshape b red\nfoundation\n@\nshape c red\n@")
}

fn after_move(from: Size, to: Size) -> (Text, Size) {
  var order = three_shapes()
  at = order.move_step(from, to)
  (samples.names(order), at)
}

expect samples.names(three_shapes()) == "a _b b c"

test "a step moves to where it's sent" {
  expect after_move(0, 3) == ("_b b c a", 3)
  expect after_move(3, 2) == ("a _b c b", 2)
  expect after_move(1, 0) == ("_b a b c", 0)
  expect after_move(2, 2) == ("a _b b c", 2)
}

test "a layer pushes its shape's other layer ahead of it" {
  expect after_move(2, 1) == ("_b b a c", 1)
  expect after_move(1, 2) == ("a c _b b", 2)
}

test "top stitching can't come first, and a foundation can't come last" {
  expect after_move(2, 0) == ("_b b a c", 1)
  expect after_move(1, 3) == ("a c _b b", 2)
}

// Only a can be reversed.
const three_kinds =
  "thread red #cc2200\nshape a red\nfoundation\nS#E\nshape b red\none-way\nSE\nshape c red\n@"

test "a reversed shape is sewn from its E to its S, and its foundation begins and ends at its E" {
  var order = samples.order_of(three_kinds)
  order.turn(0)
  expect order.steps.map(step => "{order.design.start_of(step)} {order.design.end_of(step)}")
    == ["2,0 2,0", "2,0 0,0", "0,0 1,0", "0,0 0,0"]
  order.turn(0)
  expect order.steps == Order.as_designed(order.design).steps
}

test "no order reverses one layer alone, a one-way shape or one that's drawn with @" {
  source = samples.order_of(three_kinds).design
  var steps = copy Order.as_designed(source).steps
  at = each(0..4)
  steps[at].is_reversed = true
  expect Order.of(source, steps) is none
}
