import ./design_file

// Only b has a foundation.
fn three_shapes() -> Order {
  text = "thread red #cc2200\nshape a red\n@\nshape b red\nfoundation\n@\nshape c red\n@"
  Order.as_designed(Frozen.of(design_file.parse(text)))
}

// Writes a foundation in lower case, and top stitching in upper case.
fn letters(order: Order) -> Text {
  names = order.steps.map(step => {
    name = order.design.shapes[step.shape].name
    if step.layer is :top { name.upper_ascii() } else { name }
  })

  names.join("")
}

fn after_move(from: Size, to: Size) -> (Text, Size) {
  var order = three_shapes()
  at = order.move_step(from, to)
  (letters(order), at)
}

expect letters(three_shapes()) == "AbBC"

test "a step moves to where it's sent" {
  expect after_move(0, 3) == ("bBCA", 3)
  expect after_move(3, 2) == ("AbCB", 2)
  expect after_move(1, 0) == ("bABC", 0)
  expect after_move(2, 2) == ("AbBC", 2)
}

test "a layer pushes its shape's other layer ahead of it" {
  expect after_move(2, 1) == ("bBAC", 1)
  expect after_move(1, 2) == ("ACbB", 2)
}

test "top stitching can't come first, and a foundation can't come last" {
  expect after_move(2, 0) == ("bBAC", 1)
  expect after_move(1, 3) == ("ACbB", 2)
}

// Only a can be reversed.
const three_kinds =
  "thread red #cc2200\nshape a red\nfoundation\nS#E\nshape b red\none-way\nSE\nshape c red\n@"

test "a reversed shape is sewn from its E to its S, and its foundation begins and ends at its E" {
  var order = Order.as_designed(Frozen.of(design_file.parse(three_kinds)))
  order.turn(0)
  expect order.steps.map(step => "{order.design.start_of(step)} {order.design.end_of(step)}")
    == ["2,0 2,0", "2,0 0,0", "0,0 1,0", "0,0 0,0"]
  order.turn(0)
  expect order.steps == Order.as_designed(order.design).steps
}

test "no order reverses one layer alone, a one-way shape or one that's drawn with @" {
  source = Frozen.of(design_file.parse(three_kinds))
  var steps = copy Order.as_designed(source).steps
  at = each(0..4)
  steps[at].is_reversed = true
  expect Order.of(source, steps) is none
}
