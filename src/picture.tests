import ./samples

test "a later shape covers an earlier one, and a foundation never shows" {
  var sewn = samples.order_of("""
    thread red #cc2200
    thread blue #2244cc
    thread white #ffffff
    shape under red
      SE
    shape over blue at 1,0
      foundation white
      SE
    """)
  expect List.filled_by(4, x => paint(sewn).get(Cell { x, y: 0 })) == [0, 1, 1, none]

  _ = sewn.move_step(0, 2)
  expect List.filled_by(4, x => paint(sewn).get(Cell { x, y: 0 })) == [0, 0, 1, none]
}

test "a design's own picture is that of sewing it as it's written" (seed: u32) {
  source = samples.crowded_order(seed).design
  expect paint_design(source) == paint(Order.as_designed(source))
}
