import ./order { Order }
import ./picture
import ./samples
import ./travel

const threads = "thread red #cc2200\nthread blue #2244cc\n"

fn routed(current: Order, only_thread: ThreadId? = none) -> Order {
  Order.of(current.design, route(current.design, current.steps, only_thread))
    else panic("it can't be sewn")
}

fn names_routed(shapes: Str, only_thread: ThreadId? = none) -> Text {
  samples.names(routed(samples.order_of(threads + shapes), only_thread))
}

const chain = "shape c red at 4,0\nS#E\nshape a red\nS#E\nshape b red at 2,0\nfoundation\nS#E\n"

test "shapes that meet end to start are chained, each with its foundation" {
  expect names_routed(chain) == "a _b b c"
}

test "only the thread that's asked for is rearranged, though any may be turned" {
  expect names_routed(chain, only_thread: 0) == "a _b b c"
  expect names_routed(chain, only_thread: 1) == "c← a _b b"
}

test "shapes that lie under a later one are sewn together, so that it hides the travel" {
  dots = "shape a red\n@\nshape apart red at 1,3\n@\nshape b red at 6,0\n@\n"
  expect names_routed(dots + "shape lid blue\nS#####E") == "apart a b lid"
}

test "a block that can't be improved is left as it is" {
  expect names_routed("shape a red\n@\nshape far red at 9,0\n@\nshape b red at 2,0\n@") == "a far b"
}

test "routing keeps the picture and the blocks, and never adds a jump" (sample: samples.Sample) {
  current = sample.order()
  after = routed(current)
  expect picture.paint(after) == picture.paint(current) and after.blocks() == current.blocks()
  expect travel.count(travel.links(after)).jumps <= travel.count(travel.links(current)).jumps
}

test "shapes are turned and moved together, where neither alone would save a jump" {
  bars = "shape a red\none-way\nS.E\nshape apart red at 0,5\n@\nshape b red at 2,0\nE.S\n"
  expect names_routed(bars) == "apart a b←"
}

test "a foundation in an earlier block follows its top stitching's direction" {
  bars = "shape a red\none-way\nS.E\nshape apart red at 0,5\n@\nshape b red at 2,0\nfoundation blue\nE.S\n"
  var sewn = samples.order_of(threads + bars)
  _ = sewn.move_step(2, 0)
  expect samples.names(routed(sewn)) == "_b← apart a b←"
}

test "the leaves of a wreath are joined under its ring, whichever way they were drawn" {
  var text = ""
  for leaf in 0..28 {
    (side, place) = (leaf * 5 % 28 / 14, leaf * 5 % 14)
    text.add("shape leaf{leaf} red at {1 + 2 * place},{7 * side}\n")
    text.add(if leaf % 3 == 0 { "S\n#\nE\n" } else { "E\n#\nS\n" })
  }

  (across, sides) = ("#".repeat(28), "#{".".repeat(27)}#\n".repeat(4))
  wreath = samples.order_of("{threads}{text}shape ring blue at 0,2\nS{across}\n{sides}{across}E")
  expect travel.count(travel.links(wreath)).jumps > 10
  expect travel.count(travel.links(routed(wreath))).jumps == 0
}
