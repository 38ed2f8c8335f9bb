import ./order { Order }
import ./picture
import ./samples
import ./travel

const threads = "thread red #cc2200\nthread blue #2244cc\n"

fn routed(current: Order, only_thread: ThreadId? = none) -> Order {
  Order.of(current.design, route(current.design, current.steps, only_thread))
    else panic("it can't be sewn")
}

fn names_routed(shapes: Str, only_thread: ThreadId? = none) -> Text {
  samples.names(routed(samples.order_of(threads + shapes), only_thread))
}

const chain = "shape c red at 4,0\nS#E\nshape a red\nS#E\nshape b red at 2,0\nfoundation\nS#E\n"

test "shapes that meet end to start are chained, each with its foundation" {
  expect names_routed(chain) == "a _b b c"
}

test "only the thread that's asked for is rearranged, though any may be turned" {
  expect names_routed(chain, only_thread: 0) == "a _b b c"
  expect names_routed(chain, only_thread: 1) == "c← a _b b"
}

test "shapes that lie under a later one are sewn together, so that it hides the travel" {
  dots = "shape a red\n@\nshape apart red at 1,3\n@\nshape b red at 6,0\n@\n"
  expect names_routed(dots + "shape lid blue\nS#####E") == "apart a b lid"
}

test "a block that can't be improved is left as it is" {
  expect names_routed("shape a red\n@\nshape far red at 9,0\n@\nshape b red at 2,0\n@") == "a far b"
}

test "routing keeps the picture and the blocks, and never adds a jump" (sample: samples.Sample) {
  current = sample.order()
  after = routed(current)
  expect picture.paint(after) == picture.paint(current) and after.blocks() == current.blocks()
  expect travel.count(travel.links(after)).jumps <= travel.count(travel.links(current)).jumps
}
