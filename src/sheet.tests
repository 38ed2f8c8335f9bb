// What's written reads back. The writer's and the reader's own tests are beside them.
import ./samples { sheet_of }

const flag = """
  thread red #cc2200
  thread unused #000000
  thread white #ffffff
  shape field red
    foundation
    S##
    ##E
  shape star white at 1,0
    foundation red
    @
  shape tassel red at 4,1
    SE
  """

const flag_sheet = """
  Sewing order
  2 color changes, 3 thread cuts (1 jump), 0 hidden travels

  Thread list
  1  red    #cc2200  steps 1-3
  2  white  #ffffff  step 4
  3  red    #cc2200  step 5

  Steps
  1  field   foundation  red    start   from 0,0 to 0,0
  2  field   top         red    direct  from 0,0 to 2,1
  3  star    foundation  red    jump    from 1,0 to 1,0
  4  star    top         white  change  from 1,0 to 1,0
  5  tassel  top         red    change  from 4,1 to 5,1

  """

fn read_flag(text: Str) -> Order { read(text, samples.order_of(flag).design).order }

fn reversed_flag() -> Text {
  var sewn = samples.order_of(flag)
  sewn.turn(0)
  sheet_of(sewn)
}

test "a sheet reads back as the order that was saved" (sample: samples.Sample) {
  sewn = sample.order()
  expect read(sheet_of(sewn), sewn.design).order.steps == sewn.steps
}

test "any name that a design accepts reads back" {
  name = each("Steps", "top", "花", "\u{5e2}\u{200f}", "a\x1bb", "a\u{a0}b")
  sewn = samples.order_of("thread {name} #000000\nshape {name} {name}\n@")
  expect read(sheet_of(sewn), sewn.design).order.steps == sewn.steps
}

test "a name isn't taken for a direction" {
  name = each("reversed", "by", "to")
  var sewn = samples.order_of("thread {name} #000000\nshape {name} {name}\nSE")
  if each(false, true) { sewn.turn(0) }
  expect read(sheet_of(sewn), sewn.design).order.steps == sewn.steps
}
