import ../samples { sheet_of, step_lines }

test "a sheet has the counts, the threads in the order that they're loaded, and the steps" {
  expect sheet_of(samples.order_of(flag)) == flag_sheet
}

test "a detour's line ends with its corners, and the other lines are as they'd be without it" {
  expect sheet_of(samples.order_of(samples.cup)).ends_with("""
    1  a    top  red   start   from 0,0 to 1,0
    2  b    top  red   detour  from 5,0 to 6,0 by 1,0 1,2 5,2 5,0
    3  cup  top  blue  change  from 1,0 to 5,0

    """)
}

const lidded = """
  thread red #ff0000
  thread blue #0000ff
  shape a red
  @
  shape b red at 4,2
  @
  shape lid blue
  S####
  ##.##
  .###E
  """

test "of the shortest detours, the one with the fewest turns is saved" {
  expect step_lines(sheet_of(samples.order_of(lidded)))[1]
    == "2 b top red detour from 4,2 to 4,2 by 0,0 4,0 4,2"
}

test "a straight travel that's hidden has no corners, whatever the limit" {
  text = each("", "detour-limit 0\n") + lidded.replace("##.##", "#####")
  expect step_lines(sheet_of(samples.order_of(text)))[1] == "2 b top red hidden from 4,2 to 4,2"
}

test "each line of a reversed shape says so, after its cells as they're sewn" {
  expect step_lines(sheet_of(read_flag(reversed_flag())))[..2] == [
    "1 field foundation red start from 2,1 to 2,1 reversed",
    "2 field top red direct from 2,1 to 0,0 reversed",
  ]
}
