const all_in = "xxxxxxxxxxxxxxxxxxxxxxxxxxxxxxxx"

expect first_setup.code() == "{all_in}_0.6.0"

test "a setup reads back as it was written" (lacing: Lacing, first: Clipping, second: Clipping) {
  clippings: List<Clipping> = if first.peg == second.peg { [] } else { [first, second] }
  setup = Setup { lacing, clippings }
  expect Setup.parse(setup.code()) == setup
}

test "a code that's cut short or out of range is refused" {
  ending =
    each("x", "_", "_0.6", "_6.6.0", "_-1.6.0", "_0.0.0", "_0.11.0", "_0.6.4", "_0.6.0_0.1.1")
  expect Setup.parse(all_in + ending) is none
  expect Setup.parse(each("", "xxx", all_in.replace("x", "o"))) is none
}
