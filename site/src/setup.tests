import ./bike_helpers { all_in, bare_bike, only, reopened }
import ./wheel { Drive, Speed }

expect first_setup.code() == "{all_in}_0.6.0"

test "a setup reads back as it was written" (
  lacings: Both<Lacing>,
  first: Clipping,
  second: Clipping,
  belting: Belting?,
) {
  clippings: List<Clipping> = if first.peg == second.peg { [] } else { [first, second] }
  setup = Setup { lacings, clippings, belting }
  expect Setup.parse(setup.code()) == setup
}

test "a code that's cut short or out of range is refused" {
  ending =
    each("x", "_", "_0.6", "_6.6.0", "_-1.6.0", "_0.0.0", "_0.11.0", "_0.6.4", "_0.6.0_0.1.1")
  expect Setup.parse(all_in + ending) is none
  expect Setup.parse(each("", "xxx", all_in.replace("x", "o"))) is none
}

test "front spokes or a belt that's cut short, out of range or repeated is refused" {
  ending = each(
    "-",
    "-xxx",
    "-{all_in}-{all_in}",
    "_b",
    "_b1",
    "_b1.",
    "_b4.0",
    "_b-1.0",
    "_b1.4096",
    "_b1.-1",
    "_b1.0_b1.0",
    "_b1.0_0.6.0",
  )
  expect Setup.parse(all_in + ending) is none
}

// Both wheels' places, for each notch of the back one in four turns, after which any belt repeats.
fn places_visited(take bike: Bike) -> List<(Int, Int)> {
  var places = List<(Int, Int)>()
  start = bike.wheel(:back).travel
  while bike.wheel(:back).travel <= start + 4 * 4096 {
    _ = bike.run(1, only(:back, :hand(20_000)))
    places.push(
      (bike.wheel(:back).travel.floor_mod(4096), bike.wheel(:front).travel.floor_mod(4096))
    )
  }

  places
}

test "a link's wheels come to where the sender's gripped, and riding on doesn't change the link" (
  ratio: Ratio,
  speeds: Both<Speed>,
) {
  var bike = bare_bike()
  _ = bike.run(20_000, Both { back: Drive.hand(speeds.back), front: Drive.hand(speeds.front) })
  bike.set_belt(ratio)
  (back, front) = (bike.wheel(:back).travel, bike.wheel(:front).travel)
  setup = Setup.of_bike(bike)
  _ = bike.run(5000, only(:front, :hand(speeds.back)))
  expect Setup.of_bike(bike) == setup

  opened = reopened(bike)
  expect opened.wheels.ratio() == ratio and Setup.of_bike(opened) == setup
  expect places_visited(opened).any(place => {
    place.0 == back.floor_mod(4096) and (place.1 - front + 2).floor_mod(4096) <= 4
  })
}
