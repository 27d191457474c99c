// These run the whole bike, and tell whether it's in step by listening to the cards.
import ./bike { Bike, Event }
import ./card { Card, Depth, Folds }
import ./deck { ace_of_spades }
import ./bike_helpers {
  Tinkering, bike_with, hands_off, only, pace, reopened, second, snaps, tinker, travels,
}
import ./patterns { Pattern }
import ./sides { Side, both }
import ./wheel { Lacing, Notch, Speed, Spoke, full_lacing }

fn is_gripping_at(bike: Bike, ratio: Ratio) -> Bool {
  bike.wheels.belt is :gripping(belt) and belt.ratio == ratio
}

// The ticks at which `spoke` snapped the card on `peg`, or any spoke did if that's none.
fn snap_ticks(events: [Event], peg: Peg, spoke: Spoke? = none) -> List<Int> {
  snaps(events, peg: peg)
    .filter(event => event.what is :snap(by) and (spoke else by) == by)
    .map(event => event.tick)
}

// When the seat stay's card snapped within `within` ticks of the fork's.
fn meetings(events: [Event], within: Int, spoke: Spoke? = none) -> List<Int> {
  fork = snap_ticks(events, :fork, spoke: spoke)
  snap_ticks(events, :seat_stay, spoke: spoke)
    .filter(tick => fork.any(other => (other - tick).abs() <= within))
}

// Rides for just over the four turns in which any belt repeats, at 96 spokes a second. A twentieth
// of the gap between front spokes then takes 25 ticks at 1:1.
fn sounds_in_step(take bike: Bike) -> Bool {
  ratio = bike.wheels.ratio() else return false
  for side in Side.all { bike.lace(side, full_lacing) }
  for peg in Peg.all { bike.unclip(peg) }
  for peg in [Peg.seat_stay, Peg.fork] { bike.clip(Card(peg, ace_of_spades, 6, 0)) }
  drives = only(:back, :hand(96 * 128))
  _ = bike.run(second / 4, drives)
  within = 25 * ratio.back_turns / ratio.front_turns
  not meetings(bike.run(second * 7 / 5, drives), within, spoke: 0).is_empty()
}

test "lined up at a pace of 8, the cards snap together as often as the ratio allows" {
  (ratio, in_a_second, seconds_between_firsts) = each(
    (Ratio.one_to_one, 8, 4),
    (Ratio.three_to_two, 4, 8),
    (Ratio.three_to_four, 2, 16),
    (Ratio.one_to_two, 4, 8),
  )
  var bike = bike_with([:seat_stay], belt: ratio)
  expect not sounds_in_step(bike)
  bike.line_up()

  // The card is pegged on afterward, or while a still bike is being lined up.
  is_still = each(false, true)
  _ = if is_still { bike.run(second / 40, hands_off) } else { bike.run(2 * second, pace(8)) }
  bike.clip(Card(:fork, ace_of_spades, 6, 0))
  if is_still {
    _ = bike.run(3 * second, hands_off)
    expect bike.wheel(:back).travel == 0
  }

  _ = bike.run(second / 2, pace(8))

  // 96 ticks are 2 ms, which is less than a twentieth of the gap at any ratio.
  events = bike.run(32 * second, pace(8))
  expect meetings(events, 96).size == 32 * in_a_second
  firsts = meetings(events, 96, spoke: 0)
  expect firsts.size == 32 / seconds_between_firsts
  for i in 1..firsts.size {
    expect firsts[i] - firsts[i - 1] == seconds_between_firsts * second
  }
}

// On a new page the front wheel is 656 notches early at 1:1, and a twentieth of a gap is 6.4.
test "Line up leaves wheels alone just if they're within a twentieth of a gap" {
  (ratio, in_step_at) = each(
    (Ratio.one_to_one, 4096 - 656),
    (Ratio.one_to_two, 132),
    (Ratio.three_to_four, 4096 - 262),
    (Ratio.three_to_two, 4096 - 1444),
  )
  (off_by, is_in_step) = each((-7, false), (-6, true), (0, true), (6, true), (7, false))
  var bike = bike_with([:seat_stay], belt: ratio, front_at: in_step_at + off_by)
  expect sounds_in_step(bike) == is_in_step
  before = copy bike
  bike.line_up()
  expect (bike == before) == is_in_step
}

test "Line up changes nothing at a second press, or with the belt off" {
  var bike = bike_with([:seat_stay], belt: each(Ratio.all))
  bike.line_up()
  _ = bike.run(each(100, 2 * second), pace(8))
  if each(false, true) { bike.set_belt(none) }
  before = copy bike
  bike.line_up()
  expect bike == before
}

test "the back wheel keeps its pace all through Line up, even at the most that the belt allows" {
  (ratio, rate, front_at) = (each(Ratio.all), each(1, 8, 360), each(100, 3000))
  var bike = bike_with([:seat_stay], belt: ratio, front_at: front_at)
  _ = bike.run(3 * second, pace(rate))
  speed = bike.wheel(:back).speed()
  expect speed == 128 * if ratio == :three_to_two { min(rate, 240) } else { rate }
  bike.line_up()
  for _ in 0..2000 {
    _ = bike.run(second / 1000, pace(rate))
    expect bike.wheel(:back).speed() == speed and bike.wheels.ratio() == ratio
  }

  expect not bike.wheels.is_lining_up() and sounds_in_step(bike)
}

type Pedals = coast | settle | pedal(Speed)
type Legs = List<Pedals> where 1 <= it.size <= 6
type Clippings = List<(Peg, Depth, Folds)> where it.size <= 6

fn drives_for(pedals: Pedals) -> Both<Drive> {
  match pedals {
    :coast => hands_off
    :settle => only(:back, :brake)
    :pedal(speed) => only(:back, :pedal(speed.abs()))
  }
}

// `slowness` brings in the slow wheels, which cards stop and rock back.
test "from any start and whatever the pedals do, the wheels are in step within two seconds" (
  ratio: Ratio,
  front_at: Notch,
  lacings: Both<Lacing>,
  clippings: Clippings,
  speed: Speed,
  slowness: u8,
  legs: Legs,
) {
  set_time_limit(120s)
  var bike = bike_with([:seat_stay], belt: ratio, front_at: front_at)
  for side in Side.all { bike.lace(side, lacings.on(side)) }
  for (peg, depth, folds) in clippings { bike.clip(Card(peg, ace_of_spades, depth, folds)) }
  _ = bike.run(second / 5, only(:back, :hand(speed / (1 + Int(slowness)))))
  bike.line_up()
  for leg in 0..8 { _ = bike.run(second / 4, drives_for(legs[leg % legs.size])) }
  expect is_gripping_at(bike, ratio) and sounds_in_step(bike)
}

test "a wheel that's just slow enough to be hurried catches up before it's at its top speed" {
  (ratio, front_at) = (each(Ratio.all), each(0..8) * 512 + 380)
  var bike = bike_with([:seat_stay], belt: ratio, front_at: front_at)
  _ = bike.run(second / 5, only(:front, :hand(fastest_to_hurry)))
  bike.line_up()
  _ = bike.run(2 * second, pace(360))
  expect is_gripping_at(bike, ratio)
}

test "until the belt grips again, the back wheel turns just as it would with the belt off" (
  ratio: Ratio,
  front_at: Notch,
  speed: Speed,
  pedals: Pedals,
) {
  var bike = bike_with([:seat_stay], belt: ratio, front_at: front_at)
  bike.clip(Card(:fork, ace_of_spades, 10, 3))
  _ = bike.run(second / 5, only(:back, :hand(speed)))
  var loose = copy bike
  loose.set_belt(none)
  bike.line_up()
  drives = drives_for(pedals)
  while bike.wheels.is_lining_up() {
    _ = bike.run(1, drives)
    is_capped = ratio == :three_to_two and drives.back is :pedal(asked) and asked > 240 * 128
    _ = loose.run(1, if is_capped { pace(240) } else { drives })
    expect bike.wheel(:back) == loose.wheel(:back)
  }
}

test "another belt, Off or a stop ends Line up at once, and the belt that's on doesn't" {
  var bike = bike_with([:seat_stay], belt: :one_to_one)
  bike.line_up()
  _ = bike.run(second / 20, hands_off)
  places = travels(bike)
  bike.set_belt(:one_to_one)
  expect bike.wheels.is_lining_up()

  choice = each(none, some(Ratio.three_to_four), some(Ratio.one_to_one))
  if choice == :one_to_one { bike.stop_lining_up() } else { bike.set_belt(choice) }
  expect not bike.wheels.is_lining_up()
  expect bike.wheels.belt
    == if choice is some(ratio) { :gripping(Belt { ratio, gripped_at: places }) } else { :off }
}

test "Line up never moves a still back wheel, whatever is pegged on the front" (
  ratio: Ratio,
  front_at: Notch,
  lacing: Lacing?,
  fork: (Depth, Folds),
  mudguard: (Depth, Folds)?,
) {
  var bike = bike_with([:seat_stay], belt: ratio, front_at: front_at)
  bike.lace(:front, lacing else full_lacing)
  bike.clip(Card(:fork, ace_of_spades, fork.0, fork.1))
  if mudguard is some((depth, folds)) { bike.clip(Card(:mudguard, ace_of_spades, depth, folds)) }
  bike.line_up()
  _ = bike.run(2 * second, hands_off)
  places = travels(bike)
  expect places.back == 0 and bike.wheels.speeds() == both(0)
  expect bike.run(second / 2, hands_off).is_empty() and travels(bike) == places
  expect sounds_in_step(bike)
}

// Each comes after a wait of so many 4 ms.
type Tinkerings = List<(u8, Tinkering)> where it.size <= 4

test "no tinkering during Line up moves a still back wheel, and two seconds later both are still" (
  ratio: Ratio,
  front_at: Notch,
  ridden: u8,
  fork: (Depth, Folds)?,
  mudguard: (Depth, Folds)?,
  tinkerings: Tinkerings,
) {
  set_time_limit(120s)
  var bike = bike_with([:seat_stay], belt: ratio, front_at: front_at)
  if fork is some((depth, folds)) { tinker(edit bike, :deal(:fork, depth, folds)) }
  if mudguard is some((depth, folds)) { tinker(edit bike, :deal(:mudguard, depth, folds)) }

  // The wheels are stopped anywhere, and only the front cards are left leaning.
  _ = bike.run(Int(ridden) * 48, pace(8))
  while Side.all.any(side => bike.wheel(side).energy > 0) {
    _ = bike.run(second / 20, both(Drive.brake))
  }

  tinker(edit bike, :deal(:seat_stay, 6, 0))
  place = travels(bike).back
  bike.line_up()
  if not bike.wheels.is_lining_up() { return }
  for (pause, tinkering) in tinkerings {
    _ = bike.run(Int(pause) * 4 * 48, hands_off)
    tinker(edit bike, tinkering)

    // Only the front spokes can get in Line up's way, so they get every change of spokes.
    if tinkering is :lace(_, lacing) { bike.lace(:front, lacing) }
  }

  _ = bike.run(2 * second, hands_off)
  expect travels(bike).back == place and bike.wheels.speeds() == both(0)
  expect bike.cards.all(card => card.bend == 0) and sounds_in_step(bike)
}

// With the back wheel at notch 25, the front one's place is halfway between two notches, and a
// spoke is just touching the fork's card there.
test "at 1:2, Line up frees a card that a spoke is only just touching" {
  var bike = bike_with([:seat_stay], belt: :one_to_two, front_at: each(1380, 2800))
  place = each(22..30)
  while travels(bike).back < place { _ = bike.run(1, only(:back, :hand(100))) }
  _ = bike.run(second / 10, both(Drive.brake))
  tinker(edit bike, :deal(:fork, 6, 0))
  bike.line_up()
  _ = bike.run(2 * second, hands_off)
  expect travels(bike).back == place and bike.cards.all(card => card.bend == 0)
  expect sounds_in_step(bike)
}

// This card is bent too little to move both wheels, but enough to move one.
test "a card that's leaning on a still back wheel doesn't move it when the belt lets go" {
  var bike = bike_with([:seat_stay], belt: :one_to_one)
  while bike.cards[0].bend < 22 { _ = bike.run(1, only(:back, :hand(100))) }
  _ = bike.run(second / 10, only(:back, :hand(0)))
  place = travels(bike).back
  var loose = copy bike
  loose.set_belt(none)
  _ = loose.run(second, hands_off)
  expect travels(loose).back < place

  bike.line_up()
  _ = bike.run(3 * second, hands_off)
  expect travels(bike).back == place and sounds_in_step(bike)
}

test "during Line up a still back wheel can be pedalled off at once, and then coasts" {
  var bike = bike_with([:seat_stay], belt: :one_to_one)
  bike.line_up()
  _ = bike.run(second / 20, pace(8))
  _ = bike.run(second / 20, hands_off)
  expect bike.wheels.is_lining_up() and bike.wheel(:back).speed() > 900
}

test "with Clave on both wheels, each snap is within 7 ms of its twin, here and from the link" {
  var bike = bike_with([:seat_stay], belt: :one_to_one)
  for side in Side.all { bike.lace(side, Pattern.clave.lacing()) }
  _ = bike.run(second / 3, pace(8))
  bike.line_up()
  _ = bike.run(2 * second, pace(8))
  if each(false, true) { bike = reopened(bike) }
  for peg in [Peg.seat_stay, Peg.fork] { bike.clip(Card(peg, ace_of_spades, 6, 0)) }
  _ = bike.run(second / 2, pace(8))
  events = bike.run(8 * second, pace(8))
  expect snap_ticks(events, :fork).size == 20
  expect List.filled_by(32, spoke => meetings(events, 7 * 48, spoke: spoke).size).sum() == 20
}

test "a link opens in step, even if it's copied while the wheels are being lined up" (
  ratio: Ratio,
  front_at: Notch,
  speed: Speed,
  hundredths: u8,
) {
  var bike = bike_with([:seat_stay], belt: ratio, front_at: front_at)
  _ = bike.run(second / 5, only(:back, :hand(speed)))
  bike.line_up()
  _ = bike.run(Int(hundredths) * second / 100, hands_off)
  var opened = reopened(bike)
  opened.line_up()
  expect is_gripping_at(opened, ratio) and sounds_in_step(opened)
}
