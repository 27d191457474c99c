// These run the whole bike, since the belt matters for what it does to wheels and cards.
import ./bike { Bike }
import ./card { Card, Depth, Folds, Peg, worn_out }
import ./deck { ace_of_spades }
import ./bike_helpers {
  bare_bike, bike_with, distance_coasted, hands_off, only, pace, second, skips, snaps, travels,
}
import ./wheel { Speed, top_speed }

fn speeds(bike: Bike) -> (Int, Int) { (bike.wheel(:back).speed(), bike.wheel(:front).speed()) }

// A bike with no cards and no belt, whose wheels have been spun to these speeds.
fn spinning(back: Speed, front: Speed) -> Bike {
  var bike = bare_bike()
  while speeds(bike) != (back, front) {
    _ = bike.run(1000, Both { back: Drive.hand(back), front: Drive.hand(front) })
  }

  bike
}

fn decimal(ratio: Ratio) -> F64 { [0.5, 0.75, 1.0, 1.5][Int(ratio)] }

test "at a pace of 8, the seat stay snaps 80 times in ten seconds, and the fork by the ratio" {
  (ratio, fork_snaps) = each(
    (Ratio.one_to_two, 40),
    (Ratio.three_to_four, 60),
    (Ratio.one_to_one, 80),
    (Ratio.three_to_two, 120),
  )
  var bike = bike_with([:seat_stay, :fork], belt: ratio)
  _ = bike.run(second, pace(8))
  events = bike.run(10 * second, pace(8))
  expect snaps(events, peg: :seat_stay).size == 80 and snaps(events, peg: :fork).size == fork_snaps
}

test "at 3:2 the back goes no faster than 240, and only the fork's card skips" {
  set_time_limit(120s)
  var bike = bike_with([:seat_stay, :fork], belt: :three_to_two)
  _ = bike.run(4 * second, pace(360))
  while bike.cards.all(card => card.wear < worn_out / 5) {
    events = bike.run(second, pace(360))
    expect speeds(bike) == (240 * 128, 360 * 128)
    expect snaps(events, peg: :seat_stay).size == 240 and skips(events, peg: :seat_stay).size == 0
    expect snaps(events, peg: :fork).size == 180 and skips(events, peg: :fork).size == 180
  }
}

test "the pedals keep any pace against six stiff cards" {
  (ratio, rate) = (each(Ratio.all), each(1, 100, 360))
  var bike = bike_with(Peg.all, depth: 10, folds: 3, belt: ratio)
  _ = bike.run(4 * second, pace(rate))
  before = bike.wheel(:back).travel
  _ = bike.run(second, pace(rate))
  expect bike.wheel(:back).travel - before
    == 128 * if ratio == :three_to_two { min(rate, 240) } else { rate }
}

test "a belt grips at once, and taking it off leaves each wheel at its speed" {
  (back, front, ratio, expected) = each(
    (130, 0, Ratio.one_to_one, (65, 65)),
    (130, 0, Ratio.one_to_two, (104, 52)),
    (130, 0, Ratio.three_to_two, (40, 60)),
    (100, -100, Ratio.one_to_one, (0, 0)),
    (0, -130, Ratio.three_to_two, (-60, -90)),
    (360, 360, Ratio.three_to_two, (240, 360)),
    (-360, -360, Ratio.one_to_two, (-360, -180)),
  )
  var bike = spinning(back * 128, front * 128)
  bike.set_belt(ratio)
  expect speeds(bike) == (expected.0 * 128, expected.1 * 128)
  bike.set_belt(none)
  expect speeds(bike) == (expected.0 * 128, expected.1 * 128)
}

test "a belt that's put on or changed keeps the wheels' momentum along it, up to the top speed" (
  back: Speed,
  front: Speed,
  first: Ratio,
  next: Ratio,
) {
  var bike = spinning(back, front)
  for ratio in [first, next] {
    (r, before) = (decimal(ratio), speeds(bike))
    limit = F64(top_speed) / max(r, 1.0)
    expected = ((F64(before.0) + r * F64(before.1)) / (1.0 + r * r)).clamp(-limit, limit)
    bike.set_belt(ratio)
    expect F64(speeds(bike).0).is_near(expected, 1.01)
      and F64(speeds(bike).1).is_near(r * expected, 1.01)
  }
}

test "a hand on either tyre moves both wheels either way, and holds both" {
  (ratio, side, speed) = (each(Ratio.all), each(Side.all), each(1200, -1200))
  var bike = bike_with([:seat_stay, :fork], belt: ratio)
  _ = bike.run(second / 2, only(side, :hand(speed)))
  back = if side == :back { F64(speed) } else { F64(speed) / decimal(ratio) }
  expect F64(speeds(bike).0).is_near(back, 1.01)
  expect F64(speeds(bike).1).is_near(back * decimal(ratio), 1.01)

  _ = bike.run(second / 10, only(side, :hand(0)))
  held = travels(bike)
  _ = bike.run(second / 2, only(side, :hand(0)))
  expect speeds(bike) == (0, 0) and travels(bike) == held
}

test "a card on either wheel slows both" {
  ratio = each(Ratio.all)
  expect distance_coasted(bike_with([each(Peg.seat_stay, Peg.fork)], belt: ratio))
    < distance_coasted(bike_with([], belt: ratio)) - 100
}

test "a card on either wheel rocks both back, wherever the belt has got to" {
  (ratio, peg, pause) = (each(Ratio.all), each(Peg.seat_stay, Peg.fork), each(0..4))
  var bike = bike_with([peg], depth: 10, belt: ratio)
  _ = bike.run(second / 2, pace(4))
  while bike.cards[0].bend < 150 + pause
      or bike.cards[0].pose != :settled
      or bike.cards[0].bend > 160 {
    _ = bike.run(1, pace(4))
  }

  _ = bike.run(second / 10, only(:back, :hand(0)))
  furthest = travels(bike)
  _ = bike.run(second / 2, hands_off)
  for side in Side.all { expect bike.wheel(side).travel < furthest.on(side) - 20 }
}

test "the brake stops belted wheels from their top speed within two seconds" {
  var bike = spinning(top_speed, top_speed)
  bike.set_belt(each(Ratio.all))
  _ = bike.run(2 * second, both(Drive.brake))
  expect speeds(bike) == (0, 0)
}

// Cards that lean on their wheels from opposite sides can hold the belt still between them.
test "a card that was held by another moves the wheels once that one is taken off" (
  ratio: Ratio,
  depths: (Depth, Depth),
  folds: (Folds, Folds),
  nudge: u8,
  is_front_kept: Bool,
) {
  var bike = bare_bike()
  bike.clip(Card(:seat_stay, ace_of_spades, depths.0, folds.0))
  bike.clip(Card(:fork, ace_of_spades, depths.1, folds.1))
  _ = bike.run(2000 + 40 * Int(nudge), Both { back: Drive.hand(1000), front: Drive.hand(-1000) })
  _ = bike.run(second / 20, both(Drive.brake))
  bike.set_belt(ratio)
  come_to_rest(edit bike)
  bike.unclip(if is_front_kept { :seat_stay } else { :fork })
  come_to_rest(edit bike)

  // At 1:2, the front card has to overcome the friction of three notches for each of its own.
  card = bike.cards[0]
  expect 2 * card.stored / (card.bend.abs() + 1) * 7 / 10 <= 3 * 14_000
}

fn come_to_rest(edit bike: Bike) {
  loop {
    before = travels(bike)
    _ = bike.run(second / 10, hands_off)
    is_still = Side.all.all(
      side => bike.wheel(side).energy == 0 and bike.wheel(side).travel == before.on(side)
    )
    if is_still { return }
  }
}
