import ./deck { ace_of_spades }
import ./bike_helpers {
  Tinkering, bare_bike, bike_with, distance_coasted, hands_off, only, pace, pace_on_both, second,
  skips, snaps, tinker,
}
import ./sides { both }
import ./wheel { Speed, full_lacing, notches_per_gap }

test "each spoke snaps each card once in a turn" {
  var bike = bike_with([:chain_stay], depth: each(1, 6, 10))
  bike.clip(Card(:rack_back, ace_of_spades, 10, 3))
  _ = bike.run(second, pace(32))
  events = snaps(bike.run(second, pace(32)))
  expect events.size == 64
  for spoke in 0..32 {
    for peg in [Peg.chain_stay, Peg.rack_back] {
      expect events.count(event => event.peg == peg and event.what == :snap(spoke)) == 1
    }
  }
}

test "a hand that turns the wheel either way gets a snap from each spoke in turn" {
  way = each(1, -1)
  var bike = bike_with([:chain_stay], depth: each(1, 6, 10))
  _ = bike.run(second, only(:back, :hand(way * 32 * notches_per_gap)))
  spokes = bike.run(2 * second, only(:back, :hand(way * 32 * notches_per_gap)))
    .filter_map(event => {
      if event.what is :snap(spoke) { some(Int(spoke)) } else { none }
    })

  expect spokes.size == 64
  for i in 1..spokes.size { expect spokes[i] == (spokes[i - 1] + way).floor_mod(32) }
}

test "a missing spoke leaves a gap just as long as its turn" {
  var bike = bike_with([:chain_stay], depth: each(1, 6, 10))
  var lacing = full_lacing
  for spoke in 0..32 by 4 { lacing[spoke] = false }
  bike.lace(:back, lacing)
  _ = bike.run(second, pace(32))
  events = snaps(bike.run(second, pace(32)))
  expect events.size == 24
  for i in 1..events.size {
    :snap(spoke) = events[i].what else panic("these are all snaps")
    expect events[i].tick - events[i - 1].tick == if spoke % 4 == 1 { 3000 } else { 1500 }
  }
}

test "a card that can't spring back in time skips every other spoke, until it's folded" {
  var bike = bike_with([:chain_stay], depth: 10)
  _ = bike.run(3 * second, pace(300))
  flat = bike.run(second, pace(300))
  expect snaps(flat).size == 150 and skips(flat).size == 150

  bike.adjust(:chain_stay, 10, 1)
  _ = bike.run(second / 10, pace(300))
  folded = bike.run(second, pace(300))
  expect snaps(folded).size == 300 and skips(folded).size == 0
}

// The page shows 275 as this card's limit. The wheel is brought up to speed before it's pegged on,
// so that it has no wear to speak of.
test "a card begins to skip just above the rate that its recovery allows" {
  (rate, skips_any) = each((275, false), (277, true))
  var bike = bare_bike()
  _ = bike.run(3 * second, pace(rate))
  bike.clip(Card(:chain_stay, ace_of_spades, 10, 0))
  expect (skips(bike.run(second / 10, pace(rate))).size > 0) == skips_any
}

test "a card slows the wheel, and a deeper or stiffer one slows it more" {
  bare = distance_coasted(bare_bike())
  shallow = distance_coasted(bike_with([:chain_stay], depth: 2))
  deep = distance_coasted(bike_with([:chain_stay], depth: 6))
  stiff = distance_coasted(bike_with([:chain_stay], depth: 6, folds: 2))
  expect bare > shallow > deep > stiff > 0
}

test "at the very end the card rocks the wheel backward, and then all is still" {
  var bike = bike_with([:chain_stay], depth: 6)
  _ = bike.run(second, pace(8))
  while bike.wheel(:back).speed() >= 0 { _ = bike.run(100, hands_off) }
  furthest = bike.wheel(:back).travel
  expect snaps(bike.run(second / 2, hands_off)).is_empty()
  expect bike.wheel(:back).travel < furthest - 20
  expect snaps(bike.run(8 * second, hands_off)).is_empty()

  at_rest = bike.wheel(:back).travel
  _ = bike.run(second, hands_off)
  expect bike.wheel(:back).travel == at_rest and bike.wheel(:back).energy == 0
}

test "a new card replaces the one on its peg" {
  var bike = bike_with([:chain_stay], depth: 6)
  bike.clip(Card(:seat_stay, ace_of_spades, 1, 0))
  bike.clip(Card(:chain_stay, ace_of_spades, 2, 0))
  expect bike.cards.size == 2 and bike.card_at(:chain_stay)?.depth == 2
  bike.unclip(:seat_stay)
  expect bike.cards.map(card => card.peg) == [:chain_stay]
}

type Speeds = List<Speed> where it.size <= 4

// This model only knows that a fully bent card's tip is a line on the frame, which spokes cross.
test "each spoke that gets past a card is one snap or one skip" (
  lacing: Lacing,
  peg: Peg,
  belt: Ratio?,
  depth: Depth,
  folds: Folds,
  speeds: Speeds,
) {
  var bike = bike_with([peg], depth: depth, folds: folds, belt: belt), events = List<Event>()
  bike.lace(peg.side, lacing)
  for speed in speeds {
    events.extend(bike.run(second / 4, both(Drive.pedal(max(speed.abs(), 1000)))))
  }

  line = peg.notch + 40 + 16 * depth
  start = peg.notch
  var expected = List<Int>()
  for travel in 0..bike.wheel(peg.side).travel {
    for spoke in 0..32 {
      has_come_from_behind = travel >= line - start
      is_at_line = (travel - spoke * 128 - line) % 4096 == 0
      if lacing[spoke] and is_at_line and has_come_from_behind { expected.push(spoke) }
    }
  }

  passed = events.filter_map(event => match event.what {
    :snap(spoke) | :skip(spoke) => some(Int(spoke))
    :slap => none
  })

  expect passed == expected
}

type Step = drive(Both<Drive>) | belt(Ratio?) | tinker(Tinkering)
type Steps = List<Step> where it.size <= 24

// Takes the step, and then runs for a twentieth of a second.
fn follow(edit bike: Bike, edit drives: Both<Drive>, step: Step) -> List<Event> {
  match step {
    :drive(next) => drives = next
    :belt(ratio) => bike.set_belt(ratio)
    :tinker(tinkering) => tinker(edit bike, tinkering)
  }

  bike.run(second / 20, drives)
}

// The claims say that no energy appears. This also sees that nothing panics or jams on the way.
test "after any tinkering, slow wheels that are left alone come to rest" (steps: Steps) {
  var bike = bike_with([:chain_stay], depth: 10, folds: 3), drives = only(:back, :pedal(1000))
  for step in steps { _ = follow(edit bike, edit drives, step) }
  _ = bike.run(second / 20, both(Drive.hand(200)))
  while Side.all.any(side => bike.wheel(side).energy > 0)
      or bike.run(second / 10, hands_off).size > 0 {
    _ = bike.run(100, hands_off)
  }

  expect bike.cards.all(card => card.returned <= card.taken * 7 / 10)
}

// The same step for one wheel, with nothing done to the other.
fn only_for(side: Side, step: Step) -> Step {
  nothing = Step.belt(none)
  match step {
    :drive(drives) => :drive(only(side, drives.on(side)))
    :belt(_) => nothing
    :tinker(tinkering) => if side_of(tinkering) == side { step } else { nothing }
  }
}

fn side_of(tinkering: Tinkering) -> Side {
  match tinkering {
    :lace(side, _) => side
    :deal(peg, _, _) | :adjust(peg, _, _) | :take_off(peg) => peg.side
  }
}

test "with the belt off, nothing that's done to one wheel affects the other" (
  side: Side,
  steps: Steps,
) {
  var bike = bare_bike(), drives = both(Drive.hand(3000))
  var lone = bare_bike(), lone_drives = only(side, :hand(3000))
  for step in steps {
    if step is :belt(_) { continue }
    events = follow(edit bike, edit drives, step).filter(event => event.peg.side == side)
    expect events == follow(edit lone, edit lone_drives, only_for(side, step))
    expect bike.wheel(side) == lone.wheel(side)
    expect bike.cards.filter(card => card.peg.side == side) == lone.cards
  }
}

test "a belted card snaps and skips just as it would on a lone wheel at that speed" {
  (peg, ratio, rate) = (each(Peg.chain_stay, Peg.mudguard), each(Ratio.all), each(24, 96, 240))
  var belted = bike_with([peg], depth: 10, belt: ratio), lone = bike_with([peg], depth: 10)
  drives = pace(rate)
  own_rate = rate * ratio.turns(peg.side) / ratio.back_turns
  _ = belted.run(3 * second, drives)
  _ = lone.run(3 * second, pace_on_both(own_rate))
  events = belted.run(second, drives)
  expected = lone.run(second, pace_on_both(own_rate))
  expect snaps(events).size == snaps(expected).size and skips(events).size == skips(expected).size
  expect snaps(events).size + skips(events).size == own_rate
}

type FrameLengths = List<u8> where it.size <= 40

test "how the time is cut into frames makes no difference" (
  peg: Peg,
  belt: Ratio?,
  depth: Depth,
  speed: Speed,
  drives: Both<Drive>,
  frames: FrameLengths,
) {
  var whole = bike_with([peg], depth: depth, belt: belt)
  _ = whole.run(second / 2, only(peg.side, :hand(speed)))
  var cut = copy whole, events = List<Event>(), ticks = 0
  for frame in frames {
    events.extend(cut.run(frame, drives).map(event => Event { ..event, tick: ticks + event.tick }))
    ticks += frame
  }

  expect events == whole.run(ticks, drives)
  expect cut == whole
}

// Which lap of the card's tip each spoke is on, going only by where the two are.
fn laps_of(bike: Bike) -> List<Int> {
  card = bike.cards[0]
  List.filled_by(32, spoke => {
    (bike.wheel(card.peg.side).travel - spoke * 128 - card.tip() - 1).floor_div(4096)
  })
}

type Swings = List<(Speed, u8)> where it.size <= 8

// The claim about a run would allow two reports too many, for a spoke that went past and came back.
test "a wheel that's turned to and fro reports just the spokes that cross the card" (
  lacing: Lacing,
  peg: Peg,
  belt: Ratio?,
  depth: Depth,
  swings: Swings,
) {
  var bike = bike_with([peg], depth: depth, belt: belt)
  bike.lace(peg.side, lacing)
  for (speed, length) in swings {
    ticks = 8 * Int(length)
    var watched = copy bike, laps = laps_of(bike), crossed = List<(Int, Int)>()
    for tick in 0..ticks {
      _ = watched.run(1, only(peg.side, :hand(speed)))
      before = replace(edit laps, laps_of(watched))
      for spoke in 0..32 {
        if lacing[spoke] and laps[spoke] != before[spoke] { crossed.push((tick, spoke)) }
      }
    }

    reported = bike.run(ticks, only(peg.side, :hand(speed))).filter_map(event => match event.what {
      :snap(spoke) | :skip(spoke) => some((event.tick, Int(spoke)))
      :slap => none
    })

    expect reported == crossed
  }
}
