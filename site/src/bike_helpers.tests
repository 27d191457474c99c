// What the tests of the rules share: ways to set up a bike, drive it and count what happens.
import ./belt { Ratio }
import ./bike { Bike, Event }
import ./card { Card, Depth, Folds, Peg }
import ./deck { Deck, ace_of_spades }
import ./rider { PaceStep }
import ./setup { Setup }
import ./sides { Both, Side, both, for_both }
import ./wheel { Drive, Lacing, Notch, full_lacing, ticks_per_second }

pub const second = ticks_per_second

// Spokes, as a link writes them.
pub const all_in = "xxxxxxxxxxxxxxxxxxxxxxxxxxxxxxxx"
pub const all_out = "................................"
pub const clave = "x..x..x...x.x...x..x..x...x.x..."

pub fn bare_bike() -> Bike { Bike(both(full_lacing)) }

// A still bike with a new card on each of `pegs`, and `lacing` in both wheels.
pub fn bike_with(
  pegs: [Peg],
  depth: Depth = 6,
  folds: Folds = 0,
  lacing: Lacing = full_lacing,
  belt: Ratio? = none,
  front_at: Notch = 0,
) -> Bike {
  var bike = Bike(both(lacing), front_at: front_at)
  for peg in pegs { bike.clip(Card(peg, ace_of_spades, depth, folds)) }
  bike.set_belt(belt)
  bike
}

// The bike that this one's link opens.
pub fn reopened(bike: Bike) -> Bike {
  setup = Setup.parse(Setup.of_bike(bike).code()) else panic("a link reads back")
  var deck = Deck(0)
  setup.to_bike(edit deck)
}

// What can be done to the cards and the spokes.
pub type Tinkering =
  | deal(Peg, Depth, Folds)
  | adjust(Peg, Depth, Folds)
  | take_off(Peg)
  | lace(Side, Lacing)

pub fn tinker(edit bike: Bike, tinkering: Tinkering) {
  match tinkering {
    :deal(peg, depth, folds) => bike.clip(Card(peg, ace_of_spades, depth, folds))
    :adjust(peg, depth, folds) => bike.adjust(peg, depth, folds)
    :take_off(peg) => bike.unclip(peg)
    :lace(side, lacing) => bike.lace(side, lacing)
  }
}

pub const hands_off = both(Drive.coast)

// Does this to one wheel, and leaves the other alone.
pub fn only(side: Side, drive: Drive) -> Both<Drive> {
  var drives = hands_off
  drives.on(side) = drive
  drives
}

// Pedals the back wheel, as Steady pace does.
pub fn pace(spokes_a_second: Int) -> Both<Drive> { only(:back, :pedal(spokes_a_second * 128)) }

// The slider's step for a pace. The paces are spelled out, so that a slip in rider.stet's list
// shows.
pub fn step_for(spokes_a_second: Int) -> PaceStep {
  steps = [
    0, 1, 2, 4, 6, 8, 10, 12, 16, 20, 24, 32, 40, 48, 64, 80, 100, 130, 160, 200, 250, 300, 360,
  ]
  steps.find(spokes_a_second) else panic("the slider has no such pace")
}

// Pedals both wheels, which only a test can do.
pub fn pace_on_both(spokes_a_second: Int) -> Both<Drive> { both(pace(spokes_a_second).back) }

pub fn travels(bike: Bike) -> Both<Int> { for_both(side => bike.wheel(side).travel) }

// How many notches the back wheel goes in two seconds, after a ride at 12 spokes a second.
pub fn distance_coasted(take bike: Bike) -> Int {
  _ = bike.run(second, pace(12))
  before = bike.wheel(:back).travel
  _ = bike.run(2 * second, hands_off)
  bike.wheel(:back).travel - before
}

// These pick out the events of the card on `peg`, or of every card if that's none.
pub fn snaps(events: [Event], peg: Peg? = none) -> List<Event> {
  events.filter(event => event.what is :snap(_) and (peg is none or peg == event.peg))
}

pub fn skips(events: [Event], peg: Peg? = none) -> List<Event> {
  events.filter(event => event.what is :skip(_) and (peg is none or peg == event.peg))
}
