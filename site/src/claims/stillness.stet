// Lining up a still bike leaves the back wheel where it was.
//
// A wheel that turns a notch is left with some energy, and by energy.stet a bike that has none
// gains none by itself. Line up does drive the front wheel, but the belt has let go by then, and it
// grips again only when that wheel and its cards have nothing to pass on.
import ../bike { Bike }
import ../card { Card }
import ../line_up { are_straight_in_front }
import ../sides { Both }
import ../wheel { Drive }
import ./energy { energy_on, stored_in }

// The back wheel is still, and no card is pushing it. Either the front one is the same, or it's
// being lined up from rest.
pub spec fn rests(bike: Bike) -> Bool {
  energy_on(bike, :back) == 0
    and if bike.wheels.is_lining_up() {
      bike.wheels.is_lining_up_at_rest()
    } else {
      energy_on(bike, :front) == 0
    }
}

// Unless someone drives it, a back wheel that's at rest stays where it is.
pub spec fn stays_put(was: Bike, now: Bike, drives: Both<Drive>) -> Bool {
  if rests(was) and not drives.back.can_add_energy() and not drives.front.can_add_energy() {
    rests(now) and now.wheel(:back).travel == was.wheel(:back).travel
  }
}

// A back wheel that has turned a notch is still going, or else the front one is, and is belted to
// it.
pub spec fn turns_only_with_energy(was: Bike, now: Bike) -> Bool {
  now.wheel(:back).travel == was.wheel(:back).travel
    or now.wheel(:back).energy > 0
    or (was.wheels.is_gripping() and now.wheel(:front).energy > 0)
}

// Lining up has neither begun nor ended, and is from rest just if it was before.
pub spec fn leaves_lining_up_alone(was: Bike, now: Bike) -> Bool {
  now.wheels.is_lining_up() == was.wheels.is_lining_up()
    and now.wheels.is_lining_up_at_rest() == was.wheels.is_lining_up_at_rest()
}

pub proof fn straight_cards_hold_nothing(cards: [Card]) {
  claim if are_straight_in_front(cards) { stored_in(cards, :front) == 0 }
  claim stored_in(cards, :back) >= 0 and stored_in(cards, :front) >= 0
}
