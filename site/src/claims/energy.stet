// Cards never return more energy than the wheel gave them.
//
// Each card keeps books of what it has taken and returned. At each notch it asks a toll, which goes
// into its books just as it comes out of the wheel, and it never holds more than its books have
// gained. So the wheels and the cards together gain nothing, unless someone drives a wheel.
import ../bike { Bike }
import ../card { Card }
import ../sides { Both, Side }
import ../wheel { Drive }
import ../wheels { Wheels }

// The energy in the bends of a wheel's cards.
pub spec fn stored_in(cards: [Card], side: Side) -> Int {
  cards.sum(card => if card.peg.side == side { card.stored } else { 0 })
}

// What their books say that they've taken and not returned.
pub spec fn kept_by(cards: [Card], side: Side) -> Int {
  cards.sum(card => if card.peg.side == side { card.taken - card.returned } else { 0 })
}

// The energy that's in a wheel's spin and in its cards' bends.
pub spec fn energy_on(bike: Bike, side: Side) -> Int {
  bike.wheel(side).energy + stored_in(bike.cards, side)
}

// What a wheel has, and what its cards' books say that they've kept of it.
pub spec fn books_on(bike: Bike, side: Side) -> Int {
  bike.wheel(side).energy + kept_by(bike.cards, side)
}

pub spec fn energy_of(bike: Bike) -> Int { energy_on(bike, :back) + energy_on(bike, :front) }

spec fn books_of(bike: Bike) -> Int { books_on(bike, :back) + books_on(bike, :front) }

// One wheel and its cards have gained no energy, and it has had no more from them than their books
// show.
pub spec fn gains_nothing_on(was: Bike, now: Bike, side: Side) -> Bool {
  energy_on(now, side) <= energy_on(was, side) and books_on(now, side) <= books_on(was, side)
}

// Unless someone drives it, that's so of the whole bike. If no belt is gripping it's so of each
// wheel, whatever is done to the other.
pub spec fn gains_only_if_driven(was: Bike, now: Bike, drives: Both<Drive>) -> Bool {
  is_driven = drives.back.can_add_energy() or drives.front.can_add_energy()
  (is_driven or (energy_of(now) <= energy_of(was) and books_of(now) <= books_of(was)))
    and every side: Side {
      if not was.wheels.is_gripping() and not drives.on(side).can_add_energy() {
        gains_nothing_on(was, now, side)
      }
    }
}

// A driven wheel gets no more from the cards either. Any extra is the person's, so it goes no
// faster for it than they're turning.
pub spec fn any_extra_is_driven(was: Bike, now: Bike, drives: Both<Drive>) -> Bool {
  if not now.wheels.is_gripping() {
    every side: Side {
      books_on(now, side) <= books_on(was, side) or drives.on(side).accounts_for(now.wheel(side))
    }
  } else {
    books_of(now) <= books_of(was)
      or any side: Side { drives.on(side).accounts_for(now.wheel(side)) }
  }
}

// The rest says what each half of a tick does to the books, and adds that up over the cards.

// What a wheel's cards ask for its next notch.
pub spec fn tolls_of(cards: [Card], wheels: Wheels, side: Side) -> Int {
  cards.sum(card => if card.peg.side == side { card.toll(wheels.on(side)) } else { 0 })
}

// The books of a wheel's cards have gone up by just what they asked, if it's rolling.
pub spec fn is_paid(
  was: [Card],
  now: [Card],
  wheels: Wheels,
  rolling: Both<Bool>,
  side: Side,
) -> Bool {
  kept_by(now, side)
    == kept_by(was, side) + if rolling.on(side) { tolls_of(was, wheels, side) } else { 0 }
}

pub proof fn paying_adds_up(
  before: [Card],
  after: [Card],
  was: Card,
  now: Card,
  wheels: Wheels,
  rolling: Both<Bool>,
) {
  require every side: Side {
    is_paid(before, after, wheels, rolling, side) and is_paid([was], [now], wheels, rolling, side)
  }

  claim every side: Side {
    is_paid(before + [was], after + [now], wheels, rolling, side)
  }
}

// What a card holds has gone up by no more than its books have.
pub spec fn holds_no_more(was: Card, now: Card) -> Bool {
  now.peg == was.peg
    and now.stored - was.stored <= now.taken - now.returned - (was.taken - was.returned)
}

// The same, for all of a wheel's cards together.
pub spec fn hold_no_more(was: [Card], now: [Card], side: Side) -> Bool {
  stored_in(now, side) - stored_in(was, side) <= kept_by(now, side) - kept_by(was, side)
}

pub proof fn holdings_add_up(was: [Card], now: [Card]) {
  require now.size == was.size and every i, card in now { holds_no_more(was[i], card) }
  claim every side: Side { hold_no_more(was, now, side) }

  if was.size > 0 { holdings_add_up(was[..was.size - 1], now[..now.size - 1]) }
}

// A card that springs back by itself can only lose what it holds, and its books stay as they are.
pub spec fn only_spills(was: Bike, now: Bike) -> Bool {
  every side: Side {
    energy_on(now, side) <= energy_on(was, side) and books_on(now, side) == books_on(was, side)
  }
}
