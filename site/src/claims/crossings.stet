// Each snap comes from exactly one spoke releasing a card, so a missing spoke leaves a gap.
//
// If a bike `was` one way and is `now` another, where its spokes and cards have ended up shows
// which have crossed. Each tick adds one snap or skip for each crossing, so a run reports them all.
import ../bike { Bike, Event, are_on_own_pegs, event_for }
import ../card { Card, Contact, Peg, notices_each_crossing }
import ../sides { Both }
import ../wheel { Lacing, Spoke }
import ../wheels { Wheels }

// Every snap among `events` names a spoke that's in its card's wheel.
pub spec fn snaps_are_of(events: [Event], lacings: Both<Lacing>) -> Bool {
  every event in events {
    if event.what is :snap(spoke) { lacings.on(event.peg.side)[spoke] }
  }
}

// Every one of `events` happened to one of `cards`.
pub spec fn are_on(events: [Event], cards: [Card]) -> Bool {
  every event in events {
    any card in cards { card.peg == event.peg }
  }
}

pub spec fn have_same_parts(was: Bike, now: Bike) -> Bool {
  now.lacings() == was.lacings()
    and now.cards.size == was.cards.size
    and every i, card in now.cards { card.peg == was.cards[i].peg }
}

// How many snaps and skips of the card on `peg` name `spoke`.
pub spec fn passes(events: [Event], peg: Peg, spoke: Spoke) -> Int {
  events.count(
    event => event.peg == peg and (event.what == :snap(spoke) or event.what == :skip(spoke))
  )
}

// How many times `spoke` must have got past card `i`, going by where the two have ended up.
pub spec fn crossings(was: Bike, now: Bike, i: Int, spoke: Spoke) -> Int {
  require 0 <= i < was.cards.size, i < now.cards.size

  (laps(now, now.cards[i], spoke) - laps(was, was.cards[i], spoke)).abs()
}

spec fn laps(bike: Bike, card: Card, spoke: Spoke) -> Int {
  card.laps(spoke, bike.wheel(card.peg.side).travel)
}

// Each crossing has a snap or a skip. Any others come in pairs, as when a spoke goes past and then
// comes back.
pub spec fn reports_each(events: [Event], was: Bike, now: Bike) -> Bool {
  have_same_parts(was, now) and every i, card in now.cards {
    every spoke: Spoke {
      spare = passes(events, card.peg, spoke) - crossings(was, now, i, spoke)
      if now.wheel(card.peg.side).lacing[spoke] { spare >= 0 and spare % 2 == 0 }
    }
  }
}

// Between `before` and `after`, there's exactly one new snap or skip for each crossing.
pub spec fn adds_each(before: [Event], after: [Event], was: Bike, now: Bike) -> Bool {
  have_same_parts(was, now) and every i, card in now.cards {
    every spoke: Spoke {
      added = passes(after, card.peg, spoke) - passes(before, card.peg, spoke)
      if now.wheel(card.peg.side).lacing[spoke] { added == crossings(was, now, i, spoke) }
    }
  }
}

pub proof fn reports_add_up(first: Bike, before: [Event], after: [Event], was: Bike, now: Bike) {
  require reports_each(before, first, was), adds_each(before, after, was, now)
  claim reports_each(after, first, now)
}

// The rest says what one notch does to the cards, and which events it adds.

pub fn contact_of(card: Card, wheels: Wheels, rolling: Both<Bool>) -> Contact {
  if rolling.on(card.peg.side) { card.contact(wheels.on(card.peg.side)) } else { :untouched }
}

pub spec fn follows_its_wheel(was: Card, now: Card, wheels: Wheels, rolling: Both<Bool>) -> Bool {
  if rolling.on(was.peg.side) {
    notices_each_crossing(was, now, wheels.on(was.peg.side))
  } else {
    now == was
  }
}

// Each card's snap or skip is reported once, and nothing else is.
pub spec fn events_for(cards: [Card], wheels: Wheels, rolling: Both<Bool>, tick: Int) -> [Event] {
  cards.filter_map(card => event_for(contact_of(card, wheels, rolling), card.peg, tick))
}

// If every snap in `before` names a spoke that's in its wheel, so does every one in `after`.
pub spec fn adds_only_snaps_of(before: [Event], after: [Event], wheels: Wheels) -> Bool {
  lacings = Both { back: wheels.on(:back).lacing, front: wheels.on(:front).lacing }
  if snaps_are_of(before, lacings) { snaps_are_of(after, lacings) }
}

// Between `before` and `after`, each card has one new snap or skip if its contact is one.
pub spec fn adds_each_contact(
  before: [Event],
  after: [Event],
  cards: [Card],
  wheels: Wheels,
  rolling: Both<Bool>,
) -> Bool {
  every card in cards {
    every spoke: Spoke {
      passes(after, card.peg, spoke)
        == passes(before, card.peg, spoke) + contact_of(card, wheels, rolling).passes(spoke)
    }
  }
}

pub proof fn contacts_add_up(
  before: [Event],
  cards: [Card],
  wheels: Wheels,
  rolling: Both<Bool>,
  tick: Int,
) {
  require are_on_own_pegs(cards)

  spec after = before + events_for(cards, wheels, rolling, tick)
  claim adds_each_contact(before, after, cards, wheels, rolling)

  counts_each(cards, wheels, rolling, tick)
}

// One card's events are never counted as another's.
proof fn counts_each(cards: [Card], wheels: Wheels, rolling: Both<Bool>, tick: Int) {
  require are_on_own_pegs(cards)

  spec events = events_for(cards, wheels, rolling, tick)
  claim every peg: Peg {
    if cards.all(card => card.peg != peg) {
      every spoke: Spoke { passes(events, peg, spoke) == 0 }
    }
  }

  claim every card in cards {
    every spoke: Spoke {
      passes(events, card.peg, spoke) == contact_of(card, wheels, rolling).passes(spoke)
    }
  }

  if cards.size > 0 { counts_each(cards[..cards.size - 1], wheels, rolling, tick) }
}
