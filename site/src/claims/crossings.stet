// Each snap comes from exactly one spoke releasing a card, so a missing spoke leaves a gap.
//
// If a bike `was` one way and is `now` another, where its spokes and cards have ended up shows
// which have crossed. Each tick adds one snap or skip for each crossing, so a run reports them all.
import ../bike { Bike, Event }
import ../card { Card, Peg }
import ../sides { Both, Side }
import ../wheel { Lacing, Spoke }

// Every snap among `events` names a spoke that's in its card's wheel.
pub spec fn snaps_are_of(events: [Event], lacings: Both<Lacing>) -> Bool {
  every event in events {
    if event.what is :snap(spoke) { lacings.on(event.peg.side)[spoke] }
  }
}

// Every one of `events` happened to one of `cards`.
pub spec fn are_on(events: [Event], cards: [Card]) -> Bool {
  every event in events {
    any card in cards { card.peg == event.peg }
  }
}

pub spec fn have_same_parts(was: Bike, now: Bike) -> Bool {
  now.lacings() == was.lacings()
    and now.cards.size == was.cards.size
    and every i, card in now.cards { card.peg == was.cards[i].peg }
}

// How many snaps and skips of the card on `peg` name `spoke`.
pub spec fn passes(events: [Event], peg: Peg, spoke: Spoke) -> Int {
  events.count(
    event => event.peg == peg and (event.what == :snap(spoke) or event.what == :skip(spoke))
  )
}

// How many times `spoke` must have got past card `i`, going by where the two have ended up.
pub spec fn crossings(was: Bike, now: Bike, i: Int, spoke: Spoke) -> Int {
  require 0 <= i < was.cards.size, i < now.cards.size

  (laps(now, now.cards[i], spoke) - laps(was, was.cards[i], spoke)).abs()
}

spec fn laps(bike: Bike, card: Card, spoke: Spoke) -> Int {
  card.laps(spoke, bike.wheel(card.peg.side).travel)
}

// Each crossing has a snap or a skip. Any others come in pairs, as when a spoke goes past and then
// comes back.
pub spec fn reports_each_crossing(events: [Event], was: Bike, now: Bike) -> Bool {
  have_same_parts(was, now) and every i, card in now.cards {
    every spoke: Spoke {
      spare = passes(events, card.peg, spoke) - crossings(was, now, i, spoke)
      if now.wheel(card.peg.side).lacing[spoke] { spare >= 0 and spare % 2 == 0 }
    }
  }
}

// Between `before` and `after`, there's exactly one new snap or skip for each crossing.
pub spec fn adds_each_crossing(before: [Event], after: [Event], was: Bike, now: Bike) -> Bool {
  have_same_parts(was, now) and every i, card in now.cards {
    every spoke: Spoke {
      added = passes(after, card.peg, spoke) - passes(before, card.peg, spoke)
      if now.wheel(card.peg.side).lacing[spoke] { added == crossings(was, now, i, spoke) }
    }
  }
}

pub proof fn crossings_add_up(first: Bike, before: [Event], after: [Event], was: Bike, now: Bike) {
  require reports_each_crossing(before, first, was), adds_each_crossing(before, after, was, now)
  claim reports_each_crossing(after, first, now)
}
