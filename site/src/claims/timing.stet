// A card skips any spoke that passes before it has sprung back within reach.
//
// A snap flings a card for its recovery time, and each tick brings it one nearer. So the events so
// far say whether it's away at any tick, and each new snap or skip has to agree with them.
import ../bike { Event, are_on_own_pegs }
import ../card { Card, Contact, Peg }
import ../sides { Both }
import ../wheels { Wheels }
import ./crossings { are_on, contact_of, events_for }

// The events are in order, and all within the first `ticks`.
pub spec fn are_in_order(events: [Event], ticks: Int) -> Bool {
  every i, event in events {
    0 <= event.tick < ticks and (i == 0 or events[i - 1].tick <= event.tick)
  }
}

// Over a run of `ticks`, each card keeps to its recovery time.
pub spec fn keep_time(events: [Event], was: [Card], now: [Card], ticks: Int) -> Bool {
  now.size == was.size and every i, card in now { keeps_time(events, was[i], card, ticks) }
}

// It never snaps while it's away, and never skips while it's back. It also ends with the right time
// still to go, so this carries on into the next run. Wear lengthens its recovery, so each absence
// lasts at least as long as that was at the start, and at most as long as it is at the end.
spec fn keeps_time(events: [Event], was: Card, now: Card, ticks: Int) -> Bool {
  back_at = ticks + now.ticks_away()
  (least, most) = (was.recovery(), now.recovery())
  now.peg == was.peg
    and least <= most
    and not is_away(events, was, least, back_at)
    and (back_at == ticks or is_away(events, was, most, back_at - 1))
    and every i, event in events {
      if event.peg == was.peg {
        match event.what {
          :snap(_) => not is_away(events[..i], was, least, event.tick)
          :skip(_) => is_away(events[..i], was, most, event.tick)
          :slap => true
        }
      }
    }
}

// Whether `card` is still out of reach at `tick`, if each of its snaps flings it for `recovery`.
spec fn is_away(events: [Event], card: Card, recovery: Int, tick: Int) -> Bool {
  tick < card.ticks_away()
    or any event in events { is_snap_of(event, card.peg) and tick < event.tick + recovery }
}

spec fn is_snap_of(event: Event, peg: Peg) -> Bool { event.peg == peg and event.what is :snap(_) }

// The rest says what the two halves of a tick do, and shows that they keep time.

pub spec fn adds_at(before: [Event], after: [Event], tick: Int) -> Bool {
  after.size >= before.size
    and after[..before.size] == before
    and every event in after[before.size..] { event.tick == tick }
}

// A snap flings a card for its whole recovery, which never gets shorter.
pub spec fn is_flung_if_snapped(was: Card, now: Card, contact: Contact) -> Bool {
  now.peg == was.peg
    and now.recovery() >= was.recovery()
    and now.ticks_away() == if contact is :snapped(_) { now.recovery() } else { was.ticks_away() }
}

// The wheel's half gives each card at most one event, and flings it if that's a snap.
pub spec fn are_met(before: [Event], after: [Event], was: [Card], now: [Card], tick: Int) -> Bool {
  adds_at(before, after, tick)
    and now.size == was.size
    and every i, card in now { is_met(after, before.size, was[i], card) }
}

spec fn is_met(events: [Event], from: Int, was: Card, now: Card) -> Bool {
  require 0 <= from

  has_snapped = any i in from..events.size { is_snap_of(events[i], was.peg) }
  now.peg == was.peg
    and now.recovery() >= was.recovery()
    and now.ticks_away() == (if has_snapped { now.recovery() } else { was.ticks_away() })
    and every i in from..events.size {
      if events[i].peg == was.peg {
        is_snap_of(events[i], was.peg) == (was.ticks_away() == 0)
          and every earlier in from..i { events[earlier].peg != was.peg }
      }
    }
}

pub proof fn flings_add_up(
  before: [Event],
  was: [Card],
  now: [Card],
  wheels: Wheels,
  rolling: Both<Bool>,
  tick: Int,
) {
  require are_on_own_pegs(was), now.size == was.size
  require every i, card in now {
    is_flung_if_snapped(was[i], card, contact_of(was[i], wheels, rolling))
  }

  claim are_met(before, before + events_for(was, wheels, rolling, tick), was, now, tick)

  each_has_one_at_most(was, wheels, rolling, tick)
}

proof fn each_has_one_at_most(cards: [Card], wheels: Wheels, rolling: Both<Bool>, tick: Int) {
  require are_on_own_pegs(cards)

  spec events = events_for(cards, wheels, rolling, tick)
  claim are_on(events, cards)
  claim every later in 0..events.size {
    every earlier in 0..later { events[earlier].peg != events[later].peg }
  }

  if cards.size > 0 {
    each_has_one_at_most(cards[..cards.size - 1], wheels, rolling, tick)
  }
}

// The cards' half brings each one a tick nearer, and has only slaps.
pub spec fn are_sprung(
  before: [Event],
  after: [Event],
  was: [Card],
  now: [Card],
  tick: Int,
) -> Bool {
  adds_at(before, after, tick)
    and now.size == was.size
    and (every event in after[before.size..] { event.what == :slap })
    and every i, card in now { is_sprung(was[i], card) }
}

spec fn is_sprung(was: Card, now: Card) -> Bool {
  now.peg == was.peg
    and now.recovery() == was.recovery()
    and now.ticks_away() == max(was.ticks_away() - 1, 0)
}

pub proof fn meeting_keeps_time(
  first: [Card],
  before: [Event],
  after: [Event],
  was: [Card],
  now: [Card],
  tick: Int,
) {
  require keep_time(before, first, was, tick), are_met(before, after, was, now, tick)
  claim keep_time(after, first, now, tick)
}

pub proof fn springing_keeps_time(
  first: [Card],
  before: [Event],
  after: [Event],
  was: [Card],
  now: [Card],
  tick: Int,
) {
  require keep_time(before, first, was, tick), are_sprung(before, after, was, now, tick)
  claim keep_time(after, first, now, tick + 1)
}
