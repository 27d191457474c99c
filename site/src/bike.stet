// The wheel and its cards together. All that the page shows and plays comes from running this.
import ./card { Card, Contact, Depth, Folds, Peg, notices_each_crossing, slip_bend }
import ./history { adds_each_crossing, are_on, passes, reports_each_crossing, snaps_are_of }
import ./timing { are_in_order, keep_time }
import ./wheel { Drive, Lacing, Spoke, Wheel }

pub type Happening = snap(Spoke) | skip(Spoke) | slap

// `tick` is counted from the start of the run that it happened in.
pub data Event { tick: Int, peg: Peg, what: Happening }

pub type Bike { pub readonly wheel: Wheel, pub readonly cards: List<Card> = [] }
  // A peg holds one card, so an event's peg says which card it was.
  claim are_on_own_pegs(@cards)
  // Tinkering doesn't move the wheel, or add energy.
  claim every pub method except [run] {
    @wheel.travel == old @wheel.travel
      and @wheel.energy == old @wheel.energy
      and @energy() <= old @energy()
  }
  // Nor does it renew a card, fling it or bring it back, short of putting another in its place.
  claim every pub method except [run, clip] {
    every card in @cards {
      any was in old @cards { is_same_card(was, card) }
    }
  }
  // Only lacing changes the spokes.
  claim every pub method except [lace] { @wheel.lacing == old @wheel.lacing }

pub fn Bike.new(lacing: Lacing) -> Bike { Bike { wheel: Wheel(lacing) } }

pub fn Bike.card_at(self, peg: Peg) -> Card? { @cards.first_where(card => card.peg == peg) }

spec fn are_on_own_pegs(cards: [Card]) -> Bool {
  every later in 0..cards.size {
    every earlier in 0..later { cards[earlier].peg != cards[later].peg }
  }
}

// It may have been slid or folded, but it has the same past, and is away for just as long.
spec fn is_same_card(was: Card, now: Card) -> Bool {
  now.peg == was.peg
    and now.face == was.face
    and now.wear == was.wear
    and now.taken == was.taken
    and now.returned == was.returned
    and now.pose == was.pose
}

pub spec fn are_same_cards(was: [Card], now: [Card]) -> Bool {
  now.size == was.size and every i, card in now { is_same_card(was[i], card) }
}

pub spec fn keep_wear(was: [Card], now: [Card]) -> Bool {
  now.size == was.size
    and every i, card in now { card.peg == was[i].peg and card.wear >= was[i].wear }
}

spec fn stored_in(cards: [Card]) -> Int { cards.sum(card => card.stored) }

spec fn kept_by(cards: [Card]) -> Int { cards.sum(card => card.taken - card.returned) }

// The energy that's in the wheel's spin and in the cards' bends.
spec fn Bike.energy(self) -> Int { @wheel.energy + stored_in(@cards) }

// What the wheel has, and what the cards' books say that they've kept of it.
spec fn Bike.books(self) -> Int { @wheel.energy + kept_by(@cards) }

// Lets `ticks` pass, and returns what happened.
pub fn Bike.run(edit self, ticks: Size, drive: Drive) -> List<Event> {
  // Unless someone drives it, the bike never gains energy, and the wheel gets no more from the
  // cards than their books show.
  claim if drive is :coast | :brake { @energy() <= old @energy() and @books() <= old @books() }

  // A missing spoke leaves a gap.
  claim snaps_are_of(result, old @wheel.lacing)

  // No spoke goes through a card unreported, whichever way the wheel turns and whatever drives it.
  claim reports_each_crossing(result, old self, self) and are_on(result, @cards)

  // A card skips the spokes that come during its recovery, and no others.
  claim keep_time(result, old @cards, @cards, ticks) and are_in_order(result, ticks)

  // Running never takes away wear.
  claim keep_wear(old @cards, @cards)

  var events = List<Event>()
  for tick in 0..ticks {
    // Both rules hold of the run so far.
    invariant reports_each_crossing(events, old self, self) and are_on(events, @cards)
    invariant keep_time(events, old @cards, @cards, tick) and are_in_order(events, tick)
    invariant keep_wear(old @cards, @cards)

    spec (before, was) = (events, self)
    if @wheel.tick() { @turn(drive, tick, edit events) }
    spec (between, met) = (events, self)
    @spring(tick, edit events)
    proof {
      // The wheel's half of the tick keeps them.
      history.crossings_add_up(old self, before, between, was, met)
      timing.meeting_keeps_time(old @cards, before, between, was.cards, met.cards, tick)

      // So does the cards' half, which reports no crossing and makes none.
      history.crossings_add_up(old self, between, events, met, self)

      // It's also what moves the time on.
      timing.springing_keeps_time(old @cards, between, events, met.cards, @cards, tick)
    }
  }

  events
}

// Turns the wheel one notch, if it can get past the cards.
fn Bike.turn(edit self, drive: Drive, tick: Int, edit events: List<Event>) {
  claim if drive is :coast | :brake { @energy() <= old @energy() and @books() <= old @books() }

  // A driven wheel gets no more from the cards either. Any extra is the person's, so it goes no
  // faster for it than they're turning.
  claim @books() <= old @books() or @wheel.energy <= drive.aim()
  claim adds_each_crossing(old events, events, old self, self)
  claim if snaps_are_of(old events, @wheel.lacing) { snaps_are_of(events, @wheel.lacing) }
  claim if are_on(old events, old @cards) { are_on(events, @cards) }
  claim timing.are_met(old events, events, old @cards, @cards, tick)
  claim keep_wear(old @cards, @cards)

  load = @cards.sum(card => card.toll(@wheel))
  if @wheel.can_roll(load, drive) { meet_all(edit @cards, @wheel, tick, edit events) }
  @wheel.roll(load, drive)
}

spec fn tolls_of(cards: [Card], wheel: Wheel) -> Int { cards.sum(card => card.toll(wheel)) }

fn meet_all(edit cards: List<Card>, wheel: Wheel, tick: Int, edit events: List<Event>) {
  proved require are_on_own_pegs(cards)

  // Each card's snap or skip is reported once, and nothing else is.
  claim events == old events + events_for(old cards, wheel, tick)
  claim if snaps_are_of(old events, wheel.lacing) { snaps_are_of(events, wheel.lacing) }
  claim stored_in(cards) <= stored_in(old cards) + tolls_of(old cards, wheel)
  claim kept_by(cards) == kept_by(old cards) + tolls_of(old cards, wheel)
  claim timing.are_met(old events, events, old cards, cards, tick)
  claim every i, card in cards { has_met((old cards)[i], card, wheel) }
  claim every card in old cards {
    every spoke: Spoke {
      passes(events, card.peg, spoke)
        == passes(old events, card.peg, spoke) + card.contact(wheel).passes(spoke)
    }
  }

  proof counts_each(cards, wheel, tick)
  for i, edit card in cards {
    invariant stored_in(cards[..i])
      <= stored_in((old cards)[..i]) + tolls_of((old cards)[..i], wheel)
    invariant kept_by(cards[..i]) == kept_by((old cards)[..i]) + tolls_of((old cards)[..i], wheel)
    invariant events == old events + events_for((old cards)[..i], wheel, tick)
    invariant every done in 0..i { has_met((old cards)[done], cards[done], wheel) }

    if event_for(card.meet(wheel), card.peg, tick) is some(event) { events.push(event) }
  }
}

spec fn has_met(was: Card, now: Card, wheel: Wheel) -> Bool {
  has_snapped = was.contact(wheel) is :snapped(_)
  now.peg == was.peg
    and notices_each_crossing(was, now, wheel)
    and now.wear >= was.wear
    and now.recovery() >= was.recovery()
    and now.ticks_away() == if has_snapped { now.recovery() } else { was.ticks_away() }
}

// One card's events are never counted as another's.
proof fn counts_each(cards: [Card], wheel: Wheel, tick: Int) {
  require are_on_own_pegs(cards)

  spec events = events_for(cards, wheel, tick)
  claim every peg: Peg {
    if cards.all(card => card.peg != peg) {
      every spoke: Spoke { passes(events, peg, spoke) == 0 }
    }
  }

  claim every card in cards {
    every spoke: Spoke {
      passes(events, card.peg, spoke) == card.contact(wheel).passes(spoke)
    }
  }

  if cards.size > 0 { counts_each(cards[..cards.size - 1], wheel, tick) }
}

spec fn events_for(cards: [Card], wheel: Wheel, tick: Int) -> [Event] {
  cards.filter_map(card => event_for(card.contact(wheel), card.peg, tick))
}

fn event_for(contact: Contact, peg: Peg, tick: Int) -> Event? {
  claim every spoke: Spoke {
    (result == Event { tick, peg, what: :snap(spoke) }) == (contact == :snapped(spoke))
  }

  claim (result is none) == (contact is :untouched | :bent | :eased)

  match contact {
    :snapped(spoke) => Event { tick, peg, what: :snap(spoke) }
    :skipped(spoke) => Event { tick, peg, what: :skip(spoke) }
    :untouched | :bent | :eased => none
  }
}

fn Bike.spring(edit self, tick: Int, edit events: List<Event>) {
  claim @energy() <= old @energy() and @books() == old @books()
  claim if are_on(old events, old @cards) { are_on(events, @cards) }
  claim timing.are_sprung(old events, events, old @cards, @cards, tick)
  claim keep_wear(old @cards, @cards)
  claim adds_each_crossing(old events, events, old self, self)

  for edit card in @cards {
    if card.spring(@wheel) { events.push(Event { tick, peg: card.peg, what: :slap }) }
  }
}

// This takes the place of any card that's on the same peg.
pub fn Bike.clip(edit self, take card: Card) {
  require card.stored == 0
  claim @cards == (old @cards).filter(other => other.peg != card.peg) + [card]

  @unclip(card.peg)
  @cards.push(card)
}

pub fn Bike.unclip(edit self, peg: Peg) {
  claim @cards == (old @cards).filter(card => card.peg != peg)

  @cards.retain(card => card.peg != peg)
}

pub fn Bike.adjust(edit self, peg: Peg, depth: Depth, folds: Folds) {
  claim are_same_cards(old @cards, @cards)
  claim every i, was in old @cards {
    if was.peg == peg {
      @cards[i].depth == depth
        and @cards[i].folds == folds
        and @cards[i].wear == was.wear
        and @cards[i].bend == was.bend.clamp(-slip_bend(depth), slip_bend(depth))
    } else {
      @cards[i] == was
    }
  }

  for edit card in @cards {
    if card.peg == peg { card.adjust(depth, folds) }
  }
}

pub fn Bike.lace(edit self, lacing: Lacing) {
  claim @wheel.lacing == lacing and @cards == old @cards

  @wheel.lacing = lacing
}
