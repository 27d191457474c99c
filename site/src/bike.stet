// The wheels and their cards together. All that the page shows and plays comes from running this.
import ./belt { Ratio }
import ./card { Card, Contact, Depth, Folds, Peg, notices_each_crossing, slip_bend }
import ./claims/crossings {
  adds_each_crossing, are_on, passes, reports_each_crossing, snaps_are_of,
}
import ./claims/energy {
  any_extra_is_driven, energy_of, energy_on, gains_nothing_on, gains_only_if_driven, hold_no_more,
  holdings_add_up, holds_no_more, is_paid, only_spills, paying_adds_up, tolls_of,
}
import ./claims/stillness {
  leaves_lining_up_alone, rests, stays_put, straight_cards_hold_nothing, turns_only_with_energy,
}
import ./claims/timing { are_in_order, keep_time }
import ./claims/wear { are_same_cards, is_same_card, keep_wear }
import ./line_up { gripped_within }
import ./sides { Both, Side, for_both }
import ./wheel { Drive, Lacing, Notch, Spoke, Wheel }
import ./wheels { Wheels }

pub type Happening = snap(Spoke) | skip(Spoke) | slap

// `tick` is counted from the start of the run that it happened in.
pub data Event { tick: Int, peg: Peg, what: Happening }

pub type Bike { pub readonly wheels: Wheels, pub readonly cards: List<Card> = [] }
  // A peg holds one card, so an event's peg says which card it was.
  claim are_on_own_pegs(@cards)
  // Tinkering doesn't move a wheel, or add energy. Only the belt moves any from one to the other.
  claim every pub method except [run] {
    energy_of(self) <= energy_of(old self)
      and every side: Side { @wheel(side).travel == old @wheel(side).travel }
  }
  claim every pub method except [run, set_belt, stop_lining_up] {
    every side: Side {
      @wheel(side).energy == old @wheel(side).energy
        and energy_on(self, side) <= energy_on(old self, side)
    }
  }
  // Nor does it renew a card, fling it or bring it back, short of putting another in its place.
  claim every pub method except [run, clip] {
    every card in @cards {
      any was in old @cards { is_same_card(was, card) }
    }
  }
  // Only lacing changes the spokes.
  claim every pub method except [lace] { @lacings() == old @lacings() }
  // A belt keeps the grip that it took, however long the ride, unless it lets go for lining up.
  claim every pub method except [set_belt, line_up] {
    old @wheels.belt is none or @wheels.belt == old @wheels.belt
  }
  // Lining up never starts by itself.
  claim every pub method except [line_up] {
    old @wheels.is_lining_up() or not @wheels.is_lining_up()
  }
  // Whatever is done to the cards or the spokes, a back wheel that's at rest stays so.
  claim every pub method except [run, set_belt, stop_lining_up] {
    not rests(old self) or rests(self)
  }
  // Only choosing a belt changes its ratio, or puts it on or takes it off.
  claim every pub method except [set_belt] { @wheels.ratio() == old @wheels.ratio() }

// The back wheel starts at notch 0.
pub fn Bike.new(lacings: Both<Lacing>, front_at: Notch = 0) -> Bike {
  Bike { wheels: Wheels(lacings, front_at) }
}

pub fn Bike.wheel(self, side: Side) -> read Wheel { @wheels.on(side) }

pub fn Bike.lacings(self) -> Both<Lacing> { for_both(side => @wheel(side).lacing) }

pub fn Bike.card_at(self, peg: Peg) -> Card? { @cards.first_where(card => card.peg == peg) }

spec fn are_on_own_pegs(cards: [Card]) -> Bool {
  every later in 0..cards.size {
    every earlier in 0..later { cards[earlier].peg != cards[later].peg }
  }
}

// Lets `ticks` pass, and returns what happened.
pub fn Bike.run(edit self, ticks: Size, drives: Both<Drive>) -> List<Event> {
  // Lining up is a hand on the front wheel, which gives the back one nothing.
  claim old @wheels.is_lining_up() or gains_only_if_driven(old self, self, drives)
  claim if @wheels.is_lining_up() and not drives.back.can_add_energy() {
    gains_nothing_on(old self, self, :back)
  }

  // Left to finish, it ends with the wheels in step.
  claim if old @wheels.is_lining_up() and @wheels.belt is some(belt) { gripped_within(belt, 1) }

  // Lining up a still bike doesn't move the back wheel, either meanwhile or once the belt has
  // gripped.
  claim stays_put(old self, self, drives)

  // A missing spoke leaves a gap.
  claim snaps_are_of(result, old @lacings())

  // No spoke goes through a card unreported, whichever way its wheel turns and whatever drives it.
  claim reports_each_crossing(result, old self, self) and are_on(result, @cards)

  // A card skips the spokes that come during its recovery, and no others.
  claim keep_time(result, old @cards, @cards, ticks) and are_in_order(result, ticks)

  // Running never takes away wear.
  claim keep_wear(old @cards, @cards)

  var events = List<Event>()
  for tick in 0..ticks {
    // Both rules hold of the run so far.
    invariant reports_each_crossing(events, old self, self) and are_on(events, @cards)
    invariant keep_time(events, old @cards, @cards, tick) and are_in_order(events, tick)

    // And a back wheel that was at rest hasn't moved.
    invariant stays_put(old self, self, drives)

    spec (before, was) = (events, self)
    due = @wheels.tick()
    if due.back or due.front {
      @turn(due, @wheels.felt(drives), tick, edit events)
      @wheels.grip_if_lined_up(@cards)

      // From rest the belt grips only on straight cards, which have nothing to push with.
      proof straight_cards_hold_nothing(@cards)
      prove stays_put(old self, self, drives)
    }

    spec (between, met) = (events, self)
    @spring(tick, edit events)
    proof {
      // The wheels' half of the tick keeps them.
      crossings.crossings_add_up(old self, before, between, was, met)
      timing.meeting_keeps_time(old @cards, before, between, was.cards, met.cards, tick)

      // So does the cards' half, which reports no crossing and makes none.
      crossings.crossings_add_up(old self, between, events, met, self)

      // It's also what moves the time on.
      timing.springing_keeps_time(old @cards, between, events, met.cards, @cards, tick)
    }
  }

  events
}

// Turns each wheel that's due one notch, if it can get past the cards.
fn Bike.turn(edit self, due: Both<Bool>, drives: Both<Drive>, tick: Int, edit events: List<Event>) {
  proved require @wheels.belt is none or due == Both { back: true, front: true }
  claim gains_only_if_driven(old self, self, drives)
  claim any_extra_is_driven(old self, self, drives)
  claim turns_only_with_energy(old self, self)
  claim leaves_lining_up_alone(old self, self)
  claim adds_each_crossing(old events, events, old self, self)
  claim if snaps_are_of(old events, @lacings()) { snaps_are_of(events, @lacings()) }
  claim if are_on(old events, old @cards) { are_on(events, @cards) }
  claim timing.are_met(old events, events, old @cards, @cards, tick)
  claim keep_wear(old @cards, @cards)

  loads = for_both(side => if due.on(side) { load_on(@cards, @wheels, side) } else { 0 })
  meet_all(edit @cards, @wheels, @wheels.rolling(due, loads, drives), tick, edit events)
  @wheels.roll(due, loads, drives)
}

// What the cards ask for a wheel's next notch.
fn load_on(cards: [Card], wheels: Wheels, side: Side) -> Int {
  claim result == tolls_of(cards, wheels, side)

  cards.sum(card => if card.peg.side == side { card.toll(wheels.on(side)) } else { 0 })
}

// Takes the cards through the next notch of each wheel that's `rolling`.
fn meet_all(
  edit cards: List<Card>,
  wheels: Wheels,
  rolling: Both<Bool>,
  tick: Int,
  edit events: List<Event>,
) {
  proved require are_on_own_pegs(cards)

  // Each card's snap or skip is reported once, and nothing else is.
  claim events == old events + events_for(old cards, wheels, rolling, tick)
  spec lacings = Both { back: wheels.on(:back).lacing, front: wheels.on(:front).lacing }
  claim if snaps_are_of(old events, lacings) { snaps_are_of(events, lacings) }
  claim every side: Side { is_paid(old cards, cards, wheels, rolling, side) }
  claim every side: Side { hold_no_more(old cards, cards, side) }

  claim timing.are_met(old events, events, old cards, cards, tick)
  claim every i, card in cards { has_met((old cards)[i], card, wheels, rolling) }
  claim every card in old cards {
    every spoke: Spoke {
      passes(events, card.peg, spoke)
        == passes(old events, card.peg, spoke) + contact_of(card, wheels, rolling).passes(spoke)
    }
  }

  proof counts_each(cards, wheels, rolling, tick)
  for i, edit card in cards {
    invariant is_paid((old cards)[..i], cards[..i], wheels, rolling, :back)
    invariant is_paid((old cards)[..i], cards[..i], wheels, rolling, :front)
    invariant events == old events + events_for((old cards)[..i], wheels, rolling, tick)
    invariant every done in 0..i { has_met((old cards)[done], cards[done], wheels, rolling) }

    spec (done, was) = (cards[..i], card)
    contact = meet_one(edit card, wheels, rolling)
    proof {
      paying_adds_up((old cards)[..i], done, was, card, wheels, rolling, :back)
      paying_adds_up((old cards)[..i], done, was, card, wheels, rolling, :front)
      prove (old cards)[..i + 1] == (old cards)[..i] + [was]
      prove cards[..i + 1] == done + [card]
    }

    if event_for(contact, card.peg, tick) is some(event) { events.push(event) }
  }

  proof {
    holdings_add_up(old cards, cards, :back)
    holdings_add_up(old cards, cards, :front)
  }
}

fn meet_one(edit card: Card, wheels: Wheels, rolling: Both<Bool>) -> Contact {
  spec was = old card
  claim result == contact_of(was, wheels, rolling) and has_met(was, card, wheels, rolling)
  claim every side: Side { is_paid([was], [card], wheels, rolling, side) }

  if rolling.on(card.peg.side) { card.meet(wheels.on(card.peg.side)) } else { :untouched }
}

fn contact_of(card: Card, wheels: Wheels, rolling: Both<Bool>) -> Contact {
  if rolling.on(card.peg.side) { card.contact(wheels.on(card.peg.side)) } else { :untouched }
}

spec fn has_met(was: Card, now: Card, wheels: Wheels, rolling: Both<Bool>) -> Bool {
  has_snapped = contact_of(was, wheels, rolling) is :snapped(_)
  holds_no_more(was, now)
    and (if rolling.on(was.peg.side) {
      notices_each_crossing(was, now, wheels.on(was.peg.side))
    } else {
      now == was
    })
    and now.wear >= was.wear
    and now.recovery() >= was.recovery()
    and now.ticks_away() == if has_snapped { now.recovery() } else { was.ticks_away() }
}

// One card's events are never counted as another's.
proof fn counts_each(cards: [Card], wheels: Wheels, rolling: Both<Bool>, tick: Int) {
  require are_on_own_pegs(cards)

  spec events = events_for(cards, wheels, rolling, tick)
  claim every peg: Peg {
    if cards.all(card => card.peg != peg) {
      every spoke: Spoke { passes(events, peg, spoke) == 0 }
    }
  }

  claim every card in cards {
    every spoke: Spoke {
      passes(events, card.peg, spoke) == contact_of(card, wheels, rolling).passes(spoke)
    }
  }

  if cards.size > 0 { counts_each(cards[..cards.size - 1], wheels, rolling, tick) }
}

spec fn events_for(cards: [Card], wheels: Wheels, rolling: Both<Bool>, tick: Int) -> [Event] {
  cards.filter_map(card => event_for(contact_of(card, wheels, rolling), card.peg, tick))
}

fn event_for(contact: Contact, peg: Peg, tick: Int) -> Event? {
  claim every spoke: Spoke {
    (result == Event { tick, peg, what: :snap(spoke) }) == (contact == :snapped(spoke))
  }

  claim (result is none) == (contact is :untouched | :bent | :eased)

  match contact {
    :snapped(spoke) => Event { tick, peg, what: :snap(spoke) }
    :skipped(spoke) => Event { tick, peg, what: :skip(spoke) }
    :untouched | :bent | :eased => none
  }
}

fn Bike.spring(edit self, tick: Int, edit events: List<Event>) {
  claim only_spills(old self, self)
  claim if rests(old self) { rests(self) }
  claim if are_on(old events, old @cards) { are_on(events, @cards) }
  claim timing.are_sprung(old events, events, old @cards, @cards, tick)
  claim keep_wear(old @cards, @cards)
  claim adds_each_crossing(old events, events, old self, self)

  for edit card in @cards {
    if card.spring(@wheels.on(card.peg.side)) {
      events.push(Event { tick, peg: card.peg, what: :slap })
    }
  }
}

// This takes the place of any card that's on the same peg.
pub fn Bike.clip(edit self, take card: Card) {
  require card.stored == 0
  claim @cards == (old @cards).filter(other => other.peg != card.peg) + [card]

  @unclip(card.peg)
  @cards.push(card)
}

pub fn Bike.unclip(edit self, peg: Peg) {
  claim @cards == (old @cards).filter(card => card.peg != peg)

  @cards.retain(card => card.peg != peg)
}

pub fn Bike.adjust(edit self, peg: Peg, depth: Depth, folds: Folds) {
  claim are_same_cards(old @cards, @cards)
  claim every i, was in old @cards {
    if was.peg == peg {
      @cards[i].depth == depth
        and @cards[i].folds == folds
        and @cards[i].wear == was.wear
        and @cards[i].bend == was.bend.clamp(-slip_bend(depth), slip_bend(depth))
    } else {
      @cards[i] == was
    }
  }

  for edit card in @cards {
    if card.peg == peg { card.adjust(depth, folds) }
  }
}

pub fn Bike.lace(edit self, side: Side, lacing: Lacing) {
  claim @lacings() == (old @lacings()).replacing(side, lacing) and @cards == old @cards

  @wheels.lace(side, lacing)
}

// None takes the belt off.
pub fn Bike.set_belt(edit self, ratio: Ratio?) {
  claim @wheels.ratio() == ratio and @cards == old @cards
  claim ratio == old @wheels.ratio() or not @wheels.is_lining_up()

  // A new belt grips where the wheels stand. Any other choice leaves them just as they were.
  claim if ratio == old @wheels.ratio() {
    self == old self
  } else if @wheels.belt is some(belt) {
    every side: Side { belt.gripped_at.on(side) == @wheel(side).travel }
  } else {
    every side: Side { @wheel(side) == old @wheel(side) }
  }

  @wheels.set_belt(ratio)
}

// Running then turns the front wheel into step with the back.
pub fn Bike.line_up(edit self) {
  claim @cards == old @cards and every side: Side { @wheel(side) == old @wheel(side) }

  // It needs a belt that's out of step. A twentieth of a gap has six whole notches.
  claim if old @wheels.belt is some(belt) and not gripped_within(belt, 6) {
    @wheels.is_lining_up()
  } else {
    self == old self
  }

  // A still back wheel is then at rest, unless one of its own cards is leaning on a spoke.
  claim if old @wheels.belt is not none and @wheels.is_lining_up() and @wheel(:back).energy == 0 {
    rests(self) or @cards.any(card => card.peg.side == :back and card.bend != 0)
  }

  @wheels.line_up(@cards)
}

pub fn Bike.stop_lining_up(edit self) {
  claim not @wheels.is_lining_up() and @cards == old @cards
  claim old @wheels.is_lining_up() or self == old self

  @wheels.stop_lining_up()
}
