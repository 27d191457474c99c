// One tick of the bike, and a run of them.
//
// A tick has two halves. First each wheel that's due turns a notch, if it can pay what its cards
// ask, and its spokes bend, snap or skip them. Then each card that no spoke is holding springs back
// a little. The name in front of a claim or a lemma is the file in claims/ whose rule it serves.
part of bike

// Lets `ticks` pass, and returns what happened.
pub fn Bike.run(edit self, ticks: Size, drives: Both<Drive>) -> List<Event> {
  // Lining up is a hand on the front wheel, which gives the back one nothing.
  claim old @wheels.is_lining_up() or energy.gains_only_if_driven(old self, self, drives)
  claim if @wheels.is_lining_up() and not drives.back.can_add_energy() {
    energy.gains_nothing_on(old self, self, :back)
  }

  // Left to finish, it ends with the wheels in step, and a back wheel at rest hasn't moved.
  claim if old @wheels.is_lining_up() and @wheels.belt is :gripping(belt) {
    gripped_within(belt, 1)
  }

  claim stillness.stays_put(old self, self, drives)

  // A missing spoke leaves a gap, and no spoke goes through a card unreported.
  claim crossings.snaps_are_of(result, old @lacings())
  claim crossings.reports_each(result, old self, self) and crossings.are_on(result, @cards)

  // A card skips the spokes that come during its recovery, and no others.
  claim timing.keep_time(result, old @cards, @cards, ticks) and timing.are_in_order(result, ticks)
  claim wear.keep_wear(old @cards, @cards)

  var events = List<Event>()
  for tick in 0..ticks {
    // These rules hold of the run so far.
    invariant crossings.reports_each(events, old self, self) and crossings.are_on(events, @cards)
    invariant timing.keep_time(events, old @cards, @cards, tick)
      and timing.are_in_order(events, tick)
    invariant stillness.stays_put(old self, self, drives)

    spec (before, was) = (events, self)
    due = @wheels.tick()
    if due.back or due.front {
      @turn(due, @wheels.felt(drives), tick, edit events)
      @wheels.grip_if_lined_up(@cards)

      // From rest the belt grips only on straight cards, which have nothing to push with.
      proof stillness.straight_cards_hold_nothing(@cards)
      prove stillness.stays_put(old self, self, drives)
    }

    spec (between, met) = (events, self)
    @spring(tick, edit events)

    // What held of the run so far still holds after each half of the tick.
    proof {
      crossings.reports_add_up(old self, before, between, was, met)
      crossings.reports_add_up(old self, between, events, met, self)
      timing.meeting_keeps_time(old @cards, before, between, was.cards, met.cards, tick)
      timing.springing_keeps_time(old @cards, between, events, met.cards, @cards, tick)
    }
  }

  events
}

// The first half turns each wheel that's due one notch, if it can get past the cards.
fn Bike.turn(edit self, due: Both<Bool>, drives: Both<Drive>, tick: Int, edit events: List<Event>) {
  proved require not @wheels.is_gripping() or due == Both { back: true, front: true }
  claim energy.gains_only_if_driven(old self, self, drives)
  claim energy.any_extra_is_driven(old self, self, drives)
  claim stillness.turns_only_with_energy(old self, self)
  claim stillness.leaves_lining_up_alone(old self, self)
  claim crossings.adds_each(old events, events, old self, self)
  claim crossings.adds_only_snaps_of(old events, events, @wheels)
  claim if crossings.are_on(old events, old @cards) { crossings.are_on(events, @cards) }
  claim timing.are_met(old events, events, old @cards, @cards, tick)
  claim wear.keep_wear(old @cards, @cards)

  loads = for_both(side => if due.on(side) { load_on(@cards, @wheels, side) } else { 0 })
  meet_all(edit @cards, @wheels, @wheels.rolling(due, loads, drives), tick, edit events)
  @wheels.roll(due, loads, drives)
}

// The second half lets the cards spring back, and reports any that slaps a spoke.
fn Bike.spring(edit self, tick: Int, edit events: List<Event>) {
  claim energy.only_spills(old self, self)
  claim if stillness.rests(old self) { stillness.rests(self) }
  claim crossings.adds_each(old events, events, old self, self)
  claim if crossings.are_on(old events, old @cards) { crossings.are_on(events, @cards) }
  claim timing.are_sprung(old events, events, old @cards, @cards, tick)
  claim wear.keep_wear(old @cards, @cards)

  for edit card in @cards {
    if card.spring(@wheels.on(card.peg.side)) {
      events.push(Event { tick, peg: card.peg, what: :slap })
    }
  }
}

// What the cards ask for a wheel's next notch.
fn load_on(cards: [Card], wheels: Wheels, side: Side) -> Int {
  claim result == energy.tolls_of(cards, wheels, side)

  cards.sum(card => if card.peg.side == side { card.toll(wheels.on(side)) } else { 0 })
}

// Takes the cards through the next notch of each wheel that's `rolling`, and reports each snap or
// skip.
fn meet_all(
  edit cards: List<Card>,
  wheels: Wheels,
  rolling: Both<Bool>,
  tick: Int,
  edit events: List<Event>,
) {
  proved require are_on_own_pegs(cards)
  claim events == old events + crossings.events_for(old cards, wheels, rolling, tick)
  claim timing.are_met(old events, events, old cards, cards, tick)
  claim crossings.adds_only_snaps_of(old events, events, wheels)
  claim crossings.adds_each_contact(old events, events, old cards, wheels, rolling)
  claim every side: Side { energy.is_paid(old cards, cards, wheels, rolling, side) }
  claim every side: Side { energy.hold_no_more(old cards, cards, side) }
  claim every i, card in cards { has_met((old cards)[i], card, wheels, rolling) }

  for i, edit card in cards {
    invariant energy.is_paid((old cards)[..i], cards[..i], wheels, rolling, :back)
    invariant energy.is_paid((old cards)[..i], cards[..i], wheels, rolling, :front)
    invariant events == old events + crossings.events_for((old cards)[..i], wheels, rolling, tick)
    invariant every done in 0..i { has_met((old cards)[done], cards[done], wheels, rolling) }

    spec (done, was) = (cards[..i], card)
    contact = meet_one(edit card, wheels, rolling)
    if event_for(contact, card.peg, tick) is some(event) { events.push(event) }

    proof {
      energy.paying_adds_up((old cards)[..i], done, was, card, wheels, rolling)
      prove (old cards)[..i + 1] == (old cards)[..i] + [was]
      prove cards[..i + 1] == done + [card]
    }
  }

  // What's so of each card is so of them all.
  proof {
    energy.holdings_add_up(old cards, cards)
    crossings.contacts_add_up(old events, old cards, wheels, rolling, tick)
    timing.flings_add_up(old events, old cards, cards, wheels, rolling, tick)
  }
}

fn meet_one(edit card: Card, wheels: Wheels, rolling: Both<Bool>) -> Contact {
  spec was = old card
  claim result == crossings.contact_of(was, wheels, rolling) and has_met(was, card, wheels, rolling)
  claim every side: Side { energy.is_paid([was], [card], wheels, rolling, side) }

  if rolling.on(card.peg.side) { card.meet(wheels.on(card.peg.side)) } else { :untouched }
}

pub fn event_for(contact: Contact, peg: Peg, tick: Int) -> Event? {
  claim every spoke: Spoke {
    (result == Event { tick, peg, what: :snap(spoke) }) == (contact == :snapped(spoke))
  }

  claim (result is none) == (contact is :untouched | :bent | :eased)

  match contact {
    :snapped(spoke) => Event { tick, peg, what: :snap(spoke) }
    :skipped(spoke) => Event { tick, peg, what: :skip(spoke) }
    :untouched | :bent | :eased => none
  }
}

// What each rule needs to know of one card, once it has been through that notch.
spec fn has_met(was: Card, now: Card, wheels: Wheels, rolling: Both<Bool>) -> Bool {
  energy.holds_no_more(was, now)
    and crossings.follows_its_wheel(was, now, wheels, rolling)
    and timing.is_flung_if_snapped(was, now, crossings.contact_of(was, wheels, rolling))
    and now.wear >= was.wear
}
