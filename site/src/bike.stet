// The wheels and their cards together. All that the page shows and plays comes from running this.
//
// This file has what can be done to the bike between ticks, and tick.stet has how it runs.
part tick

import ./belt { Ratio }
import ./card { Card, Contact, Depth, Folds, Peg, slip_bend }
import ./claims/crossings
import ./claims/energy
import ./claims/stillness
import ./claims/timing
import ./claims/wear
import ./line_up { gripped_within }
import ./sides { Both, Side, for_both }
import ./wheel { Drive, Lacing, Notch, Spoke, Wheel }
import ./wheels { Wheels }

pub type Happening = snap(Spoke) | skip(Spoke) | slap

// `tick` is counted from the start of the run that it happened in.
pub data Event { tick: Int, peg: Peg, what: Happening }

pub type Bike { pub readonly wheels: Wheels, pub readonly cards: List<Card> = [] }
  // A peg holds one card, so an event's peg says which card it was.
  claim are_on_own_pegs(@cards)
  // Tinkering doesn't move a wheel, or add energy. Only the belt moves any from one to the other.
  claim every pub method except [run] {
    energy.energy_of(self) <= energy.energy_of(old self)
      and every side: Side { @wheel(side).travel == old @wheel(side).travel }
  }
  claim every pub method except [run, set_belt, stop_lining_up] {
    every side: Side {
      @wheel(side).energy == old @wheel(side).energy
        and energy.energy_on(self, side) <= energy.energy_on(old self, side)
    }
  }
  // Nor does it renew a card, fling it or bring it back, short of putting another in its place.
  claim every pub method except [run, clip] {
    every card in @cards {
      any was in old @cards { wear.is_same_card(was, card) }
    }
  }
  // Only lacing changes the spokes.
  claim every pub method except [lace] { @lacings() == old @lacings() }
  // A belt keeps the grip that it took, however long the ride, unless it lets go for lining up.
  claim every pub method except [set_belt, line_up] {
    if old @wheels.is_gripping() { @wheels.belt == old @wheels.belt }
  }
  // Lining up never starts by itself.
  claim every pub method except [line_up] {
    old @wheels.is_lining_up() or not @wheels.is_lining_up()
  }
  // Whatever is done to the cards or the spokes, a back wheel that's at rest stays so.
  claim every pub method except [run, set_belt, stop_lining_up] {
    not stillness.rests(old self) or stillness.rests(self)
  }
  // Only choosing a belt changes its ratio, or puts it on or takes it off.
  claim every pub method except [set_belt] { @wheels.ratio() == old @wheels.ratio() }

pub spec fn are_on_own_pegs(cards: [Card]) -> Bool {
  every later in 0..cards.size {
    every earlier in 0..later { cards[earlier].peg != cards[later].peg }
  }
}

// The back wheel starts at notch 0.
pub fn Bike.new(lacings: Both<Lacing>, front_at: Notch = 0) -> Bike {
  Bike { wheels: Wheels(lacings, front_at) }
}

pub fn Bike.wheel(self, side: Side) -> read Wheel { @wheels.on(side) }

pub fn Bike.lacings(self) -> Both<Lacing> { for_both(side => @wheel(side).lacing) }

pub fn Bike.card_at(self, peg: Peg) -> Card? { @cards.first_where(card => card.peg == peg) }

// This takes the place of any card that's on the same peg.
pub fn Bike.clip(edit self, take card: Card) {
  require card.stored == 0
  claim @cards == (old @cards).filter(other => other.peg != card.peg) + [card]

  @unclip(card.peg)
  @cards.push(card)
}

pub fn Bike.unclip(edit self, peg: Peg) {
  claim @cards == (old @cards).filter(card => card.peg != peg)

  @cards.retain(card => card.peg != peg)
}

pub fn Bike.adjust(edit self, peg: Peg, depth: Depth, folds: Folds) {
  claim wear.are_same_cards(old @cards, @cards)
  claim every i, was in old @cards {
    if was.peg == peg {
      @cards[i].depth == depth
        and @cards[i].folds == folds
        and @cards[i].wear == was.wear
        and @cards[i].bend == was.bend.clamp(-slip_bend(depth), slip_bend(depth))
    } else {
      @cards[i] == was
    }
  }

  for edit card in @cards {
    if card.peg == peg { card.adjust(depth, folds) }
  }
}

pub fn Bike.lace(edit self, side: Side, lacing: Lacing) {
  claim @lacings() == (old @lacings()).replacing(side, lacing) and @cards == old @cards

  @wheels.lace(side, lacing)
}

// None takes the belt off.
pub fn Bike.set_belt(edit self, ratio: Ratio?) {
  claim @wheels.ratio() == ratio and @cards == old @cards
  claim ratio == old @wheels.ratio() or not @wheels.is_lining_up()

  // A new belt grips where the wheels stand. Any other choice leaves them just as they were.
  claim if ratio == old @wheels.ratio() {
    self == old self
  } else if @wheels.belt is :gripping(belt) {
    every side: Side { belt.gripped_at.on(side) == @wheel(side).travel }
  } else {
    every side: Side { @wheel(side) == old @wheel(side) }
  }

  @wheels.set_belt(ratio)
}

// Running then turns the front wheel into step with the back.
pub fn Bike.line_up(edit self) {
  claim @cards == old @cards and every side: Side { @wheel(side) == old @wheel(side) }

  // It needs a belt that's out of step. A twentieth of a gap has six whole notches.
  claim if old @wheels.belt is :gripping(belt) and not gripped_within(belt, 6) {
    @wheels.is_lining_up()
  } else {
    self == old self
  }

  // A still back wheel is then at rest, unless one of its own cards is leaning on a spoke.
  claim if old @wheels.is_gripping() and @wheels.is_lining_up() and @wheel(:back).energy == 0 {
    stillness.rests(self) or @cards.any(card => card.peg.side == :back and card.bend != 0)
  }

  @wheels.line_up(@cards)
}

pub fn Bike.stop_lining_up(edit self) {
  claim not @wheels.is_lining_up() and @cards == old @cards
  claim old @wheels.is_lining_up() or self == old self

  @wheels.stop_lining_up()
}
