// Nothing but dealing a card takes away wear, or brings a flung card back early.
//
// Tinkering leaves each card the same card, and riding only adds to its wear.
import ../card { Card }

// It may have been slid or folded, but it has the same past, and is away for just as long.
pub spec fn is_same_card(was: Card, now: Card) -> Bool {
  now.peg == was.peg
    and now.face == was.face
    and now.wear == was.wear
    and now.taken == was.taken
    and now.returned == was.returned
    and now.pose == was.pose
}

pub spec fn are_same_cards(was: [Card], now: [Card]) -> Bool {
  now.size == was.size and every i, card in now { is_same_card(was[i], card) }
}

pub spec fn keep_wear(was: [Card], now: [Card]) -> Bool {
  now.size == was.size
    and every i, card in now { card.peg == was[i].peg and card.wear >= was[i].wear }
}
