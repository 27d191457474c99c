// Dealing, sliding and folding the card on the chosen peg.
part of garage

pub fn choose_peg(peg: Peg) { @chosen_peg = peg }

// A fresh card goes in as deep as the one that it replaces, and is folded in the same way.
pub fn deal_card() {
  claim every card in old @bike.cards { card.peg == @chosen_peg or @bike.cards.has(card) }

  worn = @bike.card_at(@chosen_peg)
  @bike.clip(Card(@chosen_peg, @deck.draw(), worn?.depth else usual_depth, worn?.folds else 0))
  @tally.forget(@chosen_peg)
}

pub fn remove_card() {
  claim @bike.cards == (old @bike.cards).filter(card => card.peg != @chosen_peg)

  @bike.unclip(@chosen_peg)
}

pub fn slide_card(depth: Depth) {
  claim are_same_cards(old @bike.cards, @bike.cards)

  card = @bike.card_at(@chosen_peg) else return
  @bike.adjust(@chosen_peg, depth, card.folds)
}

pub fn fold_card(folds: Folds) {
  claim are_same_cards(old @bike.cards, @bike.cards)

  card = @bike.card_at(@chosen_peg) else return
  @bike.adjust(@chosen_peg, card.depth, folds)
}
