import ./deck { ace_of_spades }

fn snap_of(depth: Int, folds: Int) -> Hit {
  card = Card(:seat_stay, ace_of_spades, depth, folds)
  hit_for(Event { tick: 0, peg: :seat_stay, what: :snap(0) }, card, 0.0) else panic("it's a snap")
}

test "a deeper card is louder and lower, and a folded one is louder and higher" {
  (usual, deep, folded) = (snap_of(6, 0), snap_of(10, 0), snap_of(6, 2))
  expect usual.force == 1.0 and usual.pitch == 820.0
  expect deep.force > 1.0 and deep.pitch < 820.0
  expect folded.force > 1.0 and folded.pitch > 820.0
}
