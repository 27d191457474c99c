import ./bike { Happening }
import ./card { worn_card }
import ./deck { ace_of_spades }
import ./bike_helpers { bare_bike }
import ./wheel { Spoke }

fn hit_of(what: Happening, card: Card) -> Hit {
  hit_for(Event { tick: 0, peg: card.peg, what }, card, 0.0) else panic("only a skip has no hit")
}

fn snap_of(depth: Int, folds: Int) -> Hit {
  hit_of(:snap(0), Card(:seat_stay, ace_of_spades, depth, folds))
}

test "a deeper card is louder and lower, and a folded one is louder and higher" {
  (usual, deep, folded) = (snap_of(6, 0), snap_of(10, 0), snap_of(6, 2))
  expect usual.force == 1.0 and usual.pitch == 820.0
  expect deep.force > 1.0 and deep.pitch < 820.0
  expect folded.force > 1.0 and folded.pitch > 820.0
}

test "every card's snap can be heard, and its slap is far softer" (card: Card, spoke: Spoke) {
  (snap, slap) = (hit_of(:snap(spoke), card), hit_of(:slap, card))
  expect snap.force > 0.3
  expect 0.0 < slap.force < snap.force / 3.0
}

test "wear makes a card duller, softer and lower, all the way until it's worn out" {
  cards = [0, worn_out / 2, worn_out].map(wear => worn_card(wear))
  hits = cards.map(card => hit_of(:snap(0), card))
  for i, crispness in [1.0, 0.575, 0.15] { expect hits[i].crispness.is_near(crispness, 1e-9) }
  expect hits[0].force > hits[1].force > hits[2].force
  expect hits[0].pitch > hits[1].pitch > hits[2].pitch
}

test "a hit comes as far through the clip as its event did through the run" {
  var bike = bare_bike()
  bike.clip(Card(:seat_stay, ace_of_spades, 6, 0))
  bike.clip(Card(:rack_back, ace_of_spades, 10, 0))
  events = [
    Event { tick: 0, peg: :rack_back, what: :snap(3) },
    Event { tick: 200, peg: :seat_stay, what: :skip(4) },
    Event { tick: 400, peg: :seat_stay, what: :snap(5) },
    Event { tick: 600, peg: :rack_back, what: :slap },
  ]

  // In slow motion, a sixtieth of the bike's second is drawn out, and the tones stay as they are.
  clip = clip_of(bike, events, 800, 2.0)
  (deep, usual) = (snap_of(10, 0).pitch, snap_of(6, 0).pitch)
  expect clip.hits.map(hit => (hit.at, hit.pitch)) == [(0.0, deep), (1.0, usual), (1.5, deep)]
}

test "each spoke has a note of its own" {
  notes = List.filled_by(32, spoke => hit_of(:snap(spoke), worn_card(0)).ping else 0.0)
  expect notes.all(note => note > 0.0 and notes.count(other => other == note) == 1)
}
