// Decides what each thing that happens on the bike should sound like.
import ./bike { Bike, Event }
import ./card { Card, Peg, flat_stiffness, slip_bend, usual_depth, worn_out }
import ./claims/crossings { are_on }

// One blow to a card. `at` is in seconds, `pitch` and `ping` are in hertz, and a `force` of 1 is a
// new card's snap. `crispness` runs from 0 for a rag to 1 for a new card.
pub data Hit { at: F64, peg: Peg, force: F64, pitch: F64, crispness: F64, ping: F64? }

// A stretch of time, and the hits in it, in order.
pub data Clip { seconds: F64, hits: List<Hit> }

// `events` are from a run of `ticks`, which are spread over `seconds` of the listener's time.
pub fn clip_of(bike: Bike, events: [Event], ticks: Int, seconds: F64) -> Clip {
  proved require are_on(events, bike.cards)

  // Each snap and slap is one hit on its own card, in order, and only a snap pings a spoke.
  spec heard = events.filter(event => event.what is not :skip(_))
  claim result.hits.map(hit => (hit.peg, hit.ping is not none))
    == heard.map(event => (event.peg, event.what is :snap(_)))
  claim identical(result.seconds, seconds)

  hits = events.filter_map(event => {
    hit_for(event, try bike.card_at(event.peg), seconds * F64(event.tick) / F64(ticks))
  })

  Clip { seconds, hits }
}

fn hit_for(event: Event, card: Card, at: F64) -> Hit? {
  // A skipped spoke makes no sound.
  claim (result is none) == (event.what is :skip(_))
  claim if result is some(hit) {
    hit.peg == card.peg
      and (hit.ping is not none) == (event.what is :snap(_))
      and identical(hit.at, at)
  }

  // Both of these are 1 for a new, flat card at the usual depth.
  stiffness = F64(card.stiffness()) / F64(flat_stiffness)
  bend = F64(slip_bend(card.depth)) / F64(slip_bend(usual_depth))
  force = stiffness.pow(0.3) * bend.pow(0.8)

  // A deep card has more of its length free, so it's lower. No two ranks are quite alike either.
  pitch = 820.0 * stiffness.pow(0.4) / bend.pow(0.45) * (1.0 + 0.012 * F64(Int(card.face.rank)))
  crispness = 1.0 - 0.85 * F64(card.wear) / F64(worn_out)
  hit = Hit { at, peg: card.peg, force, pitch, crispness, ping: none }
  match event.what {
    :snap(spoke) => Hit { ..hit, ping: spoke_pitch(spoke) }
    :slap => Hit { ..hit, force: 0.3 * force }
    :skip(_) => none
  }
}

// No wheel is perfectly true, so each spoke has a note of its own.
fn spoke_pitch(spoke: Int) -> F64 { 1480.0 + 9.0 * F64(spoke * 13 % 32) }
