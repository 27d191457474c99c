// These listen to one hit at a time, as hits.stet makes it.
import ./bike { Event, Happening }
import ./card { Card, worn_card, worn_out }
import ./deck { ace_of_spades }
import ./bike_helpers { bare_bike }
import ./hits { clip_of }

fn sound_of(what: Happening, card: Card, sample_rate: Int = 48_000) -> List<F64> {
  var bike = bare_bike(), voice = Voice(F64(sample_rate))
  bike.clip(card)
  for hit in clip_of(bike, [Event { tick: 0, peg: card.peg, what }], 1, 1.0).hits {
    voice.strike(hit)
  }

  List.filled_by(sample_rate / 2, _ => voice.next())
}

fn power(samples: [F64]) -> F64 { samples.map(sample => sample * sample).sum() }

// How much of a sound is in its quick changes, however loud it is.
fn brightness(samples: [F64]) -> F64 {
  power(List.filled_by(samples.size - 1, at => samples[at + 1] - samples[at])) / power(samples)
}

test "a slap is heard, but at least 10 dB below its snap" {
  card = Card(:seat_stay, ace_of_spades, each(1, 6, 10), each(0, 3))
  expect 0.01 < power(sound_of(:slap, card)) / power(sound_of(:snap(0), card)) < 0.1
}

test "a worn card sounds duller, and still sounds" {
  [fresh, used, rag] = [0, worn_out / 2, worn_out].map(wear => sound_of(:snap(0), worn_card(wear)))
    else panic("there are three")
  expect brightness(used) < brightness(fresh) / 2.0 and brightness(rag) < brightness(used) / 4.0
  expect power(rag) > power(fresh) / 10.0
}

test "a snap is over in a moment, whatever the sample rate" {
  rate = each(44_100, 48_000, 96_000)
  samples = sound_of(:snap(0), worn_card(0), sample_rate: rate)
  expect power(samples[..rate / 100]) > 0.95 * power(samples)
  expect samples[rate * 2 / 5 - 100..].all(sample => sample.abs() < 1e-6)
}
