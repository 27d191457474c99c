// Says in words and figures what the bike is doing.
import ./bike { Bike }
import ./garage
import ./sides { Side }
import ./speaker
import ./tally { Tally }
import ./wheel { notches_per_turn }

const tyre_meters = 2.1

table Mood   | word: Str      | remark: Str {
  still      | "Still"        | "Crank the pedal, or flick a tyre."
  no_card    | "Silent"       | "Peg a card on, to hear it."
  bare_wheel | "Silent"       | "Peg a card on that wheel, to hear it."
  no_spoke   | "Silent"       | "Put a spoke back, to hear it."
  rocking    | "Rocking back" | "Too slow to get past the card."
  skipping   | "Skipping"     | "Too fast. Fold the card, or replace it."
  ticking    | "Ticking"      | "One spoke, one snap."
  flutter    | "Fluttering"   | "The snaps are running together."
  buzzing    | "Buzzing"      | "That's a motorbike."
}

fn mood_of(bike: Bike, tally: Tally) -> Mood {
  if bike.cards.is_empty() { return :no_card }

  // While one wheel is turning, the other has no say.
  turning = Side.all.filter(side => bike.wheel(side).energy > 0)
  carded =
    bike.cards.map(card => card.peg.side).filter(side => turning.is_empty() or turning.has(side))
  if carded.is_empty() { return :bare_wheel }
  heard = carded.filter(side => bike.wheel(side).lacing.has(true))
  if heard.is_empty() { return :no_spoke }
  if turning.is_empty() { return :still }
  if heard.all(side => tally.is_rocking.on(side)) { return :rocking }
  if tally.recent_skips() > 0 { return :skipping }
  match tally.recent_snaps() {
    0..=19 => :ticking
    20..=54 => :flutter
    else => :buzzing
  }
}

fn kilometers_an_hour(speed: Int) -> F64 {
  F64(speed.abs()) / F64(notches_per_turn) * tyre_meters * 3.6
}

pub view Readout() {
  live mood = mood_of(garage.bike, garage.tally)
  live is_turning = Side.all.any(side => garage.bike.wheel(side).energy > 0)

  <div class="readout">
    <p>
      <strong class="mood" role="status">{@mood.word}</strong>
      <span class="remark">
        if @is_turning and speaker.is_waiting_for_lift {
          "Lift your finger to start the sound."
        } else if garage.is_slow_motion {
          "In slow motion, {garage.slow_motion_factor.to_fixed(0)} times slower."
        } else {
          {@mood.remark}
        }
      </span>
    </p>
    <p class="figure">
      <strong class="road-speed">
        {kilometers_an_hour(garage.bike.wheel(:back).speed()).to_fixed(1)}
      </strong>
      <span>"km/h"</span>
    </p>
    <p class="figure">
      <strong class="snap-rate">"{garage.tally.recent_snaps()}"</strong>
      <span>"snaps a second"</span>
    </p>
  </div>
}
