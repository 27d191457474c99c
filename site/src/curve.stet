// The shape of a card in the close-up, where it hangs from a peg at the origin, and the spokes go
// by from left to right.
import math { pi }
import ./card { Card, Peg, slip_bend }
import ./layout { Point }
import ./wheel { Spoke, Wheel, notches_per_turn, spoke_count }

pub const pixels_per_notch = 0.6

// How far below the peg the spokes are.
pub const spoke_line = 128.0

// The wheel's spokes are lines, and the drawn ones are thick. A bent card stands off by this much.
const stand_off = 8.0

const piece_count = 12

// Points along a card from the peg to the tip.
pub fn outline(card: Card) -> List<Point> {
  // It's just long enough to reach the spokes when it's bent all the way.
  length = length_to_spokes(offset(F64(slip_bend(card.depth))))
  sideways = offset(shown_bend(card))
  var points: List<Point> = [Point { x: 0.0, y: 0.0 }]
  for piece in 0..piece_count {
    last = points[piece]
    step = length / F64(piece_count)
    middle_y = last.y + step / 2.0 / slope(sideways, last.y).hypot(1.0)
    down = step / slope(sideways, middle_y).hypot(1.0)
    points.push(Point { x: last.x + down * slope(sideways, middle_y), y: last.y + down })
  }

  points
}

fn offset(bend: F64) -> F64 { bend * pixels_per_notch + stand_off * (bend / 6.0).tanh() }

// The card is a parabola as far as the spokes, which it meets `sideways` of the peg. Past them it's
// straight.
fn slope(sideways: F64, y: F64) -> F64 {
  2.0 * sideways * min(y, spoke_line) / (spoke_line * spoke_line)
}

fn length_to_spokes(sideways: F64) -> F64 {
  step = spoke_line / F64(piece_count)
  List.filled_by(piece_count, i => step * slope(sideways, (F64(i) + 0.5) * step).hypot(1.0)).sum()
}

// A card that's flung curls further than any spoke could bend it, which lifts its tip clear.
fn shown_bend(card: Card) -> F64 {
  bend = F64(card.bend)
  :flung(ticks_left) = card.pose else return bend
  progress = min(F64(ticks_left) / F64(card.recovery()), 1.0)
  bend + (bend * 0.5 + bend.sign() * 70.0) * (progress * pi).sin().abs().sqrt()
}

// A place for a spoke, and how many notches past the peg it is.
pub data Passing { key spoke: Spoke, notches: Int }

pub fn spokes_near(wheel: Wheel, peg: Peg) -> List<Passing> {
  half_turn = notches_per_turn / 2
  List
    .filled_by(spoke_count, spoke => {
      from_peg = wheel.notch_ahead_of(spoke) - peg.notch
      Passing { spoke, notches: (from_peg + half_turn).floor_mod(notches_per_turn) - half_turn }
    })
    .filter(passing => passing.notches.abs() < 400)
}
