// Turns the front wheel into step with the back, while the belt has let go.
//
// That's done by a hand on the front tyre, so the wheel goes a notch at a time and its cards snap
// as they always do. The hand follows the back wheel, and goes a little faster or slower than it.
import ./belt { Belt, Ratio }
import ./card { Card, Peg, slip_bend }
import ./sides { Both }
import ./wheel { Drive, Wheel, notches_per_gap, notches_per_turn, top_speed }

// How far each wheel has turned when its first spoke snaps a 6 mm card on the seat stay or the
// fork.
const snaps_at = Both {
  back: Peg.seat_stay.notch + slip_bend(6),
  front: Peg.fork.notch + slip_bend(6),
}

// Wheels that gripped within this many of the front one's notches are in step already. That's six,
// which leaves no room for the belt's `stretch`, so they may stray a little past a twentieth of a
// gap.
const tolerance = notches_per_gap / 20

// The hand gains or loses a turn a second, and eases off over the last of these notches.
const slide_speed = notches_per_turn
const easing_notches = 64

// A front wheel that's faster than this could be pedalled to its top speed before it had caught up.
const fastest_to_hurry = top_speed / 3

pub type LineUp {
  pub readonly ratio: Ratio,
  // The offset at which the wheels will be in step.
  pub readonly goal: Int,
  // Whether the back wheel has been still from the start. It's held so until it's pedalled.
  pub readonly is_at_rest: Bool,
  // The places that the front wheel has yet to swing to, in notches from its goal. The last is
  // next.
  swings: List<Int>,
}
  claim (@goal - @ratio.offset(snaps_at)).floor_mod(notches_per_turn) == 0

// Wheels that have turned this far go on in `ratio`. When the back one's first spoke snaps a 6 mm
// card on the seat stay, this is the nearest that the front one's ever is to snapping one on the
// fork, in notches times the back wheel's turns.
pub spec fn miss(ratio: Ratio, back: Int, front: Int) -> Int {
  early = ratio.back_turns * (front - Peg.fork.notch - slip_bend(6))
    - ratio.front_turns * (back - Peg.seat_stay.notch - slip_bend(6))
  min(early.floor_mod(notches_per_turn), (-early).floor_mod(notches_per_turn))
}

// It gripped within so many notches of where the wheels are exactly in step.
pub spec fn gripped_within(belt: Belt, notches: Int) -> Bool {
  miss(belt.ratio, belt.gripped_at.back, belt.gripped_at.front) <= notches * belt.ratio.back_turns
}

// The belt that a link opens with is lined up if the sender's was.
pub proof fn links_keep_step(belt: Belt) {
  spec front = belt.ratio.front_at(belt.ratio.offset(belt.gripped_at))
  claim if gripped_within(belt, 1) { miss(belt.ratio, 0, front) <= belt.ratio.back_turns }
}

// This is none if the belt already has the wheels in step.
pub fn plan_line_up(belt: Belt, wheels: Both<Wheel>, cards: [Card]) -> LineUp? {
  ratio = belt.ratio
  offset = ratio.offset(belt.gripped_at)
  half_turn = notches_per_turn / 2
  var shift = (ratio.offset(snaps_at) - offset + half_turn).floor_mod(notches_per_turn) - half_turn
  if shift.abs() <= tolerance * ratio.back_turns { return none }

  // A fast wheel is held back instead, until the next place where they're in step.
  if shift.sign() * wheels.front.speed() > fastest_to_hurry {
    shift -= shift.sign() * notches_per_turn
  }

  is_at_rest = wheels.back.energy == 0
  LineUp {
    ratio,
    goal: offset + shift,
    is_at_rest,
    swings: if is_at_rest { swings_to_free(cards) } else { [] },
  }
}

// A front card that was left bent would start both wheels once the belt had gripped. A swing each
// way, as far as the card bends, leaves it straight between two spokes. The deepest goes first,
// since a shorter swing can't take a spoke past it.
fn swings_to_free(cards: [Card]) -> List<Int> {
  cards
    .filter(card => card.peg.side == :front)
    .map(card => slip_bend(card.depth))
    .sorted()
    .flat_map(bend => [bend, -bend])
}

pub fn are_straight_in_front(cards: [Card]) -> Bool {
  cards.all(card => card.peg.side != :front or card.bend == 0)
}

// How far forward the front wheel has yet to go, in notches times the back one's turns.
fn LineUp.left_to_go(self, wheels: Both<Wheel>) -> Int {
  aim = @goal + @ratio.back_turns * (@swings.last() else 0)
  aim - @ratio.offset(Both { back: wheels.back.travel, front: wheels.front.travel })
}

// Takes note of where the wheels have got to, and returns whether they're lined up.
pub fn LineUp.follow(edit self, wheels: Both<Wheel>, cards: [Card]) -> Bool {
  if wheels.back.energy > 0 {
    @is_at_rest = false
    @swings.clear()
  }

  // Of two notches that are as near, only one counts, or a swing could fall short by a notch.
  is_at_nearest_notch = -@ratio.back_turns <= 2 * @left_to_go(wheels) < @ratio.back_turns
  if not is_at_nearest_notch or @swings.pop() is not none { return false }

  // The swings were for the cards and spokes as they were, so a change since can leave a card bent.
  if not @is_at_rest or are_straight_in_front(cards) { return true }
  @swings = swings_to_free(cards)
  false
}

// What each wheel feels, if the rider is doing `back` to the back one.
pub fn LineUp.drives(self, wheels: Both<Wheel>, back: Drive) -> Both<Drive> {
  easing = easing_notches * @ratio.back_turns
  slide = slide_speed * @left_to_go(wheels).clamp(-easing, easing) / easing
  in_ratio = wheels.back.speed() * @ratio.front_turns / @ratio.back_turns

  // The pedals take the back wheel no faster than they could with the belt on.
  limit = top_speed * @ratio.back_turns / @ratio.turns(@ratio.leader())
  Both {
    back: match back {
      :pedal(speed) => :pedal(min(speed, limit))
      :coast if @is_at_rest => :brake
      else => back
    },
    front: :hand((in_ratio + slide).clamp(-top_speed, top_speed)),
  }
}
