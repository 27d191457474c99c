// The page's state. The files in garage/ have the loop that moves it on, and all that the controls
// do to it.
part garage/frames, garage/riding, garage/spokes, garage/cards

import ./belt { Ratio }
import ./bike { Bike }
import ./card { Card, Depth, Folds, Peg, usual_depth }
import ./changes { Change, Changes, PaceChange }
import ./claims/wear { are_same_cards, keep_wear }
import ./deck { Deck }
import ./hits { clip_of }
import ./patterns { Pattern }
import ./rider { PaceStep, Part, Rider, paces }
import ./setup { Setup }
import ./sides { Side, both, for_both }
import ./speaker
import ./tally { Tally }
import ./wheel { Lacing, Spoke, full_lacing, ticks_per_second }

pub var bike = Bike(both(full_lacing))
pub live ratio = @bike.wheels.ratio()
pub var rider = Rider()
pub var tally = Tally()
pub var is_slow_motion = false

pub var deck = Deck(Random.below(1_000_000_000))
pub var chosen_peg = Peg.seat_stay

// The wheel whose spokes the board shows and changes.
pub var board_side = Side.back
var changes = Changes()
pub live can_undo = not @changes.list.is_empty()

// This happens once, as the page opens.
pub fn set_up(setup: Setup) {
  @bike = setup.to_bike(edit @deck)
  @chosen_peg = setup.clippings.first()?.peg else :seat_stay
}

spec fn have_same_choices(was: Bike, now: Bike) -> Bool {
  now.lacings() == was.lacings() and now.wheels.ratio() == was.wheels.ratio()
}
