// The page's state, and the loop that moves it on.
import ./belt { Ratio }
import ./bike { Bike }
import ./card { Card, Depth, Folds, Peg }
import ./changes { Change, Changes, PaceChange }
import ./claims/wear { are_same_cards, keep_wear }
import ./deck { Deck }
import ./hits { clip_of }
import ./patterns { Pattern }
import ./rider { PaceStep, Part, Rider, paces }
import ./setup { Setup, usual_depth }
import ./sides { Side, both, for_both }
import ./speaker
import ./tally { Tally }
import ./wheel { Lacing, Spoke, full_lacing, ticks_per_second }

// A hidden tab gets no frames, so a long gap counts as a short one.
const longest_frame_ms = 100.0

pub const slow_motion_factor = 40.0

pub var bike = Bike(both(full_lacing))
pub var deck = Deck(Random.below(1_000_000_000))
pub var chosen_peg = Peg.seat_stay

// The wheel whose spokes the board shows and changes.
pub var board_side = Side.back
pub var rider = Rider()
pub var tally = Tally()
pub var is_slow_motion = false

var changes = Changes()
pub live can_undo = not @changes.list.is_empty()

// The part of a tick that's left over from the frames so far. Starting at a half rounds their sum
// to the nearest tick.
var spare_ticks = 0.5

live time_scale = if @is_slow_motion { 1.0 / slow_motion_factor } else { 1.0 }

pub live ratio = @bike.wheels.ratio()

// How fast each wheel looks, in notches a second.
pub live shown_speeds = for_both(side => F64(@bike.wheel(side).speed()) * @time_scale)

task run_frames {
  var last_frame = await Window.next_frame()
  loop {
    now = await Window.next_frame()
    advance((now - last_frame).clamp(0.0, longest_frame_ms) / 1000.0)
    last_frame = now
  }
}

spec fn have_same_choices(was: Bike, now: Bike) -> Bool {
  now.lacings() == was.lacings() and now.wheels.ratio() == was.wheels.ratio()
}

fn advance(seconds: F64) {
  // The bike runs once, and what happened goes to the speaker once, just as it was.
  claim Bike.run.calls.size <= 1 and speaker.play.calls.size <= 1
  claim after Bike.run returned _ { speaker.play called }
  claim before clip_of(_, events, ticks) {
    last Bike.run(ticks: ticks) returned run and run == events
  }

  // The wheels feel just what the rider does.
  claim before Bike.run(drives: felt) { last Rider.drive returned done and done == felt }

  // The sound lasts as long as the frame did, even in slow motion.
  claim before clip_of(seconds: heard) { identical(heard, seconds) }
  claim before speaker.play(clip) { last clip_of returned made and identical(made, clip) }

  claim keep_wear(old @bike.cards, @bike.cards)

  // Nothing that the person has chosen changes as it runs, even while it's lining up.
  claim have_same_choices(old @bike, @bike) and @rider.pace_step == old @rider.pace_step
  claim @changes.list == old @changes.list

  @spare_ticks += seconds * @time_scale * F64(ticks_per_second)
  ticks = @spare_ticks.floor().to_int_clamped(0, ticks_per_second)
  @spare_ticks -= F64(ticks)
  if ticks == 0 { return }
  bike_seconds = F64(ticks) / F64(ticks_per_second)
  drives = @rider.drive(
    @bike.wheel(:back).speed(),
    bike_seconds,
    is_belt_gripping: @bike.wheels.is_gripping(),
  )
  is_coasting = @bike.wheels.coasting(drives)
  events = @bike.run(ticks, drives)
  @tally.fade(seconds)
  @tally.record(events, ticks)
  @tally.watch_wheels(@bike.wheels.speeds(), is_coasting)
  speaker.play(clip_of(@bike, events, ticks, seconds))
}

// A key or a button that's let go in another window is never reported.
task let_go_on_leaving {
  loop {
    await Window.wait_for(["blur"])
    @rider.let_go()
  }
}

// The pedal, the pace and Line up can each start a wheel with no key or pointer event, as from a
// screen reader. So each of them wakes the sound.
pub fn set_pedalling(is_pedalling: Bool) {
  speaker.wake()
  @rider.set_pedalling(is_pedalling)
}

pub fn set_braking(is_braking: Bool) {
  claim have_same_choices(old @bike, @bike)
  claim if is_braking { not @bike.wheels.is_lining_up() }

  @rider.set_braking(is_braking)
  give_way_to_rider()
}

pub fn set_pace(step: PaceStep) {
  speaker.wake()
  @rider.set_pace(step)
}

// None takes the belt off.
pub fn set_belt(choice: Ratio?) {
  claim @bike.wheels.ratio() == choice and @bike.cards == old @bike.cards
  claim every side: Side { @bike.wheel(side).travel == (old @bike).wheel(side).travel }

  will_grip = choice is not none and choice != @ratio
  @bike.set_belt(choice)
  if will_grip { @tally.watch_belt_grip(@bike.wheels.speeds()) }
}

pub fn press_line_up() {
  speaker.wake()
  line_up()
}

// This is apart from the press because no claim can see past the browser's sound.
fn line_up() {
  claim have_same_choices(old @bike, @bike) and @bike.cards == old @bike.cards
  claim identical(@rider, old @rider) and @changes.list == old @changes.list

  if not @rider.has_hold_of_a_wheel() { @bike.line_up() }
}

fn give_way_to_rider() {
  if not @rider.has_hold_of_a_wheel() or not @bike.wheels.is_lining_up() { return }
  @bike.stop_lining_up()
  @tally.watch_belt_grip(@bike.wheels.speeds())
}

pub fn set_slow_motion(is_on: Bool) { @is_slow_motion = is_on }

pub fn grab(pointer: Int, part: Part) {
  claim have_same_choices(old @bike, @bike)
  claim if @rider.held_part() is some(:tyre(_)) { not @bike.wheels.is_lining_up() }

  @rider.grab(pointer, part)
  give_way_to_rider()
}

pub fn drag(pointer: Int, turns: F64) { @rider.drag(pointer, turns) }

pub fn release(pointer: Int) { @rider.release(pointer) }

pub fn turn_board(side: Side) { @board_side = side }

pub fn lace(lacing: Lacing, pace_change: PaceChange? = none) {
  // Only the wheel on the board changes.
  spec side = old @board_side
  spec was = old @bike.lacings()
  claim @bike.lacings() == was.replacing(side, lacing) and @bike.cards == old @bike.cards

  // The next Undo brings back the spokes that this replaces, and 99 more can follow it.
  spec list = old @changes.list
  spec change = Change { side, before: was.on(side), pace_change }
  claim @changes.list
    == if lacing == change.before { list } else { list[max(list.size - 99, 0)..] + [change] }

  // The way back to the beginning is kept for 100 changes.
  claim every either: Side {
    if list.size < 100 {
      @changes.beginning(either, @bike.lacings()) == (old @changes).beginning(either, was)
    }
  }

  @changes.record(
    Change { side: @board_side, before: @bike.wheel(@board_side).lacing, pace_change },
    lacing,
  )
  fit_spokes(lacing)
}

pub fn undo() {
  claim @bike.cards == old @bike.cards and @bike.wheels.belt == old @bike.wheels.belt

  // It takes back the latest change and no other, so enough presses end at the beginning.
  spec was = old @bike.lacings()
  spec list = old @changes.list
  claim if list.last() is some(latest) {
    @bike.lacings() == was.replacing(latest.side, latest.before) and @board_side == latest.side
  } else {
    @bike.lacings() == was and @board_side == old @board_side
  }

  claim @changes.list == list[..max(list.size - 1, 0)]
  claim every side: Side {
    @changes.beginning(side, @bike.lacings()) == (old @changes).beginning(side, was)
  }

  // A pace that the person has chosen or turned off since a pattern is left alone.
  claim if list.last()?.pace_change is some(paced) and paced.after == old @rider.pace_step {
    @rider.pace_step == paced.before
  } else {
    identical(@rider, old @rider)
  }

  change = @changes.take_latest() else return
  @board_side = change.side
  fit_spokes(change.before)
  if change.pace_to_restore(@rider.pace_step) is some(step) { @rider.set_pace(step) }
}

fn fit_spokes(lacing: Lacing) {
  @bike.lace(@board_side, lacing)
  @tally.forget_missing(@board_side, lacing)
}

pub fn toggle_spoke(spoke: Spoke) {
  var lacing = copy @bike.wheel(@board_side).lacing
  lacing[spoke] = not lacing[spoke]
  lace(lacing)
}

pub fn lace_at_random() {
  var lacing = full_lacing
  for edit is_in in lacing { is_in = Random.below(5) < 3 }
  lace(lacing)
}

pub fn play_pattern(pattern: Pattern) {
  // The pace is the back wheel's, so a pattern on the front leaves it alone.
  claim if old @board_side == :front { identical(@rider, old @rider) }

  if @board_side == :front { return lace(pattern.lacing()) }
  step = paces.find(pattern.pace) else panic("each pattern's pace is on the slider")
  lace(pattern.lacing(), pace_change: PaceChange { before: @rider.pace_step, after: step })
  set_pace(step)
}

pub fn set_up(setup: Setup) {
  @bike = Bike(setup.lacings, front_at: setup.belting?.front_at else 0)
  @bike.set_belt(setup.belting?.ratio)
  for it in setup.clippings { @bike.clip(Card(it.peg, @deck.draw(), it.depth, it.folds)) }
  @chosen_peg = setup.clippings.first()?.peg else :seat_stay
}

pub fn choose_peg(peg: Peg) { @chosen_peg = peg }

// A fresh card goes in as deep as the one that it replaces, and is folded in the same way.
pub fn deal_card() {
  claim every card in old @bike.cards { card.peg == @chosen_peg or @bike.cards.has(card) }

  worn = @bike.card_at(@chosen_peg)
  @bike.clip(Card(@chosen_peg, @deck.draw(), worn?.depth else usual_depth, worn?.folds else 0))
  @tally.forget(@chosen_peg)
}

pub fn remove_card() {
  claim @bike.cards == (old @bike.cards).filter(card => card.peg != @chosen_peg)

  @bike.unclip(@chosen_peg)
}

pub fn slide_card(depth: Depth) {
  claim are_same_cards(old @bike.cards, @bike.cards)

  card = @bike.card_at(@chosen_peg) else return
  @bike.adjust(@chosen_peg, depth, card.folds)
}

pub fn fold_card(folds: Folds) {
  claim are_same_cards(old @bike.cards, @bike.cards)

  card = @bike.card_at(@chosen_peg) else return
  @bike.adjust(@chosen_peg, card.depth, folds)
}
