// Driving the wheels, and the belt between them.
//
// The pedal, the pace and Line up can each start a wheel with no key or pointer event, as from a
// screen reader. So each of them wakes the sound.
part of garage

pub fn set_pedalling(is_pedalling: Bool) {
  speaker.wake()
  @rider.set_pedalling(is_pedalling)
}

pub fn set_pace(step: PaceStep) {
  speaker.wake()
  @rider.set_pace(step)
}

pub fn drag(pointer: Int, turns: F64) { @rider.drag(pointer, turns) }

pub fn release(pointer: Int) { @rider.release(pointer) }

// A key or a button that's let go in another window is never reported.
task let_go_on_leaving {
  loop {
    await Window.wait_for(["blur"])
    @rider.let_go()
  }
}

// None takes the belt off.
pub fn set_belt(choice: Ratio?) {
  claim @bike.wheels.ratio() == choice and @bike.cards == old @bike.cards
  claim every side: Side { @bike.wheel(side).travel == (old @bike).wheel(side).travel }

  will_grip = choice is not none and choice != @ratio
  @bike.set_belt(choice)
  if will_grip { @tally.watch_belt_grip(@bike.wheels.speeds()) }
}

// The rest is Line up, and the two things that it gives way to: the brake, and a hand on a tyre.

pub fn press_line_up() {
  speaker.wake()
  line_up()
}

// This is apart from the press because no claim can see past the browser's sound.
fn line_up() {
  claim have_same_choices(old @bike, @bike) and @bike.cards == old @bike.cards
  claim identical(@rider, old @rider) and @changes.list == old @changes.list

  if not @rider.has_hold_of_a_wheel() { @bike.line_up() }
}

pub fn set_braking(is_braking: Bool) {
  claim have_same_choices(old @bike, @bike)
  claim if is_braking { not @bike.wheels.is_lining_up() }

  @rider.set_braking(is_braking)
  give_way_to_rider()
}

pub fn grab(pointer: Int, part: Part) {
  claim have_same_choices(old @bike, @bike)
  claim if @rider.held_part() is some(:tyre(_)) { not @bike.wheels.is_lining_up() }

  @rider.grab(pointer, part)
  give_way_to_rider()
}

fn give_way_to_rider() {
  if not @rider.has_hold_of_a_wheel() or not @bike.wheels.is_lining_up() { return }
  @bike.stop_lining_up()
  @tally.watch_belt_grip(@bike.wheels.speeds())
}
