// Turns what a person is holding down into what each wheel feels.
import ./sides { Both, Side, both, for_both }
import ./wheel { Drive, Speed, notches_per_gap, notches_per_turn, top_speed }

// The back wheel goes round this many times for each turn of the pedals.
pub const gear = 4.0

// The steady paces to choose from, in spokes a second. They're closer together at the slow end,
// where a rhythm can be heard.
pub const paces: List<Int> = [
  0, 1, 2, 4, 6, 8, 10, 12, 16, 20, 24, 32, 40, 48, 64, 80, 100, 130, 160, 200, 250, 300, 360,
]

pub type PaceStep = Int where 0 <= it < paces.size

// Even the quickest press of the pedal is a shove that starts at this speed and lasts this long.
const shove_speed = 1000.0
const shove_seconds = 0.4

// And the quickest press of the brake is a squeeze that lasts this long.
const squeeze_seconds = 0.1

// A part that's being dragged closes on the pointer at this rate a second, which smooths out the
// jerks between one pointer event and the next.
const follow_rate = 12.0

pub type Part = pedal | tyre(Side)

// The wheel that it moves.
fn Part.side(self) -> Side {
  if self is :tyre(side) { side } else { :back }
}

// `lead` is how many turns the pointer is ahead of the part.
data Grip { pointer: Int, part: Part, lead: F64 = 0.0 }

pub type Rider {
  pub readonly pace_step: PaceStep = 0,
  pub readonly is_braking: Bool = false,
  pub readonly is_pedalling: Bool = false,
  // How far the pedals have gone round, in turns.
  pub readonly crank: F64 = 0.6,
  shove_left: F64 = 0.0,
  squeeze_left: Both<F64> = both(0.0),
  // The speed that hard pedalling has worked up to. It's kept here, since a short frame adds too
  // little to show in the wheel's own speed.
  sprint: F64 = 0.0,
  grip: Grip? = none,
  // Whether the back wheel has yet to come down to a pace that has just been chosen.
  is_settling: Bool = false,
}

pub fn Rider.new() -> Rider { Rider {} }

pub fn Rider.pace(self) -> Int { paces[@pace_step] }

// A light wheel would take half a minute to coast down to a slow pace, so it's braked to it. With
// the pace off, it's left to coast.
pub fn Rider.set_pace(edit self, step: PaceStep) {
  @pace_step = step
  @is_settling = @pace() > 0
}

pub fn Rider.set_pedalling(edit self, is_pedalling: Bool) {
  if is_pedalling and not @is_pedalling {
    @shove_left = shove_seconds
    @take_over(:back)
  }

  @is_pedalling = is_pedalling
}

// The brake also turns the steady pace off, since whoever brakes wants the wheels to stop.
pub fn Rider.set_braking(edit self, is_braking: Bool) {
  if is_braking and not @is_braking {
    @squeeze_left = both(squeeze_seconds)
    @set_pace(0)
  }

  @is_braking = is_braking
}

pub fn Rider.held_part(self) -> Part? { @grip?.part }

pub fn Rider.has_hold_of_a_wheel(self) -> Bool { @is_braking or @held_part() is some(:tyre(_)) }

pub fn Rider.part_held_by(self, pointer: Int) -> Part? {
  if @grip?.pointer == pointer { @held_part() } else { none }
}

// The first pointer to take hold keeps it, and the others are ignored until it lets go.
pub fn Rider.grab(edit self, pointer: Int, part: Part) {
  if @grip is not none { return }
  @grip = Grip { pointer, part }
  @take_over(part.side())
}

// A new push ends any braking of that wheel that nobody is holding on.
fn Rider.take_over(edit self, side: Side) {
  @squeeze_left.on(side) = 0.0
  if side == :back { @is_settling = false }
}

pub fn Rider.drag(edit self, pointer: Int, turns: F64) {
  edit grip = @grip else return
  if grip.pointer == pointer { grip.lead = (grip.lead + turns).clamp(-0.5, 0.5) }
}

pub fn Rider.release(edit self, pointer: Int) {
  if @grip?.pointer == pointer { @grip = none }
}

pub fn Rider.let_go(edit self) {
  @is_pedalling = false
  @is_braking = false
  @grip = none
}

// What to do to each wheel for the next `seconds`, if the back one is going at `speed`. The pedals
// move to match.
pub fn Rider.drive(
  edit self,
  speed: Int,
  seconds: F64,
  is_belt_gripping: Bool = false,
) -> Both<Drive> {
  require seconds > 0.0

  // The brake works on both wheels for as long as it's held.
  claim if old @is_braking { result.front == :brake and result.back == :brake }

  // Nothing but a hand on its tyre drives the front wheel.
  claim result.front is :coast | :brake or old @held_part() == :tyre(:front)

  is_pushed = @is_pedalling or @held_part()?.side() == :back
  if is_pushed or speed <= @pace() * notches_per_gap { @is_settling = false }
  dragged = @follow_pointer(seconds)
  @sprint = @sprint_after(F64(speed), seconds)
  var drives = for_both(side => @choose(side, dragged * F64(notches_per_turn) / seconds))
  @squeeze_left = for_both(side => max(@squeeze_left.on(side) - seconds, 0.0))
  @shove_left = max(@shove_left - seconds, 0.0)

  // Through the belt, a hand on the front tyre has the back wheel too.
  is_held_in_front = is_belt_gripping and drives.front is :hand(_)
  if is_held_in_front {
    @take_over(:back)
    drives.back = :coast
  }

  // Whoever stops the back wheel doesn't want the rest of a push to start it again.
  if is_held_in_front or drives.back is :brake | :hand(_) {
    @shove_left = 0.0
    @sprint = 0.0
  }

  @crank += if @held_part() == :pedal { dragged } else { crank_speed(drives.back, speed) * seconds }
  drives
}

// Returns how many turns the held part moves. It ignores the last hair's breadth, which is less
// than the wheel can creep.
fn Rider.follow_pointer(edit self, seconds: F64) -> F64 {
  edit grip = @grip else return 0.0
  if grip.lead.abs() < 0.001 { return 0.0 }
  turns = grip.lead * (1.0 - (-follow_rate * seconds).exp())
  grip.lead -= turns
  turns
}

fn Rider.choose(self, side: Side, drag_speed: F64) -> Drive {
  if @is_braking or @squeeze_left.on(side) > 0.0 { return :brake }
  if @held_part() == :tyre(side) { return :hand(to_speed(drag_speed)) }
  if side == :front { return :coast }
  if @is_settling { return :brake }
  steady = F64(@pace() * notches_per_gap)
  cranked = if @held_part() == :pedal { drag_speed * gear } else { 0.0 }
  effort = max(max(@sprint, steady), cranked)
  if effort > 0.0 { :pedal(to_speed(effort)) } else { :coast }
}

// In turns a second. The pedals can't outrun the chain, and a wheel that rolls backward takes them
// with it.
fn crank_speed(drive: Drive, wheel_speed: Int) -> F64 {
  wanted = if drive is :pedal(speed) { speed } else { 0 }
  F64(min(wanted, wheel_speed)) / (gear * F64(notches_per_turn))
}

// Hard pedalling adds to the speed in proportion, so that the pitch climbs evenly.
fn Rider.sprint_after(self, speed: F64, seconds: F64) -> F64 {
  if not @is_pedalling and @shove_left == 0.0 { return 0.0 }

  // It goes on from the wheel's speed if that's higher, and not just its own rounded up.
  from = max(if speed > @sprint.ceil() { speed } else { @sprint }, shove_speed)
  min(from + (from + shove_speed) * 0.8 * seconds, F64(top_speed))
}

fn to_speed(speed: F64) -> Speed { speed.round().to_int_clamped(-top_speed, top_speed) }
