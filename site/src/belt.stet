// The belt, which makes the two wheels turn as one.
//
// The faster wheel leads, a notch at a time, and the other goes with it whenever it would otherwise
// fall behind. They pay for each notch out of their joint energy, and share what's left.
import ./sides { Both, Side, both, for_both }
import ./wheel { Drive, Notch, Way, Wheel, inertia, notches_per_turn, top_energy }

pub table Ratio | label: Str | front_turns: Int | back_turns: Int {
  one_to_two    | "1:2"      | 1                | 2
  three_to_four | "3:4"      | 3                | 4
  one_to_one    | "1:1"      | 1                | 1
  three_to_two  | "3:2"      | 3                | 2
}

// How many of its own notches the slower wheel may get ahead by. At 3:2 that's the back wheel,
// whose three notches are four and a half of the front one's. So the belt gives by at most five
// front notches, as wheels.stet claims. Line up grips within one more of the right place, and those
// six are all the whole notches in a twentieth of a gap. They're also line_up.stet's `tolerance`.
const stretch = 3

// `gripped_at` is how far each wheel had turned when it went on.
pub data Belt { ratio: Ratio, gripped_at: Both<Int> }

pub fn Ratio.turns(self, side: Side) -> Int {
  if side == :front { @front_turns } else { @back_turns }
}

pub fn Ratio.leader(self) -> Side {
  if @front_turns > @back_turns { :front } else { :back }
}

// The wheels share their energy by the squares of their turns, and this is the whole.
fn Ratio.weight(self) -> Int { @front_turns * @front_turns + @back_turns * @back_turns }

// The energy of both wheels, when the one on `side` has `energy`.
fn Ratio.joint(self, side: Side, energy: Int) -> Int {
  energy * @weight() / (@turns(side) * @turns(side))
}

// That's with the leader at top speed.
fn Ratio.most_energy(self) -> Int { @joint(@leader(), top_energy) }

fn Ratio.share_out(self, edit wheels: Both<Wheel>, way: Way, energy: Int) {
  proved require 0 <= energy <= @most_energy()

  follower = @leader().other()
  share = energy * @turns(follower) * @turns(follower) / @weight()
  wheels.on(follower).set_spin(way, share)
  wheels.on(@leader()).set_spin(way, energy - share)
}

// Brings the wheels to the speeds in this ratio that have the same momentum along the belt.
pub fn Ratio.grip(self, edit wheels: Both<Wheel>) -> Belt {
  claim wheels.back.energy + wheels.front.energy <= old wheels.back.energy + old wheels.front.energy

  (back, front) = (wheels.back.speed(), wheels.front.speed())
  momentum = @back_turns * back + @front_turns * front
  proof gripping_loses_energy(self, back, front)
  energy = min(inertia * momentum * momentum / @weight(), @most_energy())
  @share_out(edit wheels, if momentum < 0 { :backward } else { :forward }, energy)
  Belt { ratio: self, gripped_at: for_both(side => wheels.on(side).travel) }
}

// Brings the front wheel to the speed that goes with the back one's, and leaves that one as it is.
pub fn Ratio.grip_at_back_speed(self, edit wheels: Both<Wheel>) -> Belt {
  energy = wheels.back.energy * @front_turns * @front_turns / (@back_turns * @back_turns)
  wheels.front.set_spin(wheels.back.way, min(energy, top_energy))
  Belt { ratio: self, gripped_at: for_both(side => wheels.on(side).travel) }
}

// What's lost goes by the square of how far the speeds were from the ratio.
proof fn gripping_loses_energy(ratio: Ratio, back: Int, front: Int) {
  spec momentum = ratio.back_turns * back + ratio.front_turns * front
  spec mismatch = ratio.front_turns * back - ratio.back_turns * front
  claim inertia * momentum * momentum / ratio.weight()
    <= inertia * back * back + inertia * front * front

  // The energy from before is what's kept plus a square, which can't be negative.
  prove ratio.weight() * (back * back + front * front)
      == momentum * momentum + mismatch * mismatch by {
    cases ratio
  }

  prove mismatch * mismatch >= 0
}

// How far the front wheel is ahead of the back, in its notches times the back one's turns. Turning
// them in this ratio doesn't change that.
pub fn Ratio.offset(self, travels: Both<Int>) -> Int {
  @back_turns * travels.front - @front_turns * travels.back
}

// How the wheels stand to each other, as a notch that the front one comes to when the back one is
// at its start. It's the lowest of those, so it stays the same however far they turn.
pub fn Ratio.front_at(self, offset: Int) -> Notch {
  offset.floor_mod(notches_per_turn) / @back_turns
}

// How far forward of its place the slower wheel is, in notches times the leader's turns.
fn Belt.strain(self, wheels: Both<Wheel>) -> Int {
  leader = @ratio.leader()
  follower = leader.other()
  @ratio.turns(leader) * (wheels.on(follower).travel - @gripped_at.on(follower))
    - @ratio.turns(follower) * (wheels.on(leader).travel - @gripped_at.on(leader))
}

// Which wheels are to turn in the leader's next notch.
fn Belt.stride(self, wheels: Both<Wheel>, loads: Both<Int>, drives: Both<Drive>) -> Both<Bool> {
  leader = @ratio.leader()
  (fast, slow) = (@ratio.turns(leader), @ratio.turns(leader.other()))
  ahead = wheels.back.way.sign * @strain(wheels) - slow
  if ahead < 0 { return both(true) }

  // The slower wheel's cards only push as it turns. So if they're strong enough to move both, and
  // the leader would stall alone, it goes early.
  alone = for_both(side => side == leader)
  is_pushed = @ratio.back_turns * (loads.back + wheels.back.friction())
      + @ratio.front_turns * (loads.front + wheels.front.friction())
    < 0
  can_go_early = is_pushed and ahead + fast <= stretch * fast
  if can_go_early and @energy_after(wheels, alone, loads, drives) <= 0 { both(true) } else { alone }
}

fn Belt.energy_after(
  self,
  wheels: Both<Wheel>,
  stride: Both<Bool>,
  loads: Both<Int>,
  drives: Both<Drive>,
) -> Int {
  unaided = wheels.back.energy
    + wheels.front.energy
    - (if stride.back { loads.back + wheels.back.friction() } else { 0 })
    - (if stride.front { loads.front + wheels.front.friction() } else { 0 })

  // The drive of the back wheel counts for both, unless it has none.
  driven = if drives.back == :coast { Side.front } else { Side.back }
  drive = drives.on(driven)
  pushed = unaided
    + drive.push(wheels.back.way, unaided, @ratio.joint(driven, drive.target()), wheel_count: 2)
  min(pushed, @ratio.most_energy())
}

// Which wheels `roll` would turn.
pub fn Belt.rolling(
  self,
  wheels: Both<Wheel>,
  loads: Both<Int>,
  drives: Both<Drive>,
) -> Both<Bool> {
  stride = @stride(wheels, loads, drives)
  if @energy_after(wheels, stride, loads, drives) > 0 { stride } else { both(false) }
}

// Turns the leader one notch. Wheels that can't pay for it stop, and both face the other way.
pub fn Belt.roll(self, edit wheels: Both<Wheel>, loads: Both<Int>, drives: Both<Drive>) {
  stride = @stride(wheels, loads, drives)
  energy = @energy_after(wheels, stride, loads, drives)
  way = wheels.back.way
  if energy <= 0 { return @ratio.share_out(edit wheels, way.opposite(), 0) }
  if stride.back { wheels.back.step() }
  if stride.front { wheels.front.step() }
  @ratio.share_out(edit wheels, way, energy)
}
