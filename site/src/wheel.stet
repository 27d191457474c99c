// A wheel, in whole numbers, so that its energy can be accounted for exactly.
//
// It turns a notch at a time, and at most one notch in a tick. So no spoke can jump over a card,
// however fast it goes. Speeds are in notches a second, and energies are in nanojoules.

pub const spoke_count = 32
pub const notches_per_gap = 128
pub const notches_per_turn = spoke_count * notches_per_gap
pub const ticks_per_second = 48_000

// This is 360 spokes a second, which is as fast as anyone here can turn the wheel.
pub const top_speed = 360 * notches_per_gap

// The wheel's energy is this times the square of its speed, which is about right for a real one.
pub const inertia = 100
pub const top_energy = inertia * top_speed * top_speed

// A force is the energy that it gives or takes over one notch.
const bearing_force = 14_000
const pedal_force = 6_000_000
const brake_force = 6_000_000
const hand_force = 80_000_000

// The air takes one part in this many of the wheel's energy at each notch.
const air_divisor = 60_000

// A wheel that has stopped still tries to move this many times a second, one way and then the
// other. That's how a hand or a bent card gets it going.
const tries_when_stopped = 2000

// A wheel with any energy at all goes at least this fast, so that it doesn't hang between notches.
const creep_speed = 40

pub type Spoke = Int where 0 <= it < spoke_count
pub type Notch = Int where 0 <= it < notches_per_turn
pub type Speed = Int where -top_speed <= it <= top_speed
pub type WheelCount = Int where 1 <= it <= 2

// Whether each spoke is in the wheel.
pub type Lacing = [Bool; spoke_count]

pub const full_lacing: Lacing = [true; spoke_count]

pub table Way | sign: Int {
  forward     | 1
  backward    | -1
}

pub fn Way.opposite(self) -> Way {
  if self == :forward { :backward } else { :forward }
}

// What a person is doing to the wheel. The pedals work through a freewheel, so they can only push
// it forward. A hand on the tyre can push it or hold it back, either way.
pub type Drive = coast | brake | pedal(Speed) | hand(Speed)

pub spec fn Drive.can_add_energy(self) -> Bool { self is :pedal(_) | :hand(_) }

// The energy of a wheel that's going as fast as the person is trying to turn it.
pub spec fn Drive.aim(self) -> Int {
  match self {
    :coast | :brake => 0
    :pedal(speed) | :hand(speed) => inertia * speed * speed
  }
}

// Someone is driving the wheel, and it's going no faster than they're turning.
pub spec fn Drive.accounts_for(self, wheel: Wheel) -> Bool {
  @can_add_energy() and wheel.energy <= @aim()
}

pub type Wheel {
  pub lacing: Lacing = full_lacing,
  // How many notches it has turned, less those that it has turned back.
  pub readonly travel: Int = 0,
  pub readonly way: Way = :forward,
  pub readonly energy: Int = 0,
  // How near it is to the next notch, out of ticks_per_second.
  progress: Int = 0,
}
  // It never passes its top speed.
  claim 0 <= @energy <= top_energy

pub fn Wheel.new(lacing: Lacing, travel: Int = 0) -> Wheel { Wheel { lacing, travel } }

// This is negative while the wheel turns backward.
pub fn Wheel.speed(self) -> Int {
  claim inertia * result * result <= @energy and result.abs() <= 360 * notches_per_gap

  @way.sign * (@energy / inertia).isqrt()
}

// Notches are counted round the frame, and a spoke stands between two of them. This is the notch
// that's just in front of `spoke`.
pub fn Wheel.notch_ahead_of(self, spoke: Spoke) -> Int {
  (@travel - spoke * notches_per_gap).floor_mod(notches_per_turn)
}

// The spoke that stands right beside `notch`, on the given side of it.
pub fn Wheel.spoke_beside(self, notch: Int, side: Way) -> Spoke? {
  spec ahead = (if side == :forward { notch + 1 } else { notch }).floor_mod(notches_per_turn)
  claim every spoke: Spoke {
    (result == some(spoke)) == (@lacing[spoke] and @notch_ahead_of(spoke) == ahead)
  }

  edge = if side == :forward { notch + 1 } else { notch }
  behind_first = (@travel - edge).floor_mod(notches_per_turn)
  if behind_first % notches_per_gap != 0 { return none }
  spoke = behind_first / notches_per_gap
  if @lacing[spoke] { spoke } else { none }
}

// Lets a tick pass, and returns whether the wheel is now due to `roll`.
pub fn Wheel.tick(edit self) -> Bool {
  rate = if @energy == 0 { tries_when_stopped } else { @speed().abs() }
  @progress += rate.clamp(creep_speed, ticks_per_second)
  if @progress < ticks_per_second { return false }
  @progress -= ticks_per_second
  true
}

// Whether it can pay `load` for its next notch. The load is negative if the cards are pushing.
pub fn Wheel.can_roll(self, load: Int, drive: Drive) -> Bool { @energy_after(load, drive) > 0 }

// Turns one notch and pays for it. A wheel that can't pay stops where it is, and faces the other
// way.
pub fn Wheel.roll(edit self, load: Int, drive: Drive) {
  spec can_pay = old @can_roll(load, drive)
  claim @travel == old @travel + if can_pay { (old @way).sign } else { 0 }
  claim if not can_pay { @energy == 0 }
  claim if can_pay and drive is :coast | :brake { @energy < old @energy - load }
  claim @energy <= max(old @energy - load, drive.aim())

  @energy = @energy_after(load, drive).clamp(0, top_energy)
  if @energy > 0 { @step() } else { @way = @way.opposite() }
}

// These two are for the belt, which does the paying itself.
pub fn Wheel.step(edit self) { @travel += @way.sign }

pub fn Wheel.set_spin(edit self, way: Way, energy: Int) {
  proved require 0 <= energy <= top_energy

  @way = way
  @energy = energy
}

// What the bearing and the air take over its next notch.
pub fn Wheel.friction(self) -> Int { bearing_force + @energy / air_divisor }

fn Wheel.energy_after(self, load: Int, drive: Drive) -> Int {
  unaided = @energy - load - @friction()
  unaided + drive.push(@way, unaided, drive.target())
}

// The energy of a wheel at this drive's speed, which is negative if that's backward.
pub fn Drive.target(self) -> Int {
  if self is :pedal(speed) | :hand(speed) { inertia * speed * speed.abs() } else { 0 }
}

// The energy that this adds over one notch, to wheels that would otherwise be left with `unaided`
// and have `target` at its speed. It works twice as hard on two wheels.
pub fn Drive.push(self, way: Way, unaided: Int, target: Int, wheel_count: WheelCount = 1) -> Int {
  shortfall = target * way.sign - unaided
  match self {
    :coast => 0
    :brake => -brake_force * wheel_count
    :hand(_) => shortfall.clamp(-hand_force * wheel_count, hand_force * wheel_count)
    :pedal(_) if way == :forward => shortfall.clamp(0, pedal_force * wheel_count)
    :pedal(_) => shortfall.clamp(-pedal_force * wheel_count, 0)
  }
}
