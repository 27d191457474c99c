// The two wheels, and how they move on from one notch to the next.
import ./sides { Both, Side, for_both }
import ./wheel { Drive, Lacing, Wheel }

pub type Wheels { pair: Both<Wheel> }

pub fn Wheels.new(lacings: Both<Lacing>) -> Wheels {
  Wheels { pair: for_both(side => Wheel(lacings.on(side))) }
}

pub fn Wheels.on(self, side: Side) -> read Wheel { @pair.on(side) }

pub fn Wheels.lace(edit self, side: Side, lacing: Lacing) { @pair.on(side).lacing = lacing }

// Lets a tick pass, and returns which wheels are now due to `roll`.
pub fn Wheels.tick(edit self) -> Both<Bool> {
  Both { back: @pair.back.tick(), front: @pair.front.tick() }
}

// Which wheels `roll` would turn. Each load is what the cards ask for that wheel's next notch.
pub fn Wheels.rolling(self, due: Both<Bool>, loads: Both<Int>, drives: Both<Drive>) -> Both<Bool> {
  for_both(side => due.on(side) and @on(side).can_roll(loads.on(side), drives.on(side)))
}

pub fn Wheels.roll(edit self, due: Both<Bool>, loads: Both<Int>, drives: Both<Drive>) {
  if due.back { @pair.back.roll(loads.back, drives.back) }
  if due.front { @pair.front.roll(loads.front, drives.front) }
}
