// Where things are in the picture of the bike. Angles go clockwise from three o'clock, which is
// the way that the wheels turn.
import math { tau }
import ./rider { Part }
import ./sides { Both, Side }
import ./wheel { notches_per_turn }

pub data Point { x: F64, y: F64 }

pub const width = 1160.0
pub const height = 600.0

pub const hubs = Both { back: Point { x: 880.0, y: 225.0 }, front: Point { x: 262.0, y: 225.0 } }
pub const crank_axle = Point { x: 628.0, y: 188.0 }

pub const tyre_radius = 200.0
pub const rim_radius = 174.0
pub const crank_length = 104.0

pub fn degrees(notches: Int) -> F64 {
  F64(notches.floor_mod(notches_per_turn)) * 360.0 / F64(notches_per_turn)
}

// An SVG transform that puts the origin here.
pub fn Point.as_origin(self) -> Text { "translate({@x} {@y})" }

pub fn Point.distance_to(self, other: Point) -> F64 { (@x - other.x).hypot(@y - other.y) }

// The pedal passes in front of the back wheel, and there it comes first. `crank` is in turns.
pub fn part_at(point: Point, crank: F64) -> Part? {
  pedal = Point {
    x: crank_axle.x + crank_length * (crank * tau).cos(),
    y: crank_axle.y + crank_length * (crank * tau).sin(),
  }

  if point.distance_to(pedal) < 55.0 { return :pedal }
  for side in Side.all {
    if point.distance_to(hubs.on(side)) < tyre_radius + 15.0 { return :tyre(side) }
  }

  if point.distance_to(crank_axle) < crank_length + 70.0 { :pedal } else { none }
}

// How many turns a move of the pointer makes round a part's axle, by the shorter way. Right over
// the axle, where the least twitch would be half a turn, it makes none.
pub fn turns_round(part: Part, from: Point, to: Point) -> F64 {
  axle = if part is :tyre(side) { hubs.on(side) } else { crank_axle }
  if min(from.distance_to(axle), to.distance_to(axle)) < 12.0 { return 0.0 }
  angle = (to.y - axle.y).atan2(to.x - axle.x) - (from.y - axle.y).atan2(from.x - axle.x)
  (angle / tau + 0.5).floor_mod(1.0) - 0.5
}

test "a move across nine o'clock is a small one" {
  (below, above) = (Point { x: 780.0, y: 325.0 }, Point { x: 780.0, y: 125.0 })
  expect turns_round(:tyre(:back), below, above).is_near(0.25, 1e-9)
  expect turns_round(:tyre(:back), above, below).is_near(-0.25, 1e-9)
}

test "the pedal can be picked up while it's over the wheel" {
  over_wheel = Point { x: 732.0, y: 188.0 }
  expect part_at(over_wheel, 0.0) == :pedal and part_at(over_wheel, 0.5) == :tyre(:back)
  expect part_at(hubs.front, 0.0) == :tyre(:front)
    and part_at(Point { x: 520.0, y: 450.0 }, 0.0) is none
}
