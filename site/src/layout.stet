// Where things are in the picture of the bike. Angles go clockwise from three o'clock, which is
// the way that the wheel turns.
import ./wheel { notches_per_turn }

pub data Point { x: F64, y: F64 }

pub const width = 1160.0
pub const height = 600.0

pub const rear_hub = Point { x: 880.0, y: 225.0 }
pub const front_hub = Point { x: 262.0, y: 225.0 }
pub const crank_axle = Point { x: 628.0, y: 188.0 }

pub const tyre_radius = 200.0
pub const rim_radius = 174.0
pub const crank_length = 104.0

pub fn degrees(notches: Int) -> F64 {
  F64(notches.floor_mod(notches_per_turn)) * 360.0 / F64(notches_per_turn)
}

// An SVG transform that puts the origin here.
pub fn Point.as_origin(self) -> Text { "translate({@x} {@y})" }
