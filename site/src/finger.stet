// Tells a finger that's working a control from one that's scrolling the page.
//
// The two start alike. The browser says when it takes a finger over to scroll, but not when it has
// decided against that.
import ./layout { Point }

// A browser has made up its mind by the time that a finger has gone this many pixels.
const deciding_pixels = 16.0

// A finger that's meant to be still wanders by up to this many.
const tremble_pixels = 4.0

// `resting_at` is where it has been, give or take a tremble, since it last moved.
pub type Finger { pub readonly id: Int, from: Point, at: Point, pub readonly resting_at: Point }

pub fn Finger.new(id: Int, at: Point) -> Finger { Finger { id, from: at, at, resting_at: at } }

pub fn Finger.move_to(edit self, at: Point) {
  @at = at
  if at.distance_to(@resting_at) > tremble_pixels { @resting_at = at }
}

// How many pixels it is to the right of where it landed.
pub fn Finger.across(self) -> F64 { @at.x - @from.x }

pub fn Finger.has_gone_sideways(self) -> Bool {
  @across().abs() >= deciding_pixels and @across().abs() > (@at.y - @from.y).abs()
}

// A page that scrolls takes its elements along, so a finger is followed across the window.
pub fn window_point(event: PointerEvent) -> Point { Point { x: event.client_x, y: event.client_y } }
