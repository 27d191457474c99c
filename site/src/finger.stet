// Tells a finger that's working a control from one that's scrolling the page.
//
// The two start alike. The browser says when it takes a finger over to scroll, but not when it has
// decided against that.
import browser
import ./layout { Point }

// A browser has made up its mind by the time that a finger has gone this many pixels.
const deciding_pixels = 16.0

// A finger that's meant to be still wanders by up to this many.
const tremble_pixels = 4.0

// What the fingers on one control have turned out to mean.
pub type Intent {
  // This one may yet scroll the page, and so isn't working the control.
  pub readonly unsure: Finger? = none,
  // This is the id of one that's known to be a hand on the control.
  pub readonly hand: Int? = none,
}

pub fn Intent.new() -> Intent { Intent {} }

pub fn Intent.land(edit self, event: PointerEvent) {
  @unsure = Finger(event.id, window_point(event))
}

// Moves the unsure finger, and returns it if that has shown it to be a hand.
pub fn Intent.follow(edit self, event: PointerEvent) -> Finger? {
  edit finger = @unsure else return none
  finger.move_to(window_point(event))
  if finger.has_gone_sideways() { @make_hand() } else { none }
}

// Takes the unsure finger for a hand, and returns it.
pub fn Intent.make_hand(edit self) -> Finger? {
  finger = try @unsure.take()
  @hand = finger.id
  finger
}

pub fn Intent.lift(edit self, id: Int) {
  if @unsure?.id == id { @unsure = none }
  if @hand == id { @hand = none }
}

// `resting_at` is where it has been, give or take a tremble, since it last moved.
pub type Finger { pub readonly id: Int, from: Point, at: Point, pub readonly resting_at: Point }

fn Finger.new(id: Int, at: Point) -> Finger { Finger { id, from: at, at, resting_at: at } }

fn Finger.move_to(edit self, at: Point) {
  @at = at
  if at.distance_to(@resting_at) > tremble_pixels { @resting_at = at }
}

// How many pixels it is to the right of where it landed.
pub fn Finger.across(self) -> F64 { @at.x - @from.x }

fn Finger.has_gone_sideways(self) -> Bool {
  @across().abs() >= deciding_pixels and @across().abs() > (@at.y - @from.y).abs()
}

// A page that scrolls takes its elements along, so a pointer is followed across the window.
fn window_point(event: PointerEvent) -> Point { Point { x: event.client_x, y: event.client_y } }

// The same for a listener on the window, whose event is of another type than a view's.
pub fn listened_window_point(event: browser.PointerEvent) -> Point {
  Point { x: event.client_x, y: event.client_y }
}
