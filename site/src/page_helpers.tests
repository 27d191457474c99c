// What the tests of the page share: ways to open it, work it and read it back.
import test_tabs { BrowserTab, css, open_blank_tab, open_tab, wait }
import ./bike_helpers { all_in, step_for }
import ./layout { Point, hubs }
import ./sides { Side }

// A link to a bike with a card on each peg, 10 mm deep, which is where one is drawn longest.
pub const six_cards = "/?bike={all_in}_0.10.0_1.10.0_2.10.0_3.10.0_4.10.0_5.10.0"

pub const pedal_button = css(".controls .primary")

pub fn open_page(address: Str = "/") -> BrowserTab {
  tab = open_tab(address)
  tab.set_frame_rate(20)
  wait(100ms)
  tab
}

// The degrees in an element's transform, which has the form "rotate(N)".
pub fn rotation(tab: BrowserTab, selector: Str) -> F64 {
  transform = tab.attribute(css(selector), "transform") else panic("it has no transform")
  transform.replace("rotate(", "").replace(")", "").to_float() else panic("it isn't a rotation")
}

pub fn wheel_angle(tab: BrowserTab, side: Side = :back) -> F64 {
  rotation(tab, ".{side.name}-wheel")
}

pub fn is_turning(tab: BrowserTab, side: Side = :back) -> Bool {
  before = wheel_angle(tab, side: side)
  wait(150ms)
  wheel_angle(tab, side: side) != before
}

pub fn text_of(tab: BrowserTab, selector: Str) -> Text { tab.texts(css(selector)).join("|") }

// The number that an element's text begins with.
pub fn number_in(tab: BrowserTab, selector: Str) -> F64 {
  text = text_of(tab, selector).replace("%", "")
  (number, _) = text.cut(' ')
  number.to_float() else panic("the text doesn't begin with a number")
}

pub fn belt_of(tab: BrowserTab) -> Text { text_of(tab, ".belt-choice [aria-pressed=true]") }

// Whether the belt is drawn as having let go.
pub fn is_lining_up(tab: BrowserTab) -> Bool { tab.count(css(".belt.slack")) == 1 }

// How far each wheel has turned when its first spoke snaps a 6 mm card, which bends 136 notches.
// The pegs' places are spelled out, so that a slip in line_up.stet can't move these too.
const fork_snaps_at = 784.0 + 136.0
const seat_stay_snaps_at = 1440.0 + 136.0

// How many notches early the front wheel's first spoke is at the fork, when the back one's is at
// the seat stay, on the turn where they're nearest. A twentieth of a gap is 6.4 notches.
pub fn notches_early(tab: BrowserTab, front_turns: F64, back_turns: F64) -> F64 {
  front = wheel_angle(tab, side: :front) / 360.0 * 4096.0 - fork_snaps_at
  back = wheel_angle(tab) / 360.0 * 4096.0 - seat_stay_snaps_at
  ((front * back_turns - back * front_turns + 2048.0).floor_mod(4096.0) - 2048.0) / back_turns
}

pub fn set_pace(tab: BrowserTab, spokes_a_second: Int) {
  tab.type("Steady pace", "{step_for(spokes_a_second)}")
}

pub fn choose_peg(tab: BrowserTab, name: Str) { tab.click(css(".peg-name", text: name)) }

pub fn hold_tyre(tab: BrowserTab, side: Side) {
  tab.point_at(css(".bike"), hubs.on(side).x, hubs.on(side).y - 190.0)
  tab.pointer_down()
}

// Spins a wheel forward, and lets go of it while it's moving.
pub fn flick(tab: BrowserTab, side: Side) {
  hold_tyre(tab, side)
  tab.point_at(css(".bike"), hubs.on(side).x + 110.0, hubs.on(side).y - 155.0)
  wait(100ms)
  tab.pointer_up()
}

pub fn peg_card(tab: BrowserTab, name: Str) {
  choose_peg(tab, name)
  tab.click("Peg a card here")
}

// A touch screen of 390 by 750, which nobody has touched yet.
pub fn open_phone(address: Str = "/") -> BrowserTab {
  tab = open_blank_tab()
  tab.add_touch_screen()
  tab.resize(390, 750)
  tab.visit(address)
  tab.set_frame_rate(20)
  wait(100ms)
  tab
}

pub fn scrolled_by(tab: BrowserTab) -> F64 { -tab.bounding_box(css("main")).y }

// Scrolls `target` as near to the middle of a phone as it goes, and returns the point of the window
// that's `share` of the way across it.
pub fn bring_to_middle(tab: BrowserTab, target: Str, share: F64 = 0.5) -> Point {
  from = tab.bounding_box(target)
  tab.scroll_by(css("main"), 0.0, from.y + from.height / 2.0 - 375.0)
  box = tab.bounding_box(target)
  Point { x: box.x + share * box.width, y: box.y + box.height / 2.0 }
}

// Puts a finger on a point of the window, whatever is there.
pub fn touch_at(tab: BrowserTab, at: Point, finger: Int = 1) {
  page = tab.bounding_box(css("main"))
  tab.finger_down(css("main"), at.x - page.x, at.y - page.y, finger: finger)
}

pub fn slide_to(tab: BrowserTab, at: Point, finger: Int = 1) {
  page = tab.bounding_box(css("main"))
  tab.finger_move(css("main"), at.x - page.x, at.y - page.y, finger: finger)
}
