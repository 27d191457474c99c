// The first press of a double click may move the controls, before the second lands.
import test_tabs { BoundingBox, BrowserTab, css, wait }
import ./page_helpers { bring_to_middle, choose_peg, open_page, open_phone, text_of, touch_at }
import ./layout { Point }

with test_tabs

table Screen | width: Int | height: Int {
  laptop     | 1366       | 768
  tablet     | 820        | 750
  phone      | 390        | 750
}

fn open_on(screen: Screen) -> BrowserTab {
  tab = if screen == :phone { open_phone() } else { open_page() }
  tab.resize(screen.width, screen.height)
  tab.click(css("h1"))
  tab
}

// Presses a point of the window, whatever is there, with a finger on the phone and else the mouse.
fn press_at(tab: BrowserTab, screen: Screen, at: Point) {
  if screen == :phone {
    touch_at(tab, at)
    tab.finger_up()
  } else {
    page = tab.bounding_box(css("body"))
    tab.point_at(css("body"), at.x - page.x, at.y - page.y)
    tab.pointer_down()
    tab.pointer_up()
  }
}

fn press_twice(tab: BrowserTab, screen: Screen, at: Point, gap: Duration) {
  press_at(tab, screen, at)
  wait(gap)
  press_at(tab, screen, at)
  wait(600ms)
}

test "a double click pegs a flat card on, and another takes it off" {
  set_time_limit(120s)
  screen = each(Screen.all)
  tab = open_on(screen)
  choose_peg(tab, "Fork")
  for (share, gap) in [(0.1, 80ms), (0.5, 200ms), (0.9, 300ms)] {
    press_twice(tab, screen, bring_to_middle(tab, "Peg a card here", share: share), gap)
    expect text_of(tab, ".depth, .folds") == "6 mm|flat" and tab.address().ends_with("_4.6.0")
    expect tab.value("Fold it stiffer") == "0"
    press_twice(tab, screen, bring_to_middle(tab, "Take it off", share: share), gap)
    expect tab.is_visible("Nothing is pegged here.") and tab.address() == "/"
  }
}

// The first spoke stands for them all.
const controls = css(":is(button, input, svg[role=img]):not(.spoke-button + *, .toast *)")

fn choices(tab: BrowserTab) -> Text {
  text_of(tab, ".pace, .count, .depth, .folds, .sound, [aria-selected=true] .peg-name")
    + " {tab.count(css(".pegged, .toast, input:checked"))} "
    + text_of(tab, ".segmented [aria-pressed=true]")
}

// This finds the controls on the page, so it also tries any that's added later. Each is scrolled to
// the top, so that a page which gets shorter slides down.
test "whatever control a press brings under the pointer, a second press doesn't work it" {
  set_time_limit(240s)
  (screen, peg) = (each(Screen.laptop, Screen.phone), each("Seat stay", "Fork"))
  tab = open_page()
  tab.resize(screen.width, screen.height)
  tab.set_frame_rate(5)
  choose_peg(tab, peg)
  var moves = 0
  for i in 0..tab.count(controls) {
    wait(600ms)
    tab.scroll_by(css("main"), 0.0, tab.bounding_boxes(controls)[i].y)
    (box, count) = (tab.bounding_boxes(controls)[i], tab.count(controls))
    at = Point { x: box.x + 0.7 * box.width, y: box.y + box.height / 2.0 }
    press_at(tab, :laptop, at)
    wait(200ms)
    spot = BoundingBox { x: at.x, y: at.y, width: 1.0, height: 1.0 }
    if tab.count(controls) == count and tab.bounding_boxes(controls)[i].overlaps(spot) { continue }
    moves += 1
    after_one = choices(tab)
    press_at(tab, :laptop, at)
    expect choices(tab) == after_one
    tab.visit("/")
    choose_peg(tab, peg)
  }

  expect moves > 0
}

test "a second press that's meant still works, on the same control, the next one or a key" {
  set_time_limit(120s)
  screen = each(Screen.laptop, Screen.phone)
  tab = open_on(screen)
  press_twice(tab, screen, bring_to_middle(tab, "Fresh card"), 100ms)
  expect text_of(tab, ".deck-size") == "49 left in the deck"

  edge = bring_to_middle(tab, "Spoke 3", share: 1.0)
  for x in [edge.x - 3.0, edge.x + 3.0] { press_at(tab, screen, Point { ..edge, x }) }
  expect text_of(tab, ".count") == "30 of 32"

  choose_peg(tab, "Fork")
  at = bring_to_middle(tab, "Peg a card here")
  for _ in 0..2 { press_at(tab, screen, at) }
  tab.press("enter")
  expect text_of(tab, ".deck-size, .folds") == "47 left in the deck|flat"
  wait(510ms)
  press_at(tab, screen, at)
  expect text_of(tab, ".folds") == "2 folds"
}
