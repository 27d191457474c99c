// On a phone, a finger may mean to work a control, or only to scroll the page.
import test_tabs { BrowserTab, becomes_true, css, wait }
import ./page_helpers {
  bring_to_middle, is_lining_up, is_turning, notches_early, number_in, open_page, open_phone,
  scrolled_by, set_pace, slide_to, text_of, touch_at, wheel_angle,
}
import ./layout { Point }

with test_tabs

const close_up = css(".close-up")

// A test waits for the sound, which the browser holds up until there has been a tap.
fn open_tapped_phone() -> BrowserTab {
  tab = open_phone()
  tab.tap(css("h1"))
  tab
}

// Goes 150 pixels in a quarter of a second, toward the page's far end, and checks that it scrolls.
fn swipe(tab: BrowserTab, target: Str, share: F64 = 0.5) {
  from = bring_to_middle(tab, target, share: share)
  before = scrolled_by(tab)
  way = if before > 400.0 { 1.0 } else { -1.0 }
  touch_at(tab, from)
  for step in 1..=5 {
    wait(50ms)
    slide_to(tab, Point { ..from, y: from.y + way * 30.0 * F64(step) })
  }

  tab.finger_up()
  expect way * (before - scrolled_by(tab)) > 100.0
}

fn coast_from_100(tab: BrowserTab) {
  set_pace(tab, 100)
  expect becomes_true(5s, () => text_of(tab, ".road-speed") == "23.6")
  set_pace(tab, 0)
}

test "a swipe from the close-up leaves the wheel coasting, and a still or sideways finger is a hand" {
  set_time_limit(120s)
  tab = open_tapped_phone()
  coast_from_100(tab)
  wait(250ms)
  left_alone = number_in(tab, ".road-speed")
  coast_from_100(tab)
  swipe(tab, close_up)
  expect number_in(tab, ".road-speed").is_near(left_alone, 0.2)

  from = bring_to_middle(tab, close_up, share: 0.1)
  touch_at(tab, from)
  wait(2s)
  expect not is_turning(tab) and text_of(tab, ".road-speed") == "0.0"
  tab.finger_up()

  tab.tap("Fresh card")
  touch_at(tab, bring_to_middle(tab, close_up, share: 0.1))
  slide_to(tab, Point { ..from, x: from.x + 250.0 })
  expect becomes_true(1s, () => tab.count(css(".mark.snap")) > 0)
}

test "a swipe from a slider leaves it alone, and a tap or a sideways drag moves it" {
  set_time_limit(120s)
  tab = open_tapped_phone()
  for slider in ["Slide it deeper", "Fold it stiffer", "Steady pace"] {
    swipe(tab, slider, share: 0.95)
  }

  expect text_of(tab, ".pace, .depth, .folds") == "off|6 mm|flat" and wheel_angle(tab) == 0.0

  right_end = bring_to_middle(tab, "Fold it stiffer", share: 0.95)
  touch_at(tab, right_end)
  tab.finger_up()
  expect text_of(tab, ".folds") == "3 folds" and tab.value("Fold it stiffer") == "3"
  wait(1s)
  touch_at(tab, right_end)
  slide_to(tab, Point { ..right_end, x: 30.0 })
  expect text_of(tab, ".folds") == "flat"
  tab.finger_up()
  expect text_of(tab, ".folds") == "flat" and tab.value("Fold it stiffer") == "0"
}

test "a swipe from the close-up doesn't end Line up" {
  set_time_limit(120s)
  tab = open_tapped_phone()
  for target in ["1:1", "Slow motion", "Line up"] { tab.tap(target) }
  swipe(tab, close_up)
  expect is_lining_up(tab)
  tab.tap("Slow motion")
  wait(2s)
  expect not is_turning(tab) and not is_turning(tab, side: :front)
  expect notches_early(tab, 1.0, 1.0).is_near(0.0, 0.01) and wheel_angle(tab) == 0.0
}

test "a quick tap on the close-up doesn't end Line up, and a finger that rests there does" {
  set_time_limit(120s)
  tab = open_phone()
  for target in ["1:1", "Slow motion", "Line up"] { tab.tap(target) }
  middle = bring_to_middle(tab, close_up)
  touch_at(tab, middle)
  wait(100ms)
  tab.finger_up()
  wait(500ms)
  expect is_lining_up(tab) and tab.count(css(".grabbed")) == 0
  touch_at(tab, middle)
  wait(500ms)
  expect tab.count(css(".grabbed")) == 1 and tab.count(css(".belt")) == 1 and not is_lining_up(tab)
}

test "a finger on the close-up takes hold after 0.3 seconds, and then doesn't scroll" {
  tab = open_tapped_phone()
  set_pace(tab, 100)
  _ = bring_to_middle(tab, close_up)
  before = scrolled_by(tab)

  // This spoke has left the picture by then.
  spoke = tab.bounding_boxes(css(".rod-end"))[0]
  from = Point { x: spoke.x + spoke.width / 2.0, y: spoke.y + spoke.height / 2.0 }
  touch_at(tab, from)
  wait(290ms)
  expect tab.count(css(".grabbed")) == 0
  wait(20ms)
  slide_to(tab, Point { ..from, y: from.y + 150.0 })
  expect tab.count(css(".grabbed")) == 1 and scrolled_by(tab) == before
}

// All that a finger could change, down to a hold that has yet to move anything.
fn state_of(tab: BrowserTab) -> Text {
  sliders = ["Steady pace", "Slide it deeper", "Fold it stiffer"].map(name => tab.value(name))
  text_of(
    tab,
    ".road-speed, .pace, .count, .deck-size, .depth, .folds, .belting [aria-pressed=true]",
  ) + " {sliders.join(" ")} {tab.count(css(".grabbed, .held, .belt.slack, input:checked"))}"
}

// A finger's way over the screen. Each leg is a wait, and then a move to so many pixels left of its
// start and so many along the page.
type Stroke = List<(Duration, F64, F64)>

// Returns whether the page scrolled, in which case nothing else has changed at any time.
fn scrolls_harmlessly(tab: BrowserTab, from: Point, stroke: Stroke) -> Bool {
  (before, state) = (scrolled_by(tab), state_of(tab))
  way = if before > 400.0 { 1.0 } else { -1.0 }
  touch_at(tab, from)
  var states = List<Text>()
  for (pause, left, along) in stroke {
    wait(pause)
    states.push(state_of(tab))
    slide_to(tab, Point { x: from.x - left, y: from.y + way * along })
  }

  tab.finger_up()
  wait(400ms)
  states.push(state_of(tab))
  has_scrolled = scrolled_by(tab) != before
  if has_scrolled { expect states == List.filled(states.size, state) }
  has_scrolled
}

// This finds the controls on the page, so it also tries any that's added later.
test "a swipe from any control scrolls and changes nothing, but for those that never scroll" {
  set_time_limit(240s)
  tab = open_tapped_phone()
  tab.tap("1:1")
  controls = css(":is(button, input, svg[role=img]):not(.spoke-button + *, .bike, .controls > *)")
  for i in 0..tab.count(controls) {
    tab.scroll_by(css("main"), 0.0, tab.bounding_boxes(controls)[i].y - 375.0)
    box = tab.bounding_boxes(controls)[i]
    from = Point { x: box.x + 0.9 * box.width, y: box.y + box.height / 2.0 }
    expect scrolls_harmlessly(tab, from, [(50ms, 0.0, 25.0)])
  }
}

// Those that are false may scroll or work the control, but never both.
const strokes: List<(Stroke, Bool)> = [
  ([(200ms, 0.0, 150.0)], true),
  ([(50ms, 100.0, 150.0), (50ms, 250.0, 160.0)], true),
  ([(50ms, 5.0, 0.0), (50ms, 5.0, 150.0)], true),
  ([(200ms, 0.0, 6.0), (200ms, 0.0, 12.0), (200ms, 0.0, 150.0)], true),
  ([(50ms, 0.0, 100.0), (1s, 200.0, 100.0)], true),
  ([(1s, 0.0, 150.0)], false),
  ([(50ms, 12.0, 0.0), (50ms, 12.0, 150.0)], false),
  ([(50ms, 30.0, 0.0), (50ms, 30.0, 150.0)], false),
  ([(50ms, 128.0, 128.0)], false),
]

test "however a finger wavers, slants or waits, it never both scrolls and changes the bike" {
  set_time_limit(240s)
  target = each(close_up, "Steady pace", "Slide it deeper", "Fold it stiffer", css(".bike"))
  tab = open_tapped_phone()
  for (stroke, is_swipe) in strokes {
    has_scrolled = scrolls_harmlessly(tab, bring_to_middle(tab, target, share: 0.85), stroke)
    if target == css(".bike") {
      expect not has_scrolled
    } else {
      expect has_scrolled or not is_swipe
    }

    if not has_scrolled {
      tab.type("Slide it deeper", "6")
      tab.type("Fold it stiffer", "0")
      tab.press("b")
      wait(500ms)
    }
  }
}

test "a mouse moves a slider as soon as it's pressed, and drags it from anywhere" {
  tab = open_page()
  tab.point_at("Fold it stiffer", 305.0, 10.0)
  tab.pointer_down()
  expect text_of(tab, ".folds") == "3 folds"
  tab.point_at("Fold it stiffer", 105.0, -60.0)
  expect text_of(tab, ".folds") == "1 fold"
  tab.pointer_up()
  tab.press("left")
  expect text_of(tab, ".folds") == "flat"
}
