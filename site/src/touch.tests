// On a phone, a finger may mean to work a control, or only to scroll the page.
import test_tabs { BrowserTab, becomes_true, css, wait }
import ./helpers {
  bring_to_middle, is_lining_up, is_turning, notches_early, number_in, open_phone, scrolled_by,
  slide_to, text_of, touch_at, wheel_angle,
}
import ./layout { Point }

with test_tabs

const close_up = css(".close-up")

// A test waits for the sound, which the browser holds up until there has been a tap.
fn open_tapped_phone() -> BrowserTab {
  tab = open_phone()
  tab.tap(css("h1"))
  tab
}

// Goes 150 pixels in a quarter of a second, toward the page's far end, and checks that it scrolls.
fn swipe(tab: BrowserTab, target: Str, share: F64 = 0.5) {
  from = bring_to_middle(tab, target, share: share)
  before = scrolled_by(tab)
  way = if before > 400.0 { 1.0 } else { -1.0 }
  touch_at(tab, from)
  for step in 1..=5 {
    wait(50ms)
    slide_to(tab, Point { ..from, y: from.y + way * 30.0 * F64(step) })
  }

  tab.finger_up()
  expect way * (before - scrolled_by(tab)) > 100.0
}

fn coast_from_100(tab: BrowserTab) {
  tab.type("Steady pace", "16")
  expect becomes_true(5s, () => text_of(tab, ".road-speed") == "23.6")
  tab.type("Steady pace", "0")
}

test "a swipe from the close-up leaves the wheel coasting, and a still or sideways finger is a hand" {
  set_time_limit(120s)
  tab = open_tapped_phone()
  coast_from_100(tab)
  wait(250ms)
  left_alone = number_in(tab, ".road-speed")
  coast_from_100(tab)
  swipe(tab, close_up)
  expect number_in(tab, ".road-speed").is_near(left_alone, 0.2)

  from = bring_to_middle(tab, close_up, share: 0.1)
  touch_at(tab, from)
  wait(2s)
  expect not is_turning(tab) and text_of(tab, ".road-speed") == "0.0"
  tab.finger_up()

  tab.tap("Fresh card")
  touch_at(tab, bring_to_middle(tab, close_up, share: 0.1))
  slide_to(tab, Point { ..from, x: from.x + 250.0 })
  expect becomes_true(1s, () => tab.count(css(".mark.snap")) > 0)
}

test "a swipe from a slider leaves it alone, and a tap or a sideways drag moves it" {
  set_time_limit(120s)
  tab = open_tapped_phone()
  for slider in ["Slide it deeper", "Fold it stiffer", "Steady pace"] {
    swipe(tab, slider, share: 0.95)
  }

  expect text_of(tab, ".pace, .depth, .folds") == "off|6 mm|flat" and wheel_angle(tab) == 0.0

  right_end = bring_to_middle(tab, "Fold it stiffer", share: 0.95)
  touch_at(tab, right_end)
  tab.finger_up()
  expect text_of(tab, ".folds") == "3 folds" and tab.value("Fold it stiffer") == "3"
  wait(1s)
  touch_at(tab, right_end)
  slide_to(tab, Point { ..right_end, x: 30.0 })
  expect text_of(tab, ".folds") == "flat"
  tab.finger_up()
  expect text_of(tab, ".folds") == "flat" and tab.value("Fold it stiffer") == "0"
}

test "a swipe from the close-up doesn't end Line up" {
  set_time_limit(120s)
  tab = open_tapped_phone()
  for target in ["1:1", "Slow motion", "Line up"] { tab.tap(target) }
  swipe(tab, close_up)
  expect is_lining_up(tab)
  tab.tap("Slow motion")
  wait(2s)
  expect not is_turning(tab) and not is_turning(tab, side: :front)
  expect notches_early(tab, 1.0, 1.0).is_near(0.0, 0.01) and wheel_angle(tab) == 0.0
}
