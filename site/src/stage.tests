import math { tau }
import test_tabs { BrowserTab, css, wait }
import ./helpers { flick, is_turning, open_page, rotation, text_of, wheel_angle }

with test_tabs

const picture = css(".bike")

// Takes the pedal from where it starts, and turns it in tenths of a turn, ten to the second.
fn crank(tab: BrowserTab, tenths: Int) {
  for step in 0..=tenths.abs() {
    angle = (0.6 + F64(step * tenths.sign()) / 10.0) * tau
    tab.point_at(picture, 628.0 + 104.0 * angle.cos(), 188.0 + 104.0 * angle.sin())
    if step == 0 { tab.pointer_down() }
    wait(100ms)
  }
}

test "cranking spins the wheel, which runs on when the pedal is let go" {
  tab = open_page()
  expect tab.count(css(".chalk.gone")) == 0
  crank(tab, 10)
  wait(500ms)
  tab.pointer_up()
  expect rotation(tab, ".near .arm").is_near(216.0 + 360.0, 1.0)
  expect is_turning(tab) and tab.count(css(".chalk.gone")) == 1
}

test "cranking backward moves only the pedals" {
  tab = open_page()
  crank(tab, -5)
  wait(500ms)
  expect rotation(tab, ".near .arm").is_near(216.0 - 180.0, 1.0) and wheel_angle(tab) == 0.0
}

test "the wheel follows a hand that drags it, either way" {
  tab = open_page()
  (y, expected) = each((375.0, 45.0), (75.0, 315.0))
  tab.point_at(picture, 1030.0, 225.0)
  tab.pointer_down()
  tab.point_at(picture, 1030.0, y)
  wait(1s)
  expect wheel_angle(tab).is_near(expected, 3.0) and not is_turning(tab)
}

test "a finger stops the wheel until it's interrupted, whatever a second finger does" {
  tab = open_page()
  tab.type("Steady pace", "5")
  tab.finger_down(picture, 1030.0, 225.0)
  tab.finger_down(picture, 544.0, 127.0, finger: 2)
  tab.finger_move(picture, 700.0, 100.0, finger: 2)
  tab.finger_up(finger: 2)
  wait(300ms)
  expect not is_turning(tab)
  tab.cancel_touch()
  expect is_turning(tab)
}

test "the card on the bike shows its folds, and a flash while it's snapping" {
  tab = open_page()
  tab.type("Fold it stiffer", "2")
  expect tab.count(css(".pegged .crease")) == 2 and tab.count(css(".pegged .sound")) == 0
  tab.type("Steady pace", "11")
  wait(500ms)
  expect tab.count(css(".pegged .sound")) == 1
}

test "the spoke that's about to meet the card is drawn just behind it" {
  tab = open_page()
  card = tab.attribute(css(".pegged"), "transform") else ""
  expect card.contains("rotate(126.5625)")
  expect rotation(tab, ".back-wheel > :nth-child(22)") == 123.75
}

test "the front wheel follows a hand that drags it, and the back one stays where it is" {
  tab = open_page()
  (y, expected) = each((375.0, 45.0), (75.0, 315.0))
  tab.point_at(picture, 412.0, 225.0)
  tab.pointer_down()
  tab.point_at(picture, 412.0, y)
  wait(1s)
  expect wheel_angle(tab, side: :front).is_near(expected, 3.0) and not is_turning(tab, side: :front)
  expect wheel_angle(tab) == 0.0
}

test "a flicked front wheel runs on until the brake stops both" {
  tab = open_page()
  tab.type("Steady pace", "5")
  wait(500ms)
  expect wheel_angle(tab, side: :front) == 0.0
  flick(tab, :front)
  wait(2s)
  expect is_turning(tab, side: :front) and text_of(tab, ".road-speed") == "1.9"
  tab.key_down("b")
  wait(500ms)
  expect not is_turning(tab, side: :front) and not is_turning(tab)
}
