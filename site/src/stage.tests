import math { tau }
import test_tabs { BrowserTab, css, wait }
import ./page_helpers {
  flick, is_turning, open_page, rotation, set_pace, six_cards, text_of, wheel_angle,
}

with test_tabs

const picture = css(".bike")

// Takes the pedal from where it starts, and turns it in tenths of a turn, ten to the second.
fn crank(tab: BrowserTab, tenths: Int) {
  for step in 0..=tenths.abs() {
    angle = (0.6 + F64(step * tenths.sign()) / 10.0) * tau
    tab.point_at(picture, 628.0 + 104.0 * angle.cos(), 188.0 + 104.0 * angle.sin())
    if step == 0 { tab.pointer_down() }
    wait(100ms)
  }
}

test "cranking spins the wheel, which runs on when the pedal is let go" {
  tab = open_page()
  expect tab.count(css(".chalk.gone")) == 0
  crank(tab, 10)
  wait(500ms)
  tab.pointer_up()
  expect rotation(tab, ".near .arm").is_near(216.0 + 360.0, 1.0)
  expect is_turning(tab) and tab.count(css(".chalk.gone")) == 1
}

test "cranking backward moves only the pedals" {
  tab = open_page()
  crank(tab, -5)
  wait(500ms)
  expect rotation(tab, ".near .arm").is_near(216.0 - 180.0, 1.0) and wheel_angle(tab) == 0.0
}

test "the wheel follows a hand that drags it, either way" {
  tab = open_page()
  (y, expected) = each((375.0, 45.0), (75.0, 315.0))
  tab.point_at(picture, 1030.0, 225.0)
  tab.pointer_down()
  tab.point_at(picture, 1030.0, y)
  wait(1s)
  expect wheel_angle(tab).is_near(expected, 3.0) and not is_turning(tab)
}

test "a finger stops the wheel until it's interrupted, whatever a second finger does" {
  tab = open_page()
  set_pace(tab, 8)
  tab.finger_down(picture, 1030.0, 225.0)
  tab.finger_down(picture, 544.0, 127.0, finger: 2)
  tab.finger_move(picture, 700.0, 100.0, finger: 2)
  tab.finger_up(finger: 2)
  wait(300ms)
  expect not is_turning(tab)
  tab.cancel_touch()
  expect is_turning(tab)
}

test "the card on the bike shows its folds, and a flash while it's snapping" {
  tab = open_page()
  tab.type("Fold it stiffer", "2")
  expect tab.count(css(".pegged .crease")) == 2 and tab.count(css(".pegged .sound")) == 0
  set_pace(tab, 32)
  wait(500ms)
  expect tab.count(css(".pegged .sound")) == 1
}

test "the spoke that's about to meet the card is drawn just behind it" {
  tab = open_page()
  card = tab.attribute(css(".pegged"), "transform") else ""
  expect card.contains("rotate(126.5625)")
  expect rotation(tab, ".back-wheel > :nth-child(22)") == 123.75
}

test "the front wheel follows a hand that drags it, and the back one stays where it is" {
  tab = open_page()
  (y, expected) = each((375.0, 45.0), (75.0, 315.0))
  tab.point_at(picture, 412.0, 225.0)
  tab.pointer_down()
  tab.point_at(picture, 412.0, y)
  wait(1s)
  expect wheel_angle(tab, side: :front).is_near(expected, 3.0) and not is_turning(tab, side: :front)
  expect wheel_angle(tab) == 0.0
}

test "a flicked front wheel runs on until the brake stops both" {
  tab = open_page()
  set_pace(tab, 8)
  wait(500ms)
  expect wheel_angle(tab, side: :front) == 0.0
  flick(tab, :front)
  wait(2s)
  expect is_turning(tab, side: :front) and text_of(tab, ".road-speed") == "1.9"
  tab.key_down("b")
  wait(500ms)
  expect not is_turning(tab, side: :front) and not is_turning(tab)
}

test "no card or peg covers another, however the spokes bend them" {
  set_time_limit(120s)
  tab = open_page(address: six_cards)
  tab.resize(1366, 768)
  tab.click("1:1")
  (from, way) = each((-90.0, 1.0), (190.0, -1.0))
  tab.point_at(css(".close-up"), from, 128.0)
  tab.pointer_down()
  for step in 0..20 {
    // Each card has three boxes in a row.
    boxes = tab.bounding_boxes(css(".pegged :is(.card-shadow, .card, .peg)"))
    expect boxes.size == 18
    for i, box in boxes {
      expect not boxes[..i / 3 * 3].any(other => other.overlaps(box))
    }

    tab.point_at(css(".close-up"), from + way * 14.0 * F64(step), 128.0)
    wait(200ms)
  }

  expect tab.count(css(".mark.snap")) >= 4
}

test "on a phone, either tyre is in view and can be flicked" {
  set_time_limit(120s)
  side = each(Side.all)
  tab = open_page(address: six_cards)
  tab.resize(360, 740)
  stage = tab.bounding_box(css(".stage"))
  for tyre in tab.bounding_boxes(css(".tread")) {
    expect stage.x <= tyre.x and tyre.x + tyre.width <= stage.x + stage.width and tyre.width > 100.0
  }

  hub = layout.hubs.on(side)
  tab.finger_down(picture, hub.x, hub.y - 190.0)
  tab.finger_move(picture, hub.x + 190.0, hub.y)
  wait(100ms)
  tab.finger_up()
  wait(200ms)
  expect is_turning(tab, side: side) and not is_turning(tab, side: side.other())
  expect not tab.overflows_horizontally(css("html"))
}
