import test_tabs { BrowserTab, becomes_true, css, wait }
import ./page_helpers {
  belt_of, choose_peg, flick, hold_tyre, is_turning, open_page, peg_card, set_pace, text_of,
  wheel_angle,
}
import ./sides { Side }

with test_tabs

// In spokes a second. The wheel has to make less than a turn in a tenth of a second.
fn speed_of(tab: BrowserTab, side: Side) -> F64 {
  before = wheel_angle(tab, side: side)
  wait(100ms)
  (wheel_angle(tab, side: side) - before).floor_mod(360.0) / 1.125
}

test "the belt starts off, and is drawn with its pulleys while it's on" {
  tab = open_page()
  expect text_of(tab, ".belt-choice button") == "Off|1:2|3:4|1:1|3:2"
  expect belt_of(tab) == "Off" and tab.count(css(".belt")) == 0
  tab.click("1:2")
  expect belt_of(tab) == "1:2" and tab.count(css(".belt .band")) == 1
  expect tab.attribute(css(".pulley:nth-child(1)"), "r") == "27"
  expect tab.attribute(css(".pulley:nth-child(2)"), "r") == "59"
  tab.click("Off")
  expect belt_of(tab) == "Off" and tab.count(css(".belt")) == 0
}

test "the keyboard chooses a belt, without putting on those that it passes" {
  tab = open_page()
  tab.focus("Steady pace")
  for _ in 0..4 { tab.press("tab") }
  expect belt_of(tab) == "Off"
  tab.press(each("enter", "space"))
  expect belt_of(tab) == "1:1" and tab.is_focused("1:1")
}

test "at 3:2 the snaps of both wheels are counted, and the back tops out at 56.7 km/h" {
  set_time_limit(120s)
  tab = open_page()
  peg_card(tab, "Fork")
  tab.click("3:2")
  for (pace, figures) in [
    (8, "Fluttering|1.9|20"), (100, "Buzzing|23.6|250"), (360, "Skipping|56.7|420"),
  ] {
    set_pace(tab, pace)
    wait(3500ms)
    expect text_of(tab, ".mood, .road-speed, .snap-rate") == figures
  }

  expect tab.count(css(".mark.snap")) == 32
  tab.click("Front")
  expect tab.count(css(".mark.snap")) == 16 and tab.count(css(".mark.skip")) == 16
}

test "a belt shares out a coasting wheel's speed, and moves neither wheel as it grips" {
  (belt, road_speed, front) =
    each(("1:1", "15.4", 65.0), ("1:2", "24.6", 52.0), ("3:2", "9.5", 60.0))
  tab = open_page()
  tab.click("Take it off")
  set_pace(tab, 130)
  wait(2s)
  set_pace(tab, 0)
  angle = wheel_angle(tab)
  tab.click(belt)
  tab.click("Off")
  expect text_of(tab, ".road-speed") == road_speed
  expect wheel_angle(tab) == angle and wheel_angle(tab, side: :front) == 0.0
  expect speed_of(tab, :front).is_near(front, 1.0)
}

test "a wheel that the belt starts isn't said to be rocking" {
  tab = open_page()
  flick(tab, :front)
  wait(100ms)
  tab.click("1:1")
  wait(200ms)
  expect text_of(tab, ".mood") == "Ticking"
}

test "a hand on the front tyre turns the back wheel by the belt's ratio" {
  tab = open_page()
  tab.click("1:2")
  tab.point_at(css(".bike"), 412.0, 225.0)
  tab.pointer_down()
  tab.point_at(css(".bike"), 412.0, 375.0)
  wait(1s)
  front = wheel_angle(tab, side: :front)
  expect front.is_near(45.0, 3.0) and wheel_angle(tab).is_near(2.0 * front, 0.2)
}

test "the front tyre holds both belted wheels, and its card rocks both back" {
  set_time_limit(120s)
  tab = open_page()
  tab.click("Take it off")
  peg_card(tab, "Fork")
  tab.type("Slide it deeper", "10")
  tab.click("1:1")
  set_pace(tab, 8)
  wait(500ms)
  hold_tyre(tab, :front)
  wait(200ms)
  expect not is_turning(tab) and not is_turning(tab, side: :front)
  tab.pointer_up()
  wait(500ms)
  expect speed_of(tab, :back).is_near(8.0, 0.1) and speed_of(tab, :front).is_near(8.0, 0.1)

  set_pace(tab, 0)
  expect becomes_true(20s, () => text_of(tab, ".mood") == "Rocking back")
  furthest = wheel_angle(tab)
  wait(300ms)
  expect 1.0 < (furthest - wheel_angle(tab)).floor_mod(360.0) < 11.25
  expect wheel_angle(tab, side: :front) == wheel_angle(tab)

  tab.click("Off")
  set_pace(tab, 8)
  hold_tyre(tab, :front)
  wait(500ms)
  expect speed_of(tab, :back).is_near(8.0, 0.1) and not is_turning(tab, side: :front)
}

test "in slow motion, neither wheel moves by itself" {
  tab = open_page()
  peg_card(tab, "Fork")
  tab.click("Slow motion")
  wait(5s)
  for (side, peg) in [(Side.back, "Seat stay"), (Side.front, "Fork")] {
    choose_peg(tab, peg)
    expect wheel_angle(tab, side: side) == 0.0 and text_of(tab, ".taken") == "0.0 mJ"
  }
}

test "a brake that's held stops both wheels from speed, with the belt off" {
  set_time_limit(120s)
  tab = open_page()
  peg_card(tab, "Fork")
  tab.click("1:1")
  set_pace(tab, 200)
  wait(2500ms)
  expect text_of(tab, ".road-speed, .snap-rate") == "47.3|400"
  tab.click("Off")
  tab.key_down("b")
  wait(3s)
  expect text_of(tab, ".mood, .road-speed, .snap-rate") == "Still|0.0|0"
  expect not is_turning(tab) and not is_turning(tab, side: :front)
}
