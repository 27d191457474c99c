import test_tabs { BrowserTab, becomes_true, css, wait }
import ./page_helpers {
  belt_of, choose_peg, flick, hold_tyre, is_lining_up, is_turning, notches_early, number_in,
  open_page, peg_card, set_pace, text_of, wheel_angle,
}
import ./sides { Side }

with test_tabs

// In spokes a second. The wheel has to make less than a turn in a tenth of a second.
fn speed_of(tab: BrowserTab, side: Side) -> F64 {
  before = wheel_angle(tab, side: side)
  wait(100ms)
  (wheel_angle(tab, side: side) - before).floor_mod(360.0) / 1.125
}

test "the belt starts off, and is drawn with its pulleys while it's on" {
  tab = open_page()
  expect text_of(tab, ".belt-choice button") == "Off|1:2|3:4|1:1|3:2"
  expect belt_of(tab) == "Off" and tab.count(css(".belt")) == 0
  tab.click("1:2")
  expect belt_of(tab) == "1:2" and tab.count(css(".belt .band")) == 1
  expect tab.attribute(css(".pulley:nth-child(1)"), "r") == "27"
  expect tab.attribute(css(".pulley:nth-child(2)"), "r") == "59"
  tab.click("Off")
  expect belt_of(tab) == "Off" and tab.count(css(".belt")) == 0
}

test "the keyboard chooses a belt, without putting on those that it passes" {
  tab = open_page()
  tab.focus("Steady pace")
  for _ in 0..4 { tab.press("tab") }
  expect belt_of(tab) == "Off"
  tab.press(each("enter", "space"))
  expect belt_of(tab) == "1:1" and tab.is_focused("1:1")
}

test "at 3:2 the snaps of both wheels are counted, and the back tops out at 56.7 km/h" {
  set_time_limit(120s)
  tab = open_page()
  peg_card(tab, "Fork")
  tab.click("3:2")
  for (pace, figures) in [
    (8, "Fluttering|1.9|20"), (100, "Buzzing|23.6|250"), (360, "Skipping|56.7|420"),
  ] {
    set_pace(tab, pace)
    wait(3500ms)
    expect text_of(tab, ".mood, .road-speed, .snap-rate") == figures
  }

  expect tab.count(css(".mark.snap")) == 32
  tab.click("Front")
  expect tab.count(css(".mark.snap")) == 16 and tab.count(css(".mark.skip")) == 16
}

test "a belt shares out a coasting wheel's speed, and moves neither wheel as it grips" {
  (belt, road_speed, front) =
    each(("1:1", "15.4", 65.0), ("1:2", "24.6", 52.0), ("3:2", "9.5", 60.0))
  tab = open_page()
  tab.click("Take it off")
  set_pace(tab, 130)
  wait(2s)
  set_pace(tab, 0)
  angle = wheel_angle(tab)
  tab.click(belt)
  tab.click("Off")
  expect text_of(tab, ".road-speed") == road_speed
  expect wheel_angle(tab) == angle and wheel_angle(tab, side: :front) == 0.0
  expect speed_of(tab, :front).is_near(front, 1.0)
}

test "a wheel that the belt starts isn't said to be rocking" {
  tab = open_page()
  flick(tab, :front)
  wait(100ms)
  tab.click("1:1")
  wait(200ms)
  expect text_of(tab, ".mood") == "Ticking"
}

test "a hand on the front tyre turns the back wheel by the belt's ratio" {
  tab = open_page()
  tab.click("1:2")
  tab.point_at(css(".bike"), 412.0, 225.0)
  tab.pointer_down()
  tab.point_at(css(".bike"), 412.0, 375.0)
  wait(1s)
  front = wheel_angle(tab, side: :front)
  expect front.is_near(45.0, 3.0) and wheel_angle(tab).is_near(2.0 * front, 0.2)
}

test "the front tyre holds both belted wheels, and its card rocks both back" {
  set_time_limit(120s)
  tab = open_page()
  tab.click("Take it off")
  peg_card(tab, "Fork")
  tab.type("Slide it deeper", "10")
  tab.click("1:1")
  set_pace(tab, 8)
  wait(500ms)
  hold_tyre(tab, :front)
  wait(200ms)
  expect not is_turning(tab) and not is_turning(tab, side: :front)
  tab.pointer_up()
  wait(500ms)
  expect speed_of(tab, :back).is_near(8.0, 0.1) and speed_of(tab, :front).is_near(8.0, 0.1)

  set_pace(tab, 0)
  expect becomes_true(20s, () => text_of(tab, ".mood") == "Rocking back")
  furthest = wheel_angle(tab)
  wait(300ms)
  expect 1.0 < (furthest - wheel_angle(tab)).floor_mod(360.0) < 11.25
  expect wheel_angle(tab, side: :front) == wheel_angle(tab)

  tab.click("Off")
  set_pace(tab, 8)
  hold_tyre(tab, :front)
  wait(500ms)
  expect speed_of(tab, :back).is_near(8.0, 0.1) and not is_turning(tab, side: :front)
}

test "in slow motion, neither wheel moves by itself" {
  tab = open_page()
  peg_card(tab, "Fork")
  tab.click("Slow motion")
  wait(5s)
  for (side, peg) in [(Side.back, "Seat stay"), (Side.front, "Fork")] {
    choose_peg(tab, peg)
    expect wheel_angle(tab, side: side) == 0.0 and text_of(tab, ".taken") == "0.0 mJ"
  }
}

test "a brake that's held stops both wheels from speed, with the belt off" {
  set_time_limit(120s)
  tab = open_page()
  peg_card(tab, "Fork")
  tab.click("1:1")
  set_pace(tab, 200)
  wait(2500ms)
  expect text_of(tab, ".road-speed, .snap-rate") == "47.3|400"
  tab.click("Off")
  tab.key_down("b")
  wait(3s)
  expect text_of(tab, ".mood, .road-speed, .snap-rate") == "Still|0.0|0"
  expect not is_turning(tab) and not is_turning(tab, side: :front)
}

test "Line up turns only the front of a still bike, and a second press moves nothing" {
  tab = open_page()
  tab.click("1:1")
  expect notches_early(tab, 1.0, 1.0).is_near(656.0, 0.01)
  tab.click("Line up")
  wait(100ms)
  expect is_lining_up(tab) and belt_of(tab) == "1:1"
  wait(1900ms)
  expect not is_lining_up(tab) and notches_early(tab, 1.0, 1.0).is_near(0.0, 0.01)
  expect wheel_angle(tab) == 0.0 and text_of(tab, ".mood, .pace") == "Still|off"
  expect belt_of(tab) == "1:1" and tab.attribute("Undo", "aria-disabled") == "true"

  tab.click("Line up")
  expect not is_lining_up(tab) and not is_turning(tab, side: :front) and wheel_angle(tab) == 0.0
  peg_card(tab, "Fork")
  set_pace(tab, 8)
  wait(4500ms)
  expect text_of(tab, ".snap-rate") == "16" and notches_early(tab, 1.0, 1.0).is_near(0.0, 0.01)
}

test "Line up works by keyboard, and leaves Undo with the same change to take back" {
  tab = open_page()
  for target in ["Clave", "3:2"] { tab.click(target) }
  tab.press("tab")
  expect tab.is_focused("Line up")
  tab.press(each("enter", "space"))
  wait(2s)
  expect notches_early(tab, 3.0, 2.0).abs() < 2.0 and tab.is_focused("Line up")
  expect text_of(tab, ".pace, .count") == "8 spokes a second|10 of 32"
  tab.click("Undo")
  expect text_of(tab, ".pace, .count") == "off|32 of 32" and belt_of(tab) == "3:2"
}

test "at 3:2 and full speed, the back wheel keeps to 56.7 km/h while the front lines up" {
  set_time_limit(120s)
  tab = open_page()
  tab.click("3:2")
  set_pace(tab, 360)
  expect becomes_true(5s, () => text_of(tab, ".road-speed") == "56.7")
  tab.click("Line up")
  expect is_lining_up(tab)
  for _ in 0..40 {
    wait(50ms)
    expect number_in(tab, ".road-speed").is_near(56.7, 0.15) and belt_of(tab) == "3:2"
  }

  set_pace(tab, 8)
  expect becomes_true(5s, () => text_of(tab, ".road-speed") == "1.9")
  peg_card(tab, "Fork")
  wait(1500ms)
  expect text_of(tab, ".snap-rate") == "20" and notches_early(tab, 3.0, 2.0).abs() < 2.0
}

test "Line up needs a belt, and Off ends it for good" {
  set_time_limit(120s)
  tab = open_page()
  expect tab.is_disabled("Line up")
  for target in ["1:1", "Slow motion", "Line up"] { tab.click(target) }
  wait(50ms)
  expect is_lining_up(tab)
  for target in ["Off", "Slow motion"] { tab.click(target) }
  expect becomes_true(30s, () => not is_turning(tab, side: :front))
  set_pace(tab, 8)
  wait(500ms)
  expect belt_of(tab) == "Off" and tab.is_disabled("Line up")
  expect is_turning(tab) and not is_turning(tab, side: :front)
}

type Interruption = other_belt | tap_on_brake | touch(Side)

test "another belt, the brake or a hand on a tyre ends Line up, however quick it is" {
  interruption = each(Interruption.other_belt, :tap_on_brake, :touch(:back), :touch(:front))
  tab = open_page()
  for target in ["1:1", "Line up"] { tab.click(target) }
  wait(50ms)
  expect is_lining_up(tab)
  match interruption {
    :other_belt => tab.click("1:2")
    :tap_on_brake => tab.press("b")
    :touch(side) => {
      hold_tyre(tab, side)
      tab.pointer_up()
    }
  }

  expect not is_lining_up(tab)
  (belt, back_turns) = if interruption == :other_belt { ("1:2", 2.0) } else { ("1:1", 1.0) }
  early = notches_early(tab, 1.0, back_turns)
  set_pace(tab, 8)
  wait(2s)
  expect belt_of(tab) == belt and early.abs() > 100.0
  expect notches_early(tab, 1.0, back_turns).is_near(early, 1.0)
}

test "Line up does nothing while the brake is held, and works as soon as it's let go" {
  tab = open_page()
  tab.click("1:1")
  tab.key_down("b")
  tab.click("Line up")
  expect not is_lining_up(tab) and not is_turning(tab, side: :front)
  tab.key_up("b")
  tab.press("b")
  tab.click("Line up")
  wait(2s)
  expect notches_early(tab, 1.0, 1.0).is_near(0.0, 0.01)
}

test "pedalling, a new pace or the belt that's on doesn't end Line up" {
  tab = open_page()
  for target in ["1:1", "Line up", "1:1", "Gallop"] { tab.click(target) }
  tab.key_down("p")
  tab.point_at(css(".bike"), 544.0, 127.0)
  tab.pointer_down()
  expect is_lining_up(tab) and tab.count(css(".grabbed")) == 1
  wait(2s)
  expect notches_early(tab, 1.0, 1.0).is_near(0.0, 0.01)
}

test "a front wheel that's being lined up isn't said to be rocking" {
  tab = open_page()
  tab.click("Take it off")
  peg_card(tab, "Fork")
  for target in ["1:1", "Line up"] { tab.click(target) }
  for _ in 0..40 {
    wait(50ms)
    expect text_of(tab, ".mood") != "Rocking back"
  }

  expect text_of(tab, ".mood") == "Still" and number_in(tab, ".taken") > 50.0
}

test "a card that's pegged on the fork during Line up leaves a still back wheel where it was" {
  set_time_limit(120s)
  tab = open_page()
  choose_peg(tab, "Fork")
  for target in ["3:2", "Slow motion", "Line up"] { tab.click(target) }
  wait(1s)
  for target in ["Peg a card here", "Slow motion"] { tab.click(target) }
  wait(3s)
  expect not is_turning(tab) and not is_turning(tab, side: :front) and wheel_angle(tab) == 0.0
  expect not is_lining_up(tab) and notches_early(tab, 3.0, 2.0).abs() < 1.0
  set_pace(tab, 8)
  wait(2s)
  expect text_of(tab, ".snap-rate") == "20"
}

test "so does sliding a front card deeper then, and pegging on another" {
  set_time_limit(120s)
  tab = open_page()
  peg_card(tab, "Fork")
  tab.type("Slide it deeper", "1")
  for target in ["1:1", "Slow motion", "Line up"] { tab.click(target) }
  wait(1s)
  tab.type("Slide it deeper", "10")
  peg_card(tab, "Mudguard")
  tab.click("Slow motion")
  wait(3s)
  expect not is_turning(tab) and not is_turning(tab, side: :front) and wheel_angle(tab) == 0.0
  expect not is_lining_up(tab) and notches_early(tab, 1.0, 1.0).is_near(0.0, 0.01)
}

test "Line up does nothing while a tyre is held, and works once it's let go" {
  tab = open_page()
  tab.click("1:1")
  hold_tyre(tab, each(Side.all))
  tab.press_in("Line up", "enter")
  expect not becomes_true(500ms, () => is_lining_up(tab))
  tab.pointer_up()
  wait(1s)
  expect wheel_angle(tab) == 0.0 and wheel_angle(tab, side: :front) == 0.0
  tab.click("Line up")
  wait(2s)
  expect wheel_angle(tab) == 0.0 and tab.address().ends_with("_b2.3440")
}

test "Undo during Line up puts the front spokes back, and Line up still finishes" {
  set_time_limit(120s)
  tab = open_page()
  peg_card(tab, "Fork")
  for target in ["Front", "Clave", "1:1", "Slow motion"] { tab.click(target) }
  expect text_of(tab, ".remark") == "In slow motion, 40 times slower."
  tab.click("Line up")
  wait(1s)
  tab.click("Undo")
  expect text_of(tab, ".count") == "32 of 32" and is_lining_up(tab)
  tab.click("Slow motion")
  wait(3s)
  expect not is_turning(tab) and not is_turning(tab, side: :front) and wheel_angle(tab) == 0.0
  expect notches_early(tab, 1.0, 1.0).is_near(0.0, 0.01) and text_of(tab, ".pace") == "off"
}
