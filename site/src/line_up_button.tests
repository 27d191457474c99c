// These press Line up on the page. line_up.tests tries the same rules on the bike alone.
import test_tabs { becomes_true, css, wait }
import ./page_helpers {
  belt_of, choose_peg, hold_tyre, is_lining_up, is_turning, notches_early, number_in, open_page,
  peg_card, set_pace, text_of, wheel_angle,
}
import ./sides { Side }

with test_tabs

test "Line up turns only the front of a still bike, and a second press moves nothing" {
  tab = open_page()
  tab.click("1:1")
  expect notches_early(tab, 1.0, 1.0).is_near(656.0, 0.01)
  tab.click("Line up")
  wait(100ms)
  expect is_lining_up(tab) and belt_of(tab) == "1:1"
  wait(1900ms)
  expect not is_lining_up(tab) and notches_early(tab, 1.0, 1.0).is_near(0.0, 0.01)
  expect wheel_angle(tab) == 0.0 and text_of(tab, ".mood, .pace") == "Still|off"
  expect belt_of(tab) == "1:1" and tab.attribute("Undo", "aria-disabled") == "true"

  tab.click("Line up")
  expect not is_lining_up(tab) and not is_turning(tab, side: :front) and wheel_angle(tab) == 0.0
  peg_card(tab, "Fork")
  set_pace(tab, 8)
  wait(4500ms)
  expect text_of(tab, ".snap-rate") == "16" and notches_early(tab, 1.0, 1.0).is_near(0.0, 0.01)
}

test "Line up works by keyboard, and leaves Undo with the same change to take back" {
  tab = open_page()
  for target in ["Clave", "3:2"] { tab.click(target) }
  tab.press("tab")
  expect tab.is_focused("Line up")
  tab.press(each("enter", "space"))
  wait(2s)
  expect notches_early(tab, 3.0, 2.0).abs() < 2.0 and tab.is_focused("Line up")
  expect text_of(tab, ".pace, .count") == "8 spokes a second|10 of 32"
  tab.click("Undo")
  expect text_of(tab, ".pace, .count") == "off|32 of 32" and belt_of(tab) == "3:2"
}

test "at 3:2 and full speed, the back wheel keeps to 56.7 km/h while the front lines up" {
  set_time_limit(120s)
  tab = open_page()
  tab.click("3:2")
  set_pace(tab, 360)
  expect becomes_true(5s, () => text_of(tab, ".road-speed") == "56.7")
  tab.click("Line up")
  expect is_lining_up(tab)
  for _ in 0..40 {
    wait(50ms)
    expect number_in(tab, ".road-speed").is_near(56.7, 0.15) and belt_of(tab) == "3:2"
  }

  set_pace(tab, 8)
  expect becomes_true(5s, () => text_of(tab, ".road-speed") == "1.9")
  peg_card(tab, "Fork")
  wait(1500ms)
  expect text_of(tab, ".snap-rate") == "20" and notches_early(tab, 3.0, 2.0).abs() < 2.0
}

test "Line up needs a belt, and Off ends it for good" {
  set_time_limit(120s)
  tab = open_page()
  expect tab.is_disabled("Line up")
  for target in ["1:1", "Slow motion", "Line up"] { tab.click(target) }
  wait(50ms)
  expect is_lining_up(tab)
  for target in ["Off", "Slow motion"] { tab.click(target) }
  expect becomes_true(30s, () => not is_turning(tab, side: :front))
  set_pace(tab, 8)
  wait(500ms)
  expect belt_of(tab) == "Off" and tab.is_disabled("Line up")
  expect is_turning(tab) and not is_turning(tab, side: :front)
}

type Interruption = other_belt | tap_on_brake | touch(Side)

test "another belt, the brake or a hand on a tyre ends Line up, however quick it is" {
  interruption = each(Interruption.other_belt, :tap_on_brake, :touch(:back), :touch(:front))
  tab = open_page()
  for target in ["1:1", "Line up"] { tab.click(target) }
  wait(50ms)
  expect is_lining_up(tab)
  match interruption {
    :other_belt => tab.click("1:2")
    :tap_on_brake => tab.press("b")
    :touch(side) => {
      hold_tyre(tab, side)
      tab.pointer_up()
    }
  }

  expect not is_lining_up(tab)
  (belt, back_turns) = if interruption == :other_belt { ("1:2", 2.0) } else { ("1:1", 1.0) }
  early = notches_early(tab, 1.0, back_turns)
  set_pace(tab, 8)
  wait(2s)
  expect belt_of(tab) == belt and early.abs() > 100.0
  expect notches_early(tab, 1.0, back_turns).is_near(early, 1.0)
}

test "Line up does nothing while the brake is held, and works as soon as it's let go" {
  tab = open_page()
  tab.click("1:1")
  tab.key_down("b")
  tab.click("Line up")
  expect not is_lining_up(tab) and not is_turning(tab, side: :front)
  tab.key_up("b")
  tab.press("b")
  tab.click("Line up")
  wait(2s)
  expect notches_early(tab, 1.0, 1.0).is_near(0.0, 0.01)
}

test "pedalling, a new pace or the belt that's on doesn't end Line up" {
  tab = open_page()
  for target in ["1:1", "Line up", "1:1", "Gallop"] { tab.click(target) }
  tab.key_down("p")
  tab.point_at(css(".bike"), 544.0, 127.0)
  tab.pointer_down()
  expect is_lining_up(tab) and tab.count(css(".grabbed")) == 1
  wait(2s)
  expect notches_early(tab, 1.0, 1.0).is_near(0.0, 0.01)
}

test "a front wheel that's being lined up isn't said to be rocking" {
  tab = open_page()
  tab.click("Take it off")
  peg_card(tab, "Fork")
  for target in ["1:1", "Line up"] { tab.click(target) }
  for _ in 0..40 {
    wait(50ms)
    expect text_of(tab, ".mood") != "Rocking back"
  }

  expect text_of(tab, ".mood") == "Still" and number_in(tab, ".taken") > 50.0
}

test "a card that's pegged on the fork during Line up leaves a still back wheel where it was" {
  set_time_limit(120s)
  tab = open_page()
  choose_peg(tab, "Fork")
  for target in ["3:2", "Slow motion", "Line up"] { tab.click(target) }
  wait(1s)
  for target in ["Peg a card here", "Slow motion"] { tab.click(target) }
  wait(3s)
  expect not is_turning(tab) and not is_turning(tab, side: :front) and wheel_angle(tab) == 0.0
  expect not is_lining_up(tab) and notches_early(tab, 3.0, 2.0).abs() < 1.0
  set_pace(tab, 8)
  wait(2s)
  expect text_of(tab, ".snap-rate") == "20"
}

test "sliding and adding front cards during Line up leaves a still back wheel where it was" {
  set_time_limit(120s)
  tab = open_page()
  peg_card(tab, "Fork")
  tab.type("Slide it deeper", "1")
  for target in ["1:1", "Slow motion", "Line up"] { tab.click(target) }
  wait(1s)
  tab.type("Slide it deeper", "10")
  peg_card(tab, "Mudguard")
  tab.click("Slow motion")
  wait(3s)
  expect not is_turning(tab) and not is_turning(tab, side: :front) and wheel_angle(tab) == 0.0
  expect not is_lining_up(tab) and notches_early(tab, 1.0, 1.0).is_near(0.0, 0.01)
}

test "Line up does nothing while a tyre is held, and works once it's let go" {
  tab = open_page()
  tab.click("1:1")
  hold_tyre(tab, each(Side.all))
  tab.press_in("Line up", "enter")
  expect not becomes_true(500ms, () => is_lining_up(tab))
  tab.pointer_up()
  wait(1s)
  expect wheel_angle(tab) == 0.0 and wheel_angle(tab, side: :front) == 0.0
  tab.click("Line up")
  wait(2s)
  expect wheel_angle(tab) == 0.0 and tab.address().ends_with("_b2.3440")
}

test "Undo during Line up puts the front spokes back, and Line up still finishes" {
  set_time_limit(120s)
  tab = open_page()
  peg_card(tab, "Fork")
  for target in ["Front", "Clave", "1:1", "Slow motion"] { tab.click(target) }
  expect text_of(tab, ".remark") == "In slow motion, 40 times slower."
  tab.click("Line up")
  wait(1s)
  tab.click("Undo")
  expect text_of(tab, ".count") == "32 of 32" and is_lining_up(tab)
  tab.click("Slow motion")
  wait(3s)
  expect not is_turning(tab) and not is_turning(tab, side: :front) and wheel_angle(tab) == 0.0
  expect notches_early(tab, 1.0, 1.0).is_near(0.0, 0.01) and text_of(tab, ".pace") == "off"
}
