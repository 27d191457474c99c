import test_tabs { becomes_true, css, wait }
import ./page_helpers { choose_peg, flick, open_page, peg_card, set_pace, text_of, wheel_angle }

with test_tabs

test "the close-up shows the spokes by the chosen peg, and which are missing" {
  tab = open_page()

  // Those that haven't reached the card are drawn first, since they go under it.
  expect text_of(tab, ".passing text") == "22|23|24|19|20|21"
  choose_peg(tab, "Rack back")
  tab.click("Spoke 29")
  expect text_of(tab, ".passing text") == "29|30|31|32|26|27|28"
  expect text_of(tab, ".passing:has(.hole) text") == "29" and tab.count(css(".stock")) == 0
}

test "dragging a spoke past the card bends it, and then snaps it once" {
  tab = open_page()
  straight = tab.attribute(css(".edge"), "d")
  tab.point_at(css(".close-up"), -80.0, 128.0)
  tab.pointer_down()
  tab.point_at(css(".close-up"), 0.0, 128.0)
  wait(1s)
  expect tab.attribute(css(".edge"), "d") != straight and tab.count(css(".mark.snap")) == 0
  tab.point_at(css(".close-up"), 50.0, 128.0)
  wait(1s)
  expect tab.count(css(".mark.snap")) == 1
}

test "the close-up of a front peg shows and drags the front wheel" {
  tab = open_page()
  tab.click("Spoke 27")
  peg_card(tab, "Fork")
  expect text_of(tab, ".passing text") == "27|28|29|24|25|26" and tab.count(css(".hole")) == 0
  tab.point_at(css(".close-up"), -80.0, 128.0)
  tab.pointer_down()
  tab.point_at(css(".close-up"), 100.0, 128.0)
  expect becomes_true(1s, () => tab.count(css(".burst")) == 1)
  wait(1s)

  // Those 180 units of the picture are 300 notches.
  expect wheel_angle(tab, side: :front).is_near(26.4, 3.0) and wheel_angle(tab) == 0.0
}

test "slow motion slows the front wheel too" {
  tab = open_page()
  flick(tab, :front)
  tab.click("Slow motion")
  wait(100ms)
  before = wheel_angle(tab, side: :front)
  wait(1s)
  expect 1.0 < wheel_angle(tab, side: :front) - before < 10.0
}

test "slow motion is forty times slower" {
  tab = open_page()
  set_pace(tab, 32)
  wait(1s)
  tab.click("Slow motion")
  wait(100ms)
  before = wheel_angle(tab)
  wait(2s)
  expect (wheel_angle(tab) - before).floor_mod(360.0).is_near(18.0, 0.2)
}

test "pedalling in slow motion speeds the wheel up on a fast screen too" {
  tab = open_page()
  tab.click("Take it off")
  tab.click("Slow motion")
  tab.set_frame_rate(120)
  tab.key_down("p")
  wait(3s)

  // That's 75 ms for the bike, in which the pedals go from 1,000 notches a second to 1,124.
  expect text_of(tab, ".road-speed") == "2.1"
}

test "slow motion keeps the same time on any screen" {
  set_time_limit(120s)
  tab = open_page()
  set_pace(tab, 32)
  wait(1s)
  tab.click("Slow motion")
  tab.set_frame_rate(each(75, 144, 165, 240))
  wait(100ms)
  before = wheel_angle(tab)
  wait(1s)
  expect (wheel_angle(tab) - before).floor_mod(360.0).is_near(9.0, 0.2)
}
