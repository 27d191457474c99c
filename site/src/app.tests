import test_tabs { becomes_true, css, wait }
import ./page_helpers {
  is_turning, open_page, pedal_button, rotation, set_pace, six_cards, text_of, wheel_angle,
}

with test_tabs

test "one click on the pedal spins the wheel, and the card stops it again" {
  tab = open_page()
  expect not is_turning(tab)
  tab.click(pedal_button)
  wait(1s)
  expect is_turning(tab)
  wait(12s)
  expect not is_turning(tab)
}

test "at 8 spokes a second the wheel makes a quarter turn, and the pedals a sixteenth" {
  tab = open_page()
  set_pace(tab, 8)
  expect tab.texts(css(".pace")) == ["8 spokes a second"]
  wait(1s)
  (wheel, crank) = (wheel_angle(tab), rotation(tab, ".near .arm"))
  wait(1s)
  expect (wheel_angle(tab) - wheel).is_near(90.0, 0.2)
  expect (rotation(tab, ".near .arm") - crank).is_near(22.5, 0.1)
}

test "P pedals and B brakes for as long as they're held" {
  tab = open_page()
  tab.key_down("p")
  wait(2s)
  expect tab.count(css(".primary.held")) == 1
  tab.key_up("p")
  expect tab.count(css(".held")) == 0 and is_turning(tab)
  tab.key_down("b")
  wait(1s)
  expect not is_turning(tab)
}

test "Ctrl+P doesn't pedal" {
  tab = open_page()
  tab.press("ctrl+p")
  expect not is_turning(tab)
}

test "a held button lets go when the focus moves on" {
  tab = open_page()
  tab.focus(pedal_button)
  tab.key_down("space")
  expect tab.count(css(".held")) == 1
  tab.press("tab")
  expect tab.count(css(".held")) == 0
}

test "a held button lets go when the pointer is lifted somewhere else" {
  tab = open_page()
  tab.hover(pedal_button)
  tab.pointer_down()
  tab.point_at(css("h1"), 5.0, 5.0)
  expect tab.count(css(".held")) == 1
  tab.pointer_up()
  expect tab.count(css(".held")) == 0
}

test "the page fits a phone" {
  tab = open_page()
  tab.resize(360, 740)
  expect not tab.overflows_horizontally(css("html"))
}

test "on a phone, Line up is all in view beside the belt, and can be pressed" {
  tab = open_page(address: six_cards)
  tab.resize(360, 740)
  tab.click("1:1")
  (button, belt) = (tab.bounding_box("Line up"), tab.bounding_box(css(".belt-choice")))
  panel = tab.bounding_box(css(".ride"))
  expect belt.x + belt.width <= button.x and button.x + button.width <= panel.x + panel.width
  tab.click("Line up")
  expect is_turning(tab, side: :front) and not tab.overflows_horizontally(css("html"))
}

test "with six cards at 1366 by 768, every panel is in view and no peg's tab covers another" {
  tab = open_page(address: six_cards)
  tab.resize(1366, 768)
  tab.click(each("Back", "Front"))
  for box in tab.bounding_boxes(css(".panel, .belt-choice, .belting > button, .mark")) {
    expect box.y >= 0.0 and box.y + box.height <= 768.0
  }

  boxes = tab.bounding_boxes(css(".mini, .peg-name"))
  expect boxes.size == 12 and not tab.overflows_horizontally(css("html"))
  for i, box in boxes { expect not boxes[..i].any(other => other.overlaps(box)) }
}

test "a hidden tab pauses the wheel" {
  tab = open_page()
  tab.press("p")
  wait(500ms)
  tab.hide()
  wait(1m)
  tab.show()
  wait(100ms)
  expect is_turning(tab)
}

test "a tab that's shown again doesn't make up the time that it was hidden" {
  tab = open_page()
  set_pace(tab, 4)
  wait(500ms)
  before = wheel_angle(tab)
  tab.hide()
  wait(10s)
  tab.show()
  wait(200ms)

  // It turns 45 degrees a second, and the whole gap counts as at most a tenth of one.
  expect 0.0 < wheel_angle(tab) - before < 14.0
}

test "the sound can be muted and unmuted" {
  tab = open_page()
  tab.click("Mute")
  tab.click("Unmute")
  expect tab.is_visible("Mute")
}

test "clicking about at random breaks nothing" {
  set_time_limit(120s)
  open_page().run_random_steps(40)
}

test "the brake turns the steady pace off" {
  tab = open_page()
  tab.click("Gallop")
  wait(500ms)
  tab.key_down("b")
  wait(300ms)
  tab.key_up("b")
  expect tab.texts(css(".pace")) == ["off"] and tab.value("Steady pace") == "0"
  wait(5s)
  expect not is_turning(tab)
}

test "a wheel that's braked just after a tap on the pedal stays stopped" {
  tab = open_page()
  tab.click("Slow motion")
  tab.press("p")
  wait(500ms)
  tab.key_down("b")
  wait(3s)
  expect text_of(tab, ".road-speed") == "0.0"
  tab.key_up("b")
  wait(2s)
  expect text_of(tab, ".road-speed") == "0.0"
}

// A screen reader's click is this quick, and so is a tap on a trackpad.
test "the quickest press of the brake still slows the wheel" {
  tab = open_page()
  tab.click("Take it off")
  tab.press("p")
  wait(1s)
  expect is_turning(tab)
  tab.click(css(".controls [aria-keyshortcuts=B]"))
  wait(200ms)
  expect not is_turning(tab)
}

test "a pattern that's picked while B is held plays once B is let go" {
  tab = open_page()
  tab.key_down("b")
  tab.click("Gallop")
  tab.key_repeat("b")
  tab.key_up("b")
  expect text_of(tab, ".pace") == "16 spokes a second"
  wait(200ms)
  expect is_turning(tab)
}

test "the first ride in README.md goes as it says" {
  set_time_limit(240s)
  figures = ".mood, .road-speed, .snap-rate"
  tab = open_page()
  expect text_of(tab, ".pegged") == "A♠" and text_of(tab, figures) == "Still|0.0|0"
  set_pace(tab, 8)
  wait(2s)
  expect text_of(tab, figures) == "Ticking|1.9|8" and tab.count(css(".mark.snap")) == 15

  tab.click("Clave")
  expect text_of(tab, ".pace, .count") == "8 spokes a second|10 of 32"
  tab.click("All in")
  set_pace(tab, 100)
  wait(2s)
  expect text_of(tab, figures) == "Buzzing|23.6|100"

  set_pace(tab, 0)
  for word in ["Fluttering", "Ticking", "Rocking back", "Still"] {
    expect becomes_true(7s, () => text_of(tab, ".mood") == word)
  }
}
