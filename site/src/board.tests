import test_tabs { BrowserTab, css, wait }
import ./bike_helpers { all_in, clave }
import ./page_helpers { flick, is_turning, open_page, peg_card, set_pace, text_of }

with test_tabs

// An x for each spoke whose button has something that matches `selector`, and a dot for the rest.
fn read_row(tab: BrowserTab, selector: Str) -> Text {
  List
    .filled_by(32, spoke => {
      if tab.count(css(".spoke-button:nth-child({spoke + 1}){selector}")) == 1 { "x" } else { "." }
    })
    .join("")
}

test "a spoke that's pulled out leaves the wheel and leaves a gap, until it's put back" {
  tab = open_page()
  tab.click("Spoke 1")
  tab.click("Spoke 6")
  expect tab.texts(css(".count")) == ["30 of 32"] and tab.count(css(".back-wheel .spoke")) == 30
  expect tab.count(css(".back-wheel > :is(:nth-child(1), :nth-child(6)) .spoke")) == 0
  set_pace(tab, 32)
  wait(1500ms)
  expect read_row(tab, " .snap") == ".xxxx.xxxxxxxxxxxxxxxxxxxxxxxxxx"

  tab.click("Spoke 6")
  tab.click("Spoke 32")
  wait(1100ms)
  expect read_row(tab, " .snap") == ".xxxxxxxxxxxxxxxxxxxxxxxxxxxxxx."
  tab.click("All in")
  expect tab.texts(css(".count")) == ["32 of 32"]
}

test "a pattern pulls its spokes and sets its pace" {
  tab = open_page()
  tab.click("Clave")
  expect read_row(tab, "[aria-pressed=true]") == clave
  expect tab.texts(css(".pace")) == ["8 spokes a second"]
  tab.click("Spoke 2")
  expect tab.count(css(".patterns [aria-pressed=true]")) == 0
}

test "each pattern shows as the chosen one" {
  tab = open_page()
  for pattern in Pattern.all {
    tab.click(pattern.label)
    expect tab.texts(css(".patterns [aria-pressed=true]")) == [pattern.label]
  }
}

test "at top speed the first card skips every other spoke" {
  tab = open_page()
  set_pace(tab, 360)
  wait(3500ms)
  expect tab.count(css(".mark.snap")) == 16 and tab.count(css(".mark.skip")) == 16
  expect not read_row(tab, " .skip").contains("xx")
}

test "Random gives another pattern each time" {
  tab = open_page()
  tab.click("Random")
  first = read_row(tab, "[aria-pressed=true]")
  tab.click("Random")
  expect first.contains("x") and first.contains(".")
  expect read_row(tab, "[aria-pressed=true]") != first
}

test "a slow pattern after a fast one is soon at its own pace" {
  tab = open_page()
  tab.click("V-twin")
  wait(1500ms)
  tab.click("Heartbeat")
  wait(1500ms)
  expect tab.texts(css(".road-speed")) == ["2.4"]
}

test "each card has its own row, which lights the spoke that it met last" {
  tab = open_page(address: "/?bike={all_in}_0.6.0_3.1.0")
  set_pace(tab, 4)

  // That's about 450 notches. The seat stay is just past spoke 22, and the rack is at spoke 29.
  wait(900ms)
  expect read_row(tab, " .snap:nth-of-type(1)") == ".....................xxx........"
  expect read_row(tab, " .snap:nth-of-type(2)") == "............................xxxx"
  expect read_row(tab, " .latest") == ".......................x.......x"
}

fn spokes_in(tab: BrowserTab) -> Text { read_row(tab, "[aria-pressed=true]") }

fn can_undo(tab: BrowserTab) -> Bool { tab.attribute("Undo", "aria-disabled") != "true" }

test "Undo takes back each pattern with its pace, and then a spoke without one" {
  tab = open_page()
  for spoke in [2, 3, 5, 9] { tab.click("Spoke {spoke}") }
  set_pace(tab, 8)
  tab.click("Gallop")
  tab.click("V-twin")
  tab.click("Undo")
  expect spokes_in(tab) == "xxx.....xxx.....xxx.....xxx....."
  expect text_of(tab, ".pace") == "16 spokes a second"
  tab.click("Undo")
  expect spokes_in(tab) == "x..x.xxx.xxxxxxxxxxxxxxxxxxxxxxx"
  expect text_of(tab, ".count, .pace") == "8 spokes a second|28 of 32"
  tab.click("Undo")
  expect spokes_in(tab) == "x..x.xxxxxxxxxxxxxxxxxxxxxxxxxxx"
  expect text_of(tab, ".pace") == "8 spokes a second"
}

test "taking back a pattern doesn't start a wheel that has been braked" {
  tab = open_page()
  set_pace(tab, 4)
  tab.click("Clave")
  wait(500ms)
  tab.key_down("b")
  wait(500ms)
  expect not is_turning(tab)
  tab.key_up("b")
  tab.click("Undo")
  expect spokes_in(tab) == all_in and text_of(tab, ".pace") == "off"
}

test "taking back a pattern turns the pace off again, unless another has been chosen since" {
  tab = open_page()
  tab.click("Clave")
  tab.click("Undo")
  expect spokes_in(tab) == all_in and text_of(tab, ".pace") == "off"
  tab.click("Clave")
  set_pace(tab, 20)
  tab.click("Undo")
  expect spokes_in(tab) == all_in and text_of(tab, ".pace") == "20 spokes a second"
}

test "a pattern whose spokes are already in sets its pace, but leaves nothing to undo" {
  tab = open_page(address: "/?bike={clave}_0.6.0")
  tab.click("Clave")
  expect not can_undo(tab) and text_of(tab, ".pace") == "8 spokes a second"
}

test "the wheel slows to a pace that Undo brings back" {
  tab = open_page()
  tab.click("Heartbeat")
  tab.click("V-twin")
  wait(1500ms)
  tab.click("Undo")
  wait(1500ms)
  expect text_of(tab, ".road-speed") == "2.4"
}

test "Undo leaves a card's settings alone, and clears the dot of a spoke that it pulls" {
  tab = open_page(address: "/?bike={clave}_0.6.0")
  tab.click("All in")
  tab.type("Slide it deeper", "3")
  tab.type("Fold it stiffer", "2")
  tab.click("Fresh card")
  set_pace(tab, 32)
  wait(1500ms)
  expect read_row(tab, " .snap") == all_in
  tab.click("Undo")
  expect read_row(tab, " .snap") == clave and text_of(tab, ".depth, .folds") == "3 mm|2 folds"
}

test "after a link to Clave, 100 presses of Undo take back 100 of Random" {
  set_time_limit(120s)
  tab = open_page(address: "/?bike={clave}_0.6.0")
  expect not can_undo(tab)

  // A whole click would wake the sound, which takes the test to Chromium and is far slower.
  for _ in 0..100 { tab.fire_event("Random", "click") }
  for _ in 0..100 {
    expect can_undo(tab)
    tab.fire_event("Undo", "click")
  }

  expect spokes_in(tab) == clave and text_of(tab, ".pace") == "off" and not can_undo(tab)
}

test "the last Undo keeps the focus, and a press after that does nothing" {
  tab = open_page()
  tab.click("Spoke 1")
  tab.focus("Undo")
  for _ in 0..2 {
    tab.press("enter")
    wait(100ms)
    expect spokes_in(tab) == all_in and not can_undo(tab) and tab.is_focused("Undo")
  }

  tab.press("tab")
  expect tab.is_focused("Spoke 1")
}

test "there's nothing to undo after a reload" {
  tab = open_page()
  tab.click("Spoke 1")
  wait(400ms)
  expect can_undo(tab)
  tab.reload()
  expect text_of(tab, ".count") == "31 of 32" and not can_undo(tab)
}

test "Undo is in view beside Random on a narrow screen" {
  tab = open_page()
  for width in [360, 320, 580] {
    tab.resize(width, 740)
    (random, undo) = (tab.bounding_box("Random"), tab.bounding_box("Undo"))
    board = tab.bounding_box(css(".board"))
    expect undo.y == random.y and 0.0 < undo.x - (random.x + random.width) < 10.0
    expect undo.x + undo.width <= board.x + board.width <= F64(width)
    expect not tab.overflows_horizontally(css("html"))
  }
}

test "Ctrl+Z or Cmd+Z takes back a change, and the address follows" {
  tab = open_page()
  expect not can_undo(tab)
  tab.click("All in")
  expect not can_undo(tab)
  tab.click("Spoke 1")
  wait(400ms)
  expect can_undo(tab) and tab.address().starts_with("/?bike=.x")
  tab.press(each("ctrl+z", "meta+z"))
  expect spokes_in(tab) == all_in and not can_undo(tab)
  wait(1s)
  tab.reload()
  expect spokes_in(tab) == all_in
}

test "Ctrl+Z works from a slider, and Z with other keys does nothing" {
  tab = open_page()
  tab.click("Spoke 1")
  tab.focus("Steady pace")
  for key in ["z", "ctrl+shift+z", "meta+shift+z", "ctrl+alt+z"] { tab.press(key) }
  expect text_of(tab, ".count") == "31 of 32"
  tab.press("ctrl+z")
  expect text_of(tab, ".count") == "32 of 32"
}

test "a Ctrl+Z that's held down takes back one change" {
  tab = open_page()
  for spoke in 1..=3 { tab.click("Spoke {spoke}") }
  tab.key_down("ctrl")
  tab.key_down("z")
  tab.key_repeat("z")
  expect text_of(tab, ".count") == "30 of 32"
}

fn board_side(tab: BrowserTab) -> Text { text_of(tab, ".sides [aria-pressed=true]") }

test "a spoke, a pattern, Random and All in change only the wheel that the board shows" {
  tab = open_page(address: "/?bike={clave}_0.6.0")
  expect board_side(tab) == "Back"
  tab.click("Front")
  expect board_side(tab) == "Front" and spokes_in(tab) == all_in
  for (target, count) in [("Spoke 2", 31), ("Gallop", 12), ("All in", 32)] {
    tab.click(target)
    expect text_of(tab, ".count") == "{count} of 32"
      and tab.count(css(".front-wheel .spoke")) == count
  }

  tab.click("Random")
  front = spokes_in(tab)
  tab.click("Back")
  expect front != all_in and spokes_in(tab) == clave and tab.count(css(".back-wheel .spoke")) == 10
  tab.click("All in")
  tab.click("Front")
  expect spokes_in(tab) == front
}

test "a pattern on the front leaves the pace alone, and so does taking it back" {
  tab = open_page()
  tab.click("Clave")
  tab.click("Front")
  tab.click(each("Clave", "V-twin"))
  expect text_of(tab, ".pace") == "8 spokes a second"
  tab.click("Undo")
  expect spokes_in(tab) == all_in and text_of(tab, ".pace") == "8 spokes a second"
}

test "each wheel has its own rows of dots, which the other's gaps don't clear" {
  tab = open_page()
  peg_card(tab, "Fork")
  peg_card(tab, "Mudguard")
  set_pace(tab, 32)
  wait(1500ms)
  tab.click("Front")
  expect tab.count(css(".mark")) == 64 and tab.count(css(".mark.snap")) == 0
  tab.click("Clave")
  flick(tab, :front)
  wait(5s)
  expect read_row(tab, " .snap:nth-of-type(1)") == clave
    and read_row(tab, " .snap:nth-of-type(2)") == clave
  tab.click("Gallop")
  tab.click("Back")
  expect tab.count(css(".mark")) == 32 and read_row(tab, " .snap") == all_in
}

test "Undo turns the board to each wheel that it changes, and leaves the belt alone" {
  tab = open_page()
  for target in ["Spoke 3", "Front", "Clave", "Back"] { tab.click(target) }
  expect text_of(tab, ".pace") == "off"
  tab.click("Slow motion")
  tab.click("1:1")
  for side in ["Front", "Back"] {
    tab.click("Undo")
    expect board_side(tab) == side and spokes_in(tab) == all_in
  }

  expect tab.attribute("1:1", "aria-pressed") == "true" and not can_undo(tab)
}

test "Undo reaches back 100 changes over both wheels together, and turns the board to each" {
  set_time_limit(120s)
  tab = open_page()
  tab.fire_event("Spoke 1", "click")
  sides = List.filled_by(100, i => if i % 3 == 0 { "Front" } else { "Back" })
  for side in sides {
    tab.fire_event(side, "click")
    tab.fire_event("Random", "click")
  }

  for side in reverse sides {
    expect can_undo(tab)
    tab.fire_event("Undo", "click")
    expect board_side(tab) == side
  }

  expect spokes_in(tab) == all_in and not can_undo(tab)
  tab.fire_event("Back", "click")
  expect spokes_in(tab) == "." + all_in[1..]
}

// This finds the controls on the page, so it also tries any that's added later.
test "no control makes Undo forget" {
  set_time_limit(120s)
  tab = open_page()
  tab.click("Spoke 3")
  buttons = tab.texts(css("button:not(.spoke-button, .patterns *, .dealing *)"))
  expect buttons.has("Front") and buttons.has("3:2")
  for text in buttons { tab.click(css("button", text: text)) }
  for target in ["Peg a card here", "Fresh card", "Slow motion"] { tab.click(target) }
  for slider in ["Steady pace", "Slide it deeper", "Fold it stiffer"] { tab.type(slider, "2") }
  tab.click("Take it off")
  tab.click("Undo")
  expect board_side(tab) == "Back" and spokes_in(tab) == all_in and not can_undo(tab)
}
