import test_tabs { BrowserTab, css, wait }
import ./bike_helpers { all_in, clave }
import ./page_helpers {
  choose_peg, notches_early, open_page, peg_card, set_pace, text_of, wheel_angle,
}

with test_tabs

test "the spokes and the cards last through a reload" {
  tab = open_page()
  tab.click("Spoke 2")
  tab.type("Fold it stiffer", "3")
  wait(400ms)
  tab.reload()
  expect text_of(tab, ".count, .depth, .folds") == "31 of 32|6 mm|3 folds"
  expect tab.attribute("Spoke 2", "aria-pressed") == "false"
}

test "a link that's copied right after a change has that change" {
  tab = open_page()
  tab.click("Clave")
  choose_peg(tab, "Rack back")
  tab.click("Peg a card here")
  tab.click("Copy link")
  expect (tab.copied() else "").ends_with("/?bike={clave}_0.6.0_3.6.0")
}

test "a link opens with its own spokes and cards" {
  tab = open_page(address: "/?bike={clave}_2.10.1")
  expect text_of(tab, ".count, .depth, .folds") == "10 of 32|10 mm|1 fold"
  expect text_of(tab, "[aria-selected=true] .peg-name") == "Rack front"
  expect tab.count(css(".pegged")) == 1
}

test "a link's first card is the chosen one and the ace, and the address is tidied" {
  tab = open_page(address: "/?bike={all_in}-{all_in}_4.9.1_0.6.0_b0.2180")
  expect text_of(tab, "[aria-selected=true] .peg-name") == "Fork"
  expect tab.name_of(css("[aria-selected=true] .mini")) == "ace of spades"
  expect text_of(tab, ".depth, .folds") == "9 mm|1 fold"
  expect text_of(tab, ".belt-choice [aria-pressed=true], .deck-size") == "1:2|50 left in the deck"
  wait(400ms)
  expect tab.address() == "/?bike={all_in}_0.6.0_4.9.1_b0.132"
}

test "a bike with no cards still has none after a reload" {
  tab = open_page()
  tab.click("Take it off")
  wait(400ms)
  tab.reload()
  expect tab.count(css(".pegged")) == 0 and tab.is_visible("Nothing is pegged here.")
}

test "a damaged link says so, and gives the usual bike" {
  tab = open_page(address: "/?bike={clave}_2.99.1")
  expect tab.is_visible("That link is damaged, so here's a new bike.")
  expect text_of(tab, ".count, .depth") == "32 of 32|6 mm"
}

test "a quick run of changes lasts through a reload" {
  tab = open_page()
  wait(1s)
  for spoke in 1..=8 {
    tab.click("Spoke {spoke}")
    wait(250ms)
  }

  tab.reload()
  expect text_of(tab, ".count") == "24 of 32"
}

test "at any pace, the address lacks no change that's over a third of a second old" {
  pause_ms = each(50, 120, 200, 290, 310, 400)
  tab = open_page()
  for spoke in 1..=10 {
    // A whole click would wake the sound, which takes the test to Chromium and is far slower.
    tab.fire_event("Spoke {spoke}", "click")
    wait(Duration.from_ms(pause_ms))
    old_changes = spoke - 333 / pause_ms
    if old_changes > 0 {
      expect tab.address().starts_with("/?bike={".".repeat(old_changes)}")
    }
  }
}

test "neither a change nor its undoing is a step for Back" {
  tab = open_page(address: "/?bike={clave}_0.6.0")
  tab.visit("/")
  for target in ["Spoke 1", "Spoke 2", "Undo"] {
    tab.fire_event(target, "click")
    wait(400ms)
  }

  expect tab.address() == "/?bike=.{"x".repeat(31)}_0.6.0"
  tab.back()
  expect tab.address() == "/?bike={clave}_0.6.0"
}

test "a link from before the belt opens with a full, bare front wheel" {
  tab = open_page(address: "/?bike={clave}_0.6.0_3.9.2")
  expect text_of(tab, ".patterns [aria-pressed=true], .belt-choice [aria-pressed=true]")
    == "Off|Clave"
  expect text_of(tab, "[role=tab]:not(:has(.vacant)) .peg-name") == "Seat stay|Rack back"
  choose_peg(tab, "Rack back")
  expect text_of(tab, ".depth, .folds") == "9 mm|2 folds"
  tab.click("Front")
  expect text_of(tab, ".count") == "32 of 32" and tab.count(css(".mark, .belt")) == 0
  wait(400ms)
  expect tab.address() == "/?bike={clave}_0.6.0_3.9.2"
}

test "the front spokes and cards and the belt last through a reload" {
  tab = open_page()
  for target in ["Front", "Clave", "3:2"] { tab.click(target) }
  peg_card(tab, "Mudguard")
  tab.type("Fold it stiffer", "2")
  wait(400ms)
  tab.reload()
  expect tab.address() == "/?bike={all_in}-{clave}_0.6.0_5.6.2_b3.0"
  tab.click("Front")
  choose_peg(tab, "Mudguard")
  expect text_of(tab, ".belt-choice [aria-pressed=true], .count, .folds") == "3:2|10 of 32|2 folds"
}

// Rides at a pace of 8 for the four turns that 3:4 repeats in. Each time the back wheel passes its
// start, this notes how many milliseconds the front one is past its own.
fn groove(tab: BrowserTab) -> List<F64> {
  set_pace(tab, 8)
  wait(500ms)
  List
    .filled_by(4, _ => {
      wait(4s)
      front = wheel_angle(tab, side: :front) - 0.75 * wheel_angle(tab)
      front.floor_mod(360.0) / 67.5 * 1000.0
    })
    .sorted_by(ms => ms.to_int_clamped())
}

test "a friend who opens a belted link hears the wheels fall against each other as they did" {
  set_time_limit(120s)
  tab = open_page()
  tab.click("Gallop")
  wait(700ms)
  for target in ["Front", "Clave"] { tab.click(target) }
  peg_card(tab, "Fork")
  tab.point_at(css(".bike"), 412.0, 225.0)
  tab.pointer_down()
  tab.point_at(css(".bike"), 412.0, 330.0)
  wait(1s)
  tab.pointer_up()
  tab.click("3:4")
  first = groove(tab)
  tab.click("Copy link")
  (_, code) = (tab.copied() else "").cut_text("/?bike=")
  tab.close()

  friend = open_page(address: "/?bike={code else ""}")
  expect text_of(friend, ".belt-choice [aria-pressed=true], .count") == "3:4|12 of 32"
  expect wheel_angle(friend, side: :front) > 1.0
  for i, ms in groove(friend) { expect ms.is_near(first[i], 10.0) }
}

test "a link keeps lined-up wheels in step, from the moment of the press" {
  set_time_limit(120s)
  tab = open_page()
  for target in ["1:1", "Clave", "Front", "Clave", "Line up"] { tab.click(target) }
  wait(each(0s, 2s))
  peg_card(tab, "Fork")
  tab.click("Copy link")
  expect (tab.copied() else "").ends_with("/?bike={clave}-{clave}_0.6.0_4.6.0_b2.3440")
  tab.close()

  friend = open_page(address: "/?bike={clave}-{clave}_0.6.0_4.6.0_b2.3440")
  set_pace(friend, 8)
  wait(1s)
  expect wheel_angle(friend) > 80.0 and notches_early(friend, 1.0, 1.0).is_near(0.0, 0.01)
}
