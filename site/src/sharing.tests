import test_tabs { css, wait }
import ./helpers { choose_peg, open_page, text_of }

with test_tabs

const clave = "x..x..x...x.x...x..x..x...x.x..."

test "the spokes and the cards last through a reload" {
  tab = open_page()
  tab.click("Spoke 2")
  tab.type("Fold it stiffer", "3")
  wait(400ms)
  tab.reload()
  expect text_of(tab, ".count, .depth, .folds") == "31 of 32|6 mm|3 folds"
  expect tab.attribute("Spoke 2", "aria-pressed") == "false"
}

test "a link that's copied right after a change has that change" {
  tab = open_page()
  tab.click("Clave")
  choose_peg(tab, "Rack back")
  tab.click("Peg a card here")
  tab.click("Copy link")
  expect (tab.copied() else "").ends_with("/?bike={clave}_0.6.0_3.6.0")
}

test "a link opens with its own spokes and cards" {
  tab = open_page(address: "/?bike={clave}_2.10.1")
  expect text_of(tab, ".count, .depth, .folds") == "10 of 32|10 mm|1 fold"
  expect text_of(tab, "[aria-selected=true] .peg-name") == "Rack front"
  expect tab.count(css(".pegged")) == 1
}

test "a bike with no cards still has none after a reload" {
  tab = open_page()
  tab.click("Take it off")
  wait(400ms)
  tab.reload()
  expect tab.count(css(".pegged")) == 0 and tab.is_visible("Nothing is pegged here.")
}

test "a damaged link says so, and gives the usual bike" {
  tab = open_page(address: "/?bike={clave}_2.99.1")
  expect tab.is_visible("That link is damaged, so here's a new bike.")
  expect text_of(tab, ".count, .depth") == "32 of 32|6 mm"
}

test "a quick run of changes lasts through a reload" {
  tab = open_page()
  wait(1s)
  for spoke in 1..=8 {
    tab.click("Spoke {spoke}")
    wait(250ms)
  }

  tab.reload()
  expect text_of(tab, ".count") == "24 of 32"
}

test "at any pace, the address lacks no change that's over a third of a second old" {
  pause_ms = each(50, 120, 200, 290, 310, 400)
  tab = open_page()
  for spoke in 1..=10 {
    // A whole click would wake the sound, which takes the test to Chromium and is far slower.
    tab.fire_event("Spoke {spoke}", "click")
    wait(Duration.from_ms(pause_ms))
    old_changes = spoke - 333 / pause_ms
    if old_changes > 0 {
      expect tab.address().starts_with("/?bike={".".repeat(old_changes)}")
    }
  }
}

test "neither a change nor its undoing is a step for Back" {
  tab = open_page(address: "/?bike={clave}_0.6.0")
  tab.visit("/")
  for target in ["Spoke 1", "Spoke 2", "Undo"] {
    tab.fire_event(target, "click")
    wait(400ms)
  }

  expect tab.address() == "/?bike=.{"x".repeat(31)}_0.6.0"
  tab.back()
  expect tab.address() == "/?bike={clave}_0.6.0"
}
