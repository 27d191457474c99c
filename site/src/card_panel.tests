import test_tabs { BrowserTab, becomes_true, css, wait }
import ./page_helpers { choose_peg, is_turning, number_in, open_page, peg_card, set_pace, text_of }

test "the page starts with a new ace of spades" with test_tabs {
  tab = open_page()
  expect text_of(tab, ".pegged") == "A♠" and text_of(tab, ".deck-size") == "51 left in the deck"
  expect text_of(tab, "dl dd").ends_with("0%|350 spokes a second|0.0 mJ|0.0 mJ")
}

test "each peg has a card and settings of its own" with test_tabs {
  tab = open_page()
  choose_peg(tab, "Rack back")
  expect tab.is_visible("Nothing is pegged here.")
  tab.click("Peg a card here")
  tab.type("Slide it deeper", "10")
  tab.type("Fold it stiffer", "2")
  expect text_of(tab, ".depth, .folds, .limit") == "10 mm|2 folds|444 spokes a second"
  expect tab.count(css(".pegged")) == 2 and tab.count(css(".mark")) == 64

  choose_peg(tab, "Seat stay")
  expect text_of(tab, ".depth, .folds") == "6 mm|flat" and tab.value("Slide it deeper") == "6"
  tab.click("Take it off")
  expect tab.count(css(".pegged")) == 1 and tab.is_focused("Peg a card here")
  expect text_of(tab, ".deck-size") == "50 left in the deck"
}

test "a card wears, and a fresh one keeps its settings but not its wear" with test_tabs {
  set_time_limit(120s)
  tab = open_page()
  tab.type("Slide it deeper", "10")
  set_pace(tab, 100)
  expect text_of(tab, ".limit") == "275 spokes a second"

  // That's about 1,020 snaps of 200 notches each.
  wait(10500ms)
  expect text_of(tab, ".wear") == "5%" and text_of(tab, ".limit") == "271 spokes a second"
  tab.click("Fresh card")
  expect text_of(tab, ".depth, .wear, .limit") == "10 mm|0%|275 spokes a second"
  expect text_of(tab, ".pegged") != "A♠" and tab.count(css(".mark.snap")) == 0
}

test "a card gives back a little as it rocks the wheel, and less than it took" with test_tabs {
  tab = open_page()
  tab.press("p")
  wait(1s)
  expect text_of(tab, ".returned") == "0.0 mJ"
  wait(10s)
  expect text_of(tab, ".returned").ends_with("mJ") and text_of(tab, ".taken").ends_with("mJ")
  expect 0.0 < number_in(tab, ".returned") < number_in(tab, ".taken") / 10.0
}

test "sliding a card keeps its folds, and so does a fresh one" with test_tabs {
  tab = open_page()
  tab.type("Fold it stiffer", "2")
  tab.type("Slide it deeper", "3")
  expect text_of(tab, ".depth, .folds") == "3 mm|2 folds"
  tab.click("Fresh card")
  expect text_of(tab, ".depth, .folds") == "3 mm|2 folds"
}

test "the press after the deck's last card opens a new deck" with test_tabs {
  tab = open_page()

  // A whole click would wake the sound, which takes the test to Chromium and is far slower.
  for _ in 0..51 { tab.fire_event("Fresh card", "click") }
  expect text_of(tab, ".deck-size") == "0 left in the deck"
  tab.fire_event("Fresh card", "click")
  expect text_of(tab, ".deck-size, .depth, .folds") == "51 left in the deck|6 mm|flat"
}

test "one spoke is one snap, which flashes briefly and costs 14 mJ" with test_tabs {
  // This is the spoke that starts just behind the card. It slips off after 169 notches.
  tab = open_page(address: "/?bike={".".repeat(21)}x{".".repeat(10)}_0.6.0")
  set_pace(tab, 4)
  expect becomes_true(1s, () => tab.count(css(".burst")) == 1)
  wait(300ms)
  expect tab.count(css(".burst")) == 0

  // Its 136 notches cost 1,500 nJ times 1, 2, 3 and so on.
  expect text_of(tab, ".snap-rate, .taken, .returned") == "1|14.0 mJ|0.0 mJ"
}

// Wears a card at 10 mm and 100 spokes a second, and brakes to a stop. A belt drives the fork's.
fn open_with_worn_card(peg: Str) -> BrowserTab {
  tab = open_page()
  if peg == "Fork" {
    peg_card(tab, peg)
    tab.click("1:1")
    tab.click("Front")
  }

  tab.type("Slide it deeper", "10")
  set_pace(tab, 100)
  wait(10500ms)
  tab.key_down("b")
  wait(1s)
  expect not is_turning(tab) and text_of(tab, ".wear, .limit") == "5%|271 spokes a second"
  tab.key_up("b")
  tab
}

fn expect_worn_card(tab: BrowserTab, joules_taken: F64) {
  expect text_of(tab, ".depth, .folds, .wear, .limit") == "10 mm|flat|5%|271 spokes a second"
  expect text_of(tab, ".taken").ends_with(" J") and number_in(tab, ".taken") >= joules_taken
}

test "a worn card is the same card after sliding, folding and changing spokes" with test_tabs {
  set_time_limit(120s)
  tab = open_with_worn_card(each("Seat stay", "Fork"))
  taken = number_in(tab, ".taken")
  tab.type("Slide it deeper", "9")
  tab.type("Slide it deeper", "10")
  expect_worn_card(tab, taken)

  tab.type("Fold it stiffer", "1")
  tab.type("Fold it stiffer", "0")
  expect_worn_card(tab, taken)

  tab.click("Spoke 7")
  tab.click("All in")
  tab.click("Undo")
  tab.click("Undo")
  expect_worn_card(tab, taken)
  expect text_of(tab, ".count") == "32 of 32"
}

// This finds the controls on the page, so it also tries any that's added later.
test "no button or switch renews a card, but for the one that deals" with test_tabs {
  set_time_limit(240s)
  peg = each("Seat stay", "Fork")
  tab = open_with_worn_card(peg)
  taken = number_in(tab, ".taken")
  buttons = tab.texts(css("button:not(.spoke-button)"))
  expect buttons.has("Undo") and buttons.has("3:2") and buttons.has("Fresh card")
  others = buttons.filter(text => text != "Fresh card" and text != "Take it off")
  for target in others.map(text => css("button", text: text)) + ["Spoke 7", "Slow motion"] {
    tab.click(target)
    wait(100ms)
    choose_peg(tab, peg)
    expect text_of(tab, ".wear") == "5%" and number_in(tab, ".taken") >= taken
  }
}
