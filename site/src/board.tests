import test_tabs { BrowserTab, css, wait }
import ./helpers { open_page }

with test_tabs

// An x for each spoke whose button has something that matches `selector`, and a dot for the rest.
fn read_row(tab: BrowserTab, selector: Str) -> Text {
  List
    .filled_by(32, spoke => {
      if tab.count(css(".spoke-button:nth-child({spoke + 1}){selector}")) == 1 { "x" } else { "." }
    })
    .join("")
}

test "a spoke that's pulled out leaves the wheel and leaves a gap, until it's put back" {
  tab = open_page()
  tab.click("Spoke 1")
  tab.click("Spoke 6")
  expect tab.texts(css(".count")) == ["30 of 32"] and tab.count(css(".spoke")) == 30
  expect tab.count(css(".rear-wheel > :is(:nth-child(1), :nth-child(6)) .spoke")) == 0
  tab.type("Steady pace", "11")
  wait(1500ms)
  expect read_row(tab, " .snap") == ".xxxx.xxxxxxxxxxxxxxxxxxxxxxxxxx"

  tab.click("Spoke 6")
  tab.click("Spoke 32")
  wait(1100ms)
  expect read_row(tab, " .snap") == ".xxxxxxxxxxxxxxxxxxxxxxxxxxxxxx."
  tab.click("All in")
  expect tab.texts(css(".count")) == ["32 of 32"]
}

test "a pattern pulls its spokes and sets its pace" {
  tab = open_page()
  tab.click("Clave")
  expect read_row(tab, "[aria-pressed=true]") == "x..x..x...x.x...x..x..x...x.x..."
  expect tab.texts(css(".pace")) == ["8 spokes a second"]
  tab.click("Spoke 2")
  expect tab.count(css(".patterns [aria-pressed=true]")) == 0
}

test "each pattern shows as the chosen one" {
  tab = open_page()
  for pattern in Pattern.all {
    tab.click(pattern.label)
    expect tab.texts(css(".patterns [aria-pressed=true]")) == [pattern.label]
  }
}

test "at top speed the first card skips every other spoke" {
  tab = open_page()
  tab.type("Steady pace", "22")
  wait(3500ms)
  expect tab.count(css(".mark.snap")) == 16 and tab.count(css(".mark.skip")) == 16
  expect not read_row(tab, " .skip").contains("xx")
}

test "Random gives another pattern each time" {
  tab = open_page()
  tab.click("Random")
  first = read_row(tab, "[aria-pressed=true]")
  tab.click("Random")
  expect first.contains("x") and first.contains(".")
  expect read_row(tab, "[aria-pressed=true]") != first
}

test "a slow pattern after a fast one is soon at its own pace" {
  tab = open_page()
  tab.click("V-twin")
  wait(1500ms)
  tab.click("Heartbeat")
  wait(1500ms)
  expect tab.texts(css(".road-speed")) == ["2.4"]
}

test "each card has its own row, which lights the spoke that it met last" {
  tab = open_page(address: "/?bike={"x".repeat(32)}_0.6.0_3.1.0")
  tab.type("Steady pace", "3")

  // That's about 450 notches. The seat stay is just past spoke 22, and the rack is at spoke 29.
  wait(900ms)
  expect read_row(tab, " .snap:nth-of-type(1)") == ".....................xxx........"
  expect read_row(tab, " .snap:nth-of-type(2)") == "............................xxxx"
  expect read_row(tab, " .latest") == ".......................x.......x"
}
