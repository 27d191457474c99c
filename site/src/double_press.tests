// The first press of a double click may move the controls, before the second lands.
import test_tabs { BrowserTab, css, wait }
import ./helpers { bring_to_middle, choose_peg, open_page, open_phone, text_of, touch_at }
import ./layout { Point }

with test_tabs

table Screen | width: Int | height: Int {
  laptop     | 1366       | 768
  tablet     | 820        | 750
  phone      | 390        | 750
}

fn open_on(screen: Screen) -> BrowserTab {
  tab = if screen == :phone { open_phone() } else { open_page() }
  tab.resize(screen.width, screen.height)
  tab.click(css("h1"))
  tab
}

// Presses a point of the window, whatever is there, with a finger on the phone and else the mouse.
fn press_at(tab: BrowserTab, screen: Screen, at: Point) {
  if screen == :phone {
    touch_at(tab, at)
    tab.finger_up()
  } else {
    page = tab.bounding_box(css("body"))
    tab.point_at(css("body"), at.x - page.x, at.y - page.y)
    tab.pointer_down()
    tab.pointer_up()
  }
}

fn press_twice(tab: BrowserTab, screen: Screen, at: Point, gap: Duration) {
  press_at(tab, screen, at)
  wait(gap)
  press_at(tab, screen, at)
  wait(600ms)
}

test "a double click pegs a flat card on, and another takes it off" {
  set_time_limit(120s)
  screen = each(Screen.all)
  tab = open_on(screen)
  choose_peg(tab, "Fork")
  for (share, gap) in [(0.1, 80ms), (0.5, 200ms), (0.9, 300ms)] {
    press_twice(tab, screen, bring_to_middle(tab, "Peg a card here", share: share), gap)
    expect text_of(tab, ".depth, .folds") == "6 mm|flat" and tab.address().ends_with("_4.6.0")
    expect tab.value("Fold it stiffer") == "0"
    press_twice(tab, screen, bring_to_middle(tab, "Take it off", share: share), gap)
    expect tab.is_visible("Nothing is pegged here.") and tab.address() == "/"
  }
}
