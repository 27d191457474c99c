import test_tabs { BrowserTab, becomes_true, css, wait }
import ./bike_helpers { all_in, all_out }
import ./layout { hubs }
import ./page_helpers {
  choose_peg, flick, is_turning, number_in, open_page, open_phone, pedal_button, peg_card, set_pace,
  text_of, wheel_angle,
}

with test_tabs

const figures = ".mood, .road-speed, .snap-rate"

test "one turn a second is 7.6 km/h, and a snap for each spoke on each card" {
  tab = open_page()
  expect text_of(tab, figures) == "Still|0.0|0"
  set_pace(tab, 32)
  wait(2s)
  expect text_of(tab, figures) == "Fluttering|7.6|32"

  tab.click("Spoke 3")
  choose_peg(tab, "Chain stay")
  tab.click("Peg a card here")
  wait(1500ms)
  expect text_of(tab, figures) == "Buzzing|7.6|62"
}

test "a card that's skipping says so, and folding it does what the page says" {
  tab = open_page()
  tab.type("Slide it deeper", "10")
  set_pace(tab, 300)
  wait(3500ms)
  expect text_of(tab, figures) == "Skipping|70.9|150"
  tab.type("Fold it stiffer", "1")
  wait(1500ms)
  expect text_of(tab, figures) == "Buzzing|70.9|300"
}

test "a buzz that's left alone slows into ticks, rocks back and stops" {
  set_time_limit(120s)
  tab = open_page()
  tab.key_down("p")
  wait(3s)
  tab.key_up("p")
  for word in ["Buzzing", "Fluttering", "Ticking", "Rocking back", "Still"] {
    expect becomes_true(20s, () => text_of(tab, ".mood") == word)
  }
}

test "a bike with no card says why it's silent" {
  tab = open_page()
  tab.click("Take it off")
  set_pace(tab, 32)
  wait(2s)
  expect text_of(tab, figures) == "Silent|7.6|0"
  expect tab.is_visible(css(".remark", text: "Peg a card on, to hear it."))
}

test "a wheel with no spokes says why it's silent, and leaves its card alone" {
  tab = open_page(address: "/?bike={all_out}_0.10.3")
  set_pace(tab, 32)
  wait(1500ms)
  expect text_of(tab, figures) == "Silent|7.6|0" and text_of(tab, ".taken") == "0.0 mJ"
  expect tab.is_visible(css(".remark", text: "Put a spoke back, to hear it."))
}

test "a card that's bent by hand and let go rocks the wheel back" {
  tab = open_page()
  tab.point_at(css(".close-up"), -80.0, 128.0)
  tab.pointer_down()
  tab.point_at(css(".close-up"), 0.0, 128.0)
  wait(1s)
  expect text_of(tab, ".mood") == "Still"
  tab.pointer_up()
  wait(200ms)
  expect text_of(tab, ".mood") == "Rocking back"
}

test "a flicked front wheel snaps its card and runs down, and the back one feels nothing" {
  set_time_limit(120s)
  tab = open_page()
  peg_card(tab, "Fork")
  flick(tab, :front)
  wait(1s)
  expect text_of(tab, ".mood, .road-speed") == "Ticking|0.0" and number_in(tab, ".snap-rate") > 5.0
  for word in ["Rocking back", "Still"] {
    expect becomes_true(20s, () => text_of(tab, ".mood") == word)
  }

  wait(2s)
  expect not is_turning(tab, side: :front) and number_in(tab, ".taken") > 0.0
  choose_peg(tab, "Seat stay")
  expect wheel_angle(tab) == 0.0 and text_of(tab, ".taken") == "0.0 mJ"
}

test "a back wheel with no card or no spokes doesn't make the front one silent" {
  tab = open_page(address: "/?bike={each(all_in, all_out + "_0.6.0")}_5.6.0")
  set_pace(tab, 8)
  wait(300ms)
  expect text_of(tab, ".mood") == "Silent"
  flick(tab, :front)
  wait(500ms)
  expect text_of(tab, ".mood, .road-speed") == "Ticking|1.9"
}

test "a bare wheel that's turning says why it's silent" {
  tab = open_page()
  flick(tab, :front)
  wait(200ms)
  expect text_of(tab, ".mood, .remark") == "Silent|Peg a card on that wheel, to hear it."
}

test "a front wheel that rocks doesn't hide the back one's buzz" {
  tab = open_page()
  peg_card(tab, "Fork")
  set_pace(tab, 100)
  tab.point_at(css(".close-up"), -80.0, 128.0)
  tab.pointer_down()
  tab.point_at(css(".close-up"), -10.0, 128.0)
  wait(2s)
  tab.pointer_up()
  expect is_turning(tab, side: :front) and text_of(tab, figures) == "Buzzing|23.6|100"
}

const lift_your_finger = "Lift your finger to start the sound."

test "a first touch that holds the pedal button says why it's silent, until it's lifted" {
  set_time_limit(120s)
  tab = open_phone()
  button = tab.bounding_box(pedal_button)
  tab.finger_down(pedal_button, 50.0, 20.0)
  wait(4s)
  expect text_of(tab, ".mood, .remark") == "Buzzing|{lift_your_finger}"
  (remark, figure) = (tab.bounding_box(css(".remark")), tab.bounding_box(css(".road-speed")))
  expect remark.x > 0.0 and remark.x + remark.width <= figure.x
  expect remark.y > 0.0 and remark.y + remark.height <= button.y
  expect not tab.overflows_horizontally(css(".remark"))

  tab.finger_up()
  expect becomes_true(1s, () => text_of(tab, ".remark") == "That's a motorbike.")
  tab.finger_down(pedal_button, 50.0, 20.0)
  expect not asks_to_lift(tab)
}

// Whether that remark shows at any frame in the next half second.
fn asks_to_lift(tab: BrowserTab) -> Bool {
  becomes_true(500ms, () => text_of(tab, ".remark") == lift_your_finger)
}

type Start = crank | back_tyre | front_tyre | close_up | pace

// Each is a target, and two points in it.
fn drag_for(start: Start) -> (Text, F64, F64, F64, F64) {
  match start {
    :crank => (css(".bike"), 544.0, 127.0, 712.0, 127.0)
    :back_tyre => (css(".bike"), hubs.back.x, 35.0, hubs.back.x + 190.0, hubs.back.y)
    :front_tyre => (css(".bike"), hubs.front.x, 35.0, hubs.front.x + 190.0, hubs.front.y)
    :close_up => (css(".close-up"), -90.0, 60.0, 190.0, 60.0)
    :pace => ("Steady pace", 10.0, 12.0, 200.0, 12.0)
  }
}

test "whichever way a first touch turns a wheel, it's asked to lift, and a mouse never is" {
  set_time_limit(120s)
  (target, x, y, to_x, to_y) = drag_for(each(Start.all))
  tab = open_phone()
  if each(true, false) {
    tab.finger_down(target, x, y)
    expect not asks_to_lift(tab)
    tab.finger_move(target, to_x, to_y)
    expect asks_to_lift(tab)
    tab.finger_up()
  } else {
    tab.point_at(target, x, y)
    tab.pointer_down()
    tab.point_at(target, to_x, to_y)
  }

  expect not asks_to_lift(tab)
}

test "after a swipe, which doesn't start the sound, a finger is still asked to lift, and P isn't" {
  set_time_limit(120s)
  tab = open_phone()
  tab.finger_down(css(".board"), 5.0, 100.0)
  tab.finger_move(css(".board"), 5.0, 60.0)
  tab.finger_up()
  is_finger = each(true, false)
  if is_finger { tab.finger_down(pedal_button, 50.0, 20.0) } else { tab.key_down("p") }
  expect asks_to_lift(tab) == is_finger and is_turning(tab)
}
