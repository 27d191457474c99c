// The first press of a double click can move the controls, as pegging a card on does. This drops
// the second press if it lands on another control, since nobody aimed at that one.
//
// Stet does that for a button's click. But a slider, a picture or a held button acts as the pointer
// goes down.
import browser
import ./finger { listened_window_point }
import ./layout { Point }

// A second press comes this soon after the first has ended, and this many pixels from it.
const soon = 500ms
const mouse_reach = 8.0
const finger_reach = 40.0

// A button gives by less than this many pixels while it's held.
const least_move = 4.0

// `corners` are where the control was as the press began.
data Press { control: Element, corners: [Point; 2], ended_at: Point? = none }

var first: Press? = none
var is_stray = false

// These listeners hear each event before any control does.
pub fn drop_stray_presses() {
  window.on_pointerdown(event => begin(event), capture: true)
  window.on_pointerup(event => end(event), capture: true)
  window.on_mousedown(event => if @is_stray { drop(event) }, capture: true)

  // A click that comes from a key has no count.
  window.on_click(event => if @is_stray and event.detail > 0 { drop(event) }, capture: true)
}

fn begin(event: browser.PointerEvent) {
  control = event.target_element?.closest("button, label, svg[role=img]")
  @is_stray = @first is some(first) and first.is_followed_by(event) and first.has_given_way(control)
  if @is_stray { return drop(event) }
  @first = control.map(it => Press { control: it, corners: corners_of(it) })
}

fn end(event: browser.PointerEvent) {
  if edit @first is some(first) and not @is_stray { first.ended_at = listened_window_point(event) }
}

task forget_first {
  run while @first?.ended_at is not none
  restart on @first?.ended_at

  await sleep(soon)
  @first = none
}

fn Press.is_followed_by(self, event: browser.PointerEvent) -> Bool {
  ended_at = @ended_at else return false
  reach = if event.pointer_type == "mouse" { mouse_reach } else { finger_reach }
  listened_window_point(event).distance_to(ended_at) <= reach
}

// While its control stays put, a quick press on the next one is meant, as on a row of spokes.
fn Press.has_given_way(self, to: Element?) -> Bool {
  now = corners_of(@control)
  not @control.is_same_node(to)
    and max(now[0].distance_to(@corners[0]), now[1].distance_to(@corners[1])) >= least_move
}

fn corners_of(control: Element) -> [Point; 2] {
  box = control.get_bounding_client_rect()
  [Point { x: box.left, y: box.top }, Point { x: box.right, y: box.bottom }]
}

fn drop(event: Event) {
  event.prevent_default()
  event.stop_propagation()
}
