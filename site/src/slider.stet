// A slider that a finger can scroll the page from.
//
// The browser's own jumps to a finger as it lands. So that's held back until the finger has gone
// sideways or been lifted, and is forgotten if the page scrolls instead.
import ./finger { Finger, window_point }

pub view Slider(setting: Int, on.slide: Int, ...input) {
  // The pointer's events end when the page scrolls, but the touch goes on, and can move the slider.
  var is_touched = false
  var finger: Finger? = none
  var is_dragged = false
  var held_back: Int? = none

  fn slide(to: Int) {
    if @is_touched and not @is_dragged { @held_back = to } else { on.slide(to) }
  }

  fn catch_up() {
    if @held_back.take() is some(to) { on.slide(to) }
  }

  fn press(event: PointerEvent) {
    @finger = Finger(event.id, window_point(event))
    @held_back = none
  }

  fn move(event: PointerEvent) {
    if edit @finger is some(finger) { finger.move_to(window_point(event)) }
    if @finger?.has_gone_sideways() != true { return }
    @is_dragged = true
    catch_up()
  }

  fn forget() {
    @finger = none
    @is_dragged = false
  }

  <input
    ...
    type="range"
    value={setting}
    on.input={slide(value)}
    on.touchstart={@is_touched = true}
    on.touchend={@is_touched = false}
    on.touchcancel={@is_touched = false}
    on.pointerdown={press(event)}
    on.pointermove={move(event)}
    on.pointerup={
      if @finger is not none { catch_up() }
      forget()
    }
    on.pointercancel={forget()}
  />
}
