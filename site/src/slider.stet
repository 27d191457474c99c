// A slider that a finger can scroll the page from.
//
// The browser's own jumps to a finger as it lands. So that's held back until the finger has gone
// sideways or been lifted, and is forgotten if the page scrolls instead.
import ./finger { Intent }

pub view Slider(setting: Int, on.slide: Int, ...input) {
  // The pointer's events end when the page scrolls, but the touch goes on, and can move the slider.
  var is_touched = false
  var intent = Intent()
  var held_back: Int? = none

  fn slide(to: Int) {
    if @is_touched and @intent.hand is none { @held_back = to } else { on.slide(to) }
  }

  fn catch_up() {
    if @held_back.take() is some(to) { on.slide(to) }
  }

  fn press(event: PointerEvent) {
    @intent.land(event)
    @held_back = none
  }

  <input
    ...
    type="range"
    value={setting}
    on.input={slide(value)}
    on.touchstart={@is_touched = true}
    on.touchend={@is_touched = false}
    on.touchcancel={@is_touched = false}
    on.pointerdown={press(event)}
    on.pointermove={if @intent.follow(event) is not none { catch_up() }}
    on.pointerup={
      if @intent.unsure is not none { catch_up() }
      @intent = Intent()
    }
    on.pointercancel={@intent = Intent()}
  />
}
