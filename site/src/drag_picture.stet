// A picture that turns a wheel as it's dragged sideways, and that a finger can also scroll from.
//
// A mouse takes hold at once. A finger does when it has gone sideways, or has been still a while.
import ./curve { pixels_per_notch }
import ./finger { Finger, Intent }
import ./garage
import ./scroll_lock { scroll_lock }
import ./sides { Side }
import ./wheel { notches_per_turn }

// A finger that has been still for this long is a hand on the wheel.
const hold_time = 300ms

// `view_width` is the width of the picture's viewBox.
pub view DragPicture(side: Side, view_width: F64, children: view(), ...svg) {
  var intent = Intent()
  var turns_per_pixel = 0.0
  live lock = scroll_lock()

  fn press(event: PointerEvent) {
    if event.button != 0 or garage.rider.held_part() is not none { return }
    @turns_per_pixel = view_width / event.width / pixels_per_notch / F64(notches_per_turn)
    if not event.touch and not event.pen { return garage.grab(event.id, :tyre(side)) }
    if @intent.unsure is none { @intent.land(event) }
  }

  fn move(event: PointerEvent) {
    if @intent.unsure?.id != event.id { return garage.drag(event.id, event.dx * @turns_per_pixel) }
    if @intent.follow(event) is some(finger) { take_hold(finger) }
  }

  task take_hold_when_still {
    run while @intent.unsure is not none
    restart on @intent.unsure?.resting_at

    await sleep(hold_time)
    if @intent.make_hand() is some(finger) { take_hold(finger) }
  }

  fn take_hold(finger: Finger) {
    @lock.begin()
    garage.grab(finger.id, :tyre(side))
    garage.drag(finger.id, finger.across() * @turns_per_pixel)
  }

  fn lift(event: PointerEvent) {
    @intent.lift(event.id)
    garage.release(event.id)
  }

  <svg
    ...
    data-pins-page={@lock.is_page_pinned}
    on.pointerdown={press(event)}
    on.pointermove={move(event)}
    on.pointerup={lift(event)}
    on.pointercancel={lift(event)}
    on.touchstart={@lock.note_landing(event.handle)}
    on.touchmove={if @intent.hand is not none and @lock.can_cancel { event.prevent_default() }}
    on.touchend={@lock.end()}
    on.touchcancel={@lock.end()}
  >
    children()
  </svg>
}
