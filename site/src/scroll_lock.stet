// Keeps a finger that has taken hold of something from scrolling the page as well.
//
// Usually it's enough to cancel the finger's moves. But a browser won't allow that if the finger
// landed on a gliding page, so then the page is pinned in place, by a rule in style.css.
import browser

pub helper scroll_lock() {
  pub var can_cancel = true
  pub var is_page_pinned = false

  pub fn note_landing(touch_start: EventHandle) {
    @can_cancel = browser.event_of(touch_start)?.cancelable != false
  }

  pub fn begin() { @is_page_pinned = not @can_cancel }

  // The page would glide on from a finger that has only just left it.
  pub action end() {
    restart if running

    await sleep(200ms)
    @is_page_pinned = false
  }
}
