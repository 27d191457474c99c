// The buttons and the slider that drive the wheels.
import icons { Icon }
import ./belt { Ratio }
import ./garage
import ./rider { paces }
import ./slider { Slider }

pub view Controls() {
  live pace = garage.rider.pace()
  live pace_text = if @pace == 0 { "off" } else { "{@pace.with_noun("spoke")} a second" }

  <div class="controls">
    <HoldButton
      class="primary"
      aria-keyshortcuts="P"
      is_held={garage.rider.is_pedalling}
      on.hold={garage.set_pedalling(value)}
    >
      <Icon name={icons.rotate_cw}/>"Hold to pedal"<kbd aria-hidden="true">"P"</kbd>
    </HoldButton>
    <HoldButton
      aria-keyshortcuts="B"
      is_held={garage.rider.is_braking}
      on.hold={garage.set_braking(value)}
    >
      <Icon name={icons.hand}/>"Brake"<kbd aria-hidden="true">"B"</kbd>
    </HoldButton>
    <label class="slider">
      <span>"Steady pace" <b class="pace">{@pace_text}</b></span>
      <Slider
        aria-label="Steady pace"
        aria-valuetext={@pace_text}
        min="0"
        max={paces.size - 1}
        setting={garage.rider.pace_step}
        on.slide={garage.set_pace(value)}
      />
    </label>
    <div class="belting">
      <BeltChoice/>
      <LineUpButton/>
    </div>
  </div>
}

// These aren't radio buttons, whose arrow keys would grip with each belt on the way to another.
view BeltChoice() {
  <div class="belt-choice" role="group" aria-labelledby="belt-title">
    <span id="belt-title">"Belt"</span>
    <div class="segmented">
      <BeltButton choice={none}/>
      for ratio in Ratio.all { <BeltButton choice={ratio}/> }
    </div>
  </div>
}

view LineUpButton() {
  <button disabled={garage.ratio is none} on.click={garage.press_line_up()}>"Line up"</button>
}

view BeltButton(choice: Ratio?) {
  <button aria-pressed={garage.ratio == choice} on.click={garage.set_belt(choice)}>
    {choice?.label else "Off"}
  </button>
}

// A button that works for as long as it's held, by a pointer or by a key.
view HoldButton(is_held: Bool, children: view(), on.hold: Bool, ...button) {
  var is_key_down = false

  fn set_key(is_down: Bool) {
    @is_key_down = is_down
    on.hold(is_down)
  }

  fn hold_by_space_or_enter(event: KeyEvent, is_down: Bool) {
    if event.key != " " and event.key != "Enter" { return }
    event.prevent_default()
    set_key(is_down)
  }

  <button
    ...
    class.held={is_held}
    on.pointerdown={if event.button == 0 { on.hold(true) }}
    // With a handler for moves, it follows a pointer that slides off it.
    on.pointermove={}
    on.pointerup={on.hold(false)}
    on.pointercancel={on.hold(false)}
    on.keydown={hold_by_space_or_enter(event, true)}
    on.keyup={hold_by_space_or_enter(event, false)}
    on.blur={if @is_key_down { set_key(false) }}
    on.contextmenu.prevent={}
    // A screen reader sends a click and nothing else.
    on.click={
      if event.click_count == 0 and not is_held {
        on.hold(true)
        on.hold(false)
      }
    }
  >
    children()
  </button>
}
