import icons { Icon }
import widgets/shortcuts
import ./bike { Bike }
import ./board { Board }
import ./card { Card }
import ./card_panel { CardPanel }
import ./changes { Changes }
import ./controls { Controls }
import ./double_press { drop_stray_presses }
import ./garage
import ./sharing { ShareButton }
import ./speaker
import ./stage { Stage }

// Only the frame loop runs the bike or makes a sound.
claim never uses speaker.play except [garage.advance]
claim never uses Bike.run except [garage.advance]
claim never uses garage.advance except [garage.run_frames]

// Only dealing a card and opening the page make a card or peg one on.
claim never uses Card.new except [garage.deal_card, garage.set_up]
claim never uses Bike.clip except [garage.deal_card, garage.set_up]
claim never uses garage.deal_card except [card_panel.Dealing]
claim never uses garage.set_up except [sharing.set_up_from_address]

// No change of spokes goes around Undo's list.
claim never uses Bike.lace except [garage.lace, garage.undo]

// And no control but Undo takes a change off that list.
claim never uses Changes.take_latest except [garage.undo]

// Only the belt's own buttons and opening the page put it on or take it off.
claim never uses Bike.set_belt except [garage.set_belt, garage.set_up]
claim never uses garage.set_belt except [controls.BeltButton]

// Only its button sets the front wheel lining up, and only the brake or a hand makes it grip early.
claim never uses Bike.line_up except [garage.line_up]
claim never uses garage.line_up except [controls.LineUpButton]
claim never uses Bike.stop_lining_up except [garage.set_braking, garage.grab]

type Command = undo

const commands = [shortcuts.Command { id: Command.undo, label: "Undo", keys: "mod+z" }]

view Page() {
  var listener = shortcuts.Listener()

  <main
    class="dark"
    on.mount={drop_stray_presses()}
    on.keydown={
      speaker.wake()
      hold_pedal_or_brake(event, true)

      // There's no redo, so a key that's held down takes back only one change.
      if @listener.press(event, commands) == :undo and not event.repeat { garage.undo() }
    }
    on.keyup={hold_pedal_or_brake(event, false)}
    on.pointerdown={
      speaker.wake()
      speaker.set_finger_down(event.touch or event.pen)
    }
    on.pointerup={
      speaker.wake()
      speaker.set_finger_down(false)
    }
    on.pointercancel={speaker.set_finger_down(false)}
  >
    <header>
      <hgroup>
        <h1>"Card in the Spokes"</h1>
        <p>"One clothes peg away from a motorbike."</p>
      </hgroup>
      <ShareButton/>
      <SoundButton/>
    </header>
    <section class="panel ride" aria-label="The bike">
      <Stage/>
      <Controls/>
    </section>
    <Board/>
    <CardPanel/>
  </main>
}

view SoundButton() {
  if speaker.is_unavailable {
    <span class="badge warning" role="alert">"This browser won't play the sound"</span>
  } else {
    <button class="ghost sound" on.click={speaker.toggle_mute()}>
      <Icon name={if speaker.is_muted { icons.volume_x } else { icons.volume_2 }}/>
      <span class="button-words">
        if speaker.is_muted { "Unmute" } else { "Mute" }
      </span>
    </button>
  }
}

// A shortcut such as Ctrl+P is the browser's.
fn hold_pedal_or_brake(event: KeyEvent, is_down: Bool) {
  if is_down and (event.ctrl or event.meta or event.alt) { return }
  match event.key.lower_ascii() {
    "p" => garage.set_pedalling(is_down)
    "b" => garage.set_braking(is_down)
    else => {}
  }
}
