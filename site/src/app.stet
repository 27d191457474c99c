import ./controls { Controls }
import ./garage
import ./stage { Stage }

view Page() {
  <main class="dark" on.keydown={hold_key(event, true)} on.keyup={hold_key(event, false)}>
    <header>
      <hgroup>
        <h1>"Card in the Spokes"</h1>
        <p>"One clothes peg away from a motorbike."</p>
      </hgroup>
    </header>
    <section class="panel ride" aria-label="The bike">
      <Stage/>
      <Controls/>
    </section>
  </main>
}

// A shortcut such as Ctrl+P is the browser's.
fn hold_key(event: KeyEvent, is_down: Bool) {
  if is_down and (event.ctrl or event.meta or event.alt) { return }
  match event.key.lower_ascii() {
    "p" => garage.set_pedalling(is_down)
    "b" => garage.set_braking(is_down)
    else => {}
  }
}
