// One wheel's spokes in a row, to pull out and put back, over what each last did to each card.
import icons { Icon }
import ./card { Peg }
import ./deck { Face }
import ./garage
import ./patterns { Pattern }
import ./sides { Side }
import ./wheel { Spoke, full_lacing, spoke_count }

data Row { key peg: Peg, face: Face }

// These change far less often than the bike does, so the board isn't redrawn at every frame.
live lacing = garage.bike.wheel(garage.board_side).lacing

live rows = Peg.all
  .filter(peg => peg.side == garage.board_side)
  .filter_map(peg => Row { peg, face: (try garage.bike.card_at(peg)).face })

pub view Board() {
  <section class="panel board" aria-labelledby="spokes-title">
    <header>
      <h2 id="spokes-title">"Spokes"</h2>
      <SideSwitch/>
      <span class="muted count">"{@lacing.count(is_in => is_in)} of {spoke_count}"</span>
      <Patterns/>
    </header>
    <div class="grid">
      <div class="labels" aria-hidden="true">
        for row in @rows {
          <span class.red={row.face.suit.is_red}>{row.face.index()}</span>
        }
      </div>
      <div class="spokes">
        for spoke in 0..spoke_count { <SpokeButton spoke={spoke}/> }
      </div>
    </div>
    <p class="legend muted">
      <span>"Press a spoke to pull it out, or to put it back."</span>
      <span><i class="mark-sample snap"></i>"snapped the card"</span>
      <span><i class="mark-sample skip"></i>"skipped"</span>
    </p>
  </section>
}

view SideSwitch() {
  <div class="segmented sides" role="group" aria-label="Wheel">
    for side in Side.all {
      <button
        class="small"
        aria-pressed={garage.board_side == side}
        on.click={garage.turn_board(side)}
      >
        {side.label}
      </button>
    }
  </div>
}

view Patterns() {
  <div class="patterns" role="group" aria-label="Patterns">
    <button class="small" aria-pressed={@lacing == full_lacing} on.click={garage.lace(full_lacing)}>
      "All in"
    </button>
    for pattern in Pattern.all {
      <button
        class="small"
        aria-pressed={@lacing == pattern.lacing()}
        on.click={garage.play_pattern(pattern)}
      >
        {pattern.label}
      </button>
    }
    <div class="together">
      <button class="small" on.click={garage.lace_at_random()}>
        <Icon name={icons.dices}/>"Random"
      </button>
      // A button that's really disabled would lose the focus when the last change is taken back.
      <button
        class="small"
        aria-keyshortcuts="Control+Z Meta+Z"
        aria-disabled={not garage.can_undo}
        on.click={garage.undo()}
      >
        <Icon name={icons.undo_2}/>"Undo"
      </button>
    </div>
  </div>
}

view SpokeButton(spoke: Spoke) {
  <button
    class="plain spoke-button"
    aria-label="Spoke {spoke + 1}"
    aria-pressed={@lacing[spoke]}
    on.click={garage.toggle_spoke(spoke)}
  >
    <span class="wire"></span>
    for row in @rows {
      <i
        class="mark {garage.tally.track(row.peg).marks[spoke].name}"
        class.latest={garage.tally.track(row.peg).latest == spoke}
      ></i>
    }
  </button>
}
