// The picture of the bike.
import ./garage
import ./layout { Point, crank_axle, part_at, turns_round }
import ./moving_parts { BeltDrive, Chain, FarCrank, NearCrank, SpokedWheel }
import ./pegged_card { PeggedCard }
import ./readout { Readout }
import ./scenery { Backdrop, Frame }
import ./sides { Side }

pub view Stage() {
  // This is where the pointer that's holding a part last was.
  var held_at = crank_axle
  var is_over_part = false
  var has_cranked = false

  fn press(event: PointerEvent) {
    if event.button != 0 or garage.rider.held_part() is not none { return }
    @held_at = picture_point(event)
    if part_at(@held_at, garage.rider.crank) is some(part) { garage.grab(event.id, part) }
  }

  fn move(event: PointerEvent) {
    at = picture_point(event)
    @is_over_part = part_at(at, garage.rider.crank) is not none
    part = garage.rider.part_held_by(event.id) else return
    turns = turns_round(part, @held_at, at)
    garage.drag(event.id, turns)
    @held_at = at
    if part == :pedal and turns > 0.0 { @has_cranked = true }
  }

  <div class="stage">
    <svg class="backdrop" viewBox="0 0 {layout.width} {layout.height}" aria-hidden="true">
      <Backdrop/>
    </svg>
    <svg
      class="bike"
      viewBox="0 0 {layout.width} {layout.height}"
      role="img"
      aria-label="An upturned bicycle"
      class.can-grab={@is_over_part}
      class.grabbed={garage.rider.held_part() is not none}
      on.pointerdown={press(event)}
      on.pointermove={move(event)}
      on.pointerup={garage.release(event.id)}
      on.pointercancel={garage.release(event.id)}
    >
      <g class="chalk" class.gone={@has_cranked}><CrankHint/></g>
      <FarCrank crank={garage.rider.crank}/>
      for side in Side.all {
        <SpokedWheel
          side={side}
          wheel={garage.bike.wheel(side)}
          speed={garage.shown_speeds.on(side)}
        />
      }
      if garage.ratio is some(ratio) {
        <BeltDrive
          ratio={ratio}
          travel={garage.bike.wheel(:back).travel}
          is_slack={garage.bike.wheels.is_lining_up()}
        />
      }
      <Frame/>
      <Chain crank={garage.rider.crank}/>
      for card in garage.bike.cards key card.peg {
        <PeggedCard card={card} flash={garage.tally.track(card.peg).flash}/>
      }
      <NearCrank crank={garage.rider.crank}/>
    </svg>
    <Readout/>
  </div>
}

view CrankHint() {
  <g transform={crank_axle.as_origin()}>
    <path d="M -118 -92 A 150 150 0 0 1 58 -138 m -12 -20 l 12 20 l -23 3"/>
    <text transform="translate(-58 -156) rotate(-5)" text-anchor="middle">"crank me round"</text>
  </g>
}

// The event gives pixels on the screen, and the picture may be drawn at any size.
fn picture_point(event: PointerEvent) -> Point {
  scale = layout.width / event.width
  Point { x: event.x * scale, y: event.y * scale }
}
