// The picture of the bike.
import ./garage
import ./layout
import ./moving_parts { Chain, FarCrank, NearCrank, PeggedCard, RearWheel }
import ./scenery { Backdrop, Frame }

pub view Stage() {
  <div class="stage">
    <svg class="backdrop" viewBox="0 0 {layout.width} {layout.height}" aria-hidden="true">
      <Backdrop/>
    </svg>
    <svg
      class="bike"
      viewBox="0 0 {layout.width} {layout.height}"
      role="img"
      aria-label="An upturned bicycle"
    >
      <FarCrank crank={garage.rider.crank}/>
      <RearWheel wheel={garage.bike.wheel} speed={F64(garage.bike.wheel.speed())}/>
      <Frame/>
      <Chain crank={garage.rider.crank}/>
      for card in garage.bike.cards key card.peg { <PeggedCard card={card}/> }
      <NearCrank crank={garage.rider.crank}/>
    </svg>
  </div>
}
