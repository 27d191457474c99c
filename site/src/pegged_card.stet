// A card on the bike, as it's seen from the side.
import ./card { Card, slip_bend, worn_out }
import ./layout { degrees, hubs }

// A card points into the wheel, away from us, so more of it shows as the spokes bend it over.
// `flash` is 1 at a snap.
pub view PeggedCard(card: Card, flash: F64) {
  live lean = F64(card.bend) / F64(slip_bend(card.depth))
  live length = 0.76 + 0.014 * F64(card.depth) + 0.14 * @lean

  // At this size the rack's cards stay clear of each other, however far they're bent.
  <g
    class="pegged"
    transform="{hubs.on(card.peg.side).as_origin()} rotate({degrees(card.peg.notch)}) translate(144 0) scale(0.72)"
  >
    if flash > 0.0 {
      <path
        class="sound"
        opacity={flash}
        transform="translate({(1.0 - flash) * 14.0} 0)"
        d="M 82 22 q 6 22 -10 42 M 97 16 q 9 32 -14 60"
      />
    }
    <g transform="skewX({-12.0 * @lean}) scale(1 {@length}) translate(0 38) rotate(180)">
      <Printing card={card}/>
    </g>
    <rect class="peg" x="-7" y="-20" width="14" height="40" rx="3"/>
    <path class="peg-spring" d="M -8 -4 h 16 M -8 0 h 16"/>
  </g>
}

// Wear rounds off the corners and dirties the face.
view Printing(card: Card) {
  live wear = F64(100 * card.wear / worn_out) / 100.0
  live corner = 6.0 + 14.0 * @wear

  <rect class="card-shadow" x="-33" y="-50" width="64" height="90" rx={@corner}/>
  <rect class="card" x="-32" y="-45" width="64" height="90" rx={@corner}/>
  <g class="ink" class.red={card.face.suit.is_red}>
    <text x="-27" y="-26" font-size="19">{card.face.rank.symbol}</text>
    <text y="17" font-size="54" text-anchor="middle">{card.face.suit.symbol}</text>
  </g>
  for fold in 1..=card.folds {
    <path class="crease" d="M {64 * fold / (card.folds + 1) - 32} -45 v 90"/>
  }
  <rect class="grime" x="-32" y="-45" width="64" height="90" rx={@corner} opacity={0.55 * @wear}/>
}
