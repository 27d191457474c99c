// One card from close by, with the spokes going past its tip.
import ./card { Card, Peg, slip_bend, worn_out }
import ./curve { Passing, outline, pixels_per_notch, spoke_line, spokes_near }
import ./drag_picture { DragPicture }
import ./garage
import ./layout { Point }
import ./sides { Side }
import ./wheel { notches_per_turn }

const width = 320.0

// The picture is drawn at a slant, and this is the way across the card, away from us.
const across = Point { x: 58.0, y: -22.0 }

pub view CloseUp(peg: Peg) {
  <DragPicture
    class="close-up"
    viewBox="-112 -44 {width} 246"
    role="img"
    aria-label="The peg and the spokes, from close by"
    side={peg.side}
    view_width={width}
  >
    <Scene peg={peg}/>
  </DragPicture>
}

view Scene(peg: Peg) {
  live card = garage.bike.card_at(peg)
  live nearby = spokes_near(garage.bike.wheel(peg.side), peg)
  live blur = (garage.shown_speeds.on(peg.side).abs() / 3000.0 - 0.7).clamp(0.0, 1.0)
  live last_under = if @card is some(card) { last_notch_under(card) } else { 0 }

  <defs>
    <linearGradient id="wire" gradientUnits="userSpaceOnUse" x1="40" x2="100">
      <stop offset="0" stop-color="#cfdbdc"/>
      <stop offset="1" stop-color="#cfdbdc" stop-opacity="0"/>
    </linearGradient>
    <pattern
      id="lattice"
      width="7"
      height="7"
      patternUnits="userSpaceOnUse"
      patternTransform="rotate(35)"
    >
      <path class="thread" d="M 0 3.5 H 7 M 3.5 0 V 7"/>
    </pattern>
  </defs>
  <rect class="streak" x="-112" y={spoke_line - 26.0} width={width} height="36" opacity={@blur}/>
  <g opacity={1.0 - 0.85 * @blur}>
    for passing in @nearby {
      if passing.notches <= @last_under { <Rod side={peg.side} passing={passing}/> }
    }
  </g>
  <path class="stay" d="M -14 0 l 150 -57"/>
  <circle class="stay-end" cx="-14" r="12"/>
  if @card is some(card) {
    <Ribbon card={card}/>
    if garage.tally.track(peg).flash > 0.0 { <Burst card={card}/> }
  }
  <g opacity={1.0 - 0.85 * @blur}>
    for passing in @nearby {
      if passing.notches > @last_under { <Rod side={peg.side} passing={passing}/> }
    }
  </g>
  <path class="clothes-peg" d="M 19 -42 h 20 v 44 l -6 10 h -8 l -6 -10 z"/>
  <path class="coil" d="M 18 -20 h 22 M 18 -15 h 22"/>
}

// A card hides the spokes that are under it, and a flung one is over them all.
fn last_notch_under(card: Card) -> Int {
  if card.pose is :flung(_) { notches_per_turn } else { card.bend }
}

view Rod(side: Side, passing: Passing) {
  x = (F64(passing.notches) - 0.5) * pixels_per_notch

  <g class="passing" transform="translate({x.to_fixed(1)} {spoke_line})">
    if garage.bike.wheel(side).lacing[passing.spoke] {
      <path class="rod" d="M -14 5.4 L 104 -39.4"/>
      <circle class="rod-end" cx="-14" cy="5.4" r="4.5"/>
    } else {
      <circle class="hole" cx="-14" cy="5.4" r="4.5"/>
    }
    <text x="-14" y="25">"{passing.spoke + 1}"</text>
  </g>
}

view Ribbon(card: Card) {
  live points = outline(card)
  live inner = @points[..@points.size - 1].list()

  <path class="stock" d={strip(@points, 0.0, 1.0)}/>
  <path class="back" class.red={card.face.suit.is_red} d={strip(@inner, 0.14, 0.86)}/>
  <path fill="url(#lattice)" d={strip(@inner, 0.14, 0.86)}/>
  for fold in 1..=card.folds {
    <path class="crease" d="M {line(@points, F64(fold) / F64(card.folds + 1))}"/>
  }
  <path class="grime" d={strip(@points, 0.0, 1.0)} opacity={0.7 * F64(card.wear) / F64(worn_out)}/>
  <path class="edge" d="M {line(@points, 0.0)}" stroke-width={2.5 + 1.2 * F64(card.folds)}/>
}

// This flashes where the card slips off.
view Burst(card: Card) {
  side = if garage.shown_speeds.on(card.peg.side) < 0.0 { -1.0 } else { 1.0 }
  x = side * F64(slip_bend(card.depth)) * pixels_per_notch + 30.0

  <g
    class="burst"
    transform="translate({x} {spoke_line - 8.0}) scale({side} 1)"
    opacity={garage.tally.track(card.peg).flash}
  >
    for ray in 0..5 { <path d="M 22 0 H 38" transform="rotate({ray * 32 - 90})"/> }
  </g>
}

// The points of a line down the card, `share` of the way across it.
fn line(points: [Point], share: F64) -> Text {
  points
    .map(
      point => "{(point.x + share * across.x).to_fixed(1)},{(point.y + share * across.y).to_fixed(1)}"
    )
    .join(" ")
}

fn strip(points: [Point], from: F64, to: F64) -> Text {
  "M {line(points, from)} {line(points.reversed(), to)} Z"
}
