// The wheels, the belt, the chain and the pedals, as they're seen from the side.
import math { tau }
import ./belt { Ratio }
import ./layout { crank_axle, crank_length, degrees, hubs, rim_radius }
import ./sides { Side, for_both }
import ./wheel { Wheel, notches_per_gap, notches_per_turn, spoke_count }

const chainring_radius = 56.0

// The two pulleys' radii add up to this.
const pulley_radii = 96.0
const stitch_length = 28.0

// Each spoke is smeared over the angle that it sweeps in one frame, as it would be on film. That
// keeps a fast wheel from seeming to stand still or run backward.
pub view SpokedWheel(side: Side, wheel: Wheel, speed: F64) {
  live sweep = (speed * 6.0 / F64(notches_per_turn)).clamp(-80.0, 80.0)
  live sharpness = (1.25 - @sweep.abs() / 4.5).clamp(0.0, 1.0)
  live smear = wedge(rim_radius, @sweep)

  <g transform={hubs.on(side).as_origin()}>
    <g class="{side.name}-wheel" transform="rotate({degrees(wheel.travel)})">
      for spoke in 0..spoke_count {
        <g transform="rotate({degrees(-spoke * notches_per_gap)})">
          if wheel.lacing[spoke] {
            <path class="smear" d={@smear} fill-opacity={min(0.3, 1.9 / (@sweep.abs() + 1.0))}/>
            <line class="spoke" x2={rim_radius} stroke-opacity={@sharpness}/>
          }
          <line class="nipple" x1={rim_radius - 8.0} x2={rim_radius} stroke-opacity={@sharpness}/>
        </g>
      }
    </g>
    <circle class="tread" r="194"/>
    <circle class="whitewall" r="184"/>
    <circle class="rim" r="176"/>
    <g transform="rotate({degrees(wheel.travel)})">
      <circle class="knobs" r="201" pathLength="128" stroke-opacity={@sharpness}/>
      <path
        class="label"
        d={arc(184.0, 16.0 + @sweep.abs())}
        stroke-opacity={16.0 / (16.0 + @sweep.abs())}
      />
      <circle class="hub" r="24"/>
    </g>
  </g>
}

// The end of an SVG path that goes round the origin from three o'clock, `angle` degrees back.
fn arc_to(radius: F64, angle: F64) -> Text {
  (x, y) = (radius * angle.to_radians().cos(), -radius * angle.to_radians().sin())
  "A {radius} {radius} 0 0 {if angle > 0.0 { 0 } else { 1 }} {x.to_fixed(1)} {y.to_fixed(1)}"
}

fn arc(radius: F64, angle: F64) -> Text { "M {radius} 0 {arc_to(radius, angle)}" }

fn wedge(radius: F64, angle: F64) -> Text { "M 0 0 H {radius} {arc_to(radius, angle)} Z" }

// The wheel that turns faster has the smaller pulley. `travel` is the back wheel's.
pub view BeltDrive(ratio: Ratio, travel: Int, is_slack: Bool) {
  live radii = for_both(side => {
    pulley_radii * F64(ratio.turns(side.other())) / F64(ratio.front_turns + ratio.back_turns)
  })

  live path = belt_path(@radii.back, @radii.front)
  live run = F64(travel) / F64(notches_per_turn) * tau * @radii.back

  <g class="belt" class.slack={is_slack}>
    for side in Side.all {
      <circle class="pulley" cx={hubs.on(side).x} cy={hubs.on(side).y} r={@radii.on(side) - 5.0}/>
    }
    <path class="band" d={@path}/>
    <path
      class="stitches"
      d={@path}
      stroke-dasharray={stitch_length / 2.0}
      stroke-dashoffset={(-@run).floor_mod(stitch_length)}
    />
  </g>
}

// This goes clockwise round the two pulleys, whose hubs are level.
fn belt_path(back: F64, front: F64) -> Text {
  slant = (front - back) / (hubs.back.x - hubs.front.x)
  rise = (1.0 - slant * slant).sqrt()
  (back_x, front_x, y) = (hubs.back.x + back * slant, hubs.front.x + front * slant, hubs.back.y)
  (back_is_larger, front_is_larger) = if back > front { (1, 0) } else { (0, 1) }
  "M {front_x} {y - front * rise} L {back_x} {y - back * rise} "
    + "A {back} {back} 0 {back_is_larger} 1 {back_x} {y + back * rise} "
    + "L {front_x} {y + front * rise} "
    + "A {front} {front} 0 {front_is_larger} 1 {front_x} {y - front * rise}"
}

// `crank` is in turns. This is the arm on the far side, which the frame hides in part.
pub view FarCrank(crank: F64) {
  <g class="far" transform={crank_axle.as_origin()}><Arm angle={crank * 360.0 + 180.0}/></g>
}

pub view Chain(crank: F64) {
  chain = "M 633 132 L 882 211 A 14 14 0 0 1 881 239 L 629 244 A 56 56 0 1 1 633 132"

  <path class="chain" d={chain}/>
  <path class="links" d={chain} stroke-dashoffset={-crank * tau * chainring_radius}/>
  <circle class="bolt" cx={hubs.back.x} cy={hubs.back.y} r="9"/>
}

pub view NearCrank(crank: F64) {
  <g class="near" transform={crank_axle.as_origin()}>
    <g transform="rotate({crank * 360.0})">
      <circle class="chainring" r="48"/>
      for arm in 0..5 {
        <line class="spider" x2="46" transform="rotate({arm * 72 + 36})"/>
      }
    </g>
    <Arm angle={crank * 360.0}/>
    <circle class="bolt" r="11"/>
  </g>
}

view Arm(angle: F64) {
  <g class="arm" transform="rotate({angle})">
    <line class="crank" x2={crank_length}/>
    <g transform="translate({crank_length} 0) rotate({-angle})">
      <rect class="pedal" x="-30" y="-11" width="60" height="22" rx="6"/>
      <path class="pedal-lamp" d="M -22 0 h 10 M 12 0 h 10"/>
      <circle class="bolt" r="5"/>
    </g>
  </g>
}
