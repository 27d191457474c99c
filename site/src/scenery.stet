// The parts of the picture that never move.
import ./layout { hubs }

// The door and the floor go on for this many panels past each side of the picture, for a stage
// that's wider than the bike.
const spare_panels = 3
const panel_width = 232

pub view Backdrop() {
  left = -spare_panels * panel_width
  width = layout.width - 2.0 * F64(left)

  <defs>
    <radialGradient
      id="lamplight"
      gradientUnits="userSpaceOnUse"
      cx="790"
      cy="348"
      r="835"
      gradientTransform="scale(1 0.517)"
    >
      <stop offset="0" stop-color="#2f7a78"/>
      <stop offset="0.55" stop-color="#1b4f55"/>
      <stop offset="1" stop-color="#112f39"/>
    </radialGradient>
    <linearGradient id="concrete" x2="0" y2="1">
      <stop offset="0" stop-color="#4f493f"/>
      <stop offset="1" stop-color="#37332c"/>
    </linearGradient>
  </defs>
  <rect x={left} width={width} height={layout.height} fill="url(#lamplight)"/>
  for row in 0..4 {
    <path class="door-seam" d="M {left} {row * 132 + 128} h {width}"/>
    for column in -spare_panels..5 + spare_panels {
      <rect
        class="door-panel"
        x={column * panel_width + 20}
        y={row * 132 + 18}
        width="192"
        height="88"
        rx="4"
      />
    }
  }
  <rect x={left} y="524" width={width} height="76" fill="url(#concrete)"/>
  <path class="shadow" d="M 150 572 Q 400 548 760 552 T 1110 574 Q 900 592 600 586 T 150 572"/>
}

// The stays, the fork and the struts run at the angles of the pegs that they carry.
pub view Frame() {
  tubes = "M 880 225 L 628 188 L 710 454 L 880 225 M 628 188 L 341 442 M 710 454 L 353 476"
  fork = "M 262 225 Q 290 262 306 335 L 357 490"

  <path
    class="rack"
    d="M 880 225 L 902 449 M 880 225 L 1098 443 M 722 449 H 1092 q 12 0 12 12 v 8"
  />
  <path class="rack" d="M 262 225 L 72 321"/>
  <path class="mudguard" d="M 340 425 A 215 215 0 0 1 52 272"/>
  <rect class="reflector" x="1099" y="464" width="11" height="24" rx="3"/>
  <path
    class="chrome"
    d="M 710 454 L 733 530 M 357 490 L 368 524 Q 338 532 352 550 Q 364 564 420 560"
  />
  <path class="grip" d="M 412 561 L 462 558"/>
  <path
    class="saddle"
    d="M 655 548 Q 654 537 672 536 Q 720 536 746 522 Q 790 516 794 542 Q 794 566 762 566 Q 716 558 668 557 Q 656 556 655 548"
  />
  <path class="tube" d="{tubes} {fork}"/>
  <path class="tube-shine" d="{tubes} {fork}" transform="translate(-1 -3)"/>
  <path class="tube-band" d="M 672 331 L 684 370 M 337 429 L 355 484"/>
  <circle class="steel" cx={hubs.front.x} cy={hubs.front.y} r="7"/>
}
