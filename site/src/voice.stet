// The sound of one card, made sample by sample.
//
// There's no oscillator here, and nothing that knows the wheel's speed. Each hit rings a few
// resonances and lets off a crack of noise, and the motor's buzz is only those coming quickly.
import math { tau }
import ./hits { Hit }

// A tone that dies away. It's a point that spirals in toward the origin, so it can be retuned while
// it's ringing.
data Resonance { x: F64 = 0.0, y: F64 = 0.0, cos: F64 = 0.0, sin: F64 = 0.0 }

// The tone falls to about a third in `seconds`.
fn Resonance.strike(edit self, force: F64, hertz: F64, seconds: F64, sample_rate: F64) {
  shrink = (-1.0 / (seconds * sample_rate)).exp()
  step = tau * min(hertz / sample_rate, 0.45)
  @cos = shrink * step.cos()
  @sin = shrink * step.sin()
  @x += force
}

fn Resonance.next(edit self) -> F64 {
  x = @x * @cos - @y * @sin
  @y = @x * @sin + @y * @cos
  @x = x
  @y
}

// By this long after a hit, nothing of it can be heard.
const ring_seconds = 0.4

pub type Voice {
  sample_rate: F64,
  // These are the frame's thump, the card's three tones, and the spoke's ping.
  tones: [Resonance; 5] = [Resonance {}; 5],
  crack: F64 = 0.0,
  crack_fade: F64 = 0.0,
  drift: F64 = 0.0,
  noise: Int = 1,
  samples_left: Int = 0,
}

pub fn Voice.new(sample_rate: F64) -> Voice { Voice { sample_rate } }

pub fn Voice.strike(edit self, hit: Hit) {
  (force, crisp, rate) = (hit.force, hit.crispness, @sample_rate)
  @tones[0].strike(0.3 * force, 90.0 + 0.11 * hit.pitch, 0.007, rate)
  @tones[1].strike(0.42 * force, hit.pitch, 0.002 + 0.0015 * crisp, rate)
  @tones[2].strike(0.36 * force * crisp, 2.3 * hit.pitch, 0.002, rate)
  @tones[3].strike(0.26 * force * crisp * crisp, 4.4 * hit.pitch, 0.0012, rate)
  @crack += 0.4 * force * crisp
  @crack_fade = (-1.0 / (0.0013 * rate)).exp()
  @samples_left = (ring_seconds * rate).to_int_clamped()
  if hit.ping is some(hertz) {
    @tones[4].strike(0.012 * force, hertz, 0.035, rate)

    // Every snap has the same noise, so that quick snaps blend into a note and not a hiss.
    @noise = 1
  }
}

pub fn Voice.next(edit self) -> F64 {
  if @samples_left == 0 { return 0.0 }
  @samples_left -= 1
  @noise = (@noise * 75 + 74) % 65_537
  @crack *= @crack_fade
  var sample = @crack * (F64(@noise) / 32_768.0 - 1.0)
  for edit tone in @tones { sample += tone.next() }

  // Quick hits all push the same way, which would hold a speaker off center.
  @drift += (sample - @drift) * 120.0 / @sample_rate
  sample - @drift
}
