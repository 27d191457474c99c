// These run the real bike into the real synth, and listen to the samples.
import ./bike { Bike }
import ./bike_helpers { bike_with, pace_on_both }
import ./hits { clip_of }
import ./sides { Side, both }
import ./unsent { Unsent }
import ./wheel { full_lacing }

const rate = 48_000

// The left channel, for `count` samples.
fn listen(edit synth: Synth, count: Int) -> List<F64> {
  var block = List.filled(2 * count, F32(0.0))
  synth.fill(edit block)
  List.filled_by(count, frame => F64(block[2 * frame]))
}

// One second of a steady pace on both wheels, or on the back one if they're belted. It reaches the
// synth in frames of uneven length.
fn record(take bike: Bike, spokes_a_second: Int) -> List<F64> {
  drives = pace_on_both(spokes_a_second)
  _ = bike.run(3 * rate, drives)
  var synth = Synth(F64(rate)), samples = List<F64>()
  for frame in 0..90 {
    ticks = [800, 500, 1100][frame % 3]
    events = bike.run(ticks, drives)
    synth.feed(clip_of(bike, events, ticks, F64(ticks) / F64(rate)))
    samples.extend(listen(edit synth, 800))
  }

  samples[samples.size - rate..].list()
}

// The samples at which a loud sound begins, first of all or after `quiet` samples without one.
fn onsets(samples: [F64], quiet: Int = rate / 100) -> List<Int> {
  var found = List<Int>(), last_loud = 0
  for at, sample in samples {
    if sample.abs() < 0.1 { continue }
    if found.is_empty() or at - last_loud > quiet { found.push(at) }
    last_loud = at
  }

  found
}

// How alike the sound is to itself `period` samples later, where 1 is exactly.
fn likeness(samples: [F64], period: Int) -> F64 {
  var shared = 0.0, total = 0.0
  for at in period..samples.size {
    shared += samples[at] * samples[at - period]
    total += samples[at] * samples[at]
  }

  shared / total
}

test "a slow wheel is one tick for each spoke, evenly spaced though the frames aren't" {
  ticks = onsets(record(bike_with([:seat_stay], depth: each(1, 6, 10)), 16))
  expect ticks.size == 16
  for i in 1..ticks.size { expect (ticks[i] - ticks[i - 1] - 3000).abs() <= 2 }
}

test "a card is heard on any peg" {
  expect onsets(record(bike_with([each(Peg.all)]), 16)).size == 16
}

test "a wheel's cards of one depth take turns, and each makes a tick for each spoke" {
  (side, cards) = each((Side.back, 4), (Side.front, 2))
  ticks = onsets(record(bike_with(Peg.all.filter(peg => peg.side == side)), 8))
  expect ticks.size == 8 * cards
  for i in 1..ticks.size { expect (ticks[i] - ticks[i - 1] - 6000 / cards).abs() <= 4 }
}

// How much of a hit on this peg comes from the left.
fn left_share(peg: Peg) -> F64 {
  var synth = Synth(F64(rate)), block = List.filled(rate / 5, F32(0.0))
  synth.feed(Clip { seconds: 0.1, hits: [Hit { ..clip_with_a_hit(0.0).hits[0], peg }] })
  synth.fill(edit block)
  left = List.filled_by(block.size / 2, frame => F64(block[2 * frame]).abs()).sum()
  left / block.map(sample => F64(sample).abs()).sum()
}

test "each front card is heard further to the left than any back one" {
  front = each(Peg.fork, Peg.mudguard)
  back = each(Peg.seat_stay, Peg.chain_stay, Peg.rack_front, Peg.rack_back)
  expect left_share(front) > left_share(back) + 0.1
}

test "missing spokes are heard as gaps" {
  var lacing = full_lacing
  for spoke in 8..16 { lacing[spoke] = false }
  ticks = onsets(record(bike_with([:seat_stay], lacing: lacing), 32))
  expect ticks.size == 24
  gaps = List.filled_by(23, i => ticks[i + 1] - ticks[i])
  expect gaps.count(gap => (gap - 9 * 1500).abs() <= 2) == 1
}

test "a wheel with no spokes is silent" {
  expect record(bike_with([:seat_stay], depth: 10, lacing: [false; 32]), 100)
    .all(sample => sample == 0.0)
}

test "a fast wheel buzzes at the rate of its spokes, or an octave lower if the card skips" {
  keeping_up = record(bike_with([:seat_stay], depth: 10, folds: 2), 300)
  expect likeness(keeping_up, rate / 300) > 0.95
  expect (keeping_up.sum() / F64(rate)).abs() < 0.02

  skipping = record(bike_with([:seat_stay], depth: 10), 300)
  expect likeness(skipping, rate / 150) > 0.95 and likeness(skipping, rate / 300) < 0.6
}

test "at 3:2 and a pace of 100, the two wheels buzz a fifth apart" {
  (peg, rate_heard, other_rate) = each((Peg.seat_stay, 100, 150), (Peg.fork, 150, 100))
  samples = record(bike_with([peg], belt: :three_to_two), 100)
  expect likeness(samples, rate / rate_heard) > 0.95 and likeness(samples, rate / other_rate) < 0.6
}

test "six stiff cards at top speed stay within the speaker's range" {
  samples = record(bike_with(Peg.all, depth: 10, folds: 3), 360)
  expect samples.all(sample => sample.abs() <= 1.0) and samples.any(sample => sample.abs() > 0.3)
}

fn clip_with_a_hit(seconds: F64) -> Clip {
  hit = Hit {
    at: seconds / 2.0,
    peg: :seat_stay,
    force: 1.0,
    pitch: 800.0,
    crispness: 1.0,
    ping: 1500.0,
  }

  Clip { seconds, hits: [hit] }
}

test "no hit is lost when the page is late" {
  var synth = Synth(F64(rate)), samples = List<F64>()
  for _ in 0..5 {
    for _ in 0..3 { synth.feed(clip_with_a_hit(0.1)) }
    samples.extend(listen(edit synth, rate / 2))
  }

  expect onsets(samples).size == 15
}

test "a page that stalls again and again is soon heard evenly" {
  var synth = Synth(F64(rate)), samples = List<F64>()

  // Four frames come on time, and then four come together, the first of them 75 ms late.
  for _ in 0..10 {
    for clips in [1, 1, 1, 1, 0, 0, 0, 4] {
      for _ in 0..clips { synth.feed(clip_with_a_hit(0.025)) }
      samples.extend(listen(edit synth, rate / 40))
    }
  }

  ticks = onsets(samples)
  expect ticks.size > 70
  for i in 40..ticks.size { expect (ticks[i] - ticks[i - 1] - rate / 40).abs() <= 2 }
}

test "clips that pile up while the sound is suspended are dropped, and not played late" {
  var synth = Synth(F64(rate))
  for _ in 0..100 { synth.feed(clip_with_a_hit(0.1)) }
  expect onsets(listen(edit synth, 2 * rate)).size <= 4
}

test "after a long silence it catches up, and doesn't lose the next hit" {
  var synth = Synth(F64(rate))
  synth.feed(Clip { seconds: 0.3, hits: [] })
  for _ in 0..20 {
    synth.feed(Clip { seconds: 0.1, hits: [] })
    _ = listen(edit synth, rate / 10)
  }

  // The hit is 50 ms into its clip, and the synth stays 50 ms behind.
  synth.feed(clip_with_a_hit(0.1))
  ticks = onsets(listen(edit synth, rate / 2))
  expect ticks.size == 1 and (ticks[0] - rate / 10).abs() <= 4
}

// A page with 40 frames a second and a snap in every tenth, and what's heard of it. Its sample rate
// is low, so that it can play for a long time.
data Show { synth: Synth, frames: Int = 0, samples: List<F64> = [], shown_at: List<Int> = [] }

const show_rate = 8000

fn Show.new() -> Show { Show { synth: Synth(F64(show_rate)) } }

fn Show.draw(edit self, can_snap: Bool = true) {
  has_snap = can_snap and @frames % 10 == 0
  @synth.feed(if has_snap { clip_with_a_hit(0.025) } else { Clip { seconds: 0.025, hits: [] } })
  if has_snap { @shown_at.push(@samples.size) }
  @frames += 1
}

fn Show.sound(edit self) { @samples.extend(listen(edit @synth, show_rate / 40)) }

fn Show.play(edit self, frames: Int, can_snap: Bool = true) {
  for _ in 0..frames {
    @draw(can_snap: can_snap)
    @sound()
  }
}

// Stops the snaps, and returns how many seconds after its frame the last one is heard.
fn Show.finish(edit self) -> F64 {
  @play(30, can_snap: false)
  heard_at = onsets(@samples).last() else panic("nothing was heard")
  shown_at = @shown_at.last() else panic("nothing was shown")
  F64(heard_at - shown_at) / F64(show_rate)
}

test "a sound that's held up for a moment is soon on time again, and loses no snap" {
  var show = Show()
  show.play(40)
  for _ in 0..12 { show.draw() }
  show.play(400)
  expect 0.0 < show.finish() < 0.1
  expect onsets(show.samples).size == show.shown_at.size
}

test "a page that stalls every few seconds keeps the lag that it needs, and is heard evenly" {
  var show = Show()
  frames_apart = each(80, 320)
  for _ in 0..8 {
    show.play(frames_apart - 4)
    for _ in 0..4 { show.sound() }
    for _ in 0..4 { show.draw() }
  }

  ticks = onsets(show.samples)
  for i in ticks.size / 2..ticks.size {
    expect (ticks[i] - ticks[i - 1] - show_rate / 4).abs() <= 2
  }
}

type FrameCount = Int where 0 <= it <= 24

// The page stops when its tab is hidden or it's busy, and the sound when the browser holds it up.
type Spell = both_run(FrameCount) | page_stops(FrameCount) | sound_stops(FrameCount)
type Spells = List<Spell> where it.size <= 10

test "whatever has held up the page or the sound, snaps are on time twenty seconds later" (
  spells: Spells,
) {
  var show = Show()
  for spell in spells {
    match spell {
      :both_run(frames) => show.play(frames)
      :page_stops(frames) => for _ in 0..frames { show.sound() }
      :sound_stops(frames) => for _ in 0..frames { show.draw() }
    }
  }

  show.play(800)
  expect 0.0 < show.finish() < 0.1
}

test "snaps are soon on time after the tab has been hidden again and again, and none is lost" {
  var show = Show()
  for _ in 0..5 {
    show.play(40)
    for _ in 0..20 { show.sound() }
  }

  show.play(800)
  expect 0.0 < show.finish() < 0.1
  expect onsets(show.samples).size == show.shown_at.size
}

// The audio thread may get no clips, or get them and play nothing, or do neither.
type HoldUp = clips | playing | both
type FrameRate = Int where 10 <= it <= 1000
type StartMs = Int where 0 <= it <= 1000

// The clock below has whole milliseconds, which can put the sound one further behind.
type AllowedMs = Int where 0 <= it < 450

// Shows 24 snaps a second for two seconds, and returns how many are heard by way of the speaker's
// queue.
fn heard_of_48(frame_rate: FrameRate, hold_up: HoldUp, from_ms: Int, held_ms: Int) -> Int {
  blow = Hit { ..clip_with_a_hit(0.0).hits[0], crispness: 0.5 }
  frame_seconds = 1.0 / F64(frame_rate)
  var unsent = Unsent(), synth = Synth(F64(show_rate)), samples = List<F64>()
  var frames = 0, snaps = 0
  for ms in 0..4000 {
    while (frames + 1) * 1000 <= ms * frame_rate {
      var hits = List<Hit>()
      while snaps < 48 and snaps * frame_rate < (frames + 1) * 24 {
        hits.push(Hit { ..blow, at: F64(snaps) / 24.0 - F64(frames) * frame_seconds })
        snaps += 1
      }

      unsent.add(Clip { seconds: frame_seconds, hits })
      frames += 1
    }

    is_held = from_ms <= ms < from_ms + held_ms
    if not is_held or hold_up == :playing {
      for clip in unsent.take_all() { synth.feed(clip) }
    }

    if not is_held or hold_up == :clips { samples.extend(listen(edit synth, show_rate / 1000)) }
  }

  onsets(samples, quiet: show_rate / 100).size
}

test "at any frame rate, a hold-up of less than 0.45 seconds loses no snap" (
  frame_rate: FrameRate,
  hold_up: HoldUp,
  from_ms: StartMs,
  held_ms: AllowedMs,
) {
  set_time_limit(120s)
  expect heard_of_48(frame_rate, hold_up, from_ms, held_ms) == 48
}

test "on the usual screens, the longest such hold-up loses no snap, and one of 0.7 seconds does" {
  set_time_limit(120s)
  (frame_rate, hold_up) = (each(10, 30, 60, 144, 240), each(HoldUp.all))
  from_ms = each(0, 301, 375)
  expect heard_of_48(frame_rate, hold_up, from_ms, 449) == 48
  expect heard_of_48(frame_rate, hold_up, from_ms, 700) < 48
}

// A frame of the page, with the hits that come at its start, in its middle and at its last sample.
data Frame { samples: u8, first: Peg?, middle: Pair, last: Peg? }
type Pair = List<Peg> where it.size <= 2
type Frames = List<Frame> where it.size <= 6

// This is the plain way to play them: each card has a voice, which is struck at each of its hits.
test "every hit is struck once, on its own card, at its own sample" (frames: Frames) {
  sample_rate = each(44_100.0, 48_000.0)
  blow = clip_with_a_hit(0.0).hits[0]
  var synth = Synth(sample_rate), strikes = List<(Int, Peg)>(), start = 0
  for frame in frames {
    size = Int(frame.samples) + 1
    var due = List<(Int, Peg)>()
    if frame.first is some(peg) { due.push((0, peg)) }
    for peg in frame.middle { due.push((size / 2, peg)) }
    if frame.last is some(peg) { due.push((size - 1, peg)) }
    hits = due.map(((at, peg)) => Hit { ..blow, at: (F64(at) + 0.5) / sample_rate, peg })
    synth.feed(Clip { seconds: F64(size) / sample_rate, hits })
    strikes.extend(due.map(((at, peg)) => (start + at, peg)))
    start += size
  }

  synth.feed(Clip { seconds: 0.1, hits: [] })
  var block = List.filled(2 * (start + 50), F32(0.0))
  synth.fill(edit block)

  var voices = List.filled(6, Voice(sample_rate))
  for at in 0..start + 50 {
    for (when, peg) in strikes {
      if when == at { voices[Int(peg)].strike(blow) }
    }

    var left = 0.0, right = 0.0
    for i, share in [0.5, 0.3, 0.6, 0.75, 0.15, 0.05] {
      sample = 1.4 * voices[i].next()
      left += sample * (1.0 - share)
      right += sample * share
    }

    expect F64(block[2 * at]).is_near(left.tanh(), 1e-6)
    expect F64(block[2 * at + 1]).is_near(right.tanh(), 1e-6)
  }
}
