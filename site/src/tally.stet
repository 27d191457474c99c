// Remembers what has just happened to each card, for the page to show.
import ./bike { Event }
import ./card { Peg }
import ./sides { Both, Side, both }
import ./wheel { Lacing, Spoke, spoke_count, ticks_per_second }

const flash_seconds = 0.15

pub type Mark = blank | snap | skip

pub data Track {
  // What each spoke did to the card when it last came by.
  marks: [Mark; spoke_count] = [Mark.blank; spoke_count],
  latest: Spoke? = none,
  // This is 1 at a snap, and fades to 0.
  flash: F64 = 0.0,
}

pub type Tally {
  tracks: List<Track>,
  // The bike's time in ticks, and the times of the snaps and skips in its latest second.
  now: Int = 0,
  snaps: Deque<Int> = Deque(),
  skips: Deque<Int> = Deque(),
  // Whether each wheel has started or turned round by itself, and not yet stopped.
  pub readonly is_rocking: Both<Bool> = both(false),
  last_speeds: Both<Int> = both(0),
}

pub fn Tally.new() -> Tally { Tally { tracks: Peg.all.map(_ => Track {}) } }

pub fn Tally.track(self, peg: Peg) -> read Track { @tracks[Int(peg)] }

pub fn Tally.recent_snaps(self) -> Size { @snaps.size }

pub fn Tally.recent_skips(self) -> Size { @skips.size }

// `events` are from a run of `ticks`.
pub fn Tally.record(edit self, events: [Event], ticks: Int) {
  for event in events {
    match event.what {
      :snap(spoke) => {
        @tracks[Int(event.peg)].mark(spoke, :snap)
        @snaps.push_back(@now + event.tick)
      }
      :skip(spoke) => {
        @tracks[Int(event.peg)].mark(spoke, :skip)
        @skips.push_back(@now + event.tick)
      }
      :slap => {}
    }
  }

  @now += ticks
  second_ago = @now - ticks_per_second
  @snaps.retain(tick => tick >= second_ago)
  @skips.retain(tick => tick >= second_ago)
}

pub fn Tally.watch_wheels(edit self, speeds: Both<Int>, is_coasting: Both<Bool>) {
  for side in Side.all {
    speed = speeds.on(side)
    has_turned_round = speed.sign() != @last_speeds.on(side).sign()
    @is_rocking.on(side) =
      is_coasting.on(side) and speed != 0 and (@is_rocking.on(side) or has_turned_round)
  }

  @last_speeds = speeds
}

// A wheel that the belt has just started or turned round didn't do that by itself, so it isn't
// rocking.
pub fn Tally.watch_belt_grip(edit self, speeds: Both<Int>) { @watch_wheels(speeds, both(false)) }

fn Track.mark(edit self, spoke: Spoke, mark: Mark) {
  @marks[spoke] = mark
  @latest = spoke
  if mark == :snap { @flash = 1.0 }
}

pub fn Tally.fade(edit self, seconds: F64) {
  for edit track in @tracks {
    track.flash = max(track.flash - seconds / flash_seconds, 0.0)
  }
}

pub fn Tally.forget(edit self, peg: Peg) { @tracks[Int(peg)] = Track {} }

pub fn Tally.forget_missing(edit self, side: Side, lacing: Lacing) {
  for peg in Peg.all {
    for spoke in 0..spoke_count {
      if peg.side == side and not lacing[spoke] { @tracks[Int(peg)].marks[spoke] = :blank }
    }
  }
}
