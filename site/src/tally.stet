// Remembers what has just happened to each card, for the page to show.
import ./bike { Event }
import ./card { Peg }
import ./wheel { Lacing, Spoke, spoke_count }

const flash_seconds = 0.15

pub type Mark = blank | snap | skip

pub data Track {
  // What each spoke did to the card when it last came by.
  marks: [Mark; spoke_count] = [Mark.blank; spoke_count],
  latest: Spoke? = none,
  // This is 1 at a snap, and fades to 0.
  flash: F64 = 0.0,
}

pub type Tally { tracks: List<Track> }

pub fn Tally.new() -> Tally { Tally { tracks: Peg.all.map(_ => Track {}) } }

pub fn Tally.track(self, peg: Peg) -> read Track { @tracks[Int(peg)] }

pub fn Tally.record(edit self, events: [Event]) {
  for event in events {
    edit track = @tracks[Int(event.peg)]
    match event.what {
      :snap(spoke) => track.mark(spoke, :snap)
      :skip(spoke) => track.mark(spoke, :skip)
      :slap => {}
    }
  }
}

fn Track.mark(edit self, spoke: Spoke, mark: Mark) {
  @marks[spoke] = mark
  @latest = spoke
  if mark == :snap { @flash = 1.0 }
}

pub fn Tally.fade(edit self, seconds: F64) {
  for edit track in @tracks {
    track.flash = max(track.flash - seconds / flash_seconds, 0.0)
  }
}

pub fn Tally.forget(edit self, peg: Peg) { @tracks[Int(peg)] = Track {} }

pub fn Tally.forget_missing(edit self, lacing: Lacing) {
  for edit track in @tracks {
    for spoke in 0..spoke_count {
      if not lacing[spoke] { track.marks[spoke] = :blank }
    }
  }
}
