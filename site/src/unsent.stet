// The clips that the audio thread has yet to take.
import ./hits { Clip }

// While the audio thread isn't taking clips, only this many are kept for it.
const most_unsent = 30

pub type Unsent { pub readonly clips: List<Clip> = [] }

pub fn Unsent.new() -> Unsent { Unsent {} }

pub fn Unsent.add(edit self, take clip: Clip) {
  if @clips.size == most_unsent { @clips.remove(0) }
  @clips.push(clip)
}

pub fn Unsent.take_all(edit self) -> List<Clip> { replace(edit @clips, []) }
