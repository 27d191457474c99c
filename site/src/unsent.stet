// The clips that the audio thread has yet to take.
import ./hits { Clip }
import ./synth { most_backlog }

pub type Unsent { pub readonly clips: List<Clip> = [] }

pub fn Unsent.new() -> Unsent { Unsent {} }

// A clip has waited for as long as those after it last. It's kept until that's too long to play it.
pub fn Unsent.add(edit self, take clip: Clip) {
  @clips.push(clip)
  while @clips[1..].sum(later => later.seconds) > most_backlog { @clips.remove(0) }
}

pub fn Unsent.take_all(edit self) -> List<Clip> { replace(edit @clips, []) }
