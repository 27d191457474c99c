// Connects the synth to the browser's sound.
import browser
import sound
import ./hits { Clip }
import ./synth { Synth }

// While the audio thread isn't taking clips, only this many are kept for it.
const most_unsent = 30

pub var is_muted = false
pub var is_unavailable = false

var context: AudioContext? = none
var unsent: List<Clip> = []

// A browser allows sound only after a click, a touch or a key press, so each of those calls this.
pub action wake() {
  overlap if running

  if not window.supports("AudioContext") {
    @is_unavailable = true
    return
  }

  if @context is none { @context = AudioContext() }
  audio = @context else return
  if audio.state != :running {
    await audio.resume() catch _ { @is_unavailable = true }
  }
}

pub fn toggle_mute() { @is_muted = not @is_muted }

pub fn play(take clip: Clip) {
  if @context is none or @is_unavailable { return }
  if @is_muted { clip.hits.clear() }
  if @unsent.size == most_unsent { @unsent.remove(0) }
  @unsent.push(clip)
}

task feed_synth {
  await until @context is not none
  audio = @context else return
  rate = audio.sample_rate
  var (node, synth) = await sound.keep(audio, () => Synth(rate), Synth.fill, channels: 2) else {
    @is_unavailable = true
    return
  }

  node.connect(audio.destination)
  loop {
    await until not @unsent.is_empty()
    clips = replace(edit @unsent, [])
    await synth.run((edit it) => {
      for clip in clips { it.feed(clip) }
    })
  }
}
