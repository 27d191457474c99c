// Connects the synth to the browser's sound.
import browser
import sound
import ./hits { Clip }
import ./synth { Synth }
import ./unsent { Unsent }

pub var is_muted = false
pub var is_unavailable = false

var context: AudioContext? = none
var is_running = false
var is_finger_down = false
var unsent = Unsent()

// A touch counts only once it has ended, where a click or a key counts as it goes down.
pub live is_waiting_for_lift = @is_finger_down and not @is_running and not @is_unavailable

// A browser allows sound only after a click, a touch or a key press. So the page calls this at each
// of those, and the garage does when a wheel is started, since a screen reader sends none of them.
pub action wake() {
  overlap if running

  if not window.supports("AudioContext") {
    @is_unavailable = true
    return
  }

  if @context is none { @context = AudioContext() }
  audio = @context else return
  @is_running = audio.state == :running
  if not @is_running {
    await audio.resume() catch _ { @is_unavailable = true }
    @is_running = audio.state == :running
  }
}

pub fn set_finger_down(is_down: Bool) { @is_finger_down = is_down }

pub fn toggle_mute() { @is_muted = not @is_muted }

pub fn play(take clip: Clip) {
  if @context is none or @is_unavailable { return }
  if @is_muted { clip.hits.clear() }
  @unsent.add(clip)
}

task feed_synth {
  await until @context is not none
  audio = @context else return
  rate = audio.sample_rate
  var (node, synth) = await sound.keep(audio, () => Synth(rate), Synth.fill, channels: 2) else {
    @is_unavailable = true
    return
  }

  node.connect(audio.destination)
  loop {
    await until not @unsent.clips.is_empty()
    clips = @unsent.take_all()
    await synth.run((edit it) => {
      for clip in clips { it.feed(clip) }
    })
  }
}
