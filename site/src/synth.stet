// Plays clips end to end, on the audio thread.
//
// The page sends a clip at each frame, and frames come unevenly. So this stays a little behind the
// page, and strikes each hit at its own sample.
import ./card { Peg }
import ./hits { Clip, Hit }
import ./voice { Voice }

// These are how far behind it stays, in seconds. The lag grows whenever the page is late.
const least_lag = 0.05
const most_lag = 0.2

// If it ever falls further behind than this, on top of that lag, it jumps ahead.
pub const most_backlog = 0.45

// Short of that, it hurries to make up any delay that it has had no use for in the latest watch. It
// goes at the speed that would do that in `catch_up_seconds`, and so eases off as it gets there.
const watch_seconds = 0.5
const catch_up_seconds = 3.0

// A page that has been late may soon be late again, so a lag that has grown is kept for this long
// after it was last needed.
const wary_seconds = 10.0

const volume = 0.7

table right_share(peg: Peg) -> F64 {
  :seat_stay  => 0.5
  :chain_stay => 0.3
  :rack_front => 0.6
  :rack_back  => 0.75
  :fork       => 0.15
  :mudguard   => 0.05
}

pub type Synth {
  sample_rate: F64,
  voices: List<Voice>,
  // These four are on one clock: the hits to come, how far it has played, how far the clips go, and
  // the time of the latest hit.
  queue: Deque<Hit> = Deque(),
  now: F64 = 0.0,
  end: F64 = 0.0,
  last_hit: F64 = 0.0,
  lag: F64 = least_lag,
  is_waiting: Bool = true,
  // How many seconds of the clips it plays in a second. That moves the hits, and not their tones.
  speed: F64 = 1.0,
  // The least that it has been behind in this watch.
  least_backlog: F64 = most_backlog,
  watch_ends: F64 = watch_seconds,
  wary_until: F64 = 0.0,
}

pub fn Synth.new(sample_rate: F64) -> Synth {
  Synth { sample_rate, voices: Peg.all.map(_ => Voice(sample_rate)) }
}

pub fn Synth.feed(edit self, clip: Clip) {
  for hit in clip.hits {
    @last_hit = @end + hit.at
    @queue.push_back(Hit { ..hit, at: @last_hit })
  }

  @end += clip.seconds

  // A long silence is a chance to catch up without being heard.
  if @now - @last_hit > 1.5 {
    @lag = max(0.99 * @lag, least_lag)
    @skip_to(@end - @lag - clip.seconds)
  }

  // The clip that has just come isn't late, however long its frame was.
  if @end - clip.seconds - @now > @lag + most_backlog { @skip_to(@end - @lag) }
}

// Drops the hits before `time`. That makes up the delay, so there's no more need to hurry.
fn Synth.skip_to(edit self, time: F64) {
  if time <= @now { return }
  @now = time
  @speed = 1.0
  while @take_due_hit() is not none {}
}

// Fills a block of stereo samples, left and right in turn.
pub fn Synth.fill(edit self, edit block: [F32]) {
  for frame in 0..block.size / 2 {
    @advance()
    var left = 0.0, right = 0.0
    for peg in Peg.all {
      sample = 2.0 * volume * @voices[Int(peg)].next()
      left += sample * (1.0 - right_share(peg))
      right += sample * right_share(peg)
    }

    // However many cards there are, tanh keeps the sum within what a speaker can play.
    block[2 * frame] = F32(left.tanh())
    block[2 * frame + 1] = F32(right.tanh())
  }
}

fn Synth.advance(edit self) {
  if @is_waiting and @end - @now < @lag { return }
  @now += @speed / @sample_rate
  @watch_backlog()
  while @take_due_hit() is some(hit) { @voices[Int(hit.peg)].strike(hit) }
  @is_waiting = @now >= @end
  if @is_waiting { @lag = min(1.5 * @lag, most_lag) }
}

fn Synth.watch_backlog(edit self) {
  @least_backlog = min(@least_backlog, @end - @now)
  if @now < @watch_ends { return }
  if @least_backlog < least_lag { @wary_until = @now + wary_seconds }
  needed = if @now < @wary_until { @lag } else { least_lag }
  @speed = 1.0 + max(@least_backlog - needed, 0.0) / catch_up_seconds
  @least_backlog = most_backlog
  @watch_ends = @now + watch_seconds
}

fn Synth.take_due_hit(edit self) -> Hit? {
  if (try @queue.first()).at < @now { @queue.pop_front() } else { none }
}
