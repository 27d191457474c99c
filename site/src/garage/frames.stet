// The loop that runs the bike at each frame, and hands what happened to the tally and the speaker.
part of garage

// A hidden tab gets no frames, so a long gap counts as a short one.
const longest_frame_ms = 100.0

pub const slow_motion_factor = 40.0

// The part of a tick that's left over from the frames so far. Starting at a half rounds their sum
// to the nearest tick.
var spare_ticks = 0.5

live time_scale = if @is_slow_motion { 1.0 / slow_motion_factor } else { 1.0 }

// How fast each wheel looks, in notches a second.
pub live shown_speeds = for_both(side => F64(@bike.wheel(side).speed()) * @time_scale)

pub fn set_slow_motion(is_on: Bool) { @is_slow_motion = is_on }

task run_frames {
  var last_frame = await Window.next_frame()
  loop {
    now = await Window.next_frame()
    advance((now - last_frame).clamp(0.0, longest_frame_ms) / 1000.0)
    last_frame = now
  }
}

fn advance(seconds: F64) {
  // The bike runs once, and what happened goes to the speaker once, just as it was.
  claim Bike.run.calls.size <= 1 and speaker.play.calls.size <= 1
  claim after Bike.run returned _ { speaker.play called }
  claim before clip_of(_, events, ticks) {
    last Bike.run(ticks: ticks) returned run and run == events
  }

  // The wheels feel just what the rider does.
  claim before Bike.run(drives: felt) { last Rider.drive returned done and done == felt }

  // The sound lasts as long as the frame did, even in slow motion.
  claim before clip_of(seconds: heard) { identical(heard, seconds) }
  claim before speaker.play(clip) { last clip_of returned made and identical(made, clip) }

  claim keep_wear(old @bike.cards, @bike.cards)

  // Nothing that the person has chosen changes as it runs, even while it's lining up.
  claim have_same_choices(old @bike, @bike) and @rider.pace_step == old @rider.pace_step
  claim @changes.list == old @changes.list

  @spare_ticks += seconds * @time_scale * F64(ticks_per_second)
  ticks = @spare_ticks.floor().to_int_clamped(0, ticks_per_second)
  @spare_ticks -= F64(ticks)
  if ticks == 0 { return }
  bike_seconds = F64(ticks) / F64(ticks_per_second)
  drives = @rider.drive(
    @bike.wheel(:back).speed(),
    bike_seconds,
    is_belt_gripping: @bike.wheels.is_gripping(),
  )
  is_coasting = @bike.wheels.coasting(drives)
  events = @bike.run(ticks, drives)
  @tally.fade(seconds)
  @tally.record(events, ticks)
  @tally.watch_wheels(@bike.wheels.speeds(), is_coasting)
  speaker.play(clip_of(@bike, events, ticks, seconds))
}
