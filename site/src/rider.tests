import ./bike_helpers { bare_bike, step_for }

test "the quickest press is still a shove, and then the wheel coasts" {
  var rider = Rider()
  rider.set_pedalling(true)
  rider.set_pedalling(false)
  expect rider.drive(0, 0.25).back == :pedal(1400)
  expect rider.drive(1400, 0.25).back == :pedal(1880)
  expect rider.drive(1880, 0.25).back == :coast
}

test "pedalling never asks for more than the top speed" {
  var rider = Rider()
  rider.set_pedalling(true)
  expect rider.drive(top_speed, 0.1).back == :pedal(top_speed)
}

test "a pace that's chosen while the brake is on waits until it's off" {
  var rider = Rider { pace_step: step_for(32), is_braking: true, crank: 0.0 }
  expect rider.drive(4096, 1.0).back == :brake and rider.crank == 0.0
  rider.let_go()
  expect rider.drive(4096, 1.0).back == :pedal(4096) and rider.crank == 0.25
}

test "the pedals rest while the wheel coasts forward, and follow it backward" {
  var rider = Rider { crank: 0.0 }
  expect rider.drive(4096, 1.0).back == :coast and rider.crank == 0.0
  expect rider.drive(-4096, 1.0).back == :coast and rider.crank == -0.25
}

test "a pedal that's dragged at one turn a second drives the wheel at four" {
  var rider = Rider(), drive = Drive.coast
  rider.grab(1, :pedal)
  for _ in 0..120 {
    rider.drag(1, 1.0 / 60.0)
    drive = rider.drive(0, 1.0 / 60.0).back
  }

  expect drive == :pedal(4 * notches_per_turn)
}

test "pedalling backward freewheels" {
  var rider = Rider { crank: 0.0 }
  rider.grab(1, :pedal)
  rider.drag(1, -0.25)
  expect rider.drive(1000, 1.0).back == :coast and rider.crank.is_near(-0.25, 0.001)
}

test "a hand on the tyre wins over a steady pace" {
  var rider = Rider { pace_step: step_for(32) }
  rider.grab(1, :tyre(:back))
  expect rider.drive(4096, 0.1).back == :hand(0)
}

test "a second pointer can't take, move or release what the first is holding" {
  var rider = Rider()
  rider.grab(1, :tyre(:back))
  rider.grab(2, :pedal)
  rider.drag(2, 0.25)
  rider.release(2)
  expect rider.drive(0, 0.1).back == :hand(0)
  rider.release(1)
  expect rider.drive(0, 0.1).back == :coast
}

test "a slower pace is braked down to, but a later burst of speed is left to run down" {
  var rider = Rider()
  rider.set_pace(step_for(32))
  expect rider.drive(20_000, 0.1).back == :brake
  expect rider.drive(4000, 0.1).back == :pedal(4096)
  expect rider.drive(20_000, 0.1).back == :pedal(4096)
  rider.set_pace(0)
  expect rider.drive(20_000, 0.1).back == :coast
}

// A frame lasts from 1 to 256 ticks, so that a shove can outlast many of them.
type Move =
  | pedal_key(Bool)
  | brake_key(Bool)
  | pace(PaceStep)
  | grab(Part)
  | drag(i8)
  | release
  | frame(Speed, u8)

fn rider_after(moves: [Move]) -> Rider {
  var rider = Rider()
  for move in moves {
    match move {
      :pedal_key(is_down) => rider.set_pedalling(is_down)
      :brake_key(is_down) => rider.set_braking(is_down)
      :pace(step) => rider.set_pace(step)
      :grab(part) => rider.grab(1, part)
      :drag(amount) => rider.drag(1, F64(amount) / 256.0)
      :release => rider.release(1)
      :frame(speed, ticks) => _ = rider.drive(speed, (F64(ticks) + 1.0) / 48_000.0)
    }
  }

  rider
}

test "whatever came before, nothing pushes a wheel that has been stopped and left alone" (
  moves: List<Move>,
  is_by_hand: Bool,
) {
  stop: List<Move> = if is_by_hand { [:release, :grab(:tyre(:back))] } else { [:brake_key(true)] }
  leave: List<Move> = [:frame(0, 0), :pedal_key(false), :brake_key(false), :release, :pace(0)]
  var rider = rider_after(moves + stop + leave)
  for _ in 0..60 {
    drives = rider.drive(0, 1.0 / 60.0)
    expect drives.back is :coast | :brake and drives.front is :coast | :brake
  }
}

test "whatever came before, the wheel feels a press that's over before the next frame" (
  moves: List<Move>,
) {
  let_go: List<Move> = [:pedal_key(false), :brake_key(false), :release]
  var braker = rider_after(moves + let_go + [:brake_key(true), :brake_key(false)])
  expect braker.drive(10_000, 1.0 / 60.0) == both(Drive.brake)

  var pedaller = rider_after(moves + let_go + [:pedal_key(true), :pedal_key(false)])
  expect pedaller.drive(10_000, 1.0 / 60.0).back is :pedal(speed) and speed > 10_000
}

test "a key's repeats change nothing, and nor does letting go of one that isn't held" (
  moves: List<Move>,
) {
  rider = rider_after(moves)
  expect rider_after(moves + [:pedal_key(rider.is_pedalling)]) == rider
  expect rider_after(moves + [:brake_key(rider.is_braking)]) == rider
}

// A tick is the shortest frame that there can be, and 800 is a sixtieth of a second.
type FrameTicks = Int where 1 <= it <= 800

test "pedalling gains speed at one rate, however long the frames are" (ticks: FrameTicks) {
  var rider = Rider(), bike = bare_bike()
  frames = 12_000 / ticks
  seconds = F64(ticks) / 48_000.0
  rider.set_pedalling(true)
  for _ in 0..frames {
    _ = bike.run(ticks, rider.drive(bike.wheel(:back).speed(), seconds))
  }

  expected = 2000.0 * (0.8 * F64(frames) * seconds).exp() - 1000.0
  expect F64(bike.wheel(:back).speed()).is_near(expected, 5.0)
}

test "a pedal that's held while the brake stops the wheel starts again from a shove" {
  var rider = Rider()
  rider.set_pedalling(true)
  expect rider.drive(20_000, 0.25).back == :pedal(24_200)
  rider.set_braking(true)
  expect rider.drive(24_200, 1.0).back == :brake
  rider.set_braking(false)
  expect rider.drive(0, 0.25).back == :pedal(1400)
}

test "whatever came before, a hand on the front tyre changes nothing for the back wheel" (
  moves: List<Move>,
  speed: Speed,
  amount: i8,
) {
  var without = rider_after(moves + [:release])
  var holder = rider_after(moves + [:release, :grab(:tyre(:front)), :drag(amount)])
  for _ in 0..30 {
    drives = holder.drive(speed, 1.0 / 60.0)
    expect drives.back == without.drive(speed, 1.0 / 60.0).back and holder.crank == without.crank
    expect drives.front is :hand(_) or holder.is_braking
  }
}

test "neither the pedals nor a slower pace reach the front wheel" {
  var rider = Rider()
  rider.set_pace(step_for(32))
  expect rider.drive(20_000, 0.1) == Both { back: Drive.brake, front: Drive.coast }
  rider.set_braking(true)
  rider.set_braking(false)
  rider.set_pedalling(true)
  expect rider.drive(0, 0.25) == Both { back: Drive.pedal(1400), front: Drive.brake }
  expect rider.drive(1400, 0.25).front == :coast
}

test "with the belt on, a hand on the front tyre ends a shove, and rests the pedals" {
  var rider = Rider { crank: 0.0 }
  rider.set_pedalling(true)
  rider.set_pedalling(false)
  rider.grab(1, :tyre(:front))
  expect rider.drive(4096, 0.01, is_belt_gripping: true)
    == Both { back: Drive.coast, front: Drive.hand(0) }
  rider.release(1)
  expect rider.drive(0, 0.01, is_belt_gripping: true) == both(Drive.coast) and rider.crank == 0.0
}
