import ./bike { Bike }
import ./wheel { full_lacing }

test "the quickest press is still a shove, and then the wheel coasts" {
  var rider = Rider()
  rider.set_pedalling(true)
  rider.set_pedalling(false)
  expect rider.drive(0, 0.25) == :pedal(1400)
  expect rider.drive(1400, 0.25) == :pedal(1880)
  expect rider.drive(1880, 0.25) == :coast
}

test "pedalling never asks for more than the top speed" {
  var rider = Rider()
  rider.set_pedalling(true)
  expect rider.drive(top_speed, 0.1) == :pedal(top_speed)
}

test "a pace that's chosen while the brake is on waits until it's off" {
  var rider = Rider { pace_step: 11, is_braking: true, crank: 0.0 }
  expect rider.drive(4096, 1.0) == :brake and rider.crank == 0.0
  rider.let_go()
  expect rider.drive(4096, 1.0) == :pedal(4096) and rider.crank == 0.25
}

test "the pedals rest while the wheel coasts forward, and follow it backward" {
  var rider = Rider { crank: 0.0 }
  expect rider.drive(4096, 1.0) == :coast and rider.crank == 0.0
  expect rider.drive(-4096, 1.0) == :coast and rider.crank == -0.25
}

test "a pedal that's dragged at one turn a second drives the wheel at four" {
  var rider = Rider(), drive = Drive.coast
  rider.grab(1, :pedal)
  for _ in 0..120 {
    rider.drag(1, 1.0 / 60.0)
    drive = rider.drive(0, 1.0 / 60.0)
  }

  expect drive == :pedal(4 * notches_per_turn)
}

test "pedalling backward freewheels" {
  var rider = Rider { crank: 0.0 }
  rider.grab(1, :pedal)
  rider.drag(1, -0.25)
  expect rider.drive(1000, 1.0) == :coast and rider.crank.is_near(-0.25, 0.001)
}

test "a hand on the tyre wins over a steady pace" {
  var rider = Rider { pace_step: 11 }
  rider.grab(1, :tyre)
  expect rider.drive(4096, 0.1) == :hand(0)
}

test "a second pointer can't take, move or release what the first is holding" {
  var rider = Rider()
  rider.grab(1, :tyre)
  rider.grab(2, :pedal)
  rider.drag(2, 0.25)
  rider.release(2)
  expect rider.drive(0, 0.1) == :hand(0)
  rider.release(1)
  expect rider.drive(0, 0.1) == :coast
}

test "a slower pace is braked down to, but a later burst of speed is left to run down" {
  var rider = Rider()
  rider.set_pace(11)
  expect rider.drive(20_000, 0.1) == :brake
  expect rider.drive(4000, 0.1) == :pedal(4096)
  expect rider.drive(20_000, 0.1) == :pedal(4096)
  rider.set_pace(0)
  expect rider.drive(20_000, 0.1) == :coast
}

// A frame lasts from 1 to 256 ticks, so that a shove can outlast many of them.
type Move =
  | pedal_key(Bool)
  | brake_key(Bool)
  | pace(PaceStep)
  | grab(Part)
  | drag(i8)
  | release
  | frame(Speed, u8)

fn rider_after(moves: [Move]) -> Rider {
  var rider = Rider()
  for move in moves {
    match move {
      :pedal_key(is_down) => rider.set_pedalling(is_down)
      :brake_key(is_down) => rider.set_braking(is_down)
      :pace(step) => rider.set_pace(step)
      :grab(part) => rider.grab(1, part)
      :drag(amount) => rider.drag(1, F64(amount) / 256.0)
      :release => rider.release(1)
      :frame(speed, ticks) => _ = rider.drive(speed, (F64(ticks) + 1.0) / 48_000.0)
    }
  }

  rider
}

test "whatever came before, nothing pushes a wheel that has been stopped and left alone" (
  moves: List<Move>,
  is_by_hand: Bool,
) {
  stop: List<Move> = if is_by_hand { [:release, :grab(:tyre)] } else { [:brake_key(true)] }
  leave: List<Move> = [:frame(0, 0), :pedal_key(false), :brake_key(false), :release, :pace(0)]
  var rider = rider_after(moves + stop + leave)
  for _ in 0..60 { expect rider.drive(0, 1.0 / 60.0) is :coast | :brake }
}

test "whatever came before, the wheel feels a press that's over before the next frame" (
  moves: List<Move>,
) {
  hands_off: List<Move> = [:pedal_key(false), :brake_key(false), :release]
  var braker = rider_after(moves + hands_off + [:brake_key(true), :brake_key(false)])
  expect braker.drive(10_000, 1.0 / 60.0) == :brake

  var pedaller = rider_after(moves + hands_off + [:pedal_key(true), :pedal_key(false)])
  expect pedaller.drive(10_000, 1.0 / 60.0) is :pedal(speed) and speed > 10_000
}

test "a key's repeats change nothing, and nor does letting go of one that isn't held" (
  moves: List<Move>,
) {
  rider = rider_after(moves)
  expect rider_after(moves + [:pedal_key(rider.is_pedalling)]) == rider
  expect rider_after(moves + [:brake_key(rider.is_braking)]) == rider
}

// A tick is the shortest frame that there can be, and 800 is a sixtieth of a second.
type FrameTicks = Int where 1 <= it <= 800

test "pedalling gains speed at one rate, however long the frames are" (ticks: FrameTicks) {
  var rider = Rider(), bike = Bike(full_lacing)
  frames = 12_000 / ticks
  seconds = F64(ticks) / 48_000.0
  rider.set_pedalling(true)
  for _ in 0..frames {
    _ = bike.run(ticks, rider.drive(bike.wheel.speed(), seconds))
  }

  expected = 2000.0 * (0.8 * F64(frames) * seconds).exp() - 1000.0
  expect F64(bike.wheel.speed()).is_near(expected, 5.0)
}

test "a pedal that's held while the brake stops the wheel starts again from a shove" {
  var rider = Rider()
  rider.set_pedalling(true)
  expect rider.drive(20_000, 0.25) == :pedal(24_200)
  rider.set_braking(true)
  expect rider.drive(24_200, 1.0) == :brake
  rider.set_braking(false)
  expect rider.drive(0, 0.25) == :pedal(1400)
}
