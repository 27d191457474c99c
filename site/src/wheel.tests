fn spin(edit wheel: Wheel, drive: Drive, seconds: Int) {
  for _ in 0..seconds * ticks_per_second {
    if wheel.tick() { wheel.roll(0, drive) }
  }
}

fn wheel_at(speed: Speed) -> Wheel {
  var wheel = Wheel(full_lacing)
  spin(edit wheel, :hand(speed), 3)
  wheel
}

test "a wheel that's left alone stays still" {
  var wheel = Wheel(full_lacing)
  spin(edit wheel, :coast, 1)
  expect wheel.travel == 0 and wheel.speed() == 0
}

test "the pedals hold the wheel at their own speed" {
  var wheel = Wheel(full_lacing)
  spin(edit wheel, :pedal(4096), 1)
  before = wheel.travel
  spin(edit wheel, :pedal(4096), 2)
  expect wheel.travel - before == 2 * notches_per_turn
}

test "the wheel runs on past pedals that are slower than it" {
  var pedalled = wheel_at(20_000), coasting = wheel_at(20_000)
  spin(edit pedalled, :pedal(1000), 1)
  spin(edit coasting, :coast, 1)
  expect pedalled == coasting
  expect 15_000 < coasting.speed() < 20_000
}

test "the pedals turn round a wheel that's going backward" {
  var wheel = wheel_at(-5000)
  expect wheel.speed() == -5000
  spin(edit wheel, :pedal(3000), 1)
  expect wheel.speed() == 3000
}

test "the brake or a still hand stops the wheel from its top speed, and keeps it there" {
  drive = each(Drive.brake, Drive.hand(0))
  var wheel = wheel_at(top_speed)
  expect wheel.speed() == top_speed
  spin(edit wheel, drive, 2)
  stopped_at = wheel.travel
  spin(edit wheel, drive, 1)
  expect wheel.speed() == 0 and wheel.travel == stopped_at
}

test "spokes come past in order, and a missing one isn't there" {
  var wheel = Wheel(full_lacing), seen = List<Int>()
  wheel.lacing[2] = false
  while wheel.travel <= 4 * notches_per_gap {
    if wheel.spoke_beside(0, :backward) is some(spoke) { seen.push(spoke) }
    wheel.roll(0, :pedal(1000))
  }

  expect seen == [0, 1, 3, 4]
}
