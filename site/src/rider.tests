test "the quickest press is still a shove, and then the wheel coasts" {
  var rider = Rider()
  rider.set_pedalling(true)
  rider.set_pedalling(false)
  expect rider.drive(0, 0.25) == :pedal(1400)
  expect rider.drive(1400, 0.25) == :pedal(1880)
  expect rider.drive(1880, 0.25) == :coast
}

test "pedalling never asks for more than the top speed" {
  var rider = Rider()
  rider.set_pedalling(true)
  expect rider.drive(top_speed, 0.1) == :pedal(top_speed)
}

test "the brake wins over a steady pace, which comes back afterward" {
  var rider = Rider { pace_step: 11, is_braking: true, crank: 0.0 }
  expect rider.drive(4096, 1.0) == :brake and rider.crank == 0.0
  rider.let_go()
  expect rider.drive(4096, 1.0) == :pedal(4096) and rider.crank == 0.25
}

test "the pedals rest while the wheel coasts forward, and follow it backward" {
  var rider = Rider { crank: 0.0 }
  expect rider.drive(4096, 1.0) == :coast and rider.crank == 0.0
  expect rider.drive(-4096, 1.0) == :coast and rider.crank == -0.25
}
