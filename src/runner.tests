fn Runner.run(edit self, ticks: Int) {
  for _ in 0..ticks { @step(0, 4 * leg) }
}

fn at_full_speed(spot: Spot) -> Runner { Runner { top_speed: 125, spot, velocity: 125, goal: 2 } }

test "a runner who is sent takes one base, in about four seconds" {
  var runner = Runner.new(1, 125)
  expect runner.ticks_to(2) == 80
  runner.send()
  runner.run(200)
  expect runner == Runner.new(2, 125)
}

test "each further send adds a base, up to home" {
  var runner = Runner.new(1, 125)
  runner.send()
  runner.send()
  runner.run(85)
  expect runner.spot > 2 * leg and runner.velocity == 125
  for _ in 0..5 { runner.send() }
  expect runner.goal == 4
}

test "hold calls off the extra bases first, and then stops the runner" {
  var runner = at_full_speed(leg + 3000)
  runner.send()
  runner.hold()
  expect runner.goal == 2
  runner.hold()
  runner.run(100)
  expect runner.velocity == 0 and runner.spot == leg + 3915
}

test "a runner who turns back keeps going the wrong way for three quarters of a second" {
  var runner = Runner { ..at_full_speed(leg + 3000), goal: 1 }
  runner.run(15)
  expect runner.velocity > 0
  runner.run(1)
  expect runner.velocity < 0
  runner.run(100)
  expect runner == Runner.new(1, 125)
}

test "a runner who is held too late slides into the base" {
  var runner = at_full_speed(2 * leg - 300)
  runner.hold()
  runner.run(100)
  expect runner == Runner.new(2, 125)
}

test "any runner gets to any base when expected" (start: Runner, base: Base) {
  var runner = Runner { ..start, goal: base }
  runner.run(start.ticks_to(base))
  expect runner.spot == base * leg
}
