import random

const deep_drive = Hit { kind: :drive, angle: -14.0, carry: 345.0, hang: 56, roll: 3.0 }

// The defense at the moment when the ball is picked up.
fn fielding(hit: Hit, arm: Arm) -> (Defense, Pickup) {
  var defense = Defense.new([arm; 9])
  pickup = defense.react_to(hit)
  for tick in 1..=pickup.tick { defense.step(tick) }
  (defense, pickup)
}

test "a high fly is caught, and a low one to the same place drops" {
  fly = Hit { kind: :fly, angle: 0.0, carry: 240.0, hang: 90, roll: 1.5 }
  expect fielding(fly, :average).1 is Pickup { by: :center, is_catch: true, .. }
  expect fielding(Hit { ..fly, hang: 40 }, :average).1
    is Pickup { by: :center, is_catch: false, .. }
}

test "somebody else covers first when the first baseman fields the ball" {
  grounder = Hit { kind: :grounder, angle: 30.0, carry: 15.0, hang: 3, roll: 4.5 }
  (defense, pickup) = fielding(grounder, :average)
  expect pickup.by == :first and not pickup.is_catch and defense.covers[0] != :first
}

test "a stronger arm gets the ball there sooner" {
  times = Arm.all.map(arm => {
    (defense, pickup) = fielding(deep_drive, arm)
    defense.delivery(pickup.by, 3).ticks
  })

  expect times[0] > times[1] > times[2]
}

test "a long throw goes through the relay, a short one goes straight, and a few steps are run" {
  (defense, pickup) = fielding(deep_drive, :weak)
  expect defense.delivery(pickup.by, 4).throw
    is some(Throw { receiver: :shortstop, is_relay: true, .. })
  expect defense.delivery(:third, 4).throw
    is some(Throw { receiver: :catcher, is_relay: false, .. })
  expect defense.delivery(:third, 3) == Delivery { throw: none, ticks: 0 }
}

test "the chaser really gets to the ball, and each base has its own cover" (seed: Int) {
  var rng = random.new(seed)
  hit = Hit.random(edit rng)
  (defense, pickup) = fielding(hit, :average)
  expect defense.point(pickup.by).distance_to(hit.point_at(pickup.tick)) <= reach + 0.001
  expect Set.of(defense.covers).size == 4
  expect not (pickup.is_catch and hit.kind is :grounder)
}

// The center fielder has the ball 300 feet from home, and the shortstop is set to relay it at 150.
fn lined_up(outfielder: Arm, relay: Arm) -> Defense {
  var defense = Defense { ..Defense.new([:average; 9]), relay: :shortstop }
  (deep, halfway) = (Point { x: 0.0, y: 300.0 }, Point { x: 0.0, y: 150.0 })
  defense.fielders[Int(Position.center)] = Fielder { arm: outfielder, point: deep, target: deep }
  defense.fielders[Int(Position.shortstop)] = Fielder {
    arm: relay,
    point: halfway,
    target: halfway,
  }

  defense
}

fn ticks_to_home(outfielder: Arm, relay: Arm) -> Size {
  lined_up(outfielder, relay).delivery(:center, 4).ticks
}

// 150 feet take a weak arm 48 ticks, an average one 38 and a strong one 32. Two wind-ups and the
// transfer add 17. Going all the way takes 6 and then 136, 108 or 80.
test "each leg of a relay is timed by the arm that throws it" {
  expect ticks_to_home(:weak, :weak) == 48 + 17 + 48
  expect ticks_to_home(:weak, :strong) == 48 + 17 + 32
  expect ticks_to_home(:average, :weak) == 38 + 17 + 48
  expect ticks_to_home(:average, :average) == 38 + 17 + 38
  expect ticks_to_home(:average, :strong) == 38 + 17 + 32
  expect ticks_to_home(:strong, :strong) == 32 + 17 + 32
  expect ticks_to_home(:strong, :weak) == 6 + 80
}

test "a throw isn't let go until the receiver can be there to meet it" {
  var defense = lined_up(:strong, :strong)
  defense.fielders[Int(Position.catcher)].point = Point { x: 0.0, y: -64.0 }
  expect defense.delivery(:shortstop, 4).throw is some(Throw { wind_up: 28, flight: 32, .. })

  defense.fielders[Int(Position.catcher)].point = Point { x: 0.0, y: -104.0 }
  expect defense.delivery(:center, 4).ticks == 100
}

test "every team has three arms of each strength, and they differ from game to game" {
  teams = List.filled_by(20, seed => {
    var rng = random.new(seed)
    random_arms(edit rng)
  })

  for arms in teams {
    expect Arm.all.all(strength => arms.count(arm => arm == strength) == 3)
  }

  expect teams.count(arms => arms == teams[0]) == 1
}

test "a relay who has handled the ball, or gone to cover a base, isn't thrown to again" {
  var defense = lined_up(:weak, :strong)
  if each(true, false) {
    defense.pull_up(:shortstop)
  } else {
    defense.leave_post(:second, mound)
    expect defense.covers[1] == :shortstop
  }

  expect defense.delivery(:center, 4).throw is some(Throw { receiver: :catcher, .. })
}

test "a fielder who pulls up on the way to cover a base still gets there" {
  var defense = Defense.new([:average; 9])
  _ = defense.react_to(deep_drive)
  defense.pull_up(:first)
  for tick in 1..60 { defense.step(tick) }
  expect defense.point(:first).distance_to(base_point(1)) < 0.01
}
