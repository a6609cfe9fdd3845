import random

const deep_drive = Hit { kind: :drive, angle: -14.0, carry: 345.0, hang: 56, roll: 3.0 }

// The defense at the moment when the ball is picked up.
fn fielding(hit: Hit, arm: Arm) -> (Defense, Pickup) {
  var defense = Defense.new([arm; 9])
  pickup = defense.react_to(hit)
  for tick in 1..=pickup.tick { defense.step(tick) }
  (defense, pickup)
}

test "a high fly is caught, and a low one to the same place drops" {
  fly = Hit { kind: :fly, angle: 0.0, carry: 240.0, hang: 90, roll: 1.5 }
  expect fielding(fly, :average).1 is Pickup { by: :center, is_catch: true, .. }
  expect fielding(Hit { ..fly, hang: 40 }, :average).1
    is Pickup { by: :center, is_catch: false, .. }
}

test "somebody else covers first when the first baseman fields the ball" {
  grounder = Hit { kind: :grounder, angle: 30.0, carry: 15.0, hang: 3, roll: 4.5 }
  (defense, pickup) = fielding(grounder, :average)
  expect pickup.by == :first and not pickup.is_catch and defense.covers[0] != :first
}

test "a stronger arm gets the ball there sooner" {
  times = Arm.all.map(arm => {
    (defense, pickup) = fielding(deep_drive, arm)
    defense.delivery(pickup.by, 3).ticks
  })

  expect times[0] > times[1] > times[2]
}

test "a long throw goes through the relay, a short one goes straight, and a few steps are run" {
  (defense, pickup) = fielding(deep_drive, :weak)
  expect defense.delivery(pickup.by, 4).throw
    is some(Throw { receiver: :shortstop, is_relay: true, .. })
  expect defense.delivery(:third, 4).throw
    is some(Throw { receiver: :catcher, is_relay: false, .. })
  expect defense.delivery(:third, 3) == Delivery { throw: none, ticks: 0 }
}

test "the chaser really gets to the ball, and each base has its own cover" (seed: Int) {
  var rng = random.new(seed)
  hit = Hit.random(edit rng)
  (defense, pickup) = fielding(hit, :average)
  expect defense.point(pickup.by).distance_to(hit.point_at(pickup.tick)) <= reach + 0.001
  expect Set.of(defense.covers).size == 4
  expect not (pickup.is_catch and hit.kind is :grounder)
}
