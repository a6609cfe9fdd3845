import random

const liner = Hit { kind: :liner, angle: -15.0, carry: 200.0, hang: 40, roll: 3.0 }

fn feet_from_home(hit: Hit, tick: Size) -> F64 {
  hit.point_at(tick).distance_to(field.base_point(0))
}

test "a ball flies, lands and rolls to a stop" {
  expect [0, 20, 40, 90, 500].map(tick => feet_from_home(liner, tick).round())
    == [0.0, 100.0, 200.0, 275.0, 275.0]
  expect liner.height_at(20) > 15.0 and liner.height_at(40) == 0.0
  expect liner.description() == "a line drive to left center"
}

test "every hit stays fair and inside the wall" (seed: Int, tick: u8) {
  var rng = random.new(seed)
  hit = Hit.random(edit rng)
  expect hit.point_at(tick).angle().abs() < 45.0
  expect feet_from_home(hit, tick) <= wall_distance(hit.angle) + 0.001
}

fn called(kind: Kind, angle: Int) -> Text { Hit { ..liner, kind, angle: F64(angle) }.description() }

test called {
  :grounder, -40 => "a ground ball down the third base line"
  :grounder, -20 => "a ground ball to the left side"
  :grounder, 0   => "a ground ball up the middle"
  :grounder, 20  => "a ground ball to the right side"
  :grounder, 40  => "a ground ball down the first base line"
  :liner, -30    => "a line drive to left field"
  :blooper, -15  => "a blooper to left center"
  :fly, 0        => "a fly ball to center field"
  :drive, 15     => "a deep drive to right center"
  :fly, 30       => "a fly ball to right field"
}

test "a hit that's dealt to order is of that kind and direction, and stays in the park" (
  seed: Int,
) {
  var rng = random.new(seed)
  for kind in Kind.all {
    for direction, angle in [-40, -15, 0, 15, 40] {
      hit = Hit.random_toward(kind, direction, edit rng)
      expect hit.description() == called(kind, angle)
      expect hit.angle.abs() < 45.0 and hit.carry < wall_distance(hit.angle)
    }
  }
}
