// A batted ball: where it flies, lands and rolls. Every one is fair and stays in the park.
import random { Rng }
import ./field { Point, wall_distance }

// `share` is how many hits in 100 are of this kind. The rest are ranges: the feet that it carries,
// the ticks that it hangs, and the feet per tick at which it starts to roll.
pub table Kind | title: Str      | share: Int | carry: (Int, Int) | hang: (Int, Int) | roll: (F64, F64) {
  grounder     | "a ground ball" | 28         | (10, 20)          | (3, 4)           | (4.2, 6.8)
  liner        | "a line drive"  | 27         | (150, 230)        | (28, 40)         | (2.6, 4.2)
  blooper      | "a blooper"     | 12         | (160, 215)        | (50, 70)         | (0.8, 1.4)
  fly          | "a fly ball"    | 18         | (215, 310)        | (68, 96)         | (1.2, 2.0)
  drive        | "a deep drive"  | 15         | (280, 350)        | (50, 68)         | (2.4, 3.4)
}

// The speed that a rolling ball loses in each tick.
const friction = 0.06

// How much of its speed a ball keeps when it comes off the wall.
const rebound = 0.3

// The five parts of the field that the account tells apart, from left to right.
pub type Direction = Int where 0 <= it <= 4

// In degrees from center field.
const widest_angle = 43

pub data Hit { kind: Kind, angle: F64, carry: F64, hang: Size, roll: F64 }

pub fn Hit.random(edit rng: Rng) -> Hit {
  index = rng.weighted(Kind.all.map(kind => F64(kind.share))) else panic("the shares are positive")
  angle = F64(rng.between(-widest_angle, widest_angle))
  random_at(Kind.all[index], angle, edit rng)
}

pub fn Hit.random_toward(kind: Kind, direction: Direction, edit rng: Rng) -> Hit {
  angles = List
    .filled_by(2 * widest_angle + 1, index => F64(index - widest_angle))
    .filter(angle => direction_of(kind, angle) == direction)
  angle = rng.choice(angles) else panic("every direction has some angles")
  random_at(kind, angle, edit rng)
}

fn random_at(kind: Kind, angle: F64, edit rng: Rng) -> Hit {
  Hit {
    kind,
    angle,
    carry: min(F64(rng.between(kind.carry.0, kind.carry.1)), wall_distance(angle) - 8.0),
    hang: rng.between(kind.hang.0, kind.hang.1),
    roll: kind.roll.0 + (kind.roll.1 - kind.roll.0) * rng.float(),
  }
}

// Where the ball is at this tick if nobody touches it.
pub fn Hit.point_at(self, tick: Size) -> Point {
  if tick < @hang {
    return Point.at_angle(@angle, @carry * F64(tick) / F64(@hang))
  }

  rolling = min(F64(tick - @hang), @roll / friction)
  distance = @carry + @roll * rolling - friction * rolling * rolling / 2.0
  wall = wall_distance(@angle)
  Point.at_angle(
    @angle,
    if distance > wall { wall - (distance - wall) * rebound } else { distance },
  )
}

// In feet. Gravity is 32 feet per second per second, which is 0.08 in ticks.
pub fn Hit.height_at(self, tick: Size) -> F64 {
  if tick < @hang { 0.04 * F64(tick) * F64(@hang - tick) } else { 0.0 }
}

pub fn Hit.direction(self) -> Direction { direction_of(@kind, @angle) }

fn direction_of(kind: Kind, angle: F64) -> Direction {
  limits = if kind is :grounder { [-36.0, -9.0, 9.0, 36.0] } else { [-22.0, -8.0, 8.0, 22.0] }
  limits.count(limit => angle > limit)
}

// Such as "a line drive to left center".
pub fn Hit.description(self) -> Text {
  places = if @kind is :grounder {
    [
      "down the third base line",
      "to the left side",
      "up the middle",
      "to the right side",
      "down the first base line",
    ]
  } else {
    ["to left field", "to left center", "to center field", "to right center", "to right field"]
  }

  "{@kind.title} {places[@direction()]}"
}
