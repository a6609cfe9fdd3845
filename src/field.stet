// The ballpark, in feet. Home plate is at the origin, and y points to center field.
import ./runner { Base, Spot, leg }

pub data Point { x: F64, y: F64 }

pub const mound = Point { x: 0.0, y: 60.5 }

// Half of the diagonal of a 90 foot square.
const corner = 63.64

// An angle is in degrees from center field, so the foul lines are at -45 and 45.
pub fn Point.at_angle(angle: F64, distance: F64) -> Point {
  Point { x: distance * angle.to_radians().sin(), y: distance * angle.to_radians().cos() }
}

pub fn Point.angle(self) -> F64 { @x.atan2(@y).to_degrees() }

pub fn Point.distance_to(self, other: Point) -> F64 { (@x - other.x).hypot(@y - other.y) }

pub fn Point.part_way_to(self, other: Point, fraction: F64) -> Point {
  Point { x: @x + (other.x - @x) * fraction, y: @y + (other.y - @y) * fraction }
}

// Goes this many feet toward `other`, but not past it.
pub fn Point.toward(self, other: Point, feet: F64) -> Point {
  distance = @distance_to(other)
  if distance <= feet { other } else { @part_way_to(other, feet / distance) }
}

pub fn Point.is_in_infield(self) -> Bool { @distance_to(mound) <= 100.0 }

pub table base_point(base: Base) -> Point {
  1    => Point { x: corner, y: corner }
  2    => Point { x: 0.0, y: 2.0 * corner }
  3    => Point { x: -corner, y: corner }
  else => Point { x: 0.0, y: 0.0 }
}

pub table base_name(base: Base) -> Str {
  1    => "first"
  2    => "second"
  3    => "third"
  else => "home"
}

// As in "throws to second" or "throws home".
pub fn to_base(base: Base) -> Text {
  if base == 4 { "home" } else { "to {base_name(base)}" }
}

pub fn path_point(spot: Spot) -> Point {
  behind = min(spot / leg, 3)
  base_point(behind).part_way_to(base_point(behind + 1), F64(spot - behind * leg) / F64(leg))
}

// The wall is 370 feet away in center field, and 310 down the lines.
pub fn wall_distance(angle: F64) -> F64 { 370.0 - 60.0 * (angle / 45.0).powi(2) }

test "the base path goes from base to base, 90 feet at a time" {
  for base in 0..=4 {
    expect path_point(base * leg).distance_to(base_point(base)) < 0.01
  }

  expect (path_point(leg + 3000).distance_to(base_point(2)) - 60.0).abs() < 0.01
}
