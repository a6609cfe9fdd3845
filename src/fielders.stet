// The nine fielders: who chases the ball, who covers each base, and how soon they can get it there.
import random { Rng }
import ./field { Point, base_point, mound }
import ./hit { Hit }
import ./runner { Base }

pub table Position | label: Str | title: Str           | angle: F64 | depth: F64 {
  pitcher          | "P"        | "the pitcher"        | 0.0        | 60.5
  catcher          | "C"        | "the catcher"        | 180.0      | 7.0
  first            | "1B"       | "the first baseman"  | 36.0       | 112.0
  second           | "2B"       | "the second baseman" | 15.0       | 142.0
  third            | "3B"       | "the third baseman"  | -35.0      | 112.0
  shortstop        | "SS"       | "the shortstop"      | -15.0      | 142.0
  left             | "LF"       | "the left fielder"   | -28.0      | 285.0
  center           | "CF"       | "the center fielder" | 0.0        | 315.0
  right            | "RF"       | "the right fielder"  | 28.0       | 285.0
}

// A throw goes at `speed` feet per tick for `range` feet, and at half of that once it's bouncing.
pub table Arm | speed: F64 | range: F64 {
  weak        | 3.4        | 140.0
  average     | 4.0        | 170.0
  strong      | 4.8        | 220.0
}

// In feet per tick.
const running_speed = 1.0

// How far a fielder can stretch for a ball, a base or a runner, in feet.
pub const reach = 4.0

// These are in ticks.
const reaction_time = 11
pub const wind_up_time = 6
pub const transfer_time = 5

pub data Fielder { arm: Arm, point: Point, target: Point }

// Where and when a batted ball is first handled.
pub data Pickup { by: Position, point: Point, tick: Size, is_catch: Bool }

pub data Throw { receiver: Position, to: Point, is_relay: Bool, wind_up: Size, flight: Size }

// The quickest way to get the ball to a base. With no throw, the fielder carries it there.
pub data Delivery { throw: Throw?, ticks: Size }

pub type Defense {
  fielders: [Fielder; 9],
  // Who takes a throw at first, second, third and home.
  covers: [Position; 4] = [:first, :second, :third, :catcher],
  relay: Position? = none,
}
  claim every method {
    every index in 0..9 { @fielders[index].arm == (old @fielders)[index].arm }
  }

pub fn random_arms(edit rng: Rng) -> [Arm; 9] {
  var arms: [Arm; 9] = [
    :weak,
    :weak,
    :weak,
    :average,
    :average,
    :average,
    :strong,
    :strong,
    :strong,
  ]
  rng.shuffle(edit arms)
  arms
}

// `arms` is in the order of Position's cases.
pub fn Defense.new(arms: [Arm; 9]) -> Defense {
  claim every position: Position { result.arm(position) == arms[Int(position)] }

  var fielders = [Fielder { arm: :average, point: mound, target: mound }; 9]
  for index, position in Position.all {
    point = Point.at_angle(position.angle, position.depth)
    fielders[index] = Fielder { arm: arms[index], point, target: point }
  }

  Defense { fielders }
}

pub fn Defense.point(self, position: Position) -> Point { @fielders[Int(position)].point }

pub fn Defense.arm(self, position: Position) -> Arm { @fielders[Int(position)].arm }

// Sends whoever can get there first after the ball, and everyone else to their jobs.
pub fn Defense.react_to(edit self, hit: Hit) -> Pickup {
  pickup = @earliest_pickup(hit)
  (near, far): (Position, Position) = if hit.angle < 0.0 {
    (:shortstop, :second)
  } else {
    (:second, :shortstop)
  }

  @covers[1] = far
  for index, cover in @covers { @fielders[Int(cover)].target = base_point(index + 1) }
  @leave_post(pickup.by, pickup.point)

  if not pickup.point.is_in_infield() and near != pickup.by and not @covers.has(near) {
    @relay = near
    @fielders[Int(near)].target = mound.part_way_to(pickup.point, 0.42)
  }

  pickup
}

// The ball stops rolling in the end, so somebody always gets to it.
fn Defense.earliest_pickup(self, hit: Hit) -> Pickup {
  var tick = hit.hang
  loop {
    point = hit.point_at(tick)
    nearest = @nearest_to(point, Position.all)
    if tick >= reaction_time + @ticks_to_reach(nearest, point) {
      return Pickup { by: nearest, point, tick, is_catch: tick == hit.hang }
    }

    tick += 1
  }
}

fn Defense.nearest_to(self, point: Point, candidates: [Position]) -> Position {
  candidates.min_by(position => @point(position).distance_to(point)) else panic("nobody is free")
}

fn Defense.ticks_to_reach(self, position: Position, point: Point) -> Size {
  whole_ticks(max(@point(position).distance_to(point) - reach, 0.0) / running_speed)
}

fn whole_ticks(ticks: F64) -> Size {
  ticks.ceil().to_int(0, 10_000) else panic("nothing in the park is that far")
}

// Starts a fielder toward `target`. The nearest free teammate takes over any base that they leave.
pub fn Defense.leave_post(edit self, position: Position, target: Point) {
  @fielders[Int(position)].target = target
  index = @covers.find(position) else return
  base = base_point(index + 1)
  if target.distance_to(base) <= reach { return }

  substitute = @nearest_to(base, Position.all.filter(other => not @covers.has(other)))
  @covers[index] = substitute
  @fielders[Int(substitute)].target = base
  if @relay == substitute { @relay = none }
}

// Stops a fielder who is running with the ball. One who covers a base stays with that job.
pub fn Defense.pull_up(edit self, position: Position) {
  if not @covers.has(position) { @fielders[Int(position)].target = @point(position) }
  if @relay == position { @relay = none }
}

// `tick` counts from the crack of the bat.
pub fn Defense.step(edit self, tick: Size) {
  if tick <= reaction_time { return }
  for edit fielder in @fielders {
    fielder.point = fielder.point.toward(fielder.target, running_speed)
  }
}

pub fn Defense.delivery(self, holder: Position, base: Base) -> Delivery {
  require base >= 1

  point = base_point(base)
  cover = @covers[base - 1]
  var best = Delivery { throw: none, ticks: @ticks_to_reach(holder, point) }
  if cover == holder { return best }

  direct = @throw_to(holder, cover, point, is_relay: false)
  if direct.ticks() < best.ticks { best = Delivery { throw: direct, ticks: direct.ticks() } }

  if @relay is some(relay) and relay != holder {
    first_leg = @throw_to(holder, relay, @fielders[Int(relay)].target, is_relay: true)
    second_leg = @arm(relay).flight_time(first_leg.to.distance_to(point))
    ticks = max(
      first_leg.ticks() + transfer_time + wind_up_time + second_leg,
      @ticks_to_reach(cover, point),
    )
    if ticks < best.ticks { best = Delivery { throw: first_leg, ticks } }
  }

  best
}

// The wind-up lasts until the receiver can be there to meet the ball.
fn Defense.throw_to(
  self,
  holder: Position,
  receiver: Position,
  to: Point,
  is_relay: Bool,
) -> Throw {
  flight = @arm(holder).flight_time(@point(holder).distance_to(to))
  wind_up = max(wind_up_time, @ticks_to_reach(receiver, to) - flight)
  Throw { receiver, to, is_relay, wind_up, flight }
}

fn Throw.ticks(self) -> Size { @wind_up + @flight }

fn Arm.flight_time(self, feet: F64) -> Size {
  max(whole_ticks((feet + max(feet - @range, 0.0)) / @speed), 1)
}
