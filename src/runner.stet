// How one runner moves. Distances are in hundredths of a foot along the base path, and time is in
// ticks.

pub const ticks_per_second = 20

// The distance from one base to the next.
pub const leg = 9000

// The most that a runner can speed up or slow down in a tick.
pub const acceleration = 8

// The top speed of the slowest legs that a runner can have.
pub const min_speed = 110

// 0 is the batter's box, and 4 is home plate at the end of the trip.
pub type Base = Int where 0 <= it <= 4
pub type Spot = Int where 0 <= it <= 4 * leg
pub type Speed = Int where min_speed <= it <= 150
type Velocity = Int where -150 <= it <= 150

pub data Runner {
  top_speed: Speed,
  spot: Spot,
  velocity: Velocity = 0,
  // A runner who has no goal pulls up between bases.
  goal: Base?,
}

pub fn Runner.new(base: Base, top_speed: Speed) -> Runner {
  Runner { top_speed, spot: base * leg, goal: base }
}

pub fn Runner.is_on_base(self) -> Bool { @spot % leg == 0 }

// The base that the runner is on, or else the one behind.
pub fn Runner.last_base(self) -> Base { @spot / leg }

pub fn Runner.next_base(self) -> Base { min(@last_base() + 1, 4) }

// The base that the runner is moving toward. One who's standing still would make for the nearer.
pub fn Runner.heading(self) -> Base {
  is_advancing = if @velocity == 0 { @spot % leg >= leg / 2 } else { @velocity > 0 }
  if is_advancing { @next_base() } else { @last_base() }
}

// The next base, or one more if the runner is already on the way.
pub fn Runner.goal_if_sent(self) -> Base {
  if @goal is some(goal) and goal >= @next_base() { min(goal + 1, 4) } else { @next_base() }
}

pub fn Runner.send(edit self) { @goal = @goal_if_sent() }

// Calls off any extra bases. If there are none, the runner pulls up.
pub fn Runner.hold(edit self) {
  @goal = if @is_on_base() {
    @last_base()
  } else if @goal is some(goal) and goal > @next_base() {
    @next_base()
  } else {
    none
  }
}

// Moves for one tick, staying between `low` and `high`.
pub fn Runner.step(edit self, low: Spot, high: Spot) {
  require low <= @spot <= high
  claim low <= @spot <= high

  // A runner gains speed gradually, and has to stop before going the other way.
  claim min(old @velocity - acceleration, 0) <= @spot - old @spot
  claim @spot - old @spot <= max(old @velocity + acceleration, 0)

  // Only a base or a teammate stops a runner short. Otherwise, it takes time to slow down too.
  claim @is_on_base()
    or @spot == low
    or @spot == high
    or (@velocity - old @velocity).abs() <= acceleration
  claim @velocity == @spot - old @spot or (@velocity == 0 and @is_on_base())

  wanted = if @goal is some(goal) { (goal * leg - @spot).sign() * @top_speed } else { 0 }
  stride = wanted.clamp(@velocity - acceleration, @velocity + acceleration)
  stop = @stopping_base(stride) * leg
  reached = if stride > 0 {
    min(@spot + stride, min(stop, high))
  } else {
    max(@spot + stride, max(stop, low))
  }

  @velocity = if reached == stop { 0 } else { reached - @spot }
  @spot = reached
  if @goal is none and @is_on_base() { @goal = @last_base() }
}

// A runner stops dead on a base, unless the goal lies beyond it. This half of that rule is for one
// who's coming to a base, and `leeway` is for one who's already touching it.
fn Runner.stopping_base(self, stride: Int) -> Base {
  if stride > 0 { return max(@next_base(), @goal else 0) }
  min(max(@spot - 1, 0) / leg, @goal else 4)
}

// The stretch that a runner may step within. From a base there's no way but toward the goal, so one
// who's going any other way stops dead. Unlike `stopping_base`, this isn't part of `step`, because
// `ticks_to` mustn't see it. Bases.room passes it in for the steps that are really taken.
pub fn Runner.leeway(self) -> (Spot, Spot) {
  if not @is_on_base() { return (0, 4 * leg) }
  goal = (@goal else @last_base()) * leg
  (min(@spot, goal), max(@spot, goal))
}

// How long it would take to reach `base` if the runner were told to now, with nobody in the way.
// The fielders go by this. It leaves out `leeway`, so one who's crossing a base the other way is
// timed as having to brake, just like one who's past it. Otherwise a runner who's only rounding a
// base would be timed as turning on the spot whenever a stride happened to end on it, and that
// would change the fielders' choices in plays where nobody stops.
pub fn Runner.ticks_to(self, base: Base) -> Size {
  var trial = Runner { ..self, goal: base }, ticks: Size = 0
  while trial.spot != base * leg {
    trial.step(0, 4 * leg)
    ticks += 1
  }

  ticks
}
