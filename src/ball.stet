// Who has the ball, or where it's on its way to.
import ./field { Point }
import ./fielders { Pickup, Position, Throw }
import ./runner { Base }

// What the fielder with the ball is doing. The play's Attention says whom they're after.
pub type Plan = look | wind_up(Throw) | carry(Base) | chase

// The fielder caught the ball at `since`, and sticks to the plan until `until`.
pub data Grip { by: Position, since: Size, plan: Plan, until: Size, is_relay: Bool }

pub data Toss { throw: Throw, from: Point, released: Size }

pub type Ball = batted(Pickup) | held(Grip) | thrown(Toss)
