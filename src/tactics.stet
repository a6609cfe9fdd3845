// What the fielder with the ball decides to do with it. choice.stet picks the runner to go after,
// and play/fielding.stet acts on the decision.
import ./ball { Grip }
import ./bases { Bases, Origin }
import ./choice { Race, base_to_guard, best_race, race_with }
import ./field { path_point }
import ./fielders { Defense, Position, Throw }
import ./runner { Base }

// A fielder who is busy with one runner looks up at the others only this often.
const glance_period = 40

// A fielder runs at a runner who's within this many feet, until a throw would win by only
// `rundown_margin` ticks.
const rundown_range = 50.0
const rundown_margin = 6

pub type Decision =
  | stand
  | chase(Origin)
  // Runs the ball to the race's base, which takes this many ticks.
  | race(Race, Size)
  // Runs the ball in from the outfield.
  | carry_in(Base)
  // With no race, the ball is just being returned to the infield.
  | throw(Throw, Base, Race?)

// `quarry` is the runner that the fielders were already after.
pub fn decide(bases: Bases, defense: Defense, grip: Grip, quarry: Origin?, now: Size) -> Decision {
  races = [0, 1, 2, 3].filter_map(who => race_with(bases, defense, grip.by, who))
  in_view = races.filter(race => is_glancing(grip, now) or quarry == race.who)
  if (best_race(in_view) else best_race(races)) is some(race) {
    return go_after(bases, defense, grip.by, race)
  }

  if not defense.point(grip.by).is_in_infield() { return return_ball(bases, defense, grip.by) }

  // A runner who lingers too near a base to be thrown out is run back to it.
  lingering = races.last_where(race => bases.runner(race.who).velocity == 0)
  if lingering is some(race) { :chase(race.who) } else { :stand }
}

fn is_glancing(grip: Grip, now: Size) -> Bool {
  (grip.is_relay and grip.plan is :look) or (now - grip.since) % glance_period == 0
}

fn go_after(bases: Bases, defense: Defense, holder: Position, race: Race) -> Decision {
  proved require race.ball_time < race.runner_time

  if race.is_cut_off() or has_time_to_chase(bases, defense, holder, race) {
    return :chase(race.who)
  }

  delivery = defense.delivery(holder, race.base)
  throw = delivery.throw else return :race(race, delivery.ticks)
  :throw(throw, race.base, race)
}

fn has_time_to_chase(bases: Bases, defense: Defense, holder: Position, race: Race) -> Bool {
  runner = path_point(bases.runner(race.who).spot)
  bases.base_owed(race.who) is none
    and race.margin() > rundown_margin
    and defense.point(holder).distance_to(runner) <= rundown_range
}

fn return_ball(bases: Bases, defense: Defense, holder: Position) -> Decision {
  base = base_to_guard(bases)
  throw = defense.delivery(holder, base).throw else return :carry_in(base)
  :throw(throw, base, none)
}
