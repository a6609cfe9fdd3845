// How the fielder with the ball chooses a runner to go after. Fielders see where a runner is and
// which way they're moving, but not what they've been told, so they can be drawn.
import ./bases { Bases, Origin }
import ./field { base_point, path_point }
import ./fielders { Defense, Position, reach }
import ./runner { Base, Runner }

// The ticks that it takes to get a glove down after a catch.
pub const tag_time = 3

// A play isn't close if the ball wins by this many ticks.
const sure_margin = 24

// A race to a base between the ball and a runner, in ticks from now.
pub data Race {
  who: Origin,
  base: Base,
  ball_time: Size,
  runner_time: Size,
  // A force for the third out would cancel any run.
  cancels_runs: Bool = false,
}

pub fn Race.margin(self) -> Int { @runner_time - @ball_time }

// Whether the fielder is already in the runner's way.
pub fn Race.is_cut_off(self) -> Bool { @ball_time == 0 }

fn Race.is_sure(self) -> Bool { @is_cut_off() or @margin() >= sure_margin }

fn Race.stake(self) -> Int {
  if @cancels_runs { @who + 4 } else { @who }
}

// Picks the sure out that matters most, or else the best of the close plays. That's the player's
// opening: a sure out on a trailing runner is preferred to a close play at the plate.
pub fn best_race(races: [Race]) -> Race? {
  // A tie goes to the runner.
  claim if result is some(chosen) { races.has(chosen) and chosen.ball_time < chosen.runner_time }
  claim if result is none {
    every race in races { race.ball_time >= race.runner_time }
  }

  claim if result is some(chosen) {
    every race in races {
      if race.margin() > 0 and race.is_sure() {
        chosen.is_sure() and chosen.stake() >= race.stake()
      }
    }
  }

  claim if result is some(chosen) and not chosen.is_sure() {
    every race in races { chosen.margin() >= race.margin() }
  }

  // A sure way to wipe out the play's runs is never passed up. Sure means by 1.2 seconds.
  claim if races.any(race => race.cancels_runs and race.runner_time - race.ball_time >= 24) {
    result is some(chosen) and chosen.cancels_runs
  }

  winnable = races.filter(race => race.margin() > 0)
  sure = winnable.filter(race => race.is_sure())
  if sure.is_empty() {
    winnable.max_by(race => race.margin())
  } else {
    sure.max_by(race => race.stake())
  }
}

// Times the ball against one runner. There's no race with one who is safe, out or home.
pub fn race_with(bases: Bases, defense: Defense, holder: Position, who: Origin) -> Race? {
  claim (result is not none) == (bases.is_running(who) and not bases.is_safe(who))
  claim if result is some(race) {
    race.who == who and race.cancels_runs == (bases.outs == 2 and bases.is_forced(who))
  }

  // The race is to the base that the runner has to reach, or else the one that they're moving to.
  claim if result is some(race) {
    race.base
      == if bases.is_forced(who) {
        who + 1
      } else if bases.entries[who].must_tag_up {
        who
      } else {
        bases.runner(who).heading()
      }
  }

  if not bases.is_running(who) or bases.is_safe(who) { return none }
  runner = bases.runner(who)
  owed = bases.base_owed(who)
  base = owed else runner.heading()

  ball_time = if owed is not none {
    defense.delivery(holder, base).ticks
  } else if is_in_the_way(defense, holder, runner, base) {
    0
  } else {
    defense.delivery(holder, base).ticks + tag_time
  }

  cancels_runs = bases.outs == 2 and bases.is_forced(who)
  Race { who, base, ball_time, runner_time: runner.ticks_to(base), cancels_runs }
}

fn is_in_the_way(defense: Defense, holder: Position, runner: Runner, base: Base) -> Bool {
  (from, via, to) = (path_point(runner.spot), defense.point(holder), base_point(base))
  from.distance_to(via) + via.distance_to(to) <= from.distance_to(to) + reach / 2.0
}

// When the ball can't beat anyone, it goes one base ahead of the lead runner who can be stopped.
pub fn base_to_guard(bases: Bases) -> Base {
  for who in reverse 0..4 {
    base = bases.runner(who).heading()
    if bases.is_running(who) and base < 4 { return max(base + 1, 2) }
  }

  2
}
