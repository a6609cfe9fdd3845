// Set plays, and a way to run them.
import random
import ./bases { Bases, Fate, Order, Origin, Outs, RunsToWin }
import ./fielders
import ./hit { Hit }
import ./play { Play }
import ./runner

pub const grounder_to_short = Hit { kind: :grounder, angle: -17.0, carry: 15.0, hang: 3, roll: 5.5 }
pub const single_to_left = Hit { kind: :liner, angle: -22.0, carry: 190.0, hang: 32, roll: 3.4 }
pub const deep_fly = Hit { kind: :fly, angle: 3.0, carry: 305.0, hang: 90, roll: 1.5 }

// An order, and the tick at which it's given.
pub data Cue { tick: Int, who: Origin, order: Order }

pub fn at(tick: Int, who: Origin, order: Order) -> Cue { Cue { tick, who, order } }

// Everyone has average legs and an average arm.
pub fn set_up(hit: Hit, outs: Outs, occupied: [Int], runs_to_win: RunsToWin? = none) -> Play {
  var on_base: [runner.Speed?; 3] = [none; 3]
  for base in occupied { on_base[base - 1] = 132 }
  Play.new(hit, Bases.new(outs, 132, on_base, runs_to_win), [:average; 9])
}

// Gives the orders that are due at the play's tick.
pub fn give_cues(edit play: Play, cues: [Cue]) {
  for cue in cues {
    if cue.tick == play.tick { play.give_order(cue.who, cue.order) }
  }
}

pub fn finish(take play: Play, cues: [Cue]) -> Play {
  while not play.is_over() {
    give_cues(edit play, cues)
    play.step()
    expect play.tick < 2000
  }

  play
}

// One run would win, with two out. Two are home before the runner from first gets to second.
pub fn two_home_before_force() -> Play {
  gapper = Hit { kind: :drive, angle: -14.0, carry: 370.0, hang: 85, roll: 2.6 }
  finish(set_up(gapper, 2, [1, 2, 3], runs_to_win: 1), [
    at(0, 3, :send),
    at(0, 2, :send),
    at(0, 2, :send),
  ])
}

pub fn fates(play: Play) -> List<Fate?> { [0, 1, 2, 3].map(who => play.bases.fate(who)) }

// A random play, and up to half a minute of random orders for it.
pub fn scramble(seed: Int) -> (Play, List<Cue>) {
  var rng = random.new(seed), tick = 0, cues = List<Cue>()
  orders: [Order; 4] = [:send, :send, :hold, :turn_back]
  for _ in 0..rng.below(60) {
    tick += rng.below(20)
    cues.push(at(tick, rng.below(4), orders[rng.below(4)]))
  }

  var on_base: [runner.Speed?; 3] = [none; 3]
  for edit speed in on_base {
    if rng.chance(0.6) { speed = rng.between(110, 150) }
  }

  bases = Bases.new(rng.below(3), rng.between(110, 150), on_base)
  (Play.new(Hit.random(edit rng), bases, fielders.random_arms(edit rng)), cues)
}

// A random hit with a lone runner on third, who goes soon after it's caught or lands. Unlike a
// scramble, it often ends with a run, whatever the fielders are in the middle of.
pub fn dash_from_third(seed: Int) -> (Play, List<Cue>) {
  var rng = random.new(seed)
  hit = Hit.random(edit rng)
  bases = Bases.new(0, rng.between(110, 150), [none, none, rng.between(110, 150)])
  (Play.new(hit, bases, fielders.random_arms(edit rng)), [at(hit.hang + rng.below(10), 3, :send)])
}

// A random hit with the bases loaded, where everyone is sent farther and the batter may stop short
// of first. Runs often score while the fielders go after teammates, whether they're forced or not.
pub fn free_for_all(seed: Int) -> (Play, List<Cue>) {
  var rng = random.new(seed)
  hit = Hit.random(edit rng)
  var cues = List.filled_by(4, who => at(hit.hang + rng.below(40), who, :send))
  if rng.chance(0.5) { cues.push(at(rng.below(70), 0, :turn_back)) }
  (set_up(hit, rng.below(3), [1, 2, 3]), cues)
}

// A random hit with a runner on third, who may take a lead, and breaks for home soon after the
// fielders go after somebody. That began about four seconds before the run, and may still be going
// on.
pub fn late_break(seed: Int) -> (Play, List<Cue>) {
  var rng = random.new(seed), cues = List<Cue>()
  hit = Hit.random(edit rng)
  start = set_up(hit, rng.below(2), [1, 2, 3].filter(base => base == 3 or rng.chance(0.5)))
  for who in 0..3 {
    sent = hit.hang + rng.below(60)
    cues += [at(sent, who, :send), at(sent + rng.below(120), who, :turn_back)]
  }

  if rng.chance(0.3) {
    cues += [at(hit.hang, 3, :send), at(hit.hang + rng.below(60), 3, :hold)]
  }

  for_runners = finish(start, cues).log.filter(each => {
    each.event is :threw(_, _, _, some(_)) | :carried(_, _) | :chased(_, _)
  })

  if rng.choice(for_runners) is some(began) { cues.push(at(began.tick + rng.below(50), 3, :send)) }
  (start, cues)
}

// The same start, when this many runs would win the game.
pub fn needing(runs: RunsToWin, start: Play) -> Play {
  speeds = [0, 1, 2, 3].map(who => if start.bases.is_running(who) {
    some(start.bases.runner(who).top_speed)
  } else {
    none
  })

  batter = start.bases.runner(0).top_speed
  var arms: [fielders.Arm; 9] = [:average; 9]
  for index, position in fielders.Position.all { arms[index] = start.defense.arm(position) }
  Play.new(
    start.hit,
    Bases.new(start.bases.outs, batter, [speeds[1], speeds[2], speeds[3]], runs),
    arms,
  )
}

// One of the three kinds of random play above.
pub fn any_play(seed: Int) -> (Play, List<Cue>) {
  match seed % 3 {
    0 => scramble(seed)
    1 => dash_from_third(seed)
    else => free_for_all(seed)
  }
}

pub fn film(seed: Int) -> List<Play> {
  (start, cues) = scramble(seed)
  film_of(start, cues)
}

// A play as it stood at the end of each tick, so that a tick is an index.
pub fn film_of(start: Play, cues: [Cue]) -> List<Play> {
  var play = copy start, frames: List<Play> = [start]
  while not play.is_over() {
    give_cues(edit play, cues)
    play.step()
    frames.push(play)
    expect play.tick < 2000
  }

  frames
}
