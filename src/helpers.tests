// Set plays, and a way to run them.
import ./bases { Bases, Fate, Order, Origin, Outs, RunsToWin }
import ./fielders { Arm }
import ./hit { Hit }
import ./play { Play }
import ./runner { Speed }

pub const grounder_to_short = Hit { kind: :grounder, angle: -17.0, carry: 15.0, hang: 3, roll: 5.5 }
pub const single_to_left = Hit { kind: :liner, angle: -22.0, carry: 190.0, hang: 32, roll: 3.4 }
pub const deep_fly = Hit { kind: :fly, angle: 3.0, carry: 305.0, hang: 90, roll: 1.5 }

const average_speed = 132

// An order, and the tick at which it's given.
pub data Cue { tick: Int, who: Origin, order: Order }

pub fn at(tick: Int, who: Origin, order: Order) -> Cue { Cue { tick, who, order } }

// A play that hasn't begun, and the orders that will be given in it. By default everyone has
// average legs and an average arm.
pub data Script {
  hit: Hit,
  outs: Outs,
  batter: Speed = average_speed,
  on_base: [Speed?; 3],
  arms: [Arm; 9] = [:average; 9],
  cues: List<Cue> = [],
}

pub fn Script.start(self, runs_to_win: RunsToWin? = none) -> Play {
  Play.new(@hit, Bases.new(@outs, @batter, @on_base, runs_to_win), @arms)
}

pub fn Script.ending(self) -> Play { finish(@start(), @cues) }

// The play as it stood at the end of each tick, so that a tick is an index.
pub fn Script.film(self, runs_to_win: RunsToWin? = none) -> List<Play> {
  var play = @start(runs_to_win)
  var frames: List<Play> = [play]
  while not play.is_over() {
    give_cues(edit play, @cues)
    play.step()
    frames.push(play)
    expect play.tick < 2000
  }

  frames
}

pub fn average_runners_on(occupied: [Int]) -> [Speed?; 3] {
  var on_base: [Speed?; 3] = [none; 3]
  for base in occupied { on_base[base - 1] = average_speed }
  on_base
}

// Everyone has average legs and an average arm.
pub fn set_up(hit: Hit, outs: Outs, occupied: [Int], runs_to_win: RunsToWin? = none) -> Play {
  Script { hit, outs, on_base: average_runners_on(occupied) }.start(runs_to_win)
}

// Gives the orders that are due at the play's tick.
pub fn give_cues(edit play: Play, cues: [Cue]) {
  for cue in cues {
    if cue.tick == play.tick { play.give_order(cue.who, cue.order) }
  }
}

pub fn finish(take play: Play, cues: [Cue]) -> Play {
  while not play.is_over() {
    give_cues(edit play, cues)
    play.step()
    expect play.tick < 2000
  }

  play
}

// One run would win, with two out. Two are home before the runner from first gets to second.
pub fn two_home_before_force() -> Play {
  gapper = Hit { kind: :drive, angle: -14.0, carry: 370.0, hang: 85, roll: 2.6 }
  finish(set_up(gapper, 2, [1, 2, 3], runs_to_win: 1), [
    at(0, 3, :send),
    at(0, 2, :send),
    at(0, 2, :send),
  ])
}

pub fn fates(play: Play) -> List<Fate?> { [0, 1, 2, 3].map(who => play.bases.fate(who)) }
