// A set-up that can be tried again and again, away from the game.
import random { Rng }
import ./bases { Bases, RunsToWin }
import ./game { Game, Offense, Player, Setup, first_free_stream }
import ./hit { Direction, Hit, Kind }
import ./play { Move, Play }
import ./runner { ticks_per_second }

// A play of the game, and how it ended.
pub data Finished { setup: Setup, ending: Bases }

// A base that a runner can start on.
type Bag = Int where 1 <= it <= 3

// What can be done at the set-up. An Int is how many steps to take, and which way.
pub type Change = load(Int) | toggle_base(Bag) | next_outs | next_kind | turn(Int) | another_hit

pub type Practice {
  hit_rng: Rng,
  pub readonly finished: List<Finished>,
  // Which of those plays the set-up began as, or none if there are none yet.
  pub readonly loaded: Size?,
  pub readonly setup: Setup,
  // What has been done in this try, and not taken back.
  pub readonly moves: List<Move> = [],
}
  claim if @loaded is some(index) { index < @finished.size }

// Opens on the last finished play, or else on the situation of the coming one.
pub fn Practice.new(seed: Int, game: Game, take finished: List<Finished>) -> Practice {
  // The game's own streams are never drawn from, so its hits are neither used up nor shown. Each
  // point in the game has another stream, so that a later visit doesn't deal the same hits again.
  var hit_rng = random.stream(seed, first_free_stream + finished.size)
  loaded: Size? = if finished.is_empty() { none } else { finished.size - 1 }
  setup = finished.last()?.setup else game.setup(Hit.random(edit hit_rng))
  Practice { hit_rng, finished, loaded, setup }
}

pub fn Practice.change(edit self, change: Change) {
  (kind, direction) = (@setup.hit.kind, @setup.hit.direction())
  match change {
    :load(steps) => if @loaded is some(index) and @finished.get(index + steps) is some(play) {
      @setup = play.setup
      @loaded = index + steps
    }
    :toggle_base(base) => {
      is_empty = @setup.offense.on_base[base - 1] is none
      @setup.offense.on_base[base - 1] = if is_empty { newcomer(@setup.offense) } else { none }
    }
    :next_outs => @setup.outs = (@setup.outs + 1) % 3
    :next_kind => @deal(Kind.all[(Int(kind) + 1) % Kind.all.size], direction)
    :turn(steps) => if Direction.of(direction + steps) is some(turned) { @deal(kind, turned) }
    :another_hit => @deal(kind, direction)
  }
}

fn Practice.deal(edit self, kind: Kind, direction: Direction) {
  @setup.hit = Hit.random_toward(kind, direction, edit @hit_rng)
}

// The latest player before the batter in the order who isn't on base.
fn newcomer(offense: Offense) -> Player {
  var player = offense.batter.after(-1)
  while offense.on_base.has(player) { player = player.after(-1) }
  player
}

// How the loaded play ended, as long as the set-up is that play's.
pub fn Practice.ending_in_game(self) -> Bases? {
  play = @finished[try @loaded]
  if play.setup == @setup { play.ending } else { none }
}

// Only the loaded play's own set-up has a score, which comes back if any changes are undone.
pub fn Practice.runs_to_win(self) -> RunsToWin? { @ending_in_game()?.runs_to_win }

// The play that a set-up, its score and these moves make, with no going back.
pub spec fn played(setup: Setup, runs_to_win: RunsToWin?, moves: [Move]) -> Play? {
  last = moves.last() else return known_start(setup, runs_to_win)
  known_after(try played(setup, runs_to_win, moves[..moves.size - 1]), last)
}

// A proof reads a call of these that would panic as none.
fn known_start(setup: Setup, runs_to_win: RunsToWin?) -> Play? { setup.start(runs_to_win) }

fn known_after(play: Play, move: Move) -> Play? { play.after(move) }

pub fn Practice.begin_try(edit self) -> Play {
  @moves.clear()
  @setup.start(@runs_to_win())
}

pub fn Practice.record(edit self, move: Move) { @moves.push(move) }

// Returns the try as it stood a second before the tick `now`, or else at its start. The replay
// stops as soon as its clock gets there, and so leaves out the orders that were given at that
// moment.
pub fn Practice.go_back(edit self, now: Size) -> Play {
  claim identical(played(@setup, @runs_to_win(), @moves), some(result))

  var play = @setup.start(@runs_to_win()), kept = 0
  while play.tick < now - ticks_per_second {
    invariant 0 <= kept <= @moves.size
      and identical(played(@setup, @runs_to_win(), @moves[..kept]), some(play))

    play = play.after(@moves[kept])
    kept += 1
  }

  @moves.truncate(kept)
  play
}
