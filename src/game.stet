// A game: the last three innings, in which the player has a lead to overcome.
import random { Rng }
import ./bases { Bases, Outs, RunsToWin, runs_unless_canceled }
import ./fielders { Arm, Position }
import ./hit { Hit }
import ./play { Play }
import ./runner { Speed }

pub const visitors_runs = 7
pub const last_inning = 9

// A seed has many streams of random numbers. The game's arms and hits come from the first and its
// innings' openings from the second, which leaves the rest for practice.
const hit_stream = 0
const opening_stream = 1
pub const first_free_stream = 2

pub type Inning = Int where 7 <= it <= last_inning
pub type Result = won | tied | lost

// The batting order.
pub table Player | title: Str | speed: Speed {
  ruiz           | "Ruiz"     | 142
  okafor         | "Okafor"   | 134
  tanaka         | "Tanaka"   | 131
  boone          | "Boone"    | 122
  novak          | "Novak"    | 129
  diaz           | "Diaz"     | 140
  haddad         | "Haddad"   | 124
  kim            | "Kim"      | 133
  walsh          | "Walsh"    | 138
}

// Who is at bat, and who is on first, second and third.
pub data Offense { batter: Player, on_base: [Player?; 3] }

// By the base where they begin the play, so the batter comes first.
pub fn Offense.players(self) -> [Player?; 4] { [@batter, @on_base[0], @on_base[1], @on_base[2]] }

// All that decides how a play goes, apart from the score and the orders.
pub data Setup { offense: Offense, outs: Outs, arms: [Arm; 9], hit: Hit }

// The play as the ball leaves the bat.
pub fn Setup.start(self, runs_to_win: RunsToWin?) -> Play {
  [first, second, third] = @offense.on_base
  bases = Bases.new(
    @outs,
    @offense.batter.speed,
    [first?.speed, second?.speed, third?.speed],
    runs_to_win,
  )
  Play.new(@hit, bases, @arms)
}

pub type Game {
  // The hits have a generator to themselves, since when an inning starts is up to the player.
  hit_rng: Rng,
  opening_rng: Rng,
  pub readonly arms: [Arm; 9],
  pub readonly inning: Inning = 7,
  pub readonly outs: Outs = 0,
  pub readonly runs: Size = 0,
  pub readonly result: Result? = none,
  pub readonly offense: Offense = Offense { batter: :tanaka, on_base: [none; 3] },
}

pub fn Game.new(seed: Int) -> Game {
  claim result.inning == 7 and result.outs == 0 and result.runs == 0 and result.result is none
  claim has_previous_batters_on(result.offense)

  var rng = random.stream(seed, hit_stream)
  arms = fielders.random_arms(edit rng)
  var game = Game { hit_rng: rng, opening_rng: random.stream(seed, opening_stream), arms }
  game.start_inning()
  game
}

pub fn Player.after(self, places: Int) -> Player { Player.all[(Int(self) + places).floor_mod(9)] }

// So that there's always somebody to draw a throw for, the two previous batters start on base.
fn Game.start_inning(edit self) {
  (lead, trailing) = (@offense.batter.after(-2), @offense.batter.after(-1))
  @outs = 0
  @offense.on_base = match @opening_rng.below(3) {
    0 => [trailing, lead, none]
    1 => [trailing, none, lead]
    else => [none, trailing, lead]
  }
}

// Two are on base, and the one who batted earlier is ahead.
spec fn has_previous_batters_on(offense: Offense) -> Bool {
  Offense { batter, on_base } = offense
  (lead, trailing) = (Player.all[(Int(batter) + 7) % 9], Player.all[(Int(batter) + 8) % 9])
  [first, second, third] = on_base
  (first == trailing and second == lead and third is none)
    or (first == trailing and second is none and third == lead)
    or (first is none and second == trailing and third == lead)
}

// The coming play's situation, with this hit.
pub fn Game.setup(self, hit: Hit) -> Setup {
  Setup { offense: @offense, outs: @outs, arms: @arms, hit }
}

pub fn Game.next_play(edit self) -> Play {
  require @result is none

  // The play has this game's outs and score, each player's own legs and each fielder's own arm.
  claim result.bases.outs == @outs and result.bases.runs_to_win == 8 - @runs
  claim every who in 0..4 {
    match @offense.players()[who] {
      some(player) =>
        result.bases.is_running(who) and result.bases.runner(who).top_speed == player.speed
      none => result.bases.entries[who].status is :absent
    }
  }

  claim every position: Position { result.defense.arm(position) == @arms[Int(position)] }
  claim identical(self, Game { ..old self, hit_rng: @hit_rng })

  hit = Hit.random(edit @hit_rng)
  @setup(hit).start(visitors_runs + 1 - @runs)
}

// Takes in the result of the play that `next_play` last returned.
pub fn Game.score(edit self, play: Play) {
  require play.is_over() and @result is none

  // Each runner who got home is a run, up to the winning one, unless the third out was a force.
  claim @runs
    == old @runs + if play.bases.ended_by_force { 0 } else { runs_unless_canceled(play.bases) }

  // The game is won as soon as the lead is taken, and is otherwise played to the last out.
  spec is_last_out = old @inning == 9 and play.bases.outs == 3
  claim (@result == :won) == (@runs > visitors_runs)
  claim (@result == :tied) == (is_last_out and @runs == visitors_runs)
  claim (@result == :lost) == (is_last_out and @runs < visitors_runs)

  // A play that knew the score wins the game exactly when it says so, and then by one run.
  claim if play.bases.runs_to_win == 8 - old @runs {
    @runs <= 8 and (@result == :won) == play.bases.is_won()
  }

  // How a play turns out has no effect on the hits that are still to come.
  claim identical(@hit_rng, old @hit_rng)

  // Nobody's turn at bat is skipped, even between innings.
  claim Int(@offense.batter) == (Int(old @offense.batter) + 1) % 9

  // A new inning starts with the two previous batters on base. Until then, the outs carry over,
  // and each base has the player who ended the play on it, and nobody else.
  spec is_new_inning =
    play.bases.outs == 3 and old @inning < 9 and old @runs + play.bases.runs() <= visitors_runs
  claim if is_new_inning {
    @inning == old @inning + 1 and @outs == 0 and has_previous_batters_on(@offense)
  } else {
    @inning == old @inning and @outs == play.bases.outs
  }

  claim every who in 0..4 {
    if not is_new_inning and play.bases.fate(who) is some(:safe(base)) {
      @offense.on_base[base - 1] == (old @offense).players()[who]
    }
  }

  claim every base in 1..4 {
    if not is_new_inning and @offense.on_base[base - 1] is not none {
      any who in 0..4 { play.bases.fate(who) == :safe(base) }
    }
  }

  players = @offense.players()
  @offense.on_base = [none; 3]
  for who, player in players {
    if play.bases.fate(who) is some(:safe(base)) { @offense.on_base[base - 1] = player }
  }

  @runs += play.bases.runs()
  @outs = play.bases.outs
  @offense.batter = @offense.batter.after(1)

  if @runs > visitors_runs {
    @result = :won
  } else if @outs == 3 and @inning == last_inning {
    @result = if @runs == visitors_runs { :tied } else { :lost }
  } else if @outs == 3 {
    @inning += 1
    @start_inning()
  }
}
