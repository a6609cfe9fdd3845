// A game: the last three innings, in which the player has a lead to overcome.
import random { Rng }
import ./account { Names }
import ./bases { Bases, Outs }
import ./fielders { Arm }
import ./hit { Hit }
import ./play { Play }
import ./runner { Speed }

pub const visitors_runs = 7
pub const last_inning = 9

pub type Inning = Int where 7 <= it <= last_inning
pub type Result = won | tied | lost

// The batting order.
pub table Player | title: Str | speed: Speed {
  ruiz           | "Ruiz"     | 142
  okafor         | "Okafor"   | 134
  tanaka         | "Tanaka"   | 131
  boone          | "Boone"    | 122
  novak          | "Novak"    | 129
  diaz           | "Diaz"     | 140
  haddad         | "Haddad"   | 124
  kim            | "Kim"      | 133
  walsh          | "Walsh"    | 138
}

pub type Game {
  rng: Rng,
  pub readonly arms: [Arm; 9],
  pub readonly inning: Inning = 7,
  pub readonly outs: Outs = 0,
  pub readonly runs: Size = 0,
  pub readonly result: Result? = none,
  batter: Player = :tanaka,
  on_base: [Player?; 3] = [none; 3],
}

pub fn Game.new(seed: Int) -> Game {
  var rng = random.new(seed)
  arms = fielders.random_arms(edit rng)
  var game = Game { rng, arms }
  game.start_inning()
  game
}

fn Player.after(self, places: Int) -> Player { Player.all[(Int(self) + places).floor_mod(9)] }

// So that there's always somebody to draw a throw for, the two previous batters start on base.
fn Game.start_inning(edit self) {
  (lead, trailing) = (@batter.after(-2), @batter.after(-1))
  @outs = 0
  @on_base = match @rng.below(3) {
    0 => [trailing, lead, none]
    1 => [trailing, none, lead]
    else => [none, trailing, lead]
  }
}

// The batter, and then whoever is on first, second and third.
pub fn Game.players(self) -> [Player?; 4] { [@batter, @on_base[0], @on_base[1], @on_base[2]] }

pub fn Game.names(self) -> Names {
  var names: Names = ["", "", "", ""]
  for who, player in @players() { names[who] = player?.title else "" }
  names
}

pub fn Game.next_play(edit self) -> Play {
  require @result is none

  [first, second, third] = @on_base
  bases = Bases.new(@outs, @batter.speed, [first?.speed, second?.speed, third?.speed])
  Play.new(Hit.random(edit @rng), bases, @arms)
}

// Takes in the result of the play that `next_play` last returned.
pub fn Game.score(edit self, play: Play) {
  require play.is_over()

  players = @players()
  @on_base = [none; 3]
  for who, player in players {
    if play.bases.fate(who) is some(:safe(base)) { @on_base[base - 1] = player }
  }

  @runs += play.bases.runs()
  @outs = play.bases.outs
  @batter = @batter.after(1)

  if @runs > visitors_runs {
    @result = :won
  } else if @outs == 3 and @inning == last_inning {
    @result = if @runs == visitors_runs { :tied } else { :lost }
  } else if @outs == 3 {
    @inning += 1
    @start_inning()
  }
}
