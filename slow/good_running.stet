// Checks that good running wins at least 47 games in 100. It takes about three minutes:
//
//   stet run slow/good_running.stet
//
// It wins about 50.5. Over this many games luck moves that by about 0.7, a fifth of the way to 47.
import /src/game { Game }
import /test/coach

const games = 5000

fn is_won(seed: Int) -> Bool {
  var game = Game.new(seed)
  while game.result is none { game.score(coach.shrewd(game.next_play())) }
  game.result == :won
}

fn main() -> u8 {
  wins = List.filled_by(games, seed => is_won(seed)).count(won => won)
  Console.print("Good running won {wins} of {games} games.")
  if wins * 100 >= games * 47 { 0 } else { 1 }
}
