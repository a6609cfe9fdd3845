// A set-up that can be tried again and again, away from the game.
import random
import ./bases { Bases }
import ./game { Game, Setup }
import ./hit { Hit }

// A play of the game, and how it ended.
pub data Finished { setup: Setup, ending: Bases }

pub type Practice { pub readonly setup: Setup }

// Opens on the last finished play, or else on the situation of the coming one.
pub fn Practice.new(seed: Int, game: Game, finished: [Finished]) -> Practice {
  // The game's own generators are never drawn from, so its hits are neither used up nor shown.
  var rng = random.stream(seed, 2 + finished.size)
  Practice { setup: finished.last()?.setup else game.setup(Hit.random(edit rng)) }
}
