import /test/coach { shrewd }
import ./helpers { at, finish, grounder_to_short, set_up, single_to_left }
import ./random_plays { random_play }

// Doesn't touch a key.
fn idle(take play: Play) -> Play { finish(play, []) }

// Sends everyone home on contact.
fn reckless(take play: Play) -> Play {
  finish(play, List.filled_by(16, index => at(0, index % 4, :send)))
}

fn played(seed: Int, coach: fn(Play) -> Play) -> Game {
  var game = Game.new(seed)
  while game.result is none {
    players = game.offense.players().filter_map(player => player)
    expect Set.of(players).size == players.size

    game.score(coach(game.next_play()))
  }

  game
}

fn wins(coach: fn(Play) -> Play) -> Int {
  List.filled_by(100, seed => played(seed, coach)).count(game => game.result == :won)
}

test "running well wins far more games than standing still or running blindly" {
  set_time_limit(120s)  // It plays 300 games, and a thorough run checks the claims at every tick.
  (idle_wins, reckless_wins) = (wins(play => idle(play)), wins(play => reckless(play)))
  shrewd_wins = wins(play => shrewd(play))

  // Good running wins about half of all games, so 100 of them give 50, give or take 10.
  // slow/good_running.stet plays enough of them to hold it to 47.
  expect idle_wins <= 10 and reckless_wins <= 10 and shrewd_wins >= 40
}

test "a game ends at the go-ahead run, or after the last out of the ninth" {
  game = played(each(0..30), play => shrewd(play))
  expect (game.result == :won) == (game.runs == 8) and game.runs <= 8
  expect (game.result == :tied) == (game.runs == visitors_runs)
  expect game.result == :won or (game.inning == 9 and game.outs == 3)
}

test "runners keep their bases for the next play, and a new inning starts with two on" {
  var game = Game.new(each(0..30))
  while game.result is none {
    (players, inning) = (game.offense.players(), game.inning)
    play = idle(game.next_play())
    game.score(play)
    if game.inning > inning {
      expect game.outs == 0 and game.offense.players().count(player => player is not none) == 3
      continue
    }

    for who, player in players {
      if play.bases.fate(who) is some(:safe(base)) { expect game.offense.players()[base] == player }
    }
  }
}

// Two are out, with Kim on third and Walsh at bat.
fn last_chance(inning: Inning, runs: Size) -> Game {
  offense = Offense { batter: :walsh, on_base: [none, none, :kim] }
  Game { ..Game.new(0), inning, runs, outs: 2, offense }
}

test "a run that a force cancels isn't added to the score, and can't save the game" {
  play = finish(set_up(single_to_left, 2, [3]), [at(0, 3, :send), at(40, 0, :hold)])
  expect play.bases.fate(3) == :home

  var game = last_chance(9, 6)
  game.score(play)
  expect game.runs == 6 and game.result == :lost
}

test "a run that beats a tag for the third out can lose by less, tie or win" {
  play = finish(set_up(single_to_left, 2, [3]), [at(0, 3, :send), at(0, 0, :send)])
  expect play.bases.outs == 3

  (runs, result) = each((5, Result.lost), (6, Result.tied), (7, Result.won))
  var game = last_chance(9, runs)
  game.score(play)
  expect game.runs == runs + 1 and game.result == result
}

test "after a third out, the next batter in the order leads off, behind the two who just batted" {
  var game = last_chance(8, 7)
  game.score(finish(set_up(grounder_to_short, 2, [3]), []))
  expect game.result is none and game.inning == 9 and game.outs == 0
  expect game.offense.players().filter_map(player => player) == [:ruiz, :walsh, :kim]
}

// Sends the batter for second on every ball, which makes for short innings.
fn greedy(take play: Play) -> Play { finish(play, [at(0, 0, :send)]) }

// What the player is dealt in a game: every hit, and which bases are taken as each inning starts.
data Deal { hits: List<Hit> = [], openings: List<List<Bool>> = [] }

fn dealt(seed: Int, coach: fn(Play) -> Play) -> Deal {
  var game = Game.new(seed), deal = Deal {}
  while game.result is none {
    if deal.openings.size == game.inning - 7 {
      deal.openings.push(game.offense.players().map(player => player is not none))
    }

    play = game.next_play()
    deal.hits.push(play.hit)
    game.score(coach(play))
  }

  deal
}

test "seed 3 gives the same hits to a player whose innings end sooner" {
  (patient, hasty) = (dealt(3, play => idle(play)).hits, dealt(3, play => greedy(play)).hits)
  expect hasty.size < patient.size and hasty == patient[..hasty.size]
}

fn agree_while_both_last<T: Equal>(these: [T], those: [T]) -> Bool {
  these.first_items(those.size) == those.first_items(these.size)
}

test "a seed deals the same game however the runners are ordered about" (seed: Int, style: Int) {
  cues = random_play(:scramble, style).cues
  (still, busy) = (dealt(seed, play => idle(play)), dealt(seed, play => finish(play, cues)))
  expect agree_while_both_last(still.hits, busy.hits)
  expect agree_while_both_last(still.openings, busy.openings)
}

// A hit's hang time is drawn from the same numbers as the rest of it, so it stands for the hit.
test "a seed deals the game that it always has" {
  deal = dealt(3, play => idle(play))
  expect deal.hits[..9].map(hit => hit.hang) == [62, 71, 59, 4, 4, 3, 3, 35, 36]
  expect deal.openings
    == [[true, true, false, true], [true, true, false, true], [true, false, true, true]]
  expect Game.new(3).arms
    == [:average, :strong, :weak, :strong, :weak, :average, :weak, :average, :strong]
}
