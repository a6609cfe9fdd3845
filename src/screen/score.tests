// The scoreboard, the final screen and playing again.
import /src/account
import /src/app { App }
import ./rig { Rig, board, keys_named, stood_still, words_of }

test "every play of a game ends with its account, and then another game can start" {
  var rig = Rig.new(each(1, 2))
  while rig.app.phase is :ready {
    _ = rig.press(" t")
    screen = rig.finish_play()
    expect screen.contains("The play")
      and screen.contains(account.outs_phrase(rig.app.play.bases.outs).words().last() else "?")
    shown = rig.app.runs()
    _ = rig.press("\r")
    expect rig.app.game.runs == shown
  }

  expect rig.press("").contains("Final score")
  expect rig.press(" ").contains("You 0   Bottom of the 7th")
}

test "the scoreboard agrees with the accounts so far, and shows a run only once it's certain" {
  var rig = Rig.new(each(0..4)), runs = 0, inning = 7, outs = 0
  while rig.app.phase is :ready {
    expect rig.press("").contains(board(runs, inning, outs))
    _ = rig.press(" tt")
    while rig.app.phase is :live {
      expect rig.app.runs() == runs
      rig.app.tick()
    }

    at_the_end = rig.press("")
    told = words_of(rig.press(" "))
    runs += told.count(" is home.")
    outs = if told.contains("side retired.") {
      3
    } else {
      ["nobody out.", "one out.", "two out."].find_where(phrase => told.contains(phrase))
        else panic("no outs are given")
    }

    expect at_the_end.contains(board(runs, inning, outs))
    expect rig.press("").contains(board(runs, inning, outs))

    _ = rig.press(" ")
    if outs == 3 { (inning, outs) = (inning + 1, 0) }
  }

  expect runs > 7 or inning == 10
}

test "the last screen says who won, going by the score" {
  games = List.filled_by(100, seed => stood_still(seed))
  for margin in [-1, 0, 1] {
    app = games.first_where(app => (app.game.runs - 7).sign() == margin) else panic("no such game")
    runs = app.game.runs
    var rig = Rig.showing(app)
    screen = rig.press("")
    expect screen.contains("Visitors 7  You {runs} ")
    expect screen.contains("You win, {runs} to 7!") == (margin > 0)
    expect screen.contains("It ends in a tie, 7 all.") == (margin == 0)
    expect screen.contains("The visitors win, 7 to {runs}.") == (margin < 0)
    expect screen.contains("You win") == (margin > 0)
  }
}

test "the final screen gives the seed, and P there opens the last play" {
  var rig = Rig.showing(stood_still(3))
  last_hit = rig.app.play.hit
  screen = rig.press("")
  expect screen.contains("Seed 3 ") and keys_named(screen).contains("P practice")
  expect rig.press("p").contains(last_hit.description()) and rig.app.play.hit == last_hit
  expect rig.press("p") == screen
}

test "playing again deals a new game, at the same pace" {
  var rig = Rig.showing(stood_still(1))
  expect rig.press("+ ").contains("full speed") and rig.app.phase is :ready
  expect rig.app.play.hit != App.new(1).play.hit
}

test "the game after the largest seed's has the smallest seed" {
  var rig = Rig.showing(stood_still(9_223_372_036_854_775_807))
  screen = rig.press("")
  expect screen.contains("The visitors win, 7 to 4.")
  expect screen.contains("Seed 9223372036854775807 ")

  _ = rig.press(" ")
  while rig.app.phase is :ready { _ = rig.read_account() }
  expect rig.press("").contains("Seed -9223372036854775808 ")
}
