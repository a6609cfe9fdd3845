// The run that wins the game, and its wait while a force could still cancel it.
import ./rig { Rig, before_play, board, card_of, words_of }

test "the winning run ends a play in the seventh, in the middle of a wind-up" {
  var rig = before_play(125, 10, 3s)
  rig.run_until(3s, press: "t")
  rig.run_to_end()
  expect rig.clock() == "3.90s"
  expect rig.cards_after("") == ["HOME", "Left on base", "OUT", "Left on base"]
  screen = rig.press("")
  expect screen.contains(board(8, 7, 2))
  expect screen.lines()[21..23].map(row => row.trim()) == [
    "The shortstop winds up for a throw that's never made.",
    "Walsh crosses the plate! Ruiz drew the defense away.",
  ]

  // While the end of the play stays in view, neither time nor keys change it.
  rig.wait(10)
  expect rig.press("tqxb") == screen

  told = rig.finish_play()
  expect told.contains(words_of(board(8, 7, 2)))
  expect told.contains(
    "Walsh is home. Ruiz is left on base. Okafor is out. Tanaka is left on base. 1 run, two out. That wins the game."
  )
  expect rig.press(" ").contains("You win, 8 to 7!")
}

test "nobody scores or is put out after the winning run" {
  (seed, nth, time, keys, end, ending) = each(
    (
      4,
      14,
      2s,
      "tt",
      "6.05s",
      "Boone is home. Novak is left on base. Diaz is left on base. Haddad is left on base. 1 run, nobody out.",
    ),
    (
      4,
      13,
      2s,
      "tt",
      "7.90s",
      "Tanaka is home. Boone is home. Novak is left on base. Diaz is out. 2 runs, one out.",
    ),
    (
      204,
      13,
      2s,
      "t",
      "4.05s",
      "Tanaka is home. Boone is left on base. Novak is out. Diaz is left on base. 1 run, one out.",
    ),
    (
      287,
      13,
      4s,
      "t",
      "7.85s",
      "Tanaka is home. Boone is left on base. Diaz is out. 1 run, two out.",
    ),
    (
      135,
      14,
      2s,
      "t",
      "6.05s",
      "Boone is home. Diaz is left on base. Haddad is left on base. 1 run, two out.",
    ),
  )
  var rig = before_play(seed, nth, time)
  rig.run_until(time, press: keys)
  expect rig.finish_play().contains("{ending} That wins the game.") and rig.clock() == end
  expect rig.press(" ").contains("You win, 8 to 7!")
}

test "the tying run doesn't end a play, or the game" {
  var rig = before_play(4, 13, 2s)
  rig.run_until(2s, press: "t")
  told = rig.finish_play()
  expect told.contains("4.00s Tanaka crosses the plate!") and not told.contains("wins the game")
  expect told.contains(
    "Tanaka is home. Boone is safe at third. Novak is safe at second. Diaz is safe at first. 1 run, nobody out."
  )
  expect rig.press(" ").contains("Haddad steps up") and rig.app.runs() == 7
}

// In seed 2's twelfth play, the game is tied with two out. Ruiz crosses the plate at 3.60s, before
// Novak can get to first.
test "with two out, the eighth run wins only once no force can cancel it" {
  var rig = before_play(2, 12, 0s)
  _ = rig.press(" t")
  var held_up = Rig.showing(rig.app)
  rig.run_until(3600ms)
  screen = rig.press("")
  expect screen.contains("Ruiz crosses the plate!") and screen.contains(" You 7 ")
  expect rig.finish_play().contains("1 run, two out. That wins the game.")
    and rig.clock() == "3.90s"

  held_up.run_until(2s, press: "a")
  told = held_up.finish_play()
  expect told.contains("Ruiz is home, but a force for the third out cancels the run.")
  expect not told.contains("wins the game") and held_up.app.runs() == 7
}

const waiting = "Home, waiting on a force"

test "the winning run's card says that it's waiting until the batter reaches first" {
  var rig = before_play(112, 12, 2s)
  rig.run_until(2s, press: "t")
  rig.start_filming()
  is_batter_held = each(true, false)
  if is_batter_held {
    _ = rig.press("a")
    rig.run_until(6s, press: "q")
  }

  expect rig.finish_play().contains("1 run, nobody out. That wins the game.")
  cards = rig.changes(screen => card_of(screen, "Okafor"))
  if is_batter_held {
    expect cards == ["5.50s {waiting}", "7.90s HOME"]
  } else {
    expect cards == ["5.50s HOME"] and rig.clock() == "5.50s"
  }
}

test "a winning run that's waiting is lost if the batter stands still, in the game or in a try" {
  var rig = before_play(204, 13, 2s)
  is_try = each(false, true)
  if is_try {
    rig.run_until(2s, press: "t")
    _ = rig.finish_play()
    _ = rig.press("p")
  }

  rig.run_until(2s, press: "t")
  rig.run_until(2500ms, press: "a")
  rig.start_filming()
  is_sent_again = each(false, true)
  if is_sent_again { rig.run_until(4500ms, press: "q") }

  told = rig.finish_play()
  cards = rig.changes(screen => card_of(screen, "Tanaka"))
  if is_sent_again {
    expect cards == ["4.05s {waiting}", "5.65s HOME"]
    expect told.contains("1 run, two out. That wins the game.")
  } else {
    expect cards == ["4.05s {waiting}", "9.45s Home, but no run"]
    expect not told.contains("wins the game")
    expect is_try or rig.press(" ").contains("It ends in a tie, 7 all.")
  }
}

test "a winning run that's waiting stands if the third out is a tag" {
  var rig = before_play(21, 16, 2s)
  rig.run_until(2s, press: "t")
  rig.run_until(3s, press: "aw")
  rig.start_filming()
  told = rig.finish_play()
  expect rig.changes(screen => card_of(screen, "Novak")) == ["5.90s {waiting}", "9.50s HOME"]
  expect told.contains("5.90s Novak crosses the plate!")
  expect told.contains("9.50s Haddad is tagged out at third")
  expect told.contains(
    "Novak is home. Haddad is out. Walsh is left on base. 1 run, side retired. That wins the game."
  )
  expect rig.press(" ").contains("You win, 8 to 7!")
}

test "a winning run that's waiting is lost to a force at third" {
  var rig = before_play(1396, 16, 3s)
  rig.run_until(3s, press: "t")
  rig.start_filming()
  told = rig.finish_play()
  expect rig.changes(screen => card_of(screen, "Diaz"))
    == ["6.30s {waiting}", "6.40s Home, but no run"]
  expect told.contains("6.30s Diaz crosses the plate!")
  expect told.contains("6.40s Haddad is forced out at third by the pitcher.")
  expect rig.press(" ").contains("It ends in a tie, 7 all.")
}
