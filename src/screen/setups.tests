// Practice's set-ups: loading a play, changing it, and which of them have a score.
import /src/account { Names }
import /src/hit { Hit }
import /src/play { Play }
import ./rig {
  Rig, before_play, left_key, practicing_first_play, right_key, setup_keys, stood_still,
}

// The set-up of the last of seed 3's first five plays.
fn practicing_fifth_play() -> Rig {
  var rig = Rig.new(3)
  for _ in 0..5 { _ = rig.read_account() }
  _ = rig.press("p")
  rig
}

test "[ and ] step through the finished plays, and stop at the ends" {
  var rig = practicing_fifth_play()
  last = rig.press("")
  expect last.contains("Play 5 of 5") and rig.press("]") == last
  first = rig.press("[[[[")
  expect first.contains("Play 1 of 5") and first.contains("a deep drive to left field")
  expect rig.press("[") == first and rig.press("]").contains("Play 2 of 5")
}

test "each play of a game loads as it began, and its account says how it went" {
  var rig = Rig.new(each(0..4)), plays = List<(Play, Names, Text)>()
  while rig.app.phase is :ready {
    (start, names) = (rig.app.play, rig.app.names())
    _ = rig.press(" tt")
    _ = rig.finish_play()
    summary = account.summary(rig.app.play, names).trim_suffix(" That wins the game.")
    plays.push((start, names, summary.split_text(". ").last() else panic("it's blank")))
    _ = rig.press(" ")
  }

  _ = rig.press("p")
  for index, (start, names, outcome) in reverse plays {
    expect rig.press("").contains("Play {index + 1} of {plays.size} ")
    expect rig.app.play == start and rig.app.names() == names
    expect rig.read_account().contains("In the game: {outcome}")
    _ = rig.press("[")
  }
}

test "a new game starts a new list of plays" {
  var rig = Rig.showing(stood_still(1))
  expect not rig.press(" p").contains("Play ")
  _ = rig.press("p")
  _ = rig.finish_play()
  expect rig.press("p").contains("Play 1 of 1")
}

test "a step past the last play doesn't undo changes to the set-up" {
  var rig = practicing_first_play(0)
  setup = rig.press("2o")
  expect rig.press(each("[", "]")) == setup
}

test "1, 2 and 3 fill and empty the bases" {
  var rig = practicing_fifth_play()
  expect rig.press("[[[[2").contains(" E  Walsh")
  told = rig.read_account()
  expect told.contains(
    "Ruiz is home. Walsh is safe at third. Okafor is safe at second. Tanaka is safe at first. 1 run, nobody out."
  )
  expect not told.contains("In the game")

  _ = rig.press("123")
  expect rig.app.names() == ["Tanaka", "", "", ""]
  expect rig.read_account().contains("Tanaka is safe at first. No runs, nobody out.")
}

test "the newcomer is the latest batter who isn't on base, and swapped runners are another set-up" {
  var rig = practicing_first_play(0)
  _ = rig.press("1331")
  expect rig.app.names() == ["Tanaka", "Ruiz", "", "Okafor"]
  expect not rig.read_account().contains("In the game")
  _ = rig.press("1313")
  expect rig.read_account().contains("In the game")
}

test "O steps through the outs, and a third out leads back to the same set-up" {
  var rig = practicing_first_play(0)
  expect rig.press("o").contains("up with one out")
  setup = rig.press("O")
  expect setup.contains("up with two out") and setup.contains("Outs ●●○")

  told = rig.finish_play()
  expect told.contains(
    "Ruiz is left on base. Okafor is left on base. Tanaka is out. No runs, side retired."
  )
  expect rig.app.play.log.size == 1 and not told.contains("In the game")
  expect rig.press(" ") == setup
  expect rig.press("o").contains("up with nobody out") and rig.finish_play().contains("In the game")
}

test "the arrows, K and N each deal a new hit, which stays for every try" {
  var rig = practicing_first_play(0)
  own = rig.app.play.hit
  expect rig.press(right_key).contains("a deep drive to right field") and rig.app.play.hit == own
  expect rig.press(left_key).contains("a deep drive to right center")
  expect rig.press("k").contains("a ground ball to the right side")

  dealt = rig.app.play.hit
  expect rig.press("n").contains("a ground ball to the right side") and rig.app.play.hit != dealt
  told = rig.read_account()
  expect rig.read_account() == told and not told.contains("In the game")
}

test "K goes round the kinds, and the arrows stop at the ends" {
  var rig = practicing_first_play(0)
  for hit in [
    "a ground ball down the first base line",
    "a line drive to right field",
    "a blooper to right field",
    "a fly ball to right field",
    "a deep drive to right field",
  ] {
    expect rig.press("K").contains(hit)
  }

  for place in ["right center", "center field", "left center", "left field"] {
    expect rig.press(left_key).contains("a deep drive to {place}")
  }

  last = rig.app.play.hit
  _ = rig.press("{left_key}123o")
  expect rig.app.play.hit == last and rig.press(right_key).contains("a deep drive to left center")
}

fn hits_dealt(seed: Int) -> List<Hit> {
  var rig = Rig.new(seed)
  ["p", "N", "k", "n"].map(key => {
    _ = rig.press(key)
    rig.app.play.hit
  })
}

test "the same seed and keys deal the same practice hits" {
  expect hits_dealt(3) == hits_dealt(3) and not hits_dealt(4).any(hit => hits_dealt(3).has(hit))
}

test "set-up keys work only at the set-up" {
  var rig = Rig.new(3)
  for _ in 0..3 { _ = rig.read_account() }
  for keys in ["", "p[ ", " ", "account", "p"] {
    _ = if keys == "account" { rig.finish_play() } else { rig.press(keys) }
    (screen, play, setup) = (rig.press(""), rig.app.play, rig.app.practice()?.setup)
    for key in setup_keys {
      expect rig.press(key) == screen
        and rig.app.play == play
        and rig.app.practice()?.setup == setup
    }
  }
}

const boone_wins =
  "Boone is home. Diaz is left on base. Haddad is left on base. 1 run, two out. That wins the game."

// The set-up of the play that won seed 135's game, opened from the final screen.
fn practicing_winning_play() -> Rig {
  var rig = before_play(135, 14, 2s)
  rig.run_until(2s, press: "t")
  _ = rig.finish_play()
  expect rig.press(" ").contains("Final score") and rig.press("p").contains("Play 14 of 14")
  rig
}

test "a try of the winning play wins in the same way, and U takes the win back" {
  var rig = practicing_winning_play()
  rig.run_until(2s, press: "t")
  told = rig.finish_play()
  expect told.contains("{boone_wins} In the game: 1 run, two out. ╰") and rig.clock() == "6.05s"

  expect rig.press("u").contains("Clock 5.05s") and rig.app.phase is :paused
  expect rig.cards_after("")[0] == "Going home"
  if each(true, false) {
    _ = rig.press(" ")
    expect rig.finish_play() == told
  } else {
    _ = rig.press("b ")
    expect not rig.finish_play().contains("wins the game")
  }
}

test "a changed set-up has no score and plays out in full, until it's changed back" {
  var rig = practicing_winning_play()
  _ = rig.press("o")
  rig.run_until(2s, press: "t")
  told = rig.finish_play()
  expect told.contains(
    "Boone is home. Diaz is safe at second. Haddad is safe at first. 1 run, nobody out. ╰"
  )
  expect rig.clock() == "10.25s"

  _ = rig.press(each(" oo", " []", " n[]"))
  rig.run_until(2s, press: "t")
  expect rig.finish_play().contains(boone_wins)
}

test "no other set-up has a score, whichever key made it" {
  var rig = practicing_winning_play()
  _ = rig.press(each("1", "2", "3", "o", "k", "n", left_key))
  expect rig.app.play.bases.runs_to_win is none

  rig = Rig.new(135)
  _ = rig.press("p")
  expect rig.app.play.bases.runs_to_win is none
}

test "a try of an earlier play needs as many runs as that play did" {
  var rig = before_play(4, 14, 2s)
  _ = rig.press("p")
  rig.run_until(2s, press: "tt")
  expect rig.finish_play()
    .contains("2 runs, one out. That wins the game. In the game: 1 run, nobody out. ╰")
  expect rig.clock() == "7.90s"
  expect rig.press("p").contains("Haddad steps up") and rig.app.runs() == 7
}
