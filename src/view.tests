import random
import ./hit { Hit }
import ./helpers { at, deep_fly, finish, scramble, set_up }
import ./screen/rig {
  Rig, before_play, board, keys_named, left_key, practicing_first_play, right_key, setup_keys,
  stood_still, swung, words_of,
}

test "an account that's too long for the screen scrolls" {
  plays = List.filled_by(300, seed => {
    (start, cues) = scramble(seed)
    finish(start, cues)
  })

  longest = plays.max_by(play => play.log.size) else panic("there are plays")
  names: Names = ["Abe", "Bo", "Cy", "Dot"]
  ending = account.story(longest, names).last()?.text else panic("there's always a hit")

  var session = ui.Session.new((120, 10))
  keys = each("", "\x1b[F")
  session.send_keys(keys)
  screen = session
    .render((edit provider) => with ui.View = edit provider { account_screen(longest, names) })
    .text()
  expect screen.contains("Abe hits") == keys.is_empty()
  expect keys.is_empty() or screen.contains(ending)
}

test "each card has its runner's key, name and legs, lead runner first" {
  var rig = swung()
  (_, from_lead) = rig.press("").cut_text(" E  Ruiz (fast)")
  (_, from_trailing) = (from_lead else "").cut_text(" W  Okafor\n")
  expect (from_trailing else "").contains(" Q  Tanaka\n")
}

test "the latest of the story is under the park, and the account has all of it, with its times" {
  var rig = Rig.new(each(0..4))
  _ = rig.press(" t")
  rig.run_to_end()
  lines = account.story(rig.app.play, rig.app.names())

  // The end of the play stays in view for a moment.
  rig.wait(10)
  expect rig.press("").lines()[21..23].map(row => row.trim())
    == lines.last_items(2).map(line => line.text[..])

  screen = rig.press(" ")
  for line in lines {
    time = "{line.tick / 20}.{(line.tick % 20 * 5).zero_pad(2)}s"
    expect screen.contains(" {time} {line.text.first_bytes(50)}")
  }
}

test "the account has outs in red, runs in green and the rest plain" {
  play = finish(set_up(deep_fly, 0, [3]), [at(92, 3, :send)])
  var session = ui.Session.new((80, 24))
  runs = session
    .render((edit provider) => with ui.View = edit provider {
      account_screen(play, ["Abe", "Bo", "Cy", "Dot"])
    })
    .runs()
    .flat_map(row => row)

  (words, color): (Str, tui.Color) =
    each(("Abe hits", :usual), ("makes the catch", :red), ("crosses the plate", :green))
  expect runs.first_where(run => run.text.contains(words))?.style.color == color
}

const tagged_up_from_third = "Ruiz is home. Okafor is safe at first. Tanaka is out. 1 run, one out."

test "a play can be tried again, and the game goes on from how it really went" {
  var rig = Rig.new(0)
  _ = rig.finish_play()
  own_account = rig.press("")
  setup = rig.press(each("p", "P"))
  expect setup.contains("Tanaka is up with nobody out: a deep drive to right field.")
  expect words_of(setup.lines()[0]) == "Everybody Keep Running Practice Play 1 of 1 Outs ○○○"

  rig.run_until(2700ms)
  expect rig.press("r").contains("Clock 2.70s")
  expect rig.finish_play().contains("{tagged_up_from_third} In the game: No runs, one out.")
  if each(true, false) { expect rig.press(" ") == setup }
  expect rig.press("p") == own_account

  expect rig.press(" ").contains(board(0, 7, 1))
  expect rig.app.names() == ["Boone", "Okafor", "", "Ruiz"]
  expect rig.press(" ").contains("Boone hits a blooper to center field.")
}

test "between plays, practice opens on the last one, and not on the coming one" {
  var rig = practicing_first_play(0)
  setup = rig.press("")
  expect rig.press("p ").contains("Boone steps up") and rig.press("p") == setup
}

test "before the first swing, practice has the coming situation and a hit of its own" {
  var rig = Rig.new(3)
  coming = rig.app.play.hit
  expect rig.press("p").contains("Tanaka is up with nobody out")
  expect rig.app.names() == ["Tanaka", "Okafor", "", "Ruiz"] and rig.app.play.hit != coming

  setup = rig.press("")
  expect rig.press(each("[", "]")) == setup and not setup.contains("Play ")
  expect not rig.finish_play().contains("In the game")
}

test "P does nothing from the game's swing until its account" {
  var rig = swung()
  match each(app.Phase.live, app.Phase.paused, app.Phase.dead(0)) {
    :paused => _ = rig.press(" ")
    :dead(_) => rig.run_to_end()
    else => {}
  }

  screen = rig.press("")
  expect rig.press("p") == screen and not screen.contains("practice")
}

test "practice starts at the game's speed, and leaves it as it was" {
  var rig = Rig.new(0)
  expect rig.press("+p").contains("full speed") and rig.press("--").contains("slow speed")
  expect rig.press("p").contains("full speed")
}

test "U goes back a second and pauses, and forgets an order that was given at that moment" {
  var straight = practicing_first_play(0)
  straight.run_until(2700ms, press: "r")
  told = straight.finish_play()

  var rig = practicing_first_play(0)
  rig.run_until(2s, press: "r")
  rig.run_until(3s)
  expect rig.press(each(" u", "U")).contains("Clock 2.00s   Outs ○○○")
  expect rig.app.phase is :paused and rig.app.play.bases.flight is :in_air
  expect rig.cards_after("")[0] == "On third"

  _ = rig.press(" ")
  rig.run_until(2700ms, press: "r")
  expect rig.finish_play() == told
  expect told.contains(tagged_up_from_third) and not told.contains("turns around")

  end = rig.app.play.tick
  expect rig.press("u").contains("Clock {account.seconds(end - 20)}") and rig.app.phase is :paused
  expect rig.press("u".repeat(end / 20 + 2)).contains("Clock 0.00s") and rig.app.phase is :paused
}

test "an order from before the moment that U goes back to stands" {
  var rig = practicing_first_play(0)
  rig.run_until(1950ms, press: "r")
  rig.run_until(3s)
  expect rig.cards_after("u")[0] == "Going home"
}

test "U at the very start forgets the orders that were given there" {
  var rig = practicing_first_play(0)
  expect rig.cards_after(" r")[0] == "Going home" and rig.cards_after("u")[0] == "On third"
}

test "U does nothing in the game, or at the set-up" {
  var rig = Rig.new(0)
  for keys in ["", " ", " ", " "] {
    screen = rig.press(keys)
    expect rig.press("u") == screen and not screen.contains("rewind")
    rig.wait(30)
  }

  _ = rig.finish_play()
  for keys in ["", "p"] {
    screen = rig.press(keys)
    expect rig.press("u") == screen and not screen.contains("rewind")
  }
}

// The set-up of the last of seed 3's first five plays.
fn practicing_fifth_play() -> Rig {
  var rig = Rig.new(3)
  for _ in 0..5 { _ = rig.read_account() }
  _ = rig.press("p")
  rig
}

test "[ and ] step through the finished plays, and stop at the ends" {
  var rig = practicing_fifth_play()
  last = rig.press("")
  expect last.contains("Play 5 of 5") and rig.press("]") == last
  first = rig.press("[[[[")
  expect first.contains("Play 1 of 5") and first.contains("a deep drive to left field")
  expect rig.press("[") == first and rig.press("]").contains("Play 2 of 5")
}

test "each play of a game loads as it began, and its account says how it went" {
  var rig = Rig.new(each(0..4)), plays = List<(Play, Names, Text)>()
  while rig.app.phase is :ready {
    (start, names) = (rig.app.play, rig.app.names())
    _ = rig.press(" tt")
    _ = rig.finish_play()
    summary = account.summary(rig.app.play, names).trim_suffix(" That wins the game.")
    plays.push((start, names, summary.split_text(". ").last() else panic("it's blank")))
    _ = rig.press(" ")
  }

  _ = rig.press("p")
  for index, (start, names, outcome) in reverse plays {
    expect rig.press("").contains("Play {index + 1} of {plays.size} ")
    expect rig.app.play == start and rig.app.names() == names
    expect rig.read_account().contains("In the game: {outcome}")
    _ = rig.press("[")
  }
}

test "a new game starts a new list of plays" {
  var rig = Rig.showing(stood_still(1))
  expect not rig.press(" p").contains("Play ")
  _ = rig.press("p")
  _ = rig.finish_play()
  expect rig.press("p").contains("Play 1 of 1")
}

test "1, 2 and 3 fill and empty the bases" {
  var rig = practicing_fifth_play()
  expect rig.press("[[[[2").contains(" E  Walsh")
  told = rig.read_account()
  expect told.contains(
    "Ruiz is home. Walsh is safe at third. Okafor is safe at second. Tanaka is safe at first. 1 run, nobody out."
  )
  expect not told.contains("In the game")

  _ = rig.press("123")
  expect rig.app.names() == ["Tanaka", "", "", ""]
  expect rig.read_account().contains("Tanaka is safe at first. No runs, nobody out.")
}

test "the newcomer is the latest batter who isn't on base, and swapped runners are another set-up" {
  var rig = practicing_first_play(0)
  _ = rig.press("1331")
  expect rig.app.names() == ["Tanaka", "Ruiz", "", "Okafor"]
  expect not rig.read_account().contains("In the game")
  _ = rig.press("1313")
  expect rig.read_account().contains("In the game")
}

test "O steps through the outs, and a third out leads back to the same set-up" {
  var rig = practicing_first_play(0)
  expect rig.press("o").contains("up with one out")
  setup = rig.press("O")
  expect setup.contains("up with two out") and setup.contains("Outs ●●○")

  told = rig.finish_play()
  expect told.contains(
    "Ruiz is left on base. Okafor is left on base. Tanaka is out. No runs, side retired."
  )
  expect rig.app.play.log.size == 1 and not told.contains("In the game")
  expect rig.press(" ") == setup
  expect rig.press("o").contains("up with nobody out") and rig.finish_play().contains("In the game")
}

test "a step past the last play doesn't undo changes to the set-up" {
  var rig = practicing_first_play(0)
  setup = rig.press("2o")
  expect rig.press(each("[", "]")) == setup
}

test "the arrows, K and N each deal a new hit, which stays for every try" {
  var rig = practicing_first_play(0)
  own = rig.app.play.hit
  expect rig.press(right_key).contains("a deep drive to right field") and rig.app.play.hit == own
  expect rig.press(left_key).contains("a deep drive to right center")
  expect rig.press("k").contains("a ground ball to the right side")

  dealt = rig.app.play.hit
  expect rig.press("n").contains("a ground ball to the right side") and rig.app.play.hit != dealt
  told = rig.read_account()
  expect rig.read_account() == told and not told.contains("In the game")
}

test "K goes round the kinds, and the arrows stop at the ends" {
  var rig = practicing_first_play(0)
  for hit in [
    "a ground ball down the first base line",
    "a line drive to right field",
    "a blooper to right field",
    "a fly ball to right field",
    "a deep drive to right field",
  ] {
    expect rig.press("K").contains(hit)
  }

  for place in ["right center", "center field", "left center", "left field"] {
    expect rig.press(left_key).contains("a deep drive to {place}")
  }

  last = rig.app.play.hit
  _ = rig.press("{left_key}123o")
  expect rig.app.play.hit == last and rig.press(right_key).contains("a deep drive to left center")
}

fn hits_dealt(seed: Int) -> List<Hit> {
  var rig = Rig.new(seed)
  ["p", "N", "k", "n"].map(key => {
    _ = rig.press(key)
    rig.app.play.hit
  })
}

test "the same seed and keys deal the same practice hits" {
  expect hits_dealt(3) == hits_dealt(3) and not hits_dealt(4).any(hit => hits_dealt(3).has(hit))
}

test "set-up keys work only at the set-up" {
  var rig = Rig.new(3)
  for _ in 0..3 { _ = rig.read_account() }
  for keys in ["", "p[ ", " ", "account", "p"] {
    _ = if keys == "account" { rig.finish_play() } else { rig.press(keys) }
    (screen, play, setup) = (rig.press(""), rig.app.play, rig.app.practice?.setup)
    for key in setup_keys {
      expect rig.press(key) == screen and rig.app.play == play and rig.app.practice?.setup == setup
    }
  }
}

// Sends the runners back and forth until the play ends, which in seed 22 makes a long account.
fn Rig.dither(edit self) -> Text {
  @run_until(3750ms)
  while @app.phase is :live {
    if @app.play.tick % 15 == 0 {
      _ = @press(if @app.play.tick % 30 == 0 { "qwe" } else { "zxc" })
    }

    @app.tick()
  }

  @finish_play()
}

test "the game's account and a try's each scroll by themselves" {
  (down, page_down, home) = ("\x1b[B", "\x1b[6~", "\x1b[H")
  var rig = Rig.new(22)
  expect rig.dither().contains("Tanaka hits")
  scrolled = rig.press(each(down.repeat(3), Text("\x1b[F")))
  expect not scrolled.contains("Tanaka hits")

  for key in ["p", down, page_down, "\t", home, "?", "?"] { _ = rig.press(key) }
  expect rig.dither().contains("Tanaka hits")
  expect not rig.press(down).contains("Tanaka hits")
  expect rig.press("p") == scrolled
  expect rig.press(home).contains("Tanaka hits")
}

test "each screen names the keys for practice that work on it" {
  var rig = Rig.new(0)
  expect keys_named(rig.press("")).contains("P practice")
  _ = rig.finish_play()
  expect keys_named(rig.press("")).contains("P practice")
  expect keys_named(rig.press("p")).starts_with(
    "[ ] play 1 2 3 runners O outs K kind Left Right direction N new hit Space swing P game"
  )

  for keys in [" ", " ", " "] {
    expect keys_named(rig.press(keys)).contains("U rewind P game")
  }

  rig.run_to_end()
  for keys in ["", " "] {
    expect keys_named(rig.press(keys)).contains("U rewind P game")
  }
}

// Opens practice, presses any keys as time passes, and leaves from wherever that got to. Returns
// the hits that were dealt.
fn Rig.practice_at_random(edit self, edit rng: random.Rng) -> List<Hit> {
  keys = setup_keys[..] + [" ", " ", " ", "u", "?", "-", "+", "t", "t", "g", "b", "q", "x", "r"]
  var hits = List<Hit>()
  expect @press("p").contains("Practice")
  for _ in 0..rng.below(25) {
    hits.push(@app.play.hit)
    screen = @press(rng.choice(keys) else panic("there are keys"))
    expect not screen.contains("…") and not screen.contains("Visitors")
    for _ in 0..rng.below(100) {
      if @app.is_moving() { @app.tick() }
    }
  }

  if @app.is_reading_guide { _ = @press("?") }
  _ = @press("p")
  hits
}

// The first hits that a seed has to deal, whether or not its game gets that far.
fn hits_to_come(seed: Int) -> List<Hit> {
  var fresh = game.Game.new(seed)
  List.filled_by(100, _ => fresh.next_play().hit)
}

test "a game goes the same with any practice, which shows no hit that's still to come" {
  seed = each(0..6)
  var rig = Rig.new(seed), undisturbed = Rig.new(seed), rng = random.new(seed), played = 0
  (this_game, next_game) = (hits_to_come(seed), hits_to_come(seed + 1))
  loop {
    if rig.app.phase is :account { played += 1 }
    hits = rig.practice_at_random(edit rng)
    expect not hits.any(hit => this_game[played..].has(hit) or next_game.has(hit))
    expect rig.press("") == undisturbed.press("")

    if rig.app.phase is :final { break }
    if rig.app.phase is :ready {
      expect rig.finish_play() == undisturbed.finish_play()
    } else {
      expect rig.press(" ") == undisturbed.press(" ")
    }
  }

  expect rig.press(" ") == undisturbed.press(" ") and rig.app.play == undisturbed.app.play
}

test "every key of practice before the first swing leaves the whole game as it would have been" {
  var rig = Rig.new(3), undisturbed = Rig.new(3)
  _ = rig.press("p")
  for key in setup_keys {
    _ = rig.press(key)
    _ = rig.read_account()
  }

  rig.run_until(2s, press: "tu ")
  expect rig.app.phase is :live and rig.press("p") == undisturbed.press("")
  while undisturbed.app.phase is :ready { expect rig.read_account() == undisturbed.read_account() }
  expect rig.press("") == undisturbed.press("") and rig.press("").contains("Seed 3 ")
}

const boone_wins =
  "Boone is home. Diaz is left on base. Haddad is left on base. 1 run, two out. That wins the game."

// The set-up of the play that won seed 135's game, opened from the final screen.
fn practicing_winning_play() -> Rig {
  var rig = before_play(135, 14, 2s)
  rig.run_until(2s, press: "t")
  _ = rig.finish_play()
  expect rig.press(" ").contains("Final score") and rig.press("p").contains("Play 14 of 14")
  rig
}

test "a try of the winning play wins in the same way, and U takes the win back" {
  var rig = practicing_winning_play()
  rig.run_until(2s, press: "t")
  told = rig.finish_play()
  expect told.contains("{boone_wins} In the game: 1 run, two out. ╰") and rig.clock() == "6.05s"

  expect rig.press("u").contains("Clock 5.05s") and rig.app.phase is :paused
  expect rig.cards_after("")[0] == "Going home"
  if each(true, false) {
    _ = rig.press(" ")
    expect rig.finish_play() == told
  } else {
    _ = rig.press("b ")
    expect not rig.finish_play().contains("wins the game")
  }
}

test "a changed set-up has no score and plays out in full, until it's changed back" {
  var rig = practicing_winning_play()
  _ = rig.press("o")
  rig.run_until(2s, press: "t")
  told = rig.finish_play()
  expect told.contains(
    "Boone is home. Diaz is safe at second. Haddad is safe at first. 1 run, nobody out. ╰"
  )
  expect rig.clock() == "10.25s"

  _ = rig.press(each(" oo", " []", " n[]"))
  rig.run_until(2s, press: "t")
  expect rig.finish_play().contains(boone_wins)
}

test "no other set-up has a score, whichever key made it" {
  var rig = practicing_winning_play()
  _ = rig.press(each("1", "2", "3", "o", "k", "n", left_key))
  expect rig.app.play.bases.runs_to_win is none

  rig = Rig.new(135)
  _ = rig.press("p")
  expect rig.app.play.bases.runs_to_win is none
}

test "a try of an earlier play needs as many runs as that play did" {
  var rig = before_play(4, 14, 2s)
  _ = rig.press("p")
  rig.run_until(2s, press: "tt")
  expect rig.finish_play()
    .contains("2 runs, one out. That wins the game. In the game: 1 run, nobody out. ╰")
  expect rig.clock() == "7.90s"
  expect rig.press("p").contains("Haddad steps up") and rig.app.runs() == 7
}
