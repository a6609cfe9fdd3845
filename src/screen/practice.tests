// Going into practice and out again, which leaves the game as it was.
import random
import /src/app { Phase }
import /src/game { Game }
import /src/hit { Hit }
import ./rig { Rig, board, keys_named, practicing_first_play, setup_keys, swung, words_of }

test "a play can be tried again, and the game goes on from how it really went" {
  var rig = Rig.new(0)
  _ = rig.finish_play()
  own_account = rig.press("")
  setup = rig.press(each("p", "P"))
  expect setup.contains("Tanaka is up with nobody out: a deep drive to right field.")
  expect words_of(setup.lines()[0]) == "Everybody Keep Running Practice Play 1 of 1 Outs ○○○"

  rig.run_until(2700ms)
  expect rig.press("r").contains("Clock 2.70s")
  expect rig.finish_play().contains(
    "Ruiz is home. Okafor is safe at first. Tanaka is out. 1 run, one out. In the game: No runs, one out."
  )
  if each(true, false) { expect rig.press(" ") == setup }
  expect rig.press("p") == own_account

  expect rig.press(" ").contains(board(0, 7, 1))
  expect rig.app.names() == ["Boone", "Okafor", "", "Ruiz"]
  expect rig.press(" ").contains("Boone hits a blooper to center field.")
}

test "between plays, practice opens on the last one, and not on the coming one" {
  var rig = practicing_first_play(0)
  setup = rig.press("")
  expect rig.press("p ").contains("Boone steps up") and rig.press("p") == setup
}

test "before the first swing, practice has the coming situation and a hit of its own" {
  var rig = Rig.new(3)
  coming = rig.app.play.hit
  expect rig.press("p").contains("Tanaka is up with nobody out")
  expect rig.app.names() == ["Tanaka", "Okafor", "", "Ruiz"] and rig.app.play.hit != coming

  setup = rig.press("")
  expect rig.press(each("[", "]")) == setup and not setup.contains("Play ")
  expect not rig.finish_play().contains("In the game")
}

test "P does nothing from the game's swing until its account" {
  var rig = swung()
  match each(Phase.live, Phase.paused, Phase.dead(0)) {
    :paused => _ = rig.press(" ")
    :dead(_) => rig.run_to_end()
    else => {}
  }

  screen = rig.press("")
  expect rig.press("p") == screen and not screen.contains("practice")
}

test "practice starts at the game's speed, and leaves it as it was" {
  var rig = Rig.new(0)
  expect rig.press("+p").contains("full speed") and rig.press("--").contains("slow speed")
  expect rig.press("p").contains("full speed")
}

test "each screen names the keys for practice that work on it" {
  var rig = Rig.new(0)
  expect keys_named(rig.press("")).contains("P practice")
  _ = rig.finish_play()
  expect keys_named(rig.press("")).contains("P practice")
  expect keys_named(rig.press("p")).starts_with(
    "[ ] play 1 2 3 runners O outs K kind Left Right direction N new hit Space swing P game"
  )

  for keys in [" ", " ", " "] {
    expect keys_named(rig.press(keys)).contains("U rewind P game")
  }

  rig.run_to_end()
  for keys in ["", " "] {
    expect keys_named(rig.press(keys)).contains("U rewind P game")
  }
}

// Sends the runners back and forth until the play ends, which in seed 22 makes a long account.
fn Rig.dither(edit self) -> Text {
  @run_until(3750ms)
  while @app.phase is :live {
    if @app.play.tick % 15 == 0 {
      _ = @press(if @app.play.tick % 30 == 0 { "qwe" } else { "zxc" })
    }

    @app.tick()
  }

  @finish_play()
}

test "the game's account and a try's each scroll by themselves" {
  (down, page_down, home) = ("\x1b[B", "\x1b[6~", "\x1b[H")
  var rig = Rig.new(22)
  expect rig.dither().contains("Tanaka hits")
  scrolled = rig.press(each(down.repeat(3), Text("\x1b[F")))
  expect not scrolled.contains("Tanaka hits")

  for key in ["p", down, page_down, "\t", home, "?", "?"] { _ = rig.press(key) }
  expect rig.dither().contains("Tanaka hits")
  expect not rig.press(down).contains("Tanaka hits")
  expect rig.press("p") == scrolled
  expect rig.press(home).contains("Tanaka hits")
}

// Opens practice, presses any keys as time passes, and leaves from wherever that got to. Returns
// the hits that were dealt.
fn Rig.practice_at_random(edit self, edit rng: random.Rng) -> List<Hit> {
  keys = setup_keys[..] + [" ", " ", " ", "u", "?", "-", "+", "t", "t", "g", "b", "q", "x", "r"]
  var hits = List<Hit>()
  expect @press("p").contains("Practice")
  for _ in 0..rng.below(25) {
    hits.push(@app.play.hit)
    screen = @press(rng.choice(keys) else panic("there are keys"))
    expect not screen.contains("…") and not screen.contains("Visitors")
    for _ in 0..rng.below(100) {
      if @app.is_moving() { @app.tick() }
    }
  }

  if @app.is_reading_guide { _ = @press("?") }
  _ = @press("p")
  hits
}

// The first hits that a seed has to deal, whether or not its game gets that far.
fn hits_to_come(seed: Int) -> List<Hit> {
  var fresh = Game.new(seed)
  List.filled_by(100, _ => fresh.next_play().hit)
}

test "a game goes the same with any practice, which shows no hit that's still to come" {
  seed = each(0..6)
  var rig = Rig.new(seed), undisturbed = Rig.new(seed), rng = random.new(seed), played = 0
  (this_game, next_game) = (hits_to_come(seed), hits_to_come(seed + 1))
  loop {
    if rig.app.phase is :account { played += 1 }
    hits = rig.practice_at_random(edit rng)
    expect not hits.any(hit => this_game[played..].has(hit) or next_game.has(hit))
    expect rig.press("") == undisturbed.press("")

    if rig.app.phase is :final { break }
    if rig.app.phase is :ready {
      expect rig.finish_play() == undisturbed.finish_play()
    } else {
      expect rig.press(" ") == undisturbed.press(" ")
    }
  }

  expect rig.press(" ") == undisturbed.press(" ") and rig.app.play == undisturbed.app.play
}

test "every key of practice before the first swing leaves the whole game as it would have been" {
  var rig = Rig.new(3), undisturbed = Rig.new(3)
  _ = rig.press("p")
  for key in setup_keys {
    _ = rig.press(key)
    _ = rig.read_account()
  }

  rig.run_until(2s, press: "tu ")
  expect rig.app.phase is :live and rig.press("p") == undisturbed.press("")
  while undisturbed.app.phase is :ready { expect rig.read_account() == undisturbed.read_account() }
  expect rig.press("") == undisturbed.press("") and rig.press("").contains("Seed 3 ")
}
