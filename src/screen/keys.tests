// The keys that order a runner, pause and set the speed.
import random
import /src/app { App }
import /src/bases { Order }
import ./rig { Rig, card_of, swung, words_of }

test "nothing moves, and orders are ignored, until the swing" {
  var rig = Rig.new(1)
  expect rig.press("t").contains("Tanaka steps up")
  rig.wait(5)
  expect rig.app.play.tick == 0 and rig.goals() == [1, 1, 2]
  expect rig.press(" ").contains("Tanaka hits")
  rig.wait(5)
  expect rig.app.play.tick == 5
}

test "each runner answers to a column of keys, in either case" {
  var rig = swung()
  _ = rig.press("qWee")
  expect rig.goals() == [2, 2, 4]
  _ = rig.press("sc")
  expect rig.goals() == [2, 1, 2]
}

// As in README.md: the batter, first, second, third and everyone.
const key_rows: [(Order, Str); 3] = [(:send, "qwert"), (:hold, "asdfg"), (:turn_back, "zxcvb")]

test "every letter gives just the order that the README lists for it, and to just that runner" {
  // Runners are on third and one other base, and either stand there or are on their way.
  other_base = each(1, 2)
  seed = List.filled_by(20, seed => seed).first_where(seed => {
    players = App.new(seed).game.offense.players()
    players[3] is not none and players[other_base] is not none
  }) else panic("no such game")

  var rig = Rig.new(seed)
  _ = rig.press(each(" ", " t"))
  rig.wait(2)
  start = rig.app
  for letter in "abcdefgijklmnopqrstuvwxyz".bytes {
    var expected = copy start
    for (order, row) in key_rows {
      column = row.bytes.find(letter) else continue
      if column == 4 {
        expected.give_order_to_all(order)
      } else {
        expected.give_order(column, order)
      }
    }

    for key in [Char(letter), Char(letter).upper_ascii()] {
      rig.app = start
      _ = rig.press("{key}")
      expect rig.app.play.bases == expected.play.bases and rig.app.phase is :live
    }
  }
}

test "the guide and the cards show the keys that work" {
  var rig = swung()
  cards = rig.press("")
  for keys in [
    "Q send  A hold  Z back",
    "W send  S hold  X back",
    "E send  D hold  C back",
    "T send  G hold  B back",
  ] {
    expect cards.contains(keys)
  }

  guide_words = words_of(rig.press("?"))
  for row in ["Batter 1st 2nd 3rd All", "Send Q W E R T", "Hold A S D F G", "Back Z X C V B"] {
    expect guide_words.contains(row)
  }
}

test "a pause stops the clock, but not the orders" {
  var rig = swung()
  expect rig.press(" e").contains("resume")
  rig.wait(5)
  expect rig.app.play.tick == 0 and rig.goals() == [1, 1, 3]
}

test "the pace has three settings" {
  var rig = Rig.new(1)
  expect rig.press("---").contains("slow speed") and rig.press("+++").contains("full speed")
}

test "each pace has its own length of tick, and full speed is twenty to the second" {
  (keys, tick) = each(("-", 140ms), ("", 85ms), ("+", 50ms), ("=", 50ms))
  var rig = swung()
  _ = rig.press(keys)
  for _ in 0..tick.ms() * 2 {
    rig.session.advance(5ms)
    _ = rig.press("")
  }

  expect rig.app.play.tick == 10
}

test "the game waits while the terminal is too small" {
  var rig = swung()
  rig.session.resize(each((60, 20), (79, 24), (80, 23)))
  expect rig.press("").contains("at least 80 by 24")
  rig.wait(5)
  expect rig.app.play.tick == 0
}

test "keys that are typed while the terminal is too small do nothing, then or later" {
  var rig = Rig.new(3)
  rig.run_until(1s)
  screen = rig.press("")
  rig.session.resize((79, 24))
  _ = rig.press("R ?P")
  rig.wait(20)

  rig.session.resize((80, 24))
  expect rig.press("") == screen and rig.clock() == "1.00s"
  rig.wait(5)
  expect rig.clock() == "1.25s" and card_of(rig.press(""), "Ruiz") == "On third"
}

test "mashing keys gets through a game, and nothing on the screen is cut short" {
  seed = each(0..4)
  var rig = Rig.new(seed), rng = random.new(seed)
  while rig.app.phase is not :final {
    key = rng.choice("qwertasdfgzxcvb   ?".char_list()) else panic("there are keys")
    expect not rig.press("{key}").contains("…")
    for _ in 0..10 {
      if rig.app.is_moving() { rig.app.tick() }
    }
  }
}
