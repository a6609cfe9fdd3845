// What the guide says, and what keys do while it's open.
import ./rig { Rig, keys_named, setup_keys, swung, words_of }

test "80 by 24 cuts none of the guide's words" {
  var rig = Rig.new(0)
  smallest = words_of(rig.press("?"))
  rig.session.resize((80, 60))
  expect words_of(rig.press("")) == smallest and not smallest.contains("…")
}

test "the guide says when runners must advance or return, and that the winning run can wait" {
  var rig = Rig.new(0)
  words = words_of(rig.press("?"))
  expect words.contains("Must advance")
    and words.contains("Must return")
    and words.contains("home!")
  expect words.contains("The eighth run wins, but waits while a force could be the third out.")
}

test "the guide says whom the keys for everyone leave out" {
  var rig = Rig.new(0)
  words = words_of(rig.press("?"))
  expect words.contains(
    "T, G and B leave out the batter going to first, forced runners and anyone going back to tag up."
  )
  expect words.contains("Once the ball is down, T again sends the forced too.")
  expect words.contains(
    "T sends nobody to or past a base that a teammate ahead needs, except home."
  )
}

test "the guide mentions practice, and none of its keys works there" {
  var rig = Rig.new(3)
  for _ in 0..3 { _ = rig.read_account() }
  screen = rig.press(each("", "p[", "p  r"))
  guide_screen = rig.press("?")
  expect guide_screen.contains("P between plays") and guide_screen.contains("set up your own.")
  expect keys_named(guide_screen).ends_with("Space play ball - + normal speed ? guide Esc quit")

  for key in setup_keys[..] + ["p", "u"] { expect rig.press(key) == guide_screen }
  expect rig.press("?") == screen
}

test "opening the guide pauses a play, and orders are ignored until it's closed" {
  var rig = swung()
  expect rig.press("?e").contains("Must advance")
  expect rig.press(" ").contains("resume") and rig.goals() == [1, 1, 2]
}

test "H opens and closes the guide in either case, and Enter resumes the play" {
  var rig = Rig.new(3)
  rig.run_until(1s)
  expect rig.press("h").contains("Must advance")
  screen = rig.press("H")
  expect not screen.contains("Must advance") and screen.contains("Space resume")
  rig.wait(5)
  expect rig.clock() == "1.00s" and rig.press("\r").contains("Space pause")
  rig.wait(5)
  expect rig.clock() == "1.25s"
}
