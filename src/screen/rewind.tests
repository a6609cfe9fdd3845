// U, which goes back a second in a try.
import /src/account
import ./rig { Rig, practicing_first_play }

test "U goes back a second and pauses, and forgets an order that was given at that moment" {
  var straight = practicing_first_play(0)
  straight.run_until(2700ms, press: "r")
  told = straight.finish_play()

  var rig = practicing_first_play(0)
  rig.run_until(2s, press: "r")
  rig.run_until(3s)
  expect rig.press(each(" u", "U")).contains("Clock 2.00s   Outs ○○○")
  expect rig.app.phase is :paused and rig.app.play.bases.flight is :in_air
  expect rig.cards_after("")[0] == "On third"

  _ = rig.press(" ")
  rig.run_until(2700ms, press: "r")
  expect rig.finish_play() == told
  expect told.contains("Ruiz is home. Okafor is safe at first. Tanaka is out. 1 run, one out.")
  expect not told.contains("turns around")

  end = rig.app.play.tick
  expect rig.press("u").contains("Clock {account.seconds(end - 20)}") and rig.app.phase is :paused
  expect rig.press("u".repeat(end / 20 + 2)).contains("Clock 0.00s") and rig.app.phase is :paused
}

test "an order from before the moment that U goes back to stands" {
  var rig = practicing_first_play(0)
  rig.run_until(1950ms, press: "r")
  rig.run_until(3s)
  expect rig.cards_after("u")[0] == "Going home"
}

test "U at the very start forgets the orders that were given there" {
  var rig = practicing_first_play(0)
  expect rig.cards_after(" r")[0] == "Going home" and rig.cards_after("u")[0] == "On third"
}

test "U does nothing in the game, or at the set-up" {
  var rig = Rig.new(0)
  for keys in ["", " ", " ", " "] {
    screen = rig.press(keys)
    expect rig.press("u") == screen and not screen.contains("rewind")
    rig.wait(30)
  }

  _ = rig.finish_play()
  for keys in ["", "p"] {
    screen = rig.press(keys)
    expect rig.press("u") == screen and not screen.contains("rewind")
  }
}
