// Stopping dead on a base.
import ./rig { Rig }

// In seed 34, Okafor is on his way to third, and will touch second at 5.90s.
fn rounding_second() -> Rig {
  var rig = Rig.new(34)
  rig.run_until(500ms, press: "w")
  rig.run_until(3500ms, press: "s")
  rig.run_until(5150ms, press: "ww")
  rig
}

test "a runner who's held or turned back just as he touches a base stays on it" {
  var rig = rounding_second()
  rig.run_until(each(5850ms, 5900ms), press: each("s", "g", "x", "b"))
  rig.run_until(5950ms)
  while rig.app.phase is :live {
    expect rig.app.play.bases.runner(1).spot == 18_000 and rig.cards_after("")[1] == "On second"
    rig.app.tick()
  }

  expect rig.clock() == "6.70s"
  expect rig.finish_play().contains(
    "Ruiz is safe at third. Okafor is safe at second. Tanaka is safe at first. No runs, nobody out."
  )
}

test "a runner who's held just past a base still takes time to stop" {
  var rig = rounding_second()
  rig.run_until(5950ms, press: "s")
  expect rig.finish_play().contains("7.50s Okafor is tagged out at second by the shortstop.")
}
