// The example in README.md.
import ./rig { Rig, words_of }

// The cards say FORCED from when the ball lands until Tanaka gets to first.
const first_forced = 1550ms
const last_forced = 3800ms

fn Rig.are_all_forced(edit self) -> Bool {
  @cards_after("").all(card => card.starts_with("FORCED"))
}

test "the example leaves nearly four seconds to pause in" {
  var rig = Rig.new(19)
  expect rig.app.names() == ["Tanaka", "Okafor", "Ruiz", ""]
  rig.run_until(first_forced - 50ms)
  expect not rig.are_all_forced()

  // At the normal speed, this is 3.9 seconds.
  rig.wait(46)
  expect rig.clock() == "3.80s" and rig.are_all_forced()
  rig.wait(1)
  expect not rig.are_all_forced()
}

test "the example gives its account whenever the pause comes, and without the Q Ruiz is out" {
  var rig = Rig.new(19)
  rig.run_until(first_forced + 50ms * each(0..=(last_forced - first_forced).ms() / 50))
  expect rig.are_all_forced()
  var without_decoy = Rig.showing(rig.app)

  _ = rig.press(" eq ")
  told = rig.finish_play()
  expect told.contains(words_of("""
    0.00s Tanaka hits a line drive to left field.
    2.45s The left fielder picks it up.
    3.45s With no play on anyone, the left fielder relays home.
    5.75s The shortstop throws to second for Tanaka (ball 1.10s, runner 1.55s).
    6.95s The second baseman runs at Tanaka.
    7.20s Tanaka is tagged out at second by the second baseman.
    8.35s Ruiz crosses the plate! Tanaka drew the defense away.
    """))
  expect told.contains("Ruiz is home. Okafor is safe at second. Tanaka is out. 1 run, one out.")

  _ = without_decoy.press(" e ")
  instead = without_decoy.finish_play()
  expect instead.contains("The shortstop throws home for Ruiz") and instead.contains("Ruiz is out.")
}
