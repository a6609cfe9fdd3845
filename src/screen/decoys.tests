// Whom the fielders are shown to be after, and who is credited with drawing them away from a run.
import ./rig { Rig, words_of }

// The account of the game's nth play, if no order is ever given.
fn untouched_account(seed: Int, nth: Int) -> Text {
  var rig = Rig.new(seed)
  for _ in 1..nth { _ = rig.read_account() }
  rig.read_account()
}

test "a routine force isn't called a decoy" {
  told = untouched_account(3, 2)
  expect told.contains("7.15s Ruiz crosses the plate!") and told.contains("Ruiz is home.")
  expect not told.contains("drew the defense away")
}

test "nobody gets the credit for a run that's canceled" {
  told = untouched_account(7, 3)
  expect told.contains(
    "Ruiz is home, but a force for the third out cancels the run. Okafor is out. Tanaka is out. Novak is left on base. No runs, side retired."
  )
  expect not told.contains("drew the defense away")
}

// The first play's line for Ruiz's run, with its time.
fn ruiz_scores(seed: Int, cues: [(Duration, Str)]) -> Text {
  var rig = Rig.new(seed)
  for (time, keys) in cues { rig.run_until(time, press: keys) }
  _ = rig.finish_play()
  line = rig.press("").lines().first_where(line => line.contains("Ruiz crosses"))
  words_of(line else panic("he didn't score"))
}

test "a chase that began over four seconds before a run still drew the defense away" {
  expect ruiz_scores(117, [(4s, "q"), (4500ms, "e")])
    == "8.10s Ruiz crosses the plate! Tanaka drew the defense away."
}

test "nobody drew the defense away from a scorer who was still being chased" {
  expect ruiz_scores(409, [(100ms, "r"), (3s, "f"), (11_200ms, "t")])
    == "11.90s Ruiz crosses the plate!"
}

test "a throw draws the defense away until it's caught" {
  expect ruiz_scores(3967, [(4s, "w"), (5500ms, "r")])
    == "9.10s Ruiz crosses the plate! Okafor drew the defense away."
}

// In seed 56638, the fielders go after Tanaka, Ruiz and Okafor in turn.
fn three_pursuits() -> Rig {
  var rig = Rig.new(56_638)
  rig.start_filming()
  for (time, key) in [(1s, "t"), (3s, "t"), (3500ms, "v"), (7500ms, "r")] {
    rig.run_until(time, press: key)
  }

  rig
}

test "nobody gets the credit if the scorer was chased until exactly four seconds before the run" {
  var rig = three_pursuits()
  told = rig.finish_play()
  expect told.contains("Ruiz is home. Okafor is out. Tanaka is out. 1 run, two out. ╰")
  expect rig.press("").lines().map(line => words_of(line)).has("9.75s Ruiz crosses the plate!")
}

// Whose cards have the mark of the runner that the fielders are after.
fn marked(screen: Str) -> Text {
  rows = screen.lines().filter(row => row.contains("◄ ball"))
  names = ["Tanaka", "Okafor", "Ruiz"].filter(name => rows.any(row => row.contains(name)))
  if names.is_empty() { "nobody" } else { names.join(" ") }
}

// The catcher takes a throw for Ruiz at 3.75s, and doesn't set off until 4.00s.
test "a card is marked while the fielders are after its runner, with no break at a catch" {
  var rig = three_pursuits()
  rig.run_to_end()
  expect rig.changes(screen => marked(screen))
    == ["1.00s Tanaka", "2.25s nobody", "2.50s Ruiz", "5.75s Okafor", "10.00s nobody"]
}
