// T, G and B, the keys that order everyone at once.
import ./rig { Rig, practicing_first_play, swung }

test "an order to everyone doesn't disturb the batter's run to first" {
  var rig = swung()
  _ = rig.press("t")
  expect rig.goals() == [1, 2, 3]
  _ = rig.press("b")
  expect rig.goals() == [1, 1, 2]
}

// In seed 0, Okafor is sent off first under a fly, which has just been caught. Ruiz is on third.
fn okafor_owing_a_tag_up() -> Rig {
  var rig = Rig.new(0)
  rig.run_until(1550ms, press: "w")
  rig.run_until(2700ms)
  expect rig.press("").contains("MUST RETURN to first")
  rig
}

test "T after a catch brings the runner home from third, and lets another get back to first" {
  var rig = okafor_owing_a_tag_up()
  _ = rig.press("t")
  expect rig.read_account()
    .contains("Ruiz is home. Okafor is safe at first. Tanaka is out. 1 run, one out.")
}

test "G after a catch doesn't stop a runner who's going back to tag up" {
  var rig = okafor_owing_a_tag_up()
  _ = rig.press("g")
  expect rig.read_account().contains("Ruiz is safe at third. Okafor is safe at first.")
}

test "a runner's own key can still give up a tag-up, to draw the throw" {
  var rig = okafor_owing_a_tag_up()
  _ = rig.press("wr")
  told = rig.read_account()
  expect told.contains("Okafor left early, and is doubled off first")
  expect told.contains("Ruiz crosses the plate! Okafor drew the defense away.")
  expect told.contains("1 run, two out.")
}

// Runs the play until the ball lands, and pauses it there.
fn Rig.pause_at_landing(edit self) {
  @run_until(Duration.from_ms(@app.play.hit.hang * 50))
  expect @app.play.bases.flight is :down and @press(" ").contains("resume")
}

const all_forced: List<Text> = ["FORCED to third", "FORCED to second", "FORCED to first"]

test "once the ball is down, T again sends the forced runners one more base" {
  var rig = Rig.new(18)
  rig.pause_at_landing()
  expect rig.cards_after("t") == all_forced
  expect rig.cards_after("t") == ["Going home", "Going to third", "Going to second"]
  expect rig.cards_after("g") == all_forced

  // The next two hits are caught, so the ball isn't down again until the fourth play.
  _ = rig.press(" ")
  _ = rig.read_account()
  for _ in 0..2 { expect rig.read_account().contains("makes the catch") }
  rig.pause_at_landing()
  expect rig.cards_after("t") == ["FORCED to home"] + all_forced
}

test "a T while the ball is in the air doesn't count as the first" {
  var rig = Rig.new(18)
  rig.run_until(500ms, press: "t")
  rig.pause_at_landing()
  expect rig.cards_after("t") == all_forced
}

const one_t_at_four =
  "Ruiz is safe at third. Okafor is safe at second. Tanaka is safe at first. No runs, nobody out."

test "T doesn't send the batter to the base that a forced teammate is making for, but it counts" {
  (keys, ending) = each(
    ("t", one_t_at_four),
    ("tt", "Ruiz is home. Okafor is safe at third. Tanaka is safe at second. 1 run, nobody out."),
  )
  var rig = Rig.new(18)
  rig.run_until(4s, press: keys)
  expect rig.read_account().contains(ending)
}

test "T doesn't send a runner to the base that a teammate is going back to, though their key does" {
  (key, ending) = each(
    ("t", "Ruiz is safe at second. Okafor is safe at first. Tanaka is out. No runs, one out."),
    ("w", "Ruiz left early, and is doubled off second"),
  )
  var rig = Rig.new(1)
  rig.run_until(500ms, press: "e")
  rig.run_until(3500ms, press: key)
  expect rig.read_account().contains(ending)
}

test "a T that U takes back isn't counted, and an earlier one still is" {
  var rig = practicing_first_play(18)
  rig.run_until(4s, press: "t")
  rig.run_until(4500ms, press: "u ")
  rig.run_until(4s, press: "t")
  expect rig.finish_play().contains(one_t_at_four)

  while rig.app.play.tick >= 101 { _ = rig.press("u") }
  expect rig.cards_after("t")[0] == "Going home"
}
