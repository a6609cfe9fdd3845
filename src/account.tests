import ./helpers { at, deep_fly, finish, grounder_to_short, scramble, set_up, single_to_left }

fn names() -> Names { ["Abe", "Bo", "Cy", "Dot"] }

fn told(play: Play) -> Text {
  (story(play, names()).map(line => line.text) + [summary(play, names())]).join("\n")
}

test "a groundout" {
  expect told(finish(set_up(grounder_to_short, 0, [3]), [])) == """
    Abe hits a ground ball to the left side.
    The shortstop picks it up.
    The shortstop throws to first for Abe (ball 1.80s, runner 2.20s).
    Abe is put out at first by the first baseman.
    Dot is safe at third. Abe is out. No runs, one out.
    """
}

test "a run that a decoy bought" {
  cues = [at(25, 2, :send), at(25, 2, :send), at(30, 0, :send)]
  expect told(finish(set_up(single_to_left, 0, [2]), cues)) == """
    Abe hits a line drive to left field.
    The left fielder picks it up.
    With no play on anyone, the left fielder relays home.
    The shortstop throws to second for Abe (ball 0.95s, runner 1.55s).
    The second baseman runs at Abe.
    Abe is tagged out at second by the second baseman.
    Cy crosses the plate! Abe drew the defense away.
    Cy is home. Abe is out. 1 run, one out.
    """
}

test "a runner who left early" {
  expect told(finish(set_up(deep_fly, 1, [1, 2]), [at(0, 2, :send), at(0, 2, :send)])) == """
    Abe hits a fly ball to center field.
    The center fielder makes the catch, and Abe is out.
    Cy turns around and makes for third.
    The center fielder throws to second for Cy (ball 2.65s, runner 4.75s).
    Cy left early, and is doubled off second by the shortstop.
    Cy is out. Bo is left on first. Abe is out. No runs, side retired.
    """
}

test "a run that's canceled by a force" {
  expect told(finish(set_up(single_to_left, 2, [3]), [at(0, 3, :send), at(40, 0, :hold)])) == """
    Abe hits a line drive to left field.
    The left fielder picks it up.
    With no play on anyone, the left fielder throws to second.
    Dot crosses the plate!
    The second baseman throws to first for Abe (ball 1.45s, runner 1.80s).
    Abe is put out at first by the first baseman.
    Dot is home, but a force for the third out cancels the run. Abe is out. No runs, side retired.
    """
}

test "the story has a line for each out and each runner who got home, and no others" {
  (start, cues) = scramble(each(0..500))
  play = finish(start, cues)
  lines = story(play, names())
  for who, name in names() {
    fate = play.bases.fate(who)
    outs = lines.count(line => line.tone is :bad and line.text.contains(name))
    runs = lines.count(line => line.text.starts_with("{name} crosses the plate"))
    expect outs == Int(fate == :out) and runs == Int(fate == :home)
    expect summary(play, names()).contains(name) == (fate is not none)
  }
}

test "every line fits under the park on the narrowest screen" {
  (start, cues) = scramble(each(0..500))
  longest_names: Names = ["Tanaka", "Okafor", "Haddad", "Tanaka"]
  for line in story(finish(start, cues), longest_names) { expect line.text.char_count() <= 78 }
}
