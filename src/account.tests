import ./ball { Plan, Toss }
import ./field
import ./helpers {
  at, deep_fly, finish, grounder_to_short, set_up, single_to_left, two_home_before_force,
}
import ./hit { Hit }
import ./random_plays { Family, random_play, random_play_by_turns }

fn names() -> Names { ["Abe", "Bo", "Cy", "Dot"] }

fn told(play: Play) -> Text {
  (story(play, names()).map(line => line.text) + [summary(play, names())]).join("\n")
}

test "a groundout" {
  expect told(finish(set_up(grounder_to_short, 0, [3]), [])) == """
    Abe hits a ground ball to the left side.
    The shortstop picks it up.
    The shortstop throws to first for Abe (ball 1.80s, runner 2.20s).
    Abe is put out at first by the first baseman.
    Dot is safe at third. Abe is out. No runs, one out.
    """
}

test "a run that a decoy bought" {
  cues = [at(25, 2, :send), at(25, 2, :send), at(30, 0, :send)]
  expect told(finish(set_up(single_to_left, 0, [2]), cues)) == """
    Abe hits a line drive to left field.
    The left fielder picks it up.
    With no play on anyone, the left fielder relays home.
    The shortstop throws to second for Abe (ball 0.95s, runner 1.55s).
    The second baseman runs at Abe.
    Abe is tagged out at second by the second baseman.
    Cy crosses the plate! Abe drew the defense away.
    Cy is home. Abe is out. 1 run, one out.
    """
}

test "a runner who left early" {
  expect told(finish(set_up(deep_fly, 1, [1, 2]), [at(0, 2, :send), at(0, 2, :send)])) == """
    Abe hits a fly ball to center field.
    The center fielder makes the catch, and Abe is out.
    Cy turns around and makes for third.
    The center fielder throws to second for Cy (ball 2.65s, runner 4.75s).
    Cy left early, and is doubled off second by the shortstop.
    Cy is out. Bo is left on base. Abe is out. No runs, side retired.
    """
}

test "a run that's canceled by a force" {
  expect told(finish(set_up(single_to_left, 2, [3]), [at(0, 3, :send), at(40, 0, :hold)])) == """
    Abe hits a line drive to left field.
    The left fielder picks it up.
    With no play on anyone, the left fielder throws to second.
    Dot crosses the plate!
    The second baseman throws to first for Abe (ball 1.45s, runner 1.80s).
    Abe is put out at first by the first baseman.
    Dot is home, but a force for the third out cancels the run. Abe is out. No runs, side retired.
    """
}

test "a batter who's still short of first at the third out isn't said to be there" {
  play = finish(set_up(grounder_to_short, 2, [1]), [])
  expect play.bases.runner(0).spot < 9000
  expect summary(play, names()) == "Bo is out. Abe is left on base. No runs, side retired."
}

test "a sacrifice fly that ends while the relay still has the ball" {
  drive = Hit { kind: :drive, angle: -32.0, carry: 330.0, hang: 60, roll: 2.6 }
  play = finish(set_up(drive, 0, [3]), [at(60, 3, :send)])
  expect play.ball is :held(grip) and grip.by is :shortstop
  expect told(play) == """
    Abe hits a deep drive to left field.
    The left fielder makes the catch, and Abe is out.
    With no play on anyone, the left fielder relays to second.
    The shortstop winds up for a throw that's never made.
    Dot crosses the plate!
    Dot is home. Abe is out. 1 run, one out.
    """
}

test "while the play goes on, a throw is told as soon as its wind-up starts" {
  var play = set_up(grounder_to_short, 0, [])
  while not (play.ball is :held(grip) and grip.plan is :wind_up(_)) { play.step() }
  expect story(play, names()).last()?.text
    == "The shortstop throws to first for Abe (ball 1.80s, runner 2.20s)."
}

test "the story has a line for each out and each runner who got home, and no others" {
  play = random_play(:scramble, each(0..500)).ending()
  lines = story(play, names())
  for who, name in names() {
    fate = play.bases.fate(who)
    outs = lines.count(line => line.tone is :bad and line.text.contains(name))
    runs = lines.count(line => line.text.starts_with("{name} crosses the plate"))
    expect outs == Int(fate == :out) and runs == Int(fate == :home)
    expect summary(play, names()).contains(name) == (fate is not none)
  }
}

test "every line fits under the park on the narrowest screen" {
  play = random_play(:scramble, each(0..500)).ending()
  longest_names: Names = ["Tanaka", "Okafor", "Haddad", "Tanaka"]
  for line in story(play, longest_names) { expect line.text.char_count() <= 78 }
}

fn call(out: Out) -> Text { sentence(:put_out(:catcher, 1, out), names()) }

test call {
  :forced(1)      => "Bo is put out at first by the catcher."
  :forced(2)      => "Bo is forced out at second by the catcher."
  :forced(3)      => "Bo is forced out at third by the catcher."
  :forced(4)      => "Bo is forced out at home by the catcher."
  :doubled_off(1) => "Bo left early, and is doubled off first by the catcher."
  :doubled_off(3) => "Bo left early, and is doubled off third by the catcher."
  :tagged(4500)   => "Bo is tagged out between home and first by the catcher."
  :tagged(10_125) => "Bo is tagged out at first by the catcher."
  :tagged(10_126) => "Bo is tagged out between first and second by the catcher."
  :tagged(16_874) => "Bo is tagged out between first and second by the catcher."
  :tagged(16_875) => "Bo is tagged out at second by the catcher."
  :tagged(22_500) => "Bo is tagged out between second and third by the catcher."
  :tagged(31_500) => "Bo is tagged out between third and home by the catcher."
  :tagged(35_900) => "Bo is tagged out at home by the catcher."
}

test "a fielder who runs the ball to a base is said to race the runner there" {
  race = Race { who: 3, base: 4, ball_time: 5, runner_time: 30 }
  expect sentence(:carried(:catcher, race), names())
    == "the catcher races Dot home (ball 0.25s, runner 1.50s)."
}

const base_words = ["home", "first", "second", "third", "home"]

// Whether a line about an out names the place where it was made, going only by its words and by
// where the ball and the runner were at that time.
fn is_placed_right(text: Str, frame: Play, who: Origin) -> Bool {
  spot = frame.bases.runner(who).spot
  [0, 1, 2, 3, 4].any(base => {
    word = base_words[base]
    if text.contains("tagged out at {word} ") {
      return (spot - base * 9000).abs() <= 1125 or (word == "home" and spot >= 34_875)
    }

    if base < 4 and text.contains("between {word} and {base_words[base + 1]} ") {
      return base * 9000 < spot < (base + 1) * 9000
    }

    (text.contains(" out at {word} ") or text.contains("doubled off {word} "))
      and frame.ball_point().distance_to(field.base_point(base)) <= 4.0
  })
}

test "each out, run and turn is told at the time and the place where it happened" {
  frames = random_play(:scramble, each(0..500)).film()
  lines = story(frames[frames.size - 1], names())
  for who, name in names() {
    var heading = 0
    for frame in frames[1..] {
      (before, after) = (frames[frame.tick - 1].bases.entries[who], frame.bases.entries[who])
      told_now = lines.filter(line => line.tick == frame.tick).map(line => line.text)
      if before.status is :running
          and after.status is :out
          and frame.bases.flight == frames[frame.tick - 1].bases.flight {
        expect told_now.any(text => text.starts_with(name) and is_placed_right(text, frame, who))
      }

      expect told_now.any(text => text.starts_with("{name} crosses the plate"))
        == (before.status is :running and after.status is :home)

      stride = after.runner.spot - before.runner.spot
      is_between_bases = after.runner.spot % 9000 != 0
      turns = told_now.filter(text => text.starts_with("{name} turns around"))
      if is_between_bases and stride * heading < 0 {
        toward = base_words[after.runner.spot / 9000 + Int(stride > 0)]
        expect turns == ["{name} turns around and makes for {toward}."]
      } else {
        expect turns.is_empty()
      }

      if not is_between_bases { heading = 0 } else if stride != 0 { heading = stride.sign() }
    }
  }
}

type Touch = gathered(Position) | threw(Position)

// Going by the words alone, who gathered the batted ball, and then who threw it.
fn touches_told(lines: [Line]) -> List<Touch> {
  var touches = List<Touch>()
  for line in lines {
    text = line.text.lower_ascii()
    for by in Position.all {
      if ["picks it up", "makes the catch"].any(words => text.contains("{by.title} {words}")) {
        touches.push(:gathered(by))
      }

      if ["throws", "relays"].any(word => text.contains("{by.title} {word}")) {
        touches.push(:threw(by))
      }
    }
  }

  touches
}

// The same, going by the ball.
fn touches_seen(frames: [Play]) -> List<Touch> {
  frames[1..].filter_map(frame => match (frames[frame.tick - 1].ball, frame.ball) {
    (:batted(_), :held(grip)) => Touch.gathered(grip.by)
    (:held(grip), :thrown(_)) => Touch.threw(grip.by)
    else => none
  })
}

test "the account has each pickup, catch and throw that was made, in order, and no others" {
  frames = random_play(each(Family.scramble, Family.dash_from_third), each(0..500)).film()
  expect touches_told(story(frames[frames.size - 1], names())) == touches_seen(frames)
}

// Who gets the credit for Dot's run at tick 200, after the fielders chased these runners, each for
// `lasting` ticks. Everyone is forced before the tick `forced_until`.
fn credited(chases: [(Size, Origin)], forced_until: Size = 0, lasting: Size = 0) -> Origin? {
  pursuits = chases.map(((from, who)) => {
    Pursuit { who, was_forced: from < forced_until, from, until: from + lasting }
  })

  decoy(pursuits, 3, 200)
}

test "a decoy is the last teammate that the fielders went after while the run was on its way" {
  expect credited([]) is none and credited([(119, 0)]) is none
  expect credited([(120, 0)]) == 0 and credited([(130, 0), (150, 1)]) == 1
  expect credited([(130, 3), (150, 1)]) is none
}

test "any part of a chase counts if it's in the four seconds before the run, and none after it" {
  expect credited([(100, 0)], lasting: 19) is none and credited([(100, 0)], lasting: 20) == 0
  expect credited([(100, 3), (150, 1)], lasting: 19) == 1
  expect credited([(100, 3), (150, 1)], lasting: 20) is none
  expect credited([(199, 0)], lasting: 20) == 0 and credited([(200, 0)], lasting: 20) is none
}

test "a forced teammate is no decoy, and there's none if the fielders went after a forced scorer" {
  expect credited([(130, 0)], forced_until: 140) is none
  expect credited([(130, 0), (150, 0)], forced_until: 140) == 0
  expect credited([(130, 3), (150, 0)], forced_until: 140) is none
}

// The runner that the fielders are after as this tick ends, and how, going by the ball and the log.
// A race may be untold, so for that it has to ask the play.
fn pursuit_in(frame: Play) -> (Origin, Plan)? {
  match frame.ball {
    :held(Grip { plan: :chase, .. }) => {
      latest = frame.log.last_where(each => each.event is :chased(_, _))
      some(:chased(_, who)) = latest?.event else panic("every chase is told")
      (who, :chase)
    }
    :held(Grip { plan: :carry(base), .. }) => (try frame.quarry(), :carry(base))
    :held(Grip { plan: :wind_up(throw), .. }) | :thrown(Toss { throw, .. }) => {
      latest = frame.log.last_where(each => each.event is :threw(_, _, _, _))
      if latest?.event is some(:threw(_, _, _, some(race))) {
        (race.who, :wind_up(throw))
      } else {
        none
      }
    }
    else => none
  }
}

// For each tick of the four seconds before `run`, the runner that the fielders were after, and
// whether the runners behind were forcing them on when that chase, race or throw began. One that
// was under way as a tick ended lasted into the next.
fn pursued(frames: [Play], run: Size) -> List<(Origin, Bool)> {
  frames[max(run - 81, 0)..run].filter_map(frame => {
    (who, _) = try pursuit_in(frame)
    var began = frame.tick
    while pursuit_in(frames[began - 1]) == pursuit_in(frame) { began -= 1 }

    entries = frames[began].bases.entries
    is_pushed = entries[..who].all(entry => entry.status is :running)
    (who, is_pushed and entries[who].runner.spot < (who + 1) * 9000)
  })
}

test "a play's pursuits cover just the ticks in which the fielders were after each runner" {
  frames = random_play(each(Family.scramble, Family.late_break), each(0..500)).film()
  pursuits = frames[frames.size - 1].pursuits()
  for frame in frames[..frames.size - 1] {
    covering = pursuits.filter(each => each.from <= frame.tick < each.until)
    (who, _) = pursuit_in(frame) else {
      expect covering.is_empty()
      continue
    }

    is_new = pursuit_in(frames[frame.tick - 1]) != pursuit_in(frame)
    expect covering is [pursuit] and pursuit.who == who and (pursuit.from == frame.tick) == is_new
  }
}

test "a race that's told begins a pursuit of its runner" {
  play = random_play(each(Family.scramble, Family.late_break), each(0..500)).ending()
  for happening in play.log {
    :carried(_, race) = happening.event else continue
    expect play.pursuits().any(each => each.who == race.who and each.from == happening.tick)
  }
}

test "a fielder who goes on to race another runner to the same base is after them, untold" {
  play = random_play(:scramble, 2858).ending()
  expect told(play).contains("races Cy to third") and not told(play).contains("races Dot")
  expect play.pursuits()[..2].map(each => (each.who, each.was_forced)) == [(2, true), (3, false)]
}

test "a run that counts is credited to the last unforced teammate who was pursued, and no other is" {
  family = each(Family.scramble, Family.free_for_all, Family.late_break)
  frames = random_play(family, each(0..500)).film()
  play = frames[frames.size - 1]
  lines = story(play, names())
  for index, happening in play.log {
    text = lines[index + 1].text
    :scored(scorer) = happening.event else {
      expect not text.contains("drew")
      continue
    }

    var expected = "{names()[scorer]} crosses the plate!"
    quarries = pursued(frames, happening.tick)
    if play.bases.runs() > 0
        and quarries.all(((who, _)) => who != scorer)
        and quarries.last_where(((_, was_forced)) => not was_forced) is some((who, _)) {
      expected.add(" {names()[who]} drew the defense away.")
    }

    expect text == expected
  }
}

test "the summary ends with the runs and outs" {
  script = random_play(:scramble, each(0..500))
  text = summary(script.ending(), names())
  runs = ["No runs", "1 run", "2 runs", "3 runs", "4 runs"][text.count(" is home.")]
  outs = ["nobody out", "one out", "two out", "side retired"][script.outs + text.count(" is out.")]
  expect text.ends_with(" {runs}, {outs}.")
}

test "the summary names the base that each runner is standing on, and none after a third out" {
  script = random_play(:scramble, each(0..500))
  play = if each(true, false) { script.ending() } else { finish(script.start(), []) }
  sentences = summary(play, names()).split_text(". ")
  for who, name in names() {
    if not play.bases.is_running(who) { continue }
    said = sentences.filter(sentence => sentence.contains(name))
    spot = play.bases.runner(who).spot
    if play.bases.outs == 3 {
      expect said == ["{name} is left on base"]
    } else {
      expect spot % 9000 == 0 and said == ["{name} is safe at {base_words[spot / 9000]}"]
    }
  }
}

test "a chase names the runner who is chased" {
  expect sentence(:chased(:third, 2), names()) == "the third baseman runs at Cy."
}

test "a winning run" {
  play = finish(set_up(single_to_left, 1, [3], runs_to_win: 1), [at(0, 3, :send), at(0, 0, :send)])
  expect summary(play, names())
    == "Dot is home. Abe is left on base. 1 run, one out. That wins the game."
  expect outcome(play.bases) == "1 run, one out."
}

test "a run that would have won is told just as any other that a force cancels" {
  cues = [at(0, 3, :send), at(40, 0, :hold)]
  play = finish(set_up(single_to_left, 2, [3], runs_to_win: 1), cues)
  expect told(play) == told(finish(set_up(single_to_left, 2, [3]), cues))
  expect told(play).contains("cancels the run")
}

test "a runner who follows the winning run home while it waits on a force" {
  expect told(two_home_before_force()) == """
    Abe hits a deep drive to left center.
    Dot crosses the plate!
    The center fielder picks it up.
    With no play on anyone, the center fielder relays to third.
    Cy crosses the plate!
    Dot is home. Cy is home, but after the winning run. Bo is left on base. Abe is left on base. 1 run, two out. That wins the game.
    """
}

test "a play that could win has just the throws that were made, and says so only if it won" {
  script = random_play_by_turns(each(0..1500))
  frames = script.film(runs_to_win: 1)
  play = frames[frames.size - 1]
  lines = story(play, names())
  expect touches_told(lines) == touches_seen(frames)
  expect lines.count(line => line.text.contains("drew the defense")) <= play.bases.runs()

  text = summary(play, names())
  if play.bases.runs() == 0 {
    expect told(play) == told(script.ending())
    return
  }

  expect text.ends_with(" 1 run, {outs_phrase(play.bases.outs)}. That wins the game.")
  expect text.count(" is home.") == 1
  for who, name in names() {
    expect text.contains("{name} is left on base.") == play.bases.is_running(who)
  }
}
