import ./bases { Order }
import ./helpers {
  deep_fly, give_cues, grounder_to_short, set_up, single_to_left, two_home_before_force,
}
import ./random_plays { random_play, random_play_by_turns }

fn Play.run(edit self, ticks: Int) {
  for _ in 0..ticks { @step() }
}

fn said(play: Play, who: Origin) -> Text { status(play, who).text.trim() }

test "a card says who is forced, for as long as they are" {
  var play = set_up(grounder_to_short, 0, [1, 3])
  expect said(play, 0) == "At bat" and said(play, 1) == "On first"
  play.run(10)
  expect said(play, 1) == "FORCED to second" and said(play, 3) == "On third"
  play.run(30)
  expect is_hunted(play, 1) and not is_hunted(play, 0)
  play.run(30)
  expect said(play, 1) == "OUT" and not is_hunted(play, 1)
}

test "a card follows a runner's orders, and warns of a tag-up" {
  var play = set_up(deep_fly, 0, [2])
  play.give_order(2, :send)
  play.run(30)
  expect said(play, 2) == "Going to third"
    and track(play.bases.runner(2)) == "2 ·····►············ 3"
  play.give_order(2, :turn_back)
  expect said(play, 2) == "Back to second"
  play.give_order(2, :hold)
  expect said(play, 2) == "Holding"
  play.run(60)
  expect said(play, 2) == "MUST RETURN to second"
  play.run(5)
  expect track(play.bases.runner(2)).contains("◄")
}

test "a card says that a run is waiting, has scored, or has been canceled" {
  var play = set_up(deep_fly, 0, [3])
  play.give_order(3, :send)
  play.run(85)
  expect said(play, 3) == "Waiting at the plate"

  play = set_up(single_to_left, 2, [2, 3])
  play.give_order(3, :send)
  play.run(40)
  play.give_order(0, :hold)
  play.run(45)
  expect said(play, 3) == "HOME"
  play.run(200)
  expect said(play, 3) == "Home, but no run" and said(play, 2) == "Left on base"
}

test "the fastest players are marked fast, and the slowest slow" {
  expect Player.all.filter(player => legs(player) == " (fast)") == [:ruiz, :diaz, :walsh]
  expect Player.all.filter(player => legs(player) == " (slow)") == [:boone, :haddad]
}

test "a forced runner who is sent farther shows how far" {
  var play = set_up(grounder_to_short, 0, [1])
  play.run(10)
  play.give_order(1, :send)
  expect said(play, 1) == "Going to third"
}

test "after a win, the cards say who is left on base, and whose run came too late" {
  var play = set_up(single_to_left, 0, [2, 3], runs_to_win: 1)
  play.give_order(3, :send)
  play.run(200)
  expect [3, 2, 0].map(who => said(play, who)) == ["HOME", "Left on base", "Left on base"]

  play = two_home_before_force()
  expect [3, 2, 1].map(who => said(play, who)) == ["HOME", "Home, but no run", "Left on base"]
}

// Each runner is given `order` whenever they touch a base at speed, which random orders seldom hit.
test "a runner who's said to be on a base stays until sent, turned back, forced or tagging up" {
  script = random_play(:scramble, each(0..1500))
  order = each(Order.hold, Order.turn_back)
  var play = script.start()
  while not play.is_over() {
    give_cues(edit play, script.cues)
    for who in 0..4 {
      runner = play.bases.runner(who)
      if runner.is_on_base() and runner.velocity != 0 { play.give_order(who, order) }
    }

    before = copy play
    play.step()
    for who in 0..4 {
      if not before.bases.is_running(who) or not said(before, who).starts_with("On ") { continue }
      (was, now) = (before.bases.runner(who), play.bases.runner(who))
      expect now.spot == was.spot
      expect now.goal == was.goal or play.bases.base_owed(who) is not none
    }
  }
}

test "only the winning run's card says that it's waiting, and it says HOME only of a game that's won" {
  script = random_play_by_turns(each(0..900))
  needed = each(1, 2)
  for frame in script.film(runs_to_win: needed) {
    scorers = frame.log.filter_map(each => if each.event is :scored(who) { who } else { none })
    for runs_before, who in scorers {
      card = status(frame, who)
      expected = if frame.bases.ended_by_force or runs_before >= needed {
        "Home, but no run"
      } else if runs_before + 1 < needed or frame.bases.is_won() {
        "HOME"
      } else {
        expect card.style == Style { color: :yellow, bold: true } and not frame.is_over()
        "Home, waiting on a force"
      }

      expect card.text.trim() == expected and card.text.char_count() <= width
    }
  }
}
