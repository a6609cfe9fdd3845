// How the cards and the account are laid out. The tests of each rule are in screen/, by subject.
import ./helpers { at, deep_fly, finish, set_up }
import ./random_plays { random_play }
import ./screen/rig { Rig, swung }

test "each card has its runner's key, name and legs, lead runner first" {
  var rig = swung()
  (_, from_lead) = rig.press("").cut_text(" E  Ruiz (fast)")
  (_, from_trailing) = (from_lead else "").cut_text(" W  Okafor\n")
  expect (from_trailing else "").contains(" Q  Tanaka\n")
}

test "the latest of the story is under the park, and the account has all of it, with its times" {
  var rig = Rig.new(each(0..4))
  _ = rig.press(" t")
  rig.run_to_end()
  lines = account.story(rig.app.play, rig.app.names())

  // The end of the play stays in view for a moment.
  rig.wait(10)
  expect rig.press("").lines()[21..23].map(row => row.trim())
    == lines.last_items(2).map(line => line.text[..])

  screen = rig.press(" ")
  for line in lines {
    time = "{line.tick / 20}.{(line.tick % 20 * 5).zero_pad(2)}s"
    expect screen.contains(" {time} {line.text.first_bytes(50)}")
  }
}

test "the account has outs in red, runs in green and the rest plain" {
  play = finish(set_up(deep_fly, 0, [3]), [at(92, 3, :send)])
  var session = ui.Session.new((80, 24))
  runs = session
    .render((edit provider) => with ui.View = edit provider {
      account_screen(play, ["Abe", "Bo", "Cy", "Dot"])
    })
    .runs()
    .flat_map(row => row)

  (words, color): (Str, tui.Color) =
    each(("Abe hits", :usual), ("makes the catch", :red), ("crosses the plate", :green))
  expect runs.first_where(run => run.text.contains(words))?.style.color == color
}

test "an account that's too long for the screen scrolls" {
  plays = List.filled_by(300, seed => random_play(:scramble, seed).ending())
  longest = plays.max_by(play => play.log.size) else panic("there are plays")
  names: Names = ["Abe", "Bo", "Cy", "Dot"]
  ending = account.story(longest, names).last()?.text else panic("there's always a hit")

  var session = ui.Session.new((120, 10))
  keys = each("", "\x1b[F")
  session.send_keys(keys)
  screen = session
    .render((edit provider) => with ui.View = edit provider { account_screen(longest, names) })
    .text()
  expect screen.contains("Abe hits") == keys.is_empty()
  expect keys.is_empty() or screen.contains(ending)
}
