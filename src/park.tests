import ./helpers { deep_fly, scramble, set_up, single_to_left }
import ./hit { Hit }

fn picture(take play: Play, ticks: Int, size: (Int, Int) = (52, 20)) -> Text {
  for _ in 0..ticks { play.step() }
  var frame = Frame.new(size)
  draw(edit frame, play)
  frame.text()
}

test "before the pitch, the park shows the runners and fielders but no ball" {
  shown = picture(set_up(deep_fly, 0, [1, 3]), 0)
  for label in ["Q", "W", "R", "LF", "CF", "RF", "1B", "2B", "3B", "SS", "P"] {
    expect shown.contains(label)
  }

  expect not shown.contains("E") and not shown.contains("●") and not shown.contains("×")
}

test "a fly shows where it will land, and a throw where it's going" {
  fly = picture(set_up(deep_fly, 0, []), 20)
  expect fly.contains("●") and fly.contains("×")
  expect picture(set_up(single_to_left, 0, []), 76).count("•") > 3
}

test "any play can be drawn at any size" (seed: Int, ticks: u8, columns: u8, rows: u8) {
  _ = picture(scramble(seed).0, ticks, (columns, rows % 64))
}

test "a fielder who arrives at a base doesn't run into another's label" {
  grounder = Hit { kind: :grounder, angle: 40.0, carry: 15.0, hang: 3, roll: 5.5 }
  words = picture(set_up(grounder, 0, [2]), 60).words().list()
  expect words.has("P") and words.any(word => word.ends_with("1B") and not word.contains("P"))
}
