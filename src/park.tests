import ./helpers { deep_fly, set_up, single_to_left }
import ./hit { Hit }
import ./random_plays { random_play }

fn picture(take play: Play, ticks: Int, size: (Int, Int) = (52, 20)) -> Text {
  for _ in 0..ticks { play.step() }
  var frame = Frame.new(size)
  draw(edit frame, play)
  frame.text()
}

test "before the pitch, the park shows the runners and fielders but no ball" {
  shown = picture(set_up(deep_fly, 0, [1, 3]), 0)
  for label in ["Q", "W", "R", "LF", "CF", "RF", "1B", "2B", "3B", "SS", "P"] {
    expect shown.contains(label)
  }

  expect not shown.contains("E") and not shown.contains("●") and not shown.contains("×")
}

test "a fly shows where it will land, and a throw where it's going" {
  fly = picture(set_up(deep_fly, 0, []), 20)
  expect fly.contains("●") and fly.contains("×")
  expect picture(set_up(single_to_left, 0, []), 76).count("•") > 3
}

test "any play can be drawn at any size" (seed: Int, ticks: u8, columns: u8, rows: u8) {
  shown = picture(random_play(:scramble, seed).start(), ticks, (columns, rows % 64))
  expect shown.lines().size <= rows % 64
}

test "a fielder who arrives at a base doesn't run into another's label" {
  grounder = Hit { kind: :grounder, angle: 40.0, carry: 15.0, hang: 3, roll: 5.5 }
  words = picture(set_up(grounder, 0, [2]), 60).words().list()
  expect words.has("P") and words.any(word => word.ends_with("1B") and not word.contains("P"))
}

test "the one fielder with a strong arm is marked +, and the one with a weak arm -" {
  strong = each(0..9)
  weak = (strong + 4) % 9
  var arms = [Arm.average; 9]
  (arms[strong], arms[weak]) = (:strong, :weak)

  shown = picture(Play.new(deep_fly, set_up(deep_fly, 0, []).bases, arms), 0)
  labels = ["P", "C", "1B", "2B", "3B", "SS", "LF", "CF", "RF"]
  expect shown.contains("{labels[strong]}+") and shown.count("+") == 1
  expect shown.contains("{labels[weak]}-") and shown.count("-") == 1
}

// The column and row where `mark` is first drawn.
fn cell_of(shown: Str, mark: Char) -> (Int, Int)? {
  for row, line in shown.lines() {
    if line.char_list().find(mark) is some(column) { return (column, row) }
  }

  none
}

test "runners are drawn on their bases, with first on the right, and aren't drawn once they're out" {
  shown = picture(set_up(deep_fly, 0, [1, 2, 3]), 0)
  expect ['Q', 'W', 'E', 'R'].map(key => cell_of(shown.replace("RF", "  "), key))
    == [(26, 18), (38, 12), (26, 6), (14, 12)]
  expect cell_of(picture(set_up(deep_fly, 0, []), 95), 'Q') is none
}

test "a fly to left is marked on the left, and the ball comes down on the mark" {
  fly = set_up(Hit { ..deep_fly, angle: -12.0, carry: 240.0, hang: 40 }, 0, [])
  landing = cell_of(picture(fly, 10), '×') else panic("there's no mark")
  expect landing.0 < 26 and cell_of(picture(fly, 40), '●') == landing
}

test "dots still show where a throw is going once it has been let go" {
  var play = set_up(single_to_left, 0, [])
  while play.ball is not :thrown(_) { play.step() }
  expect picture(play, 1).count("•") > 3
}
