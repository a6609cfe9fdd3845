// Good running, for the tests and scripts that play whole games.
import /src/bases { Origin, Outs }
import /src/play { Play }

// Waits a second to read the ball, and then takes each base that looks safe.
pub fn shrewd(take play: Play) -> Play {
  while not play.is_over() {
    if play.tick >= 20 and play.tick % 10 == 0 {
      for who in reverse 0..4 {
        if is_worth_sending(play, who) { play.give_order(who, :send) }
      }
    }

    play.step()
  }

  play
}

fn is_worth_sending(play: Play, who: Origin) -> Bool {
  var sent = copy play
  sent.give_order(who, :send)
  sent.bases != play.bases
    and outs_if_left_alone(sent) <= outs_if_left_alone(play)
    and play.bases.runner(who).goal != 4
}

fn outs_if_left_alone(take play: Play) -> Outs {
  while not play.is_over() {
    play.step()
    if play.tick >= 2000 { panic("the play doesn't end") }
  }

  play.bases.outs
}
