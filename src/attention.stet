// Whom the fielders are after, and whom they've been after since the play began.
import ./bases { Origin }

// One chase of a runner, race with them to a base, or throw for them from its wind-up to its catch.
// `was_forced` is as of the tick `from`, and `until` is the tick at which it ended, or else now.
pub data Pursuit { who: Origin, was_forced: Bool, from: Size, until: Size }

// A pursuit that hasn't ended.
data Ongoing { who: Origin, was_forced: Bool, from: Size }

type Focus =
  | nobody
  | pursuing(Ongoing)
  // A fielder who has just caught a throw or made a tag still has that runner in mind, but isn't
  // yet after them again.
  | watching(Origin)

pub type Attention { focus: Focus = :nobody, ended: List<Pursuit> = [] }

pub fn Attention.new() -> Attention { Attention {} }

// The runner whom the fielders are pursuing or watching.
pub fn Attention.quarry(self) -> Origin? {
  match @focus {
    :nobody => none
    :pursuing(ongoing) => ongoing.who
    :watching(who) => who
  }
}

// Every pursuit so far, in order.
pub fn Attention.pursuits(self, now: Size) -> List<Pursuit> {
  if @focus is :pursuing(ongoing) { @ended + [ongoing.until(now)] } else { @ended }
}

// Begins a new pursuit, even of the same runner.
pub fn Attention.pursue(edit self, who: Origin, was_forced: Bool, now: Size) {
  @break_off(now)
  @focus = :pursuing(Ongoing { who, was_forced, from: now })
}

// Ends any pursuit, and goes on watching its runner.
pub fn Attention.break_off(edit self, now: Size) {
  :pursuing(ongoing) = @focus else return
  @ended.push(ongoing.until(now))
  @focus = :watching(ongoing.who)
}

// Ends any pursuit, and leaves the fielders with no quarry.
pub fn Attention.give_up(edit self, now: Size) {
  @break_off(now)
  @focus = :nobody
}

fn Ongoing.until(self, until: Size) -> Pursuit {
  Pursuit { who: @who, was_forced: @was_forced, from: @from, until }
}

test "a runner is still the quarry between two pursuits, and not once the fielders give up" {
  var attention = Attention.new()
  attention.pursue(1, true, 10)
  attention.break_off(30)
  throw = Pursuit { who: 1, was_forced: true, from: 10, until: 30 }
  expect attention.quarry() == 1 and attention.pursuits(35) == [throw]

  attention.pursue(1, false, 35)
  chase = Pursuit { who: 1, was_forced: false, from: 35, until: 40 }
  expect attention.quarry() == 1 and attention.pursuits(40) == [throw, chase]

  attention.give_up(40)
  expect attention.quarry() is none and attention.pursuits(99) == [throw, chase]
}
