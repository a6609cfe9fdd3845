// The rules of the base paths for one play: who is forced, who is safe, who is out and who scores.
// This module knows nothing about fielders, and is only told what they do with the ball.
part bases/runs

import ./runner { Base, Runner, Speed, Spot, acceleration, leg, min_speed }

// A runner is known by the base where they began the play, so the batter is 0.
pub type Origin = Int where 0 <= it <= 3
pub type Outs = Int where 0 <= it <= 3
pub type RunsToWin = Int where it >= 1

pub type Order = send | hold | turn_back
pub type Flight = in_air | caught | down
pub type Status = absent | running | out | home
pub type Fate = safe(Base) | out | home

// Runners keep this far apart, except to reach a base.
const elbow_room = 800

pub data Entry { status: Status, runner: Runner, must_tag_up: Bool = false }

pub type Bases {
  pub readonly entries: [Entry; 4],
  pub readonly flight: Flight = :in_air,
  pub readonly outs: Outs,
  // If the third out is a force, no run on the play counts.
  pub readonly ended_by_force: Bool = false,
  // How many runs on this play would win the game, or none if there's no score.
  pub readonly runs_to_win: RunsToWin? = none,
}
  // Nobody passes a teammate or shares a spot with one.
  claim every behind in 0..4 {
    every ahead in 0..4 {
      if behind < ahead
          and @entries[behind].status is :running
          and @entries[ahead].status is :running {
        @entries[behind].runner.spot < @entries[ahead].runner.spot
      }
    }
  }
  claim every who in 0..4 { @entries[who].runner.spot >= who * leg }
  // Nobody outruns their own legs.
  claim every who in 0..4 {
    @entries[who].runner.velocity.abs() <= @entries[who].runner.top_speed
  }
  claim if @outs == 3 {
    any who in 0..4 { @entries[who].status is :out }
  }
  claim if @ended_by_force { @outs == 3 }
  claim if @flight is :caught { @entries[0].status is :out }
  // A tag-up is owed only after a catch, and only until the runner is back on the base.
  claim every who in 0..4 {
    if @entries[who].must_tag_up { @flight is :caught and @entries[who].runner.spot > who * leg }
  }
  // The ball comes down once, and nobody has to tag up for leaving a base after that.
  claim every method {
    if old @flight != :in_air {
      @flight == old @flight and every who in 0..4 {
        if @entries[who].must_tag_up { (old @entries)[who].must_tag_up }
      }
    }
  }
  // A runner is home only at the plate, once the ball has come down, and with no tag-up owed.
  claim every who in 0..4 {
    if @entries[who].status is :home {
      @entries[who].runner.spot == 4 * leg
        and @flight is not :in_air
        and not @entries[who].must_tag_up
    }
  }
  claim every method {
    every who in 0..4 { may_follow((old @entries)[who], @entries[who], who) }
  }
  // A runner who's on their own base can't be put out, apart from the batter by a catch.
  claim every method {
    every who in 0..4 {
      if (old self).is_running(who)
          and is_on_own_base(old @entries, who)
          and @entries[who].status is :out {
        who == 0 and old @flight == :in_air and @flight == :caught
      }
    }
  }
  // Every out that's counted is a runner who was put out, so there's never a fourth.
  claim every method {
    @outs - runners_out(@entries) == old @outs - runners_out(old @entries)
  }
  // A base is never given up, unless it was reached under a fly or before tagging up.
  claim every method {
    every who in 0..4 {
      if old @flight != :in_air and not (old @entries)[who].must_tag_up {
        @entries[who].runner.spot / leg >= (old @entries)[who].runner.spot / leg
      }
    }
  }
  // However fast a runner came to a base, they leave it only toward the one that they're bound for.
  claim every method {
    every who in 0..4 {
      is_base_left_on_purpose((old @entries)[who].runner, @entries[who].runner)
    }
  }
  // Nothing changes the score after the third out.
  claim every method {
    if old @outs == 3 { @outs == 3 and @runs() == (old self).runs() }
  }
  claim every method { @runs_to_win == old @runs_to_win }
  // Once the game is won, nobody moves, scores or is put out.
  claim every method {
    if (old self).is_won() {
      @is_won()
        and @outs == old @outs
        and every who in 0..4 { is_only_redirected((old @entries)[who], @entries[who]) }
    }
  }
  // A run that no longer waits on a force could never have been canceled, had the play gone on.
  claim every method {
    if old @flight != :in_air and not (old self).can_end_by_force() {
      not @can_end_by_force() and @ended_by_force == old @ended_by_force
    }
  }

spec fn runners_out(entries: [Entry; 4]) -> Int { entries.count(entry => entry.status is :out) }

// The same runner in the same state, who may have been told to make for another base.
spec fn is_only_redirected(before: Entry, after: Entry) -> Bool {
  after == Entry { ..before, runner: Runner { ..before.runner, goal: after.runner.goal } }
}

// A runner's velocity is the stride that they last took, unless that ended on a base.
spec fn is_velocity_earned(before: Runner, after: Runner) -> Bool {
  (after.spot == before.spot and after.velocity == before.velocity)
    or after.velocity == after.spot - before.spot
    or (after.velocity == 0 and after.spot % leg == 0)
}

spec fn is_base_left_on_purpose(before: Runner, after: Runner) -> Bool {
  if before.spot % leg != 0 or after.spot == before.spot { return true }
  goal = before.goal else return false
  if after.spot > before.spot { goal * leg > before.spot } else { goal * leg < before.spot }
}

// What can become of a runner in one move: nobody appears, vanishes or comes back, nobody's legs
// change, nobody reverses at once, and only touching the original base pays off a tag-up.
spec fn may_follow(before: Entry, after: Entry, origin: Int) -> Bool {
  (before.status is :absent) == (after.status is :absent)
    and (before.status is :running or after.status == before.status)
    and after.runner.top_speed == before.runner.top_speed
    and is_velocity_earned(before.runner, after.runner)
    and min(before.runner.velocity - acceleration, 0) <= after.runner.spot - before.runner.spot
    and after.runner.spot - before.runner.spot <= max(before.runner.velocity + acceleration, 0)
    and (not before.must_tag_up or after.must_tag_up or after.runner.spot == origin * leg)
}

// Starts a play as the ball leaves the bat. `on_base` has the speeds of those on first to third.
pub fn Bases.new(
  outs: Outs,
  batter: Speed,
  on_base: [Speed?; 3],
  runs_to_win: RunsToWin? = none,
) -> Bases {
  require outs < 3
  claim result.flight is :in_air and result.runs() == 0
  claim every who in 0..4 {
    result.runner(who).spot == who * leg and result.runner(who).velocity == 0
  }

  batting = Entry { status: :running, runner: Runner { ..Runner.new(0, batter), goal: 1 } }
  Bases {
    entries: [
      batting,
      starting_on(1, on_base[0]),
      starting_on(2, on_base[1]),
      starting_on(3, on_base[2]),
    ],
    outs,
    runs_to_win,
  }
}

// An empty base has an entry too, so that an Origin is always an index. Its runner never moves, so
// any speed would do.
fn starting_on(base: Base, speed: Speed?) -> Entry {
  Entry {
    status: if speed is none { :absent } else { :running },
    runner: Runner.new(base, speed else min_speed),
  }
}

pub fn Bases.is_running(self, who: Origin) -> Bool { @entries[who].status is :running }

pub fn Bases.runner(self, who: Origin) -> Runner { @entries[who].runner }

// The rule book's own wording: the batter must get to first, and any other runner loses their base
// only to the one just behind.
spec fn has_lost_base(entries: [Entry; 4], who: Int) -> Bool {
  if who < 0 or who > 3 { return false }
  entries[who].status is :running and (who == 0 or has_lost_base(entries, who - 1))
}

spec fn must_advance(entries: [Entry; 4], who: Origin) -> Bool {
  has_lost_base(entries, who) and entries[who].runner.spot < (who + 1) * leg
}

spec fn is_on_own_base(entries: [Entry; 4], who: Origin) -> Bool {
  entries[who].runner.spot % leg == 0
    and not must_advance(entries, who)
    and not entries[who].must_tag_up
}

pub fn Bases.is_forced(self, who: Origin) -> Bool {
  claim result == must_advance(@entries, who)

  @runner(who).last_base() == who and @entries[..who + 1].all(entry => entry.status is :running)
}

// Whether the runner is standing on a base that's theirs.
pub fn Bases.is_safe(self, who: Origin) -> Bool {
  claim result == (@entries[who].status is :running and is_on_own_base(@entries, who))

  @is_running(who)
    and @runner(who).is_on_base()
    and not @is_forced(who)
    and not @entries[who].must_tag_up
}

// A base that's been reached is never given up, unless it was reached before a catch.
pub fn Bases.base_to_return_to(self, who: Origin) -> Base {
  is_provisional = @entries[who].must_tag_up or (@flight is :in_air and who > 0)
  if is_provisional { who } else { @runner(who).last_base() }
}

pub fn Bases.give_order(edit self, who: Origin, order: Order) {
  // An order changes where one runner is going, and doesn't stop or turn anyone by itself.
  claim identical(self, Bases { ..old self, entries: @entries })
  claim is_only_redirected((old @entries)[who], @entries[who])
  claim every other in 0..4 { other == who or @entries[other] == (old @entries)[other] }

  // Nobody is told to give up a base that they have to keep.
  claim if @is_running(who)
      and @flight is not :in_air
      and not @entries[who].must_tag_up
      and @runner(who).goal is some(goal) {
    goal >= @runner(who).spot / leg
  }

  if not @is_running(who) { return }
  behind = @base_to_return_to(who)
  edit runner = @entries[who].runner
  match order {
    :send => runner.send()
    :hold => runner.hold()
    :turn_back => runner.goal = behind
  }
}

// Runners who are forced set off by themselves, though they can still be told otherwise.
pub fn Bases.land_ball(edit self) {
  require @flight is :in_air
  claim @flight is :down
  claim every who in 0..4 {
    if must_advance(old @entries, who) {
      is_only_redirected((old @entries)[who], @entries[who]) and (@runner(who).goal else 0) > who
    } else {
      @entries[who] == (old @entries)[who]
    }
  }

  @flight = :down
  for who in 0..4 {
    if @is_forced(who) {
      @entries[who].runner.goal = max(@runner(who).goal else 0, who + 1)
    }
  }
}

// The batter is out, and runners who have left their bases start back to tag up.
pub fn Bases.catch_ball(edit self) {
  require @flight is :in_air and @outs < 3 and @is_running(0)
  claim @flight is :caught and @entries[0].status is :out and @runs() == 0
  claim every who in 1..4 {
    if (old self).is_running(who) and (old self).runner(who).spot != who * leg {
      @is_running(who) and @entries[who].must_tag_up and @runner(who).goal == who
    } else {
      @entries[who] == (old @entries)[who]
    }
  }

  @flight = :caught
  @entries[0].status = :out
  @outs += 1
  for who in 1..4 {
    edit entry = @entries[who]
    if entry.status is :running and entry.runner.spot > who * leg {
      entry.must_tag_up = true
      entry.runner.goal = who
    }
  }
}

// Moves every runner for one tick. Nobody moves after the third out, or once the game is won.
pub fn Bases.step(edit self) {
  claim @outs == old @outs and @flight == old @flight
  claim every who in 0..4 {
    (@entries[who].status is :out) == ((old @entries)[who].status is :out)
  }

  // Nobody who has earned a run is left waiting for it.
  claim every who in 0..4 {
    if not @is_cut_short() and @is_running(who) and @runner(who).spot == 4 * leg {
      @flight is :in_air or @entries[who].must_tag_up
    }
  }

  if @outs == 3 { return }
  @move(3)
  @move(2)
  @move(1)
  @move(0)
}

fn Bases.move(edit self, who: Origin) {
  require @outs < 3

  if not @is_running(who) or @is_won() { return }
  (low, high) = @room(who)
  @entries[who].runner.step(low, high)
  if @entries[who].runner.spot == who * leg { @entries[who].must_tag_up = false }

  behind = @base_to_return_to(who)
  edit entry = @entries[who]
  if entry.runner.goal is some(goal) and goal < behind { entry.runner.goal = behind }

  // Until the ball is known to be good, a runner who gets to the plate waits there.
  if entry.runner.spot == 4 * leg and not entry.must_tag_up and @flight is not :in_air {
    entry.status = :home
  }
}

// The stretch of the base path that a runner can use without overrunning a base or crowding a
// teammate.
fn Bases.room(self, who: Origin) -> (Spot, Spot) {
  spot = @runner(who).spot
  (back, forward) = @runner(who).leeway()
  var low: Spot = max(back, @base_to_return_to(who) * leg), high: Spot = forward
  for other in 0..4 {
    if not @is_running(other) { continue }
    theirs = @runner(other).spot
    if other < who {
      low = max(low, min(spot, min(theirs + elbow_room, (theirs / leg + 1) * leg)))
    }

    if other > who {
      high = min(high, max(spot, max(theirs - elbow_room, (theirs - 1) / leg * leg)))
    }
  }

  (low, high)
}

// The base where the ball alone would put this runner out, with no need for a tag.
pub fn Bases.base_owed(self, who: Origin) -> Base? {
  claim if must_advance(@entries, who) {
    result == who + 1
  } else if @entries[who].status is :running and @entries[who].must_tag_up {
    result == who
  } else {
    result is none
  }

  if @is_forced(who) { return who + 1 }
  if @is_running(who) and @entries[who].must_tag_up { who } else { none }
}

// A fielder with the ball tags the runner, or the base that they owe. Returns whether they're out.
pub fn Bases.put_out(edit self, who: Origin) -> Bool {
  spec was_forced = must_advance(old @entries, who)
  claim result
    == (not (old self).is_cut_short()
      and (old self).is_running(who)
      and not is_on_own_base(old @entries, who))
  claim if result {
    @entries[who].status is :out and @outs == old @outs + 1
  } else {
    identical(self, old self)
  }

  claim every other in 0..4 { other == who or @entries[other] == (old @entries)[other] }
  claim if result and @outs == 3 and was_forced { @runs() == 0 }
  claim if result and not was_forced { @runs() == runs_unless_canceled(old self) }

  if @is_cut_short() or not @is_running(who) or @is_safe(who) { return false }
  @ended_by_force = @outs == 2 and @is_forced(who)
  @entries[who].status = :out
  @outs += 1
  true
}

// Whether the play has stopped with the runners wherever they happened to be.
pub fn Bases.is_cut_short(self) -> Bool { @outs == 3 or @is_won() }

// Whether the runners have nothing more to do, unless they're given a new order.
pub fn Bases.is_settled(self) -> Bool {
  @is_cut_short() or (@flight is not :in_air and [0, 1, 2, 3].all(who => @is_at_rest(who)))
}

fn Bases.is_at_rest(self, who: Origin) -> Bool {
  runner = @runner(who)
  not @is_running(who)
    or (@is_safe(who) and runner.last_base() < 4 and runner.goal == runner.last_base())
}

// How the play ended for a runner, or none if nobody began there.
pub fn Bases.fate(self, who: Origin) -> Fate? {
  require @is_settled()
  claim (result is none) == (@entries[who].status is :absent)
  claim (result == :out) == (@entries[who].status is :out)
  claim (result == :home) == (@entries[who].status is :home)
  claim if result is some(:safe(base)) {
    1 <= base <= 3 and (@is_cut_short() or @runner(who).spot == base * leg)
  }

  match @entries[who].status {
    :absent => none
    :out => :out
    :home => :home
    :running => :safe(@final_base(who))
  }
}

// No two runners end on the same base, and they end in the order that they began.
pub proof fn bases_are_separate(bases: Bases, behind: Origin, ahead: Origin) {
  require bases.is_settled() and behind < ahead
  claim if bases.fate(behind) is some(:safe(lower)) and bases.fate(ahead) is some(:safe(higher)) {
    lower < higher
  }
}

// The third out or a win can catch runners between bases. Each then gets the last base they
// touched, or the nearest one that leaves room for their teammates.
fn Bases.final_base(self, who: Origin) -> Base {
  var base = 0, runners_ahead = 0
  for other in 0..4 {
    if not @is_running(other) { continue }
    if other <= who { base = max(base + 1, @base_to_return_to(other)) } else { runners_ahead += 1 }
  }

  min(base, 3 - runners_ahead)
}
