// The rules of T, G and B, which give one order to everyone.
part of play

// Those who are already making for a base that they must reach or return to keep going, so that
// calling everyone back on a fly ball doesn't stop the batter. Once the ball is down, the first
// send is for those who aren't forced, and each further one is for the forced too. The lead runner
// goes first, so that a send can leave out anyone who would run into a teammate.
pub fn Play.give_order_to_all(edit self, order: Order) {
  spec before = old @bases
  claim if is_log_true(old @log, before) { is_log_true(@log, @bases) }

  // Nobody is stopped or turned on the way to a base that they must reach or return to.
  claim every who in 0..4 {
    if is_on_way_to_owed_base(before, who) { is_on_way_to_owed_base(@bases, who) }
  }

  // A send never takes a runner to or past a base that a teammate ahead needs.
  claim every who in 0..4 {
    if order is :send and @bases.runner(who).goal != before.runner(who).goal {
      has_clear_way(@bases, who)
    }
  }

  // Nor does it take away anyone's base: a runner who had one to themselves still has one.
  claim every who in 0..4 {
    if order is :send and has_clear_way(before, who) { has_clear_way(@bases, who) }
  }

  if @is_over() { return }
  is_further_send = order is :send and @has_sent_all
  if order is :send and @bases.flight is :down { @has_sent_all = true }

  for who in reverse 0..4 { @include_in_order(who, order, is_further_send) }
}

fn Play.include_in_order(edit self, who: Origin, order: Order, is_further_send: Bool) {
  claim every other in 0..4 {
    other == who or @bases.entries[other] == (old @bases).entries[other]
  }

  claim if order is :send and @bases.runner(who).goal != (old @bases).runner(who).goal {
    has_clear_way(@bases, who) and base_needed(@bases, who) >= base_needed(old @bases, who)
  }

  bases = @bases
  if bases.entries[who].must_tag_up and bases.runner(who).goal == who { return }

  has_to_run = bases.is_forced(who) and (who == 0 or bases.flight is :down)
  keeps_going = has_to_run and is_bound_for_next_base(bases, who)
  if keeps_going and bases.runner(who).goal == who + 1 and not is_further_send { return }
  if order is :send and would_crowd_teammate(bases, who) { return }
  @bases.give_order(who, order)

  // One who had been sent farther gives up only the extra bases.
  if keeps_going and not is_bound_for_next_base(@bases, who) { @bases.give_order(who, :send) }
}

// The base that a runner is making for, going back to or staying on, or else the one behind.
spec fn base_needed(bases: Bases, who: Origin) -> Int {
  bases.entries[who].runner.goal else (bases.entries[who].runner.spot / leg)
}

// Every teammate ahead is going home, or needs a base that's beyond this runner's.
spec fn has_clear_way(bases: Bases, who: Origin) -> Bool {
  every ahead in 0..4 {
    if ahead > who and bases.is_running(ahead) {
      base_needed(bases, ahead) == 4 or base_needed(bases, who) < base_needed(bases, ahead)
    }
  }
}

// Going by the base where the ball would put the runner out. Under a fly, only the batter has to
// run.
spec fn is_on_way_to_owed_base(bases: Bases, who: Origin) -> Bool {
  base = bases.base_owed(who) else return false
  goal = bases.runner(who).goal else return false
  if base == who { goal == base } else { goal >= base and (who == 0 or bases.flight is :down) }
}

// Whether the runner has been told to go at least one base beyond where they began.
fn is_bound_for_next_base(bases: Bases, who: Origin) -> Bool {
  bases.runner(who).goal is some(goal) and goal > who
}

// Whether a send would take the runner to or past a base that a teammate ahead needs. One who's
// still holding between bases couldn't be sent on, and so needs the base behind. Home has room for
// all.
fn would_crowd_teammate(bases: Bases, who: Origin) -> Bool {
  for ahead in who + 1..4 {
    needed = bases.runner(ahead).goal else bases.runner(ahead).last_base()
    if bases.is_running(ahead) and needed < 4 and needed <= bases.runner(who).goal_if_sent() {
      return true
    }
  }

  false
}
