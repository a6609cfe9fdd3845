// One play, from the crack of the bat until the ball is dead.
part play/everyone, play/log

import ./attention { Attention, Pursuit }
import ./ball { Ball, Grip, Plan, Toss }
import ./bases { Bases, Order, Origin, Status }
import ./choice { Race, tag_time }
import ./field { Point, base_point, path_point }
import ./fielders { Arm, Defense, Pickup, Position, Throw, reach, transfer_time }
import ./hit { Hit }
import ./runner { Base, Spot, leg }
import ./tactics

// These are in ticks.
const infield_gather_time = 6
const outfield_gather_time = 20
const time_to_recover_from_tag = 10
const time_to_call_time = 15

// Everything that can be done to a play.
pub type Move = step | order(Origin, Order) | order_to_all(Order)

pub type Play {
  pub readonly hit: Hit,
  pub readonly bases: Bases,
  pub readonly defense: Defense,
  pub readonly ball: Ball,
  pub readonly tick: Size = 0,
  attention: Attention = Attention.new(),
  pub readonly log: List<Happening> = [],
  // Which way each runner last moved since leaving a base.
  directions: [Int; 4] = [0; 4],
  quiet_ticks: Size = 0,
  // Whether everyone has been sent since the ball came down.
  has_sent_all: Bool = false,
}

pub fn Play.new(hit: Hit, bases: Bases, arms: [Arm; 9]) -> Play {
  claim if bases.entries.all(entry => entry.status is :running | :absent) {
    is_log_true(result.log, result.bases)
  }

  var defense = Defense.new(arms)
  pickup = defense.react_to(hit)
  Play { hit, bases, defense, ball: :batted(pickup) }
}

// The umpire waits a moment after the ball is back in the infield, in case anyone wants to run.
pub fn Play.is_over(self) -> Bool {
  claim if result { @bases.is_settled() }
  claim if @bases.is_won() { result }

  can_anyone_run = not @bases.is_cut_short() and [0, 1, 2, 3].any(who => @bases.is_running(who))
  @bases.is_settled() and (not can_anyone_run or @quiet_ticks >= time_to_call_time)
}

pub fn Play.after(take self, move: Move) -> Play {
  // Once the game is won, nothing more happens on the field.
  claim if (old @bases).is_won() { identical(result, old self) }

  match move {
    :step => @step()
    :order(who, order) => @give_order(who, order)
    :order_to_all(order) => @give_order_to_all(order)
  }

  self
}

pub fn Play.give_order(edit self, who: Origin, order: Order) {
  claim if is_log_true(old @log, old @bases) { is_log_true(@log, @bases) }

  if not @is_over() { @bases.give_order(who, order) }
}

pub fn Play.ball_point(self) -> Point {
  match @ball {
    :batted(_) => @hit.point_at(@tick)
    :held(grip) => @defense.point(grip.by)
    :thrown(toss) =>
      toss.from.part_way_to(toss.throw.to, F64(@tick - toss.released) / F64(toss.throw.flight))
  }
}

// The runner whom the fielders are after, or were until a catch or a tag just now.
pub fn Play.quarry(self) -> Origin? { @attention.quarry() }

pub fn Play.pursuits(self) -> List<Pursuit> { @attention.pursuits(@tick) }

// The runners move before the ball does, so a tie goes to the runner.
pub fn Play.step(edit self) {
  claim if is_log_true(old @log, old @bases) { is_log_true(@log, @bases) }

  if @is_over() { return }
  @tick += 1
  @move_runners()
  if @bases.is_won() { return }
  @defense.step(@tick)
  @move_ball()
  if @ball is :held(grip) { @use_ball(grip) }

  is_ball_in = @ball is :held(grip) and @defense.point(grip.by).is_in_infield()
  @quiet_ticks = if is_ball_in and @bases.is_settled() { @quiet_ticks + 1 } else { 0 }
}

fn Play.move_runners(edit self) {
  claim if is_log_true(old @log, old @bases) { is_log_true(@log, @bases) }

  before = @bases
  @bases.step()
  @record_running(before)
}

fn Play.move_ball(edit self) {
  claim if is_log_true(old @log, old @bases) { is_log_true(@log, @bases) }

  match @ball {
    :batted(pickup) => {
      if @tick == @hit.hang and not pickup.is_catch { @bases.land_ball() }
      if @tick == pickup.tick { @pick_up(pickup) }
    }
    :thrown(toss) => if @tick == toss.released + toss.throw.flight {
      @take_ball(toss.throw.receiver, transfer_time, is_relay: toss.throw.is_relay)
    }
    :held(_) => {}
  }
}

fn Play.pick_up(edit self, pickup: Pickup) {
  if pickup.is_catch { @bases.catch_ball() }
  @record(if pickup.is_catch { :caught(pickup.by) } else { :fielded(pickup.by) })
  @take_ball(
    pickup.by,
    if pickup.point.is_in_infield() { infield_gather_time } else { outfield_gather_time },
  )
}

fn Play.take_ball(edit self, by: Position, gather_time: Size, is_relay: Bool = false) {
  @gather(Grip { by, since: @tick, plan: :look, until: @tick, is_relay }, gather_time)
}

// On taking the ball or making a tag, a fielder needs a moment before going after anyone.
fn Play.gather(edit self, grip: Grip, ticks: Size) {
  @defense.pull_up(grip.by)
  @attention.break_off(@tick)
  @ball = :held(Grip { ..grip, plan: :look, until: @tick + ticks })
}

fn Play.use_ball(edit self, grip: Grip) {
  claim if is_log_true(old @log, old @bases) { is_log_true(@log, @bases) }

  if grip.plan is :wind_up(throw) {
    if @tick == grip.until {
      @ball = :thrown(Toss { throw, from: @defense.point(grip.by), released: @tick })
    }

    return
  }

  has_tagged = @make_outs(grip)
  if has_tagged { return @gather(grip, time_to_recover_from_tag) }
  if not @bases.is_cut_short() and @tick >= grip.until { @decide(grip) }
}

// Lead runners come first, while the force on them still holds. Returns whether there was a tag.
fn Play.make_outs(edit self, grip: Grip) -> Bool {
  claim if is_log_true(old @log, old @bases) { is_log_true(@log, @bases) }

  // Only a runner who was exposed is put out.
  claim every who in 0..4 {
    if (old @bases).is_running(who) and not @bases.is_running(who) {
      is_exposed(old self, grip, who)
    }
  }

  // An out on a teammate behind saves nobody. Only one ahead that ends the play does.
  claim every who in 0..4 {
    if is_exposed(old self, grip, who) and @bases.is_running(who) {
      @bases.is_cut_short() and @bases.entries[..who] == (old @bases).entries[..who]
    }
  }

  var has_tagged = false
  for who in reverse 0..4 {
    out = @out_in_reach(grip, who) else continue
    if not @bases.put_out(who) { continue }
    @record(:put_out(grip.by, who, out))
    if out is :tagged(_) { has_tagged = true }
  }

  has_tagged
}

// The runner isn't safe, and the fielder can touch the base that they owe, or has had time to get
// the glove down and can touch them.
spec fn is_exposed(play: Play, grip: Grip, who: Origin) -> Bool {
  holder = play.defense.point(grip.by)
  can_touch_base =
    play.bases.base_owed(who) is some(base) and holder.distance_to(base_point(base)) <= reach
  can_tag = play.tick >= grip.since + tag_time
    and holder.distance_to(path_point(play.bases.runner(who).spot)) <= reach
  play.bases.is_running(who) and not play.bases.is_safe(who) and (can_touch_base or can_tag)
}

fn Play.out_in_reach(self, grip: Grip, who: Origin) -> Out? {
  holder = @defense.point(grip.by)
  if @bases.base_owed(who) is some(base) and holder.distance_to(base_point(base)) <= reach {
    return if @bases.is_forced(who) { :forced(base) } else { :doubled_off(base) }
  }

  spot = @bases.runner(who).spot
  if @tick >= grip.since + tag_time and holder.distance_to(path_point(spot)) <= reach {
    :tagged(spot)
  } else {
    none
  }
}

fn Play.decide(edit self, grip: Grip) {
  claim @bases == old @bases
  claim every who in 0..4 {
    every status: Status { endings(@log, who, status) == endings(old @log, who, status) }
  }

  match tactics.decide(@bases, @defense, grip, @quarry(), @tick) {
    :stand => @stand(grip)
    :chase(who) => @chase(grip, who)
    :race(race, ticks) => @race(grip, race, ticks)
    :carry_in(base) => @carry_in(grip, base)
    :throw(throw, base, race) => @wind_up(grip, throw, base, race)
  }
}

fn Play.stand(edit self, grip: Grip) {
  @defense.pull_up(grip.by)
  @adopt(grip, :look, none, 1)
}

fn Play.chase(edit self, grip: Grip, who: Origin) {
  if @is_change(grip, :chase, who) { @record(:chased(grip.by, who)) }
  @defense.leave_post(grip.by, path_point(@bases.runner(who).spot))
  @adopt(grip, :chase, who, 1)
}

fn Play.race(edit self, grip: Grip, race: Race, ticks: Size) {
  // The account tells of each run to a base once. So a fielder who's already on the way there, and
  // now races another runner, begins a new pursuit but gets no new line.
  if grip.plan != :carry(race.base) { @record(:carried(grip.by, race)) }
  @defense.leave_post(grip.by, base_point(race.base))
  @adopt(grip, :carry(race.base), race.who, ticks)
}

fn Play.carry_in(edit self, grip: Grip, base: Base) {
  @defense.leave_post(grip.by, base_point(base))
  @adopt(grip, :carry(base), none, 1)
}

fn Play.wind_up(edit self, grip: Grip, throw: Throw, base: Base, race: Race?) {
  // A throw at a runner goes to their base, and only if the ball is timed to get there first.
  proved require if race is some(run) { run.base == base and run.ball_time < run.runner_time }

  @record(:threw(grip.by, throw, base, race))
  @defense.pull_up(grip.by)
  @adopt(grip, :wind_up(throw), race?.who, throw.wind_up)
}

// Every decision ends here, so this is the one place where a pursuit begins.
fn Play.adopt(edit self, grip: Grip, plan: Plan, quarry: Origin?, ticks: Size) {
  match quarry {
    none => @attention.give_up(@tick)
    some(who) => if @is_change(grip, plan, who) {
      @attention.pursue(who, @bases.is_forced(who), @tick)
    }
  }

  @ball = :held(Grip { ..grip, plan, until: @tick + ticks })
}

// Whether this is anything but going on after the same runner in the same way.
fn Play.is_change(self, grip: Grip, plan: Plan, who: Origin) -> Bool {
  grip.plan != plan or @quarry() != who
}
