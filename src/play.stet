// One play, from the crack of the bat until the ball is dead. This file runs the clock and the
// ball, and its parts have the rest.
part play/everyone, play/fielding, play/log

import ./attention { Attention, Pursuit }
import ./ball { Ball, Grip, Plan, Toss }
import ./bases { Bases, Order, Origin, Status }
import ./choice { Race, tag_time }
import ./field { Point, base_point, path_point }
import ./fielders { Arm, Defense, Pickup, Position, Throw, reach, transfer_time }
import ./hit { Hit }
import ./runner { Base, Spot, leg }
import ./tactics

// These are in ticks.
const infield_gather_time = 6
const outfield_gather_time = 20
const time_to_call_time = 15

// Everything that can be done to a play.
pub type Move = step | order(Origin, Order) | order_to_all(Order)

pub type Play {
  pub readonly hit: Hit,
  pub readonly bases: Bases,
  pub readonly defense: Defense,
  pub readonly ball: Ball,
  pub readonly tick: Size = 0,
  attention: Attention = Attention.new(),
  pub readonly log: List<Happening> = [],
  // Which way each runner last moved since leaving a base.
  directions: [Int; 4] = [0; 4],
  quiet_ticks: Size = 0,
  // Whether everyone has been sent since the ball came down.
  has_sent_all: Bool = false,
}

pub fn Play.new(hit: Hit, bases: Bases, arms: [Arm; 9]) -> Play {
  claim if bases.entries.all(entry => entry.status is :running | :absent) {
    is_log_true(result.log, result.bases)
  }

  var defense = Defense.new(arms)
  pickup = defense.react_to(hit)
  Play { hit, bases, defense, ball: :batted(pickup) }
}

// The umpire waits a moment after the ball is back in the infield, in case anyone wants to run.
pub fn Play.is_over(self) -> Bool {
  claim if result { @bases.is_settled() }
  claim if @bases.is_won() { result }

  can_anyone_run = not @bases.is_cut_short() and [0, 1, 2, 3].any(who => @bases.is_running(who))
  @bases.is_settled() and (not can_anyone_run or @quiet_ticks >= time_to_call_time)
}

pub fn Play.after(take self, move: Move) -> Play {
  // Once the game is won, nothing more happens on the field.
  claim if (old @bases).is_won() { identical(result, old self) }

  match move {
    :step => @step()
    :order(who, order) => @give_order(who, order)
    :order_to_all(order) => @give_order_to_all(order)
  }

  self
}

pub fn Play.give_order(edit self, who: Origin, order: Order) {
  claim if is_log_true(old @log, old @bases) { is_log_true(@log, @bases) }

  if not @is_over() { @bases.give_order(who, order) }
}

pub fn Play.ball_point(self) -> Point {
  match @ball {
    :batted(_) => @hit.point_at(@tick)
    :held(grip) => @defense.point(grip.by)
    :thrown(toss) =>
      toss.from.part_way_to(toss.throw.to, F64(@tick - toss.released) / F64(toss.throw.flight))
  }
}

// The runner whom the fielders are after, or were until a catch or a tag just now.
pub fn Play.quarry(self) -> Origin? { @attention.quarry() }

pub fn Play.pursuits(self) -> List<Pursuit> { @attention.pursuits(@tick) }

// The runners move before the ball does, so a tie goes to the runner.
pub fn Play.step(edit self) {
  claim if is_log_true(old @log, old @bases) { is_log_true(@log, @bases) }

  if @is_over() { return }
  @tick += 1
  @move_runners()
  if @bases.is_won() { return }
  @defense.step(@tick)
  @move_ball()
  if @ball is :held(grip) { @use_ball(grip) }

  is_ball_in = @ball is :held(grip) and @defense.point(grip.by).is_in_infield()
  @quiet_ticks = if is_ball_in and @bases.is_settled() { @quiet_ticks + 1 } else { 0 }
}

fn Play.move_runners(edit self) {
  claim if is_log_true(old @log, old @bases) { is_log_true(@log, @bases) }

  before = @bases
  @bases.step()
  @record_running(before)
}

fn Play.move_ball(edit self) {
  claim if is_log_true(old @log, old @bases) { is_log_true(@log, @bases) }

  match @ball {
    :batted(pickup) => {
      if @tick == @hit.hang and not pickup.is_catch { @bases.land_ball() }
      if @tick == pickup.tick { @pick_up(pickup) }
    }
    :thrown(toss) => if @tick == toss.released + toss.throw.flight {
      @take_ball(toss.throw.receiver, transfer_time, is_relay: toss.throw.is_relay)
    }
    :held(_) => {}
  }
}

fn Play.pick_up(edit self, pickup: Pickup) {
  if pickup.is_catch { @bases.catch_ball() }
  @record(if pickup.is_catch { :caught(pickup.by) } else { :fielded(pickup.by) })
  @take_ball(
    pickup.by,
    if pickup.point.is_in_infield() { infield_gather_time } else { outfield_gather_time },
  )
}

fn Play.take_ball(edit self, by: Position, gather_time: Size, is_relay: Bool = false) {
  @gather(Grip { by, since: @tick, plan: :look, until: @tick, is_relay }, gather_time)
}
