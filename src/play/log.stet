// The log of what has happened in a play, which the account is written from.
part of play

pub type Out = forced(Base) | doubled_off(Base) | tagged(Spot)

pub type Event =
  | caught(Position)
  | fielded(Position)
  // With no race, the ball is just being returned to the infield.
  | threw(Position, Throw, Base, Race?)
  | carried(Position, Race)
  | chased(Position, Origin)
  | reversed(Origin, Base)
  | put_out(Position, Origin, Out)
  | scored(Origin)

pub data Happening { tick: Size, event: Event }

// The runner whose play this event ends, and how.
spec fn is_ending(event: Event, who: Origin, status: Status) -> Bool {
  match event {
    :caught(_) => who == 0 and status is :out
    :put_out(_, runner, _) => who == runner and status is :out
    :scored(runner) => who == runner and status is :home
    else => false
  }
}

spec fn endings(log: [Happening], who: Origin, status: Status) -> Int {
  opaque
  log.count(each => is_ending(each.event, who, status))
}

// The log has one entry for a runner who is out or home, which says so, and none for anyone else.
spec fn is_logged(log: [Happening], who: Origin, status: Status) -> Bool {
  endings(log, who, :out) == Int(status is :out)
    and endings(log, who, :home) == Int(status is :home)
}

spec fn is_log_true(log: [Happening], bases: Bases) -> Bool {
  every who in 0..4 { is_logged(log, who, bases.entries[who].status) }
}

fn Play.record(edit self, event: Event) {
  claim every who in 0..4 {
    every status: Status {
      endings(@log, who, status)
        == endings(old @log, who, status) + Int(is_ending(event, who, status))
    }
  }

  @log.push(Happening { tick: @tick, event })
}

// Records who has scored or turned around since the runners stood as in `before`.
fn Play.record_running(edit self, before: Bases) {
  proved require every who in 0..4 {
    @bases.entries[who].status == before.entries[who].status
      or (before.is_running(who) and @bases.entries[who].status is :home)
  }

  for who in reverse 0..4 {
    // The log has caught up with the runners ahead, and not yet with the rest.
    invariant every other in 0..4 {
      if is_log_true(old @log, before) and other >= who {
        is_logged(@log, other, @bases.entries[other].status)
      }
    }

    invariant every other in 0..4 {
      if is_log_true(old @log, before) and other < who {
        is_logged(@log, other, before.entries[other].status)
      }
    }

    if before.is_running(who) and not @bases.is_running(who) { @record(:scored(who)) }
    @record_any_turn(who)
  }
}

fn Play.record_any_turn(edit self, who: Origin) {
  runner = @bases.runner(who)
  direction = runner.velocity.sign()
  if runner.is_on_base() {
    @directions[who] = 0
  } else if direction != 0 {
    if direction == -@directions[who] { @record(:reversed(who, runner.heading())) }
    @directions[who] = direction
  }
}
