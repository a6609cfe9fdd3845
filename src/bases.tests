fn Bases.run(edit self, ticks: Int) {
  for _ in 0..ticks { @step() }
}

fn Bases.forced(self) -> List<Int> { [0, 1, 2, 3].filter(who => @is_forced(who)) }

fn ball_down(outs: Outs, on_base: [Speed?; 3], runs_to_win: RunsToWin? = none) -> Bases {
  var bases = Bases.new(outs, 125, on_base, runs_to_win)
  bases.land_ball()
  bases
}

test "a force reaches only as far as the first open base" {
  expect ball_down(0, [none, 125, 125]).forced() == [0]
  expect ball_down(0, [125, none, 125]).forced() == [0, 1]
  expect ball_down(0, [125, 125, 125]).forced() == [0, 1, 2, 3]
}

test "only forced runners set off when the ball lands, and the force ends at the next base" {
  var bases = ball_down(0, [125, none, 125])
  expect not bases.is_safe(1) and bases.is_safe(3)
  bases.run(100)
  expect bases.entries.map(entry => entry.runner.last_base()) == [1, 2, 2, 3]
  expect bases.forced().is_empty() and bases.is_safe(0) and bases.is_safe(1)
}

test "a fast runner stays behind a slow one, and can't join them on a base" {
  var bases = ball_down(0, [140, 110, none])
  bases.give_order(1, :send)
  bases.run(300)
  expect bases.runner(2).spot == 3 * leg and bases.runner(1).spot == 3 * leg - elbow_room
}

test "a teammate just past a base doesn't keep a runner off it" {
  var bases = ball_down(0, [125, none, none])
  bases.run(5)
  bases.give_order(1, :hold)
  bases.run(200)
  expect bases.runner(1).spot < leg + elbow_room and bases.is_safe(0)
}

test "a catch lifts the force, and sends back those who left" {
  var bases = Bases.new(0, 125, [125, 125, none])
  bases.give_order(2, :send)
  bases.run(100)
  bases.catch_ball()
  expect bases.outs == 1 and bases.forced().is_empty()
  expect bases.is_safe(1) and not bases.is_safe(2)
  bases.run(100)
  expect bases.is_safe(2) and bases.runner(2).spot == 2 * leg
}

test "a runner who reaches the plate under a fly ball scores only if it lands" {
  var bases = Bases.new(0, 125, [none, none, 125])
  bases.give_order(3, :send)
  bases.run(100)
  expect bases.is_running(3)

  var caught = copy bases
  caught.catch_ball()
  caught.give_order(3, :send)
  caught.run(100)
  expect caught.is_running(3)

  bases.land_ball()
  bases.step()
  expect bases.entries[3].status is :home
}

test "turning back doesn't give up a base, even one reached by momentum" {
  var bases = ball_down(0, [none, 125, none])
  bases.give_order(2, :send)
  bases.run(77)
  bases.give_order(2, :turn_back)
  bases.run(50)
  bases.give_order(2, :turn_back)
  bases.run(50)
  expect bases.runner(2).spot == 3 * leg
}

fn Bases.fates(self) -> List<Fate?> { [0, 1, 2, 3].map(who => @fate(who)) }

test "putting out a runner lifts the force on those ahead, but not on those behind" {
  var bases = ball_down(0, [125, 125, 125])
  expect bases.base_owed(2) == 3
  expect bases.put_out(1)
  expect bases.forced() == [0] and bases.base_owed(2) is none
  expect not bases.put_out(2)
}

test "a forced runner isn't safe on the base they must leave" {
  var bases = ball_down(0, [125, none, none])
  expect bases.runner(1).is_on_base() and bases.put_out(1)
}

test "a runner who left early owes the base they left, even from the next one" {
  var bases = Bases.new(0, 125, [none, 125, none])
  bases.give_order(2, :send)
  bases.run(100)
  bases.catch_ball()
  expect bases.runner(2).spot == 3 * leg and bases.base_owed(2) == 2
  expect bases.put_out(2) and bases.fates() == [:out, none, :out, none]
}

test "a run doesn't count if the third out is a force, however late" {
  var bases = ball_down(2, [110, none, 140])
  bases.give_order(3, :send)
  bases.run(78)
  expect bases.runs() == 1 and bases.put_out(1)
  expect bases.runs() == 0 and bases.fates() == [:safe(1), :out, none, :home]
}

test "a run counts if it beats a third out that's a tag" {
  var bases = ball_down(2, [none, none, 140])
  bases.give_order(3, :send)
  bases.give_order(0, :send)
  bases.run(100)
  expect bases.put_out(0) and bases.runs() == 1
}

test "after the third out, nobody scores or is put out, and the rest get separate bases" {
  var bases = ball_down(2, [140, 140, 110])
  for who in 0..4 { bases.give_order(who, :send) }
  bases.give_order(3, :hold)
  bases.give_order(3, :send)
  bases.run(40)
  bases.give_order(3, :hold)
  bases.run(60)
  expect bases.runner(2).spot > 3 * leg and bases.put_out(0)
  bases.give_order(3, :send)
  bases.run(100)
  expect not bases.put_out(3)
  expect bases.runs() == 0 and bases.fates() == [:out, :safe(1), :safe(2), :safe(3)]
}

test "a play isn't settled while a runner is off base or about to go" {
  var bases = ball_down(0, [none, 125, none])
  expect not bases.is_settled()
  bases.run(100)
  expect bases.is_settled() and bases.fates() == [:safe(1), none, :safe(2), none]
  bases.give_order(2, :send)
  expect not bases.is_settled()
}

test "a teammate just short of a base doesn't keep a runner from getting back to it" {
  var bases = Bases.new(0, 125, [125, none, none])
  bases.give_order(1, :send)
  bases.run(20)
  bases.give_order(1, :hold)
  bases.run(48)
  bases.give_order(0, :hold)
  bases.run(30)
  bases.give_order(1, :turn_back)
  bases.run(100)
  expect leg - elbow_room < bases.runner(0).spot < leg and bases.runner(1).spot == leg
}

test "under a fly, a runner can give a base back but the batter keeps first" {
  var bases = Bases.new(0, 125, [none, 125, none])
  bases.give_order(2, :send)
  bases.run(90)
  for who in [0, 2] { bases.give_order(who, :turn_back) }
  bases.run(100)
  expect bases.runner(0).spot == leg and bases.runner(2).spot == 2 * leg
}

test "the third out leaves a runner on the last base touched, unless a tag-up is owed" {
  is_caught = each(true, false)
  var bases = Bases.new(2, 110, [140, none, none])
  bases.give_order(1, :send)
  bases.give_order(1, :send)
  bases.run(80)
  if is_caught {
    bases.catch_ball()
  } else {
    bases.land_ball()
    expect bases.put_out(0)
  }

  expect bases.fate(1) == :safe(if is_caught { 1 } else { 2 })
}

test "the winning run stops everyone where they are, and the run before it doesn't" {
  var bases = ball_down(0, [none, 140, 140], runs_to_win: 2)
  for who in [3, 2, 2, 0] { bases.give_order(who, :send) }
  bases.run(100)
  expect bases.runs() == 1 and not bases.is_won() and not bases.is_settled()

  while bases.is_running(2) { bases.step() }
  won = copy bases
  bases.run(100)
  expect bases.is_won() and not bases.is_safe(0) and not bases.put_out(0) and bases == won
  expect bases.runs() == 2 and bases.fates() == [:safe(1), none, :home, :home]
}

// The run that would win has just crossed the plate, and the batter is still short of first.
fn run_ahead_of_batter(outs: Outs, first: Speed?, second: Speed?) -> Bases {
  var bases = ball_down(outs, [first, second, 140], runs_to_win: 1)
  bases.give_order(3, :send)
  while bases.is_running(3) { bases.step() }
  expect bases.is_forced(0)
  bases
}

fn wins_at_once(outs: Outs, first: Speed?, second: Speed?) -> Bool {
  run_ahead_of_batter(outs, first, second).is_won()
}

test "the winning run waits only if there are enough runners for a force to be the third out" {
  expect wins_at_once(0, none, none) and wins_at_once(1, none, none)
  expect wins_at_once(0, 125, none) and wins_at_once(0, none, 125)
  expect not wins_at_once(2, none, none) and not wins_at_once(0, 125, 125)
  expect not wins_at_once(1, 125, none) and not wins_at_once(1, none, 125)
}

test "a force for the third out cancels the run that would have won, even by a double play" {
  outs = each(1, 2)
  var bases = run_ahead_of_batter(outs, 125, none)
  expect bases.put_out(1) and (outs == 2 or bases.put_out(0))
  expect bases.outs == 3 and bases.runs() == 0 and not bases.is_won()
}

test "a run that was waiting wins as soon as the force is gone" {
  var bases = run_ahead_of_batter(2, none, none)
  while bases.is_forced(0) {
    expect not bases.is_won()
    bases.step()
  }

  expect bases.is_won()

  // An out on the batter lifts the force, so there's no double play.
  bases = run_ahead_of_batter(1, 125, none)
  expect bases.put_out(0) and bases.is_won() and not bases.put_out(1)

  bases = run_ahead_of_batter(2, none, 125)
  bases.give_order(2, :send)
  bases.step()
  expect bases.put_out(2) and bases.outs == 3 and bases.is_won()
}

test "a runner who gets home while the winning run waits adds no run" {
  var bases = ball_down(2, [none, 140, 140], runs_to_win: 1)
  bases.give_order(0, :hold)
  for who in [3, 2, 2] { bases.give_order(who, :send) }
  bases.run(200)
  expect [3, 2].map(who => bases.ruling_on_run(who)) == [:waiting, :too_late]

  var lost = copy bases
  expect lost.put_out(0) and [3, 2].map(who => lost.ruling_on_run(who)) == [:canceled, :canceled]

  bases.give_order(0, :send)
  bases.run(100)
  expect bases.is_won() and bases.fates() == [:safe(1), none, :home, :home]
  expect bases.runs() == 1 and [3, 2].map(who => bases.ruling_on_run(who)) == [:counts, :too_late]
}

// Under a fly, the runner from first is touching second, on the way to third or back to first.
fn crossing_second(velocity: Int) -> Bases {
  var bases = Bases.new(0, 125, [150, none, none])
  goal = if velocity > 0 { 3 } else { 1 }
  bases.entries[1].runner = Runner { top_speed: 150, spot: 2 * leg, velocity, goal }
  bases
}

test "a runner who's touching a base goes past it only if bound for one beyond it" {
  velocity = each(9..=150) * each(1, -1)
  var bases = crossing_second(velocity)
  match each(0..6) {
    0 => bases.give_order(1, :send)
    1 => bases.give_order(1, :hold)
    2 => bases.give_order(1, :turn_back)
    3 => bases.catch_ball()
    4 => bases.land_ball()
    else => {}
  }

  // Once the ball is down, second isn't given up, even by one who was going back.
  told = bases.runner(1).goal else panic("nobody pulls up on a base without keeping it")
  goal = if bases.flight is :down { max(told, 2) } else { told }
  bases.step()
  if (goal - 2) * velocity > 0 {
    expect (bases.runner(1).spot - 2 * leg - velocity).abs() <= acceleration
  } else {
    expect bases.runner(1).spot == 2 * leg and bases.runner(1).velocity == 0
  }

  bases.run(200)
  expect bases.runner(1).spot == goal * leg
}
