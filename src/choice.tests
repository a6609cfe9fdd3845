fn race(who: Origin, ball_time: Size, runner_time: Size) -> Race {
  Race { who, base: who + 1, ball_time, runner_time }
}

fn chosen(races: [Race]) -> Origin? { best_race(races)?.who }

test "nobody is thrown at unless the ball gets there first" {
  expect chosen([]) is none
  expect chosen([race(0, 30, 30), race(3, 40, 20)]) is none
  expect chosen([race(0, 30, 31), race(3, 40, 20)]) == 0
}

test "of two sure outs, the lead runner is chosen" {
  expect chosen([race(0, 10, 60), race(3, 20, 44)]) == 3
}

test "a sure out on the batter draws the throw from a close play at the plate" {
  expect chosen([race(0, 10, 34), race(3, 20, 43)]) == 0
}

test "of two close plays, the better one is chosen" {
  expect chosen([race(0, 10, 15), race(3, 20, 24)]) == 0
}

test "a fielder doesn't throw the ball away from a runner who is sliding into the tag" {
  expect chosen([race(0, 10, 60), race(3, 0, 2)]) == 3
}

test "with two out, a sure force comes first" {
  expect chosen([Race { ..race(0, 10, 34), cancels_runs: true }, race(3, 10, 60)]) == 0
}

test "each runner is timed to the base that they owe or are heading for" {
  var bases = Bases.new(0, 125, [none, 125, 125])
  defense = Defense.new([:average; 9])
  bases.land_ball()
  bases.give_order(3, :send)
  for _ in 0..20 { bases.step() }

  races = [0, 1, 2, 3].map(who => race_with(bases, defense, :pitcher, who))
  expect races == [race(0, 24, 60), none, none, race(3, 25, 60)]
  expect base_to_guard(bases) == 3
}

// The runner from second is on the way to third, and the batter has just left the box.
fn running_on_contact(outs: bases.Outs) -> Bases {
  var bases = Bases.new(outs, 125, [none, 125, none])
  bases.land_ball()
  bases.give_order(2, :send)
  for _ in 0..5 { bases.step() }
  bases
}

test "a fielder with two sure outs takes the lead runner, or with two out the force at first" {
  outs = each(0..3)
  (bases, defense) = (running_on_contact(outs), Defense.new([:average; 9]))
  races = [0, 2].filter_map(who => race_with(bases, defense, :pitcher, who))
  expect races.count(race => race.is_sure()) == 2
  expect chosen(races) == if outs == 2 { 0 } else { 2 }
}

test "a runner who is standing between bases is timed to the nearer one" {
  runner = Runner { top_speed: 125, spot: 13_499, goal: none }
  expect runner.heading() == 1 and Runner { ..runner, spot: 13_500 }.heading() == 2
}

test "the ball is returned one base ahead of the lead runner who can be stopped" {
  (on_base, base): ([runner.Speed?; 3], Base) = each(
    ([none, none, none], 2),
    ([125, none, none], 2),
    ([125, 125, none], 3),
    ([125, none, 125], 4),
  )
  expect base_to_guard(Bases.new(0, 125, on_base)) == base
}

test "a fielder cuts a runner off only from the path ahead" {
  defense = Defense.new([:average; 9])
  runner = Runner { top_speed: 125, spot: 20_000, velocity: 125, goal: 3 }
  expect not is_in_the_way(defense, :third, runner, 3)

  var moved = copy defense
  moved.leave_post(:third, path_point(24_000))
  for tick in 1..100 { moved.step(tick) }
  expect is_in_the_way(moved, :third, runner, 3)
  expect not is_in_the_way(moved, :third, Runner { ..runner, spot: 24_500 }, 3)
}
