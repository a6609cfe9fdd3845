import ./bases { Outs }
import ./helpers {
  at, deep_fly, fates, finish, grounder_to_short, scramble, set_up, single_to_left,
}

fn outs(play: Play) -> List<Out> {
  play.log.filter_map(each => if each.event is :put_out(_, _, out) { out } else { none })
}

test "a routine grounder is an out at first" {
  play = finish(set_up(grounder_to_short, 0, []), [])
  expect fates(play) == [:out, none, none, none] and outs(play) == [:forced(1)]
}

test "a hard grounder is a double play if the batter is slow" {
  hit = Hit { ..grounder_to_short, angle: -15.0, roll: 6.8 }
  play = finish(Play.new(hit, Bases.new(0, 122, [132, none, none]), [:average; 9]), [])
  expect outs(play) == [:forced(2), :forced(1)]
}

test "a single moves up only the runners who are forced" {
  play = finish(set_up(single_to_left, 0, [1, 3]), [at(0, 1, :send)])
  expect fates(play) == [:safe(1), :safe(2), none, :safe(3)]
}

test "a batter who stretches a single is tagged" {
  play = finish(set_up(single_to_left, 0, []), [at(0, 0, :send)])
  expect fates(play) == [:out, none, none, none] and outs(play)[0] is :tagged(_)
}

test "a runner who tags up scores on a deep fly" {
  play = finish(set_up(deep_fly, 0, [3]), [at(92, 3, :send)])
  expect fates(play) == [:out, none, none, :home] and play.bases.runs() == 1
}

test "a runner who goes too far on a fly is doubled off" {
  play = finish(set_up(deep_fly, 0, [2]), [at(0, 2, :send), at(0, 2, :send)])
  expect outs(play) == [:doubled_off(2)]
}

test "a runner who loiters off a base is run down" {
  play = finish(set_up(single_to_left, 0, [3]), [at(0, 3, :send), at(10, 3, :hold)])
  expect fates(play) == [:safe(1), none, none, :out]
}

test "a batter who draws the relay's throw buys a run" {
  going_home = [at(25, 2, :send), at(25, 2, :send)]
  expect fates(finish(set_up(single_to_left, 0, [2]), going_home))[2] == :out

  drawn = finish(set_up(single_to_left, 0, [2]), [going_home[0], going_home[1], at(30, 0, :send)])
  expect fates(drawn) == [:out, none, :home, none]
}

test "a batter who gets trapped between bases buys a run, even as the third out" {
  breaking = at(120, 3, :send)
  expect fates(finish(set_up(single_to_left, 2, [3]), [breaking]))[3] == :out

  cues = [
    at(0, 0, :send),
    at(110, 0, :turn_back),
    breaking,
    at(140, 0, :send),
    at(175, 0, :turn_back),
  ]
  trapped = finish(set_up(single_to_left, 2, [3]), cues)
  expect fates(trapped) == [:out, none, none, :home] and trapped.bases.runs() == 1
  expect trapped.log.any(each => each.event is :reversed(0, _))
}

// The catcher has the ball at the plate. The bases are loaded, and the batter is still in the box.
fn caught_flat_footed(outs: Outs) -> Play {
  var play = set_up(grounder_to_short, outs, [1, 2, 3])
  for tick in 1..30 { play.defense.step(tick) }
  play.bases.land_ball()
  play.bases.give_order(0, :turn_back)
  play.ball = :held(Grip { by: :catcher, since: 0, plan: :look, until: 30, is_relay: false })
  play.tick = 20
  play
}

test "a fielder who can reach two runners takes the lead one first, while the force holds" {
  var play = caught_flat_footed(0)
  play.step()
  expect outs(play) == [:forced(4), :tagged(0)]

  play = caught_flat_footed(2)
  play.step()
  expect outs(play) == [:forced(4)] and fates(play) == [:safe(1), :safe(2), :safe(3), :out]
}

// The batter will touch first at tick 100, and a throw gets there at `arrival`.
fn batter_racing_throw(arrival: Size) -> Play {
  var play = set_up(grounder_to_short, 0, [])
  for tick in 1..100 { play.defense.step(tick) }
  play.bases.land_ball()
  play.tick = 100 - play.bases.runner(0).ticks_to(1)
  throw = Throw {
    receiver: :first,
    to: base_point(1),
    is_relay: false,
    wind_up: 6,
    flight: arrival,
  }

  play.ball = :thrown(Toss { throw, from: base_point(3), released: 0 })
  play
}

test "a tie goes to the runner, and a ball that's one tick sooner doesn't" {
  expect fates(finish(batter_racing_throw(100), []))[0] == :safe(1)
  expect fates(finish(batter_racing_throw(99), []))[0] == :out
}

// The second baseman has had the ball for `held` ticks, and is after the batter, who was held
// `batter_lead` ticks after passing first. The runner from third has just broken for home, and
// would be a sure out.
fn two_off_base(held: Size, batter_lead: Int = 40) -> Play {
  var play = set_up(grounder_to_short, 0, [3])
  play.bases.land_ball()
  play.bases.give_order(0, :send)
  batter_stop = play.bases.runner(0).ticks_to(1) + batter_lead
  for tick in 1..=200 {
    play.bases.step()
    play.defense.step(tick)
    if tick == 197 { play.bases.give_order(3, :send) }
    if tick == batter_stop { play.bases.give_order(0, :hold) }
  }

  play.tick = 200
  play.quarry = 0
  play.ball =
    :held(Grip { by: :second, since: 201 - held, plan: :chase(0), until: 201, is_relay: false })
  play
}

fn next_quarry(take play: Play) -> Origin? {
  play.step()
  play.quarry
}

test "a fielder who's after one runner looks at the others every two seconds, and only then" {
  glances =
    List.filled_by(130, index => index + 1).filter(held => next_quarry(two_off_base(held)) == 3)
  expect glances == [40, 80, 120]
  expect next_quarry(two_off_base(39)) == 0
}

test "a fielder looks up at once when their runner can't be beaten" {
  expect next_quarry(two_off_base(10, batter_lead: 1)) == 3
}

test "the relay looks at everyone on taking the ball, and no other receiver does" {
  is_relay = each(true, false)
  var play = two_off_base(5)
  play.ball = :held(Grip { by: :second, since: 196, plan: :look, until: 201, is_relay })
  expect next_quarry(play) == if is_relay { 3 } else { 0 }
}

// Watches a play as an umpire would, and checks each call against what was on the field.
fn umpire(seed: Int) {
  (start, cues) = scramble(seed)
  var play = copy start, left_early = [false; 4]
  while not play.is_over() {
    for cue in cues {
      if cue.tick == play.tick { play.give_order(cue.who, cue.order) }
    }

    before = play.bases
    logged = play.log.size
    play.step()
    expect play.tick < 2000

    is_catch = before.flight is :in_air and play.bases.flight is :caught
    for who in 1..4 {
      left_early[who] = (left_early[who] or is_catch) and play.bases.runner(who).spot != who * 9000
    }

    for happening in play.log[logged..] { check_call(play, before, left_early, happening.event) }
  }

  check_ending(start, play)
}

fn check_call(play: Play, before: Bases, left_early: [Bool; 4], event: Event) {
  if event is :scored(who) {
    expect not left_early[who] and play.bases.runner(who).spot == 36_000
  }

  if event is :threw(_, _, _, some(race)) { expect race.ball_time < race.runner_time }

  :put_out(by, who, out) = event else return
  spot = play.bases.runner(who).spot
  is_forced =
    spot < (who + 1) * 9000 and before.entries[..who].all(entry => entry.status is :running)
  touched = match out {
    :forced(base) => {
      expect is_forced and base == who + 1
      base_point(base)
    }
    :doubled_off(base) => {
      expect left_early[who] and base == who
      base_point(base)
    }
    :tagged(_) => {
      expect spot % 9000 != 0 or is_forced or left_early[who]
      path_point(spot)
    }
  }

  expect play.defense.point(by).distance_to(touched) <= 4.0
}

fn check_ending(start: Play, play: Play) {
  endings = fates(play)
  for who in 0..4 {
    expect (endings[who] is not none) == start.bases.is_running(who)
  }

  held = endings.filter_map(fate => if fate is some(:safe(base)) { base } else { none })
  expect held.all(base => 1 <= base <= 3) and Set.of(held).size == held.size
  expect play.bases.outs == start.bases.outs + endings.count(fate => fate == :out)
}

test "however the runners are ordered about, every play ends and every call is right" {
  umpire(each(0..3000))
}

test "a force that the fielders expect to win is won" {
  (start, _) = scramble(each(0..1000))
  play = finish(start, [])
  for happening in play.log {
    if happening.event is :threw(_, Throw { is_relay: false, .. }, _, some(race)) {
      expect play.bases.fate(race.who) == :out
    }
  }
}
