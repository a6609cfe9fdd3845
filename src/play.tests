import ./bases { Outs }
import ./choice { race_with }
import ./helpers {
  at, deep_fly, fates, finish, give_cues, grounder_to_short, set_up, single_to_left,
}
import ./random_plays { random_play, random_play_by_turns }

fn outs(play: Play) -> List<Out> {
  play.log.filter_map(each => if each.event is :put_out(_, _, out) { out } else { none })
}

test "a routine grounder is an out at first" {
  play = finish(set_up(grounder_to_short, 0, []), [])
  expect fates(play) == [:out, none, none, none] and outs(play) == [:forced(1)]
}

test "a hard grounder is a double play if the batter is slow" {
  hit = Hit { ..grounder_to_short, angle: -15.0, roll: 6.8 }
  play = finish(Play.new(hit, Bases.new(0, 122, [132, none, none]), [:average; 9]), [])
  expect outs(play) == [:forced(2), :forced(1)]
}

test "a single moves up only the runners who are forced" {
  play = finish(set_up(single_to_left, 0, [1, 3]), [at(0, 1, :send)])
  expect fates(play) == [:safe(1), :safe(2), none, :safe(3)]
}

test "a batter who stretches a single is tagged" {
  play = finish(set_up(single_to_left, 0, []), [at(0, 0, :send)])
  expect fates(play) == [:out, none, none, none] and outs(play)[0] is :tagged(_)
}

test "a runner who tags up scores on a deep fly" {
  play = finish(set_up(deep_fly, 0, [3]), [at(92, 3, :send)])
  expect fates(play) == [:out, none, none, :home] and play.bases.runs() == 1
}

test "a runner who goes too far on a fly is doubled off" {
  play = finish(set_up(deep_fly, 0, [2]), [at(0, 2, :send), at(0, 2, :send)])
  expect outs(play) == [:doubled_off(2)]
}

test "a runner who loiters off a base is run down" {
  play = finish(set_up(single_to_left, 0, [3]), [at(0, 3, :send), at(10, 3, :hold)])
  expect fates(play) == [:safe(1), none, none, :out]
}

test "a batter who draws the relay's throw buys a run" {
  going_home = [at(25, 2, :send), at(25, 2, :send)]
  expect fates(finish(set_up(single_to_left, 0, [2]), going_home))[2] == :out

  drawn = finish(set_up(single_to_left, 0, [2]), [going_home[0], going_home[1], at(30, 0, :send)])
  expect fates(drawn) == [:out, none, :home, none]
}

test "a batter who gets trapped between bases buys a run, even as the third out" {
  breaking = at(120, 3, :send)
  expect fates(finish(set_up(single_to_left, 2, [3]), [breaking]))[3] == :out

  cues = [
    at(0, 0, :send),
    at(110, 0, :turn_back),
    breaking,
    at(140, 0, :send),
    at(175, 0, :turn_back),
  ]
  trapped = finish(set_up(single_to_left, 2, [3]), cues)
  expect fates(trapped) == [:out, none, none, :home] and trapped.bases.runs() == 1
  expect trapped.log.any(each => each.event is :reversed(0, _))
}

// The catcher has the ball at the plate. The bases are loaded, and the batter is still in the box.
fn caught_flat_footed(outs: Outs) -> Play {
  var play = set_up(grounder_to_short, outs, [1, 2, 3])
  for tick in 1..30 { play.defense.step(tick) }
  play.bases.land_ball()
  play.bases.give_order(0, :turn_back)
  play.ball = :held(Grip { by: :catcher, since: 0, plan: :look, until: 30, is_relay: false })
  play.tick = 20
  play
}

test "a fielder who can reach two runners takes the lead one first, while the force holds" {
  var play = caught_flat_footed(0)
  play.step()
  expect outs(play) == [:forced(4), :tagged(0)]

  play = caught_flat_footed(2)
  play.step()
  expect outs(play) == [:forced(4)] and fates(play) == [:safe(1), :safe(2), :safe(3), :out]
}

// The batter will touch first at tick 100, and a throw gets there at `arrival`.
fn batter_racing_throw(arrival: Size) -> Play {
  var play = set_up(grounder_to_short, 0, [])
  for tick in 1..100 { play.defense.step(tick) }
  play.bases.land_ball()
  play.tick = 100 - play.bases.runner(0).ticks_to(1)
  throw = Throw {
    receiver: :first,
    to: base_point(1),
    is_relay: false,
    wind_up: 6,
    flight: arrival,
  }

  play.ball = :thrown(Toss { throw, from: base_point(3), released: 0 })
  play
}

test "a tie goes to the runner, and a ball that's one tick sooner doesn't" {
  expect fates(finish(batter_racing_throw(100), []))[0] == :safe(1)
  expect fates(finish(batter_racing_throw(99), []))[0] == :out
}

// The second baseman has had the ball for `held` ticks, and is after the batter, who was held
// `batter_lead` ticks after passing first. The runner from third has just broken for home, and
// would be a sure out.
fn two_off_base(held: Size, batter_lead: Int = 40) -> Play {
  var play = set_up(grounder_to_short, 0, [3])
  play.bases.land_ball()
  play.bases.give_order(0, :send)
  batter_stop = play.bases.runner(0).ticks_to(1) + batter_lead
  for tick in 1..=200 {
    play.bases.step()
    play.defense.step(tick)
    if tick == 197 { play.bases.give_order(3, :send) }
    if tick == batter_stop { play.bases.give_order(0, :hold) }
  }

  play.tick = 200
  play.attention.pursue(0, false, 200)
  play.ball =
    :held(Grip { by: :second, since: 201 - held, plan: :chase, until: 201, is_relay: false })
  play
}

fn next_quarry(take play: Play) -> Origin? {
  play.step()
  play.quarry()
}

test "a fielder who's after one runner looks at the others every two seconds, and only then" {
  glances =
    List.filled_by(130, index => index + 1).filter(held => next_quarry(two_off_base(held)) == 3)
  expect glances == [40, 80, 120]
  expect next_quarry(two_off_base(39)) == 0
}

test "a fielder looks up at once when their runner can't be beaten" {
  expect next_quarry(two_off_base(10, batter_lead: 1)) == 3
}

test "the relay looks at everyone on taking the ball, and no other receiver does" {
  is_relay = each(true, false)
  var play = two_off_base(5)
  play.attention.break_off(200)
  play.ball = :held(Grip { by: :second, since: 196, plan: :look, until: 201, is_relay })
  expect next_quarry(play) == if is_relay { 3 } else { 0 }
}

// Watches a play as an umpire would, and checks each call against what was on the field.
fn umpire(seed: Int) {
  script = random_play(:scramble, seed)
  var play = script.start(), left_early = [false; 4]
  while not play.is_over() {
    give_cues(edit play, script.cues)
    before = play.bases
    logged = play.log.size
    play.step()
    expect play.tick < 2000

    is_catch = before.flight is :in_air and play.bases.flight is :caught
    for who in 1..4 {
      left_early[who] = (left_early[who] or is_catch) and play.bases.runner(who).spot != who * 9000
    }

    for happening in play.log[logged..] { check_call(play, before, left_early, happening.event) }
  }

  check_ending(script.start(), play)
}

fn check_call(play: Play, before: Bases, left_early: [Bool; 4], event: Event) {
  if event is :scored(who) {
    expect not left_early[who] and play.bases.runner(who).spot == 36_000
  }

  if event is :threw(_, _, _, some(race)) { expect race.ball_time < race.runner_time }

  :put_out(by, who, out) = event else return
  spot = play.bases.runner(who).spot
  is_forced =
    spot < (who + 1) * 9000 and before.entries[..who].all(entry => entry.status is :running)
  touched = match out {
    :forced(base) => {
      expect is_forced and base == who + 1
      base_point(base)
    }
    :doubled_off(base) => {
      expect left_early[who] and base == who
      base_point(base)
    }
    :tagged(_) => {
      expect spot % 9000 != 0 or is_forced or left_early[who]
      path_point(spot)
    }
  }

  expect play.defense.point(by).distance_to(touched) <= 4.0
}

fn check_ending(start: Play, play: Play) {
  endings = fates(play)
  for who in 0..4 {
    expect (endings[who] is not none) == start.bases.is_running(who)
  }

  held = endings.filter_map(fate => if fate is some(:safe(base)) { base } else { none })
  expect held.all(base => 1 <= base <= 3) and Set.of(held).size == held.size
  expect play.bases.outs == start.bases.outs + endings.count(fate => fate == :out)
}

test "however the runners are ordered about, every play ends and every call is right" {
  umpire(each(0..3000))
}

test "a force that the fielders expect to win is won" {
  play = finish(random_play(:scramble, each(0..1000)).start(), [])
  for happening in play.log {
    if happening.event is :threw(_, Throw { is_relay: false, .. }, _, some(race)) {
      expect play.bases.fate(race.who) == :out
    }
  }
}

// Whether the runner was stopped short by a teammate, which fielders don't allow for.
fn was_jostled(frames: [Play], who: Origin) -> Bool {
  frames[1..].any(frame => {
    (before, after) =
      (frames[frame.tick - frames[0].tick - 1].bases.runner(who), frame.bases.runner(who))
    not after.is_on_base() and (after.velocity - before.velocity).abs() > 8
  })
}

test "a throw is caught when and where it was timed to be, and ahead of its runner" {
  frames = random_play(:scramble, each(0..600)).film()
  for happening in frames[frames.size - 1].log {
    :threw(by, throw, base, race) = happening.event else continue
    arrival = happening.tick + throw.wind_up + throw.flight
    if arrival >= frames.size { continue }

    (thrown, caught) = (frames[happening.tick], frames[arrival])
    arm = thrown.defense.arm(by)
    feet = thrown.defense.point(by).distance_to(throw.to)
    expect throw.wind_up >= 6 and F64(throw.flight) >= feet / arm.speed
    expect frames[arrival - 1].ball is :thrown(_)
    expect frames[arrival - 1].ball_point().distance_to(throw.to) <= 2.0 * arm.speed
    expect caught.ball is :held(grip) and grip.by == throw.receiver and grip.since == arrival
    expect caught.defense.point(throw.receiver).distance_to(throw.to) <= 4.0
    if throw.is_relay { continue }

    expect throw.to == base_point(base)
    timed = race else continue
    time_to_tag = if thrown.bases.base_owed(timed.who) is none { 3 } else { 0 }
    expect timed.ball_time == arrival - happening.tick + time_to_tag

    during = frames[happening.tick..min(happening.tick + timed.ball_time + 1, frames.size)]
    expect during.all(frame => frame.bases.runner(timed.who).spot != base * 9000)
      or was_jostled(during, timed.who)
  }
}

// Nobody is off base or has been told to go, and the ball is held within 100 feet of the mound.
fn is_quiet(play: Play) -> Bool {
  play.ball is :held(grip)
    and play.defense.point(grip.by).distance_to(Point { x: 0.0, y: 60.5 }) <= 100.0
    and play.bases.is_settled()
}

test "a play ends at the third out, with nobody left running, or after a quiet 0.75 seconds" {
  frames = random_play(:scramble, each(0..600)).film()
  for tick, frame in frames {
    is_anyone_running = frame.bases.entries.any(entry => entry.status is :running)
    has_been_quiet = tick >= 15 and frames[tick - 14..tick + 1].all(each => is_quiet(each))
    expect frame.is_over() == (frame.bases.outs == 3 or not is_anyone_running or has_been_quiet)
  }
}

test "an order or a tick after the end of a play changes nothing" {
  ended = finish(set_up(single_to_left, 0, [2]), [])
  var play = copy ended
  play.give_order(2, :send)
  play.step()
  expect play.is_over() and play.bases == ended.bases and play.tick == ended.tick
}

// The batter is safe at first, where the first baseman has the ball. These runners have stopped a
// step off their bases.
fn straying(runners: [Int]) -> Play {
  var play = set_up(grounder_to_short, 0, [2, 3])
  play.bases.land_ball()
  for tick in 1..=100 {
    for who in runners {
      if tick == 90 { play.bases.give_order(who, :send) }
      if tick == 95 { play.bases.give_order(who, :hold) }
    }

    play.bases.step()
    play.defense.step(tick)
  }

  play.tick = 100
  play.ball = :held(Grip { by: :first, since: 90, plan: :look, until: 101, is_relay: false })
  play
}

test "with no play on anyone, an infielder runs at the lead runner who is standing off a base" {
  var play = straying([2, 3])
  play.step()
  expect play.log.map(each => each.event) == [:chased(:first, 3)]
  expect fates(finish(play, [])) == [:safe(1), none, :out, :out]
}

test "nobody is the quarry once everyone is safe" {
  var play = straying([])
  play.attention.pursue(3, false, 80)
  play.attention.break_off(90)
  expect play.quarry() == 3 and next_quarry(play) is none
}

test "a fielder who is a few steps from a force runs to the base, and not at the runner" {
  grounder = Hit { ..grounder_to_short, angle: 40.0, roll: 4.2 }
  play = finish(set_up(grounder, 0, []), [])
  expect play.log.map(each => each.event) is [
    :fielded(:first),
    :carried(:first, Race { who: 0, base: 1, .. }),
    :put_out(:first, 0, :forced(1)),
  ]
}

test "a fielder only runs at a runner who has to be tagged" {
  frames = random_play(:scramble, each(0..600)).film()
  for happening in frames[frames.size - 1].log {
    :chased(_, who) = happening.event else continue
    bases = frames[happening.tick].bases
    expect bases.base_owed(who) is none or bases.runner(who).velocity == 0
  }
}

test "a fielder runs at a moving runner from within 50 feet, until a throw would win by 0.3 seconds" {
  frames = random_play(:scramble, each(0..600)).film()
  for happening in frames[frames.size - 1].log {
    (by, who) = match happening.event {
      :chased(by, who) => (by, who)
      :threw(by, _, _, some(race)) => (by, race.who)
      else => continue
    }

    frame = frames[happening.tick]
    runner = frame.bases.runner(who)
    is_near = frame.defense.point(by).distance_to(path_point(runner.spot)) <= 50.0
    if happening.event is :threw(_, _, _, some(race)) {
      expect not is_near or race.margin() <= 6 or frame.bases.base_owed(who) is not none
    } else {
      race = race_with(frame.bases, frame.defense, by, who) else panic("the runner isn't safe")
      expect is_near or race.is_cut_off() or runner.velocity == 0
    }
  }
}

test "a fielder takes half a second after a tag to go after the next runner" {
  var play = straying([2, 3])
  while outs(play).is_empty() { play.step() }
  (tagged_at, logged) = (play.tick, play.log.size)
  expect outs(play) is [:tagged(_)]

  while play.log.size == logged { play.step() }
  expect play.tick == tagged_at + 10
}

test "a fielder in the outfield carries the ball in if nobody can cover the base sooner" {
  var play = set_up(grounder_to_short, 0, [])
  play.bases.land_ball()
  for infielder in [Position.pitcher, Position.shortstop] {
    play.defense.leave_post(infielder, Point { x: 0.0, y: -100.0 })
  }

  for tick in 1..=300 {
    play.bases.step()
    play.defense.step(tick)
  }

  // The second baseman goes out into center field, which leaves the left fielder to cover.
  play.defense.leave_post(:second, Point { x: 0.0, y: 300.0 })
  for tick in 301..=350 { play.defense.step(tick) }

  by = each(Position.left, Position.second)
  play.tick = 350
  play.ball = :held(Grip { by, since: 350, plan: :look, until: 351, is_relay: false })
  play = finish(play, [])
  expect play.log.is_empty() and play.ball_point().is_in_infield()
  expect fates(play) == [:safe(1), none, none, none]
}

test "the winning run ends the play, before the batter can be tagged" {
  cues = [at(0, 3, :send), at(0, 0, :send)]
  expect fates(finish(set_up(single_to_left, 1, [3]), cues)) == [:out, none, none, :home]

  won = finish(set_up(single_to_left, 1, [3], runs_to_win: 1), cues)
  expect fates(won) == [:safe(1), none, none, :home] and won.bases.outs == 1
  expect won.log.last() is some(Happening { tick, event: :scored(3), .. }) and tick == won.tick

  var play = copy won
  play.give_order(0, :turn_back)
  play.give_order_to_all(:send)
  play.step()
  expect play == won
}

// Tries every order in which the remaining runners could be put out.
fn could_be_forced_last(running: [Bool; 4], frame: Play, outs_so_far: Int) -> Bool {
  outs_so_far < 3 and [0, 1, 2, 3].any(who => {
    var rest = copy running
    rest[who] = false
    is_forced = running[..who].all(is_running => is_running)
      and frame.bases.runner(who).spot < (who + 1) * 9000
    running[who]
      and if outs_so_far == 2 {
        is_forced
      } else {
        could_be_forced_last(rest, frame, outs_so_far + 1)
      }
  })
}

// Whether a play with no score has these runs in, beyond the reach of any force.
fn has_runs_for_good(frame: Play, runs: Int) -> Bool {
  var running = [false; 4]
  for who in 0..4 { running[who] = frame.bases.is_running(who) }
  frame.bases.runs() >= runs and not could_be_forced_last(running, frame, frame.bases.outs)
}

fn timed_events(play: Play) -> List<(Size, Event)> { play.log.map(each => (each.tick, each.event)) }

// Everything but the score.
fn is_same_on_field(one: Play, other: Play) -> Bool {
  Play { ..one, bases: other.bases } == other
    and one.bases.entries == other.bases.entries
    and one.bases.outs == other.bases.outs
}

test "a play goes as it would with no score, up to the moment that its winning run is certain" {
  script = random_play_by_turns(each(0..900))
  in_full = script.film()
  ending = in_full[in_full.size - 1]
  for runs in 1..=2 {
    frames = script.film(runs_to_win: runs)
    last = frames[frames.size - 1]
    expect last.bases.is_won() == (ending.bases.runs() >= runs)
    expect last.bases.runs() == min(ending.bases.runs(), runs)
    expect last.tick
      == (in_full.find_where(frame => has_runs_for_good(frame, runs)) else ending.tick)
    expect frames.all(frame => frame.bases.is_won() or is_same_on_field(frame, in_full[frame.tick]))
    if not last.bases.is_won() { continue }

    // The last tick is cut off at whatever won the game.
    expect timed_events(last) == timed_events(ending)[..last.log.size]
    told_last = last.log.last() else panic("there was a run")
    if told_last.tick == last.tick and told_last.event is :put_out(_, _, _) { continue }
    before = frames[last.tick - 1]
    expect last.ball == before.ball and last.defense == before.defense
    expect last.bases.outs == before.bases.outs
  }
}
