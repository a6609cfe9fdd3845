import random
import ./bases { Bases }
import ./helpers { deep_fly, grounder_to_short, set_up }

// A live play, at this tick.
fn playing(take play: Play, ticks: Int) -> App {
  for _ in 0..ticks { play.step() }
  App { ..App.new(0), play, phase: :live, is_reading_guide: false }
}

fn App.goals(self) -> List<Int?> { [0, 1, 2, 3].map(who => @play.bases.runner(who).goal) }

test "once the ball is down, an order to everyone moves only those who aren't forced" {
  var app = playing(set_up(grounder_to_short, 0, [1, 3]), 0)
  app.give_order(3, :send)
  for _ in 0..10 { app.tick() }

  (order, from_third): (Order, Int?) = each((:send, 4), (:hold, none), (:turn_back, 3))
  app.give_order_to_all(order)
  expect app.goals() == [1, 2, 2, from_third]
}

test "while the ball is in the air, everyone but the batter can be called back" {
  var app = playing(set_up(deep_fly, 0, [1, 2, 3]), 0)
  app.give_order_to_all(:send)
  expect app.goals() == [1, 2, 3, 4]
  for _ in 0..10 { app.tick() }
  app.give_order_to_all(:turn_back)
  expect app.goals() == [1, 1, 2, 3]
}

test "calling everyone back only takes the extra base from a forced runner who was sent farther" {
  // At tick 3 the ball has just landed, and the runner hasn't left first.
  var app = playing(set_up(grounder_to_short, 0, [1]), each(3, 10))
  for who in 0..2 { app.give_order(who, :send) }
  expect app.goals()[..2] == [2, 3]
  app.give_order_to_all(each(Order.hold, Order.turn_back))
  expect app.goals()[..2] == [1, 2]
}

test "a forced runner who was stopped by their own key goes again with everyone" {
  var app = playing(set_up(grounder_to_short, 0, [1]), 10)
  for who in 0..2 { app.give_order(who, :hold) }
  expect app.goals()[..2] == [none, none]
  app.give_order_to_all(:send)
  expect app.goals()[..2] == [1, 2]
}

// A fly has just been caught, and the runner from first is still going full tilt for second.
fn running_at_catch() -> App {
  var app = playing(set_up(deep_fly, 0, [1]), 70)
  app.give_order(1, :send)
  while app.play.bases.flight is :in_air { app.tick() }
  expect app.play.bases.runner(1).velocity == 132
  app
}

test "orders to everyone make no difference to a runner who's going back, then or afterward" {
  var left_alone = running_at_catch()
  if each(true, false) {
    // This one is going back because of a key, and not the catch.
    left_alone.give_order(1, :send)
    left_alone.give_order(1, :turn_back)
  }

  order = each(Order.all)
  var app = copy left_alone
  while app.phase is :live {
    if app.play.bases.entries[1].must_tag_up { app.give_order_to_all(order) }
    app.tick()
    left_alone.tick()
    expect app.play.bases == left_alone.play.bases
  }

  expect app.play.bases.fate(1) == :safe(1)
}

test "a runner who has tagged up goes with everyone again" {
  var app = running_at_catch()
  while app.play.bases.entries[1].must_tag_up { app.tick() }
  app.give_order_to_all(:send)
  expect app.goals()[1] == 2
}

test "a runner who owes a tag-up but was sent on or held takes orders with everyone" {
  (own, order, goal): (Order, Order, Int?) = each(
    (:send, :turn_back, 1),
    (:hold, :turn_back, 1),
    (:send, :hold, none),
    (:send, :send, 3),
    (:hold, :send, 2),
  )
  var app = running_at_catch()
  app.give_order(1, own)
  app.give_order_to_all(order)
  expect app.goals()[1] == goal
}

test "T sends any number of runners home, but nobody to a base that's taken" {
  var app = playing(set_up(deep_fly, 0, [1, 2, 3]), 0)
  for _ in 0..2 { app.give_order(1, :send) }
  app.give_order_to_all(:send)
  expect app.goals() == [1, 3, 3, 4]  // Home is past third, where the runner from second is going.
  app.give_order_to_all(:send)
  expect app.goals() == [1, 4, 4, 4]
}

test "T leaves the base behind to a teammate who's holding, and can't be sent on" {
  var app = playing(set_up(deep_fly, 0, [1, 2, 3]), 80)
  for who in 2..4 { app.give_order(who, :send) }
  while app.play.bases.flight is :in_air { app.tick() }
  app.give_order(2, :hold)
  app.give_order_to_all(:send)
  expect app.goals()[1..] == [1, none, 3]
}

// Whether the runner has to reach a base or return to one, and has been told to.
fn is_doing_as_required(bases: Bases, who: Origin) -> Bool {
  goal = bases.runner(who).goal else return false
  if bases.entries[who].must_tag_up { return goal == who }
  bases.is_forced(who) and goal > who and (who == 0 or bases.flight is :down)
}

// Where README.md says that a runner is going after an order to everyone.
fn goal_after(play: Play, who: Origin, order: Order, is_further_send: Bool) -> Int? {
  var by_own_key = copy play
  by_own_key.give_order(who, order)
  (before, own) = (play.bases.runner(who).goal, by_own_key.bases.runner(who).goal)
  if not is_doing_as_required(play.bases, who) { return own }
  if play.bases.entries[who].must_tag_up { return before }
  if order is :send and (is_further_send or before != who + 1) { return own }
  who + 1
}

// The same for all four. T takes the lead runner first, and stops short of each teammate's base.
fn goals_after(play: Play, order: Order, is_further_send: Bool) -> List<Int?> {
  var goals = List<Int?>(), first_taken = 5
  for who in reverse 0..4 {
    runner = play.bases.runner(who)
    wanted = goal_after(play, who, order, is_further_send)
    is_left_out = order is :send and wanted is some(base) and base >= first_taken
    goal = if is_left_out { runner.goal } else { wanted }
    goals.insert(0, goal)

    needed = goal else runner.spot / 9000
    if play.bases.is_running(who) and needed != 4 { first_taken = min(first_taken, needed) }
  }

  goals
}

test "all through a game, each order to everyone sends each runner where README.md says" (
  seed: Int,
) {
  var app = App.new(seed), rng = random.new(seed), sends_since_landing = 0
  while app.phase is not :final {
    if app.phase is :ready { sends_since_landing = 0 }
    order = Order.all[rng.below(3)]
    match rng.below(12) {
      0 => app.toggle_guide()
      1 | 2 | 3 => app.proceed()
      4 => app.give_order(rng.below(4), order)
      5 | 6 | 7 => {
        is_heard = app.phase is :live | :paused and not app.is_reading_guide
        if is_heard and order is :send and app.play.bases.flight is :down {
          sends_since_landing += 1
        }

        expected = if is_heard {
          goals_after(app.play, order, sends_since_landing > 1)
        } else {
          app.goals()
        }

        app.give_order_to_all(order)
        expect app.goals() == expected
      }
      else => for _ in 0..rng.below(30) {
        if app.is_moving() { app.tick() }
      }
    }
  }
}

fn App.run_to_account(edit self) {
  if @phase is :ready | :paused { @proceed() }
  while @is_moving() { @tick() }
}

// An order to one runner, or with none to everyone.
data Given { tick: Int, who: Origin?, order: Order }

fn App.give(edit self, given: Given) {
  if given.who is some(who) {
    @give_order(who, given.order)
  } else {
    @give_order_to_all(given.order)
  }
}

test "a try ends as the game would with the orders that stand, however often it went back" (
  seed: Int,
) {
  var in_game = App.new(seed), rng = random.new(seed)
  in_game.toggle_guide()
  for _ in 0..rng.below(6) {
    in_game.run_to_account()
    in_game.proceed()
  }

  if in_game.phase is not :final { check_random_try(in_game, edit rng) }
}

test "so does a try that can win the game" (style: Int) {
  var in_game = App.new(4), rng = random.new(style)
  in_game.toggle_guide()
  while in_game.game.runs < 6 + style.floor_mod(2) {
    in_game.proceed()
    while in_game.phase is :live and in_game.play.tick < 40 { in_game.tick() }
    in_game.give_order_to_all(:send)
    in_game.run_to_account()
    in_game.proceed()
  }

  check_random_try(in_game, edit rng)
}

// Tries the game's coming play with random orders and U's, and then plays it with those that stand.
fn check_random_try(take in_game: App, edit rng: random.Rng) {
  var app = copy in_game, standing = List<Given>()
  app.run_to_account()
  app.toggle_practice()
  app.proceed()
  for _ in 0..80 {
    now = app.play.tick
    match rng.below(8) {
      0 => {
        app.go_back()
        expect app.phase is :paused and app.play.tick == max(now - 20, 0)
        standing.retain(given => given.tick < app.play.tick)
      }
      1 | 2 => if app.phase is :live | :paused {
        who: Origin? = if rng.chance(0.5) { rng.below(4) } else { none }
        given = Given { tick: now, who, order: Order.all[rng.below(3)] }
        standing.push(given)
        app.give(given)
      }
      else => {
        if app.phase is :paused { app.proceed() }
        for _ in 0..rng.below(20) { app.tick() }
      }
    }
  }

  app.run_to_account()
  in_game.proceed()
  while in_game.is_moving() {
    for given in standing {
      if given.tick == in_game.play.tick { in_game.give(given) }
    }

    in_game.tick()
  }

  expect app.play == in_game.play and app.names() == in_game.names()
}
