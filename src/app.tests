import ./helpers { deep_fly, grounder_to_short, set_up }

// A live play, at this tick.
fn playing(take play: Play, ticks: Int) -> App {
  for _ in 0..ticks { play.step() }
  App { ..App.new(0), play, phase: :live, is_reading_guide: false }
}

fn App.goals(self) -> List<Int?> { [0, 1, 2, 3].map(who => @play.bases.runner(who).goal) }

test "once the ball is down, an order to everyone moves only those who aren't forced" {
  var app = playing(set_up(grounder_to_short, 0, [1, 3]), 0)
  app.give_order(3, :send)
  for _ in 0..10 { app.tick() }

  (order, from_third): (Order, Int?) = each((:send, 4), (:hold, none), (:turn_back, 3))
  app.give_order_to_all(order)
  expect app.goals() == [1, 2, 2, from_third]
}

test "while the ball is in the air, everyone but the batter can be called back" {
  var app = playing(set_up(deep_fly, 0, [1, 2, 3]), 0)
  app.give_order_to_all(:send)
  expect app.goals() == [1, 2, 3, 4]
  for _ in 0..10 { app.tick() }
  app.give_order_to_all(:turn_back)
  expect app.goals() == [1, 1, 2, 3]
}

test "calling everyone back only takes the extra base from a forced runner who was sent farther" {
  // At tick 3 the ball has just landed, and the runner hasn't left first.
  var app = playing(set_up(grounder_to_short, 0, [1]), each(3, 10))
  for who in 0..2 { app.give_order(who, :send) }
  expect app.goals()[..2] == [2, 3]
  app.give_order_to_all(each(Order.hold, Order.turn_back))
  expect app.goals()[..2] == [1, 2]
}

test "a forced runner who was stopped by their own key goes again with everyone" {
  var app = playing(set_up(grounder_to_short, 0, [1]), 10)
  for who in 0..2 { app.give_order(who, :hold) }
  expect app.goals()[..2] == [none, none]
  app.give_order_to_all(:send)
  expect app.goals()[..2] == [1, 2]
}
