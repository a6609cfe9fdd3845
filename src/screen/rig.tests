// What the tests in this folder share. They type keys and read the screen, as a player does, and a
// Session runs the view with no terminal.
import extra/term_ui as ui
import /src/account
import /src/app { App }
import /src/view { show }

pub type Rig { pub app: App, pub session: ui.Session }

pub fn Rig.showing(take app: App) -> Rig { Rig { app, session: ui.Session.new((80, 24)) } }

pub fn Rig.new(seed: Int) -> Rig {
  var rig = Rig.showing(App.new(seed))
  _ = rig.press(" ")  // This closes the guide.
  rig
}

// Returns the text on the screen after these keys are typed.
pub fn Rig.press(edit self, keys: Str) -> Text {
  @session.send_keys(keys)
  edit state = @app
  @session.render((edit provider) => with ui.View = edit provider { show(edit state) }).text()
}

pub fn Rig.wait(edit self, ticks: Int) {
  for _ in 0..ticks {
    @session.advance(@app.pace.tick)
    _ = @press("")
  }
}

// Swings if the play hasn't begun, and runs it until its own clock shows `time`.
pub fn Rig.run_until(edit self, time: Duration) {
  if @app.phase is :ready { _ = @press(" ") }
  while @app.play.tick < time.ms() / 50 { @app.tick() }
}

// Runs the play on to each time in turn, and presses its keys.
pub fn Rig.press_at(edit self, cues: [(Duration, Str)]) {
  for (time, keys) in cues {
    @run_until(time)
    _ = @press(keys)
  }
}

// Swings, and presses these keys at `time` if the play lasts that long. Returns its account.
pub fn Rig.play_with(edit self, keys: Str, time: Duration) -> Text {
  @run_until(0s)
  while @app.phase is :live and @app.play.tick < time.ms() / 50 { @app.tick() }
  _ = @press(keys)
  @finish_play()
}

// Lets the play finish, and returns the words of its account as one line.
pub fn Rig.finish_play(edit self) -> Text {
  @run_until(0s)
  while @app.is_moving() { @app.tick() }
  words_of(@press(""))
}

// The same, and then goes on to the next play.
pub fn Rig.read_account(edit self) -> Text {
  words = @finish_play()
  _ = @press(" ")
  words
}

pub fn Rig.clock(self) -> Text { account.seconds(@app.play.tick) }

pub fn Rig.goals(self) -> List<Int?> { [0, 1, 2].map(who => @app.play.bases.runner(who).goal) }

// What each runner's card says that they're doing, lead runner first.
pub fn Rig.cards_after(edit self, keys: Str) -> List<Text> {
  rows = @press(keys).lines().map(row => Text(row))
  names = @app.names().reversed().filter(name => not name.is_empty())
  names.map(name => {
    row = rows.find_where(row => row.contains("  {name}")) else panic("{name} has no card")
    status = rows[row + 1].split_text("    ").last() else panic("the card is blank")
    Text(status.trim())
  })
}

// The text as one line, without the sides of a panel.
pub fn words_of(screen: Str) -> Text { screen.replace("│", " ").words().list().join(" ") }

// How the top line ends in the game.
pub fn board(runs: Int, inning: Int, outs: Int) -> Text {
  "Visitors 7  You {runs}   Bottom of the {inning}th   Outs {["○○○", "●○○", "●●○", "●●●"][outs]}"
}

// A game that begins with runners on first and second, just after the ball is hit.
pub fn swung() -> Rig {
  seed = List
      .filled_by(20, seed => seed)
      .first_where(seed => App.new(seed).game.players()[3] is none)
    else panic("no such game")
  var rig = Rig.new(seed)
  _ = rig.press(" ")
  rig
}

// A game that's ready for its nth play, after one T at `time` in each of the others.
pub fn before_play(seed: Int, nth: Int, time: Duration) -> Rig {
  var rig = Rig.new(seed)
  for _ in 1..nth {
    expect not rig.play_with("t", time).contains("wins the game")
    _ = rig.press(" ")
  }

  rig
}

// Plays a game out without giving an order.
pub fn stood_still(seed: Int) -> App {
  var app = App.new(seed)
  while app.phase is not :final {
    if app.is_moving() { app.tick() } else { app.proceed() }
  }

  app
}

// The set-up of the game's first play, which has just ended with no orders given.
pub fn practicing_first_play(seed: Int) -> Rig {
  var rig = Rig.new(seed)
  _ = rig.finish_play()
  _ = rig.press("p")
  rig
}
