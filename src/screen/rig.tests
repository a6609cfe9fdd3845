// What the tests in this folder share. They type keys and read the screen, as a player does, and a
// Session runs the view with no terminal.
import extra/term_ui as ui
import /src/account
import /src/app { App }
import /src/view { show }

pub const left_key = "\x1b[D"
pub const right_key = "\x1b[C"
pub const setup_keys: [Str; 10] = ["[", "]", "1", "2", "3", "o", "k", "n", left_key, right_key]

// The screen at one moment of a play.
data Still { clock: Text, screen: Text }

pub type Rig {
  pub app: App,
  pub session: ui.Session,
  // The screen at each tick since `start_filming`.
  film: List<Still>? = none,
}

pub fn Rig.showing(take app: App) -> Rig { Rig { app, session: ui.Session.new((80, 24)) } }

pub fn Rig.new(seed: Int) -> Rig {
  var rig = Rig.showing(App.new(seed))
  _ = rig.press(" ")  // This closes the guide.
  rig
}

// Returns the text on the screen after these keys are typed.
pub fn Rig.press(edit self, keys: Str) -> Text {
  @session.send_keys(keys)
  edit state = @app
  @session.render((edit provider) => with ui.View = edit provider { show(edit state) }).text()
}

pub fn Rig.wait(edit self, ticks: Int) {
  for _ in 0..ticks {
    @session.advance(@app.pace.tick)
    _ = @press("")
  }
}

// Swings if the play hasn't begun, and runs it until it ends or its own clock shows `time`.
fn Rig.run(edit self, time: Duration?) {
  if @app.phase is :ready { _ = @press(" ") }
  while @app.phase is :live and time != @time() {
    @app.tick()
    if @film is not none { @add_still() }
  }
}

// The play has to last until `time`, when these keys are typed.
pub fn Rig.run_until(edit self, time: Duration, press: Str = "") {
  @run(time)
  expect @time() == time
  _ = @press(press)
}

// Stops while the end of the play is still on the field.
pub fn Rig.run_to_end(edit self) { @run(none) }

// Lets the play finish, and returns the words of its account as one line.
pub fn Rig.finish_play(edit self) -> Text {
  @run_to_end()
  while @app.is_moving() { @app.tick() }
  words_of(@press(""))
}

// The same, and then goes on to the next play.
pub fn Rig.read_account(edit self) -> Text {
  words = @finish_play()
  _ = @press(" ")
  words
}

fn Rig.time(self) -> Duration { 50ms * @app.play.tick }

pub fn Rig.clock(self) -> Text { account.seconds(@app.play.tick) }

pub fn Rig.goals(self) -> List<Int?> { [0, 1, 2].map(who => @app.play.bases.runner(who).goal) }

// What each runner's card says that they're doing, lead runner first.
pub fn Rig.cards_after(edit self, keys: Str) -> List<Text> {
  screen = @press(keys)
  @app.names().reversed().filter(name => not name.is_empty()).map(name => card_of(screen, name))
}

pub fn card_of(screen: Str, name: Str) -> Text {
  rows = screen.lines()
  row = rows.find_where(row => row.contains("  {name}")) else panic("{name} has no card")
  status = rows[row + 1].split_text("    ").last() else panic("the card is blank")
  status.trim()
}

pub fn Rig.start_filming(edit self) {
  @film = []
  @add_still()
}

fn Rig.add_still(edit self) {
  still = Still { clock: @clock(), screen: @press("") }
  if edit @film is some(film) { film.push(still) }
}

// Each change in what `look` reads from the filmed screens, with its time, as in "5.50s HOME".
pub fn Rig.changes(self, look: fn(Str) -> Text) -> List<Text> {
  film = @film else panic("nothing was filmed")
  var changes = List<Text>(), last = look(film[0].screen)
  for still in film {
    now = look(still.screen)
    if now != last { changes.push("{still.clock} {now}") }
    last = now
  }

  changes
}

// The text as one line, without the sides of a panel.
pub fn words_of(screen: Str) -> Text { screen.replace("│", " ").words().list().join(" ") }

// The keys that a screen names below the field or the panel.
pub fn keys_named(screen: Str) -> Text {
  expect not screen.contains("…") and screen.lines()[23].ends_with("Esc quit")
  words_of(screen.lines()[22..].join(" "))
}

// How the top line ends in the game.
pub fn board(runs: Int, inning: Int, outs: Int) -> Text {
  "Visitors 7  You {runs}   Bottom of the {inning}th   Outs {["○○○", "●○○", "●●○", "●●●"][outs]}"
}

// A game that begins with runners on first and second, just after the ball is hit.
pub fn swung() -> Rig {
  seed = List
      .filled_by(20, seed => seed)
      .first_where(seed => App.new(seed).game.offense.players()[3] is none)
    else panic("no such game")
  var rig = Rig.new(seed)
  _ = rig.press(" ")
  rig
}

// A game that's ready for its nth play, after one T at `time` in each of the others that lasted
// that long.
pub fn before_play(seed: Int, nth: Int, time: Duration) -> Rig {
  var rig = Rig.new(seed)
  for _ in 1..nth {
    rig.run(time)
    _ = rig.press("t")
    expect not rig.read_account().contains("wins the game")
  }

  rig
}

// Plays a game out without giving an order.
pub fn stood_still(seed: Int) -> App {
  var app = App.new(seed)
  while app.phase is not :final {
    if app.is_moving() { app.tick() } else { app.proceed() }
  }

  app
}

// The set-up of the game's first play, which has just ended with no orders given.
pub fn practicing_first_play(seed: Int) -> Rig {
  var rig = Rig.new(seed)
  _ = rig.finish_play()
  _ = rig.press("p")
  rig
}
