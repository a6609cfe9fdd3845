// What the screen shows, and what each key does.
import extra/term_ui as ui
import extra/tui { Run, Style }
import ./account { Names, Tone }
import ./app { App }
import ./bases { Bases }
import ./cards
import ./controls { keys_for, keys_for_all }
import ./game { visitors_runs }
import ./guide
import ./park
import ./play { Play }
import ./practice { Practice }

const min_columns = 80
const min_rows = 24

const bold = Style { bold: true }
const dim = Style { dim: true }

// This runs again after every key or timer, so the state changes only inside a handler.
pub fn show(edit app: App) {
  ui.with_size((columns, rows) => {
    // The game waits while it can't be seen.
    if columns < min_columns or rows < min_rows {
      return ui.text(
        "Please make the terminal at least {min_columns} by {min_rows}, or press Esc to quit."
      )
    }

    ui.column(height: :fill, () => show_game(edit app))
  })

  if ui.is_pressed(:escape) { ui.quit() }
}

fn show_game(edit app: App) {
  scoreboard(app)
  match app.phase {
    _ if app.is_reading_guide => guide.show()
    :ready | :live | :paused | :dead(_) => field_screen(app)
    :account if app.practice() is some(practice) =>
      ui.component("try", () => account_screen(app.play, app.names(), practice.ending_in_game()))
    :account => account_screen(app.play, app.names())
    :final => final_screen(app)
  }

  // An account that isn't drawn forgets how far it was scrolled, so the game's stays, with no
  // height.
  if app.account_left_open() is some((play, names)) {
    ui.column(height: :fixed(0), () => account_screen(play, names, is_hidden: true))
  }

  footer(app)
  if app.is_moving() and ui.every("tick", app.pace.tick) { app.tick() }
  ui.intercept_keys(event => event is :key(key, :plain | :shift) and handle_key(edit app, key))
}

fn handle_key(edit app: App, key: tui.Key) -> Bool {
  match key {
    :char(' ') | :enter => app.proceed()
    :char('?' | 'h' | 'H') => app.toggle_guide()
    :char('p' | 'P') => app.toggle_practice()
    :char('u' | 'U') => app.go_back()
    :char('[') => app.change_setup(:load(-1))
    :char(']') => app.change_setup(:load(1))
    :char('1') => app.change_setup(:toggle_base(1))
    :char('2') => app.change_setup(:toggle_base(2))
    :char('3') => app.change_setup(:toggle_base(3))
    :char('o' | 'O') => app.change_setup(:next_outs)
    :char('k' | 'K') => app.change_setup(:next_kind)
    :char('n' | 'N') => app.change_setup(:another_hit)
    // Anywhere else, the arrows are left to the account.
    :left if app.is_setting_up() => app.change_setup(:turn(-1))
    :right if app.is_setting_up() => app.change_setup(:turn(1))
    :char('-') => app.change_pace(-1)
    :char('+' | '=') => app.change_pace(1)
    :char(letter) => {
      if keys_for_all.order(letter) is some(order) { app.give_order_to_all(order) }
      for who in 0..4 {
        if keys_for(who).order(letter) is some(order) { app.give_order(who, order) }
      }
    }
    else => return false
  }

  true
}

fn scoreboard(app: App) {
  outs = app.play.bases.outs
  ui.row(style: Style { reverse: true }, () => {
    ui.label(" Everybody Keep Running", style: bold, width: :fill)
    if app.practice() is some(practice) {
      ui.label("Practice", style: bold)
      if app.phase is not :ready {
        ui.label("   Clock {account.seconds(app.play.tick)}")
      } else if practice.loaded is some(index) {
        ui.label("   Play {index + 1} of {practice.finished.size}")
      }
    } else {
      ui.label("Visitors {visitors_runs}  You {app.runs()}", style: bold)
      ui.label("   Bottom of the {app.game.inning}th")
    }

    ui.label("   Outs {"●".repeat(outs)}{"○".repeat(3 - outs)} ")
  })
}

fn field_screen(app: App) {
  ui.row(height: :fill, () => {
    ui.canvas((edit frame) => park.draw(edit frame, app.play))
    cards.show(app.play, app.players())
  })

  ui.column(height: :fixed(2), padding: (1, 0), () => {
    names = app.names()
    if app.phase is :ready and app.practice() is some(practice) { return setup_lines(practice) }
    if app.phase is :ready {
      return ui.label("{names[0]} steps up to the plate.", style: bold)
    }

    for line in account.story(app.play, names).last_items(2) {
      ui.label(line.text, style: tone_style(line.tone))
    }
  })
}

fn setup_lines(practice: Practice) {
  setup = practice.setup
  ui.label(
    "{setup.offense.batter.title} is up with {account.outs_phrase(setup.outs)}: {setup.hit.description()}.",
    style: bold,
  )

  var keys = List<(Str, Text)>()
  if practice.loaded is not none { keys.push(("[ ]", "play")) }
  keys += [
    ("1 2 3", "runners"),
    ("O", "outs"),
    ("K", "kind"),
    ("Left Right", "direction"),
    ("N", "new hit"),
  ]
  key_line(keys)
}

table tone_style(tone: Tone) -> Style {
  :plain => Style {}
  :good  => Style { color: :green, bold: true }
  :bad   => Style { color: :red, bold: true }
}

fn account_screen(play: Play, names: Names, in_game: Bases? = none, is_hidden: Bool = false) {
  ui.panel("The play", height: :fill, padding: (1, 0), () => {
    ui.scroll("story", takes_focus: not is_hidden, () => {
      for line in account.story(play, names) {
        ui.row(gap: 1, () => {
          ui.label(account.seconds(line.tick), style: dim, align: :right, width: :fixed(6))
          ui.text(line.text, style: tone_style(line.tone), width: :fill)
        })
      }
    })

    ui.separator()
    ui.text(account.summary(play, names), style: bold)
    if in_game is some(ending) { ui.label("In the game: {account.outcome(ending)}") }
  })
}

fn final_screen(app: App) {
  runs = app.game.runs
  verdict = match app.game.result else panic("the game is over") {
    :won => "You win, {runs} to {visitors_runs}! Everybody kept running."
    :tied => "It ends in a tie, {runs} all."
    :lost => "The visitors win, {visitors_runs} to {runs}."
  }

  ui.panel("Final score", height: :fill, () => {
    ui.spacer()
    ui.label(verdict, style: bold, align: :center)
    ui.label("Seed {app.seed}", style: dim, align: :center)
    ui.spacer()
  })
}

fn footer(app: App) {
  action = match app.phase {
    _ if app.is_reading_guide => "play ball"
    :ready => "swing"
    :live => "pause"
    // Practice has more keys to fit on the line.
    :paused if app.is_practicing() => "resume"
    :account if app.is_practicing() => "go on (↑↓ scroll)"
    :paused => "resume (orders still work)"
    :dead(_) => "read the account"
    :account => "go on (arrows scroll)"
    :final => "play again"
  }

  var keys: List<(Str, Text)> = [("Space", action)]
  if app.can_go_back() { keys.push(("U", "rewind")) }
  if app.can_toggle_practice() {
    keys.push(("P", if app.is_practicing() { "game" } else { "practice" }))
  }

  keys += [("- +", "{app.pace.name} speed"), ("?", "guide"), ("Esc", "quit")]
  key_line(keys)
}

fn key_line(keys: [(Str, Text)]) {
  var runs = List<Run>()
  for (key, help) in keys {
    runs.push(Run { text: " {key}", style: Style { color: :cyan, bold: true } })
    runs.push(Run { text: " {help} " })
  }

  ui.styled_text(runs, wraps: false)
}
