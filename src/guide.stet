// The short guide, which fits on the smallest screen that the game allows.
import extra/term_ui as ui
import extra/tui { Run, Style }
import ./controls { Keys, color_of, keys_for, keys_for_all }
import ./game { visitors_runs }

const rules = [
  (
    "Must advance",
    "The batter must run. Once the ball lands, so must any runner with no empty base behind: they're FORCED, and out if the ball gets to the next base first. An out behind lifts the force.",
  ),
  (
    "Must return",
    "If a fly (×) is caught, runners must touch their starting base before going on, and are out if the ball gets there first. Runners start by themselves when they must advance or return.",
  ),
  (
    "Otherwise",
    "A runner is safe on a base and can be tagged off it. No passing or sharing. No run counts if the third out is a force.",
  ),
]

const tip = "Fielders take a sure out over a close play, and stare at a runner they've trapped. Dangle one, and send another home!"

pub fn show() {
  ui.panel("Guide", height: :fill, padding: (1, 0), () => {
    ui.label(
      "You're down {visitors_runs} with three innings left. You run; the batting is done for you."
    )
    ui.label("The eighth run wins, but waits while a force could be the third out.")
    ui.spacer()
    key_table()
    ui.spacer()
    for (title, text) in rules { topic(title, text) }
    ui.spacer()
    topic("Draw a throw", tip)
    topic("Practice", "P between plays: try one again, rewind it, or set up your own.")
  })
}

fn topic(title: Str, text: Str) {
  ui.row(() => {
    ui.label(title, style: Style { bold: true }, width: :fixed(14))
    ui.text(text, width: :fill)
  })
}

fn key_table() {
  ui.label("       Batter  1st  2nd  3rd  All", style: Style { dim: true })
  key_row("Send", keys => keys.send, "take the next base; again for one more")
  key_row("Hold", keys => keys.hold, "drop extra bases, or else stop")
  key_row("Back", keys => keys.turn_back, "turn back, which takes a moment")
  ui.text(
    "T, G and B leave out the batter going to first, forced runners and anyone going back to tag up. Once the ball is down, T again sends the forced too."
  )
  ui.label("T sends nobody to or past a base that a teammate ahead needs, except home.")
}

fn key_row(title: Str, key: fn(Keys) -> Char, help: Str) {
  var runs: List<Run> = [Run { text: "{title}  ", style: Style { bold: true } }]
  for who in 0..4 {
    runs.push(Run {
      text: "    {key(keys_for(who))}",
      style: Style { color: color_of(who), bold: true },
    })
  }

  runs.push(Run { text: "    {key(keys_for_all)}", style: Style { bold: true } })
  runs.push(Run { text: "    {help}" })
  ui.styled_text(runs, wraps: false)
}
